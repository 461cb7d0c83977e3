// The formula language as README.md describes it, written the slow and obvious way for tests to
// compare with. It uses none of the program's code. A new operation goes in the table and in
// `value_at` or `value_across`, and samples.tests then puts it in its formulas.
import ./plain_geometry
import ./plain_time { Taking }

// A number is a count of billionths. A condition is 1 for yes and 0 for no, and a set of patches is
// the condition that it was made from. None is missing or unknown.
pub type Values = List<Int?>

pub const one = 1_000_000_000

pub data Cell { place: (Int, Int), district: Size? }

pub data World {
  cell_meters: Int,
  land: List<Cell>,
  sea: List<(Int, Int)>,
  need_valid: Int,  // as a percentage
}

pub type Kind = number | condition | patches

// In a form, N is a number, G a grid, C a condition, P patches, D a distance, A an area, W a window
// and L a length of time.
pub table Operation | gives: Kind | form: Str {
  add               | :number     | "N + N"
  subtract          | :number     | "N - N"
  multiply          | :number     | "N * N"
  divide            | :number     | "N / G"
  negate            | :number     | "-N"
  abs               | :number     | "abs(N)"
  min               | :number     | "min(N, N)"
  max               | :number     | "max(N, N)"
  choose            | :number     | "if C then N else N"
  below             | :condition  | "N < N"
  at_most           | :condition  | "N <= N"
  above             | :condition  | "N > N"
  at_least          | :condition  | "N >= N"
  equal             | :condition  | "N == N"
  unequal           | :condition  | "N != N"
  opposite          | :condition  | "not C"
  both              | :condition  | "C and C"
  either            | :condition  | "C or C"
  missing_number    | :condition  | "missing(N)"
  missing_condition | :condition  | "missing(C)"
  missing_patch     | :condition  | "missing(P)"
  smooth            | :number     | "smooth(N, D)"
  lowest            | :number     | "lowest(N, D)"
  highest           | :number     | "highest(N, D)"
  spread            | :condition  | "spread(C, D)"
  patches           | :patches    | "patches(C)"
  large             | :condition  | "large(P, A)"
  containing        | :condition  | "containing(P, C)"
  area              | :number     | "area(P)"
  district_mean     | :number     | "district_mean(N)"
  district_lowest   | :number     | "district_lowest(N)"
  district_highest  | :number     | "district_highest(N)"
  district_percent  | :number     | "district_percent(C)"
  total             | :number     | "total(N, W)"
  peak              | :number     | "peak(N, W)"
  trough            | :number     | "trough(N, W)"
  reaches           | :condition  | "reaches(N, N, W)"
  ever              | :condition  | "ever(C, W)"
  always            | :condition  | "always(C, W)"
  earlier_number    | :number     | "earlier(N, L)"
  earlier_condition | :condition  | "earlier(C, L)"
}

// Rounds to the nearest whole number, and a half to the even one.
fn quotient(top: i128, bottom: i128) -> i128 {
  (whole, rest) = (top.abs() / bottom.abs(), top.abs() % bottom.abs())
  is_up = 2 * rest > bottom.abs() or (2 * rest == bottom.abs() and whole % 2 == 1)
  size = whole + Int(is_up)
  if (top < 0) == (bottom < 0) { size } else { -size }
}

fn mean(values: [Int]) -> i128 { quotient(values.sum(value => i128(value)), values.size) }

// The answer, if it's the same whatever the missing data is.
fn agreed(first: i128?, second: i128?) -> i128? {
  if first == second { first } else { none }
}

fn World.neighbors(self, cell: Size, meters: Int, values: Values) -> Values {
  (from, squared) = (@land[cell].place, meters.pow(2) / @cell_meters.pow(2))
  List
    .filled_by(@land.size, other => other)
    .filter(other => plain_geometry.are_neighbors(from, @land[other].place, squared, @sea))
    .map(other => values[other])
}

// The cell's patch, if every unknown cell is `unknown`.
pub fn World.patch(self, cell: Size, mask: Values, unknown: Int) -> List<Size> {
  var patch = List<Size>(), done = 0
  if (mask[cell] else unknown) == 1 { patch.push(cell) }
  while done < patch.size {
    from = @land[patch[done]].place
    for other, Cell { place: to, .. } in @land {
      is_touching = (from.0 - to.0).abs() <= 1 and (from.1 - to.1).abs() <= 1
      if not is_touching or (mask[other] else unknown) == 0 { continue }
      if not (@sea.has((from.0, to.1)) and @sea.has((to.0, from.1))) { patch.push_unique(other) }
    }

    done += 1
  }

  patch
}

pub fn World.in_district(self, district: Size, values: Values) -> Values {
  List
    .filled_by(@land.size, cell => cell)
    .filter(cell => @land[cell].district == district)
    .map(cell => values[cell])
}

pub fn World.is_enough(self, valid: Int, total: Int) -> Bool {
  valid > 0 and 100 * valid >= @need_valid * total
}

// The valid values in the cell's district, if it has enough of them.
fn World.district_values(self, cell: Size, values: Values) -> List<Int>? {
  inside = @in_district(try @land[cell].district, values)
  valid = inside.filter_map(value => value)
  if @is_enough(valid.size, inside.size) { valid } else { none }
}

// `amount` is a distance in meters, or an area in square meters. The answer may be too large.
pub fn World.value_at(
  self,
  cell: Size,
  operation: Operation,
  inputs: [Values],
  amount: Int,
) -> i128? {
  operands = inputs.map(values => values[cell].map(value => i128(value)))
  a = operands[0]
  b = if operands.size > 1 { operands[1] } else { none }
  match operation {
    :add => (try a) + (try b)
    :subtract => (try a) - (try b)
    :multiply => quotient((try a) * (try b), one)
    :divide => if b == 0 { none } else { quotient((try a) * one, try b) }
    :negate => -(try a)
    :abs => (try a).abs()
    :min => min(try a, try b)
    :max => max(try a, try b)
    :choose => if a == 1 { b } else if a == 0 { operands[2] } else { agreed(b, operands[2]) }
    :below => Int((try a) < (try b))
    :at_most => Int((try a) <= (try b))
    :above => Int((try a) > (try b))
    :at_least => Int((try a) >= (try b))
    :equal => Int((try a) == (try b))
    :unequal => Int((try a) != (try b))
    :opposite => 1 - (try a)
    :both => agreed(min(a else 0, b else 0), min(a else 1, b else 1))
    :either => agreed(max(a else 0, b else 0), max(a else 1, b else 1))
    :missing_number | :missing_condition | :missing_patch => Int(a is none)
    :smooth | :lowest | :highest => {
      if a is none { return none }
      valid = @neighbors(cell, amount, inputs[0]).filter_map(value => value).sorted()
      if operation is :smooth { return mean(valid) }
      valid[if operation is :lowest { 0 } else { valid.size - 1 }]
    }
    :spread => {
      near = @neighbors(cell, amount, inputs[0])
      agreed(Int(near.any(value => value == 1)), Int(near.any(value => value != 0)))
    }
    :patches => a
    :large | :containing | :area => {
      answers = [0, 1].map(unknown => {
        patch = @patch(cell, inputs[0], unknown)
        square_meters = i128(patch.size) * @cell_meters.pow(2)
        if operation is :area { return square_meters * (one / 1_000_000) }
        if operation is :large { return i128(Int(patch.size > 0 and square_meters >= amount)) }
        i128(Int(patch.any(other => (inputs[1][other] else unknown) == 1)))
      })

      agreed(answers[0], answers[1])
    }
    :district_mean => mean(try @district_values(cell, inputs[0]))
    :district_lowest =>
      (try @district_values(cell, inputs[0])).sorted().first().map(low => i128(low))
    :district_highest =>
      (try @district_values(cell, inputs[0])).sorted().last().map(high => i128(high))
    :district_percent => mean((try @district_values(cell, inputs[0])).map(yes => yes * 100 * one))
    :total | :peak | :trough | :reaches | :ever | :always | :earlier_number | :earlier_condition =>
      panic("these read other hours")
  }
}

// `by_hour` is the first operand's value at a cell in each of the file's hours, and `target` is the
// second's in this one.
pub fn value_across(operation: Operation, taking: Taking, by_hour: Values, target: Int?) -> i128? {
  var values: Values = taking.taken.map(step => {
    if step.is_split and operation is :total | :reaches { none } else { by_hour[step.index] }
  })

  if taking.is_lacking { values.push(none) }
  valid = values.filter_map(value => value).map(value => i128(value)).sorted()
  match operation {
    :ever => agreed(Int(values.any(value => value == 1)), Int(values.any(value => value != 0)))
    :always => agreed(Int(values.all(value => value == 1)), Int(values.all(value => value != 0)))
    :reaches => {
      if valid.filter(value => value > 0).sum() >= (try target) { return 1 }
      if values.has(none) { none } else { 0 }
    }
    _ if values.has(none) => none
    :total => valid.sum()
    :peak => valid[valid.size - 1]
    :trough | :earlier_number | :earlier_condition => valid[0]
    else => panic("the others read just one hour")
  }
}
