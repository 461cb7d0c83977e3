// The numbers in a grid. They're exact decimals and not floats, so that a sum is the same in any
// order, and 0.1 + 0.2 >= 0.3 holds as a forecaster expects. A missing number is none.
import decimal

pub type Number = Decimal(9)

pub const units_in_one = 1_000_000_000

// A result that's beyond the range of a Number, which is about nine billion either way.
pub data TooLarge {}

// Reads a number such as -1.5 or 2e-3, and rounds it if it has more than nine decimal places.
pub fn read(text: Str) -> Number? { Number.read(text) else rounded(try decimal.split(text)) }

// This goes by the digits, since a float has too few of them for a large Number.
fn rounded(written: decimal.Written) -> Number? {
  (digits, scale) = written.significant()
  kept = digits.size + scale + 9
  if kept < 0 { return 0 }
  if kept > 19 { return none }

  var units: i128 = 0
  for at in 0..kept {
    units = 10 * units + if at < digits.size { digits[at] - '0' } else { 0 }
  }

  dropped = digits[min(kept, digits.size)..]  // It has no zeros at its end, so "5" is the only tie.
  if dropped > "5" or (dropped == "5" and units % 2 == 1) { units += 1 }
  Number.units(try Int.of(if written.is_negative { -units } else { units }))
}

pub fn text(value: Number) -> Text { value.text().without_trailing_zeros() }

// The sum may be too large for a Number.
pub fn total_text(values: [Number]) -> Text {
  decimal.text(values.sum(value => i128(value.units)), 9).without_trailing_zeros()
}

// Unlike `with_noun`, this adds no commas, so it matches the bare counts that it's printed beside.
pub fn cells_text(count: Size) -> Text {
  if count == 1 { "1 cell" } else { "{count} cells" }
}

pub type Places = Int where 0 <= it <= 9

pub fn rounded_text(value: Number, places: Places) -> Text {
  count = i128(value.units).div_round(10.pow(9 - places), :half_even)
    else panic("a power of ten isn't zero")
  decimal.text(count, places)
}

pub table Operator | symbol: Str {
  add              | "+"
  subtract         | "-"
  multiply         | "*"
  divide           | "/"
  least            | "min"
  greatest         | "max"
}

// Whether the answer is the exact one, or for a product or a quotient, the nearest to it. Dividing
// by a negative number is only tested, since std's rounding isn't proved for that.
spec fn Operator.gives(self, answer: Number, a: Number, b: Number) -> Bool {
  one = Number(1).units
  match self {
    :add => answer.units == a.units + b.units
    :subtract => answer.units + b.units == a.units
    :multiply => is_nearest(answer, a.units * b.units, one)
    :divide => b < 0 or is_nearest(answer, a.units * one, b.units)
    :least => (answer == a or answer == b) and answer <= a and answer <= b
    :greatest => (answer == a or answer == b) and answer >= a and answer >= b
  }
}

// Whether `total` units divided by `count` is within the range of a Number.
pub spec fn fits(total: Int, count: Int) -> Bool {
  count > 0 and Int.min_value() * count <= total <= Int.max_value() * count
}

// Whether the exact answer is within range. As above, this leaves out a negative divisor.
spec fn Operator.stays_in_range(self, a: Number, b: Number) -> Bool {
  one = Number(1).units
  match self {
    :add => fits(a.units + b.units, 1)
    :subtract => fits(a.units - b.units, 1)
    :multiply => fits(a.units * b.units, one)
    :divide => fits(a.units * one, b.units)
    :least | :greatest => true
  }
}

pub fn calculate(operator: Operator, left: Number?, right: Number?) -> Number? {
  // A missing operand gives a missing answer. So does dividing by zero, and nothing else.
  spec is_undefined = left is none or right is none or (operator is :divide and right == 0)
  claim if is_undefined { succeeds and result is none }
  claim if succeeds and not is_undefined { result is not none }
  claim if succeeds and result is some(found) and left is some(first) and right is some(second) {
    operator.gives(found, first, second)
  }

  // An answer that's within range is never given up as too large.
  claim if left is some(first)
      and right is some(second)
      and operator.stays_in_range(first, second) {
    succeeds
  }

  a = try left
  b = try right
  if operator is :divide and b == 0 { return none }
  answer = match operator {
    :add => a.checked_add(b)
    :subtract => a.checked_sub(b)
    :multiply => a.mul(b, :half_even)
    :divide => a.mul_div(units_in_one, b.units, :half_even)
    :least => min(a, b)
    :greatest => max(a, b)
  }

  if answer is none { fail TooLarge {} }
  answer
}

pub fn negate(value: Number?) -> Number? {
  claim if value is none { succeeds and result is none }
  claim if succeeds and value is some(valid) {
    result is some(answer) and answer.units == -valid.units
  }

  claim if value is some(valid) and fits(-valid.units, 1) { succeeds }

  calculate(:subtract, 0, value)
}

pub fn absolute(value: Number?) -> Number? {
  claim if value is none { succeeds and result is none }
  claim if succeeds and value is some(valid) {
    result is some(answer) and answer.units == max(valid.units, -valid.units)
  }

  claim if value is some(valid) and fits(-valid.units, 1) { succeeds }

  calculate(:greatest, value, negate(value))
}

// Whether no Number is nearer than this one to `total` units divided by `count`.
pub spec fn is_nearest(answer: Number, total: Int, count: Int) -> Bool {
  count > 0 and -count <= 2 * (answer.units * count - total) <= count
}

// The mean of `count` numbers whose units add up to `total`, or none if there aren't any.
pub fn mean(total: i128, count: Size) -> Number? {
  claim if result is some(answer) { is_nearest(answer, total, count) } else { count == 0 }

  units = try total.div_round(count, :half_even)
  Number.units(Int.of(units) else panic("a mean is within the range of its numbers"))
}

pub type Statistic = mean | lowest | highest

// What a value adds to a total. A missing one is left out of the count too.
pub spec fn units_in(value: Number?) -> Int {
  if value is some(valid) { valid.units } else { 0 }
}

// Whether the answer is this statistic of the valid values.
pub spec fn Statistic.gives(self, answer: Number, values: [Number?]) -> Bool {
  match self {
    :mean => is_nearest(answer, values.sum(units_in), values.count(value => value is not none))
    :lowest => values.has(answer) and every value in values { answer <= (value else answer) }
    :highest => values.has(answer) and every value in values { answer >= (value else answer) }
  }
}

// However many values are missing, they never drag a statistic outside the range of the valid ones,
// as zeros would.
pub proof fn gaps_are_not_zeros(
  statistic: Statistic,
  answer: Number,
  values: [Number?],
  low: Number,
  high: Number,
) {
  require statistic.gives(answer, values)
  require every value in values {
    if value is some(valid) { low <= valid <= high }
  }

  claim low <= answer <= high

  total_is_between(values, low, high)
}

proof fn total_is_between(values: [Number?], low: Number, high: Number) {
  require every value in values {
    if value is some(valid) { low <= valid <= high }
  }

  spec count = values.count(value => value is not none)
  claim low.units * count <= values.sum(units_in) <= high.units * count

  if values.size > 0 { total_is_between(values[..values.size - 1], low, high) }
}

// The lower or the higher of two values, leaving out one that's missing.
pub fn Statistic.extreme(self, first: Number?, second: Number?) -> Number? {
  require self is not :mean

  a = first else return second
  b = second else return first
  if self is :lowest { min(a, b) } else { max(a, b) }
}
