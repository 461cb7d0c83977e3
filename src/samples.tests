// Makes up a forecast and formulas for it: the text of both files, and what the plain model says
// that every formula comes to in every hour.
import random { Rng }
import ./plain_model { Cell, Kind, Operation, Values, World, one }
import ./plain_time { Direction, Taking, Times, Window }

type Side = Int where 1 <= it <= 8

// The odds are all drawn from the seed, since generated numbers lean toward the ends of a range.
pub data Recipe { height: Side, width: Side, seed: u64 }

// One operation in a formula. `too_large` has, for each hour, whether it's too large at each cell.
pub data Piece { wording: Text, too_large: List<List<Bool>> }

// One of a formula's pieces, at the hour in this position in the sample's list.
pub data Use { formula: Text, piece: Size, hour_index: Size }

// What a function that reaches across hours takes in each hour, and its first operand.
pub data Across { is_sum: Bool, takings: List<Taking>, kind: Kind, values: List<Values> }

pub data Formula {
  name: Text,
  kind: Kind,
  text: Text,
  values: List<Values>,      // for each hour
  uses: List<Set<Use>>,      // for each hour, all that has to be worked out
  behind: List<Text> = [],   // the grids and the formulas that it needs
  pieces: List<Piece> = [],  // those in its own text, each after its operands
  across: Across? = none,
}

pub fn Formula.wording(self) -> Text {
  if @text == @name { @name } else { "{@name} = {@text}" }
}

fn Formula.has_only_fixed_grid(self) -> Bool {
  grid_names[1..].all(name => name != @name and not @behind.has(name))
}

// `amount` is a percentage or a count of cells.
pub data Warning { title: Text, condition: Formula, amount: Int, is_percent: Bool }

pub fn Warning.wording(self) -> Text {
  unit = if @is_percent { "%" } else if @amount == 1 { " cell" } else { " cells" }
  "where {@condition.name} covers {@amount}{unit}"
}

// The rows of a map or a grid, with a word for each square.
pub type Words = List<List<Text>>

// A line of the forecast file below its header, and the rows that follow it, if any.
pub data Section { heading: Text, rows: Words? = none }

pub data Sample {
  height: Side,
  width: Side,
  world: World,
  district_count: Size,
  hours: List<Int>,             // in rising order
  due: List<Int> = [],          // as in Times, or empty if there are no step lines
  short_hours: List<Int> = [],  // those that lack the grid named patchy
  header: Text = "",
  sections: List<Section> = [],
  source: Text = "",
  formulas: List<Formula> = [],  // The grids come first.
  warnings: List<Warning> = [],
  fixed_percent: Int = 0,  // the odds that an operand is picked from those of just the fixed grid
}

pub fn Sample.all_hours(self) -> List<Size> { List<Size>.filled_by(@hours.size, index => index) }

pub const markers: List<Text> = ["?", "-99", "-99.0", "-99.000099", "-98.9999924"]

const grid_names: List<Text> = ["fixed", "usual", "patchy"]

fn pick<T: Copy>(edit rng: Rng, choices: [T]) -> T { choices[rng.below(choices.size)] }

pub fn decimal_text(count: i128, places: Int) -> Text {
  scale = 10.pow(places)
  "{if count < 0 { "-" } else { "" }}{count.abs() / scale}.{Int(count.abs() % scale).zero_pad(places)}"
}

// The rows of the map, with a word for each land cell.
pub fn Sample.rows(self, word: fn(Size) -> Text, sea: Str = "~") -> Words {
  var rows = List.filled(@height, List<Text>.filled(@width, sea))
  for cell, Cell { place, .. } in @world.land { rows[place.0][place.1] = word(cell) }
  rows
}

pub fn Sample.forecast(self) -> Text { @changed_forecast(rows => rows) }

// The forecast file, after the same change to its map and to each of its grids.
pub fn Sample.changed_forecast(self, change: fn(Words) -> Words) -> Text {
  var text = @header
  for section in @sections {
    text.add("{section.heading}\n")
    rows = section.rows else continue
    for row in change(rows) { text.add("{row.join(" ")}\n") }
  }

  text
}

// Writes up to three step lines, and replaces the hours with some of the first six that are due.
fn Sample.add_steps(edit self, edit rng: Rng) {
  var length = 1 + rng.below(3), changes = 0
  @header.add("step {length} hours\n")
  @due = [-length, 0, length]
  while @due.size < 7 {
    latest = @due[@due.size - 1]
    if changes < 2 and rng.below(4) == 0 {
      length = 1 + rng.below(4)
      changes += 1
      @header.add("step {length} hours after {latest}\n")
    }

    @due.push(latest + length)
  }

  @hours = copy @due[1..]
  for _ in 0..rng.below(4) { @hours.remove(rng.below(@hours.size)) }
}

fn Sample.with_map(edit rng: Rng, height: Side, width: Side) -> Sample {
  var world = World {
    cell_meters: pick(edit rng, [1000, 1500, 2500, 60_000_000]),
    land: [],
    sea: [],
    need_valid: 75,
  }

  var used = List<Int>()  // A district has to have a cell, so they're numbered as they turn up.
  (sea_percent, choices) = (pick(edit rng, [0, 10, 30, 40]), 2 + rng.below(3))
  for row in 0..height {
    for column in 0..width {
      if rng.below(100) < sea_percent {
        world.sea.push((row, column))
        continue
      }

      choice = rng.below(choices)
      if choice > 0 { used.push_unique(choice) }
      world.land.push(Cell { place: (row, column), district: used.find(choice) })
    }
  }

  var hours: List<Int> = [0, 3, 6, 12, 120]
  rng.shuffle(edit hours)
  var sample = Sample {
    height,
    width,
    world,
    district_count: used.size,
    hours: hours[..1 + rng.below(3)].sorted(),
  }

  sample.header.add("cell {decimal_text(world.cell_meters, 3)} km\nmissing -99\n")
  if rng.below(4) > 0 { sample.add_steps(edit rng) }
  for district in 0..used.size { sample.header.add("district D{district} Shire {district}\n") }

  map = sample.rows(cell => world.land[cell].district.map(district => "D{district}") else ".")
  sample.sections.push(Section { heading: "map", rows: map })
  sample
}

const extremes = [Int.min_value(), Int.max_value(), -5_000_000_000 * one, 100_000 * one, 1, -10]

fn Sample.add_grid(edit self, edit rng: Rng, name: Str) -> Values {
  missing_percent = pick(edit rng, [0, 5, 15, 40])
  extreme_percent = pick(edit rng, [0, 0, 0, 10, 50])
  values: Values = @world.land.map(_ => {
    if rng.below(100) < missing_percent { return none }
    if rng.below(100) < extreme_percent { return some(pick(edit rng, extremes)) }
    some((rng.below(13) - 6) * one / 2)
  })

  (marker, sea) = (pick(edit rng, markers), pick(edit rng, ["~", "3"]))
  rows = @rows(cell => values[cell].map(value => decimal_text(value, 9)) else marker, sea)
  @sections.push(Section { heading: "grid {name}", rows })
  values
}

// The hours are written in any order, and only one of them is sure to have the third grid.
fn Sample.add_grids(edit self, edit rng: Rng) {
  fixed = @add_grid(edit rng, grid_names[0])
  absent: Values = @world.land.map(_ => none)
  for name in grid_names {
    values = @hours.map(_ => if name == grid_names[0] { fixed } else { absent })
    @formulas.push(Formula {
      name,
      kind: :number,
      text: name,
      values,
      uses: @hours.map(_ => Set<Use>()),
    })
  }

  var order = List.filled_by(@hours.size, index => index)
  rng.shuffle(edit order)
  for index in order {
    @sections.push(Section { heading: "hour {@hours[index]}" })
    @formulas[1].values[index] = @add_grid(edit rng, grid_names[1])
    if index == 0 or rng.below(3) > 0 {
      @formulas[2].values[index] = @add_grid(edit rng, grid_names[2])
    } else {
      @short_hours.push(@hours[index])
    }
  }
}

// A distance or an area, as it's written and in meters or square meters.
fn Sample.amount(self, edit rng: Rng, is_area: Bool) -> (Text, Int) {
  (halves, power) = (rng.below(if is_area { 19 } else { 10 }), if is_area { 2 } else { 1 })
  (unit, length) = if rng.below(2) == 0 {
    ("cells", @world.cell_meters)
  } else if is_area {
    ("km2", 1000)
  } else {
    ("km", 1000)
  }

  ("{decimal_text(5 * halves, 1)} {unit}", halves * length.pow(power) / 2)
}

// A window or a length, and how it's written. It often ends where a step does.
fn Sample.window(self, edit rng: Rng, is_length: Bool) -> (Text, Window) {
  at = rng.below(@hours.size)
  apart = @hours[at] - @hours[max(at - 1 - rng.below(3), 0)]
  length = if apart > 0 and rng.below(4) > 0 { apart } else { pick(edit rng, [1, 2, 3, 5, 6, 30]) }
  if is_length {
    return ("{length} hours", Window { direction: :earlier, length })
  }

  direction = pick(edit rng, [Direction.last, :next])
  ("{direction.name} {length} hours", Window { direction, length })
}

// The formula as it's spelled out in another's text, where its pieces start at `first_piece`.
fn Formula.spelled_out(self, name: Str, first_piece: Size) -> Formula {
  uses = @uses.map(used => Set.of(used.map(use => {
    if use.formula == @name {
      Use { ..use, formula: name, piece: first_piece + use.piece }
    } else {
      use
    }
  })))

  Formula { ..self, uses }
}

// What the operands need for one hour. If there's a window, the first is read at the hours it
// takes.
fn operand_uses(operands: [Formula], hour_index: Size, taking: Taking?) -> Set<Use> {
  var uses = Set<Use>()
  for position, operand in operands {
    if position == 0 and taking is some(window) {
      for taken in window.taken { uses.add_all(operand.uses[taken.index]) }
    } else {
      uses.add_all(operand.uses[hour_index])
    }
  }

  uses
}

// Its operands are earlier formulas, which it either names or spells out again.
fn Sample.add_formula(edit self, edit rng: Rng, operation: Operation) {
  name = "f{@formulas.size}"
  var text = "", operands = List<Formula>(), amount = 0
  var behind = List<Text>(), pieces = List<Piece>(), takings = List<Taking>()
  for letter in operation.form.bytes {
    if letter is 'D' | 'A' {
      drawn = @amount(edit rng, letter == 'A')
      text.add(drawn.0)
      amount = drawn.1
    } else if letter is 'W' | 'L' {
      (written, window) = @window(edit rng, letter == 'L')
      text.add(written)
      takings = @hours.map(hour => Times { hours: @hours, due: @due }.taking(window, hour))
    } else if letter is 'N' | 'G' | 'C' | 'P' {
      kind: Kind = if letter == 'C' {
        :condition
      } else if letter == 'P' {
        :patches
      } else {
        :number
      }

      is_grid = letter == 'G' or (letter == 'N' and rng.below(2) == 0)
      earlier = if is_grid { @formulas[..grid_names.size] } else { @formulas[..] }
      choices = earlier.filter(formula => formula.kind == kind)
      fixed = choices.filter(formula => formula.has_only_fixed_grid())
      is_fixed = not fixed.is_empty() and rng.below(100) < @fixed_percent
      operand = pick(edit rng, if is_fixed { fixed } else { choices })
      is_spelled_out = rng.below(3) == 0
      text.add(if is_spelled_out { "({operand.text})" } else { operand.name })
      operands.push(if is_spelled_out { operand.spelled_out(name, pieces.size) } else { operand })
      if is_spelled_out { pieces.extend(operand.pieces) }
      if not is_spelled_out or operand.pieces.is_empty() { behind.push_unique(operand.name) }
      for other in operand.behind { behind.push_unique(other) }
    } else {
      text.push_char(Char(letter))
    }
  }

  answers = List.filled_by(@hours.size, hour => {
    inputs = operands.map(operand => operand.values[hour])
    List.filled_by(@world.land.size, cell => {
      taking = takings.get(hour) else return @world.value_at(cell, operation, inputs, amount)
      by_hour = operands[0].values.map(values => values[cell])
      plain_model.value_across(operation, taking, by_hour, inputs[inputs.size - 1][cell])
    })
  })

  // An answer whose billionths don't fit in an Int is too large, and so it's missing.
  values = answers.map(hour => hour.map(answer => Int.of(try answer)))
  too_large = answers.map(hour => hour.map(answer => answer is some(n) and Int.of(n) is none))
  pieces.push(Piece { wording: text, too_large })

  var uses = List.filled_by(@hours.size, hour => operand_uses(operands, hour, takings.get(hour)))
  for hour_index, edit used in uses {
    used.add(Use { formula: name, piece: pieces.size - 1, hour_index })
  }

  @source.add("{name} = {text}\n")
  var formula = Formula { name, kind: operation.gives, text, values, uses, behind, pieces }
  if not takings.is_empty() {
    is_sum = operation is :total | :reaches
    formula.across = Across { is_sum, takings, kind: operands[0].kind, values: operands[0].values }
  }

  @formulas.push(formula)
}

fn Sample.add_warning(edit self, edit rng: Rng) {
  condition = pick(edit rng, @formulas.filter(formula => formula.kind is :condition))
  is_percent = rng.below(2) == 0
  amount = if is_percent { pick(edit rng, [1, 25, 33, 34, 50, 75, 100]) } else { 1 + rng.below(4) }
  warning = Warning { title: "Hazard {@warnings.size}", condition, amount, is_percent }
  @source.add("warn \"{warning.title}\" {warning.wording()}\n")
  @warnings.push(warning)
}

// Each sample uses every operation, apart from the windows if it has no step lines.
pub fn Recipe.sample(self) -> Sample {
  var rng = random.new(@seed)
  var sample = Sample.with_map(edit rng, @height, @width)
  sample.add_grids(edit rng)
  need = pick(edit rng, [none, some(0), some(50), some(60), some(90), some(100)])
  sample.world.need_valid = need else 75
  sample.fixed_percent = pick(edit rng, [0, 0, 50, 90])

  var operations =
    Operation.all.filter(operation => not (operation.form.has('W') and sample.due.is_empty()))
  rng.shuffle(edit operations)
  for operation in [Operation.above, :patches] + operations {
    sample.add_formula(edit rng, operation)
  }

  for _ in 0..1 + rng.below(4) { sample.add_warning(edit rng) }
  if need is some(percent) { sample.source.add("need {percent}% valid\n") }
  sample
}
