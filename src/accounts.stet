// Says how one step got its value at a cell, for an explanation.
import ./calendar { Calendar, Window }
import ./districts { Tally }
import ./draft
import ./evaluation { Kept, Layer, Layers }
import ./formulas { Formulas, StepId, TimeFunction }
import ./maps
import ./neighborhood { Reach }
import ./number { Number, Statistic, cells_text }
import ./patches { Bounds, Patches }
import ./terrain { Place, Terrain }
import ./timeline { Timeline }
import ./truth { Truth }

// A neighborhood that reaches further than this is described but not drawn.
const largest_drawn_reach = 7

// `source` is the cell at which the step's inputs are worth following. For a function of time that
// takes any hours, `operand_hour` is the one at which its operand is.
pub data Account { notes: List<Text>, source: Size, operand_hour: Size? = none }

// One hour's working: the layers of its steps, and those that its windows read.
pub type Worksheet {
  compiled: read Formulas,
  land: read Terrain,
  calendar: read Calendar,
  kept: read Kept,
  hour: Size,
  layers: read Layers,
}

pub fn Worksheet.new(timeline: Timeline, hour: Size, layers: Layers) -> Worksheet {
  (land, calendar) = (timeline.supplied.terrain, timeline.supplied.calendar)
  Worksheet { compiled: timeline.compiled, land, calendar, kept: timeline.kept, hour, layers }
}

pub fn value_text(layer: Layer, cell: Size) -> Text {
  match layer {
    :numbers(values) => values[cell].map(number.text) else "missing"
    :mask(values) => values[cell].name
    :patches(found) => {
      if found.label(cell) is some(label) { return "patch {label}" }
      if found.mask[cell] is :unknown { "unknown" } else { "no patch" }
    }
  }
}

fn bounds_text(bounds: Bounds) -> Text {
  if bounds.fewest == bounds.most { return cells_text(bounds.most) }
  "{bounds.fewest} to {cells_text(bounds.most)}, depending on missing data"
}

fn Worksheet.nearest(self, cells: [Size], center: Size) -> Size? {
  from = @land.places[center]
  cells.min_by(cell => {
    to = @land.places[cell]
    (to.row - from.row).pow(2) + (to.column - from.column).pow(2)
  })
}

// Draws the input around a cell. Land that isn't in its neighborhood is left blank.
fn Worksheet.draw_neighborhood(
  self,
  layer: Layer,
  center: Size,
  cells: [Size],
  reach: Reach,
) -> List<Text> {
  radius = reach.in_cells()
  if radius > largest_drawn_reach { return [] }
  Place { row, column } = @land.places[center]
  corner = Place { row: max(row - radius, 0), column: max(column - radius, 0) }
  height = min(row + radius + 1, @land.height()) - corner.row
  width = min(column + radius + 1, @land.width) - corner.column
  rows = List.filled_by(height, down => List.filled_by(width, across => {
    cell = @land.cell_at(Place { row: corner.row + down, column: corner.column + across })
      else return Text("~")
    if not cells.has(cell) { return Text("") }
    if layer is :numbers(values) {
      values[cell].map(number.text) else "?"
    } else {
      maps.symbol(layer, cell, 0)
    }
  }))

  // The symbols are made wide enough for every column to be numbered.
  padded =
    rows.map(symbols => symbols.map(symbol => symbol.pad_start("{corner.column + width}".size)))
  maps.lay_out(corner, padded).lines().map(line => Text(line.trim_end()))
}

// Accounts for `result`, which is a statistic of `values` over `cells`.
fn Worksheet.statistic_account(
  self,
  statistic: Statistic,
  values: [Number?],
  cells: [Size],
  center: Size,
  result: Number,
) -> Account {
  valid = cells.filter_map(cell => values[cell])
  var note =
    "the {statistic.name} of {valid.size} valid {if valid.size == 1 { "cell" } else { "cells" }}"
  if statistic is :mean { note.add(", whose sum is {number.total_text(valid)}") }
  if valid.size < cells.size { note.add(", leaving out {cells.size - valid.size} missing") }
  if statistic is :mean { return Account { notes: [note], source: center } }
  source = @nearest(cells.filter(cell => values[cell] == result), center)
    else panic("an extreme is one of the values")
  Account { notes: [note], source }
}

fn Worksheet.nearby_account(
  self,
  id: StepId,
  cell: Size,
  statistic: Statistic,
  reach: Reach,
) -> Account {
  result = @layers.numbers(id)[cell]
    else return Account { notes: ["the cell itself is missing"], source: cell }
  input = @compiled.steps[id].inputs[0]
  cells = neighborhood.cells_around(@land, reach, cell)
  var account = @statistic_account(statistic, @layers.numbers(input), cells, cell, result)
  account.notes.append(@draw_neighborhood(@layers.get(input), cell, cells, reach))
  account
}

fn Worksheet.spread_account(self, id: StepId, cell: Size, reach: Reach) -> Account {
  input = @compiled.steps[id].inputs[0]
  mask = @layers.mask(input)
  cells = neighborhood.cells_around(@land, reach, cell)
  counts = [Truth.yes, :no, :unknown].map(value => {
    "{cells.count(other => mask[other] == value)} {value.name}"
  })

  result = @layers.mask(id)[cell]
  source = @nearest(cells.filter(other => mask[other] == result), cell)
    else panic("a spread value comes from a neighbor")
  var notes: List<Text> = ["{cells_text(cells.size)} in reach over land: {counts.join(", ")}"]
  notes.append(@draw_neighborhood(@layers.get(input), cell, cells, reach))
  Account { notes, source }
}

// A district function is missing just where too few cells are valid. Otherwise, `of_result`
// accounts for its value from the district's cells.
fn Worksheet.district_account(
  self,
  id: StepId,
  cell: Size,
  of_result: fn([Size], Number) -> Account,
) -> Account {
  district = @land.district_of(cell) else return Account { notes: ["in no district"], source: cell }
  var account = if @layers.numbers(id)[cell] is some(result) {
    of_result(district.cells, result)
  } else {
    input = @layers.get(@compiled.steps[id].inputs[0])
    valid = district.cells.count(other => not input.is_missing(other))
    Account { notes: [draft.too_few(valid, district.cells.size, @compiled)], source: cell }
  }

  account.notes[0] = "district {district.code}: {account.notes[0]}"
  account
}

// The layers can be of different kinds, as those of `reaches` and its operand are. A number is then
// only the same as a condition if it's missing and that's unknown.
fn is_same_value(first: Layer, second: Layer, cell: Size) -> Bool {
  if first is :numbers(left) and second is :numbers(right) { return left[cell] == right[cell] }
  if first is :mask(left) and second is :mask(right) { return left[cell] == right[cell] }
  first.is_missing(cell) and second.is_missing(cell)
}

fn Worksheet.window_account(
  self,
  id: StepId,
  cell: Size,
  function: TimeFunction,
  window: Window,
) -> Account {
  selection = @calendar.select(window, @hour)
  answer = @layers.get(id)
  var notes = List<Text>(), matching: Size? = none, has_gap = selection.lacks_time
  for taken in selection.taken {
    operand = @kept.operand(@compiled.steps[id], taken.hour)
    remark = if taken.is_split and function.adds_up() { ", partly outside" } else { "" }
    notes.push("hour {taken.hour}: {value_text(operand, cell)}{remark}")
    if is_same_value(operand, answer, cell) { matching = matching else taken.hour }
    if taken.is_split or operand.is_missing(cell) { has_gap = true }
  }

  if function is :total and answer.is_missing(cell) and not has_gap { notes.insert(0, "too large") }
  if selection.lacks_time { notes.push("the forecast lacks some of this time") }
  Account { notes, source: cell, operand_hour: matching else selection.taken.last()?.hour }
}

fn patch_notes(found: Patches, cell: Size, lead: Str, bounds: Bounds) -> List<Text> {
  if found.mask[cell] is :no { [] } else { ["{lead} {bounds_text(bounds)}"] }
}

// For arithmetic or an area whose operands give it a value, which is then only missing if it's too
// large.
fn Worksheet.size_notes(self, id: StepId, cell: Size) -> List<Text> {
  if @layers.get(id).is_missing(cell) { ["too large"] } else { [] }
}

pub fn Worksheet.account(self, id: StepId, cell: Size) -> Account {
  inputs = @compiled.steps[id].inputs
  notes: List<Text> = match @compiled.steps[id].operation {
    :nearby(statistic, reach) => return @nearby_account(id, cell, statistic, reach)
    :spread(reach) => return @spread_account(id, cell, reach)
    :by_district(statistic) => return @district_account(id, cell, (cells, result) => {
      @statistic_account(statistic, @layers.numbers(inputs[0]), cells, cell, result)
    })
    :district_percent => return @district_account(id, cell, (cells, _) => {
      tally = Tally.new(@layers.mask(inputs[0]), cells)
      Account { notes: ["{tally.yes} of {tally.valid} valid cells"], source: cell }
    })
    :across(function, window) => return @window_account(id, cell, function, window)
    :patches => {
      found = @layers.patches(id)
      patch_notes(found, cell, "the patch has", found.sizes()[cell])
    }
    :containing => {
      found = @layers.patches(inputs[0])
      marked = found.count_marked(@layers.mask(inputs[1]))[cell]
      patch_notes(found, cell, "in the patch, {@compiled.wording(inputs[1])} holds in", marked)
    }
    :large(cells) => ["a patch needs {cells} or more cells"]
    :area => {
      size = @layers.patches(inputs[0]).sizes()[cell]
      unit: List<Text> = ["in km2, with cells of {number.text(@land.cell_km)} km a side"]
      if size.fewest == size.most { @size_notes(id, cell) + unit } else { unit }
    }
    :arithmetic(:divide) if @layers.numbers(inputs[1])[cell] == 0 => ["a division by zero"]
    :arithmetic(_) | :negate | :absolute => {
      has_gap = inputs.any(input => @layers.get(input).is_missing(cell))
      if has_gap { [] } else { @size_notes(id, cell) }
    }
    :constant(_) | :grid(_) | :named(_) | :choose => []
    :compare(_) | :is_missing | :opposite | :both | :either => []
  }

  Account { notes, source: cell }
}
