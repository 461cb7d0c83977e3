// Shows the calculation behind one cell, as a tree. Every value in it is read from the layers that
// the maps are drawn from.
import ./districts
import ./draft
import ./evaluation { Layer, Layers, Overflows, Slot }
import ./fixed
import ./forecast { Forecast, Hour }
import ./formulas { Formulas, StepId }
import ./maps
import ./neighborhood { Reach }
import ./number { Number, Statistic, cells_text }
import ./patches { Bounds, Patches }
import ./terrain { District, Place, Terrain }
import ./timeline { Timeline }
import ./truth { Truth }

// A neighborhood that reaches further than this is described but not drawn.
const largest_drawn_reach = 7

// How a step got its value. `source` is the cell at which its inputs are worth following.
data Account { notes: List<Text>, source: Size }

type Explainer { compiled: read Formulas, land: read Terrain, layers: read Layers }

fn value_text(layer: Layer, cell: Size) -> Text {
  match layer {
    :numbers(values) => values[cell].map(number.text) else "missing"
    :mask(values) => values[cell].name
    :patches(found) => {
      if found.label(cell) is some(label) { return "patch {label}" }
      if found.mask[cell] is :unknown { "unknown" } else { "no patch" }
    }
  }
}

fn bounds_text(bounds: Bounds) -> Text {
  if bounds.fewest == bounds.most { return cells_text(bounds.most) }
  "{bounds.fewest} to {cells_text(bounds.most)}, depending on missing data"
}

fn Explainer.district_of(self, cell: Size) -> read District? {
  @land.districts.first_where(district => district.cells.has(cell))
}

fn Explainer.nearest(self, cells: [Size], center: Size) -> Size? {
  from = @land.places[center]
  cells.min_by(cell => {
    to = @land.places[cell]
    (to.row - from.row).pow(2) + (to.column - from.column).pow(2)
  })
}

// Draws the input around a cell. Land that isn't in its neighborhood is left blank.
fn Explainer.draw_neighborhood(
  self,
  layer: Layer,
  center: Size,
  cells: [Size],
  reach: Reach,
) -> List<Text> {
  radius = reach.in_cells()
  if radius > largest_drawn_reach { return [] }
  Place { row, column } = @land.places[center]
  corner = Place { row: max(row - radius, 0), column: max(column - radius, 0) }
  height = min(row + radius + 1, @land.height()) - corner.row
  width = min(column + radius + 1, @land.width) - corner.column
  rows = List.filled_by(height, down => List.filled_by(width, across => {
    cell = @land.cell_at(Place { row: corner.row + down, column: corner.column + across })
      else return Text("~")
    if not cells.has(cell) { return Text("") }
    if layer is :numbers(values) {
      values[cell].map(number.text) else "?"
    } else {
      maps.symbol(layer, cell, 0)
    }
  }))

  // The symbols are made wide enough for every column to be numbered.
  padded =
    rows.map(symbols => symbols.map(symbol => symbol.pad_start("{corner.column + width}".size)))
  maps.lay_out(corner, padded).lines().map(line => Text(line.trim_end()))
}

// Accounts for `result`, which is a statistic of `values` over `cells`.
fn Explainer.statistic_account(
  self,
  statistic: Statistic,
  values: [Number?],
  cells: [Size],
  center: Size,
  result: Number,
) -> Account {
  valid = cells.filter_map(cell => values[cell])
  var note =
    "the {statistic.name} of {valid.size} valid {if valid.size == 1 { "cell" } else { "cells" }}"
  if statistic is :mean { note.add(", whose sum is {number.total_text(valid)}") }
  if valid.size < cells.size { note.add(", leaving out {cells.size - valid.size} missing") }
  if statistic is :mean { return Account { notes: [note], source: center } }
  source = @nearest(cells.filter(cell => values[cell] == result), center)
    else panic("an extreme is one of the values")
  Account { notes: [note], source }
}

fn Explainer.nearby_account(
  self,
  id: StepId,
  cell: Size,
  statistic: Statistic,
  reach: Reach,
) -> Account {
  result = @layers.numbers(id)[cell]
    else return Account { notes: ["the cell itself is missing"], source: cell }
  input = @compiled.steps[id].inputs[0]
  cells = neighborhood.cells_around(@land, reach, cell)
  var account = @statistic_account(statistic, @layers.numbers(input), cells, cell, result)
  account.notes.append(@draw_neighborhood(@layers.get(input), cell, cells, reach))
  account
}

fn Explainer.spread_account(self, id: StepId, cell: Size, reach: Reach) -> Account {
  input = @compiled.steps[id].inputs[0]
  mask = @layers.mask(input)
  cells = neighborhood.cells_around(@land, reach, cell)
  counts = [Truth.yes, :no, :unknown].map(value => {
    "{cells.count(other => mask[other] == value)} {value.name}"
  })

  result = @layers.mask(id)[cell]
  source = @nearest(cells.filter(other => mask[other] == result), cell)
    else panic("a spread value comes from a neighbor")
  var notes: List<Text> = ["{cells_text(cells.size)} in reach over land: {counts.join(", ")}"]
  notes.append(@draw_neighborhood(@layers.get(input), cell, cells, reach))
  Account { notes, source }
}

fn Explainer.district_account(
  self,
  id: StepId,
  cell: Size,
  values: [Number?],
  statistic: Statistic,
) -> Account {
  district = @district_of(cell) else return Account { notes: ["in no district"], source: cell }
  if @layers.numbers(id)[cell] is some(result) {
    var account = @statistic_account(statistic, values, district.cells, cell, result)
    account.notes[0] = "district {district.code}: {account.notes[0]}"
    return account
  }

  valid = district.cells.count(other => values[other] is not none)
  note = "district {district.code}: {draft.too_few(valid, district.cells.size, @compiled)}"
  Account { notes: [note], source: cell }
}

fn patch_notes(found: Patches, cell: Size, lead: Str, bounds: Bounds) -> List<Text> {
  if found.mask[cell] is :no { [] } else { ["{lead} {bounds_text(bounds)}"] }
}

// For arithmetic or an area whose operands give it a value, which is then only missing if it's too
// large.
fn Explainer.size_notes(self, id: StepId, cell: Size) -> List<Text> {
  if @layers.get(id).is_missing(cell) { ["too large"] } else { [] }
}

fn Explainer.account(self, id: StepId, cell: Size) -> Account {
  inputs = @compiled.steps[id].inputs
  notes: List<Text> = match @compiled.steps[id].operation {
    :nearby(statistic, reach) => return @nearby_account(id, cell, statistic, reach)
    :spread(reach) => return @spread_account(id, cell, reach)
    :by_district(statistic) =>
      return @district_account(id, cell, @layers.numbers(inputs[0]), statistic)
    :district_percent => return @percent_account(id, cell)
    :patches => {
      found = @layers.patches(id)
      patch_notes(found, cell, "the patch has", found.sizes()[cell])
    }
    :containing => {
      found = @layers.patches(inputs[0])
      marked = found.count_marked(@layers.mask(inputs[1]))[cell]
      patch_notes(found, cell, "in the patch, {@compiled.wording(inputs[1])} holds in", marked)
    }
    :large(cells) => ["a patch needs {cells} or more cells"]
    :area => {
      size = @layers.patches(inputs[0]).sizes()[cell]
      unit: List<Text> = ["in km2, with cells of {number.text(@land.cell_km)} km a side"]
      if size.fewest == size.most { @size_notes(id, cell) + unit } else { unit }
    }
    :arithmetic(:divide) if @layers.numbers(inputs[1])[cell] == 0 => ["a division by zero"]
    :arithmetic(_) | :negate | :absolute => {
      has_gap = inputs.any(input => @layers.get(input).is_missing(cell))
      if has_gap { [] } else { @size_notes(id, cell) }
    }
    :across(_, _) => []  // These come from window_account, which can see the other hours.
    :constant(_) | :grid(_) | :named(_) | :choose => []
    :compare(_) | :is_missing | :opposite | :both | :either => []
  }

  Account { notes, source: cell }
}

fn Explainer.percent_account(self, id: StepId, cell: Size) -> Account {
  district = @district_of(cell) else return Account { notes: ["in no district"], source: cell }
  tally = districts.Tally.new(@layers.mask(@compiled.steps[id].inputs[0]), district.cells)
  counts = if tally.has_enough(@compiled.need_valid) {
    "{tally.yes} of {tally.valid} valid cells"
  } else {
    draft.too_few(tally.valid, tally.total, @compiled)
  }

  Account { notes: ["district {district.code}: {counts}"], source: cell }
}

// `hour` is the one at which a window's operand is worth following, if the window takes any.
data WindowAccount { notes: List<Text>, hour: Size? }

fn is_same_value(first: Layer, second: Layer, cell: Size) -> Bool {
  if first.is_missing(cell) { return second.is_missing(cell) }
  value_text(first, cell) == value_text(second, cell)
}

fn window_account(timeline: Timeline, id: StepId, branch: Branch) -> WindowAccount? {
  step = timeline.compiled.steps[id]
  :across(function, window) = step.operation else return none
  selection = timeline.supplied.calendar.select(window, branch.hour)
  answer = branch.layers.get(id)
  var notes = List<Text>(), matching: Size? = none, has_gap = selection.lacks_time
  for taken in selection.taken {
    operand = timeline.kept.by_hour[Slot { step: step.inputs[0], hour: taken.hour }]
    remark = if taken.is_split and function.adds_up() { ", partly outside" } else { "" }
    notes.push("hour {taken.hour}: {value_text(operand.value, branch.cell)}{remark}")
    if is_same_value(operand.value, answer, branch.cell) { matching = matching else taken.hour }
    if taken.is_split or operand.is_missing(branch.cell) { has_gap = true }
  }

  if function is :total and answer.is_missing(branch.cell) and not has_gap {
    notes.insert(0, "too large")
  }

  if selection.lacks_time { notes.push("the forecast lacks some of this time") }
  WindowAccount { notes, hour: matching else selection.taken.last()?.hour }
}

// `lead` says where or when the step is, if that has changed. `layers` are those of its hour.
data Branch {
  id: StepId,
  cell: Size,
  hour: Size,
  layers: Frozen<Layers>,
  depth: Size = 0,
  lead: Text = "",
}

// Works out the step, and each one that's behind it at the same hour.
fn Branch.new(
  id: StepId,
  cell: Size,
  hour: Hour,
  edit timeline: Timeline,
  edit overflows: Overflows,
) -> Branch {
  steps = evaluation.steps_behind(timeline.compiled, [id])
  Branch {
    id,
    cell,
    hour: hour.number,
    layers: Frozen.of(timeline.layers_at(hour, steps, edit overflows)),
  }
}

// A long formula makes a deep tree, so this keeps a stack of its own.
fn tree(
  compiled: Formulas,
  supplied: Forecast,
  root: Branch,
  edit timeline: Timeline,
  edit accounts: fixed.Memo<Size, Account>,
  edit overflows: Overflows,
) -> Text {
  land = supplied.terrain
  var text = "", shown = Set<(StepId, Size, Size)>()
  var pending: List<Branch> = [root]
  while pending.pop() is some(branch) {
    explainer = Explainer { compiled, land, layers: branch.layers.value }
    indent = "  ".repeat(branch.depth)
    value = value_text(branch.layers.get(branch.id), branch.cell)
    text.add("{indent}{branch.lead}{compiled.wording(branch.id)}  ->  {value}")

    // A formula's name shares a line with its outermost step.
    step = compiled.steps[branch.id]
    id = if step.operation is :named(_) and not explainer.has_name(step.inputs[0]) {
      step.inputs[0]
    } else {
      branch.id
    }

    inputs = compiled.steps[id].inputs
    if not inputs.is_empty() and shown.has((id, branch.cell, branch.hour)) {
      text.add("  (as above)\n")
      continue
    }

    shown.add((id, branch.cell, branch.hour))
    text.add("\n")
    account =
      accounts.get(timeline.pieces, id, branch.cell, () => explainer.account(id, branch.cell))
    window = window_account(timeline, id, branch)
    for note in window?.notes else account.notes { text.add("{indent}  | {note}\n") }

    depth = branch.depth + 1
    lead = if account.source == branch.cell { "" } else { "at {land.places[account.source]}: " }
    for input in reverse compiled.steps[id].same_hour_inputs() {
      if explainer.is_constant(input) { continue }
      pending.push(Branch { ..branch, id: input, cell: account.source, depth, lead })
    }

    if window?.hour is some(hour) and not explainer.is_constant(inputs[0]) {
      operand =
        Branch.new(inputs[0], branch.cell, supplied.hour(hour), edit timeline, edit overflows)
      when = if hour == branch.hour { "" } else { "at hour {hour}: " }
      pending.push(Branch { ..operand, depth, lead: when })
    }
  }

  text
}

fn Explainer.is_constant(self, id: StepId) -> Bool { @compiled.steps[id].operation is :constant(_) }

fn Explainer.has_name(self, id: StepId) -> Bool {
  @compiled.steps[id].operation is :named(_) | :grid(_)
}

fn write_hour(
  compiled: Formulas,
  supplied: Forecast,
  hour: Hour,
  id: StepId,
  cell: Size,
  edit timeline: Timeline,
  edit accounts: fixed.Memo<Size, Account>,
  edit overflows: Overflows,
) -> Text {
  heading = "Hour {hour.number}, {supplied.terrain.places[cell]}"
  timeline.advance_to(hour.number)
  root = Branch.new(id, cell, hour, edit timeline, edit overflows)
  steps = tree(compiled, supplied, root, edit timeline, edit accounts, edit overflows)
  explainer = Explainer { compiled, land: supplied.terrain, layers: root.layers.value }
  district = explainer.district_of(cell) else return "{heading}, in no district\n{steps}"

  var text = "{heading}, in district {district.code}\n{steps}"
  for warning in compiled.warnings.filter(warning => warning.mask == id) {
    finding = draft.judge(compiled, warning, root.layers.mask(id), district)
    text.add(
      "{draft.heading(warning)}: {district.code} {finding.verdict.word} ({finding.reason})\n"
    )
  }

  text
}

pub fn write(
  compiled: Formulas,
  supplied: Forecast,
  hours: [read Hour],
  id: StepId,
  place: Place,
  edit overflows: Overflows,
) -> Text {
  cell = supplied.terrain.cell_at(place) else {
    at_sea = hours.map(hour => "Hour {hour.number}, {place} is at sea, and has no values.\n")
    return at_sea.join("\n")
  }

  var timeline = Timeline.new(compiled, supplied, [id], :every_step)
  var accounts = fixed.Memo<Size, Account>.new()
  texts = hours.map(hour => {
    write_hour(compiled, supplied, hour, id, cell, edit timeline, edit accounts, edit overflows)
  })

  texts.join("\n")
}
