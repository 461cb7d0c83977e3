// Shows the calculation behind one cell, as a tree. Every value in it is read from the layers that
// the maps are drawn from.
import ./accounts { Account, Worksheet, value_text }
import ./draft
import ./evaluation { Layers, Overflows }
import ./fixed
import ./forecast { Forecast, Hour }
import ./formulas { Formulas, StepId }
import ./terrain { Place }
import ./timeline { Timeline }

// `lead` says where or when the step is, if that has changed. `layers` are those of its hour.
data Branch {
  id: StepId,
  cell: Size,
  hour: Size,
  layers: Frozen<Layers>,
  depth: Size = 0,
  lead: Text = "",
}

// Works out the step, and each one that's behind it at the same hour.
fn Branch.new(
  id: StepId,
  cell: Size,
  hour: Hour,
  edit timeline: Timeline,
  edit overflows: Overflows,
) -> Branch {
  steps = evaluation.steps_behind(timeline.compiled, [id])
  Branch {
    id,
    cell,
    hour: hour.number,
    layers: Frozen.of(timeline.layers_at(hour, steps, edit overflows)),
  }
}

// A long formula makes a deep tree, so this keeps a stack of its own.
fn tree(
  compiled: Formulas,
  supplied: Forecast,
  root: Branch,
  edit timeline: Timeline,
  edit accounts: fixed.Memo<Size, Account>,
  edit overflows: Overflows,
) -> Text {
  land = supplied.terrain
  var text = "", shown = Set<(StepId, Size, Size)>()
  var pending: List<Branch> = [root]
  while pending.pop() is some(branch) {
    sheet = Worksheet.new(timeline, branch.hour, branch.layers.value)
    indent = "  ".repeat(branch.depth)
    value = value_text(branch.layers.get(branch.id), branch.cell)
    text.add("{indent}{branch.lead}{compiled.wording(branch.id)}  ->  {value}")

    // A formula's name shares a line with its outermost step.
    step = compiled.steps[branch.id]
    id = if step.operation is :named(_) and not has_name(compiled, step.inputs[0]) {
      step.inputs[0]
    } else {
      branch.id
    }

    inputs = compiled.steps[id].inputs
    if not inputs.is_empty() and shown.has((id, branch.cell, branch.hour)) {
      text.add("  (as above)\n")
      continue
    }

    shown.add((id, branch.cell, branch.hour))
    text.add("\n")
    account = accounts.get(timeline.pieces, id, branch.cell, () => sheet.account(id, branch.cell))
    for note in account.notes { text.add("{indent}  | {note}\n") }

    depth = branch.depth + 1
    lead = if account.source == branch.cell { "" } else { "at {land.places[account.source]}: " }
    for input in reverse compiled.steps[id].same_hour_inputs() {
      if is_constant(compiled, input) { continue }
      pending.push(Branch { ..branch, id: input, cell: account.source, depth, lead })
    }

    if account.operand_hour is some(hour) and not is_constant(compiled, inputs[0]) {
      operand =
        Branch.new(inputs[0], branch.cell, supplied.hour(hour), edit timeline, edit overflows)
      when = if hour == branch.hour { "" } else { "at hour {hour}: " }
      pending.push(Branch { ..operand, depth, lead: when })
    }
  }

  text
}

fn is_constant(compiled: Formulas, id: StepId) -> Bool {
  compiled.steps[id].operation is :constant(_)
}

fn has_name(compiled: Formulas, id: StepId) -> Bool {
  compiled.steps[id].operation is :named(_) | :grid(_)
}

fn write_hour(
  compiled: Formulas,
  supplied: Forecast,
  hour: Hour,
  id: StepId,
  cell: Size,
  edit timeline: Timeline,
  edit accounts: fixed.Memo<Size, Account>,
  edit overflows: Overflows,
) -> Text {
  heading = "Hour {hour.number}, {supplied.terrain.places[cell]}"
  timeline.advance_to(hour.number)
  root = Branch.new(id, cell, hour, edit timeline, edit overflows)
  steps = tree(compiled, supplied, root, edit timeline, edit accounts, edit overflows)
  district = supplied.terrain.district_of(cell) else return "{heading}, in no district\n{steps}"

  var text = "{heading}, in district {district.code}\n{steps}"
  for warning in compiled.warnings.filter(warning => warning.mask == id) {
    finding = draft.judge(compiled, warning, root.layers.mask(id), district)
    text.add(
      "{draft.heading(warning)}: {district.code} {finding.verdict.word} ({finding.reason})\n"
    )
  }

  text
}

pub fn write(
  compiled: Formulas,
  supplied: Forecast,
  hours: [read Hour],
  id: StepId,
  place: Place,
  edit overflows: Overflows,
) -> Text {
  cell = supplied.terrain.cell_at(place) else {
    at_sea = hours.map(hour => "Hour {hour.number}, {place} is at sea, and has no values.\n")
    return at_sea.join("\n")
  }

  var timeline = Timeline.new(compiled, supplied, [id], :every_step)
  var accounts = fixed.Memo<Size, Account>.new()
  texts = hours.map(hour => {
    write_hour(compiled, supplied, hour, id, cell, edit timeline, edit accounts, edit overflows)
  })

  texts.join("\n")
}
