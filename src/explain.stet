// Shows the calculation behind one cell, as a tree. Every value in it is read from the layers that
// the maps are drawn from.
import ./accounts { Account, Worksheet, value_text }
import ./draft
import ./evaluation { Layers, Overflows }
import ./fixed
import ./forecast { Forecast, Hour }
import ./formulas { Formulas, StepId }
import ./terrain { District, Place }
import ./timeline { Timeline }

// A step at one cell and hour, which gets a line of the tree. `lead` says where or when that is, if
// it has changed. `layers` are those of its hour.
data Branch {
  id: StepId,
  cell: Size,
  hour: Size,
  layers: Frozen<Layers>,
  depth: Size = 0,
  lead: Text = "",
}

fn Branch.indent(self) -> Text { "  ".repeat(@depth) }

fn Branch.add_line(self, edit text: Text, compiled: Formulas) {
  text.add("{@indent()}{@lead}{compiled.wording(@id)}  ->  {value_text(@layers.get(@id), @cell)}")
}

// A formula's name shares a line with its outermost step, unless that's another name.
fn step_on_line(compiled: Formulas, id: StepId) -> StepId {
  step = compiled.steps[id]
  if step.operation is not :named(_) { return id }
  if compiled.steps[step.inputs[0]].operation is :named(_) | :grid(_) { id } else { step.inputs[0] }
}

fn is_constant(compiled: Formulas, id: StepId) -> Bool {
  compiled.steps[id].operation is :constant(_)
}

// What lasts from one printed hour to the next. An account goes by its step and its cell.
type Explainer { timeline: Timeline, fixed_accounts: fixed.Memo<Size, Account> }

// Works out the step, and each one that's behind it at the same hour.
fn Explainer.branch_at(
  edit self,
  id: StepId,
  cell: Size,
  hour: Size,
  edit overflows: Overflows,
) -> Branch {
  steps = evaluation.steps_behind(@timeline.compiled, [id])
  layers = @timeline.layers_at(@timeline.supplied.hour(hour), steps, edit overflows)
  Branch { id, cell, hour, layers: Frozen.of(layers) }
}

fn Explainer.account(edit self, branch: Branch) -> Account {
  @fixed_accounts.get(@timeline.pieces, branch.id, branch.cell, () => {
    Worksheet.new(@timeline, branch.hour, branch.layers.value).account(branch.id, branch.cell)
  })
}

// Stacks the step's inputs, with the first on top, at the cell and the hour that its account points
// to. Plain numbers are left out.
fn Explainer.follow(
  edit self,
  branch: Branch,
  account: Account,
  edit pending: List<Branch>,
  edit overflows: Overflows,
) {
  (compiled, land) = (@timeline.compiled, @timeline.supplied.terrain)
  (step, depth) = (compiled.steps[branch.id], branch.depth + 1)
  lead = if account.source == branch.cell { "" } else { "at {land.places[account.source]}: " }
  for id in reverse step.same_hour_inputs() {
    if is_constant(compiled, id) { continue }
    pending.push(Branch { ..branch, id, cell: account.source, depth, lead })
  }

  if account.operand_hour is some(hour) and not is_constant(compiled, step.inputs[0]) {
    operand = @branch_at(step.inputs[0], branch.cell, hour, edit overflows)
    when = if hour == branch.hour { "" } else { "at hour {hour}: " }
    pending.push(Branch { ..operand, depth, lead: when })
  }
}

// A long formula makes a deep tree, so this keeps a stack of its own.
fn Explainer.tree(edit self, root: Branch, edit overflows: Overflows) -> Text {
  compiled = @timeline.compiled
  var text = "", shown = Set<(StepId, Size, Size)>()
  var pending: List<Branch> = [root]
  while pending.pop() is some(next) {
    next.add_line(edit text, compiled)
    branch = Branch { ..next, id: step_on_line(compiled, next.id) }
    is_new = shown.add((branch.id, branch.cell, branch.hour))
    if not is_new and not compiled.steps[branch.id].inputs.is_empty() {
      text.add("  (as above)\n")
      continue
    }

    text.add("\n")
    account = @account(branch)
    for note in account.notes { text.add("{branch.indent()}  | {note}\n") }
    @follow(branch, account, edit pending, edit overflows)
  }

  text
}

// The district's verdict for each warning that has this step as its condition.
fn verdict_lines(compiled: Formulas, root: Branch, district: District) -> Text {
  lines = compiled.warnings.filter(warning => warning.mask == root.id).map(warning => {
    finding = draft.judge(compiled, warning, root.layers.mask(root.id), district)
    "{draft.heading(warning)}: {district.code} {finding.verdict.word} ({finding.reason})\n"
  })

  lines.join("")
}

fn Explainer.write_hour(
  edit self,
  id: StepId,
  cell: Size,
  hour: Size,
  edit overflows: Overflows,
) -> Text {
  @timeline.advance_to(hour)
  root = @branch_at(id, cell, hour, edit overflows)
  steps = @tree(root, edit overflows)

  land = @timeline.supplied.terrain
  heading = "Hour {hour}, {land.places[cell]}"
  district = land.district_of(cell) else return "{heading}, in no district\n{steps}"
  verdicts = verdict_lines(@timeline.compiled, root, district)
  "{heading}, in district {district.code}\n{steps}{verdicts}"
}

pub fn write(
  compiled: Formulas,
  supplied: Forecast,
  hours: [read Hour],
  id: StepId,
  place: Place,
  edit overflows: Overflows,
) -> Text {
  cell = supplied.terrain.cell_at(place) else {
    at_sea = hours.map(hour => "Hour {hour.number}, {place} is at sea, and has no values.\n")
    return at_sea.join("\n")
  }

  timeline = Timeline.new(compiled, supplied, [id], keeping: :every_step)
  var explainer = Explainer { timeline, fixed_accounts: fixed.Memo.new() }
  hours.map(hour => explainer.write_hour(id, cell, hour.number, edit overflows)).join("\n")
}
