// Works out the formulas from hour to hour. A layer that a window reads is worked out when it's
// first needed, whether or not its hour is printed, and is kept for as long as a later hour could
// need it. What's worked out just once, for all hours, is in fixed.stet.
import ./evaluation { Kept, Layers, Overflows, Slot }
import ./fixed { Keeping, Pieces }
import ./forecast { Forecast, Hour }
import ./formulas { Formulas, StepId }

// How a step is needed by the ones that a command wants.
data Need {
  // The kept step that it's worked out for, which is itself if its own layers are kept. It's none
  // for a step that's just worked out for each printed hour.
  owner: StepId?,
  hours_back: i128,  // how long before a printed hour its layer may be read
}

// A step with two owners is kept too, or each would work it out again.
fn add_need(edit needs: [Need?], id: StepId, need: Need) {
  known = needs[id] else need
  owner = if known.owner == need.owner { need.owner } else { some(id) }
  needs[id] = Need { owner, hours_back: max(known.hours_back, need.hours_back) }
}

// What's behind a slow fixed piece isn't needed at any hour.
fn find_needs(compiled: Formulas, pieces: Pieces, wanted: [StepId]) -> List<Need?> {
  var needs = List<Need?>.filled(compiled.steps.size, none)
  for id in wanted { needs[id] = Need { owner: none, hours_back: 0 } }
  for id, step in reverse compiled.steps {
    need = needs[id] else continue
    if pieces.is_slow(id) { continue }
    for input in step.same_hour_inputs() { add_need(edit needs, input, need) }
    if step.operation is :across(_, window) {
      (operand, hours_back) = (step.inputs[0], need.hours_back + window.hours_back())
      add_need(edit needs, operand, Need { owner: operand, hours_back })
    }
  }

  needs
}

pub type Timeline {
  pub readonly compiled: read Formulas,
  pub readonly supplied: read Forecast,
  needs: List<Need?>,
  pub readonly has_windows: Bool,
  pub readonly kept: Kept,
  pub readonly pieces: Pieces,
}
  // Without a window, nothing of one hour's is carried to another.
  claim @has_windows or @kept.by_hour.is_empty()

pub fn Timeline.new(
  compiled: Formulas,
  supplied: Forecast,
  wanted: [StepId],
  keeping: Keeping = :answers,
) -> Timeline {
  claim result.has_windows == any step in compiled.steps { step.operation is :across(_, _) }

  pieces = Pieces.new(compiled, supplied, wanted, keeping)
  needs = find_needs(compiled, pieces, wanted)
  has_windows = compiled.steps.any(step => step.operation is :across(_, _))
  Timeline { compiled, supplied, needs, has_windows, kept: Kept {}, pieces }
}

// The names of the grids that are read for the wanted steps, at any hour.
pub fn Timeline.needed_grids(self) -> List<Text> {
  var names = List<Text>()
  for id, step in @compiled.steps {
    if @needs[id] is not none and step.operation is :grid(name) { names.push(name) }
  }

  names
}

// The layers that have yet to be kept, before these steps can be worked out. That includes their
// own, if they're kept. A step's comes before those that it reads.
fn Timeline.awaited(self, hour: Size, wanted: [StepId]) -> List<Slot> {
  if not @has_windows { return [] }
  var slots = List<Slot>()
  for id in reverse evaluation.needed_steps(@compiled, hour, wanted, @kept, @pieces.layers) {
    if @needs[id]?.owner == id {
      if @kept.by_hour.has(Slot { step: id, hour }) { continue }
      slots.push(Slot { step: id, hour })
    }

    :across(_, window) = @compiled.steps[id].operation else continue
    for taken in @supplied.calendar.select(window, hour).taken {
      operand = Slot { step: @compiled.steps[id].inputs[0], hour: taken.hour }
      if not @kept.by_hour.has(operand) { slots.push(operand) }
    }
  }

  slots
}

fn Timeline.work_out(self, hour: Hour, wanted: [StepId], edit overflows: Overflows) -> Layers {
  overflows.add(@pieces.overflows_at(@compiled, hour.number, wanted))
  layers = evaluation.evaluate(@compiled, @supplied, hour, wanted, @kept, @pieces.layers)
  overflows.add(layers.overflows)
  layers
}

// The layers of some of the needed steps, at any hour.
pub fn Timeline.layers_at(
  edit self,
  hour: Hour,
  wanted: [StepId],
  edit overflows: Overflows,
) -> Layers {
  claim last evaluation.evaluate returned worked_out and identical(worked_out, result)
  claim after evaluation.evaluate returned worked_out {
    Overflows.add(_, worked_out.overflows) called
  }

  // Windows can be nested to any depth through names, so this keeps a stack of its own.
  var pending = @awaited(hour.number, wanted)
  while pending.pop() is some(slot) {
    if @kept.by_hour.has(slot) { continue }
    awaited = @awaited(slot.hour, [slot.step])
    if awaited != [slot] {
      pending.append(awaited)  // This one comes up again after the others.
      continue
    }

    found = @work_out(@supplied.hour(slot.hour), [slot.step], edit overflows)
    @kept.by_hour[slot] = found.shared(slot.step)
  }

  @work_out(hour, wanted, edit overflows)
}

// Drops the layers that can't be reached from this printed hour, or from a later one.
pub fn Timeline.advance_to(edit self, hour: Size) {
  needs = @needs
  @kept.by_hour.retain(
    (slot, _) => needs[slot.step] is some(need) and hour - slot.hour <= need.hours_back
  )
}
