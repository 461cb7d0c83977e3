// Works out the formulas for one hour. Each step makes a new layer, and no layer is ever changed,
// so a cell can't see a result from a cell that was scanned before it.
import ./districts
import ./forecast { Forecast, Grid, Hour }
import ./formulas { Formulas, Step, StepId, TimeFunction }
import ./nearby
import ./number
import ./patches { Patches }
import ./series
import ./terrain { Place }
import ./truth { Truth }

pub type Layer = numbers(Grid) | mask(List<Truth>) | patches(Patches)

fn Layer.as_numbers(self) -> [number.Number?] {
  :numbers(values) = self else panic("the parser checks kinds")
  values
}

fn Layer.as_mask(self) -> [Truth] {
  :mask(values) = self else panic("the parser checks kinds")
  values
}

pub data Slot { step: StepId, hour: Size }

// Layers that have been worked out already, each for one hour.
pub data Kept { by_hour: Map<Slot, Frozen<Layer>> = Map() }

// The operand of a function of time, at an hour that it takes.
pub fn Kept.operand(self, step: Step, hour: Size) -> read Layer {
  @by_hour[Slot { step: step.inputs[0], hour }].value
}

// Layers that are used as they are, whatever the hour.
pub type Given = Map<StepId, Frozen<Layer>>

fn known_layer(slot: Slot, kept: Kept, given: Given) -> read Frozen<Layer>? {
  given.get(slot.step) else kept.by_hour.get(slot)
}

// A step's layer is none unless it was asked for, or a step that's still to come reads it.
pub type Layers { by_step: List<Frozen<Layer>?>, pub readonly overflows: List<Overflow> = [] }

pub fn Layers.get(self, id: StepId) -> read Layer {
  some(layer) = @by_step[id] else panic("a layer is kept for as long as it's read")
  layer.value
}

pub fn Layers.shared(self, id: StepId) -> Frozen<Layer> {
  @by_step[id] else panic("a wanted layer is kept")
}

pub fn Layers.numbers(self, id: StepId) -> [number.Number?] { @get(id).as_numbers() }

pub fn Layers.mask(self, id: StepId) -> [Truth] { @get(id).as_mask() }

pub fn Layers.patches(self, id: StepId) -> read Patches {
  :patches(found) = @get(id) else panic("the parser checks kinds")
  found
}

pub fn Layer.is_missing(self, cell: Size) -> Bool {
  match self {
    :numbers(values) => values[cell] is none
    :mask(values) => values[cell] is :unknown
    :patches(found) => found.mask[cell] is :unknown
  }
}

// The first cell of an hour at which a step's result was too large, and so is missing.
pub data Overflow { step: StepId, wording: Text, hour: Size, place: Place }

// Each step's earliest overflow, over all the hours of a run.
pub type Overflows { by_step: Map<StepId, Overflow> }

pub fn Overflows.new() -> Overflows { Overflows { by_step: Map() } }

pub fn Overflows.add(edit self, found: [Overflow]) {
  for overflow in found {
    if @by_step.get(overflow.step) is some(known) and known.hour <= overflow.hour { continue }
    @by_step[overflow.step] = overflow
  }
}

pub fn Overflows.is_empty(self) -> Bool { @by_step.is_empty() }

pub fn Overflows.of_step(self, id: StepId) -> read Overflow? { @by_step.get(id) }

pub fn Overflows.messages(self) -> List<Text> {
  in_order = @by_step.values().sorted_by(first => (first.hour, first.step))
  in_order.map(first => "hour {first.hour}, {first.place}: {first.wording} is too large")
}

// For each step, the last one that needs its layer, or none if nothing that's wanted depends on it
// at this hour. A wanted layer is needed beyond the last step.
fn last_readers(
  compiled: Formulas,
  hour: Size,
  wanted: [StepId],
  kept: Kept,
  given: Given,
) -> List<StepId?> {
  var readers = List<StepId?>.filled(compiled.steps.size, none)
  for id in wanted { readers[id] = compiled.steps.size }
  for id, step in reverse compiled.steps {
    if readers[id] is none or known_layer(Slot { step: id, hour }, kept, given) is not none {
      continue
    }

    for input in step.same_hour_inputs() { readers[input] = readers[input] else id }
  }

  readers
}

// The wanted steps and those behind them at the same hour, as far as any that are known, in order.
pub fn needed_steps(
  compiled: Formulas,
  hour: Size,
  wanted: [StepId],
  kept: Kept,
  given: Given,
) -> List<StepId> {
  var needed = List<StepId>()
  for id, reader in last_readers(compiled, hour, wanted, kept, given) {
    if reader is not none { needed.push(id) }
  }

  needed
}

// The wanted steps and all of those behind them at the same hour, whichever hour that is, in order.
pub fn steps_behind(compiled: Formulas, wanted: [StepId]) -> List<StepId> {
  needed_steps(compiled, 0, wanted, Kept {}, Given())
}

// Only the wanted layers are returned, so that memory doesn't grow with the number of steps. `kept`
// has to have each window's operand, at the hours that it takes.
pub fn evaluate(
  compiled: Formulas,
  supplied: Forecast,
  hour: Hour,
  wanted: [StepId],
  kept: Kept,
  given: Given = Map(),
) -> Layers {
  // The file's `need N% valid` holds for every district function.
  claim before districts.summarize(_, _, _, need_valid) { need_valid == compiled.need_valid }

  var layers = Layers { by_step: List.filled_by(compiled.steps.size, _ => none) }
  readers = last_readers(compiled, hour.number, wanted, kept, given)
  for id, step in compiled.steps {
    if readers[id] is none { continue }
    if known_layer(Slot { step: id, hour: hour.number }, kept, given) is some(known) {
      layers.by_step[id] = known
    } else if step.operation is :named(_) {
      layers.by_step[id] = layers.by_step[step.inputs[0]]
    } else {
      var too_large: Size? = none
      layer = layers.work_out(compiled, id, supplied, hour, kept, edit too_large)
      layers.by_step[id] = Frozen.of(layer)
      if too_large is some(cell) {
        (wording, place) = (compiled.wording(id), supplied.terrain.places[cell])
        layers.overflows.push(Overflow { step: id, wording, hour: hour.number, place })
      }
    }

    for input in step.inputs {
      if readers[input] == id { layers.by_step[input] = none }
    }
  }

  layers
}

// What the forecast's other hours hold can only affect an hour's layers by way of those that are
// kept or given.
pub proof fn other_hours_are_ignored(
  compiled: Formulas,
  supplied: Forecast,
  hour: Hour,
  wanted: [StepId],
  kept: Kept,
  given: Given,
  others: List<Hour>,
) {
  claim if evaluate(compiled, supplied, hour, wanted, kept, given) returns first
      and evaluate(
        compiled,
        Forecast { ..supplied, hours: others },
        hour,
        wanted,
        kept,
        given,
      ) returns second {
    identical(first, second)
  }
}

// A result that's too large is missing, and `too_large` is set to the first cell that has one.
fn calculated(
  count: Size,
  edit too_large: Size?,
  at: fn(Size) -> number.Number? fails number.TooLarge,
) -> Layer {
  :numbers(List.filled_by(count, cell => at(cell) catch _ {
    too_large = too_large else cell
    none
  }))
}

// Gives each cell what `summarize` makes of its values in these layers. If there's a gap, `missing`
// is one of those too.
fn over_hours<T: Plain, R: Plain>(
  count: Size,
  layers: [[T]],
  has_gap: Bool,
  missing: T,
  summarize: fn(Size, [T]) -> R,
) -> List<R> {
  var values = List.filled(layers.size + Int(has_gap), missing)
  List.filled_by(count, cell => {
    for at, layer in layers { values[at] = layer[cell] }
    summarize(cell, values)
  })
}

// A window's operand, at each hour that counts. `has_gap` says that those leave some of it out.
type Operand { count: Size, layers: List<read Layer>, has_gap: Bool }

fn Operand.over_numbers<R: Plain>(self, summarize: fn(Size, [number.Number?]) -> R) -> List<R> {
  missing: number.Number? = none
  over_hours(@count, @layers.map(layer => layer.as_numbers()), @has_gap, missing, summarize)
}

fn Operand.over_masks(self, summarize: fn(Size, [Truth]) -> Truth) -> List<Truth> {
  over_hours(@count, @layers.map(layer => layer.as_mask()), @has_gap, Truth.unknown, summarize)
}

fn Layers.across(
  self,
  step: Step,
  function: TimeFunction,
  operand: Operand,
  edit too_large: Size?,
) -> Layer {
  match function {
    :total => :numbers(operand.over_numbers((cell, values) => series.total(values) catch _ {
      too_large = too_large else cell
      none
    }))
    :peak => :numbers(operand.over_numbers((_, values) => series.extreme(:highest, values)))
    :trough => :numbers(operand.over_numbers((_, values) => series.extreme(:lowest, values)))
    :reaches => {
      targets = @numbers(step.inputs[1])
      :mask(operand.over_numbers((cell, values) => series.reaches(values, targets[cell])))
    }
    :ever => :mask(operand.over_masks((_, values) => series.ever(values)))
    :always => :mask(operand.over_masks((_, values) => series.always(values)))
    :earlier if step.kind is :mask => :mask(operand.over_masks((_, values) => values[0]))
    :earlier => :numbers(operand.over_numbers((_, values) => values[0]))
  }
}

fn Layers.work_out(
  self,
  compiled: Formulas,
  id: StepId,
  supplied: Forecast,
  hour: Hour,
  kept: Kept,
  edit too_large: Size?,
) -> Layer {
  inputs = compiled.steps[id].inputs
  land = supplied.terrain
  count = land.cell_count()
  match compiled.steps[id].operation {
    :constant(value) => :numbers(List.filled_by(count, _ => some(value)))
    :grid(name) => :numbers(supplied.grid(name, hour) else Grid.filled(count, none))
    :named(_) => @get(inputs[0])
    :arithmetic(operator) => {
      (left, right) = (@numbers(inputs[0]), @numbers(inputs[1]))
      calculated(count, edit too_large, cell => number.calculate(operator, left[cell], right[cell]))
    }
    :negate => {
      values = @numbers(inputs[0])
      calculated(count, edit too_large, cell => number.negate(values[cell]))
    }
    :absolute => {
      values = @numbers(inputs[0])
      calculated(count, edit too_large, cell => number.absolute(values[cell]))
    }
    :choose => {
      (condition, first, second) = (@mask(inputs[0]), @numbers(inputs[1]), @numbers(inputs[2]))
      :numbers(
        List.filled_by(count, cell => truth.choose(condition[cell], first[cell], second[cell]))
      )
    }
    :compare(comparison) => {
      (left, right) = (@numbers(inputs[0]), @numbers(inputs[1]))
      :mask(List.filled_by(count, cell => truth.compare(comparison, left[cell], right[cell])))
    }
    :is_missing => {
      layer = @get(inputs[0])
      :mask(List.filled_by(count, cell => truth.of(layer.is_missing(cell))))
    }
    :opposite => :mask(@mask(inputs[0]).map(truth.opposite))
    :both => {
      (left, right) = (@mask(inputs[0]), @mask(inputs[1]))
      :mask(List.filled_by(count, cell => truth.both(left[cell], right[cell])))
    }
    :either => {
      (left, right) = (@mask(inputs[0]), @mask(inputs[1]))
      :mask(List.filled_by(count, cell => truth.either(left[cell], right[cell])))
    }
    :nearby(statistic, reach) => {
      :numbers(nearby.summarize(land, @numbers(inputs[0]), statistic, reach))
    }
    :spread(reach) => :mask(nearby.spread(land, @mask(inputs[0]), reach))
    :patches => :patches(Patches.new(land, @mask(inputs[0])))
    :area => {
      sizes = @patches(inputs[0]).sizes()
      calculated(count, edit too_large, cell => sizes[cell].area(land))
    }
    :large(cells) => :mask(@patches(inputs[0]).large(cells))
    :containing => :mask(@patches(inputs[0]).containing(@mask(inputs[1])))
    :by_district(statistic) => {
      :numbers(districts.summarize(land, @numbers(inputs[0]), statistic, compiled.need_valid))
    }
    :district_percent => {
      percents = @mask(inputs[0]).map(districts.as_percent)
      :numbers(districts.summarize(land, percents, :mean, compiled.need_valid))
    }
    :across(function, window) => {
      selection = supplied.calendar.select(window, hour.number)
      counted = if function.adds_up() { selection.without_splits() } else { selection }
      layers = counted.taken.map(taken => kept.operand(compiled.steps[id], taken.hour))
      operand = Operand { count, layers, has_gap: counted.lacks_time }
      @across(compiled.steps[id], function, operand, edit too_large)
    }
  }
}
