// What a file of formulas is compiled to: a list of steps, each of which makes a new layer from the
// layers of earlier steps.
import ./calendar { Window }
import ./districts { Coverage, Percent }
import ./neighborhood { Reach }
import ./number { Number, Operator, Statistic }
import ./truth { Comparison }

pub table Kind | description: Str {
  numbers      | "a number"
  mask         | "a condition"
  patches      | "a set of patches"
}

// What a function makes of its first operand's values at the hours that a window takes.
pub type TimeFunction = total | peak | trough | reaches | ever | always | earlier

pub fn TimeFunction.adds_up(self) -> Bool { self is :total | :reaches }

pub type Operation =
  | constant(Number)
  | grid(Text)
  | named(Text)
  | arithmetic(Operator)
  | negate
  | absolute
  | choose
  | compare(Comparison)
  | is_missing
  | opposite
  | both
  | either
  | nearby(Statistic, Reach)
  | spread(Reach)
  | patches
  | area
  | large(cells: i128)
  | containing
  | by_district(Statistic)
  | district_percent
  | across(TimeFunction, Window)

// A position in the list of steps.
pub type StepId = Size

// `start` and `end` say where in the source the step was written.
pub data Step { operation: Operation, inputs: List<StepId>, kind: Kind, start: Size, end: Size }

// The inputs that are read at the step's own hour, and not through a window.
pub fn Step.same_hour_inputs(self) -> [StepId] {
  if @operation is :across(_, _) { @inputs[1..] } else { @inputs[..] }
}

pub data Warning { title: Text, name: Text, mask: StepId, coverage: Coverage }

// `names` has the forecast's grids as well as the formulas.
pub data Formulas {
  source: Text,
  steps: List<Step> = [],
  names: Map<Text, StepId> = Map(),
  warnings: List<Warning> = [],
  need_valid: Percent = 75,  // A district with a smaller share of valid cells is unknown.
}

// The step as it was written, on one line and without comments.
pub fn Formulas.wording(self, id: StepId) -> Text {
  step = @steps[id]
  if step.operation is :grid(name) { return name }
  lines = @source[step.start..step.end].lines()
  lines.flat_map(line => line.cut('#').0.words().list()).join(" ")
}
