// What a file of formulas is compiled to: a list of steps, each of which makes a new layer from the
// layers of earlier steps.
import ./districts { Coverage, Percent }
import ./neighborhood { Reach }
import ./number { Number, Operator, Statistic }
import ./truth { Comparison }

pub table Kind | description: Str {
  numbers      | "a number"
  mask         | "a condition"
  patches      | "a set of patches"
}

pub type Operation =
  | constant(Number)
  | grid(Text)
  | named(Text)
  | arithmetic(Operator)
  | negate
  | absolute
  | choose
  | compare(Comparison)
  | is_missing
  | opposite
  | both
  | either
  | nearby(Statistic, Reach)
  | spread(Reach)
  | patches
  | area
  | large(cells: i128)
  | containing
  | by_district(Statistic)
  | district_percent

// A position in the list of steps.
pub type StepId = Size

// `start` and `end` say where in the source the step was written.
pub data Step { operation: Operation, inputs: List<StepId>, kind: Kind, start: Size, end: Size }

pub data Warning { title: Text, name: Text, mask: StepId, coverage: Coverage }

// `names` has the forecast's grids as well as the formulas.
pub data Formulas {
  source: Text,
  steps: List<Step> = [],
  names: Map<Text, StepId> = Map(),
  warnings: List<Warning> = [],
  need_valid: Percent = 75,  // A district with a smaller share of valid cells is unknown.
}

// The step as it was written, on one line and without comments.
pub fn Formulas.wording(self, id: StepId) -> Text {
  step = @steps[id]
  if step.operation is :grid(name) { return name }
  lines = @source[step.start..step.end].lines()
  lines.flat_map(line => line.cut('#').0.words().list()).join(" ")
}
