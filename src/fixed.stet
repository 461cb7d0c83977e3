// The pieces of the formulas that use only fixed grids, and so are the same at every hour. This
// module decides what's worked out just once: the layers of the slow pieces, and whatever a command
// makes from a fixed step.
import ./evaluation { Given, Kept, Overflow, Overflows }
import ./forecast { Forecast, Hour }
import ./formulas { Formulas, StepId }

// What it takes to make a step's layer. Only a slow one is worth the memory of keeping it.
type Effort =
  | plain   // a number or a fixed grid
  | quick   // one step of arithmetic on those
  | slow    // anything else that's the same at every hour
  | hourly  // what may differ from hour to hour

fn find_efforts(compiled: Formulas, supplied: Forecast) -> List<Effort> {
  var found = List<Effort>()
  for step in compiled.steps {
    behind = step.inputs.map(input => found[input]).max_by(effort => Int(effort)) else :plain
    found.push(match step.operation {
      // Even over a fixed grid, a window depends on how much of its time the file has.
      :across(_, _) => :hourly
      :grid(name) => if supplied.fixed.has(name) { :plain } else { :hourly }
      :constant(_) | :named(_) => behind
      :arithmetic(_) | :negate | :absolute if behind is :plain => :quick
      else => if behind is :hourly { :hourly } else { :slow }
    })
  }

  found
}

// The last step of each slow piece that the wanted steps read, at their own hour or at another.
fn slow_answers(compiled: Formulas, efforts: [Effort], wanted: [StepId]) -> List<StepId> {
  var is_read = List.filled(compiled.steps.size, false), answers = List<StepId>()
  for id in wanted { is_read[id] = true }
  for id, step in reverse compiled.steps {
    if not is_read[id] { continue }
    if efforts[id] is :slow {
      answers.push(id)
    } else {
      for input in step.inputs { is_read[input] = true }
    }
  }

  answers
}

// How much of a slow piece is kept. `draft` and `map` only read its answer. But `explain` shows the
// value of every step behind that, at each hour, and would otherwise work those steps out again. So
// it keeps them all, at the cost of a layer for each.
pub type Keeping = answers | every_step

// The slow pieces that a command needs, which are worked out before its first hour.
pub type Pieces {
  efforts: List<Effort>,
  pub readonly layers: Given,
  overflows: Overflows,  // These belong to no hour yet.
}

pub fn Pieces.new(
  compiled: Formulas,
  supplied: Forecast,
  wanted: [StepId],
  keeping: Keeping,
) -> Pieces {
  // The layers are made without any hour's grids.
  claim before evaluation.evaluate(_, _, hour, _, kept, given) {
    hour.grids.is_empty() and kept.by_hour.is_empty() and given.is_empty()
  }

  efforts = find_efforts(compiled, supplied)
  answers = slow_answers(compiled, efforts, wanted)
  steps = match keeping {
    :answers => answers
    :every_step => evaluation.steps_behind(compiled, answers)
  }

  no_hour = Hour { number: 0, grids: Map() }
  found = evaluation.evaluate(compiled, supplied, no_hour, steps, Kept {}, Given())
  var overflows = Overflows.new()
  overflows.add(found.overflows)
  Pieces { efforts, layers: Map.of(steps, id => (id, found.shared(id))), overflows }
}

// Whether the step belongs to a slow piece, so that no hour has to work it out.
pub fn Pieces.is_slow(self, id: StepId) -> Bool { @efforts[id] is :slow }

// A piece that's too large is so at each hour that needs it, and at no other.
pub fn Pieces.overflows_at(
  self,
  compiled: Formulas,
  hour: Size,
  wanted: [StepId],
) -> List<Overflow> {
  if @overflows.is_empty() { return [] }
  evaluation.steps_behind(compiled, wanted).filter_map(id => {
    @overflows.of_step(id).map(found => Overflow { ..found, hour })
  })
}

// What a command has made from fixed steps, such as their maps. Making one can take a pass over
// every cell. `K` is whatever else it depends on, besides the step.
pub type Memo<K: Key + Plain, V: Owned + Copy> { made: Map<(StepId, K), V> }

pub fn Memo.new() -> Memo<K, V> { Memo { made: Map() } }

// Calls `make` each time for a step that may differ from hour to hour, and otherwise just once.
pub fn Memo.get(edit self, pieces: Pieces, id: StepId, key: K, make: fn() -> V) -> V {
  if pieces.efforts[id] is :hourly { return make() }
  @made.get_or_insert_by((id, key), make)
}
