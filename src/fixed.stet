// Finds the pieces of the formulas that use only fixed grids, and so are the same at every hour.
import ./forecast { Forecast }
import ./formulas { Formulas }

// What it takes to make a step's layer. Only a slow one is worth the memory of keeping it.
pub type Effort =
  | plain   // a number or a fixed grid
  | quick   // one step of arithmetic on those
  | slow    // anything else that's the same at every hour
  | hourly  // what may differ from hour to hour

// Each step's effort.
pub fn efforts(compiled: Formulas, supplied: Forecast) -> List<Effort> {
  var found = List<Effort>()
  for step in compiled.steps {
    behind = step.inputs.map(input => found[input]).max_by(effort => Int(effort)) else :plain
    found.push(match step.operation {
      // Even over a fixed grid, a window depends on how much of its time the file has.
      :across(_, _) => :hourly
      :grid(name) => if supplied.fixed.has(name) { :plain } else { :hourly }
      :constant(_) | :named(_) => behind
      :arithmetic(_) | :negate | :absolute if behind is :plain => :quick
      else => if behind is :hourly { :hourly } else { :slow }
    })
  }

  found
}
