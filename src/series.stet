// Sums up one cell's values over a window. Time that the file lacks is among them, as a missing
// value.
import ./number { Number, Statistic, TooLarge }
import ./truth { Truth }

// Only the whole sum has to be within range.
pub fn total(values: [Number?]) -> Number? {
  var units: i128 = 0
  for value in values { units += (try value).units }
  Number.units(Int.of(units) else fail TooLarge {})
}

// The lowest or the highest value. Unlike a neighborhood's, it's missing if any value is.
pub fn extreme(statistic: Statistic, values: [Number?]) -> Number? {
  require statistic is not :mean

  var best: Number? = none
  for value in values {
    if value is none { return none }
    best = statistic.extreme(best, value)
  }

  best
}

// A value below 0 counts as 0, so a missing one can't take back a target that has been reached.
pub fn reaches(values: [Number?], target: Number?) -> Truth {
  needed = target else return :unknown
  var units: i128 = 0, has_gap = false
  for value in values {
    if value is some(valid) { units += max(valid.units, 0) } else { has_gap = true }
  }

  if units >= needed.units { :yes } else if has_gap { :unknown } else { :no }
}

pub fn ever(values: [Truth]) -> Truth {
  if values.has(:yes) { :yes } else if values.has(:unknown) { :unknown } else { :no }
}

pub fn always(values: [Truth]) -> Truth {
  if values.has(:no) { :no } else if values.has(:unknown) { :unknown } else { :yes }
}
