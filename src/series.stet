// Sums up one cell's values over a window. Time that the file lacks is among them, as a missing
// value.
import ./number { Number, Statistic, TooLarge, units_in }
import ./truth { Truth, allows }

// Only the whole sum has to be within range.
pub fn total(values: [Number?]) -> Number? {
  claim fails == not (values.has(none) or number.fits(values.sum(units_in), 1))
  claim if succeeds { (result is none) == values.has(none) }
  claim if succeeds and result is some(sum) { sum.units == values.sum(units_in) }

  var units: i128 = 0
  for value in values { units += (try value).units }
  Number.units(Int.of(units) else fail TooLarge {})
}

// The lowest or the highest value. Unlike a neighborhood's, it's missing if any value is.
pub fn extreme(statistic: Statistic, values: [Number?]) -> Number? {
  require statistic is not :mean
  claim (result is none) == (values.has(none) or values.is_empty())
  claim if result is some(answer) { statistic.gives(answer, values) }

  var best: Number? = none
  for value in values {
    if value is none { return none }
    best = statistic.extreme(best, value)
  }

  best
}

spec fn amount_in(value: Number?) -> Int { max(units_in(value), 0) }

// A value below 0 counts as 0, so a missing one can't take back a target that has been reached.
pub fn reaches(values: [Number?], target: Number?) -> Truth {
  claim (result is :yes) == (target is some(goal) and values.sum(amount_in) >= goal.units)
  claim (result is :unknown) == (result is not :yes and (target is none or values.has(none)))

  needed = target else return :unknown
  var units: i128 = 0, has_gap = false
  for value in values {
    if value is some(valid) { units += max(valid.units, 0) } else { has_gap = true }
  }

  if units >= needed.units { :yes } else if has_gap { :unknown } else { :no }
}

pub fn ever(values: [Truth]) -> Truth {
  claim (result is :yes) == any value in values { value is :yes }
  claim (result is :no) == every value in values { value is :no }

  if values.has(:yes) { :yes } else if values.has(:unknown) { :unknown } else { :no }
}

pub fn always(values: [Truth]) -> Truth {
  claim (result is :no) == any value in values { value is :no }
  claim (result is :yes) == every value in values { value is :yes }

  if values.has(:no) { :no } else if values.has(:unknown) { :unknown } else { :yes }
}

// Whatever really fell in the missing hours, it can't contradict a yes or a no.
pub proof fn reaches_never_guesses(values: [Number?], actual: [Number?], target: Number) {
  require is_filled_in(values, actual)
  claim allows(reaches(values, target), actual.sum(amount_in) >= target.units)
}

spec fn is_filled_in(values: [Number?], actual: [Number?]) -> Bool {
  actual.size == values.size and every at, value in values { value is none or value == actual[at] }
}

pub proof fn ever_and_always_never_guess(values: [Truth], actual: [Bool]) {
  require truth.could_be(values, actual)
  claim allows(ever(values), actual.has(true))
  claim allows(always(values), not actual.has(false))
}
