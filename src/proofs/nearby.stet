// Why the indexes give the mean and the extremes of a cell's valid neighbors.
part of nearby

// Whether the value is what `summarize` makes of the cell's neighborhood.
spec fn is_summary<T: Plain>(
  value: T,
  land: Terrain,
  reach: Reach,
  cell: Size,
  summarize: pure fn(Size, [Run]) -> T,
) -> Bool {
  any runs: List<Run> {
    is_neighborhood(runs, land, reach, cell)
      and call(summarize, cell, runs) returns _
      and identical(value, call(summarize, cell, runs))
  }
}

spec fn is_valid(value: Number?) -> Int { Int(value is not none) }

spec fn are_totals_of(totals: [RunningTotal], values: [Number?]) -> Bool {
  totals.size == values.size + 1 and every cell, total in totals {
    total.units == values[..cell].sum(number.units_in)
      and total.count == values[..cell].sum(is_valid)
  }
}

spec fn units_over(runs: [Run], totals: [RunningTotal]) -> Int {
  runs.sum(run => if run.end < totals.size {
    totals[run.end].units - totals[run.start].units
  } else {
    0
  })
}

spec fn count_over(runs: [Run], totals: [RunningTotal]) -> Int {
  runs.sum(run => if run.end < totals.size {
    totals[run.end].count - totals[run.start].count
  } else {
    0
  })
}

spec fn is_mean_over(answer: Number?, runs: [Run], totals: [RunningTotal]) -> Bool {
  opaque
  if answer is some(mean) {
    number.is_nearest(mean, units_over(runs, totals), count_over(runs, totals))
  } else {
    count_over(runs, totals) == 0
  }
}

// What the runs add up to, counting only the cells before `end`.
spec fn sum_over(runs: [Run], values: [Number?], amount: fn(Number?) -> Int, end: Int) -> Int {
  require 0 <= end <= values.size

  runs.sum(
    run => values[..min(run.end, end)].sum(amount) - values[..min(run.start, end)].sum(amount)
  )
}

proof fn one_more_cell(runs: [Run], values: [Number?], amount: fn(Number?) -> Int, cell: Int) {
  require 0 <= cell < values.size
  claim sum_over(runs, values, amount, cell + 1)
    == sum_over(runs, values, amount, cell) + times_in(runs, cell) * amount(values[cell])

  if runs.size > 0 { one_more_cell(runs[..runs.size - 1], values, amount, cell) }
}

proof fn runs_add_up(
  runs: [Run],
  land: Terrain,
  reach: Reach,
  cell: Int,
  values: [Number?],
  amount: fn(Number?) -> Int,
  end: Int,
) {
  require is_neighborhood(runs, land, reach, cell),
    0 <= end <= values.size,
    values.size == land.places.size
  decreases end
  claim sum_over(runs, values, amount, end) == around(land, reach, cell, values[..end]).sum(amount)

  if end > 0 {
    runs_add_up(runs, land, reach, cell, values, amount, end - 1)
    one_more_cell(runs, values, amount, end - 1)
    around_grows(land, reach, cell, values[..end])
  }
}

proof fn around_grows(land: Terrain, reach: Reach, cell: Int, values: [Number?]) {
  require 0 <= cell < land.places.size, 0 < values.size <= land.places.size

  spec last = values.size - 1
  spec is_near = are_neighbors(land, reach, land.places[cell], land.places[last])
  claim around(land, reach, cell, values)
    == around(land, reach, cell, values[..last]) + if is_near { [values[last]] } else { [] }
}

proof fn around_has_neighbors(land: Terrain, reach: Reach, cell: Int, values: [Number?]) {
  require 0 <= cell < land.places.size, values.size <= land.places.size
  claim every other, value in values {
    if are_neighbors(land, reach, land.places[cell], land.places[other]) {
      around(land, reach, cell, values).has(value)
    }
  }

  claim every value in around(land, reach, cell, values) {
    any other in 0..values.size {
      values[other] == value and are_neighbors(land, reach, land.places[cell], land.places[other])
    }
  }
}

proof fn mean_is_of_neighbors(
  answer: Number?,
  runs: [Run],
  land: Terrain,
  reach: Reach,
  cell: Int,
  values: [Number?],
  totals: [RunningTotal],
) {
  require is_neighborhood(runs, land, reach, cell),
    values.size == land.places.size,
    values[cell] is not none
  require are_totals_of(totals, values), is_mean_over(answer, runs, totals)
  claim answer is some(mean) and Statistic.mean.gives(mean, around(land, reach, cell, values))

  spec near = around(land, reach, cell, values)
  runs_add_up(runs, land, reach, cell, values, number.units_in, values.size)
  runs_add_up(runs, land, reach, cell, values, is_valid, values.size)
  neighborhood.neighbors_stop_at_straits(land, reach, land.places[cell], land.places[cell], 0)
  around_has_neighbors(land, reach, cell, values)
  prove units_over(runs, totals) == near.sum(number.units_in)
  prove count_over(runs, totals) == near.sum(is_valid)
  prove near.sum(is_valid) == near.count(value => value is not none)
}

proof fn means_are_of_neighbors(
  land: Terrain,
  reach: Reach,
  values: [Number?],
  totals: [RunningTotal],
) {
  require values.size == land.places.size, are_totals_of(totals, values)
  claim every cell: Size, runs: List<Run>, answer: Number? {
    if is_neighborhood(runs, land, reach, cell)
        and values[cell] is not none
        and is_mean_over(answer, runs, totals) {
      answer is some(mean) and Statistic.mean.gives(mean, around(land, reach, cell, values))
    }
  } by {
    mean_is_of_neighbors(answer, runs, land, reach, cell, values, totals)
  }
}

// Whether no valid value goes beyond the best so far.
spec fn beats(best: Number?, value: Number?, statistic: Statistic) -> Bool {
  other = value else return true
  best is some(found) and if statistic is :lowest { found <= other } else { found >= other }
}

spec fn is_extreme_of(
  best: Number?,
  values: [Number?],
  start: Int,
  end: Int,
  statistic: Statistic,
) -> Bool {
  0 <= start
    and end <= values.size
    and (any cell in start..end { values[cell] == best })
    and every cell in start..end { beats(best, values[cell], statistic) }
}

spec fn are_levels_of(levels: [Grid], values: [Number?], statistic: Statistic) -> Bool {
  levels.size > 0 and levels[0] == values and every level, grid in levels {
    every cell, best in grid {
      is_extreme_of(best, values, cell, cell + (1 << level), statistic)
    }
  }
}

spec fn is_extreme_over(
  best: Number?,
  runs: [Run],
  values: [Number?],
  statistic: Statistic,
) -> Bool {
  (best is none or any cell, value in values { times_in(runs, cell) > 0 and value == best })
    and every cell, value in values { times_in(runs, cell) == 0 or beats(best, value, statistic) }
}

proof fn extremes_are_of_neighbors(
  land: Terrain,
  reach: Reach,
  values: [Number?],
  statistic: Statistic,
) {
  require values.size == land.places.size, statistic is not :mean
  claim every cell: Size, runs: List<Run>, answer: Number? {
    if is_neighborhood(runs, land, reach, cell)
        and values[cell] is not none
        and is_extreme_over(answer, runs, values, statistic) {
      answer is some(best) and statistic.gives(best, around(land, reach, cell, values))
    }
  } by {
    around_has_neighbors(land, reach, cell, values)
  }
}
