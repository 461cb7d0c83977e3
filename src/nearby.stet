// Operations over each cell's neighborhood. Each one first indexes its input, so that a whole run
// of neighbors can be summed up in a few steps.
part proofs/nearby

import ./forecast { Grid }
import ./neighborhood { Finder, Reach, Run, are_neighbors, is_neighborhood, times_in }
import ./number { Number, Statistic }
import ./terrain { Terrain }
import ./truth { Truth }

const cells_in_a_batch = 4096

// Gives each cell what `summarize` makes of its neighborhood, using all cores. `blank` is only a
// placeholder, and every cell's is replaced.
fn map_neighborhoods<T: Plain>(
  land: Terrain,
  reach: Reach,
  blank: T,
  summarize: pure fn(Size, [Run]) -> T,
) -> List<T> {
  claim result.size == land.places.size
  claim every cell, value in result { is_summary(value, land, reach, cell, summarize) }

  var output = List.filled(land.cell_count(), blank)
  output.parallel_chunks(cells_in_a_batch, (first, edit batch) => {
    var finder = Finder.new(reach)
    for index in 0..batch.size {
      invariant every done in 0..index {
        is_summary(batch[done], land, reach, first + done, summarize)
      }

      finder.move_to(land, first + index)
      batch[index] = call(summarize, first + index, finder.runs)
    }
  })

  output
}

// A claim can say that this returns, which it can't say of a parameter.
inline fn call<T: Plain>(summarize: pure fn(Size, [Run]) -> T, cell: Size, runs: [Run]) -> T {
  summarize(cell, runs)
}

// Whether `next` is the first cell from `start` on that has this value, or else the mask's size.
spec fn is_next(next: Int, start: Int, mask: [Truth], value: Truth) -> Bool {
  start <= next <= mask.size
    and (next == mask.size or mask[next] == value)
    and every cell in start..next { mask[cell] != value }
}

spec fn is_index_of(next: [Size], mask: [Truth], value: Truth) -> Bool {
  next.size == mask.size and every cell in 0..mask.size { is_next(next[cell], cell, mask, value) }
}

fn next_cells(mask: [Truth], value: Truth) -> List<Size> {
  claim is_index_of(result, mask, value)

  var next = List<Size>.filled(mask.size, mask.size), found: Size = mask.size
  for cell in reverse 0..mask.size {
    invariant next.size == mask.size and is_next(found, cell, mask, value)

    if mask[cell] == value { found = cell }
    next[cell] = found
  }

  next
}

// A mask, with where its next yes and its next unknown are from each cell.
type IndexedMask { mask: List<Truth>, next_yes: List<Size>, next_unknown: List<Size> }
  claim is_index_of(@next_yes, @mask, :yes), is_index_of(@next_unknown, @mask, :unknown)

fn IndexedMask.new(mask: [Truth]) -> IndexedMask {
  claim result.mask == mask

  IndexedMask { mask, next_yes: next_cells(mask, :yes), next_unknown: next_cells(mask, :unknown) }
}

fn IndexedMask.spread_over(self, runs: [Run]) -> Truth {
  require runs.all(run => run.end <= @mask.size)
  claim (result is :yes) == any run in runs {
    any cell in run.start..run.end { @mask[cell] is :yes }
  }

  claim (result is :no) == every run in runs {
    every cell in run.start..run.end { @mask[cell] is :no }
  }

  if runs.any(run => @next_yes[run.start] < run.end) { return :yes }
  if runs.any(run => @next_unknown[run.start] < run.end) { :unknown } else { :no }
}

// Yes where any neighbor is yes, and no only where every neighbor is no.
pub fn spread(land: Terrain, mask: [Truth], reach: Reach) -> List<Truth> {
  require mask.size == land.cell_count()
  claim result.size == mask.size
  claim every cell, from in land.places {
    (result[cell] is :yes) == any other, to in land.places {
      are_neighbors(land, reach, from, to) and mask[other] is :yes
    }
  }

  claim every cell, from in land.places {
    (result[cell] is :no) == every other, to in land.places {
      not are_neighbors(land, reach, from, to) or mask[other] is :no
    }
  }

  indexed = IndexedMask.new(mask)
  map_neighborhoods(land, reach, Truth.unknown, (_, runs) => indexed.spread_over(runs))
}

// The sum and the count of the valid values that come before a cell.
data RunningTotal { units: i128, count: Int }

fn running_totals(values: [Number?]) -> List<RunningTotal> {
  claim are_totals_of(result, values)

  var total = RunningTotal { units: 0, count: 0 }
  var totals: List<RunningTotal> = [total]
  for cell, value in values {
    invariant are_totals_of(totals, values[..cell]) and total == totals[cell]

    if value is some(valid) {
      total = RunningTotal { units: total.units + valid.units, count: total.count + 1 }
    }

    totals.push(total)
  }

  totals
}

fn mean_over(runs: [Run], totals: [RunningTotal]) -> Number? {
  claim is_mean_over(result, runs, totals)

  var units: i128 = 0, count = 0
  for run in runs {
    units += totals[run.end].units - totals[run.start].units
    count += totals[run.end].count - totals[run.start].count
  }

  number.mean(units, count)
}

// Item `cell` of list `level` is the extreme of the 2^level values from that cell on.
fn extremes_by_level(values: [Number?], statistic: Statistic, longest_run: Size) -> List<Grid> {
  require statistic is not :mean
  claim are_levels_of(result, values, statistic)

  var levels: List<Grid> = [values], span = 1
  while 2 * span <= min(longest_run, values.size) {
    invariant levels.size > 0 and span == 1 << (levels.size - 1)

    below = levels[levels.size - 1]
    level =
      List.filled_by(below.size - span, cell => statistic.extreme(below[cell], below[cell + span]))
    levels.push(level)
    span *= 2
  }

  levels
}

fn extreme_over(runs: [Run], levels: [Grid], statistic: Statistic) -> Number? {
  claim if levels.size > 0 and are_levels_of(levels, levels[0], statistic) {
    is_extreme_over(result, runs, levels[0], statistic)
  }

  var best: Number? = none
  for index, run in runs {
    invariant if levels.size > 0 and are_levels_of(levels, levels[0], statistic) {
      is_extreme_over(best, runs[..index], levels[0], statistic)
    }

    level = 63 - u64(run.end - run.start).leading_zeros()

    // Two spans of this level, one from each end, cover the run.
    prove (1 << level) <= run.end - run.start < 2 * (1 << level)
    best = statistic.extreme(best, levels[level][run.start])
    best = statistic.extreme(best, levels[level][run.end - (1 << level)])
  }

  best
}

// The values of a cell's neighbors.
pub spec fn around(land: Terrain, reach: Reach, cell: Int, values: [Number?]) -> [Number?] {
  require 0 <= cell < land.places.size, values.size <= land.places.size

  range_list(0, values.size)
    .filter(other => are_neighbors(land, reach, land.places[cell], land.places[other]))
    .map(other => values[other])
}

// The statistic of each cell's valid neighbors. A missing cell stays missing.
pub fn summarize(land: Terrain, values: [Number?], statistic: Statistic, reach: Reach) -> Grid {
  require values.size == land.cell_count()
  claim result.size == values.size
  claim every cell, value in values {
    if result[cell] is some(answer) {
      value is not none and statistic.gives(answer, around(land, reach, cell, values))
    } else {
      value is none
    }
  }

  blank: Number? = none
  match statistic {
    :mean => {
      totals = running_totals(values)
      proof means_are_of_neighbors(land, reach, values, totals)
      map_neighborhoods(land, reach, blank, (cell, runs) => {
        if values[cell] is none { none } else { mean_over(runs, totals) }
      })
    }
    :lowest | :highest => {
      levels = extremes_by_level(values, statistic, min(2 * reach.in_cells() + 1, land.width))
      proof extremes_are_of_neighbors(land, reach, values, statistic)
      map_neighborhoods(land, reach, blank, (cell, runs) => {
        if values[cell] is none { none } else { extreme_over(runs, levels, statistic) }
      })
    }
  }
}
