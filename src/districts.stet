// Decides whether a district qualifies for a warning, and sums up a grid by district.
import ./forecast { Grid }
import ./number { Number, Statistic, units_in_one }
import ./terrain { Terrain }
import ./truth { Truth }

pub type Percent = Number where 0 <= it <= 100

// How much of a district a condition has to cover.
pub type Coverage = percent(Percent) | cells(Size)

pub table Verdict | word: Str {
  qualifies       | "qualifies"
  clear           | "clear"
  unknown         | "unknown"
}

// Whether `part` is at least this percentage of `whole`, in exact arithmetic.
spec fn is_share(part: Int, whole: Int, percent: Percent) -> Bool {
  part * Number(100).units >= percent.units * whole
}

spec fn covers(yes: Int, among: Int, coverage: Coverage) -> Bool {
  yes >= 1 and match coverage {
    :percent(percent) => is_share(yes, among, percent)
    :cells(count) => yes >= count
  }
}

// The fewest cells that make up this percentage of `whole`. It's never less than one.
pub fn cells_in_share(percent: Percent, whole: Size) -> Size {
  claim every part: Size {
    (part >= result) == (part >= 1 and is_share(part, whole, percent))
  }

  hundred = 100 * units_in_one
  max(Int((i128(percent.units) * whole + hundred - 1) / hundred), 1)
}

pub fn Coverage.cells_needed(self, among: Size) -> Size {
  claim every yes: Size { (yes >= result) == covers(yes, among, self) }

  match self {
    :percent(percent) => cells_in_share(percent, among)
    :cells(count) => max(count, 1)
  }
}

pub data Tally { yes: Size, valid: Size, total: Size } where yes <= valid <= total

pub fn Tally.new(mask: [Truth], cells: [Size]) -> Tally {
  claim result.yes == cells.count(cell => mask[cell] is :yes)
  claim result.valid == cells.count(cell => mask[cell] is not :unknown)
  claim result.total == cells.size

  Tally {
    yes: cells.count(cell => mask[cell] is :yes),
    valid: cells.count(cell => mask[cell] is not :unknown),
    total: cells.size,
  }
}

pub fn Tally.missing(self) -> Size { @total - @valid }

pub fn Tally.has_enough(self, need_valid: Percent) -> Bool {
  @valid >= cells_in_share(need_valid, @total)
}

pub fn Tally.verdict(self, coverage: Coverage, need_valid: Percent) -> Verdict {
  spec enough = @valid >= 1 and is_share(@valid, @total, need_valid)
  spec is_open = covers(@yes + @total - @valid, @total, coverage)
  spec is_settled = covers(@yes, @total, coverage)
  claim (result is :qualifies) == (is_settled or (enough and covers(@yes, @valid, coverage)))
  claim (result is :clear) == (enough and not covers(@yes, @valid, coverage) and not is_open)

  // Nobody is warned without a cause, or told that it's clear when every valid cell says otherwise.
  claim if @yes == 0 { result is not :qualifies }
  claim if @yes == @valid and coverage is :percent(_) { result is not :clear }

  // A warning is never withheld if it would be due whatever the missing cells really are.
  claim if every really_yes in @yes..=@yes + @total - @valid {
    covers(really_yes, @total, coverage)
  } {
    result is :qualifies
  }

  // A district that's told it's clear wouldn't qualify, whatever its missing cells really are.
  claim if result is :clear {
    every really_yes in @yes..=@yes + @total - @valid { not covers(really_yes, @total, coverage) }
  }

  // Nor would one that qualifies be cleared, unless its missing cells are said to be able to tip
  // it.
  claim if result is :qualifies and not @could_tip(coverage) {
    every really_yes in @yes..=@yes + @total - @valid { covers(really_yes, @total, coverage) }
  }

  if @yes >= coverage.cells_needed(@total) { return :qualifies }
  if not @has_enough(need_valid) { return :unknown }
  if @yes >= coverage.cells_needed(@valid) { return :qualifies }

  // The valid cells aren't a fair sample. With no rain grid, `valley and rain > 0` is still no on
  // the hills, and is missing in just the cells that could be warned.
  if @could_tip(coverage) { :unknown } else { :clear }
}

// Whether the missing cells decide if the condition covers enough of the whole district.
pub fn Tally.could_tip(self, coverage: Coverage) -> Bool {
  claim result == any really_yes in @yes..=@yes + @total - @valid {
    covers(really_yes, @total, coverage) != covers(@yes, @total, coverage)
  }

  @yes < coverage.cells_needed(@total) <= @yes + @missing()
}

// Whether the answer is the statistic of a district's valid values, or is missing for too few.
pub spec fn is_summary(
  answer: Number?,
  values: [Number?],
  statistic: Statistic,
  need_valid: Percent,
) -> Bool {
  valid = values.count(value => value is not none)
  has_enough = valid >= 1 and is_share(valid, values.size, need_valid)
  if answer is some(found) { has_enough and statistic.gives(found, values) } else { not has_enough }
}

fn statistic_of(
  values: [Number?],
  cells: [Size],
  statistic: Statistic,
  need_valid: Percent,
) -> Number? {
  proved require every cell in cells { cell < values.size }
  claim is_summary(result, cells.map(cell => values[cell]), statistic, need_valid)

  valid = cells.filter_map(cell => values[cell])
  prove valid.sum(value => value.units) == cells.map(cell => values[cell]).sum(number.units_in)
  prove valid.size == cells.map(cell => values[cell]).count(value => value is not none)
  if valid.size < cells_in_share(need_valid, cells.size) { return none }
  match statistic {
    :mean => number.mean(valid.sum(value => i128(value.units)), valid.size)
    :lowest => valid.min()
    :highest => valid.max()
  }
}

// Gives each cell the statistic of its district's valid values. It's missing if there are too few
// of those, or if the cell is in no district.
pub fn summarize(
  land: Terrain,
  values: [Number?],
  statistic: Statistic,
  need_valid: Percent,
) -> Grid {
  require values.size == land.cell_count()
  claim result.size == values.size
  claim every district in land.districts {
    every cell in district.cells {
      is_summary(result[cell], district.cells.map(other => values[other]), statistic, need_valid)
    }
  }

  claim every cell, answer in result {
    answer is none or any district in land.districts { district.cells.has(cell) }
  }

  var output = Grid.filled(values.size, none)
  for district in land.districts {
    summary = statistic_of(values, district.cells, statistic, need_valid)
    for cell in district.cells { output[cell] = summary }
  }

  output
}

// The mean of these over a district is the percentage of its valid cells that are yes.
pub table as_percent(value: Truth) -> Number? {
  :yes     => 100
  :no      => 0
  :unknown => none
}

// So the percentage is of the valid cells, and an unknown cell counts neither way.
pub proof fn percent_is_of_valid_cells(answer: Number?, mask: [Truth], need_valid: Percent) {
  require is_summary(answer, mask.map(as_percent), :mean, need_valid)

  spec (yes, valid) =
    (mask.count(value => value is :yes), mask.count(value => value is not :unknown))
  claim (answer is not none) == (valid >= 1 and is_share(valid, mask.size, need_valid))
  claim if answer is some(percent) { number.is_nearest(percent, yes * Number(100).units, valid) }

  prove mask.map(as_percent).sum(number.units_in) == yes * Number(100).units
}
