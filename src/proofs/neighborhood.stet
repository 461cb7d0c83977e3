// Why the sweep finds the same cells as tracing each line would. It follows the line to one cell:
// until that line meets the sea it's in exactly one beam, and afterward it's in none.
part of neighborhood

spec data Line { from: Place, to: Place }

spec fn Line.rows(self) -> Int { distance_between(@from.row, @to.row) }

spec fn Line.columns(self) -> Int { @to.column - @from.column }

// The row that the line is in after this many steps.
spec fn Line.row_at(self, step: Int) -> Int {
  if @to.row < @from.row { @from.row - step } else { @from.row + step }
}

// The columns that the line touches when it has gone `half_rows` halves of a row, counted from its
// start. They only differ if it's on the border between two.
spec fn Line.left_at(self, half_rows: Int) -> Int {
  opaque

  claim if @rows() > 0 {
    (2 * result - 1) * @rows() < @columns() * half_rows <= (2 * result + 1) * @rows()
  }

  if @rows() == 0 { return min(0, @columns()) }
  (@columns() * half_rows + @rows() - 1).floor_div(2 * @rows())
}

spec fn Line.right_at(self, half_rows: Int) -> Int {
  opaque

  claim if @rows() > 0 {
    (2 * result - 1) * @rows() <= @columns() * half_rows < (2 * result + 1) * @rows()
  }

  if @rows() == 0 { return max(0, @columns()) }
  (@columns() * half_rows + @rows()).floor_div(2 * @rows())
}

// The first and the last column that it touches in a row.
spec fn Line.first_in(self, step: Int) -> Int {
  min(@left_at(max(2 * step - 1, 0)), @left_at(min(2 * step + 1, 2 * @rows())))
}

spec fn Line.last_in(self, step: Int) -> Int {
  max(@right_at(max(2 * step - 1, 0)), @right_at(min(2 * step + 1, 2 * @rows())))
}

spec fn Line.stays_in(self, stretch: Stretch, step: Int) -> Bool {
  stretch.first <= @from.column + @first_in(step) and @from.column + @last_in(step) <= stretch.last
}

spec fn Line.crosses(self, land: Terrain, step: Int) -> Bool {
  0 <= @row_at(step) < land.rows.size
    and any stretch in land.rows[@row_at(step)] { @stays_in(stretch, step) }
}

spec fn Line.is_clear(self, land: Terrain, steps: Int) -> Bool {
  every step in 0..steps { @crosses(land, step) }
}

spec fn Slope.passes_left_of(self, line: Line) -> Bool {
  opaque
  @columns * line.rows() < line.columns() * @rows
}

spec fn Slope.passes_right_of(self, line: Line) -> Bool {
  opaque
  line.columns() * @rows < @columns * line.rows()
}

spec fn Beam.holds(self, line: Line) -> Bool {
  @left.passes_left_of(line) and @right.passes_right_of(line)
}

spec fn holders(beams: [Beam], line: Line) -> Int { beams.count(beam => beam.holds(line)) }

spec fn Line.is_in_range(self, half_widths: [Int]) -> Bool {
  @rows() < half_widths.size and -half_widths[@rows()] <= @columns() <= half_widths[@rows()]
}

spec fn Line.reaches(self, land: Terrain, half_widths: [Int]) -> Bool {
  @is_in_range(half_widths) and @is_clear(land, @rows() + 1)
}

spec fn Line.heads(self, direction: Int) -> Bool {
  if direction < 0 { @to.row < @from.row } else { @to.row > @from.row }
}

spec fn Line.goes_beyond(self, row: Int, half_widths: [Int]) -> Bool {
  (@from.row < row < @to.row or @to.row < row < @from.row) and @is_in_range(half_widths)
}

// Whether it crosses in a stretch that's to the left of this one.
spec fn Line.crosses_before(
  self,
  land: Terrain,
  step: Int,
  stretches: [Stretch],
  index: Int,
) -> Bool {
  @crosses(land, step)
    and (not 0 <= index < stretches.size or @from.column + @first_in(step) < stretches[index].first)
}

spec fn Beam.is_way_out(self, land: Terrain, center: Place) -> Bool {
  every to in land.places {
    line = Line { from: center, to }
    line.rows() == 0 or @holds(line) == line.crosses(land, 0)
  }
}

// Whether the runs have gained just the neighbors whose lines are done, once each.
spec fn Finder.has_found(
  self,
  before: [Run],
  land: Terrain,
  center: Place,
  is_done: fn(Line) -> Bool,
) -> Bool {
  are_on(@runs, land) and every cell, to in land.places {
    line = Line { from: center, to }
    times_in(@runs, cell)
      == times_in(before, cell) + Int(is_done(line) and line.reaches(land, @half_widths))
  }
}

// Whether each line that goes at least this far is in one beam if it's still clear, and else in
// none.
spec fn Finder.has_beams_for(
  self,
  land: Terrain,
  center: Place,
  direction: Int,
  distance: Int,
) -> Bool {
  every to in land.places {
    line = Line { from: center, to }
    if line.heads(direction) and line.rows() >= distance and line.is_in_range(@half_widths) {
      holders(@beams, line) == Int(line.is_clear(land, distance))
    }
  }
}

spec fn Finder.can_cross(self, land: Terrain, at: Crossing) -> Bool {
  1 <= at.distance < @half_widths.size
    and at.distance == distance_between(at.center.row, at.row)
    and are_on(@runs, land)
}

// Whether each line has been added `ways` times: to the runs if it ends in this row, and to the
// next beams if it goes on.
spec fn Finder.has_crossed(
  self,
  before: Finder,
  land: Terrain,
  at: Crossing,
  ways: fn(Line) -> Int,
) -> Bool {
  are_on(@runs, land)
    and (every cell, to in land.places {
      line = Line { from: at.center, to }
      added = if to.row == at.row and line.is_in_range(@half_widths) { ways(line) } else { 0 }
      times_in(@runs, cell) == times_in(before.runs, cell) + added
    })
    and every to in land.places {
      line = Line { from: at.center, to }
      if line.goes_beyond(at.row, @half_widths) {
        holders(@next_beams, line) == holders(before.next_beams, line) + ways(line)
      }
    }
}

spec fn is_disc(half_widths: [Int], reach: Reach) -> Bool {
  half_widths.size > 0
    and (every rows, half_width in half_widths {
      half_width >= 0 and every nearer in 0..rows { half_width <= half_widths[nearer] }
    })
    and is_disc_of(half_widths, reach)
}

spec fn is_disc_of(half_widths: [Int], reach: Reach) -> Bool {
  opaque
  is_root(half_widths.size - 1, reach.squared)
    and every rows, half_width in half_widths { is_root(half_width, reach.squared - rows * rows) }
}

spec fn is_root(root: Int, square: Int) -> Bool {
  root >= 0 and root * root <= square < (root + 1) * (root + 1)
}

spec fn has_its_cells(land: Terrain, row: Int, stretch: Stretch) -> Bool {
  stretch.first <= stretch.last
    and stretch.first_cell + stretch.last - stretch.first < land.places.size
    and every cell, place in land.places {
      if 0 <= cell - stretch.first_cell <= stretch.last - stretch.first {
        place.row == row and place.column == stretch.first + cell - stretch.first_cell
      } else {
        place.row != row or not stretch.has(place.column)
      }
    }
}

proof fn stretch_has_its_cells(land: Terrain, row: Int, stretch: Stretch) {
  require 0 <= row < land.rows.size, land.rows[row].has(stretch)
  claim has_its_cells(land, row, stretch)
}

proof fn home_is_only_way_out(land: Terrain, home: Stretch, center: Place) {
  require 0 <= center.row < land.rows.size, land.rows[center.row].has(home), home.has(center.column)
  claim every to in land.places {
    spec line = Line { from: center, to }
    line.crosses(land, 0)
      == if line.rows() == 0 {
        home.has(to.column)
      } else {
        home.first <= center.column + line.left_at(1)
          and center.column + line.right_at(1) <= home.last
      }
  } by {
    stays_between_ends(Line { from: center, to }, 0)
  }
}

// Whether this slope is no further right than the other.
spec fn Slope.precedes(self, other: Slope) -> Bool {
  every line: Line {
    if line.rows() > 0 {
      (not other.passes_left_of(line) or @passes_left_of(line))
        and (not @passes_right_of(line) or other.passes_right_of(line))
        and not (other.passes_left_of(line) and @passes_right_of(line))
    }
  }
}

proof fn slopes_are_ordered(a: Slope, b: Slope) {
  claim if a.columns * b.rows <= b.columns * a.rows { a.precedes(b) }
}

// A line stays between the columns of its two ends.
proof fn stays_between_ends(line: Line, half_rows: Int) {
  require 0 <= half_rows <= 2 * line.rows()
  claim min(0, line.columns())
    <= line.left_at(half_rows)
    <= line.right_at(half_rows)
    <= max(0, line.columns())
  claim if line.rows() > 0 and half_rows == 0 {
    line.left_at(half_rows) == 0 and line.right_at(half_rows) == 0
  }

  claim if line.rows() > 0 and half_rows == 2 * line.rows() {
    line.left_at(half_rows) == line.columns() and line.right_at(half_rows) == line.columns()
  }
}

proof fn is_right_of_edge(edge: Slope, half_rows: Int, line: Line) {
  require line.rows() > 0, half_rows > 0, edge.passes_left_of(line)
  claim (edge.columns * half_rows).floor_div(2 * edge.rows) <= line.right_at(half_rows)
}

proof fn no_line_is_skipped(
  land: Terrain,
  half_widths: [Int],
  at: Crossing,
  beam: Beam,
  leftmost: Int,
) {
  require 1 <= at.distance < half_widths.size
  require every rows in at.distance..half_widths.size {
    half_widths[rows] <= half_widths[at.distance]
  }

  require leftmost == (beam.left.columns * (2 * at.distance - 1)).floor_div(2 * beam.left.rows)
  claim every to in land.places {
    spec line = Line { from: at.center, to }
    if line.rows() >= at.distance and line.is_in_range(half_widths) and beam.holds(line) {
      max(leftmost, -half_widths[at.distance]) <= line.last_in(at.distance)
        and line.first_in(at.distance) <= min(half_widths[at.distance], line.last_in(at.distance))
    }
  } by {
    spec line = Line { from: at.center, to }
    if line.rows() >= at.distance and beam.holds(line) {
      is_right_of_edge(beam.left, 2 * at.distance - 1, line)
      stays_between_ends(line, 2 * at.distance - 1)
    }
  }
}

proof fn lit_columns(beam: Beam, distance: Int, first_lit: Int, last_lit: Int) {
  require distance > 0
  require first_lit == (beam.left.columns * distance).floor_div(beam.left.rows) + 1
  require last_lit == (beam.right.columns * distance).ceil_div(beam.right.rows) - 1
  claim every line: Line {
    if line.rows() == distance {
      beam.holds(line) == (first_lit <= line.columns() <= last_lit)
        and line.left_at(2 * distance) == line.columns()
        and line.right_at(2 * distance) == line.columns()
    }
  } by {
    stays_between_ends(line, 2 * distance)
  }
}

// What's left shows that a line which stays in one stretch of each row touches only land.

proof fn columns_touched(line: Line, step: Int, column: Int) {
  require 0 <= step <= line.rows()

  spec is_between =
    min(line.from.column, line.to.column) <= column <= max(line.from.column, line.to.column)
  claim (line.first_in(step) <= column - line.from.column <= line.last_in(step))
    == (is_between and touches(line.from, line.to, line.row_at(step), column))

  spec (near, far) = (max(2 * step - 1, 0), min(2 * step + 1, 2 * line.rows()))
  stays_between_ends(line, near)
  stays_between_ends(line, far)
  if line.rows() > 0 {
    spec (d, x, c) = (line.rows(), line.columns(), column - line.from.column)
    prove (line.left_at(near) <= c) == (x * near <= (2 * c + 1) * d)
    prove (line.left_at(far) <= c) == (x * far <= (2 * c + 1) * d)
    prove (c <= line.right_at(near)) == ((2 * c - 1) * d <= x * near)
    prove (c <= line.right_at(far)) == ((2 * c - 1) * d <= x * far)
    prove touches(line.from, line.to, line.row_at(step), column)
      == (2 * distance_between(step * x, c * d) <= d + distance_between(x, 0))
  }
}

proof fn land_is_in_stretches(land: Terrain, row: Int, column: Int) {
  claim land.is_land(row, column)
    == (0 <= row < land.rows.size and any stretch in land.rows[row] { stretch.has(column) })

  if 0 <= row < land.rows.size
      and land.rows[row].first_where(stretch => stretch.has(column)) is some(stretch) {
    prove land.places[stretch.first_cell + column - stretch.first].column == column
  }
}

proof fn unbroken_land_is_one_stretch(land: Terrain, row: Int, first: Int, last: Int) {
  require first <= last
  decreases last - first
  claim (every column in first..=last { land.is_land(row, column) })
    == (0 <= row < land.rows.size
      and any stretch in land.rows[row] { stretch.first <= first and last <= stretch.last })

  land_is_in_stretches(land, row, last)
  if first < last { unbroken_land_is_one_stretch(land, row, first, last - 1) }
}

spec fn Line.touches_only_land(self, land: Terrain, row: Int) -> Bool {
  every column in min(@from.column, @to.column)..=max(@from.column, @to.column) {
    if touches(@from, @to, row, column) { land.is_land(row, column) }
  }
}

proof fn crossing_touches_only_land(land: Terrain, line: Line, step: Int) {
  require 0 <= step <= line.rows()
  claim line.crosses(land, step) == line.touches_only_land(land, line.row_at(step))

  spec (first, last) =
    (line.from.column + line.first_in(step), line.from.column + line.last_in(step))
  stays_between_ends(line, max(2 * step - 1, 0))
  stays_between_ends(line, min(2 * step + 1, 2 * line.rows()))
  unbroken_land_is_one_stretch(land, line.row_at(step), first, last)
  prove every column in min(line.from.column, line.to.column)..=max(
    line.from.column, line.to.column,
  ) {
    (first <= column <= last) == touches(line.from, line.to, line.row_at(step), column)
  } by {
    columns_touched(line, step, column)
  }
}

proof fn clear_line_is_in_sight(land: Terrain, line: Line) {
  claim line.is_clear(land, line.rows() + 1) == is_in_sight(land, line.from, line.to)

  if line.is_clear(land, line.rows() + 1) {
    prove every row in min(line.from.row, line.to.row)..=max(line.from.row, line.to.row) {
      line.touches_only_land(land, row)
    } by {
      crossing_touches_only_land(land, line, distance_between(line.from.row, row))
    }
  }
}

proof fn disc_is_range(reach: Reach, half_widths: [Int], line: Line) {
  require is_disc_of(half_widths, reach)

  spec (down, across) = (line.to.row - line.from.row, line.to.column - line.from.column)
  claim line.is_in_range(half_widths) == (down * down + across * across <= reach.squared)

  prove down * down == line.rows() * line.rows()
  root_bounds(half_widths.size - 1, reach.squared, line.rows())
  if line.rows() < half_widths.size {
    root_bounds(half_widths[line.rows()], reach.squared - line.rows() * line.rows(), across)
  }
}

proof fn root_bounds(root: Int, square: Int, side: Int) {
  require is_root(root, square)
  claim (-root <= side <= root) == (side * side <= square)
}

proof fn reached_cells_are_neighbors(
  land: Terrain,
  reach: Reach,
  half_widths: [Int],
  center: Place,
) {
  require is_disc_of(half_widths, reach)
  claim every to in land.places {
    Line { from: center, to }.reaches(land, half_widths) == are_neighbors(land, reach, center, to)
  } by {
    disc_is_range(reach, half_widths, Line { from: center, to })
    clear_line_is_in_sight(land, Line { from: center, to })
  }
}

proof fn line_meets_row(from: Place, to: Place, row: Int) {
  require min(from.row, to.row) <= row <= max(from.row, to.row)
  claim any column in min(from.column, to.column)..=max(from.column, to.column) {
    touches(from, to, row, column)
  }

  spec (line, step) = (Line { from, to }, distance_between(from.row, row))
  stays_between_ends(line, max(2 * step - 1, 0))
  columns_touched(line, step, from.column + line.first_in(step))
}

proof fn line_meets_column(from: Place, to: Place, column: Int) {
  require min(from.column, to.column) <= column <= max(from.column, to.column)
  claim any row in min(from.row, to.row)..=max(from.row, to.row) { touches(from, to, row, column) }

  spec (start, end) =
    (Place { row: from.column, column: from.row }, Place { row: to.column, column: to.row })
  line_meets_row(start, end, column)
}
