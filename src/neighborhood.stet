// Finds a cell's neighborhood: the land cells whose centers are within a distance of its own, and
// that a straight line from it reaches without touching the sea, even at a corner.
//
// The lines aren't traced one by one. A beam of them is swept away from the cell a row at a time,
// and the coast narrows or splits it. So the work grows with the radius and not with its square.
part proofs/neighborhood

import ./number { Number }
import ./terrain { Place, Stretch, Terrain }

// The square of a distance in cells. Squared distances between centers are whole numbers, so this
// decides exactly which cells are in range.
pub data Reach { squared: Size }

// `cell_length` is the side of a cell, in the same unit as the distance.
pub fn Reach.new(distance: Number, cell_length: Number, land: Terrain) -> Reach {
  require distance >= 0, cell_length > 0

  // Two cells on the map are in reach exactly when their centers are within the distance.
  claim every down in 0..land.rows.size {
    every across in 0..land.width {
      spec squared = down * down + across * across
      (squared <= result.squared)
        == (squared * cell_length.units * cell_length.units <= distance.units * distance.units)
    }
  }

  squared = i128(distance.units) * distance.units / (i128(cell_length.units) * cell_length.units)
  whole_map = land.width * land.width + land.height() * land.height()  // More would add nothing.
  Reach { squared: Int(min(squared, whole_map)) }
}

pub fn Reach.in_cells(self) -> Size { @squared.isqrt() }

pub spec fn distance_between(a: Int, b: Int) -> Int { max(a - b, b - a) }

// Whether the line through two cells' centers touches a square, if only at a corner.
pub spec fn touches(from: Place, to: Place, row: Int, column: Int) -> Bool {
  opaque
  (down, across) = (to.row - from.row, to.column - from.column)
  2 * distance_between((row - from.row) * across, (column - from.column) * down)
    <= distance_between(from.row, to.row) + distance_between(from.column, to.column)
}

pub spec fn is_in_sight(land: Terrain, from: Place, to: Place) -> Bool {
  opaque
  every row in min(from.row, to.row)..=max(from.row, to.row) {
    every column in min(from.column, to.column)..=max(from.column, to.column) {
      if touches(from, to, row, column) { land.is_land(row, column) }
    }
  }
}

pub spec fn are_neighbors(land: Terrain, reach: Reach, from: Place, to: Place) -> Bool {
  opaque
  (down, across) = (to.row - from.row, to.column - from.column)
  down * down + across * across <= reach.squared and is_in_sight(land, from, to)
}

// A cell is its own neighbor, and nothing beyond a strait is, however narrow that is.
pub proof fn neighbors_stop_at_straits(
  land: Terrain,
  reach: Reach,
  from: Place,
  to: Place,
  strait: Int,
) {
  require land.places.has(from)
  claim are_neighbors(land, reach, from, from)
  claim if min(from.row, to.row) <= strait <= max(from.row, to.row)
      and every place in land.places { place.row != strait } {
    not are_neighbors(land, reach, from, to)
  } by {
    line_meets_row(from, to, strait)
  }

  claim if min(from.column, to.column) <= strait <= max(from.column, to.column)
      and every place in land.places { place.column != strait } {
    not are_neighbors(land, reach, from, to)
  } by {
    line_meets_column(from, to, strait)
  }
}

// The land cells `start..end`, which are side by side in one row.
pub data Run { start: Size, end: Size } where start < end

pub spec fn times_in(runs: [Run], cell: Int) -> Int {
  runs.count(run => run.start <= cell < run.end)
}

pub spec fn are_on(runs: [Run], land: Terrain) -> Bool {
  every run in runs { run.end <= land.places.size }
}

// Whether the runs hold each of a cell's neighbors once, and nothing else.
pub spec fn is_neighborhood(runs: [Run], land: Terrain, reach: Reach, cell: Int) -> Bool {
  0 <= cell < land.places.size and are_on(runs, land) and every other, to in land.places {
    times_in(runs, other) == Int(are_neighbors(land, reach, land.places[cell], to))
  }
}

// A direction from the center, in columns to the right for a number of rows away.
data Slope { columns: Int, rows: Int } where rows > 0

fn Slope.is_left_of(self, other: Slope) -> Bool {
  claim if result { @precedes(other) } else { other.precedes(self) } by {
    slopes_are_ordered(self, other)
  }

  @columns * other.rows < other.columns * @rows
}

// The directions strictly between two slopes.
data Beam { left: Slope, right: Slope }

// The directions that pass between the outer sides of columns `first` and `last`, when they're
// `half_rows` halves of a row away from the center.
fn gap(first: Int, last: Int, half_rows: Int) -> Beam {
  claim every line: Line {
    if line.rows() > 0 {
      result.left.passes_left_of(line) == (first <= line.left_at(half_rows))
        and result.right.passes_right_of(line) == (line.right_at(half_rows) <= last)
    }
  }

  Beam {
    left: Slope { columns: 2 * first - 1, rows: half_rows },
    right: Slope { columns: 2 * last + 1, rows: half_rows },
  }
}

fn Beam.through(self, opening: Beam) -> Beam? {
  claim every line: Line {
    if line.rows() > 0 {
      (result is some(beam) and beam.holds(line)) == (@holds(line) and opening.holds(line))
    }
  }

  left = if @left.is_left_of(opening.left) { opening.left } else { @left }
  right = if opening.right.is_left_of(@right) { opening.right } else { @right }
  if left.is_left_of(right) { Beam { left, right } } else { none }
}

// The lists are kept from one cell to the next, to save allocating them.
pub type Finder {
  pub readonly reach: Reach,
  pub readonly runs: List<Run> = [],
  half_widths: List<Int>,  // how many columns are in range each way, by the distance in rows
  beams: List<Beam> = [],
  next_beams: List<Beam> = [],
}
  claim is_disc(@half_widths, @reach)

pub fn Finder.new(reach: Reach) -> Finder {
  claim result.reach == reach

  half_widths = List.filled_by(reach.in_cells() + 1, rows => (reach.squared - rows * rows).isqrt())
  Finder { reach, half_widths }
}

// Sets `runs` to the neighborhood, which includes the cell itself.
pub fn Finder.move_to(edit self, land: Terrain, cell: Size) {
  require cell < land.cell_count()
  claim @reach == old @reach
  claim is_neighborhood(@runs, land, @reach, cell) by {
    reached_cells_are_neighbors(land, @reach, @half_widths, land.places[cell])
  }

  center = land.places[cell]
  home = land.stretches_from(center.row, center.column)[0]
  proof home_is_only_way_out(land, home, center)

  (first, last) = (home.first - center.column, home.last - center.column)
  @runs.clear()
  @add_run(cell, max(first, -@half_widths[0]), min(last, @half_widths[0]))
  @sweep(land, center, gap(first, last, 1), -1)
  @sweep(land, center, gap(first, last, 1), 1)
}

// Collects the neighbors above or below the center. `start` is the way out of its own row.
fn Finder.sweep(edit self, land: Terrain, center: Place, start: Beam, direction: Int) {
  proved require direction is -1 | 1, are_on(@runs, land), start.is_way_out(land, center)
  claim @has_found(old @runs, land, center, line => line.heads(direction))

  @beams.clear()
  @beams.push(start)
  for distance in 1..@half_widths.size {
    invariant @has_found(
      old @runs,
      land,
      center,
      line => line.heads(direction) and line.rows() < distance,
    )
    invariant @has_beams_for(land, center, direction, distance)

    if @beams.is_empty() { break }
    @next_beams.clear()
    @cross_row(land, Crossing { center, row: center.row + direction * distance, distance })
    swap(edit @beams, edit @next_beams)
  }
}

// `origin` is the number that the cell in the center's column has, or would have if it were land.
fn Finder.add_run(edit self, origin: Int, first: Int, last: Int) {
  if first <= last {
    @runs.push(Run { start: origin + first, end: origin + last + 1 })
  }
}

// The row that a sweep has come to.
data Crossing { center: Place, row: Int, distance: Int }

// Collects the cells that the beams reach in one row, and the parts of them that get across it.
fn Finder.cross_row(edit self, land: Terrain, at: Crossing) {
  proved require @can_cross(land, at)
  claim @has_crossed(old self, land, at, line => {
    if line.crosses(land, at.distance) { holders(old @beams, line) } else { 0 }
  })

  for index in 0..@beams.size {
    invariant @has_crossed(old self, land, at, line => {
      if line.crosses(land, at.distance) { holders(@beams[..index], line) } else { 0 }
    })

    @cross_with(land, at, @beams[index])
  }
}

fn Finder.cross_with(edit self, land: Terrain, at: Crossing, beam: Beam) {
  proved require @can_cross(land, at)
  claim @has_crossed(old self, land, at, line => {
    Int(beam.holds(line) and line.crosses(land, at.distance))
  })

  half_width = @half_widths[at.distance]
  near_side = 2 * at.distance - 1
  leftmost = (beam.left.columns * near_side).floor_div(2 * beam.left.rows)
  stretches = land.stretches_from(at.row, at.center.column + max(leftmost, -half_width))
  proof no_line_is_skipped(land, @half_widths, at, beam, leftmost)
  for index, stretch in stretches {
    invariant @has_crossed(old self, land, at, line => {
      Int(beam.holds(line) and line.crosses_before(land, at.distance, stretches, index))
    })

    (first, last) = (stretch.first - at.center.column, stretch.last - at.center.column)
    if first > half_width or not gap(first, last, near_side).left.is_left_of(beam.right) { break }
    proof stretch_has_its_cells(land, at.row, stretch)
    @cross_stretch(proof_only(land), at, beam, stretch)
  }
}

fn Finder.cross_stretch(
  edit self,
  land: ProofOnly<Terrain>,
  at: Crossing,
  beam: Beam,
  stretch: Stretch,
) {
  proved require @can_cross(land, at), has_its_cells(land, at.row, stretch)
  claim @has_crossed(old self, land, at, line => {
    Int(beam.holds(line) and line.stays_in(stretch, at.distance))
  })

  (distance, half_width) = (at.distance, @half_widths[at.distance])
  (first, last) = (stretch.first - at.center.column, stretch.last - at.center.column)
  inside = beam.through(gap(first, last, 2 * distance - 1)) else return
  first_lit = (inside.left.columns * distance).floor_div(inside.left.rows) + 1
  last_lit = (inside.right.columns * distance).ceil_div(inside.right.rows) - 1
  proof lit_columns(inside, distance, first_lit, last_lit)
  @add_run(
    stretch.first_cell - first,
    max(max(first, first_lit), -half_width),
    min(min(last, last_lit), half_width),
  )
  if inside.through(gap(first, last, 2 * distance + 1)) is some(onward) { @next_beams.push(onward) }
}

// The cells of one neighborhood, in reading order.
pub fn cells_around(land: Terrain, reach: Reach, cell: Size) -> List<Size> {
  claim every other, to in land.places {
    result.count_of(other) == Int(are_neighbors(land, reach, land.places[cell], to))
  }

  var finder = Finder.new(reach), cells = List<Size>()
  finder.move_to(land, cell)
  for index, run in finder.runs {
    invariant every other in 0..land.places.size {
      cells.count_of(other) == times_in(finder.runs[..index], other)
    }

    for neighbor in run.start..run.end {
      invariant every other in 0..land.places.size {
        cells.count_of(other)
          == times_in(finder.runs[..index], other) + Int(run.start <= other < neighbor)
      }

      cells.push(neighbor)
    }
  }

  cells.sorted()
}
