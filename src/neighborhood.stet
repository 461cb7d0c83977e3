// Finds a cell's neighborhood: the land cells whose centers are within a distance of its own, and
// that a straight line from it reaches without touching the sea, even at a corner.
//
// The lines aren't traced one by one. A beam of them is swept away from the cell a row at a time,
// and the coast narrows or splits it. So the work grows with the radius and not with its square.
import ./number { Number }
import ./terrain { Terrain }

// The square of a distance in cells. Squared distances between centers are whole numbers, so this
// decides exactly which cells are in range.
pub data Reach { squared: Size }

// `cell_length` is the side of a cell, in the same unit as the distance.
pub fn Reach.new(distance: Number, cell_length: Number, land: Terrain) -> Reach {
  require distance >= 0, cell_length > 0

  squared = i128(distance.units) * distance.units / (i128(cell_length.units) * cell_length.units)
  whole_map = land.width * land.width + land.height() * land.height()  // More would add nothing.
  Reach { squared: Int(min(squared, whole_map)) }
}

pub fn Reach.in_cells(self) -> Size { @squared.isqrt() }

// The land cells `start..end`, which are side by side in one row.
pub data Run { start: Size, end: Size } where start < end

// A direction from the center, in columns to the right for a number of rows away.
data Slope { columns: Int, rows: Int } where rows > 0

fn Slope.is_left_of(self, other: Slope) -> Bool { @columns * other.rows < other.columns * @rows }

// The directions strictly between two slopes.
data Beam { left: Slope, right: Slope }

// The directions that pass between the outer sides of columns `first` and `last`, when they're
// `half_rows` halves of a row away from the center.
fn gap(first: Int, last: Int, half_rows: Int) -> Beam {
  Beam {
    left: Slope { columns: 2 * first - 1, rows: half_rows },
    right: Slope { columns: 2 * last + 1, rows: half_rows },
  }
}

fn Beam.through(self, opening: Beam) -> Beam? {
  left = if @left.is_left_of(opening.left) { opening.left } else { @left }
  right = if opening.right.is_left_of(@right) { opening.right } else { @right }
  if left.is_left_of(right) { Beam { left, right } } else { none }
}

// The lists are kept from one cell to the next, to save allocating them.
pub type Finder {
  half_widths: List<Int>,  // how many columns are in range each way, by the distance in rows
  runs: List<Run> = [],
  beams: List<Beam> = [],
  next_beams: List<Beam> = [],
}

pub fn Finder.new(reach: Reach) -> Finder {
  half_widths = List.filled_by(reach.in_cells() + 1, rows => (reach.squared - rows * rows).isqrt())
  Finder { half_widths }
}

// Returns the neighborhood, which includes the cell itself. No two runs overlap.
pub fn Finder.runs_around(edit self, land: Terrain, cell: Size) -> edit [Run] {
  center = land.places[cell]
  home = land.stretches_from(center.row, center.column)[0]
  (first, last) = (home.first - center.column, home.last - center.column)
  @runs.clear()
  @add_run(cell, max(first, -@half_widths[0]), min(last, @half_widths[0]))
  for direction in [-1, 1] {
    @beams.clear()
    @beams.push(gap(first, last, 1))
    for distance in 1..@half_widths.size {
      if @beams.is_empty() { break }
      @next_beams.clear()
      for index in 0..@beams.size {
        @cross_row(land, @beams[index], center.row + direction * distance, center.column, distance)
      }

      swap(edit @beams, edit @next_beams)
    }
  }

  @runs
}

// `origin` is the number that the cell in the center's column has, or would have if it were land.
fn Finder.add_run(edit self, origin: Int, first: Int, last: Int) {
  if first <= last {
    @runs.push(Run { start: origin + first, end: origin + last + 1 })
  }
}

// Collects the cells that a beam reaches in one row, and the parts of it that get across that row.
fn Finder.cross_row(edit self, land: Terrain, beam: Beam, row: Int, column: Int, distance: Int) {
  half_width = @half_widths[distance]
  (near_side, far_side) = (2 * distance - 1, 2 * distance + 1)
  leftmost = (beam.left.columns * near_side).floor_div(2 * beam.left.rows)
  for stretch in land.stretches_from(row, column + max(leftmost, -half_width)) {
    (first, last) = (stretch.first - column, stretch.last - column)
    entrance = gap(first, last, near_side)
    if first > half_width or not entrance.left.is_left_of(beam.right) { break }
    inside = beam.through(entrance) else continue

    first_lit = (inside.left.columns * distance).floor_div(inside.left.rows) + 1
    last_lit = (inside.right.columns * distance).ceil_div(inside.right.rows) - 1
    @add_run(
      stretch.first_cell - first,
      max(max(first, first_lit), -half_width),
      min(min(last, last_lit), half_width),
    )
    if inside.through(gap(first, last, far_side)) is some(onward) { @next_beams.push(onward) }
  }
}

// The cells of one neighborhood, in reading order.
pub fn cells_around(land: Terrain, reach: Reach, cell: Size) -> List<Size> {
  var finder = Finder.new(reach), cells = List<Size>()
  for run in finder.runs_around(land, cell) {
    for neighbor in run.start..run.end { cells.push(neighbor) }
  }

  cells.sorted()
}
