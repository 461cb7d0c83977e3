// Connected patches of a mask. Unknown cells may or may not belong to a patch, and may join two of
// them, so whatever is counted in a patch has a lower and an upper bound.
import graph
import ./number { Number }
import ./terrain { Place, Terrain }
import ./truth { Truth }

// Each cell's group, if it has one. They're numbered from 0 in the order of their first cells.
type Groups { of_cell: List<Size?>, count: Size }

pub type Patches {
  pub readonly mask: List<Truth>,
  certain: Groups,   // if every unknown cell is no
  possible: Groups,  // if every unknown cell is yes
}

// Cells are joined by an edge, or by a corner unless the sea runs between them there.
fn for_each_joined_earlier(land: Terrain, cell: Size, visit: fn(Size)) {
  Place { row, column } = land.places[cell]
  above = land.cell_at(Place { row: row - 1, column })
  if above is some(other) { visit(other) }
  for side in [-1, 1] {
    beside = land.cell_at(Place { row, column: column + side })
    if beside is some(other) and other < cell { visit(other) }
    if above is none and beside is none { continue }
    if land.cell_at(Place { row: row - 1, column: column + side }) is some(other) { visit(other) }
  }
}

fn Groups.new(land: Terrain, is_member: [Bool]) -> Groups {
  var sets = graph.UnionFind.new()
  for cell in 0..is_member.size {
    if not is_member[cell] { continue }
    for_each_joined_earlier(land, cell, other => {
      if is_member[other] { _ = sets.union(cell, other) }
    })
  }

  // A set's root is its first cell, so it gets its number before the others ask for it.
  var groups = Groups { of_cell: [], count: 0 }
  for cell, root in sets.labels(is_member.size) {
    if not is_member[cell] {
      groups.of_cell.push(none)
    } else if root < cell {
      groups.of_cell.push(groups.of_cell[root])
    } else {
      groups.of_cell.push(groups.count)
      groups.count += 1
    }
  }

  groups
}

// For each cell, how many cells of its group are counted.
fn Groups.tally(self, is_counted: fn(Size) -> Bool) -> List<Int> {
  var counts = List.filled(@count, 0)
  for cell, group in @of_cell {
    if group is some(index) and is_counted(cell) { counts[index] += 1 }
  }

  @of_cell.map(group => if group is some(index) { counts[index] } else { 0 })
}

pub fn Patches.new(land: Terrain, mask: [Truth]) -> Patches {
  Patches {
    mask,
    certain: Groups.new(land, mask.map(value => value is :yes)),
    possible: Groups.new(land, mask.map(value => value is not :no)),
  }
}

// The number that the user sees, from 1.
pub fn Patches.label(self, cell: Size) -> Int? { @certain.of_cell[cell].map(index => index + 1) }

pub data Bounds { fewest: Size, most: Size } where fewest <= most

// For each cell, how many cells of its patch are marked. That's 0 outside any patch.
pub fn Patches.count_marked(self, marked: [Truth]) -> List<Bounds> {
  fewest = @certain.tally(cell => marked[cell] is :yes)
  most = @possible.tally(cell => marked[cell] is not :no)
  List.filled_by(@mask.size, cell => Bounds { fewest: fewest[cell], most: most[cell] })
}

pub fn Patches.sizes(self) -> List<Bounds> { @count_marked(@mask) }

pub fn Bounds.is_at_least(self, needed: i128) -> Truth {
  // The answer holds whatever the real count is, and is only unknown if it depends on that.
  claim every count in @fewest..=@most { truth.allows(result, count >= needed) }
  claim (result is :unknown) == (@fewest < needed <= @most)

  if @fewest >= needed { :yes } else if @most < needed { :no } else { :unknown }
}

// In square kilometers. It's missing if unknown cells leave the size open.
pub fn Bounds.area(self, land: Terrain) -> Number? {
  if @fewest != @most { return none }
  side = i128(land.cell_km.units)
  if (side * side).mul_div(@most, number.units_in_one, :half_even) is some(wide)
      and Int.of(wide) is some(units) {
    return Number.units(units)
  }

  fail number.TooLarge {}
}

// The fewest cells that make a patch of this area. `cell_length` is in the area's unit of length.
pub fn cells_to_cover(area: Number, cell_length: Number) -> i128 {
  require area >= 0, cell_length > 0

  cell_area = i128(cell_length.units) * cell_length.units
  max((i128(area.units) * number.units_in_one + cell_area - 1) / cell_area, 1)
}
