// Connected patches of a mask. Unknown cells may or may not belong to a patch, and may join two of
// them, so whatever is counted in a patch has a lower and an upper bound.
part proofs/patches

import graph
import ./number { Number }
import ./terrain { Place, Terrain }
import ./truth { Truth }

// Cells are joined by an edge, or by a corner unless the sea runs between them there.
pub spec fn are_joined(land: Terrain, a: Place, b: Place) -> Bool {
  -1 <= a.row - b.row <= 1
    and -1 <= a.column - b.column <= 1
    and (land.is_land(a.row, b.column) or land.is_land(b.row, a.column))
}

pub spec data Chain { cells: List<Int> }

pub spec fn Chain.links(self, land: Terrain, is_member: [Bool], from: Int, to: Int) -> Bool {
  @cells.size > 0
    and @cells[0] == from
    and @cells[@cells.size - 1] == to
    and (every cell in @cells {
      0 <= cell < min(land.places.size, is_member.size) and is_member[cell]
    })
    and every at in 1..@cells.size {
      are_joined(land, land.places[@cells[at - 1]], land.places[@cells[at]])
    }
}

// Whether a chain of members, each joined to the next, leads from one cell to the other.
pub spec fn are_connected(land: Terrain, is_member: [Bool], from: Int, to: Int) -> Bool {
  opaque
  any chain: Chain { chain.links(land, is_member, from, to) }
}

// Each cell's group, if it has one. They're numbered from 0 in the order of their first cells.
type Groups { of_cell: List<Size?>, count: Size }

// How many cells of a cell's patch are marked, when nothing is unknown.
pub spec fn marked_in_patch(land: Terrain, is_member: [Bool], is_marked: [Bool], cell: Int) -> Int {
  range_list(0, is_marked.size)
    .count(other => is_marked[other] and are_connected(land, is_member, cell, other))
}

pub type Patches {
  pub readonly land: ProofOnly<Terrain>,
  pub readonly mask: List<Truth>,
  certain: Groups,   // if every unknown cell is no
  possible: Groups,  // if every unknown cell is yes
}
  claim @certain.are_patches_of(@land, truth.surely(@mask))
  claim @possible.are_patches_of(@land, truth.possibly(@mask))

// The cells that are joined to this one, and come before it in reading order.
fn joined_earlier(land: Terrain, cell: Size) -> [Size?; 4] {
  require cell < land.cell_count()
  claim every found in result {
    if found is some(other) {
      other < land.places.size and are_joined(land, land.places[cell], land.places[other])
    }
  }

  claim every other, place in land.places {
    if is_before(place, land.places[cell]) and are_joined(land, land.places[cell], place) {
      result.has(other)
    }
  }

  Place { row, column } = land.places[cell]
  above = land.cell_at(Place { row: row - 1, column })
  left = land.cell_at(Place { row, column: column - 1 })
  right = land.cell_at(Place { row, column: column + 1 })
  above_left = if (above else left) is none {
    none
  } else {
    land.cell_at(Place { row: row - 1, column: column - 1 })
  }

  above_right = if (above else right) is none {
    none
  } else {
    land.cell_at(Place { row: row - 1, column: column + 1 })
  }

  [above_left, above, above_right, left]
}

// For each cell, the first cell of its group. One that isn't a member is alone.
fn first_cells(land: Terrain, is_member: [Bool]) -> List<Size> {
  require is_member.size == land.cell_count()
  claim are_roots(result, land, is_member)

  var sets = graph.UnionFind.new()
  for cell in 0..is_member.size {
    if not is_member[cell] { continue }
    earlier = joined_earlier(land, cell)
    for index in 0..earlier.size {
      invariant is_sound(sets, land, is_member)
      invariant every done in 0..cell { has_joined(sets, land, is_member, done) }
      invariant every done in 0..index {
        if earlier[done] is some(other) and is_member[other] {
          sets.smallest_in_set(other) == sets.smallest_in_set(cell)
        }
      }

      if earlier[index] is some(other) and is_member[other] {
        proof joining_is_sound(sets, land, is_member, cell, other)
        _ = sets.union(cell, other)
      }
    }
  }

  proof sets_are_complete(sets, land, is_member)
  sets.labels(is_member.size)
}

fn Groups.new(land: Terrain, is_member: [Bool]) -> Groups {
  claim result.are_patches_of(land, is_member)

  // A group's first cell gets its number before the others ask for it.
  var groups = Groups { of_cell: [], count: 0 }
  roots = first_cells(land, is_member)
  for cell, root in roots {
    invariant groups.of_cell.size == cell and groups.follow(roots, is_member)

    if not is_member[cell] {
      groups.of_cell.push(none)
    } else if root < cell {
      groups.of_cell.push(groups.of_cell[root])
    } else {
      groups.of_cell.push(groups.count)
      groups.count += 1
    }
  }

  groups
}

// For each cell, how many cells of its group are counted.
fn Groups.tally(self, is_counted: [Bool]) -> List<Int> {
  require is_counted.size == @of_cell.size
  claim result.size == @of_cell.size
  claim every cell, group in @of_cell {
    result[cell] == @counted_in(group, is_counted, @of_cell.size)
  }

  var counts = List.filled(@count, 0)
  for cell, group in @of_cell {
    invariant every index in 0..@count { counts[index] == @counted_in(index, is_counted, cell) }

    if group is some(index) and is_counted[cell] { counts[index] += 1 }
  }

  @of_cell.map(group => if group is some(index) { counts[index] } else { 0 })
}

pub fn Patches.new(land: Terrain, mask: [Truth]) -> Patches {
  claim result.mask == mask and identical(result.land, proof_only(land))

  Patches {
    land: proof_only(land),
    mask,
    certain: Groups.new(land, mask.map(value => value is :yes)),
    possible: Groups.new(land, mask.map(value => value is not :no)),
  }
}

// The number that the user sees, from 1.
pub fn Patches.label(self, cell: Size) -> Int? { @certain.of_cell[cell].map(index => index + 1) }

// The yes cells have numbers, and two of them have the same one exactly when they're connected.
pub proof fn labels_follow_chains(found: Patches, a: Size, b: Size) {
  require a < found.mask.size, b < found.mask.size
  claim (found.label(a) is not none) == (found.mask[a] is :yes)
  claim (found.label(a) is not none and found.label(a) == found.label(b))
    == are_connected(found.land, truth.surely(found.mask), a, b)
}

pub data Bounds { fewest: Size, most: Size } where fewest <= most

// For each cell, how many cells of its patch are marked. That's 0 outside any patch.
pub fn Patches.count_marked(self, marked: [Truth]) -> List<Bounds> {
  require marked.size == @mask.size
  claim result.size == @mask.size

  // The bounds are the counts if every unknown cell is no, and if every one is yes.
  claim every cell, bounds in result {
    bounds.fewest == marked_in_patch(@land, truth.surely(@mask), truth.surely(marked), cell)
      and bounds.most == marked_in_patch(@land, truth.possibly(@mask), truth.possibly(marked), cell)
  } by {
    // Both bounds hold for the same reason.
    tally_is_of_patch(@certain, @land, truth.surely(@mask), truth.surely(marked), cell)
    tally_is_of_patch(@possible, @land, truth.possibly(@mask), truth.possibly(marked), cell)
  }

  fewest = @certain.tally(marked.map(value => value is :yes))
  most = @possible.tally(marked.map(value => value is not :no))
  List.filled_by(@mask.size, cell => Bounds { fewest: fewest[cell], most: most[cell] })
}

pub fn Patches.sizes(self) -> List<Bounds> {
  claim result.size == @mask.size
  claim every cell, bounds in result {
    spec (surely, possibly) = (truth.surely(@mask), truth.possibly(@mask))
    bounds.fewest == marked_in_patch(@land, surely, surely, cell)
      and bounds.most == marked_in_patch(@land, possibly, possibly, cell)
  }

  @count_marked(@mask)
}

// Whether the answer is yes if the patch has enough marked cells without the unknown ones, no if it
// has too few even with them, and otherwise unknown.
pub spec fn Patches.is_answer(
  self,
  answer: Truth,
  marked: [Truth],
  needed: Int,
  cell: Int,
) -> Bool {
  fewest = marked_in_patch(@land, truth.surely(@mask), truth.surely(marked), cell)
  most = marked_in_patch(@land, truth.possibly(@mask), truth.possibly(marked), cell)
  (answer is :yes) == (fewest >= needed) and (answer is :no) == (most < needed)
}

pub fn Patches.large(self, cells: i128) -> List<Truth> {
  claim result.size == @mask.size
  claim every cell, answer in result { @is_answer(answer, @mask, cells, cell) }

  @sizes().map(size => size.is_at_least(cells))
}

pub fn Patches.containing(self, marked: [Truth]) -> List<Truth> {
  claim result.size == @mask.size
  claim every cell, answer in result { @is_answer(answer, marked, 1, cell) }

  @count_marked(marked).map(found => found.is_at_least(1))
}

// Whatever the unknown cells really are, the real count is within the bounds, and so it never
// contradicts an answer.
pub proof fn bounds_hold_real_count(
  found: Patches,
  marked: [Truth],
  is_member: [Bool],
  is_marked: [Bool],
  cell: Size,
) {
  require cell < found.mask.size, marked.size == found.mask.size
  require truth.could_be(found.mask, is_member), truth.could_be(marked, is_marked)

  spec real = marked_in_patch(found.land, is_member, is_marked, cell)
  claim if found.count_marked(marked) returns bounds {
    bounds[cell].fewest <= real <= bounds[cell].most
  }

  claim every answer: Truth, needed: i128 {
    if found.is_answer(answer, marked, needed, cell) { truth.allows(answer, real >= needed) }
  }

  counts_grow(
    found.land,
    truth.surely(found.mask),
    truth.surely(marked),
    is_member,
    is_marked,
    cell,
  )
  counts_grow(
    found.land,
    is_member,
    is_marked,
    truth.possibly(found.mask),
    truth.possibly(marked),
    cell,
  )
}

pub fn Bounds.is_at_least(self, needed: i128) -> Truth {
  // The answer holds whatever the real count is, and is only unknown if it depends on that.
  claim every count in @fewest..=@most { truth.allows(result, count >= needed) }
  claim (result is :unknown) == (@fewest < needed <= @most)

  if @fewest >= needed { :yes } else if @most < needed { :no } else { :unknown }
}

// In square kilometers. It's missing if unknown cells leave the size open.
pub fn Bounds.area(self, land: Terrain) -> Number? {
  spec length = land.cell_km.units
  claim if @fewest != @most { succeeds and result is none }
  claim if @fewest == @most and succeeds {
    result is some(area) and number.is_nearest(area, @most * length * length, Number(1).units)
  }

  claim if number.fits(@most * length * length, Number(1).units) { succeeds }

  if @fewest != @most { return none }
  side = i128(land.cell_km.units)
  if (side * side).mul_div(@most, number.units_in_one, :half_even) is some(wide)
      and Int.of(wide) is some(units) {
    return Number.units(units)
  }

  fail number.TooLarge {}
}

// The fewest cells that make a patch of this area. `cell_length` is in the area's unit of length.
pub fn cells_to_cover(area: Number, cell_length: Number) -> i128 {
  require area >= 0, cell_length > 0
  claim every count: Size {
    (count >= result)
      == (count >= 1
        and count * cell_length.units * cell_length.units >= area.units * Number(1).units)
  }

  cell_area = i128(cell_length.units) * cell_length.units
  max((i128(area.units) * number.units_in_one + cell_area - 1) / cell_area, 1)
}
