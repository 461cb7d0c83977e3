// Why two cells end up in one group exactly when a chain connects them.
part of patches

spec fn is_before(a: Place, b: Place) -> Bool {
  a.row < b.row or (a.row == b.row and a.column < b.column)
}

proof fn ends_are_members(land: Terrain, is_member: [Bool], a: Int, b: Int) {
  about are_connected(land, is_member, a, b)
  claim if are_connected(land, is_member, a, b) {
    0 <= a < is_member.size and 0 <= b < is_member.size and is_member[a] and is_member[b]
  }
}

proof fn joined_cells_connect(land: Terrain, is_member: [Bool], a: Int, b: Int) {
  require is_member.size == land.places.size, 0 <= a < is_member.size, 0 <= b < is_member.size
  require is_member[a], is_member[b], a == b or are_joined(land, land.places[a], land.places[b])
  claim are_connected(land, is_member, a, b)

  prove Chain { cells: [a, b] }.links(land, is_member, a, b)
}

proof fn chains_reverse(land: Terrain, is_member: [Bool], a: Int, b: Int) {
  require are_connected(land, is_member, a, b)
  claim are_connected(land, is_member, b, a)

  prove every chain: Chain {
    if chain.links(land, is_member, a, b) { are_connected(land, is_member, b, a) }
  } by {
    prove Chain { cells: chain.cells.reversed() }.links(land, is_member, b, a)
  }
}

proof fn chains_join(land: Terrain, is_member: [Bool], a: Int, b: Int, c: Int) {
  require are_connected(land, is_member, a, b), are_connected(land, is_member, b, c)
  claim are_connected(land, is_member, a, c)

  prove every first: Chain, second: Chain {
    if first.links(land, is_member, a, b) and second.links(land, is_member, b, c) {
      are_connected(land, is_member, a, c)
    }
  } by {
    prove Chain { cells: first.cells + second.cells }.links(land, is_member, a, c)
  }
}

// Whether the cells in each set are connected.
spec fn is_sound(sets: graph.UnionFind, land: Terrain, is_member: [Bool]) -> Bool {
  every a in 0..is_member.size {
    0 <= sets.smallest_in_set(a) <= a
      and sets.smallest_in_set(sets.smallest_in_set(a)) == sets.smallest_in_set(a)
      and every b in 0..is_member.size {
        a == b
          or sets.smallest_in_set(a) != sets.smallest_in_set(b)
          or are_connected(land, is_member, a, b)
      }
  }
}

proof fn joining_is_sound(
  sets: graph.UnionFind,
  land: Terrain,
  is_member: [Bool],
  cell: Int,
  other: Int,
) {
  require is_member.size == land.places.size,
    0 <= cell < is_member.size,
    0 <= other < is_member.size
  require is_member[cell], is_member[other], are_joined(land, land.places[cell], land.places[other])
  require is_sound(sets, land, is_member)
  claim every a in 0..is_member.size {
    every b in 0..is_member.size {
      if sets.smallest_in_set(a) == sets.smallest_in_set(cell)
          and sets.smallest_in_set(b) == sets.smallest_in_set(other) {
        are_connected(land, is_member, a, b) and are_connected(land, is_member, b, a)
      }
    }
  } by {
    joined_cells_connect(land, is_member, cell, other)
    if a != cell { chains_join(land, is_member, a, cell, other) }
    chains_reverse(land, is_member, a, b)
  }
}

// Whether a cell is in one set with the earlier members that it's joined to.
spec fn has_joined(sets: graph.UnionFind, land: Terrain, is_member: [Bool], cell: Int) -> Bool {
  require is_member.size == land.places.size, 0 <= cell < is_member.size

  every other, place in land.places {
    if is_member[cell]
        and is_member[other]
        and is_before(place, land.places[cell])
        and are_joined(land, land.places[cell], place) {
      sets.smallest_in_set(other) == sets.smallest_in_set(cell)
    }
  }
}

proof fn chain_stays_in_set(
  sets: graph.UnionFind,
  land: Terrain,
  is_member: [Bool],
  chain: Chain,
  a: Int,
  b: Int,
  at: Int,
) {
  require is_member.size == land.places.size,
    chain.links(land, is_member, a, b),
    0 <= at < chain.cells.size
  require every cell in 0..is_member.size { has_joined(sets, land, is_member, cell) }
  decreases at
  claim sets.smallest_in_set(chain.cells[at]) == sets.smallest_in_set(a)

  if at > 0 {
    chain_stays_in_set(sets, land, is_member, chain, a, b, at - 1)
    spec (from, to) = (chain.cells[at - 1], chain.cells[at])
    prove has_joined(sets, land, is_member, from) and has_joined(sets, land, is_member, to)
  }
}

proof fn sets_are_complete(sets: graph.UnionFind, land: Terrain, is_member: [Bool]) {
  require is_member.size == land.places.size
  require every cell in 0..is_member.size { has_joined(sets, land, is_member, cell) }
  claim every a in 0..is_member.size {
    every b in 0..is_member.size {
      if are_connected(land, is_member, a, b) { sets.smallest_in_set(a) == sets.smallest_in_set(b) }
    }
  } by {
    prove every chain: Chain {
      if chain.links(land, is_member, a, b) { sets.smallest_in_set(a) == sets.smallest_in_set(b) }
    } by {
      chain_stays_in_set(sets, land, is_member, chain, a, b, chain.cells.size - 1)
    }
  }

  claim every a in 0..is_member.size {
    if is_member[a] { are_connected(land, is_member, a, a) }
  } by {
    joined_cells_connect(land, is_member, a, a)
  }
}

spec fn are_roots(roots: [Size], land: Terrain, is_member: [Bool]) -> Bool {
  roots.size == is_member.size and every a, root in roots {
    root <= a
      and roots[root] == root
      and is_member[root] == is_member[a]
      and every b in 0..roots.size {
        are_connected(land, is_member, a, b) == (is_member[a] and root == roots[b])
      }
  }
}

// Whether the cells that have been numbered are grouped as their roots are.
spec fn Groups.follow(self, roots: [Size], is_member: [Bool]) -> Bool {
  @of_cell.size <= min(roots.size, is_member.size) and every a, group in @of_cell {
    (group is not none) == is_member[a]
      and if group is some(index) {
        index < @count and every b, other in @of_cell { (other == group) == (roots[a] == roots[b]) }
      }
  }
}

spec fn Groups.are_patches_of(self, land: Terrain, is_member: [Bool]) -> Bool {
  @of_cell.size == is_member.size and every a, group in @of_cell {
    (if group is some(index) { is_member[a] and index < @count } else { not is_member[a] })
      and every b, other in @of_cell {
        are_connected(land, is_member, a, b) == (group is not none and group == other)
      }
  }
}

// How many of the cells before `end` are in this group and counted.
spec fn Groups.counted_in(self, group: Size?, is_counted: [Bool], end: Int) -> Int {
  require 0 <= end <= min(@of_cell.size, is_counted.size)

  range_list(0, end)
    .count(cell => is_counted[cell] and group is not none and @of_cell[cell] == group)
}

proof fn tally_is_of_patch(
  groups: Groups,
  land: Terrain,
  is_member: [Bool],
  is_marked: [Bool],
  cell: Int,
) {
  require groups.are_patches_of(land, is_member),
    is_marked.size == is_member.size,
    0 <= cell < is_member.size
  claim groups.counted_in(groups.of_cell[cell], is_marked, is_marked.size)
    == marked_in_patch(land, is_member, is_marked, cell)
}

spec fn is_within(few: [Bool], more: [Bool]) -> Bool {
  few.size == more.size and every cell in 0..few.size { more[cell] or not few[cell] }
}

proof fn counts_grow(
  land: Terrain,
  members: [Bool],
  marks: [Bool],
  more_members: [Bool],
  more_marks: [Bool],
  cell: Int,
) {
  require is_within(members, more_members), is_within(marks, more_marks)
  claim marked_in_patch(land, members, marks, cell)
    <= marked_in_patch(land, more_members, more_marks, cell)

  prove every other in 0..marks.size {
    if are_connected(land, members, cell, other) { are_connected(land, more_members, cell, other) }
  }
}
