import random
import ./plain_geometry
import ./terrain { Ground }

fn terrain_of(rows: [Text]) -> Terrain {
  ground =
    rows.map(row => row.bytes.map(c => if c == '~' { Ground.sea } else { Ground.land(none) }))
  Terrain.new(1, ground, [])
}

// The picture has '@' at the center, '#' at its neighbors, '.' on other land and '~' at sea.
fn expect_neighborhood(squared: Size, picture: Str) {
  land = terrain_of(picture.lines().map(line => Text(line)))
  marks = picture.bytes.filter(c => c is '@' | '#' | '.')
  center = marks.find('@') else panic("the picture has a center")
  found = cells_around(land, Reach { squared }, center)
  expect found == List.filled_by(marks.size, cell => cell).filter(cell => marks[cell] != '.')
}

test "inland, a neighborhood is a disc that includes its rim" {
  expect_neighborhood(4, "..#..\n.###.\n##@##\n.###.\n..#..")
  expect_neighborhood(0, "...\n.@.\n...")
  expect_neighborhood(100, "@##\n###")
}

test "it stops at a strait, even a diagonal one, and a lake casts a shadow" {
  expect_neighborhood(100, "##~..\n#@~..\n##~..")
  expect_neighborhood(100, "##.~\n#@~.\n.~..")  // Three of the diagonals touch the sea.
  expect_neighborhood(100, "######.\n###....\n@#~....\n###....\n######.")
}

type Side = Int where 1 <= it <= 11
type SeaPercent = Int where 0 <= it <= 50

test "the sweep finds the same cells as tracing each line" (
  height: Side,
  width: Side,
  sea_percent: SeaPercent,
  squared: u8,
  seed: u64,
) {
  var rng = random.new(seed), sea = List<(Int, Int)>(), rows = List<Text>.filled(height, "")
  for row in 0..height {
    for column in 0..width {
      is_sea = rng.below(100) < sea_percent
      if is_sea { sea.push((row, column)) }
      rows[row].add(if is_sea { "~" } else { "." })
    }
  }

  land = terrain_of(rows)
  for cell, from in land.places {
    var traced = List<Size>()
    for other, to in land.places {
      if plain_geometry.are_neighbors((from.row, from.column), (to.row, to.column), squared, sea) {
        traced.push(other)
      }
    }

    expect cells_around(land, Reach { squared }, cell) == traced
  }
}
