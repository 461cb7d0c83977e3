import random
import ./plain_model { Cell, Operation, Values, World }
import ./terrain { Ground }

// The other generated maps are far too small to be split among cores.
test "cells in every batch match the plain model" {
  var rng = random.new(1)
  var world = World { cell_meters: 1000, land: [], sea: [], need_valid: 75 }
  var ground = List<List<Ground>>()
  while world.land.size < 5 * cells_in_a_batch / 2 {
    row = ground.size
    ground.push([])
    for column in 0..100 {
      is_sea = rng.below(50) == 0
      ground[row].push(if is_sea { :sea } else { :land(none) })
      if is_sea {
        world.sea.push((row, column))
      } else {
        world.land.push(Cell { place: (row, column), district: none })
      }
    }
  }

  (land, reach) = (Terrain.new(1, ground, []), Reach { squared: 4 })
  units: Values = world.land.map(_ => if rng.below(8) == 0 { none } else { rng.below(1000) })
  numbers: Grid = units.map(value => value.map(count => Number.units(count)))
  mask: Values = units.map(value => value.map(count => Int(count < 50)))
  spread_mask =
    spread(land, numbers.map(value => truth.compare(:below, value, Number.units(50))), reach)

  statistics = [(Statistic.mean, Operation.smooth), (:lowest, :lowest), (:highest, :highest)]
  grids = statistics.map(((statistic, _)) => summarize(land, numbers, statistic, reach))
  for cell in 0..land.cell_count() {
    is_at_seam = cell % cells_in_a_batch is 0 | 1 or (cell + 1) % cells_in_a_batch == 0
    if not (is_at_seam or cell % 97 == 0 or cell == land.cell_count() - 1) { continue }
    for index, (_, operation) in statistics {
      expect grids[index][cell].map(value => value.units)
        == world.value_at(cell, operation, [units], 2000)
    }

    expect spread_mask[cell].name
      == (world.value_at(cell, :spread, [mask], 2000).map(yes => ["no", "yes"][yes]) else "unknown")
  }
}
