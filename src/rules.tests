// Tries the rules in NOTES.md on generated forecasts, from the text of the files onward.
import random
import ./districts { Coverage, Verdict }
import ./draft
import ./evaluation { Kept, Layers, Overflows }
import ./explain
import ./forecast { Forecast }
import ./formulas { Formulas, Warning }
import ./maps
import ./parser
import ./terrain { Place }

type Side = Int where 1 <= it <= 8
type Rarity = Int where 0 <= it <= 40  // as a percentage
type Radius = Int where 0 <= it <= 9   // in kilometers, with cells of 2 km
type Area = Int where 1 <= it <= 9     // in cells

data Scene {
  height: Side,
  width: Side,
  sea: Rarity,
  missing: Rarity,
  radius: Radius,
  area: Area,
  seed: u64,
}

data Square { is_sea: Bool, is_in_district: Bool, value: Int? }

type Squares = List<List<Square>>

fn Scene.squares(self) -> Squares {
  var rng = random.new(@seed)
  var squares = List.filled_by(@height, _ => List.filled_by(@width, _ => Square {
    is_sea: rng.below(100) < @sea,
    is_in_district: rng.below(3) > 0,
    value: if rng.below(100) < @missing { none } else { rng.below(13) - 6 },
  }))

  // A district has to have a cell.
  squares[0][0].is_sea = false
  squares[0][0].is_in_district = true
  squares
}

fn Scene.source(self) -> Text {
  """
    wet = r > 0
    blobs = patches(wet)
    near = spread(wet, {@radius} km)
    big = large(blobs, {@area} cells)
    heavy = containing(blobs, r > 4)
    size = area(blobs)
    mixed = spread(big and not heavy, {@radius} km) or not near
    mean = smooth(r, {@radius} km)
    low = lowest(r, {@radius} km)
    high = highest(r, {@radius} km)
    twice = smooth(mean / 7, 3 km) - district_mean(mean) + district_percent(big)
    peak = district_highest(r) - district_lowest(if wet then r else -abs(r))
    """
}

const masks: List<Text> = ["wet", "near", "big", "heavy", "mixed"]
const numbers: List<Text> = ["size", "mean", "low", "high", "twice", "peak"]

fn rows_text(squares: Squares, word: fn(Square) -> Text) -> Text {
  squares.map(row => row.map(square => word(square)).join(" ")).join("\n")
}

type Outcome { supplied: Forecast, compiled: Formulas, layers: Layers }

fn Scene.run(self, squares: Squares) -> Outcome {
  map = rows_text(squares, s => if s.is_sea { "~" } else if s.is_in_district { "A" } else { "." })
  grid = rows_text(squares, square => square.value.map(value => "{value}") else "?")
  supplied = forecast.parse("cell 2 km\ndistrict A Ash\nmap\n{map}\nhour 0\ngrid r\n{grid}")
  compiled = parser.parse(@source(), supplied)
  layers =
    evaluation.evaluate(compiled, supplied, supplied.hours[0], compiled.names.values(), Kept {})
  Outcome { supplied, compiled, layers }
}

// What a map with every decimal place shows.
fn Outcome.at(self, name: Str, place: (Int, Int)) -> Text {
  cell = @supplied.terrain.cell_at(Place { row: place.0, column: place.1 }) else return "~"
  maps.symbol(@layers.get(@compiled.names[name]), cell, 9)
}

fn places_where(squares: Squares, is_wanted: fn(Square) -> Bool) -> List<(Int, Int)> {
  var places = List<(Int, Int)>()
  for row, line in squares {
    for column, square in line {
      if is_wanted(square) { places.push((row, column)) }
    }
  }

  places
}

// The squares with `filler` in each missing cell, or with random values if that's none.
fn Scene.filled(self, filler: Int?) -> Squares {
  var rng = random.new(~@seed), squares = @squares()
  for edit row in squares {
    for edit square in row {
      square.value = square.value else filler else rng.below(13) - 6
    }
  }

  squares
}

test "filling in the missing cells never changes a mask or an area that was known" (scene: Scene) {
  squares = scene.squares()
  (before, after) = (scene.run(squares), scene.run(scene.filled(each(some(-1), some(6), none))))
  for place in places_where(squares, _ => true) {
    for name in masks + ["size"] {
      expect before.at(name, place) == "?" or before.at(name, place) == after.at(name, place)
    }
  }
}

fn Outcome.verdict(self, name: Str, coverage: Coverage) -> Verdict {
  warning = Warning { title: "Hazard", name, mask: @compiled.names[name], coverage }
  district = @supplied.terrain.districts[0]
  draft.judge(@compiled, warning, @layers.mask(warning.mask), district).verdict
}

const coverages: List<Coverage> = [:percent(5), :percent(25), :percent(50), :cells(1), :cells(4)]

test "filling in the missing cells never warns a district that was clear" (scene: Scene) {
  before = scene.run(scene.squares())
  after = scene.run(scene.filled(each(some(-1), some(6), none)))
  for name in masks {
    for coverage in coverages {
      expect before.verdict(name, coverage) is not :clear or after.verdict(name, coverage) is :clear
    }
  }
}

type Turn = transpose | mirror | flip

fn Turn.move(self, place: (Int, Int), scene: Scene) -> (Int, Int) {
  match self {
    :transpose => (place.1, place.0)
    :mirror => (place.0, scene.width - 1 - place.1)
    :flip => (scene.height - 1 - place.0, place.1)
  }
}

test "turning the forecast turns the answers" (scene: Scene, turn: Turn) {
  squares = scene.squares()
  (height, width) = if turn is :transpose {
    (scene.width, scene.height)
  } else {
    (scene.height, scene.width)
  }

  turned = List.filled_by(height, row => List.filled_by(width, column => {
    from = turn.move((row, column), scene)
    squares[from.0][from.1]
  }))

  (before, after) = (scene.run(squares), scene.run(turned))
  for place in places_where(squares, _ => true) {
    for name in masks + numbers {
      expect before.at(name, place) == after.at(name, turn.move(place, scene))
    }
  }
}

test "an explanation has the map's value" (scene: Scene, chosen: u8) {
  outcome = scene.run(scene.squares())
  land = outcome.supplied.terrain
  place = land.places[Int(chosen) % land.cell_count()]
  var overflows = Overflows.new()
  for name in masks + numbers {
    id = outcome.compiled.names[name]
    text = explain.write(
      outcome.compiled,
      outcome.supplied,
      [outcome.supplied.hours[0]],
      id,
      place,
      edit overflows,
    )
    expected = match outcome.at(name, (place.row, place.column)) {
      "#" => "yes"
      "." => "no"
      "?" => if masks.has(name) { "unknown" } else { "missing" }
      digits => digits.without_trailing_zeros()
    }

    expect text.lines()[1].ends_with("  ->  {expected}")
  }
}
