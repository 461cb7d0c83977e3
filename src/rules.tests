// Tries rules from NOTES.md that relate two answers of the program's, such as those for a forecast
// and for its mirror image. What an answer should be is in plain_model.tests.
import random
import ./districts { Coverage, Verdict }
import ./draft
import ./evaluation { Layers, Overflows }
import ./explain
import ./forecast { Forecast }
import ./formulas { Formulas, Warning }
import ./maps
import ./parser
import ./samples { Recipe, Sample, Words, decimal_text }
import ./terrain { Place }
import ./timeline { Timeline }

// Neighborhoods and patches in several steps. A sample's own formulas are seldom this rich in them.
data Chain { half_cells: HalfCells, area: Area }

type HalfCells = Int where 0 <= it <= 9
type Area = Int where 1 <= it <= 9  // in cells

fn Chain.source(self) -> Text {
  distance = "{decimal_text(5 * @half_cells, 1)} cells"
  """
    wet = usual > 0
    blobs = patches(wet)
    near = spread(wet, {distance})
    big = large(blobs, {@area} cells)
    heavy = containing(blobs, usual > 2)
    size = area(blobs)
    mixed = spread(big and not heavy, {distance}) or not near
    mean = smooth(usual, {distance})
    low = lowest(usual, {distance})
    high = highest(usual, {distance})
    twice = smooth(mean / 7, 1.5 cells) - district_mean(mean) + district_percent(big)
    peak = district_highest(usual) - district_lowest(if wet then usual else -abs(usual))
    """
}

const masks: List<Text> = ["wet", "near", "big", "heavy", "mixed"]
const numbers: List<Text> = ["size", "mean", "low", "high", "twice", "peak"]

type Outcome { supplied: Forecast, compiled: Formulas, by_hour: List<Layers> }

fn run(source: Str, forecast_text: Str) -> Outcome {
  supplied = forecast.parse(forecast_text)
  compiled = parser.parse(source, supplied)
  wanted = compiled.names.values()
  var timeline = Timeline.new(compiled, supplied, wanted), overflows = Overflows.new()
  by_hour = supplied.hours.map(hour => timeline.layers_at(hour, wanted, edit overflows))
  Outcome { supplied, compiled, by_hour }
}

// What a map with every decimal place shows.
fn Outcome.map(self, name: Str, hour_index: Size) -> Words {
  (land, layer) = (@supplied.terrain, @by_hour[hour_index].get(@compiled.names[name]))
  List.filled_by(land.height(), row => List.filled_by(land.width, column => {
    cell = land.cell_at(Place { row, column }) else return Text("~")
    maps.symbol(layer, cell, 9)
  }))
}

// The verdict of each district, in each hour.
fn Outcome.verdicts(self, name: Str, coverage: Coverage) -> List<Verdict> {
  warning = Warning { title: "Hazard", name, mask: @compiled.names[name], coverage }
  @by_hour.flat_map(layers => @supplied.terrain.districts.map(district => {
    draft.judge(@compiled, warning, layers.mask(warning.mask), district).verdict
  }))
}

type Filling = dry | heavy | random

// The forecast, with a value in place of each marker.
fn filled_in(sample: Sample, filling: Filling, seed: u64) -> Text {
  var rng = random.new(~seed)
  sample.changed_forecast(rows => rows.map(row => row.map(word => {
    if not samples.markers.has(word) { return word }
    match filling {
      :dry => Text("-0.5")
      :heavy => "3"
      :random => decimal_text(5 * (rng.below(13) - 6), 1)
    }
  })))
}

test "filling in the missing cells never changes a mask or an area that was known" (
  recipe: Recipe,
  chain: Chain,
) {
  sample = recipe.sample()
  before = run(chain.source(), sample.forecast())
  for filling in Filling.all {
    after = run(chain.source(), filled_in(sample, filling, recipe.seed))
    for index in sample.all_hours() {
      expect not after.map("wet", index).any(row => row.has("?"))
      for name in masks + ["size"] {
        filled = after.map(name, index)
        for row, symbols in before.map(name, index) {
          for column, symbol in symbols { expect symbol == "?" or symbol == filled[row][column] }
        }
      }
    }
  }
}

const coverages: List<Coverage> = [:percent(5), :percent(25), :percent(50), :cells(1), :cells(4)]

test "filling in the missing cells never warns a district that was clear" (
  recipe: Recipe,
  chain: Chain,
) {
  sample = recipe.sample()
  before = run(chain.source(), sample.forecast())
  for filling in Filling.all {
    after = run(chain.source(), filled_in(sample, filling, recipe.seed))
    for name in masks {
      for coverage in coverages {
        filled = after.verdicts(name, coverage)
        for at, verdict in before.verdicts(name, coverage) {
          expect verdict is not :clear or filled[at] is :clear
        }
      }
    }
  }
}

type Turn = transpose | mirror | flip

fn Turn.apply(self, rows: Words) -> Words {
  match self {
    :transpose => List.filled_by(rows[0].size, column => rows.map(row => row[column]))
    :mirror => rows.map(row => row.reversed())
    :flip => rows.reversed()
  }
}

// Patches are numbered in reading order, so their numbers don't turn.
test "turning the forecast turns the answers" (recipe: Recipe, chain: Chain, turn: Turn) {
  sample = recipe.sample()
  source = sample.source + chain.source()
  before = run(source, sample.forecast())
  after = run(source, sample.changed_forecast(rows => turn.apply(rows)))
  drawn = sample.formulas.filter(formula => formula.kind is not :patches)
  for name in masks + numbers + drawn.map(formula => formula.name) {
    for index in sample.all_hours() {
      expect after.map(name, index) == turn.apply(before.map(name, index))
    }
  }
}

test "an explanation has the map's value" (recipe: Recipe, chain: Chain, chosen: u8) {
  outcome = run(chain.source(), recipe.sample().forecast())
  (compiled, supplied) = (outcome.compiled, outcome.supplied)
  if supplied.terrain.cell_count() == 0 { return }
  place = supplied.terrain.places[Int(chosen) % supplied.terrain.cell_count()]
  var overflows = Overflows.new()
  for name in masks + numbers {
    id = compiled.names[name]
    text = explain.write(compiled, supplied, [supplied.hours[0]], id, place, edit overflows)
    expected = match outcome.map(name, 0)[place.row][place.column] {
      "#" => "yes"
      "." => "no"
      "?" => if masks.has(name) { "unknown" } else { "missing" }
      digits => digits.without_trailing_zeros()
    }

    expect text.lines()[1].ends_with("  ->  {expected}")
  }
}
