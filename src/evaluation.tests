import ./maps
import ./parser
import ./samples { Recipe }
import ./timeline { Timeline }

const strip = """
  cell 1 km
  map
  . . ~ . .
  grid height
  10 20 ~ 30 ?
  hour 0
  grid t
  -1 0 5 ? 2
  hour 3
  grid t
  4 4 4 4 4
  grid rain
  1 2 3 4 5
  """

// Evaluates the formula named x, and lists its land cells.
fn values(source: Str, text: Str = strip, hour_index: Size = 0) -> Text {
  supplied = forecast.parse(text)
  compiled = parser.parse(source, supplied)
  id = compiled.names["x"]
  match evaluate(compiled, supplied, supplied.hours[hour_index], [id], Kept {}).get(id) {
    :numbers(grid) => grid.map(value => value.map(number.text) else "?").join(" ")
    :mask(mask) => mask.map(value => value.symbol).join("")
    :patches(found) =>
      List.filled_by(found.mask.size, cell => maps.symbol(:patches(found), cell, 0)).join("")
  }
}

test "cell operations keep missing cells missing" {
  expect values("x = t * 2 + height") == "8 20 ? ?"
  expect values("x = t * 0") == "0 0 ? 0"
  expect values("x = 1 / t") == "-1 ? ? 0.5"
  expect values("x = -t") == "1 0 ? -2"
  expect values("x = abs(t)") == "1 0 ? 2"
  expect values("x = max(t, 0) - min(t, 0)") == "1 0 ? 2"
  expect values("x = if missing(t) then height else t") == "-1 0 30 2"
}

test "conditions" {
  expect values("x = t < 0") == "#.?."
  expect values("x = not t < 0") == ".#?#"
  expect values("cold = t <= 0\nx = cold and height > 15") == ".#?."
  expect values("x = t < 0 or height > 25") == "#.#?"
  expect values("x = missing(t < 0)") == "..#."
}

test "an hour has its own grids and the fixed ones, and any other is missing" {
  expect values("x = t + height", hour_index: 1) == "14 24 34 ?"
  expect values("x = rain", hour_index: 1) == "1 2 4 5"
  expect values("x = rain") == "? ? ? ?"
}

// What's reported when the formula named x is evaluated for every hour.
fn messages(source: Str, text: Str = strip) -> List<Text> {
  supplied = forecast.parse(text)
  compiled = parser.parse(source, supplied)
  var overflows = Overflows.new()
  for hour in supplied.hours {
    overflows.add(evaluate(compiled, supplied, hour, [compiled.names["x"]], Kept {}).overflows)
  }

  overflows.messages()
}

test "a result that's too large is missing, and is reported once if it's needed" {
  source = "x = 1 + height * 500000000"
  expect values(source) == "5000000001 ? ? ?"
  expect messages(source) == ["hour 0, row 1, column 2: height * 500000000 is too large"]

  unused = "unused = height * 500000000\nx = t"
  expect values(unused) == "-1 0 ? 2" and messages(unused).is_empty()
}

test "the side of an `if` that isn't chosen can still be too large, and so can an area" {
  guarded = "x = if height > 0 then 1 else height * 500000000"
  expect values(guarded) == "1 1 1 ?"
  expect messages(guarded) == ["hour 0, row 1, column 2: height * 500000000 is too large"]

  (area, vast) = ("x = area(patches(r > 0))", "cell 100000 km\nmap\n. .\nhour 0\ngrid r\n0 1")
  expect values(area, vast) == "0 ?"
  expect messages(area, vast) == ["hour 0, row 1, column 2: area(patches(r > 0)) is too large"]
}

test "each piece is reported at its own earliest hour, even if another is written the same way" {
  expect messages("y = t * 3000000000\nx = max(y + y, t * 3000000000)") == [
    "hour 0, row 1, column 5: y + y is too large",
    "hour 3, row 1, column 1: t * 3000000000 is too large",
    "hour 3, row 1, column 1: t * 3000000000 is too large",
  ]
}

test "overflows can be added in any order" {
  var overflows = Overflows.new()
  for (step, hour) in [(1, 6), (2, 3), (1, 3), (3, 0), (3, 9)] {
    overflows.add([Overflow { step, wording: "s{step}", hour, place: Place { row: 0, column: 0 } }])
  }

  expect overflows.messages() == [
    "hour 0, row 1, column 1: s3 is too large",
    "hour 3, row 1, column 1: s1 is too large",
    "hour 3, row 1, column 1: s2 is too large",
  ]
}

const shore = "cell 2.5 km\nmap\n. . . . . ~ . .\nhour 0\ngrid r\n9 0 3 ? 5 100 0 1"

test "smoothing reads the unchanged input, and leaves out missing cells and the far shore" {
  expect values("x = smooth(r, 1 cell)", shore) == "4.5 4 1.5 ? 5 0.5 0.5"
  expect values("x = smooth(r, 9000000000 km)", shore) == "4.25 4.25 4.25 ? 4.25 0.5 0.5"
  expect values("x = lowest(r, 2.5 km)", shore) == "0 0 0 ? 5 0 0"
  expect values("x = highest(-r, 2 cells)", shore) == "0 0 0 ? -3 0 0"
}

test "a mask spreads exactly its distance, and doubt spreads with it" {
  expect values("x = spread(r > 8, 4.999999999 km)", shore) == "##???.."
  expect values("x = spread(r > 8, 5km)", shore) == "###??.."
  expect values("x = spread(r == 5, 1 cell)", shore) == "..?##.."
  expect values("x = spread(r > 8, 0 km)", shore) == "#..?..."
}

// A forecast with one grid named r, which has land wherever it doesn't have '~'.
fn forecast_of(rows: Str) -> Text {
  coast =
    rows.lines().map(row => row.words().map(word => if word == "~" { "~" } else { "." }).join(" "))
  "cell 1.5 km\nmap\n{coast.join("\n")}\nhour 0\ngrid r\n{rows}"
}

test "patches join at edges and corners, but not across the sea" {
  expect values("x = patches(r > 0)", forecast_of("1 0 1 0 1\n1 1 1 0 ?")) == "1.1.2111.?"
  expect values("x = patches(r > 0)", forecast_of("1 0 1\n~ 1 ~")) == "1.11"
  expect values("x = patches(r > 0)", forecast_of("1 ~ 1\n~ 1 ~")) == "123"
}

test "a gap in the data doesn't make a patch small" {
  rain = forecast_of("1 1 ? 1 0 1 1 0 ?")
  expect values("x = area(patches(r > 0))", rain) == "? ? ? ? 0 4.5 4.5 0 ?"
  expect values("x = large(patches(r > 0), 4.5 km2)", rain) == "##??.##.."
  expect values("x = large(patches(r > 0), 4.500000001 km2)", rain) == "????....."
  expect values("x = large(patches(r > 0), 5 cells)", rain) == "........."
  expect values("x = large(patches(r > 0), 0 cells)", rain) == "##?#.##.?"
}

test "an area that lies halfway is rounded to the even digit" {
  tiny = "cell 0.00005 km\nmap\n. . . . .\nhour 0\ngrid r\n1 0 1 1 1"
  expect values("x = area(patches(r > 0)) * 1000000000", tiny) == "2 0 8 8 8"
}

test "a patch is picked by what it contains" {
  rain = forecast_of("1 9 ? 1 0 1 1 0 1 ?")
  expect values("x = containing(patches(r > 0), r > 5)", rain) == "##??....??"
  expect values("x = containing(patches(r > 0), r == 0)", rain) == "????....??"
}

test "a district is summed up from its valid cells, if it has enough" {
  two = """
    cell 1 km
    district A Ash
    district B Birch
    map
    A A A A B B .
    hour 0
    grid r
    1 2 6 ? 7 ? 9
    """
  expect values("x = district_mean(r)", two) == "3 3 3 3 ? ? ?"
  expect values("x = district_lowest(r)", two) == "1 1 1 1 ? ? ?"
  expect values("x = district_highest(r)  need 50% valid", two) == "6 6 6 6 7 7 ?"
  expect values("x = district_percent(r > 1)", two).starts_with("66.666666667 ")
  expect values("x = district_mean(r)  need 76% valid", two) == "? ? ? ? ? ? ?"
}

test "the file's share of valid cells holds for each district function" {
  half = "cell 1 km\ndistrict A Ash\nmap\nA A\nhour 0\ngrid r\n100 ?"
  call =
    each("district_mean(r)", "district_lowest(r)", "district_highest(r)", "district_percent(r > 0)")
  expect values("need 50% valid  x = {call}", half) == "100 100"
  expect values("x = {call}  need 50.000000001% valid", half) == "? ?"
}

test "the mean of the largest numbers doesn't overflow" {
  largest = each("9223372036.854775807", "-9223372036.854775808")
  text = "cell 1 km\ndistrict A Ash\nmap\nA A\nhour 0\ngrid r\n{largest} {largest}"
  expect values("x = {each("smooth(r, 1 km)", "district_mean(r)")}", text) == "{largest} {largest}"
}

test "a long chain of formulas doesn't keep a grid for every step" {
  supplied = forecast.parse(strip)
  chain = List.filled_by(100, index => "t{index + 1} = t{index} * 0.5 + 1").join("\n")
  compiled = parser.parse("t0 = t\n{chain}", supplied)
  layers = evaluate(compiled, supplied, supplied.hours[0], [compiled.names["t100"]], Kept {})
  expect layers.by_step.count(layer => layer is not none) == 1
}

fn first_hour(compiled: Formulas, supplied: Forecast, wanted: [StepId]) -> Layers {
  var timeline = Timeline.new(compiled, supplied, wanted), overflows = Overflows.new()
  timeline.layers_at(supplied.hours[0], wanted, edit overflows)
}

test "just the wanted layers are kept, and each is as if all were" (
  recipe: Recipe,
  picks: [u8; 3],
) {
  sample = recipe.sample()
  supplied = forecast.parse(sample.forecast())
  compiled = parser.parse(sample.source, supplied)
  every_step = List<StepId>.filled_by(compiled.steps.size, id => id)
  wanted = picks.map(pick => every_step[Int(pick) % every_step.size])
  all = first_hour(compiled, supplied, every_step)
  few = first_hour(compiled, supplied, wanted)
  for id, layer in few.by_step { expect (layer is not none) == wanted.has(id) }
  for id in wanted {
    expect maps.of_layer(supplied.terrain, few.get(id), 9)
      == maps.of_layer(supplied.terrain, all.get(id), 9)
  }
}
