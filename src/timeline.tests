import ./maps
import ./parser

// One cell. Hour 12 is due but absent, and hour 15 has no rain grid.
const gauge = """
  cell 1 km
  step 3 hours
  map
  .
  grid height
  7
  hour 0
  grid rain
  1
  hour 3
  grid rain
  2
  hour 6
  grid rain
  4
  hour 9
  grid rain
  8
  hour 15
  """

// `most_kept` is the greatest number of layers that were kept at once.
data Run { values: Text, messages: List<Text>, most_kept: Size }

// Works out the formula named x at these hours, or at all of them.
fn run(source: Str, printed: List<Size> = []) -> Run {
  supplied = forecast.parse(gauge)
  compiled = parser.parse(source, supplied)
  id = compiled.names["x"]
  var timeline = Timeline.new(compiled, supplied, [id]), overflows = Overflows.new()
  var values = List<Text>(), most_kept = 0
  for hour in supplied.hours {
    if not printed.is_empty() and not printed.has(hour.number) { continue }
    timeline.advance_to(hour.number)
    layers = timeline.layers_at(hour, [id], edit overflows)
    values.push(maps.symbol(layers.get(id), 0, 0))
    most_kept = max(most_kept, timeline.kept.by_hour.size + timeline.pieces.layers.size)
  }

  Run { values: values.join(" "), messages: overflows.messages(), most_kept }
}

test "each function reads the hours of its window" {
  expect run("x = total(rain, last 6 hours)").values == "? 3 6 12 ?"
  expect run("x = peak(rain, next 6 hours)").values == "4 8 ? ? ?"
  expect run("x = trough(rain, next 6 hours)").values == "2 4 ? ? ?"
  expect run("x = reaches(rain, 6, last 6 hours)").values == "? . # # ?"
  expect run("x = reaches(rain, rain, next 6 hours)").values == "# # # ? ?"
  expect run("x = ever(rain > 4, next 6 hours)").values == ". # # ? ?"
  expect run("x = always(rain > 1, last 6 hours)").values == ". . # # ?"
  expect run("x = earlier(rain, 6 hours)").values == "? ? 1 2 8"
  expect run("x = earlier(rain > 1, 6 hours)").values == "? ? . # #"
}

test "a step that's partly outside is only missing to a sum" {
  expect run("x = total(rain, last 4 hours)").values == "? ? ? ? ?"
  expect run("x = reaches(rain, 5, last 4 hours)").values == "? ? ? # ?"
  expect run("x = trough(rain, last 4 hours)").values == "? 1 2 4 ?"
}

test "time that the file lacks is missing, whatever the formula" {
  expect run("x = total({each("7", "height")}, last 6 hours)").values == "? 14 14 14 ?"
  expect run("x = ever(missing(rain), next 6 hours)").values == ". . ? # ?"
  expect run("x = earlier(height, 3 hours)").values == "? 7 7 7 ?"
}

test "a result that's too large is reported at its own hour, if a printed one reaches that" {
  source = "x = peak(rain * 5000000000, next 3 hours)"
  message = "row 1, column 1: rain * 5000000000 is too large"
  expect run(source).messages == ["hour 3, {message}"]
  expect run(source, [6]).messages == ["hour 9, {message}"]
  expect run(source, [9]).messages.is_empty()
}

test "only a window's operand is kept, and only while it's in reach" {
  expect run("y = rain * 2  x = y + y").most_kept == 0
  expect run("x = total(abs(rain * 2) + 1, last 3 hours)").most_kept == 2
}

test "windows can be nested deeply, and each layer is worked out just once" {
  chain = List.filled_by(
    200,
    n => "y{n + 1} = min(peak(y{n}, last 3 hours), trough(-y{n}, last 2 hours) + 99)",
  )
  expect run("y0 = rain\n{chain.join("\n")}\nx = y200").values == "1 2 4 8 ?"
}

test "of the fixed grids' steps, only a slow piece's answer is kept" {
  expect run("y = smooth(height * 2, 1 km) + 1  x = y * y + rain").most_kept == 1
  expect run("y = height  k = 2  x = y * k + rain * k + height").most_kept == 0
  expect run("unused = smooth(height, 1 km)  x = rain").most_kept == 0
}

test "a window over a fixed piece still lacks the time that the file lacks" {
  expect run("x = smooth(total(height * 2 + 1, last 6 hours), 1 km)").values == "? 30 30 30 ?"
}

test "a fixed piece that's too large is reported at the earliest hour that needs it" {
  big = "big = smooth(height * 5000000000, 1 km) + 1"
  message = "row 1, column 1: height * 5000000000 is too large"
  expect run("{big}  x = big + rain", [6, 9]).messages == ["hour 6, {message}"]
  expect run("{big}  x = peak(big, next 3 hours)").messages == ["hour 3, {message}"]
  expect run("{big}  x = big + earlier(big * 2, 6 hours)", [9]).messages == ["hour 3, {message}"]
  expect run("{big}  x = earlier(big, 6 hours)", [0, 3]).messages.is_empty()
}
