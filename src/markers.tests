import random
import ./forecast { Mistake, read_row }

test "a marker that isn't a number covers just its own word" {
  expect read_row("NaN", "NaN ? 0") == [none, none, 0]
  expect read_row(each("NaN", "1e20"), "nan ? 0") fails Mistake { line: 6, .. }
}

test "a marker that rounds to zero isn't confused with zero" {
  expect read_row("1e-30", "1e-30 1.0E-30 0") == [none, none, 0]
  expect read_row("0", "0.0 -0 1e-30") == [none, none, 0]
  expect read_row("-999.9", "-999.89999999999998 0 ?") == [none, 0, none]
}

test "a very small or very large marker is still known when it's written another way" {
  expect read_row("1e-30", "1.0000000031710769e-30 0 1") == [none, 0, 1]
  expect read_row("9.999e20", "9.999E+20 999900000000000000000 0") == [none, none, 0]
  expect read_row("1e-400", "1e-400 0 0.0") == [none, 0, 0]
}

test "a marker covers what single precision makes of it, up to a millionth of its size" {
  expect read_row("-999.9", "-999.900024 -999.9009 -999.8991") == [none, none, none]
  expect read_row("-999.9", "-999.901 -999.899 999.9") == [-999.901, -999.899, 999.9]
  expect read_row("9.96921e36", "9.969209968386869e36 0 2.5") == [none, 0, 2.5]
  expect read_row("1e20", "1.00000002e+20 0 2.5") == [none, 0, 2.5]
  expect read_row("1e20", "1.00001e20 0 2.5") fails Mistake { line: 6, .. }
}

type Leading = Int where 1 <= it <= 9999
type Exponent = Int where -500 <= it <= 500

test "a marker of any size covers its own value, and no real zero" (
  leading: Leading,
  exponent: Exponent,
  is_negative: Bool,
) {
  digits = "{if is_negative { "-" } else { "" }}{leading}"
  marker = "{digits}e{exponent}"
  expect read_row(marker, "{digits}.0E{exponent} {digits}00e{exponent - 2} 0") == [none, none, 0]
  expect read_row("0", "0e{exponent} -0.0 1e{-10 - exponent.abs()}") == [none, none, 0]

  // These differ from the marker only beyond the ninth place.
  if exponent < -13 {
    expect read_row(marker, "{digits}.0000001e{exponent} 0.0 ?") == [none, 0, none]
  }

  // A number that's out of range is a mistake, unless it's the marker.
  expect read_row(marker, "0 0 {leading + 1}e{max(exponent, 10)}") fails Mistake { line: 6, .. }
}

// What a cell holds when the marker is `marker` times 10^`exponent`, and the value is `value` times
// that too. This is README.md's rule, in whole numbers.
fn plain_reading(marker: i128, value: i128, exponent: Int) -> Text {
  (own, other) = (number.read("{marker}e{exponent}"), number.read("{value}e{exponent}"))
  is_close = (value - marker).abs() * 1_000_000 <= marker.abs()
  is_equal_when_rounded = own is not none and own == other and (marker == 0) == (value == 0)
  if is_close or is_equal_when_rounded { "missing" } else { other.map(number.text) else "refused" }
}

fn reading(marker: Str, value: Str) -> Text {
  row = read_row(marker, "{value} ? ?") catch _ { return "refused" }
  row[0].map(number.text) else "missing"
}

// The size is drawn from the seed, since generated numbers lean toward the ends of a range.
test "a marker covers every value within a millionth of its size, and only those" (
  drawn: Int,
  seed: u64,
) {
  var rng = random.new(seed)
  for marker_digits in [drawn, 0, 1, -9999, Int.max_value(), Int.min_value()] {
    places = rng.below(12)
    marker = i128(marker_digits) * 10.pow(places)
    edge = marker.abs() / 1_000_000
    offsets = [0, 1, edge / 2, edge - 1, edge, edge + 1, 2 * edge, marker, 2 * marker, 9 * marker]
    for power in [rng.below(40) - 30, -9, rng.below(1001) - 500] {
      for value in offsets.flat_map(offset => [marker - offset, marker + offset]) {
        (marker_text, value_text) = ("{marker_digits}e{power}", "{value}e{power - places}")
        expect (marker_text, value_text, reading(marker_text, value_text))
          == (marker_text, value_text, plain_reading(marker, value, power - places))
      }
    }
  }
}

test "a marker's exponent and its digits can be very long" {
  exponent = each(-999_999_999_999, 999_999_999_999)
  expect read_row("1e{exponent}", "1.000001e{exponent} 0 7") == [none, 0, 7]

  nines = "9".repeat(6000)
  expect read_row("0.{nines}", "1.000000{nines[..99]} 1.000001 0.999999") == [none, 1.000001, none]
}
