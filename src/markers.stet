// The markers that stand for a missing value in the forecast, and which values each one covers.
import big
import decimal { Unbounded }
import ./number { Number }

// An end of the range that a marker covers. `rounded` is the nearest Number, however far off.
type Limit { exact: Unbounded, rounded: Number }

// The marker times this many millionths.
fn Limit.new(marker: decimal.Written, millionths: u64) -> Limit {
  digits = marker.digits()
  whole = big.Nat.parse_decimal(digits, digits.size) else panic("a number has digits")
  product = whole.mul(big.Nat.from_u64(millionths))
  word = "{if marker.is_negative { "-" } else { "" }}{product}e{marker.scale() - 6}"
  furthest = Number.units(if marker.is_negative { Int.min_value() } else { Int.max_value() })
  Limit {
    exact: Unbounded.read(word) else panic("that's a number"),
    rounded: number.read(word) else furthest,
  }
}

// A number that stands for a missing value. `rounded` is none if it's too large.
type NumberMarker { word: Text, exact: Unbounded, rounded: Number?, low: Limit, high: Limit }

// Returns none if the word isn't a number.
fn NumberMarker.read(word: Str) -> NumberMarker? {
  written = try decimal.split(word)
  (inner, outer) = (Limit.new(written, 999_999), Limit.new(written, 1_000_001))
  (low, high) = if written.is_negative { (outer, inner) } else { (inner, outer) }
  NumberMarker { word, exact: try Unbounded.read(word), rounded: number.read(word), low, high }
}

// It covers what's within a millionth of its size, and what's equal to it at nine places.
fn NumberMarker.covers(self, word: Str, rounded: Number?) -> Bool {
  // Rounding keeps numbers in order, so most values are ruled out without a look at their digits.
  if rounded is some(value) and not @low.rounded <= value <= @high.rounded { return false }
  if word == @word { return true }
  other = Unbounded.read(word) else return false

  // A marker such as 1e-30 rounds to zero, but mustn't take the real zeros with it.
  zero = Unbounded.of_int(0)
  if (@exact == zero) != (other == zero) { return false }
  if rounded is not none and rounded == @rounded { return true }
  @low.exact.compare(other) <= 0 <= @high.exact.compare(other)
}

// One that isn't a number covers just its own word.
type Marker = word(Text) | number(NumberMarker)

pub type Markers { declared: List<Marker> }

pub fn Markers.new() -> Markers { Markers { declared: [] } }

pub fn Markers.add(edit self, word: Str) {
  @declared.push(
    if NumberMarker.read(word) is some(marker) { :number(marker) } else { :word(word) }
  )
}

// `rounded` is what the word is read as, if it's a number that's in range. `?` needs no declaring.
pub fn Markers.covers(self, word: Str, rounded: Number?) -> Bool {
  if rounded is none and word == "?" { return true }
  @declared.any(marker => match marker {
    :word(own) => rounded is none and word == own
    :number(own) => own.covers(word, rounded)
  })
}
