import random
import ./terrain { Place }

const head = "cell 2 km\nmissing -9999\ndistrict N North  Vale\nmap\nN ~ .\nN N ~\n"

test "a forecast is read, without its values at sea" {
  forecast = parse(
    head + """
      grid height  # fixed
      1 ~ 2
      3 4 99

      hour 6
      grid rain
      ? 5 -9999.0
      0 0.5 NaN
      hour 0
      """
  )
  land = forecast.terrain
  expect land.cell_km == 2 and land.width == 3 and land.height() == 2
  expect land.districts == [District { code: "N", name: "North Vale", cells: [0, 2, 3] }]
  expect land.cell_at(Place { row: 0, column: 2 }) == 1
  expect land.cell_at(Place { row: each(-1, 0, 2), column: each(-1, 1, 3) }) is none
  expect forecast.fixed["height"] == [1, 2, 3, 4]
  expect forecast.hours.map(hour => hour.number) == [0, 6]
  expect forecast.hours[1].grids["rain"] == [none, none, 0, 0.5]
}

pub fn read_row(marker: Str, row: Str) -> Grid {
  parse("cell 1 km\nmissing {marker}\nmap\n. . .\ngrid a\n{row}\nhour 0").fixed["a"]
}

// A number with any printable characters after it, which make it something other than a number.
fn odd_word(edit rng: random.Rng) -> Text {
  var word = Text(["-1.", "7", "0.5"][rng.below(3)])
  for _ in 0..1 + rng.below(3) { word.push_char(Char(u8(33 + rng.below(94)))) }
  word + ["", "#", "#IND"][rng.below(3)] + "x"
}

test "a word is read whole, whatever is in it, and a comment is ignored" (seed: u64) {
  var rng = random.new(seed)
  word = odd_word(edit rng)
  comment = ["", " #", "\t#{word} 1", " ## # 1", "\r#1", "\u{c}# 1"][rng.below(6)]
  for column in 0..3 {
    var words: List<Text> = ["-1", "7", "0.5"], values: Grid = [-1, 7, 0.5]
    words[column] = word
    values[column] = none
    row = words.join(" ") + comment
    expect read_row(word + comment, "#{word}\n{row}") == values
    expect read_row("NaN", row) fails Mistake {
      line: 6,
      message: "'{word}' isn't a number between -9e9 and 9e9, or '?' for a missing one",
    }
  }
}

// Two grids of 2 by 2 cells, which both have the word at one place and 1 at the others.
fn grids_with(word: Str, at: Size, header: Str, map: Str) -> List<Grid> {
  words = List.filled_by(4, place => if place == at { word } else { "1" })
  rows = words.chunks(2).map(row => row.join(" ")).join("\n")
  forecast = parse("cell 1 km\n{header}\nmap\n{map}\ngrid a\n{rows}\nhour 0\ngrid b\n{rows}")
  [forecast.fixed["a"], forecast.hours[0].grids["b"]]
}

test "a marker is missing in every column, or is refused where it's declared" {
  word = each(Keyword.all.map(keyword => Text(keyword.name)) + ["NaN", "km", "~", ".", "A", "-9"])
  at = each(0..4)
  if word is "hour" | "grid" {
    expect grids_with(word, at, "missing {word}", ". .\n. .") fails Mistake { line: 2, .. }
    return
  }

  var values: Grid = [1, 1, 1, 1]
  values[at] = none
  expect grids_with(word, at, "missing {word}", ". .\n. .") == [values, values]

  // At sea, it needs no declaring.
  map = ["~ .\n. .", ". ~\n. .", ". .\n~ .", ". .\n. ~"][at]
  expect grids_with(word, at, "", map) == [[1, 1, 1], [1, 1, 1]]
}

test "a byte-order mark and Windows line ends are accepted" {
  expect parse("\u{feff}cell 1 km\r\nmap\r\n.\r\nhour 0\r\n").terrain.cell_count() == 1
}

fn refusal(text: Str) -> Text {
  _ = parse(text) catch e { return "{e.line}: {e.message}" }
  "accepted"
}

test "mistakes in the header and the map" {
  expect refusal("") == "1: the forecast has no map"
  expect refusal("size 3")
    == "1: expected cell, missing, district, step, map, grid or hour, but found 'size'"
  expect refusal("map\n.") == "1: a line such as 'cell 2.5 km' has to come first"
  expect refusal("cell 0 km\nmap") == "1: expected a size above zero, as in 'cell 2.5 km'"
  expect refusal("cell 1 km\n" + head) == "2: the cell size is given twice"
  expect refusal("missing\n" + head) == "1: expected a marker, as in 'missing -9999'"
  expect refusal("district S\n" + head)
    == "1: expected a code and a name, as in 'district N North Vale'"
  expect refusal("district N Other\n" + head) == "4: district N is given twice"
  expect refusal("district S South\n" + head) == "5: district S isn't on the map"
  expect refusal("district {each("~", "N\u{1b}")} Odd\n" + head)
    == "1: a code is plain ASCII, and starts with a capital letter or a digit"
  expect refusal("hour 0\n" + head) == "1: the map has to come before any grid or hour"
  expect refusal("cell 1 km\nmap") == "2: expected 'map' alone, and then its rows"
  expect refusal(head + "N") == "7: this row has 1 cell, but the map has 3"
  expect refusal(head + "N N X") == "7: 'X' isn't '~', '.' or a district's code"
}

test "mistakes in the grids and the hours" {
  grid = "grid a\n1 1 1\n1 1 1\n"
  expect refusal(head) == "4: the forecast has no hours"
  expect refusal(head + "missing 0") == "7: only grids and hours can come after the map"
  expect refusal(head + "hour -1") == "7: expected a whole number of hours, as in 'hour 6'"
  expect refusal(head + "hour 1\nhour 01") == "8: hour 1 is given twice"
  expect refusal(head + "grid") == "7: expected a name, as in 'grid rain'"
  expect refusal(head + "grid 2m")
    == "7: a name has letters, digits and '_', and doesn't start with a digit"
  expect refusal(head + "grid a\n1 1 1") == "7: the grid has fewer rows than the map"
  expect refusal(head + grid + "1 1 1") == "10: the grid has more rows than the map"
  expect refusal(head + grid + "hour 0\n" + grid) == "11: grid a is given twice"
  expect refusal(head + "hour 0\n" + grid + grid) == "11: grid a is given twice"
  expect refusal(head + "grid a\n~ 1 1")
    == "8: '~' isn't a number between -9e9 and 9e9, or '?' for a missing one"
}

test "a reserved marker or a stray line is blamed before any other mistake, whichever is first" {
  reserved = "'hour' can't be a marker, since no row can begin with it"
  stray = "expected cell, missing, district, step, map, grid or hour, but found 'size'"
  expect refusal("cell 0 km\nmissing hour\nsize 3") == "2: {reserved}"
  expect refusal("cell 0 km\nsize 3\nmissing hour") == "2: {stray}"
  expect refusal(head + "missing hour") == "7: {reserved}"
}

test "a step's length is a whole number of hours from 1" {
  length = each("", "3", "0 hours", "-3 hours", "1.5 hours", "3 days", "hours")
  expect refusal("step {length}\n{head}")
    == "1: expected a whole number of hours from 1, as in 'step 3 hours'"
}

test "every step line but the first has an 'after'" {
  expect refusal("step 3 hours after 6\n{head}")
    == "1: the first step line has just a length, with no 'after'"
  rest = each("", "after", "after -3", "after 1.5", "from 6", "after 6 hours")
  expect refusal("step 1 hour\nstep 3 hours {rest}\n{head}")
    == "2: expected the hour that this step follows, as in 'step 3 hours after 36'"
}

const two_paces = "step 2 hours\nstep 3 hour after 4\n"

test "an 'after' is a due hour, above 0 and above the previous one" {
  message = "a step's 'after' has to be a due hour, above 0 and above the previous one"
  expect refusal("step 2 hours\nstep 1 hour after {each(0, 3)}\n{head}") == "2: {message}"
  expect refusal("{two_paces}step 1 hour after {each(2, 4, 6)}\n{head}") == "3: {message}"
  expect refusal("{two_paces}step 1 hours after 7\n{head}hour 8") == "accepted"
}

test "an hour has to be due" {
  expect refusal("{two_paces}{head}hour 10\nhour 0\nhour 4") == "accepted"
  hour = each(1, 3, 6, 9)
  expect refusal("{two_paces}{head}hour {hour}") == "9: hour {hour} isn't due, by the step lines"
}

test "a step line belongs in the header, and the word is still free below it" {
  expect refusal(head + "step 1 hour") == "7: only grids and hours can come after the map"
  expect refusal(head + "grid step\n1 1 1\n1 1 1\nstep 1 hour")
    == "10: only grids and hours can come after the map"
  expect read_row("step", "step 1 2") == [none, 1, 2]
}
