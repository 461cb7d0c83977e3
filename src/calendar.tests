import ./forecast

// Hour 7 is due, but the file lacks it.
const uneven = """
  cell 1 km
  step 2 hours
  step 3 hours after 4
  map
  .
  hour 13
  hour 0
  hour 2
  hour 4
  hour 10
  """

// Lists the hours taken, with a split one in parentheses, and then '?' if any time is lacking.
fn selected(window: Window, hour: Size, text: Str = uneven) -> Text {
  selection = forecast.parse(text).calendar.select(window, hour)
  var words = selection.taken.map(one => if one.is_split { "({one.hour})" } else { "{one.hour}" })
  if selection.lacks_time { words.push("?") }
  words.join(" ")
}

test "a window takes each step that overlaps it by more than an instant" {
  expect selected(:last(2), 4) == "4"
  expect selected(:last(3), 4) == "(2) 4"
  expect selected(:last(1), 13) == "(13)"
  expect selected(:next(4), 0) == "2 4"
  expect selected(:next(1), 10) == "(13)"
}

test "hour 0 ends a step of the first length" {
  expect selected(:last(1), 0) == "(0)"
  expect selected(:last(2), 0) == "0"
  expect selected(:last(3), 0) == "0 ?"
}

test "time before, after or between the file's steps is lacking" {
  expect selected(:last(6), 13) == "10 13"
  expect selected(:last(7), 13) == "10 13 ?"
  expect selected(:last(11), 13) == "4 10 13 ?"
  expect selected(:next(3), each(4, 13)) == "?"
  expect selected(:next(4), 4) == "(10) ?"
  expect selected(:next(endless), 10) == "13 ?"
}

test "an earlier hour has to be in the file exactly" {
  expect selected(:earlier(6), 10) == "4"
  expect selected(:earlier(each(1, 3, 7, 11, endless)), 10) == "?"
  expect selected(:earlier(5), 6, "cell 1 km\nmap\n.\nhour 1\nhour 6") == "1"
}

test "an endless window reaches past the longest forecast" {
  most = 1 << 56
  longest = "cell 1 km\nstep {most} hours\nmap\n.\nhour 0\nhour {most}"
  expect selected(:last(2 * most), most, longest) == "0 {most}"
  expect selected(:last(endless), most, longest) == "0 {most} ?"
}
