import ./forecast

// `marks` has the summary's mark for each of the hours.
fn outlook_of(marks: Str, hours: [Int], steps: Str = "") -> Outlook {
  sections = hours.map(hour => "hour {hour}").join("\n")
  verdicts = marks.words().map(mark => match mark {
    "WARN" => Verdict.qualifies
    "-" => :clear
    else => :unknown
  })

  outlook(verdicts, forecast.parse("cell 1 km\n{steps}\nmap\n.\n{sections}").calendar)
}

fn warned(ends: [(Size, Size)]) -> Outlook {
  :warned(ends.map(((first, last)) => Run { first, last }))
}

const uneven = "step 1 hour\nstep 3 hours after 2"

test "a period is as long as it can be made" {
  expect outlook_of("WARN", [7]) == warned([(0, 0)])
  expect outlook_of("- WARN WARN WARN -", [0, 1, 2, 3, 4]) == warned([(1, 3)])
  expect outlook_of("WARN WARN - WARN", [0, 1, 2, 3]) == warned([(0, 1), (3, 3)])
}

test "a period goes on through a change of step, and through any spacing if there's no step" {
  expect outlook_of("WARN WARN WARN WARN", [1, 2, 5, 8], each(uneven, "")) == warned([(0, 3)])
  expect outlook_of("WARN WARN WARN", [0, 1, 1 << 56]) == warned([(0, 2)])
}

test "a period ends at an unknown hour, and at a due hour that's left out" {
  expect outlook_of("WARN ? WARN", [0, 1, 2], uneven) == warned([(0, 0), (2, 2)])
  expect outlook_of("WARN WARN", [0, 2], uneven) == warned([(0, 0), (1, 1)])
  expect outlook_of("WARN WARN WARN", [1, 2, 8], uneven) == warned([(0, 1), (2, 2)])
}

test "a district is only all clear if it's known to be, from the first hour to the last" {
  expect outlook_of("- - -", [2, 5, 8], each(uneven, "")) is :clear
  expect outlook_of(each("? - -", "- ? -", "- - ?", "? ? ?"), [2, 5, 8], uneven) is :unknown
  expect outlook_of("- -", [2, 8], uneven) is :unknown
  expect outlook_of("- -", [2, 8]) is :clear
}
