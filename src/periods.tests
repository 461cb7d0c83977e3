import random
import ./forecast

// The list for one district, without the padded code and name. `marks` has the summary's mark for
// each of the hours.
fn listed(marks: Str, hours: [Int], steps: Str = "") -> Text {
  sections = hours.map(hour => "hour {hour}").join("\n")
  verdicts = marks.words().map(mark => match mark {
    "WARN" => Verdict.qualifies
    "-" => :clear
    else => :unknown
  })

  times = forecast.parse("cell 1 km\n{steps}\nmap\n.\n{sections}").calendar
  printed = list([District { code: "A", name: "Vale", cells: [] }], [verdicts], times)
  printed.trim_prefix("A  Vale  ").trim_end()
}

const uneven = "step 1 hour\nstep 3 hours after 2"

test "a period is as long as it can be made" {
  expect listed("WARN", [7]) == "hour 7"
  expect listed("- WARN WARN WARN -", [0, 1, 2, 3, 4]) == "hours 1 to 3"
  expect listed("WARN WARN - WARN", [0, 1, 2, 3]) == "hours 0 to 1, hour 3"
}

test "a period goes on through a change of step, and through any spacing if there's no step" {
  expect listed("WARN WARN WARN WARN", [1, 2, 5, 8], each(uneven, "")) == "hours 1 to 8"
  expect listed("WARN WARN WARN", [0, 1, 1 << 56]) == "hours 0 to {1 << 56}"
}

test "a period ends at an unknown hour, and at a due hour that's left out" {
  expect listed("WARN ? WARN", [0, 1, 2], uneven) == "hour 0, hour 2; unknown at hour 1"
  expect listed("WARN WARN", [0, 2], uneven) == "hour 0, hour 2; unknown at hour 1"
  expect listed("WARN WARN WARN", [1, 2, 8], uneven) == "hours 1 to 2, hour 8; unknown at hour 5"
}

test "a district is only all clear if it's known to be, from the first hour to the last" {
  expect listed("- - -", [2, 5, 8], each(uneven, "")) == "All clear: A"
  expect listed("? - -", [2, 5, 8], uneven) == "Unknown at hour 2: A"
  expect listed("- ? -", [2, 5, 8], uneven) == "Unknown at hour 5: A"
  expect listed("- - ?", [2, 5, 8], uneven) == "Unknown at hour 8: A"
  expect listed("? ? ?", [2, 5, 8], uneven) == "Unknown at hours 2 to 8: A"
  expect listed("- -", [2, 8], uneven) == "Unknown at hour 5: A"
  expect listed("- -", [2, 8]) == "All clear: A"
}

test "any number of hours can be left out" {
  most = 1 << 56
  expect listed("- -", [0, most], "step 1 hour") == "Unknown at hours 1 to {most - 1}: A"
  expect listed("- ?", [0, most], "step {most} hours") == "Unknown at hour {most}: A"
}

// The due hours that a text such as "hour 0, hours 3 to 9" names.
fn hours_in(text: Str, due: [Int]) -> List<Int> {
  text.split(',').list().flat_map(run => {
    ends = run.words().filter_map(word => word.to_int())
    if ends.is_empty() { return List<Int>() }
    expect ends.all(end => due.has(end))
    due.filter(hour => ends[0] <= hour <= ends[ends.size - 1])
  })
}

// What a reader of the list is told of a district's periods, and of its unknown hours.
fn told(printed: Str, code: Str) -> (Text, Text) {
  lines = printed.lines().filter(line => line.replace(",", "").words().has(code))
  expect lines.size == 1
  if lines[0].starts_with("All clear") { return ("", "") }
  if lines[0].starts_with("Unknown") { return ("", lines[0].cut(':').0) }
  (periods, unknown) = lines[0].cut(';')
  (periods, unknown else "")
}

test "the list names just the hours at which a district is warned or unknown" (seed: u64) {
  var rng = random.new(seed), length = 1 + rng.below(4)
  var steps = "step {length} hours\n", due: List<Int> = [0]
  for _ in 0..20 {
    latest = due[due.size - 1] + length
    due.push(latest)
    if rng.below(4) > 0 { continue }
    length = 1 + rng.below(4)
    steps.add("step {length} hours after {latest}\n")
  }

  (sure, kept_percent) = (due[rng.below(due.size)], [20, 70, 100][rng.below(3)])
  hours = due.filter(hour => hour == sure or rng.below(100) < kept_percent)
  sections = hours.map(hour => "hour {hour}").join("\n")
  declared = List.filled_by(8, at => District { code: "D{at}", name: "Shire", cells: [] })
  rows = declared.map(_ => {
    usual = Verdict.all[rng.below(3)]
    hours.map(_ => if rng.below(4) > 0 { usual } else { Verdict.all[rng.below(3)] })
  })

  printed = list(declared, rows, forecast.parse("cell 1 km\n{steps}map\n.\n{sections}").calendar)
  spanned = due.filter(hour => hours[0] <= hour <= hours[hours.size - 1])
  for index, district in declared {
    having = [Verdict.qualifies, :unknown].map(verdict => {
      spanned.filter(hour => (hours.find(hour).map(at => rows[index][at]) else :unknown) == verdict)
    })

    (periods, unknown) = told(printed, district.code)
    expect [hours_in(periods, due), hours_in(unknown, due)] == having
  }
}
