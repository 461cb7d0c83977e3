// The periods in which each district is warned.
import unicode
import ./calendar { Calendar }
import ./districts { Verdict }
import ./terrain { District }

// A period of warning, by the positions of its first and last hours among the file's hours.
data Run { first: Size, last: Size }

// What a district's verdicts come to over the whole forecast.
type Outlook = warned(List<Run>) | unknown | clear

// An hour that's left out is missing in every cell, so a period can't go on through it.
fn find_runs(verdicts: [Verdict], times: Calendar) -> List<Run> {
  require verdicts.size == times.periods.size

  var runs = List<Run>()
  for at, verdict in verdicts {
    if verdict is not :qualifies { continue }
    if edit runs.last() is some(run) and run.last + 1 == at and not times.has_gap_before(at) {
      run.last = at
    } else {
      runs.push(Run { first: at, last: at })
    }
  }

  runs
}

// `verdicts` has one for each of the file's hours. Having no period isn't enough to be all clear,
// since a district that's unknown is never cleared.
fn outlook(verdicts: [Verdict], times: Calendar) -> Outlook {
  runs = find_runs(verdicts, times)
  if not runs.is_empty() { return :warned(runs) }
  for at, verdict in verdicts {
    if verdict is :unknown or times.has_gap_before(at) { return :unknown }
  }

  :clear
}

fn Run.text(self, times: Calendar) -> Text {
  (first, last) = (times.periods[@first].hour, times.periods[@last].hour)
  if first == last { "hour {first}" } else { "hours {first} to {last}" }
}

fn codes_line(label: Str, codes: [Text]) -> Text {
  if codes.is_empty() { "" } else { "{label}: {codes.join(", ")}\n" }
}

// One warning's list, without its heading. `verdicts` has a row for each district.
pub fn list(declared: [District], verdicts: [List<Verdict>], times: Calendar) -> Text {
  var warned = List<List<Text>>(), unknown = List<Text>(), clear = List<Text>()
  for index, district in declared {
    match outlook(verdicts[index], times) {
      :warned(runs) => {
        warned.push([district.code, district.name, runs.map(run => run.text(times)).join(", ")])
      }
      :unknown => unknown.push(district.code)
      :clear => clear.push(district.code)
    }
  }

  unicode.format_table(warned, []) + codes_line("Unknown", unknown) + codes_line("All clear", clear)
}
