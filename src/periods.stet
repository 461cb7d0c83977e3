// The periods in which each district is warned.
import unicode
import ./calendar { Calendar }
import ./districts { Verdict }
import ./terrain { District }

// A period of warning, by the positions of its first and last hours among the file's hours.
data Run { first: Size, last: Size }

// What a district's verdicts come to over the whole forecast.
type Outlook = warned(List<Run>) | unknown | clear

// Whether the district qualifies at this hour and at the one before it, with none left out between.
spec fn goes_on(verdicts: [Verdict], times: Calendar, at: Int) -> Bool {
  0 < at < verdicts.size
    and at < times.periods.size
    and verdicts[at - 1] is :qualifies
    and verdicts[at] is :qualifies
    and not times.has_gap_before(at)
}

// Whether the run has only hours in a row at which the district qualifies, and can't be longer.
spec fn Run.is_period(self, verdicts: [Verdict], times: Calendar) -> Bool {
  @first <= @last < verdicts.size
    and (every at in @first..@last + 1 { verdicts[at] is :qualifies })
    and (every at in @first + 1..@last + 1 { goes_on(verdicts, times, at) })
    and not goes_on(verdicts, times, @first)
    and not goes_on(verdicts, times, @last + 1)
}

// Whether these are periods in rising order, and each hour that qualifies is in exactly one.
spec fn are_all_periods(runs: [Run], verdicts: [Verdict], times: Calendar) -> Bool {
  (every run in runs { run.is_period(verdicts, times) })
    and (every later in 0..runs.size {
      every at in 0..later { runs[at].last < runs[later].first }
    })
    and every at, verdict in verdicts {
      if verdict is :qualifies {
        any run in runs { run.first <= at <= run.last }
      }
    }
}

// An hour that's left out is missing in every cell, so a period can't go on through it.
fn find_runs(verdicts: [Verdict], times: Calendar) -> List<Run> {
  require verdicts.size == times.periods.size
  claim are_all_periods(result, verdicts, times)

  var runs = List<Run>()
  for at, verdict in verdicts {
    if verdict is not :qualifies { continue }
    if edit runs.last() is some(run) and run.last + 1 == at and not times.has_gap_before(at) {
      run.last = at
    } else {
      runs.push(Run { first: at, last: at })
    }
  }

  runs
}

// `verdicts` has one for each of the file's hours. Having no period isn't enough to be all clear,
// since a district that's unknown is never cleared.
fn outlook(verdicts: [Verdict], times: Calendar) -> Outlook {
  require verdicts.size == times.periods.size
  claim (result is :warned(_)) == verdicts.has(:qualifies)
  claim if result is :warned(found) { are_all_periods(found, verdicts, times) }
  claim (result is :clear)
    == every at, verdict in verdicts { verdict is :clear and not times.has_gap_before(at) }

  // Nobody is told that it's all clear if nothing is known of some time during the forecast.
  claim if result is :clear and times.has_steps and not verdicts.is_empty() {
    every time in times.periods[0].hour + 1..times.periods[verdicts.size - 1].hour + 1 {
      any at, step in times.periods { step.has(time) and verdicts[at] is :clear }
    }
  }

  runs = find_runs(verdicts, times)
  if not runs.is_empty() { return :warned(runs) }
  for at, verdict in verdicts {
    if verdict is :unknown or times.has_gap_before(at) { return :unknown }
  }

  :clear
}

fn Run.text(self, times: Calendar) -> Text {
  (first, last) = (times.periods[@first].hour, times.periods[@last].hour)
  if first == last { "hour {first}" } else { "hours {first} to {last}" }
}

fn codes_line(label: Str, codes: [Text]) -> Text {
  if codes.is_empty() { "" } else { "{label}: {codes.join(", ")}\n" }
}

// One warning's list, without its heading. `verdicts` has a row for each district.
pub fn list(declared: [District], verdicts: [List<Verdict>], times: Calendar) -> Text {
  var warned = List<List<Text>>(), unknown = List<Text>(), clear = List<Text>()
  for index, district in declared {
    match outlook(verdicts[index], times) {
      :warned(runs) => {
        warned.push([district.code, district.name, runs.map(run => run.text(times)).join(", ")])
      }
      :unknown => unknown.push(district.code)
      :clear => clear.push(district.code)
    }
  }

  unicode.format_table(warned, []) + codes_line("Unknown", unknown) + codes_line("All clear", clear)
}
