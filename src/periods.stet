// The periods in which each district is warned, and the hours at which it's unknown.
import unicode
import ./calendar { Calendar }
import ./districts { Verdict }
import ./terrain { District }

// Hours in a row at which a district has one verdict. Where it qualifies, that's a period.
data Run { first: Int, last: Int, verdict: Verdict }

// What a district's verdicts come to over the whole forecast, and the runs of each of them.
data Outlook { overall: Verdict, runs: List<Run> }

// Whether the hour is one of the file's and has this verdict, or else is unknown as the first or
// the last of some due hours that are left out.
spec fn is_verdict_at(verdict: Verdict, hour: Int, verdicts: [Verdict], times: Calendar) -> Bool {
  any at in 0..min(verdicts.size, times.intervals.size) {
    (hour == times.intervals[at].hour and verdict == verdicts[at])
      or (verdict is :unknown
        and times.has_gap_before(at)
        and (hour == times.intervals[at - 1].next_due or hour == times.intervals[at].start))
  }
}

// Whether the runs are in rising order, don't overlap, and can't be joined, and each begins and
// ends at an hour that has its verdict.
spec fn are_sound(runs: [Run], verdicts: [Verdict], times: Calendar) -> Bool {
  (every run in runs {
    run.first <= run.last
      and is_verdict_at(run.verdict, run.first, verdicts, times)
      and is_verdict_at(run.verdict, run.last, verdicts, times)
  })
    and (every later in 0..runs.size {
      every at in 0..later { runs[at].last < runs[later].first }
    })
    and every at in 1..runs.size { runs[at - 1].verdict != runs[at].verdict }
}

spec fn is_in_run(verdict: Verdict, first: Int, last: Int, runs: [Run]) -> Bool {
  any run in runs {
    run.verdict == verdict and run.first <= first and last <= run.last
  }
}

// Whether each of the file's first `count` hours is in a run that has its verdict, and the due
// hours that are left out between them are in one that's unknown.
spec fn are_complete(runs: [Run], verdicts: [Verdict], times: Calendar, count: Int) -> Bool {
  count <= min(verdicts.size, times.intervals.size) and every at in 0..count {
    is_in_run(verdicts[at], times.intervals[at].hour, times.intervals[at].hour, runs)
      and if times.has_gap_before(at) {
        is_in_run(:unknown, times.intervals[at - 1].next_due, times.intervals[at].start, runs)
      }
  }
}

spec fn are_all_runs(runs: [Run], verdicts: [Verdict], times: Calendar) -> Bool {
  are_sound(runs, verdicts, times) and are_complete(runs, verdicts, times, verdicts.size)
}

fn add_run(edit runs: List<Run>, next: Run) {
  if edit runs.last() is some(run) and run.verdict == next.verdict {
    run.last = next.last
  } else {
    runs.push(next)
  }
}

// A due hour that's left out is missing in every cell, so it's unknown.
fn find_runs(verdicts: [Verdict], times: Calendar) -> List<Run> {
  require verdicts.size == times.intervals.size
  claim are_all_runs(result, verdicts, times)

  var runs = List<Run>()
  for at, verdict in verdicts {
    invariant are_sound(runs, verdicts, times) and are_complete(runs, verdicts, times, at)
    invariant every run in runs { at > 0 and run.last <= times.intervals[at - 1].hour }

    interval = times.intervals[at]
    if times.has_gap_before(at) {
      first = times.intervals[at - 1].next_due
      add_run(edit runs, Run { first, last: interval.start, verdict: :unknown })
    }

    add_run(edit runs, Run { first: interval.hour, last: interval.hour, verdict })
  }

  runs
}

// `verdicts` has one for each of the file's hours. Having no period isn't enough to be all clear,
// since a district that's unknown is never cleared.
fn outlook(verdicts: [Verdict], times: Calendar) -> Outlook {
  require verdicts.size == times.intervals.size
  claim (result.overall is :qualifies) == verdicts.has(:qualifies)
  claim are_all_runs(result.runs, verdicts, times)
  claim (result.overall is :clear)
    == every at, verdict in verdicts { verdict is :clear and not times.has_gap_before(at) }

  // Nobody is told that it's all clear if nothing is known of some time during the forecast.
  claim if result.overall is :clear and times.has_steps and not verdicts.is_empty() {
    every time in times.intervals[0].hour + 1..times.intervals[verdicts.size - 1].hour + 1 {
      any at, interval in times.intervals { interval.has(time) and verdicts[at] is :clear }
    }
  }

  runs = find_runs(verdicts, times)
  if runs.any(run => run.verdict is :qualifies) { return Outlook { overall: :qualifies, runs } }
  Outlook {
    overall: if runs.any(run => run.verdict is :unknown) { :unknown } else { :clear },
    runs,
  }
}

fn Run.text(self) -> Text {
  if @first == @last { "hour {@first}" } else { "hours {@first} to {@last}" }
}

fn hours_text(runs: [Run], verdict: Verdict) -> Text {
  runs.filter(run => run.verdict == verdict).map(run => run.text()).join(", ")
}

// One warning's list, without its heading. `verdicts` has a row for each district.
pub fn list(declared: [District], verdicts: [List<Verdict>], times: Calendar) -> Text {
  var warned = List<List<Text>>(), codes_by_unknown = Map<Text, List<Text>>(), clear = List<Text>()
  for index, district in declared {
    Outlook { overall, runs } = outlook(verdicts[index], times)
    unknown = hours_text(runs, :unknown)
    match overall {
      :qualifies => {
        remark = if unknown.is_empty() { "" } else { "; unknown at {unknown}" }
        warned.push([district.code, district.name, hours_text(runs, :qualifies) + remark])
      }
      :unknown => codes_by_unknown.get_or_insert(unknown, []).push(district.code)
      :clear => clear.push(district.code)
    }
  }

  var text = unicode.format_table(warned, [])
  for unknown, codes in codes_by_unknown { text.add("Unknown at {unknown}: {codes.join(", ")}\n") }
  if not clear.is_empty() { text.add("All clear: {clear.join(", ")}\n") }
  text
}
