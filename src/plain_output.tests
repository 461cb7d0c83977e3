// What the commands should print for a sample, with one space between words and no blank lines.
import ./plain_model { Kind, Values }
import ./samples { Formula, Sample, Use, Warning, decimal_text }

pub fn squeezed(printed: Str) -> List<Text> {
  printed.lines().map(line => line.words().list().join(" ")).filter(line => not line.is_empty())
}

fn drawing(sample: Sample, word: fn(Size) -> Text) -> List<Text> {
  var lines: List<Text> = [List.filled_by(sample.width, column => "{column + 1}").join(" ")]
  for index, row in sample.rows(word) { lines.push("{index + 1} {row.join(" ")}") }
  lines
}

// Patches are numbered in the order of their first cells.
fn patch_number(sample: Sample, mask: Values, cell: Size) -> Int {
  first = sample.world.patch(cell, mask, 0).min() else panic("a yes cell is in a patch")
  List
    .filled_by(first + 1, other => sample.world.patch(other, mask, 0).min() == other)
    .count(is_first => is_first)
}

fn layer_lines(sample: Sample, kind: Kind, values: Values) -> List<Text> {
  map = drawing(sample, cell => {
    value = values[cell] else return Text("?")
    if kind is :number { return decimal_text(value, 9) }
    if value == 0 { return Text(".") }
    if kind is :condition { "#" } else { "{patch_number(sample, values, cell)}" }
  })

  legend: Text = match kind {
    :number => "? missing ~ sea"
    :condition => "# yes . no ? unknown ~ sea"
    :patches => "1, 2, ... a patch . none ? unknown ~ sea"
  }

  map + [legend]
}

// For `map` with nine places, and the hours at these positions in the sample's list.
pub fn maps(sample: Sample, wanted: [Formula], hour_indexes: [Size]) -> List<Text> {
  var lines = List<Text>()
  for index in hour_indexes {
    for formula in wanted {
      lines.push("Hour {sample.hours[index]}: {formula.wording()}")
      lines.append(layer_lines(sample, formula.kind, formula.values[index]))
    }
  }

  lines
}

// What goes to standard error when these formulas are worked out, for these of the sample's hours.
pub fn complaints(sample: Sample, wanted: [Formula], hour_indexes: [Size]) -> Text {
  var uses = Set<Use>()
  for formula in wanted {
    for index in hour_indexes { uses.add_all(formula.uses[index]) }
  }

  var by_hour = List<Text>.filled(sample.hours.size, "")
  for formula in sample.formulas {
    for position, piece in formula.pieces {
      index = sample.all_hours().first_where(hour_index => {
        piece.too_large[hour_index].has(true)
          and uses.has(Use { formula: formula.name, piece: position, hour_index })
      }) else continue

      edit text = by_hour[index]
      cell = piece.too_large[index].find(true) else panic("it's too large in this hour")
      (row, column) = sample.world.land[cell].place
      text.add("warnmap: hour {sample.hours[index]}, row {row + 1}, column {column + 1}: ")
      text.add("{piece.wording} is too large\n")
    }
  }

  by_hour.join("")
}

type Verdict = qualifies | clear | unknown

data Finding { verdict: Verdict, reason: Text }

// Counts up to the first number of cells that's enough.
fn fewest(is_enough: fn(Int) -> Bool) -> Int {
  var count = 1
  while not is_enough(count) { count += 1 }
  count
}

fn is_covered(warning: Warning, yes: Int, among: Int) -> Bool {
  if warning.is_percent { 100 * yes >= warning.amount * among } else { yes >= warning.amount }
}

fn finding(sample: Sample, warning: Warning, hour_index: Size, district: Size) -> Finding {
  values = sample.world.in_district(district, warning.condition.values[hour_index])
  (yes, missing) = (values.count(value => value == 1), values.count(value => value is none))
  (valid, total) = (values.size - missing, values.size)
  if not sample.world.is_enough(valid, total) and is_covered(warning, yes, total) {
    needed = fewest(count => is_covered(warning, count, total))
    return Finding {
      verdict: :qualifies,
      reason: "{yes} of all {total} cells, needs {needed}; {missing} missing",
    }
  }

  if not sample.world.is_enough(valid, total) {
    needed = fewest(count => sample.world.is_enough(count, total))
    return Finding {
      verdict: :unknown,
      reason: "only {valid} of {total} cells valid, needs {needed}",
    }
  }

  is_met = is_covered(warning, yes, valid)
  could_tip =
    List.filled_by(missing + 1, more => is_covered(warning, yes + more, total)).has(not is_met)
  var reason =
    "{yes} of {valid} valid cells, needs {fewest(count => is_covered(warning, count, valid))}"
  if missing > 0 { reason.add("; {missing} missing") }
  if could_tip { reason.add(", which could tip it") }
  if is_met { return Finding { verdict: :qualifies, reason } }
  Finding { verdict: if could_tip { :unknown } else { :clear }, reason }
}

fn hour_lines(sample: Sample, warning: Warning, hour_index: Size) -> List<Text> {
  findings = List.filled_by(
    sample.district_count,
    district => finding(sample, warning, hour_index, district),
  )
  var lines: List<Text> = ["Hour {sample.hours[hour_index]}: {warning.title}, {warning.wording()}"]
  lines.append(drawing(sample, cell => {
    value = warning.condition.values[hour_index][cell] else return Text("?")
    match sample.world.land[cell].district.map(district => findings[district].verdict) else :clear {
      :qualifies => if value == 1 { "#" } else { "+" }
      :clear => if value == 1 { "o" } else { "." }
      :unknown => if value == 1 { "o" } else { ":" }
    }
  }))

  lines.push("# met, warned + rest of a warned district o met, not warned")
  lines.push(": rest of an unknown district ? missing . not met ~ sea")
  for district, Finding { verdict, reason } in findings {
    lines.push("D{district} Shire {district} {verdict.name} {reason}")
  }

  lines
}

fn absence_notes(sample: Sample, hour: Int) -> List<Text> {
  is_used = sample.warnings.any(warning => warning.condition.behind.has("patchy"))
  if not is_used or not sample.short_hours.has(hour) { return [] }
  ["Hour {hour} has no grid patchy, so it's missing in every cell."]
}

// For `draft`, with the hours at these positions in the sample's list.
pub fn draft(sample: Sample, hour_indexes: [Size], is_summary_only: Bool) -> List<Text> {
  var lines = List<Text>()
  for index in hour_indexes {
    lines.append(absence_notes(sample, sample.hours[index]))
    if is_summary_only { continue }
    for warning in sample.warnings { lines.append(hour_lines(sample, warning, index)) }
  }

  for warning in sample.warnings {
    lines.push("Summary: {warning.title}, {warning.wording()}")
    lines.push("Hour {hour_indexes.map(index => "{sample.hours[index]}").join(" ")}")
    for district in 0..sample.district_count {
      marks = hour_indexes.map(index => match finding(sample, warning, index, district).verdict {
        :qualifies => "WARN"
        :clear => "-"
        :unknown => "?"
      })

      lines.push("D{district} Shire {district} {marks.join(" ")}")
    }
  }

  lines
}

// A district's verdict at each hour from the file's first to its last. One that's due but left out
// is unknown.
fn verdicts_by_hour(sample: Sample, warning: Warning, district: Size) -> List<(Int, Verdict)> {
  (first, last) = (sample.hours[0], sample.hours[sample.hours.size - 1])
  due = if sample.due.is_empty() { sample.hours } else { sample.due }
  due.filter(hour => first <= hour <= last).map(hour => {
    index = sample.hours.find(hour) else return (hour, Verdict.unknown)
    (hour, finding(sample, warning, index, district).verdict)
  })
}

fn runs_text(verdicts: [(Int, Verdict)], wanted: Verdict) -> Text {
  runs = verdicts.split_where(one => one.1 != wanted).filter_map(run => {
    (first, last) = ((try run.first()).0, (try run.last()).0)
    if run.size == 1 { "hour {first}" } else { "hours {first} to {last}" }
  })

  runs.join(", ")
}

fn period_lines(sample: Sample, warning: Warning) -> List<Text> {
  var lines: List<Text> = ["Periods: {warning.title}, {warning.wording()}"]
  var unknown = List<(Text, Text)>(), clear = List<Text>()
  for district in 0..sample.district_count {
    verdicts = verdicts_by_hour(sample, warning, district)
    (periods, gaps) = (runs_text(verdicts, :qualifies), runs_text(verdicts, :unknown))
    if not periods.is_empty() {
      remark = if gaps.is_empty() { "" } else { "; unknown at {gaps}" }
      lines.push("D{district} Shire {district} {periods}{remark}")
    } else if verdicts.all(one => one.1 is :clear) {
      clear.push("D{district}")
    } else {
      unknown.push((gaps, "D{district}"))
    }
  }

  for (gaps, _) in unknown {
    codes = unknown.filter(other => other.0 == gaps).map(other => other.1)
    lines.push_unique("Unknown at {gaps}: {codes.join(", ")}")
  }

  if not clear.is_empty() { lines.push("All clear: {clear.join(", ")}") }
  lines
}

// For `draft --periods`.
pub fn periods(sample: Sample) -> List<Text> {
  sample.hours.flat_map(hour => absence_notes(sample, hour))
    + sample.warnings.flat_map(warning => period_lines(sample, warning))
}

// For `explain` of a warning's condition, without the indented steps below its first line.
pub fn explanation(sample: Sample, warning: Warning, cell: Size) -> List<Text> {
  var lines = List<Text>()
  (formula, (row, column)) = (warning.condition, sample.world.land[cell].place)
  for index, hour in sample.hours {
    home = sample.world.land[cell].district
    home_text = home.map(district => "district D{district}") else "no district"
    lines.push("Hour {hour}, row {row + 1}, column {column + 1}, in {home_text}")
    value = formula.values[index][cell].map(value => ["no", "yes"][value]) else "unknown"
    lines.push("{formula.wording()} -> {value}")
    district = home else continue
    for other in sample.warnings.filter(other => other.condition.name == formula.name) {
      Finding { verdict, reason } = finding(sample, other, index, district)
      lines.push("{other.title}, {other.wording()}: D{district} {verdict.name} ({reason})")
    }
  }

  lines
}

// A step that's a repeat has no notes. Otherwise `value` ends with the note "too large", if it has
// it, and then with a window's notes and the hour that it follows.
pub data Step { wording: Text, place: (Int, Int), hour: Int, value: Text, is_repeat: Bool }

// Reads an explanation's steps. Each is at its parent's place and hour, unless it names another.
pub fn steps_in(printed: Str, start: (Int, Int), start_hour: Int) -> List<Step> {
  var steps = List<Step>(), parents: List<((Int, Int), Int)> = [(start, start_hour)]
  for line in printed.lines() {
    if line.trim().strip_prefix("| ") is some(note)
        and ["too large", "hour ", "the forecast"].any(opening => note.starts_with(opening)) {
      steps[steps.size - 1].value.add(", {note}")
    }

    (left, some(value)) = line.cut_text("  ->  ") else continue
    var wording = left.trim_start()
    parents.truncate((left.size - wording.size) / 2 + 1)
    parent = parents[parents.size - 1]
    var place = parent.0, hour = parent.1
    if wording.cut_text(": ") is (elsewhere, some(rest)) {
      numbers = elsewhere.replace(",", "").words().filter_map(word => word.to_int())
      if elsewhere.starts_with("at hour") {
        hour = numbers[0]
      } else {
        place = (numbers[0] - 1, numbers[1] - 1)
      }

      wording = rest
    }

    if edit steps.last() is some(above) and above.value.contains(", hour ") {
      above.value.add(", follows hour {hour}")
    }

    parents.push((place, hour))
    is_repeat = value.ends_with("  (as above)")
    steps.push(Step { wording, place, hour, value: value.trim_suffix("  (as above)"), is_repeat })
  }

  steps
}

fn value_text(sample: Sample, kind: Kind, values: Values, cell: Size) -> Text {
  value = values[cell] else return if kind is :number { "missing" } else { "unknown" }
  match kind {
    :number => decimal_text(value, 9).without_trailing_zeros()
    :condition => ["no", "yes"][value]
    :patches => if value == 0 { "no patch" } else { "patch {patch_number(sample, values, cell)}" }
  }
}

// A window's notes, and then the hour that it follows.
fn window_notes(sample: Sample, formula: Formula, hour_index: Size, cell: Size) -> List<Text> {
  across = formula.across else return []
  taking = across.takings[hour_index]
  var notes = taking.taken.map(step => {
    value = value_text(sample, across.kind, across.values[step.index], cell)
    remark = if across.is_sum and step.is_split { ", partly outside" } else { "" }
    "hour {sample.hours[step.index]}: {value}{remark}"
  })

  if taking.is_lacking { notes.push("the forecast lacks some of this time") }
  answer = formula.values[hour_index][cell]
  equal = taking.taken.filter(step => {
    across.values[step.index][cell] == answer and (across.kind == formula.kind or answer is none)
  })

  followed = equal.first() else taking.taken.last() else return notes
  notes + ["follows hour {sample.hours[followed.index]}"]
}

pub fn step_value(sample: Sample, step: Step) -> Text {
  hour_index = sample.hours.find(step.hour) else return "no such hour"
  formula = sample.formulas.first_where(
    one => step.wording == one.wording() or step.wording == one.text
  ) else return "no such formula"
  cell = sample.world.land.find_where(cell => cell.place == step.place) else return "no such cell"
  var value = value_text(sample, formula.kind, formula.values[hour_index], cell)
  if step.is_repeat { return value }
  if formula.pieces.last() is some(piece) and piece.too_large[hour_index][cell] {
    value.add(", too large")
  }

  ([value] + window_notes(sample, formula, hour_index, cell)).join(", ")
}
