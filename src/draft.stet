// The draft warnings: a map and the districts' verdicts for each hour, and a summary of them all.
// Or else, just the summary, or the periods that it comes to.
import unicode
import ./districts { Tally, Verdict }
import ./evaluation { Overflows }
import ./forecast { Forecast, Hour }
import ./formulas { Formulas, Warning }
import ./maps
import ./number
import ./periods
import ./terrain { District, Terrain }
import ./timeline { Timeline }
import ./truth { Truth }

// A district's verdict, and the counts behind it.
pub data Finding { tally: Tally, verdict: Verdict, reason: Text }

pub fn judge(compiled: Formulas, warning: Warning, mask: [Truth], district: District) -> Finding {
  claim result.tally == Tally.new(mask, district.cells)
  claim result.verdict == result.tally.verdict(warning.coverage, compiled.need_valid)

  tally = Tally.new(mask, district.cells)
  verdict = tally.verdict(warning.coverage, compiled.need_valid)
  if not tally.has_enough(compiled.need_valid) {
    reason = if verdict is :qualifies {
      needed = warning.coverage.cells_needed(tally.total)
      "{tally.yes} of all {tally.total} cells, needs {needed}; {tally.missing()} missing"
    } else {
      too_few(tally.valid, tally.total, compiled)
    }

    return Finding { tally, verdict, reason }
  }

  needed = warning.coverage.cells_needed(tally.valid)
  var reason = "{tally.yes} of {tally.valid} valid cells, needs {needed}"
  if tally.missing() > 0 { reason.add("; {tally.missing()} missing") }
  if tally.could_tip(warning.coverage) { reason.add(", which could tip it") }

  Finding { tally, verdict, reason }
}

pub fn too_few(valid: Size, total: Size, compiled: Formulas) -> Text {
  "only {valid} of {total} cells valid, needs {districts.cells_in_share(compiled.need_valid, total)}"
}

pub fn heading(warning: Warning) -> Text {
  coverage = match warning.coverage {
    :percent(percent) => "{number.text(percent)}%"
    :cells(count) => number.cells_text(count)
  }

  "{warning.title}, where {warning.name} covers {coverage}"
}

// A cell that's in no district is drawn as if its district were clear.
table symbol(verdict: Verdict, value: Truth) -> Str {
  _          | :unknown => "?"
  :qualifies | :yes     => "#"
  :qualifies | :no      => "+"
  _          | :yes     => "o"
  :unknown   | :no      => ":"
  :clear     | :no      => "."
}

const legend = """
  # met, warned  + rest of a warned district  o met, not warned
  : rest of an unknown district  ? missing  . not met  ~ sea
  """

fn warning_map(land: Terrain, mask: [Truth], findings: [Finding]) -> Text {
  var verdicts = List.filled(mask.size, Verdict.clear)
  for index, district in land.districts {
    for cell in district.cells { verdicts[cell] = findings[index].verdict }
  }

  maps.draw(land, cell => symbol(verdicts[cell], mask[cell])) + "{legend}\n"
}

fn findings_table(land: Terrain, findings: [Finding]) -> Text {
  var rows = List<List<Text>>()
  for index, district in land.districts {
    rows.push([district.code, district.name, findings[index].verdict.word, findings[index].reason])
  }

  unicode.format_table(rows, [])
}

table summary_mark(verdict: Verdict) -> Str {
  :qualifies => "WARN"
  :clear     => "-"
  :unknown   => "?"
}

// A warning's verdicts, with a row for each district, to which each hour adds a column.
type Summary { hours: List<Size>, rows: List<List<Verdict>> }

fn Summary.new(land: Terrain) -> Summary {
  Summary { hours: [], rows: List.filled(land.districts.size, List<Verdict>()) }
}

fn Summary.add_hour(edit self, hour: Size, findings: [Finding]) {
  @hours.push(hour)
  for index, finding in findings { @rows[index].push(finding.verdict) }
}

fn Summary.text(self, land: Terrain) -> Text {
  var lines: List<List<Text>> = [["", "Hour"]]
  for hour in @hours { lines[0].push("{hour}") }
  for index, district in land.districts {
    var line: List<Text> = [district.code, district.name]
    for verdict in @rows[index] { line.push(summary_mark(verdict)) }
    lines.push(line)
  }

  alignments = List.filled_by(lines[0].size, column => {
    if column < 2 { unicode.Align.left } else { unicode.Align.right }
  })

  unicode.format_table(lines, alignments)
}

// Names the grids that the warnings use and this hour doesn't have.
fn absence_notes(used: [Text], supplied: Forecast, hour: Hour) -> List<Text> {
  var notes = List<Text>()
  for name in used {
    if supplied.grid(name, hour) is none {
      notes.push("Hour {hour.number} has no grid {name}, so it's missing in every cell.\n")
    }
  }

  notes
}

// What a draft prints. `periods` needs all of the forecast's hours.
pub type Form = full | summary | periods

pub fn write(
  compiled: Formulas,
  supplied: Forecast,
  hours: [read Hour],
  form: Form,
  edit overflows: Overflows,
) -> Text {
  // Each warning is judged by its own condition, in the hour that the summary gives.
  claim before judge(_, judged, cells, _) {
    last evaluation.evaluate returned worked_out and cells == worked_out.mask(judged.mask)
  }

  claim before Summary.add_hour(_, shown, _) {
    last evaluation.evaluate(_, _, worked_out, _) returned _ and worked_out.number == shown
  }

  land = supplied.terrain
  masks = compiled.warnings.map(warning => warning.mask)
  var paragraphs = List<Text>(), summaries = compiled.warnings.map(_ => Summary.new(land))
  var timeline = Timeline.new(compiled, supplied, masks)
  grids = timeline.needed_grids()
  for hour in hours {
    paragraphs.append(absence_notes(grids, supplied, hour))
    timeline.advance_to(hour.number)
    layers = timeline.layers_at(hour, masks, edit overflows)
    for index, warning in compiled.warnings {
      mask = layers.mask(warning.mask)
      findings = land.districts.map(district => judge(compiled, warning, mask, district))
      summaries[index].add_hour(hour.number, findings)
      if form is not :full { continue }
      paragraphs.push("Hour {hour.number}: {heading(warning)}\n{warning_map(land, mask, findings)}")
      if not findings.is_empty() { paragraphs.push(findings_table(land, findings)) }
    }
  }

  for index, warning in compiled.warnings {
    summary = summaries[index]
    if form is :periods {
      list = periods.list(land.districts, summary.rows, supplied.calendar)
      paragraphs.push("Periods: {heading(warning)}\n{list}")
    } else {
      paragraphs.push("Summary: {heading(warning)}\n{summary.text(land)}")
    }
  }

  paragraphs.join("\n")
}
