// The command line: reads the two files, and prints what was asked for.
import cli
import io
import scan
import system
import ./draft
import ./evaluation { Overflows }
import ./explain
import ./fixed
import ./forecast { Forecast, Hour }
import ./formulas { Formulas, StepId }
import ./maps
import ./number { Places }
import ./parser
import ./terrain { Place }
import ./timeline { Timeline }

// Turns forecast grids into draft warning areas, by formulas.
type Command =
  | draft(formulas: cli.File, forecast: cli.File, DraftOptions)            // draft the warnings
  | map(formulas: cli.File, forecast: cli.File, names: Names, MapOptions)  // draw grids or formulas
  // show the calculation behind a cell
  | explain(formulas: cli.File, forecast: cli.File, name: Text, ExplainOptions)
  | districts(forecast: cli.File)  // draw the districts

type Position = Int where it >= 1
type Names = List<Text> where it.size > 0

data DraftOptions {
  hour: List<Size>,  // only this forecast hour
  summary: Bool,     // only the table of districts and hours
  periods: Bool,     // only a list of when each district is warned
}
  where not periods or (not summary and hour.is_empty()),
    "--periods can't be used with --summary or --hour"

data MapOptions {
  hour: List<Size>,    // only this forecast hour
  places: Places = 1,  // the decimal places to show
}

data ExplainOptions {
  row: Position,     // the cell's row, from 1 at the top
  column: Position,  // its column, from 1 at the left
  hour: List<Size>,  // only this forecast hour
}

Command is cli.Cli
DraftOptions is cli.Cli { hour as "--hour HOUR" }

ExplainOptions is cli.Cli {
  row as "-r --row", column as "-c --column", hour as "--hour HOUR"
}

MapOptions is cli.Cli { hour as "--hour HOUR" }

table Problem | exit_code: u8 {
  bad_input   | 1
  bad_request | 2
  lost_output | 3
}

data Stop { problem: Problem, message: Text }

fn read_text(file: cli.File) -> Text {
  io.read_text(file.path()) catch e { fail Stop { problem: :bad_request, message: e.unquoted() } }
}

fn read_forecast(file: cli.File) -> Forecast {
  forecast.parse(read_text(file)) catch forecast.Mistake(e) {
    fail Stop { problem: :bad_input, message: "{file.text()}:{e.line}: {e.message}" }
  }
}

data Inputs { compiled: Formulas, supplied: Forecast }

fn read_inputs(formulas_file: cli.File, forecast_file: cli.File) -> Inputs {
  source = read_text(formulas_file)
  supplied = read_forecast(forecast_file)
  compiled = parser.parse(source, supplied) catch scan.ParseError(e) {
    message = "{formulas_file.text()}:{e.line}:{e.column}: {e.message}"
    fail Stop { problem: :bad_input, message }
  }

  Inputs { compiled, supplied }
}

fn Inputs.step_named(self, name: Str) -> StepId {
  @compiled.names.get(name) else {
    known = @compiled.names.keys().join(", ")
    fail Stop { problem: :bad_request, message: "'{name}' isn't one of the names: {known}" }
  }
}

// The hours that were asked for, or all of them if none was.
fn Inputs.chosen_hours(self, asked: [Size]) -> List<read Hour> {
  known = @supplied.hours.map(hour => hour.number)
  if asked.first_where(hour => not known.has(hour)) is some(absent) {
    message = "hour {absent} isn't one of the hours: {known.map(hour => "{hour}").join(", ")}"
    fail Stop { problem: :bad_request, message }
  }

  var chosen = List<read Hour>()
  for hour in @supplied.hours {
    if asked.is_empty() or asked.has(hour.number) { chosen.push(hour) }
  }

  chosen
}

fn Inputs.write_draft(self, options: DraftOptions, edit overflows: Overflows) -> Text {
  if @compiled.warnings.is_empty() {
    message = `the formulas have no line such as: warn "Frost" where cold covers 30%`
    fail Stop { problem: :bad_input, message }
  }

  form: draft.Form = if options.periods {
    :periods
  } else if options.summary {
    :summary
  } else {
    :full
  }

  draft.write(@compiled, @supplied, @chosen_hours(options.hour), form, edit overflows)
}

fn Inputs.draw_maps(self, names: [Text], options: MapOptions, edit overflows: Overflows) -> Text {
  ids = names.map(name => @step_named(name))
  var fixed_maps = fixed.Memo<Places, Text>.new()
  var drawn = List<Text>(), timeline = Timeline.new(@compiled, @supplied, ids)
  for hour in @chosen_hours(options.hour) {
    timeline.advance_to(hour.number)
    layers = timeline.layers_at(hour, ids, edit overflows)
    for id in ids {
      map = fixed_maps.get(timeline.pieces, id, options.places, () => {
        maps.of_layer(@supplied.terrain, layers.get(id), options.places)
      })

      drawn.push("Hour {hour.number}: {@compiled.wording(id)}\n{map}")
    }
  }

  drawn.join("\n")
}

fn Inputs.explain_cell(
  self,
  name: Str,
  options: ExplainOptions,
  edit overflows: Overflows,
) -> Text {
  id = @step_named(name)
  land = @supplied.terrain
  if options.row > land.height() or options.column > land.width {
    message = "the map has rows 1 to {land.height()} and columns 1 to {land.width}"
    fail Stop { problem: :bad_request, message }
  }

  place = Place { row: options.row - 1, column: options.column - 1 }
  explain.write(@compiled, @supplied, @chosen_hours(options.hour), id, place, edit overflows)
}

fn answer(command: Command, edit overflows: Overflows) -> Text {
  // No command drops what was too large in an hour that it worked out.
  claim after evaluation.evaluate returned layers { Overflows.add(_, layers.overflows) called }

  match command {
    :draft(formulas_file, forecast_file, options) => {
      read_inputs(formulas_file, forecast_file).write_draft(options, edit overflows)
    }
    :explain(formulas_file, forecast_file, name, options) => {
      read_inputs(formulas_file, forecast_file).explain_cell(name, options, edit overflows)
    }
    :districts(forecast_file) => maps.of_districts(read_forecast(forecast_file).terrain)
    :map(formulas_file, forecast_file, names, options) => {
      read_inputs(formulas_file, forecast_file).draw_maps(names, options, edit overflows)
    }
  }
}

// Nothing is printed until every hour has been worked out, so a failure can't leave half a draft.
fn run(command: Command) {
  var overflows = Overflows.new()
  output = answer(command, edit overflows)

  // These come first, so that they aren't lost if the output's reader goes away.
  for message in overflows.messages() { Log.line("warnmap: {system.unquoted_line(message)}") }

  io.with_stdout(add => add(output)) catch e {
    fail Stop { problem: :lost_output, message: "the output is incomplete: {e.text()}" }
  }
}

pub fn main() -> u8 {
  command = cli.read<Command>("warnmap") catch e { return cli.report(e) }
  run(command) catch stop {
    return io.report(stop.problem.exit_code, "warnmap: {system.unquoted_line(stop.message)}")
  }

  0
}
