// Helpers for the tests that run the real main, on a simulated machine.
import server/scenarios { CommandResult, run_command }
import /src/main

pub const bay = """
  cell 2 km
  district N North
  district S South
  map
  N N ~ N
  S S ~ .
  hour 0
  grid t
  -1.26 3 ~ ?
  0 -2 ~ 4
  hour 6
  grid t
  1 1 ~ 1
  1 1 ~ -1
  """

pub const frost = `cold = t <= 0  warn "Frost" where cold covers 50%`

// The formulas are in the file named f, and the forecast is in g.
pub fn with_files(formulas: [u8], forecast: [u8], scene: fn()) {
  scenarios.run(main.main, autostart: false, files: [("f", formulas), ("g", forecast)], scene)
}

pub fn expect_output(arguments: Str, lines: Str, stderr: Str = "") {
  expect run_command(arguments) == CommandResult { stdout: "{lines}\n", stderr }
}

pub fn expect_refusal(arguments: Str, exit_code: u8, message: Str) {
  expect run_command(arguments) == CommandResult { exit_code, stderr: "warnmap: {message}\n" }
}

pub type Grid = fixed(name: Text, rows: Text) | hourly(name: Text, rows: List<(Int, Text)>)

pub fn fixed_grid(name: Str, rows: Str) -> Grid { :fixed(name, rows) }

pub fn grid(name: Str, rows_by_hour: [(Int, Str)]) -> Grid {
  :hourly(name, rows_by_hour.map(((hour, rows)) => (hour, Text(rows))))
}

// The hours are written in the order that they're first given.
pub fn forecast_text(header: [Str], map: Str, grids: [Grid], cell_km: Int = 5) -> Text {
  var text = "cell {cell_km} km\n{header.join("\n")}\nmap\n{map}\n", hours = Map<Int, Text>()
  for one in grids {
    match one {
      :fixed(name, rows) => text.add("grid {name}\n{rows}\n")
      :hourly(name, rows_by_hour) => for (hour, rows) in rows_by_hour {
        hours.get_or_insert(hour, "hour {hour}\n").add("grid {name}\n{rows}\n")
      }
    }
  }

  text + hours.values().join("")
}
