// The list that `draft --periods` prints.
import server/scenarios { run_command }
import ./helpers {
  expect_output, expect_refusal, fixed_grid, forecast_text, frost, grid, with_files,
}

const three_districts: List<Str> = [
  "step 3 hours", "district A Vale", "district B Moor", "district C Fell",
]

fn expect_periods(source: Str, supplied: Str, lines: Str) {
  with_files(source, supplied, () => expect_output("draft f g --periods", lines))
}

test "--periods lists when each district is warned, and which are all clear" with scenarios {
  header = [
    "step 3 hours",
    "district N North Shore",
    "district S South Shore",
    "district V Vale",
    "district E East Moor",
  ]
  rows = [
    (0, "1 2 3 3 -1 2 4 4 ~"),
    (3, "0 2 3 3 -2 -1 4 4 ~"),
    (6, "1 1 2 2 1 1 3 3 ~"),
    (9, "1 1 2 2 -1 0 3 3 ~"),
    (12, "2 2 1 1 1 -3 2 2 ~"),
  ]
  supplied = forecast_text(header, "N N S S V V E E ~", [grid("t", rows)])
  expect_periods(frost, supplied, """
    Periods: Frost, where cold covers 50%
    N  North Shore  hour 3
    V  Vale         hours 0 to 3, hours 9 to 12
    All clear: S, E
    """)
}

test "each warning has its own list of periods, with its own widths" with scenarios {
  header = ["step 1 hour", "district Z12 Fell", "district A Long Valley"]
  rows = [(0, "-1 2 -1 -1"), (1, "1 2 -6 -4"), (2, "-5 0 -5 -5"), (3, "3 3 -6 -7"), (4, "0 1 2 2")]
  expect_periods(
    "{frost}  hard = t <= -5  warn \"Hard frost\" where hard covers 2 cells",
    forecast_text(header, "A A Z12 Z12", [grid("t", rows)]),
    """
      Periods: Frost, where cold covers 50%
      Z12  Fell         hours 0 to 3
      A    Long Valley  hour 0, hour 2, hour 4

      Periods: Hard frost, where hard covers 2 cells
      Z12  Fell  hours 2 to 3
      All clear: A
      """,
  )
}

test "with no periods, the districts are all clear in the order declared" with scenarios {
  header = ["step 6 hours", "district B Moor", "district A Vale"]
  expect_periods(
    frost,
    forecast_text(header, "A A . B B", [grid("t", [(0, "1 2 -4 3 4"), (6, "0.1 2 -4 1 1")])]),
    "Periods: Frost, where cold covers 50%\nAll clear: B, A",
  )
}

test "with no districts, a list of periods is just its heading" with scenarios {
  supplied = forecast_text([], ".", [grid("t", [(0, "-1")])])
  expect_periods(frost, supplied, "Periods: Frost, where cold covers 50%")
}

test "a listed period goes on through a change of step" with scenarios {
  header = ["step 1 hour", "step 3 hours after 3", "district A Vale", "district B Moor"]
  rows = [(0, "25 20"), (1, "0 0"), (2, "0 0"), (3, "22 0"), (6, "30 5"), (9, "2 21"), (12, "0 20")]
  expect_periods(
    `flood = reaches(rain, 20, last 3 hours)  warn "Flood" where flood covers 100%`,
    forecast_text(header, "A B", [grid("rain", rows)]),
    """
      Periods: Flood, where flood covers 100%
      A  Vale  hours 0 to 6
      B  Moor  hours 0 to 2, hours 9 to 12
      """,
  )
}

test "periods need no step line, and the file's hours can be in any order" with scenarios {
  rows = [(12, "-1 -1"), (0, "2 -1"), (18, "-3 4"), (6, "-1 2")]
  supplied = forecast_text(["district A Vale", "district B Moor"], "A B", [grid("t", rows)])
  expect_periods(frost, supplied, """
    Periods: Frost, where cold covers 50%
    A  Vale  hours 6 to 18
    B  Moor  hour 0, hour 12
    """)
}

test "a district that's unknown at some hour isn't listed as all clear" with scenarios {
  expect_periods(
    frost,
    forecast_text(three_districts, "A B C", [
      grid("t", [(0, "1 1 -1"), (3, "1 ? ?"), (6, "1 1 -1")]),
    ]),
    """
      Periods: Frost, where cold covers 50%
      C  Fell  hour 0, hour 6; unknown at hour 3
      Unknown at hour 3: B
      All clear: A
      """,
  )
}

test "an hour that's left out, or lacks its grid, is neither warned nor clear" with scenarios {
  supplied = forecast_text(three_districts, "A B C", [grid("t", [(0, "1 1 -1"), (6, "1 1 -1")])])
  list = """
    Periods: Frost, where cold covers 50%
    C  Fell  hour 0, hour 6; unknown at hour 3
    Unknown at hour 3: A, B
    """
  expect_periods(frost, supplied, list)

  note = "Hour 3 has no grid t, so it's missing in every cell."
  expect_periods(frost, "{supplied}hour 3", "{note}\n\n{list}")
}

test "--periods tells a warning that's over from one whose data ended" with scenarios {
  header = three_districts + ["district D Dale", "district E Shore", "district F Isle"]
  rows = [(0, "-1 -1 ? 5 5 ?"), (3, "? 5 5 ? 5 5"), (6, "? 5 ? 5 5 ?")]
  supplied = forecast_text(header, "A B C D E F", [grid("t", rows)])
  expect_periods(frost, supplied, """
    Periods: Frost, where cold covers 50%
    A  Vale  hour 0; unknown at hours 3 to 6
    B  Moor  hour 0
    Unknown at hour 0, hour 6: C, F
    Unknown at hour 3: D
    All clear: E
    """)
}

test "--periods names the due hours that are left out, among the other unknown ones"
    with scenarios {
  header = [
    "step 1 hour",
    "step 3 hours after 3",
    "district A Vale",
    "district B Moor",
    "district C Fell",
    "district D Dale",
  ]
  rows = [(1, "-1 5 5 5"), (2, "-1 5 ? 5"), (9, "-1 5 ? 5"), (12, "5 5 5 5"), (18, "5 5 ? 5")]
  supplied = forecast_text(header, "A B C D", [grid("t", rows)])
  expect_periods(frost, supplied, """
    Periods: Frost, where cold covers 50%
    A  Vale  hours 1 to 2, hour 9; unknown at hours 3 to 6, hour 15
    Unknown at hours 3 to 6, hour 15: B, D
    Unknown at hours 2 to 9, hours 15 to 18: C
    """)
}

test "--periods is in the help, and can't be used with --summary or --hour" with scenarios {
  header = ["step 3 hours", "district A Vale", "district B Moor"]
  supplied = forecast_text(header, "A B", [grid("t", [(0, "-1 2"), (3, "-2 1")])])
  with_files(frost, supplied, () => {
    expect run_command("draft --help").stdout.contains("\n  --periods ")
    for other in ["--hour 3", "--summary"] {
      expect_refusal(
        "draft f g --periods {other}",
        2,
        "--periods can't be used with --summary or --hour (see --help)",
      )
    }
  })
}

test "a district that a fixed grid rules out is all clear, though an hour lacks its grid"
    with scenarios {
  source = `frost = e < 100 and t <= 0  warn "Frost" where frost covers 50%`
  header = ["step 3 hours", "district A Vale", "district B Fell", "district C Shore"]
  grids = [fixed_grid("e", "40 600 5"), grid("t", [(0, "-1 -5 2"), (6, "-2 -6 1")])]
  expect_periods(source, forecast_text(header, "A B C", grids) + "hour 3", """
    Hour 3 has no grid t, so it's missing in every cell.

    Periods: Frost, where frost covers 50%
    A  Vale  hour 0, hour 6; unknown at hour 3
    Unknown at hour 3: C
    All clear: B
    """)
}
