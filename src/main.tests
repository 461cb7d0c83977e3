// These tests run the real main on a simulated machine.
import server/scenarios { CommandResult, run_command, start_command }

const bay = """
  cell 2 km
  district N North
  district S South
  map
  N N ~ N
  S S ~ .
  hour 0
  grid t
  -1.26 3 ~ ?
  0 -2 ~ 4
  hour 6
  grid t
  1 1 ~ 1
  1 1 ~ -1
  """

fn with_formulas(source: Str, scene: fn()) {
  scenarios.run(main, autostart: false, files: [("f", source), ("bay", bay)], scene)
}

fn expect_output(arguments: Str, lines: Str) {
  expect run_command(arguments) == CommandResult { stdout: "{lines}\n" }
}

fn expect_refusal(arguments: Str, exit_code: u8, message: Str) {
  expect run_command(arguments) == CommandResult { exit_code, stderr: "warnmap: {message}\n" }
}

test "map draws each hour" with scenarios {
  with_formulas("cold = t < 0", () => {
    expect_output(
      "map f bay cold",
      """
        Hour 0: cold = t < 0
          1 2 3 4
        1 # . ~ ?
        2 . # ~ .
        # yes  . no  ? unknown  ~ sea

        Hour 6: cold = t < 0
          1 2 3 4
        1 . . ~ .
        2 . . ~ #
        # yes  . no  ? unknown  ~ sea
        """,
    )
    expect_output(
      "map f bay t --hour 0",
      """
        Hour 0: t
             1    2    3    4
        1 -1.3  3.0    ~    ?
        2  0.0 -2.0    ~  4.0
        ? missing  ~ sea
        """,
    )
    expect run_command("map f bay t --places 2").stdout.contains("-1.26")
  })
}

test "each kind of mistake has its message and exit code, and prints nothing else" with scenarios {
  with_formulas("big = 1 / (t - 1.000000001) * 100", () => {
    expect_refusal("map f nowhere t", 2, "nowhere: no such file or folder")
    expect_refusal("map f bay wet", 2, "'wet' isn't one of the names: t, big")
    expect_refusal("map f bay t --hour 3", 2, "hour 3 isn't one of the hours: 0, 6")
    expect_refusal("map bay bay t", 1, "bay:1:6: expected '='")
    expect_refusal(
      "map f f t",
      1,
      "f:1: expected cell, missing, district, map, grid or hour, but found 'big'",
    )
    expect_refusal(
      "map f bay big",
      1,
      "hour 6, row 1, column 1: 1 / (t - 1.000000001) * 100 is too large",
    )
  })
}

test "a reader that goes away ends the tool with 141" with scenarios {
  with_formulas("", () => {
    process = start_command("map f bay t")
    process.close_output()
    expect process.wait_for_exit(1m) == 141
  })
}
