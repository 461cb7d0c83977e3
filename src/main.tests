// The command line, and the example. The tests of each subject are in commands/.
import server/scenarios { run_command, start_command, write_file }
import ./commands/helpers { bay, expect_output, expect_refusal, with_files }

test "each kind of mistake has its message and exit code, and prints nothing else" with scenarios {
  with_files("big = 1 / (t - 1.000000001) * 100", bay, () => {
    expect_refusal("map f nowhere t", 2, "nowhere: no such file or folder")
    expect_refusal("map f g wet", 2, "'wet' isn't one of the names: t, big")
    expect_refusal("map f g t --hour 3", 2, "hour 3 isn't one of the hours: 0, 6")
    expect_refusal(
      "draft f g",
      1,
      `the formulas have no line such as: warn "Frost" where cold covers 30%`,
    )
    expect_refusal("map g g t", 1, "g:1:6: expected '='")
    expect_refusal(
      "map f f t",
      1,
      "f:1: expected cell, missing, district, step, map, grid or hour, but found 'big'",
    )

    write_file("huge", "x = t * 10000000000")
    expect_refusal("map huge g x", 1, "huge:1:9: expected a number between -9e9 and 9e9")
  })
}

test "a reader that goes away ends the tool with 141" with scenarios {
  with_files("", bay, () => {
    process = start_command("map f g t")
    process.close_output()
    expect process.wait_for_exit(1m) == 141
  })
}

const example_formulas: [u8] = embed "../examples/ice.formulas"
const example_forecast: [u8] = embed "../examples/fjord.forecast"

test "the example gives the summary and the periods that README.md shows" with scenarios {
  with_files(example_formulas, example_forecast, () => {
    expect_output(
      "draft f g --summary",
      """
        Summary: Freezing rain, where ice covers 15%
           Hour         0     3     6
        N  North Shore  -     -     -
        S  South Shore  -     -     -
        I  Outer Isle   -     -     -
        V  Long Valley  -  WARN  WARN
        H  High Fell    -     -     ?
        E  East Moor    -     -     -
        """,
    )
    expect_output(
      "draft f g --periods",
      """
        Periods: Freezing rain, where ice covers 15%
        V  Long Valley  hours 3 to 6
        Unknown at hour 6: H
        All clear: N, S, I, E
        """,
    )
  })
}

// Changes one byte, or cuts the input off there.
fn damaged(input: [u8], position: u16, new_byte: u8?) -> List<u8> {
  var bytes = copy input
  index = Int(position) % bytes.size
  if new_byte is some(byte) { bytes[index] = byte } else { bytes.truncate(index) }
  bytes
}

test "a damaged file gives a draft or one message" (position: u16, new_byte: u8?, is_forecast: Bool)
    with scenarios {
  with_files(example_formulas, example_forecast, () => {
    if is_forecast {
      write_file("g", damaged(example_forecast, position, new_byte))
    } else {
      write_file("f", damaged(example_formulas, position, new_byte))
    }

    outcome = run_command("draft f g --summary")
    if outcome.exit_code == 0 {
      expect outcome.stdout.contains("Summary: ") and outcome.stderr.is_empty()
    } else {
      is_text = new_byte is not some(128..=255)
      expect outcome.exit_code == if is_text { 1 } else { 2 }
      expect outcome.stdout.is_empty() and outcome.stderr.lines().size == 1
    }
  })
}
