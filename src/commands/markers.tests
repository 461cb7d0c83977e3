// The forecast's markers for missing values, and the words that could be mistaken for them.
import server/scenarios { run_command, write_file }
import ./helpers { expect_output, expect_refusal, forecast_text, frost, grid, with_files }

const wet = `wet = rain >= 2  warn "Rain" where wet covers 50%`

test "a district whose gaps were written in single precision isn't cleared" with scenarios {
  rain = grid("rain", [(0, "-999.900024 -999.900024 -999.900024 3")])
  with_files(wet, forecast_text(["missing -999.9", "district A Vale"], "A A A A", [rain]), () => {
    expect_output(
      "draft f g",
      """
        Hour 0: Rain, where wet covers 50%
          1 2 3 4
        1 ? ? ? o
        # met, warned  + rest of a warned district  o met, not warned
        : rest of an unknown district  ? missing  . not met  ~ sea

        A  Vale  unknown  only 1 of 4 cells valid, needs 3

        Summary: Rain, where wet covers 50%
           Hour  0
        A  Vale  ?
        """,
    )
  })
}

test "each marker covers its own values, and any other that's out of range is refused"
    with scenarios {
  header = ["missing 9.96921e36", "missing 1e20", "district A Vale"]
  covered = grid("rain", [(0, "9.969209968386869e36 1.00000002e+20 0 2.5")])
  with_files(wet, forecast_text(header, "A A A A", [covered]), () => {
    expect run_command("map f g rain").stdout.contains("\n1   ?   ? 0.0 2.5\n")

    write_file("g", forecast_text(header, "A A A A", [grid("rain", [(0, "1.00001e20 1 0 2.5")])]))
    expect_refusal(
      "map f g rain",
      1,
      "g:9: '1.00001e20' isn't a number between -9e9 and 9e9, or '?' for a missing one",
    )
  })
}

test "a gap written as -1.#IND is a mistake, unless it's a declared marker" with scenarios {
  supplied = forecast_text(["district A Vale"], "A A", [grid("t", [(0, "5 -1.#IND")])])
  with_files(frost, supplied, () => {
    expect_refusal(
      "draft f g --periods",
      1,
      "g:7: '-1.#IND' isn't a number between -9e9 and 9e9, or '?' for a missing one",
    )
  })
}

test "a # inside a word only starts a comment in the formulas" with scenarios {
  source = """
    cold = t <= 0# at or below freezing
    warn "Frost" where cold covers 50%
    """
  supplied = """
    #From the old model
    cell 5 km
    missing -1.#IND # its gap
    district A Area#1 #the vale
    map
    A A A A
    hour 0
    grid t
    -1.#IND -1 -1 5\t# one gap
    """
  with_files(source, supplied, () => {
    expect_output(
      "draft f g",
      """
        Hour 0: Frost, where cold covers 50%
          1 2 3 4
        1 ? # # +
        # met, warned  + rest of a warned district  o met, not warned
        : rest of an unknown district  ? missing  . not met  ~ sea

        A  Area#1  qualifies  2 of 3 valid cells, needs 2; 1 missing

        Summary: Frost, where cold covers 50%
           Hour       0
        A  Area#1  WARN
        """,
    )
  })
}

test "a row can begin with a word of the header, as a marker or at sea" with scenarios {
  map = "A A\n~ A\n~ A\n~ A"
  rows = "missing 5\nmap 1\ncell missing\ndistrict 2"
  supplied = forecast_text(["district A Vale", "missing missing"], map, [grid("t", [(0, rows)])])
  with_files(frost, supplied, () => {
    expect_output(
      "map f g t",
      """
        Hour 0: t
            1   2
        1   ? 5.0
        2   ~ 1.0
        3   ~   ?
        4   ~ 2.0
        ? missing  ~ sea
        """,
    )
  })
}

test "`hour` and `grid` can't be markers" with scenarios {
  word = each("hour", "grid")
  supplied = forecast_text(["district A Vale", "missing {word}"], "A A", [grid("t", [(0, "5 1")])])
  with_files(frost, supplied, () => {
    expect_refusal(
      "map f g t",
      1,
      "g:3: '{word}' can't be a marker, since no row can begin with it",
    )
  })
}
