// Which districts a draft warns, and the reasons that it gives.
import server/scenarios { run_command }
import ./helpers { bay, expect_output, fixed_grid, forecast_text, grid, with_files }

test "draft gives each hour's map and verdicts, and a summary" with scenarios {
  with_files(`cold = t < 0  warn "Frost" where cold covers 50%`, bay, () => {
    expect_output(
      "draft f g",
      """
        Hour 0: Frost, where cold covers 50%
          1 2 3 4
        1 o : ~ ?
        2 + # ~ .
        # met, warned  + rest of a warned district  o met, not warned
        : rest of an unknown district  ? missing  . not met  ~ sea

        N  North  unknown    only 2 of 3 cells valid, needs 3
        S  South  qualifies  1 of 2 valid cells, needs 1

        Hour 6: Frost, where cold covers 50%
          1 2 3 4
        1 . . ~ .
        2 . . ~ o
        # met, warned  + rest of a warned district  o met, not warned
        : rest of an unknown district  ? missing  . not met  ~ sea

        N  North  clear  0 of 3 valid cells, needs 2
        S  South  clear  0 of 2 valid cells, needs 1

        Summary: Frost, where cold covers 50%
           Hour      0  6
        N  North     ?  -
        S  South  WARN  -
        """,
    )
  })
}

test "each warning goes by its own condition" with scenarios {
  source = """
    cold = t < 0  warn "Frost" where cold covers 1 cell
    mild = t > 0  warn "Thaw" where mild covers 1 cell
    """
  with_files(source, bay, () => {
    expect_output(
      "draft f g --summary",
      """
        Summary: Frost, where cold covers 1 cell
           Hour      0  6
        N  North  WARN  -
        S  South  WARN  -

        Summary: Thaw, where mild covers 1 cell
           Hour      0     6
        N  North  WARN  WARN
        S  South     -  WARN
        """,
    )
  })
}

test "draft says when missing cells could tip a verdict" with scenarios {
  source = """
    need 60% valid
    cold = t < 0
    warn "Half" where cold covers 50%
    warn "Most" where cold covers 60%
    warn "Two" where cold covers 2 cells
    warn "One" where cold covers 1 cell
    """
  with_files(source, bay, () => {
    printed = run_command("draft f g --hour 0").stdout
    expect printed.lines().filter(line => line.starts_with("N") and line.contains("valid")) == [
      "N  North  qualifies  1 of 2 valid cells, needs 1; 1 missing, which could tip it",
      "N  North  unknown  1 of 2 valid cells, needs 2; 1 missing, which could tip it",
      "N  North  unknown  1 of 2 valid cells, needs 2; 1 missing, which could tip it",
      "N  North  qualifies  1 of 2 valid cells, needs 1; 1 missing",
    ]
  })
}

test "an hour that lacks a grid is unknown, and the draft says why" with scenarios {
  with_files(`cold = t < 0  warn "Frost" where cold covers 1 cell`, "{bay}\nhour 9", () => {
    expect_output(
      "draft f g --summary --hour 9 --hour 0",
      """
        Hour 9 has no grid t, so it's missing in every cell.

        Summary: Frost, where cold covers 1 cell
           Hour      0  9
        N  North  WARN  ?
        S  South  WARN  ?
        """,
    )
  })
}

test "a district whose valleys have no data isn't cleared by its hills" with scenarios {
  rain = grid("rain", [(0, "5 5 5 5"), (3, "? ? ? ?"), (6, "? 0 ? ?")])
  height = fixed_grid("height", "500 50 500 500")
  supplied = forecast_text(["district V Vale"], "V V V V", [height, rain])
  with_files(`ice = height < 100 and rain > 0  warn "Ice" where ice covers 25%`, supplied, () => {
    expect_output(
      "draft f g --summary",
      """
        Summary: Ice, where ice covers 25%
           Hour     0  3  6
        V  Vale  WARN  ?  -
        """,
    )
  })
}

test "a flood that's certain is warned, though an hour of its window is left out" with scenarios {
  source = `flood = reaches(rain, 50, last 2 hours)  warn "Flood" where flood covers 30%`
  header = ["step 1 hour", "district A Vale", "district B Moor"]
  rows = [(1, "0 0 0 0 0 0 0 0"), (2, "0 0 0 0 0 0 0 0"), (4, "80 80 0 0 80 0 0 0")]
  supplied = forecast_text(header, "A A A A B B B B", [grid("rain", rows)])
  with_files(source, supplied, () => {
    expect_output(
      "draft f g --hour 4",
      """
        Hour 4: Flood, where flood covers 30%
          1 2 3 4 5 6 7 8
        1 # # ? ? o ? ? ?
        # met, warned  + rest of a warned district  o met, not warned
        : rest of an unknown district  ? missing  . not met  ~ sea

        A  Vale  qualifies  2 of all 4 cells, needs 2; 2 missing
        B  Moor  unknown    only 1 of 4 cells valid, needs 3

        Summary: Flood, where flood covers 30%
           Hour     4
        A  Vale  WARN
        B  Moor     ?
        """,
    )
  })
}

test "with few valid cells, a count or a share of all the cells still warns" with scenarios {
  source = """
    cold = t <= 0
    warn "Frost" where cold covers 2 cells
    warn "Wide frost" where cold covers 41%
    """
  supplied = forecast_text(["district A Vale"], "A A A A A", [grid("t", [(0, "-1 -2 3 ? ?")])])
  with_files(source, supplied, () => {
    expect_output(
      "explain f g cold --row 1 --column 1",
      """
        Hour 0, row 1, column 1, in district A
        cold = t <= 0  ->  yes
          t  ->  -1
        Frost, where cold covers 2 cells: A qualifies (2 of all 5 cells, needs 2; 2 missing)
        Wide frost, where cold covers 41%: A unknown (only 3 of 5 cells valid, needs 4)
        """,
    )
  })
}
