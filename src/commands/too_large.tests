// Results that are too large.
import server/scenarios { start_command }
import ./helpers { expect_output, fixed_grid, forecast_text, grid, with_files }

const drifting = `fluffy = ratio >= 12  warn "Drifting snow" where fluffy covers 50%`

const trace_of_liquid = forecast_text(["district A Vale"], "A A A A", [
  grid("snow", [(0, "5 120 60 9")]),
  grid("liquid", [(0, "1 0.00000001 4 1")]),
])

const too_large = "warnmap: hour 0, row 1, column 2: snow / liquid is too large\n"

test "a guarded division that's too large at one cell doesn't lose the draft" with scenarios {
  grids = [grid("snow", [(0, "0 120 60 12")]), grid("liquid", [(0, "0 0.00000001 4 1")])]
  supplied = forecast_text(["district A Vale"], "A A A A", grids)
  with_files("ratio = if liquid > 0.1 then snow / liquid else 0  {drifting}", supplied, () => {
    expect_output(
      "draft f g",
      """
        Hour 0: Drifting snow, where fluffy covers 50%
          1 2 3 4
        1 + + # #
        # met, warned  + rest of a warned district  o met, not warned
        : rest of an unknown district  ? missing  . not met  ~ sea

        A  Vale  qualifies  2 of 4 valid cells, needs 2

        Summary: Drifting snow, where fluffy covers 50%
           Hour     0
        A  Vale  WARN
        """,
      stderr: too_large,
    )
    expect_output(
      "explain f g ratio --row 1 --column 2",
      """
        Hour 0, row 1, column 2, in district A
        ratio = if liquid > 0.1 then snow / liquid else 0  ->  0
          liquid > 0.1  ->  no
            liquid  ->  0.00000001
          snow / liquid  ->  missing
            | too large
            snow  ->  120
            liquid  ->  0.00000001
        """,
      stderr: too_large,
    )
  })
}

test "a result that's too large is missing, so it can't clear a district" with scenarios {
  with_files("ratio = snow / liquid  {drifting}", trace_of_liquid, () => {
    expect_output(
      "map f g ratio",
      """
        Hour 0: ratio = snow / liquid
             1    2    3    4
        1  5.0    ? 15.0  9.0
        ? missing  ~ sea
        """,
      stderr: too_large,
    )
    expect_output(
      "draft f g",
      """
        Hour 0: Drifting snow, where fluffy covers 50%
          1 2 3 4
        1 : ? o :
        # met, warned  + rest of a warned district  o met, not warned
        : rest of an unknown district  ? missing  . not met  ~ sea

        A  Vale  unknown  1 of 3 valid cells, needs 2; 1 missing, which could tip it

        Summary: Drifting snow, where fluffy covers 50%
           Hour  0
        A  Vale  ?
        """,
      stderr: too_large,
    )
  })
}

test "a result that's too large is reported even if the reader goes away" with scenarios {
  with_files("ratio = snow / liquid", trace_of_liquid, () => {
    process = start_command("map f g ratio")
    process.close_output()
    expect process.wait_for_exit(1m) == 141
    expect process.stderr() == too_large
  })
}

test "a fixed piece that's too large is reported at the first hour that a window takes"
    with scenarios {
  source = """
    big = lowest(e * 1000000000, 0 km) / 1000000000
    later = total(big, next 3 hours)
    """
  supplied = forecast_text(["step 3 hours"], ". .", [fixed_grid("e", "5 50")], cell_km: 2)
    + "hour 0\nhour 3\nhour 6\nhour 9"
  with_files(source, supplied, () => {
    expect_output(
      "map f g later --places 0 --hour 3 --hour 9",
      """
        Hour 3: later = total(big, next 3 hours)
          1 2
        1 5 ?
        ? missing  ~ sea

        Hour 9: later = total(big, next 3 hours)
          1 2
        1 ? ?
        ? missing  ~ sea
        """,
      stderr: "warnmap: hour 6, row 1, column 2: e * 1000000000 is too large\n",
    )
  })
}
