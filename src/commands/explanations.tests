// What `explain` prints.
import server/scenarios { run_command }
import ./helpers { bay, expect_output, expect_refusal, fixed_grid, forecast_text, grid, with_files }

test "explain shows a cell's calculation, and its district's verdict" with scenarios {
  with_files(`cold = t < 0  warn "Frost" where cold covers 50%`, bay, () => {
    expect_output(
      "explain f g cold --row 2 --column 2 --hour 0",
      """
        Hour 0, row 2, column 2, in district S
        cold = t < 0  ->  yes
          t  ->  -2
        Frost, where cold covers 50%: S qualifies (1 of 2 valid cells, needs 1)
        """,
    )
    expect_output(
      "explain f g t -r 1 -c 3 --hour 6",
      "Hour 6, row 1, column 3 is at sea, and has no values.",
    )
    expect run_command("explain f g t -r 0 -c 1").exit_code == 2
    expect_refusal("explain f g t -r 3 -c 1", 2, "the map has rows 1 to 2 and columns 1 to 4")
    expect_refusal("explain f g t -r 1 -c 5", 2, "the map has rows 1 to 2 and columns 1 to 4")
  })
}

test "explain follows a window to another hour" with scenarios {
  source = """
    sum = total(rain, last 6 hours)
    soon = ever(sum >= 10, next 9 hours)
    """
  rows = [(0, "1"), (3, "4"), (6, "7.5"), (9, "3")]
  supplied = forecast_text(["district A Vale", "step 3 hours"], "A", [grid("rain", rows)])
  with_files(source, supplied, () => {
    expect_output(
      "explain f g soon --row 1 --column 1 --hour 0",
      """
        Hour 0, row 1, column 1, in district A
        soon = ever(sum >= 10, next 9 hours)  ->  yes
          | hour 3: no
          | hour 6: yes
          | hour 9: yes
          at hour 6: sum >= 10  ->  yes
            sum = total(rain, last 6 hours)  ->  11.5
              | hour 3: 4
              | hour 6: 7.5
              rain  ->  7.5
        """,
    )
  })
}

test "explain notes a split step, and time that the forecast lacks" with scenarios {
  source = "flood = reaches(rain, limit, last 10 hours)"
  rain = grid("rain", [(3, "40"), (9, "?"), (12, "12")])
  limit = grid("limit", [(3, "10"), (9, "10"), (12, "30")])
  with_files(source, forecast_text(["district A Vale", "step 3 hours"], "A", [rain, limit]), () => {
    expect_output(
      "explain f g flood --row 1 --column 1 --hour 12",
      """
        Hour 12, row 1, column 1, in district A
        flood = reaches(rain, limit, last 10 hours)  ->  unknown
          | hour 3: 40, partly outside
          | hour 9: missing
          | hour 12: 12
          | the forecast lacks some of this time
          at hour 9: rain  ->  missing
          limit  ->  30
        """,
    )
  })
}

test "explain gives a district's counts, or says that too few cells are valid" with scenarios {
  source = """
    x = district_highest(r) + district_percent(r > 1)
    """
  rain = grid("r", [(0, "1 2 6 2"), (3, "1 ? ? 2")])
  supplied = forecast_text(["district A Vale"], "A A A A", [rain], cell_km: 2)
  with_files(source, supplied, () => {
    expect_output(
      "explain f g x --row 1 --column 1",
      """
        Hour 0, row 1, column 1, in district A
        x = district_highest(r) + district_percent(r > 1)  ->  81
          district_highest(r)  ->  6
            | district A: the highest of 4 valid cells
            at row 1, column 3: r  ->  6
          district_percent(r > 1)  ->  75
            | district A: 3 of 4 valid cells
            r > 1  ->  no
              r  ->  1

        Hour 3, row 1, column 1, in district A
        x = district_highest(r) + district_percent(r > 1)  ->  missing
          district_highest(r)  ->  missing
            | district A: only 2 of 4 cells valid, needs 3
            r  ->  1
          district_percent(r > 1)  ->  missing
            | district A: only 2 of 4 cells valid, needs 3
            r > 1  ->  no
              r  ->  1
        """,
    )
  })
}

test "explain shows the steps of a fixed piece at every hour" with scenarios {
  source = """
    valley = e < smooth(e, 2 km) - 20
    ice = valley and spread(r >= 2, 2 km)
    warn "Ice" where ice covers 1 cell
    """
  grids = [fixed_grid("e", "90 10 50"), grid("r", [(0, "3 0 0"), (3, "0 0 4")])]
  supplied = forecast_text(["district A Vale"], "A A A", grids, cell_km: 2)
  with_files(source, supplied, () => {
    expect_output(
      "explain f g ice --row 1 --column 2",
      """
        Hour 0, row 1, column 2, in district A
        ice = valley and spread(r >= 2, 2 km)  ->  yes
          valley = e < smooth(e, 2 km) - 20  ->  yes
            e  ->  10
            smooth(e, 2 km) - 20  ->  30
              smooth(e, 2 km)  ->  50
                | the mean of 3 valid cells, whose sum is 150
                |    1  2  3
                | 1 90 10 50
                e  ->  10
          spread(r >= 2, 2 km)  ->  yes
            | 3 cells in reach over land: 1 yes, 2 no, 0 unknown
            |   1 2 3
            | 1 # . .
            at row 1, column 1: r >= 2  ->  yes
              r  ->  3
        Ice, where ice covers 1 cell: A qualifies (1 of 3 valid cells, needs 1)

        Hour 3, row 1, column 2, in district A
        ice = valley and spread(r >= 2, 2 km)  ->  yes
          valley = e < smooth(e, 2 km) - 20  ->  yes
            e  ->  10
            smooth(e, 2 km) - 20  ->  30
              smooth(e, 2 km)  ->  50
                | the mean of 3 valid cells, whose sum is 150
                |    1  2  3
                | 1 90 10 50
                e  ->  10
          spread(r >= 2, 2 km)  ->  yes
            | 3 cells in reach over land: 1 yes, 2 no, 0 unknown
            |   1 2 3
            | 1 . . #
            at row 1, column 3: r >= 2  ->  yes
              r  ->  4
        Ice, where ice covers 1 cell: A qualifies (1 of 3 valid cells, needs 1)
        """,
    )
  })
}
