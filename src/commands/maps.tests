// What `map` and `districts` draw.
import server/scenarios { run_command }
import ./helpers { bay, expect_output, forecast_text, grid, with_files }

test "map draws each hour" with scenarios {
  with_files("cold = t < 0", bay, () => {
    expect_output(
      "map f g cold",
      """
        Hour 0: cold = t < 0
          1 2 3 4
        1 # . ~ ?
        2 . # ~ .
        # yes  . no  ? unknown  ~ sea

        Hour 6: cold = t < 0
          1 2 3 4
        1 . . ~ .
        2 . . ~ #
        # yes  . no  ? unknown  ~ sea
        """,
    )
    expect_output(
      "map f g t --hour 0",
      """
        Hour 0: t
             1    2    3    4
        1 -1.3  3.0    ~    ?
        2  0.0 -2.0    ~  4.0
        ? missing  ~ sea
        """,
    )
    expect run_command("map f g t --places 2").stdout.contains("-1.26")
  })
}

test "districts draws the districts" with scenarios {
  with_files("", bay, () => {
    expect_output(
      "districts g",
      """
          1 2 3 4
        1 N N ~ N
        2 S S ~ .
        . no district  ~ sea

        N  North  3 cells
        S  South  2 cells
        """,
    )
  })
}

test "districts are listed as they're declared, and a long code widens the map" with scenarios {
  supplied =
    forecast_text(["district Z2 High Fell", "district A Vale"], "A A ~ Z2\nA . ~ ~", []) + "hour 0"
  with_files("", supplied, () => {
    expect_output(
      "districts g",
      """
           1  2  3  4
        1  A  A  ~ Z2
        2  A  .  ~  ~
        . no district  ~ sea

        Z2  High Fell   1 cell
        A   Vale       3 cells
        """,
    )
  })
}

test "a neighborhood leaves out gaps and the far shore" with scenarios {
  source = """
    mean = smooth(r, 4 km)
    low = lowest(r, 1 cell)
    near = spread(r > 8, 2 km)
    """
  supplied = forecast_text([], ". . . . ~ . .", [grid("r", [(0, "9 1 2 ? 50 0 5")])], cell_km: 2)
  with_files(source, supplied, () => {
    expect_output(
      "map f g mean low near",
      """
        Hour 0: mean = smooth(r, 4 km)
            1   2   3   4   5   6   7
        1 4.0 4.0 4.0   ?   ~ 2.5 2.5
        ? missing  ~ sea

        Hour 0: low = lowest(r, 1 cell)
            1   2   3   4   5   6   7
        1 1.0 1.0 1.0   ?   ~ 0.0 0.0
        ? missing  ~ sea

        Hour 0: near = spread(r > 8, 2 km)
          1 2 3 4 5 6 7
        1 # # ? ? ~ . .
        # yes  . no  ? unknown  ~ sea
        """,
    )
  })
}

test "a gap beside a patch only leaves open what it could change" with scenarios {
  source = """
    p = patches(r > 0)
    big = large(p, 8 km2)
    heavy = containing(p, r > 5)
    size = area(p)
    """
  rain = grid("r", [(0, "1 9 0 1 ? 0 7 2")])
  supplied = forecast_text([], ". . . . . . ~ .", [rain], cell_km: 2)
  with_files(source, supplied, () => {
    expect_output(
      "map f g p big heavy size --places 0",
      """
        Hour 0: p = patches(r > 0)
          1 2 3 4 5 6 7 8
        1 1 1 . 2 ? . ~ 3
        1, 2, ... a patch  . none  ? unknown  ~ sea

        Hour 0: big = large(p, 8 km2)
          1 2 3 4 5 6 7 8
        1 # # . ? ? . ~ .
        # yes  . no  ? unknown  ~ sea

        Hour 0: heavy = containing(p, r > 5)
          1 2 3 4 5 6 7 8
        1 # # . ? ? . ~ .
        # yes  . no  ? unknown  ~ sea

        Hour 0: size = area(p)
          1 2 3 4 5 6 7 8
        1 8 8 0 ? ? 0 ~ 4
        ? missing  ~ sea
        """,
    )
  })
}
