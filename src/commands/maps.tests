// What `map` and `districts` draw.
import server/scenarios { run_command }
import ./helpers { bay, expect_output, with_files }

test "map draws each hour" with scenarios {
  with_files("cold = t < 0", bay, () => {
    expect_output(
      "map f g cold",
      """
        Hour 0: cold = t < 0
          1 2 3 4
        1 # . ~ ?
        2 . # ~ .
        # yes  . no  ? unknown  ~ sea

        Hour 6: cold = t < 0
          1 2 3 4
        1 . . ~ .
        2 . . ~ #
        # yes  . no  ? unknown  ~ sea
        """,
    )
    expect_output(
      "map f g t --hour 0",
      """
        Hour 0: t
             1    2    3    4
        1 -1.3  3.0    ~    ?
        2  0.0 -2.0    ~  4.0
        ? missing  ~ sea
        """,
    )
    expect run_command("map f g t --places 2").stdout.contains("-1.26")
  })
}

test "districts draws the districts" with scenarios {
  with_files("", bay, () => {
    expect_output(
      "districts g",
      """
          1 2 3 4
        1 N N ~ N
        2 S S ~ .
        . no district  ~ sea

        N  North  3 cells
        S  South  2 cells
        """,
    )
  })
}
