// The functions of time.
import server/scenarios
import ./helpers { expect_output, expect_refusal, forecast_text, grid, with_files }

test "a total adds up the steps in its window" with scenarios {
  source = "total = total(rain, last 6 hours)"
  rows = [(0, "1 0 2 ~"), (3, "2.5 ? 0 ~"), (6, "4 1 0 ~"), (9, "0 3 7 ~")]
  supplied = forecast_text(["district A Vale", "step 3 hours"], "A A A ~", [grid("rain", rows)])
  with_files(source, supplied, () => {
    expect_output(
      "map f g total",
      """
        Hour 0: total = total(rain, last 6 hours)
          1 2 3 4
        1 ? ? ? ~
        ? missing  ~ sea

        Hour 3: total = total(rain, last 6 hours)
            1   2   3   4
        1 3.5   ? 2.0   ~
        ? missing  ~ sea

        Hour 6: total = total(rain, last 6 hours)
            1   2   3   4
        1 6.5   ? 0.0   ~
        ? missing  ~ sea

        Hour 9: total = total(rain, last 6 hours)
            1   2   3   4
        1 4.0 4.0 7.0   ~
        ? missing  ~ sea
        """,
    )
  })
}

test "`reaches` can warn across a gap, where a threshold on a total can't" with scenarios {
  source = """
    flood = reaches(rain, 50, last 18 hours)
    summed = total(rain, last 18 hours) >= 50
    warn "Flood" where flood covers 50%
    warn "By total" where summed covers 50%
    """
  rows = [(6, "30 5 0"), (12, "25 5 0"), (24, "50 5 0"), (30, "0 45 0"), (36, "0 0 1")]
  supplied = forecast_text(
    ["district A Vale", "step 6 hours", "district B Moor", "district C Fell"],
    "A B C",
    [grid("rain", rows)],
  )
  with_files(source, supplied, () => {
    expect_output(
      "draft f g --summary",
      """
        Summary: Flood, where flood covers 50%
           Hour  6    12    24    30    36
        A  Vale  ?  WARN  WARN  WARN  WARN
        B  Moor  ?     ?     ?  WARN  WARN
        C  Fell  ?     ?     ?     ?     -

        Summary: By total, where summed covers 50%
           Hour  6  12  24  30    36
        A  Vale  ?   ?   ?   ?  WARN
        B  Moor  ?   ?   ?   ?  WARN
        C  Fell  ?   ?   ?   ?     -
        """,
    )
  })
}

test "a window can span a change of step" with scenarios {
  source = """
    past = total(rain, last 4 hours)
    coming = total(rain, next 4 hours)
    worst = peak(rain, next 4 hours)
    """
  rows = [(1, "1 0"), (2, "2 0"), (3, "4 1"), (6, "8 0.5"), (9, "16 0")]
  supplied = forecast_text(["district A Vale", "step 1 hour", "step 3 hours after 3"], "A A", [
    grid("rain", rows),
  ])
  with_files(source, supplied, () => {
    expect_output(
      "map f g past coming worst --hour 2 --hour 3 --hour 6",
      """
        Hour 2: past = total(rain, last 4 hours)
          1 2
        1 ? ?
        ? missing  ~ sea

        Hour 2: coming = total(rain, next 4 hours)
             1    2
        1 12.0  1.5
        ? missing  ~ sea

        Hour 2: worst = peak(rain, next 4 hours)
            1   2
        1 8.0 1.0
        ? missing  ~ sea

        Hour 3: past = total(rain, last 4 hours)
          1 2
        1 ? ?
        ? missing  ~ sea

        Hour 3: coming = total(rain, next 4 hours)
          1 2
        1 ? ?
        ? missing  ~ sea

        Hour 3: worst = peak(rain, next 4 hours)
             1    2
        1 16.0  0.5
        ? missing  ~ sea

        Hour 6: past = total(rain, last 4 hours)
             1    2
        1 12.0  1.5
        ? missing  ~ sea

        Hour 6: coming = total(rain, next 4 hours)
          1 2
        1 ? ?
        ? missing  ~ sea

        Hour 6: worst = peak(rain, next 4 hours)
          1 2
        1 ? ?
        ? missing  ~ sea
        """,
    )
  })
}

test "`always` and `ever` are only unknown if a gap leaves them open" with scenarios {
  source = """
    cold = t <= 0
    lasting = always(cold, last 3 hours)
    touched = ever(cold, last 3 hours)
    near = always(spread(cold, 5 km), last 3 hours)
    longer = always(cold, last 4 hours)
    """
  rows = [(0, "-1 -1 2 2 ~ 3"), (1, "-2 ? ? 1 ~ 1"), (2, "0 -1 3 1 ~ -4")]
  supplied = forecast_text(["district A Vale", "step 1 hour"], "A A A A ~ A", [grid("t", rows)])
  with_files(source, supplied, () => {
    expect_output(
      "map f g lasting touched near longer --hour 2",
      """
        Hour 2: lasting = always(cold, last 3 hours)
          1 2 3 4 5 6
        1 # ? . . ~ .
        # yes  . no  ? unknown  ~ sea

        Hour 2: touched = ever(cold, last 3 hours)
          1 2 3 4 5 6
        1 # # ? . ~ #
        # yes  . no  ? unknown  ~ sea

        Hour 2: near = always(spread(cold, 5 km), last 3 hours)
          1 2 3 4 5 6
        1 # # ? . ~ .
        # yes  . no  ? unknown  ~ sea

        Hour 2: longer = always(cold, last 4 hours)
          1 2 3 4 5 6
        1 ? ? . . ~ .
        # yes  . no  ? unknown  ~ sea
        """,
    )
  })
}

test "`earlier` reads exactly one hour" with scenarios {
  source = """
    fall = earlier(t, 6 hours) - t
    last = trough(t, last 6 hours)
    mild = earlier(t > 5, 3 hours)
    between = earlier(t, 1 hour)
    """
  rows = [(0, "12 5 ?"), (3, "9 6 4"), (6, "-2 4 1")]
  supplied = forecast_text(["district A Vale", "step 3 hours"], "A A A", [grid("t", rows)])
  with_files(source, supplied, () => {
    expect_output(
      "map f g fall last mild between --hour 6",
      """
        Hour 6: fall = earlier(t, 6 hours) - t
             1    2    3
        1 14.0  1.0    ?
        ? missing  ~ sea

        Hour 6: last = trough(t, last 6 hours)
             1    2    3
        1 -2.0  4.0  1.0
        ? missing  ~ sea

        Hour 6: mild = earlier(t > 5, 3 hours)
          1 2 3
        1 # # .
        # yes  . no  ? unknown  ~ sea

        Hour 6: between = earlier(t, 1 hour)
          1 2 3
        1 ? ? ?
        ? missing  ~ sea
        """,
    )
  })
}

test "a window needs a step line" with scenarios {
  source = "sum = total(rain, last 6 hours)"
  rows = [(3, "1"), (6, "2")]
  supplied = forecast_text(["district A Vale"], "A", [grid("rain", rows)])
  with_files(source, supplied, () => {
    expect_refusal(
      "map f g sum",
      1,
      "f:1:19: a window needs a line such as 'step 3 hours' in the forecast",
    )
  })
}
