// These tests run the real main on a simulated machine.
import random
import server/scenarios { run_command, start_command, write_file }
import ./commands/helpers {
  expect_output, expect_refusal, fixed_grid, forecast_text, grid, with_files,
}
import ./plain_output
import ./samples { Recipe }

const bay = """
  cell 2 km
  district N North
  district S South
  map
  N N ~ N
  S S ~ .
  hour 0
  grid t
  -1.26 3 ~ ?
  0 -2 ~ 4
  hour 6
  grid t
  1 1 ~ 1
  1 1 ~ -1
  """

test "map draws each hour" with scenarios {
  with_files("cold = t < 0", bay, () => {
    expect_output(
      "map f g cold",
      """
        Hour 0: cold = t < 0
          1 2 3 4
        1 # . ~ ?
        2 . # ~ .
        # yes  . no  ? unknown  ~ sea

        Hour 6: cold = t < 0
          1 2 3 4
        1 . . ~ .
        2 . . ~ #
        # yes  . no  ? unknown  ~ sea
        """,
    )
    expect_output(
      "map f g t --hour 0",
      """
        Hour 0: t
             1    2    3    4
        1 -1.3  3.0    ~    ?
        2  0.0 -2.0    ~  4.0
        ? missing  ~ sea
        """,
    )
    expect run_command("map f g t --places 2").stdout.contains("-1.26")
  })
}

test "draft gives each hour's map and verdicts, and a summary" with scenarios {
  with_files(`cold = t < 0  warn "Frost" where cold covers 50%`, bay, () => {
    expect_output(
      "draft f g",
      """
        Hour 0: Frost, where cold covers 50%
          1 2 3 4
        1 o : ~ ?
        2 + # ~ .
        # met, warned  + rest of a warned district  o met, not warned
        : rest of an unknown district  ? missing  . not met  ~ sea

        N  North  unknown    only 2 of 3 cells valid, needs 3
        S  South  qualifies  1 of 2 valid cells, needs 1

        Hour 6: Frost, where cold covers 50%
          1 2 3 4
        1 . . ~ .
        2 . . ~ o
        # met, warned  + rest of a warned district  o met, not warned
        : rest of an unknown district  ? missing  . not met  ~ sea

        N  North  clear  0 of 3 valid cells, needs 2
        S  South  clear  0 of 2 valid cells, needs 1

        Summary: Frost, where cold covers 50%
           Hour      0  6
        N  North     ?  -
        S  South  WARN  -
        """,
    )
  })
}

test "draft says when missing cells could tip a verdict" with scenarios {
  source = """
    need 60% valid
    cold = t < 0
    warn "Half" where cold covers 50%
    warn "Most" where cold covers 60%
    warn "Two" where cold covers 2 cells
    warn "One" where cold covers 1 cell
    """
  with_files(source, bay, () => {
    printed = run_command("draft f g --hour 0").stdout
    expect printed.lines().filter(line => line.starts_with("N") and line.contains("valid")) == [
      "N  North  qualifies  1 of 2 valid cells, needs 1; 1 missing, which could tip it",
      "N  North  unknown  1 of 2 valid cells, needs 2; 1 missing, which could tip it",
      "N  North  unknown  1 of 2 valid cells, needs 2; 1 missing, which could tip it",
      "N  North  qualifies  1 of 2 valid cells, needs 1; 1 missing",
    ]
  })
}

test "an hour that lacks a grid is unknown, and the draft says why" with scenarios {
  with_files(`cold = t < 0  warn "Frost" where cold covers 1 cell`, "{bay}\nhour 9", () => {
    expect_output(
      "draft f g --summary --hour 9 --hour 0",
      """
        Hour 9 has no grid t, so it's missing in every cell.

        Summary: Frost, where cold covers 1 cell
           Hour      0  9
        N  North  WARN  ?
        S  South  WARN  ?
        """,
    )
  })
}

test "explain shows a cell's calculation, and its district's verdict" with scenarios {
  with_files(`cold = t < 0  warn "Frost" where cold covers 50%`, bay, () => {
    expect_output(
      "explain f g cold --row 2 --column 2 --hour 0",
      """
        Hour 0, row 2, column 2, in district S
        cold = t < 0  ->  yes
          t  ->  -2
        Frost, where cold covers 50%: S qualifies (1 of 2 valid cells, needs 1)
        """,
    )
    expect_output(
      "explain f g t -r 1 -c 3 --hour 6",
      "Hour 6, row 1, column 3 is at sea, and has no values.",
    )
    expect run_command("explain f g t -r 0 -c 1").exit_code == 2
    expect_refusal("explain f g t -r 3 -c 1", 2, "the map has rows 1 to 2 and columns 1 to 4")
    expect_refusal("explain f g t -r 1 -c 5", 2, "the map has rows 1 to 2 and columns 1 to 4")
  })
}

test "districts draws the districts" with scenarios {
  with_files("", bay, () => {
    expect_output(
      "districts g",
      """
          1 2 3 4
        1 N N ~ N
        2 S S ~ .
        . no district  ~ sea

        N  North  3 cells
        S  South  2 cells
        """,
    )
  })
}

test "each kind of mistake has its message and exit code, and prints nothing else" with scenarios {
  with_files("big = 1 / (t - 1.000000001) * 100", bay, () => {
    expect_refusal("map f nowhere t", 2, "nowhere: no such file or folder")
    expect_refusal("map f g wet", 2, "'wet' isn't one of the names: t, big")
    expect_refusal("map f g t --hour 3", 2, "hour 3 isn't one of the hours: 0, 6")
    expect_refusal(
      "draft f g",
      1,
      `the formulas have no line such as: warn "Frost" where cold covers 30%`,
    )
    expect_refusal("map g g t", 1, "g:1:6: expected '='")
    expect_refusal(
      "map f f t",
      1,
      "f:1: expected cell, missing, district, step, map, grid or hour, but found 'big'",
    )

    write_file("huge", "x = t * 10000000000")
    expect_refusal("map huge g x", 1, "huge:1:9: expected a number between -9e9 and 9e9")
  })
}

test "a reader that goes away ends the tool with 141" with scenarios {
  with_files("", bay, () => {
    process = start_command("map f g t")
    process.close_output()
    expect process.wait_for_exit(1m) == 141
  })
}

const example_formulas: [u8] = embed "../examples/ice.formulas"
const example_forecast: [u8] = embed "../examples/fjord.forecast"

test "the example gives the summary and the periods that README.md shows" with scenarios {
  with_files(example_formulas, example_forecast, () => {
    expect_output(
      "draft f g --summary",
      """
        Summary: Freezing rain, where ice covers 15%
           Hour         0     3     6
        N  North Shore  -     -     -
        S  South Shore  -     -     -
        I  Outer Isle   -     -     -
        V  Long Valley  -  WARN  WARN
        H  High Fell    -     -     ?
        E  East Moor    -     -     -
        """,
    )
    expect_output(
      "draft f g --periods",
      """
        Periods: Freezing rain, where ice covers 15%
        V  Long Valley  hours 3 to 6
        Unknown at hour 6: H
        All clear: N, S, I, E
        """,
    )
  })
}

test "a district whose valleys have no data isn't cleared by its hills" with scenarios {
  rain = grid("rain", [(0, "5 5 5 5"), (3, "? ? ? ?"), (6, "? 0 ? ?")])
  height = fixed_grid("height", "500 50 500 500")
  supplied = forecast_text(["district V Vale"], "V V V V", [height, rain])
  with_files(`ice = height < 100 and rain > 0  warn "Ice" where ice covers 25%`, supplied, () => {
    expect_output(
      "draft f g --summary",
      """
        Summary: Ice, where ice covers 25%
           Hour     0  3  6
        V  Vale  WARN  ?  -
        """,
    )
  })
}

const wet = `wet = rain >= 2  warn "Rain" where wet covers 50%`

test "a district whose gaps were written in single precision isn't cleared" with scenarios {
  rain = grid("rain", [(0, "-999.900024 -999.900024 -999.900024 3")])
  with_files(wet, forecast_text(["missing -999.9", "district A Vale"], "A A A A", [rain]), () => {
    expect_output(
      "draft f g",
      """
        Hour 0: Rain, where wet covers 50%
          1 2 3 4
        1 ? ? ? o
        # met, warned  + rest of a warned district  o met, not warned
        : rest of an unknown district  ? missing  . not met  ~ sea

        A  Vale  unknown  only 1 of 4 cells valid, needs 3

        Summary: Rain, where wet covers 50%
           Hour  0
        A  Vale  ?
        """,
    )
  })
}

test "each marker covers its own values, and any other that's out of range is refused"
    with scenarios {
  header = ["missing 9.96921e36", "missing 1e20", "district A Vale"]
  covered = grid("rain", [(0, "9.969209968386869e36 1.00000002e+20 0 2.5")])
  with_files(wet, forecast_text(header, "A A A A", [covered]), () => {
    expect run_command("map f g rain").stdout.contains("\n1   ?   ? 0.0 2.5\n")

    write_file("g", forecast_text(header, "A A A A", [grid("rain", [(0, "1.00001e20 1 0 2.5")])]))
    expect_refusal(
      "map f g rain",
      1,
      "g:9: '1.00001e20' isn't a number between -9e9 and 9e9, or '?' for a missing one",
    )
  })
}

const drifting = `fluffy = ratio >= 12  warn "Drifting snow" where fluffy covers 50%`

const trace_of_liquid = forecast_text(["district A Vale"], "A A A A", [
  grid("snow", [(0, "5 120 60 9")]),
  grid("liquid", [(0, "1 0.00000001 4 1")]),
])

const too_large = "warnmap: hour 0, row 1, column 2: snow / liquid is too large\n"

test "a guarded division that's too large at one cell doesn't lose the draft" with scenarios {
  grids = [grid("snow", [(0, "0 120 60 12")]), grid("liquid", [(0, "0 0.00000001 4 1")])]
  supplied = forecast_text(["district A Vale"], "A A A A", grids)
  with_files("ratio = if liquid > 0.1 then snow / liquid else 0  {drifting}", supplied, () => {
    expect_output(
      "draft f g",
      """
        Hour 0: Drifting snow, where fluffy covers 50%
          1 2 3 4
        1 + + # #
        # met, warned  + rest of a warned district  o met, not warned
        : rest of an unknown district  ? missing  . not met  ~ sea

        A  Vale  qualifies  2 of 4 valid cells, needs 2

        Summary: Drifting snow, where fluffy covers 50%
           Hour     0
        A  Vale  WARN
        """,
      stderr: too_large,
    )
    expect_output(
      "explain f g ratio --row 1 --column 2",
      """
        Hour 0, row 1, column 2, in district A
        ratio = if liquid > 0.1 then snow / liquid else 0  ->  0
          liquid > 0.1  ->  no
            liquid  ->  0.00000001
          snow / liquid  ->  missing
            | too large
            snow  ->  120
            liquid  ->  0.00000001
        """,
      stderr: too_large,
    )
  })
}

test "a result that's too large is missing, so it can't clear a district" with scenarios {
  with_files("ratio = snow / liquid  {drifting}", trace_of_liquid, () => {
    expect_output(
      "map f g ratio",
      """
        Hour 0: ratio = snow / liquid
             1    2    3    4
        1  5.0    ? 15.0  9.0
        ? missing  ~ sea
        """,
      stderr: too_large,
    )
    expect_output(
      "draft f g",
      """
        Hour 0: Drifting snow, where fluffy covers 50%
          1 2 3 4
        1 : ? o :
        # met, warned  + rest of a warned district  o met, not warned
        : rest of an unknown district  ? missing  . not met  ~ sea

        A  Vale  unknown  1 of 3 valid cells, needs 2; 1 missing, which could tip it

        Summary: Drifting snow, where fluffy covers 50%
           Hour  0
        A  Vale  ?
        """,
      stderr: too_large,
    )
  })
}

test "a result that's too large is reported even if the reader goes away" with scenarios {
  with_files("ratio = snow / liquid", trace_of_liquid, () => {
    process = start_command("map f g ratio")
    process.close_output()
    expect process.wait_for_exit(1m) == 141
    expect process.stderr() == too_large
  })
}

// Changes one byte, or cuts the input off there.
fn damaged(input: [u8], position: u16, new_byte: u8?) -> List<u8> {
  var bytes = copy input
  index = Int(position) % bytes.size
  if new_byte is some(byte) { bytes[index] = byte } else { bytes.truncate(index) }
  bytes
}

test "a damaged file gives a draft or one message" (position: u16, new_byte: u8?, is_forecast: Bool)
    with scenarios {
  with_files(example_formulas, example_forecast, () => {
    if is_forecast {
      write_file("g", damaged(example_forecast, position, new_byte))
    } else {
      write_file("f", damaged(example_formulas, position, new_byte))
    }

    outcome = run_command("draft f g --summary")
    if outcome.exit_code == 0 {
      expect outcome.stdout.contains("Summary: ") and outcome.stderr.is_empty()
    } else {
      is_text = new_byte is not some(128..=255)
      expect outcome.exit_code == if is_text { 1 } else { 2 }
      expect outcome.stdout.is_empty() and outcome.stderr.lines().size == 1
    }
  })
}

fn expect_lines(arguments: Str, expected: [Text], complaints: Str) {
  outcome = run_command(arguments)
  expect outcome.exit_code == 0
  expect outcome.stderr == complaints
  expect plain_output.squeezed(outcome.stdout).join("\n") == expected.join("\n")
}

test "every formula's map matches the plain model, in every hour" (recipe: Recipe) with scenarios {
  sample = recipe.sample()
  names = sample.formulas.map(formula => formula.name).join(" ")
  complaints = plain_output.complaints(sample, sample.formulas, sample.all_hours())
  with_files(sample.source, sample.forecast, () => {
    expect_lines(
      "map f g {names} --places 9",
      plain_output.maps(sample, sample.formulas, sample.all_hours()),
      complaints,
    )
  })
}

test "a map is the same whichever hours and formulas are printed" (recipe: Recipe) with scenarios {
  sample = recipe.sample()
  var rng = random.new(~recipe.seed)
  with_files(sample.source, sample.forecast, () => {
    for wanted in sample.formulas.chunks(8) {
      hour_indexes = sample.all_hours().filter(_ => rng.below(2) == 0)
      if hour_indexes.is_empty() { continue }
      names = wanted.map(formula => formula.name).join(" ")
      options = hour_indexes.map(index => "--hour {sample.hours[index]}").join(" ")
      expect_lines(
        "map f g {names} --places 9 {options}",
        plain_output.maps(sample, wanted, hour_indexes),
        plain_output.complaints(sample, wanted, hour_indexes),
      )
    }
  })
}

test "a draft matches the plain model, for all hours or for each alone" (recipe: Recipe)
    with scenarios {
  sample = recipe.sample()
  all_hours = sample.all_hours()
  conditions = sample.warnings.map(warning => warning.condition)
  with_files(sample.source, sample.forecast, () => {
    expect_lines(
      "draft f g",
      plain_output.draft(sample, all_hours, false),
      plain_output.complaints(sample, conditions, all_hours),
    )
    for index, hour in sample.hours {
      expect_lines(
        "draft f g --summary --hour {hour}",
        plain_output.draft(sample, [index], true),
        plain_output.complaints(sample, conditions, [index]),
      )
    }
  })
}

test "the periods match the plain model" (recipe: Recipe) with scenarios {
  sample = recipe.sample()
  conditions = sample.warnings.map(warning => warning.condition)
  with_files(sample.source, sample.forecast, () => {
    expect_lines(
      "draft f g --periods",
      plain_output.periods(sample),
      plain_output.complaints(sample, conditions, sample.all_hours()),
    )
  })
}

test "explain gives the plain model's value and verdicts" (recipe: Recipe, chosen: u8)
    with scenarios {
  sample = recipe.sample()
  if sample.world.land.is_empty() { return }
  cell = Int(chosen) % sample.world.land.size
  (row, column) = sample.world.land[cell].place
  with_files(sample.source, sample.forecast, () => {
    for warning in sample.warnings {
      outcome = run_command("explain f g {warning.condition.name} -r {row + 1} -c {column + 1}")
      outline = outcome.stdout.lines().filter(line => not line.starts_with(" ")).join("\n")
      expect plain_output.squeezed(outline) == plain_output.explanation(sample, warning, cell)
      expect outcome.stderr
        == plain_output.complaints(sample, [warning.condition], sample.all_hours())
    }
  })
}

test "every step of an explanation has the plain model's value" (recipe: Recipe, chosen: u8)
    with scenarios {
  sample = recipe.sample()
  if sample.world.land.is_empty() { return }
  start = sample.world.land[Int(chosen) % sample.world.land.size].place
  hour_index = Int(chosen) % sample.hours.size
  options = "-r {start.0 + 1} -c {start.1 + 1} --hour {sample.hours[hour_index]}"
  with_files(sample.source, sample.forecast, () => {
    for formula in sample.formulas {
      outcome = run_command("explain f g {formula.name} {options}")
      expect outcome.stderr == plain_output.complaints(sample, [formula], [hour_index])
      steps = plain_output.steps_in(outcome.stdout, start, sample.hours[hour_index])
      expect steps.first()?.wording == formula.wording()
      for step in steps {
        expect (step.wording, step.value) == (step.wording, plain_output.step_value(sample, step))
      }
    }
  })
}

test "each warning goes by its own condition" with scenarios {
  source = """
    cold = t < 0  warn "Frost" where cold covers 1 cell
    mild = t > 0  warn "Thaw" where mild covers 1 cell
    """
  with_files(source, bay, () => {
    expect_output(
      "draft f g --summary",
      """
        Summary: Frost, where cold covers 1 cell
           Hour      0  6
        N  North  WARN  -
        S  South  WARN  -

        Summary: Thaw, where mild covers 1 cell
           Hour      0     6
        N  North  WARN  WARN
        S  South     -  WARN
        """,
    )
  })
}

test "a total adds up the steps in its window" with scenarios {
  source = "total = total(rain, last 6 hours)"
  rows = [(0, "1 0 2 ~"), (3, "2.5 ? 0 ~"), (6, "4 1 0 ~"), (9, "0 3 7 ~")]
  supplied = forecast_text(["district A Vale", "step 3 hours"], "A A A ~", [grid("rain", rows)])
  with_files(source, supplied, () => {
    expect_output(
      "map f g total",
      """
        Hour 0: total = total(rain, last 6 hours)
          1 2 3 4
        1 ? ? ? ~
        ? missing  ~ sea

        Hour 3: total = total(rain, last 6 hours)
            1   2   3   4
        1 3.5   ? 2.0   ~
        ? missing  ~ sea

        Hour 6: total = total(rain, last 6 hours)
            1   2   3   4
        1 6.5   ? 0.0   ~
        ? missing  ~ sea

        Hour 9: total = total(rain, last 6 hours)
            1   2   3   4
        1 4.0 4.0 7.0   ~
        ? missing  ~ sea
        """,
    )
  })
}

test "`reaches` can warn across a gap, where a threshold on a total can't" with scenarios {
  source = """
    flood = reaches(rain, 50, last 18 hours)
    summed = total(rain, last 18 hours) >= 50
    warn "Flood" where flood covers 50%
    warn "By total" where summed covers 50%
    """
  rows = [(6, "30 5 0"), (12, "25 5 0"), (24, "50 5 0"), (30, "0 45 0"), (36, "0 0 1")]
  supplied = forecast_text(
    ["district A Vale", "step 6 hours", "district B Moor", "district C Fell"],
    "A B C",
    [grid("rain", rows)],
  )
  with_files(source, supplied, () => {
    expect_output(
      "draft f g --summary",
      """
        Summary: Flood, where flood covers 50%
           Hour  6    12    24    30    36
        A  Vale  ?  WARN  WARN  WARN  WARN
        B  Moor  ?     ?     ?  WARN  WARN
        C  Fell  ?     ?     ?     ?     -

        Summary: By total, where summed covers 50%
           Hour  6  12  24  30    36
        A  Vale  ?   ?   ?   ?  WARN
        B  Moor  ?   ?   ?   ?  WARN
        C  Fell  ?   ?   ?   ?     -
        """,
    )
  })
}

test "a window can span a change of step" with scenarios {
  source = """
    past = total(rain, last 4 hours)
    coming = total(rain, next 4 hours)
    worst = peak(rain, next 4 hours)
    """
  rows = [(1, "1 0"), (2, "2 0"), (3, "4 1"), (6, "8 0.5"), (9, "16 0")]
  supplied = forecast_text(["district A Vale", "step 1 hour", "step 3 hours after 3"], "A A", [
    grid("rain", rows),
  ])
  with_files(source, supplied, () => {
    expect_output(
      "map f g past coming worst --hour 2 --hour 3 --hour 6",
      """
        Hour 2: past = total(rain, last 4 hours)
          1 2
        1 ? ?
        ? missing  ~ sea

        Hour 2: coming = total(rain, next 4 hours)
             1    2
        1 12.0  1.5
        ? missing  ~ sea

        Hour 2: worst = peak(rain, next 4 hours)
            1   2
        1 8.0 1.0
        ? missing  ~ sea

        Hour 3: past = total(rain, last 4 hours)
          1 2
        1 ? ?
        ? missing  ~ sea

        Hour 3: coming = total(rain, next 4 hours)
          1 2
        1 ? ?
        ? missing  ~ sea

        Hour 3: worst = peak(rain, next 4 hours)
             1    2
        1 16.0  0.5
        ? missing  ~ sea

        Hour 6: past = total(rain, last 4 hours)
             1    2
        1 12.0  1.5
        ? missing  ~ sea

        Hour 6: coming = total(rain, next 4 hours)
          1 2
        1 ? ?
        ? missing  ~ sea

        Hour 6: worst = peak(rain, next 4 hours)
          1 2
        1 ? ?
        ? missing  ~ sea
        """,
    )
  })
}

test "`always` and `ever` are only unknown if a gap leaves them open" with scenarios {
  source = """
    cold = t <= 0
    lasting = always(cold, last 3 hours)
    touched = ever(cold, last 3 hours)
    near = always(spread(cold, 5 km), last 3 hours)
    longer = always(cold, last 4 hours)
    """
  rows = [(0, "-1 -1 2 2 ~ 3"), (1, "-2 ? ? 1 ~ 1"), (2, "0 -1 3 1 ~ -4")]
  supplied = forecast_text(["district A Vale", "step 1 hour"], "A A A A ~ A", [grid("t", rows)])
  with_files(source, supplied, () => {
    expect_output(
      "map f g lasting touched near longer --hour 2",
      """
        Hour 2: lasting = always(cold, last 3 hours)
          1 2 3 4 5 6
        1 # ? . . ~ .
        # yes  . no  ? unknown  ~ sea

        Hour 2: touched = ever(cold, last 3 hours)
          1 2 3 4 5 6
        1 # # ? . ~ #
        # yes  . no  ? unknown  ~ sea

        Hour 2: near = always(spread(cold, 5 km), last 3 hours)
          1 2 3 4 5 6
        1 # # ? . ~ .
        # yes  . no  ? unknown  ~ sea

        Hour 2: longer = always(cold, last 4 hours)
          1 2 3 4 5 6
        1 ? ? . . ~ .
        # yes  . no  ? unknown  ~ sea
        """,
    )
  })
}

test "`earlier` reads exactly one hour" with scenarios {
  source = """
    fall = earlier(t, 6 hours) - t
    last = trough(t, last 6 hours)
    mild = earlier(t > 5, 3 hours)
    between = earlier(t, 1 hour)
    """
  rows = [(0, "12 5 ?"), (3, "9 6 4"), (6, "-2 4 1")]
  supplied = forecast_text(["district A Vale", "step 3 hours"], "A A A", [grid("t", rows)])
  with_files(source, supplied, () => {
    expect_output(
      "map f g fall last mild between --hour 6",
      """
        Hour 6: fall = earlier(t, 6 hours) - t
             1    2    3
        1 14.0  1.0    ?
        ? missing  ~ sea

        Hour 6: last = trough(t, last 6 hours)
             1    2    3
        1 -2.0  4.0  1.0
        ? missing  ~ sea

        Hour 6: mild = earlier(t > 5, 3 hours)
          1 2 3
        1 # # .
        # yes  . no  ? unknown  ~ sea

        Hour 6: between = earlier(t, 1 hour)
          1 2 3
        1 ? ? ?
        ? missing  ~ sea
        """,
    )
  })
}

test "explain follows a window to another hour" with scenarios {
  source = """
    sum = total(rain, last 6 hours)
    soon = ever(sum >= 10, next 9 hours)
    """
  rows = [(0, "1"), (3, "4"), (6, "7.5"), (9, "3")]
  supplied = forecast_text(["district A Vale", "step 3 hours"], "A", [grid("rain", rows)])
  with_files(source, supplied, () => {
    expect_output(
      "explain f g soon --row 1 --column 1 --hour 0",
      """
        Hour 0, row 1, column 1, in district A
        soon = ever(sum >= 10, next 9 hours)  ->  yes
          | hour 3: no
          | hour 6: yes
          | hour 9: yes
          at hour 6: sum >= 10  ->  yes
            sum = total(rain, last 6 hours)  ->  11.5
              | hour 3: 4
              | hour 6: 7.5
              rain  ->  7.5
        """,
    )
  })
}

test "explain notes a split step, and time that the forecast lacks" with scenarios {
  source = "flood = reaches(rain, limit, last 10 hours)"
  rain = grid("rain", [(3, "40"), (9, "?"), (12, "12")])
  limit = grid("limit", [(3, "10"), (9, "10"), (12, "30")])
  with_files(source, forecast_text(["district A Vale", "step 3 hours"], "A", [rain, limit]), () => {
    expect_output(
      "explain f g flood --row 1 --column 1 --hour 12",
      """
        Hour 12, row 1, column 1, in district A
        flood = reaches(rain, limit, last 10 hours)  ->  unknown
          | hour 3: 40, partly outside
          | hour 9: missing
          | hour 12: 12
          | the forecast lacks some of this time
          at hour 9: rain  ->  missing
          limit  ->  30
        """,
    )
  })
}

test "a window needs a step line" with scenarios {
  source = "sum = total(rain, last 6 hours)"
  rows = [(3, "1"), (6, "2")]
  supplied = forecast_text(["district A Vale"], "A", [grid("rain", rows)])
  with_files(source, supplied, () => {
    expect_refusal(
      "map f g sum",
      1,
      "f:1:19: a window needs a line such as 'step 3 hours' in the forecast",
    )
  })
}

const frost = `cold = t <= 0  warn "Frost" where cold covers 50%`

fn expect_periods(source: Str, supplied: Str, lines: Str) {
  with_files(source, supplied, () => expect_output("draft f g --periods", lines))
}

test "--periods lists when each district is warned, and which are all clear" with scenarios {
  header = [
    "step 3 hours",
    "district N North Shore",
    "district S South Shore",
    "district V Vale",
    "district E East Moor",
  ]
  rows = [
    (0, "1 2 3 3 -1 2 4 4 ~"),
    (3, "0 2 3 3 -2 -1 4 4 ~"),
    (6, "1 1 2 2 1 1 3 3 ~"),
    (9, "1 1 2 2 -1 0 3 3 ~"),
    (12, "2 2 1 1 1 -3 2 2 ~"),
  ]
  supplied = forecast_text(header, "N N S S V V E E ~", [grid("t", rows)])
  expect_periods(frost, supplied, """
    Periods: Frost, where cold covers 50%
    N  North Shore  hour 3
    V  Vale         hours 0 to 3, hours 9 to 12
    All clear: S, E
    """)
}

test "each warning has its own list of periods, with its own widths" with scenarios {
  header = ["step 1 hour", "district Z12 Fell", "district A Long Valley"]
  rows = [(0, "-1 2 -1 -1"), (1, "1 2 -6 -4"), (2, "-5 0 -5 -5"), (3, "3 3 -6 -7"), (4, "0 1 2 2")]
  expect_periods(
    "{frost}  hard = t <= -5  warn \"Hard frost\" where hard covers 2 cells",
    forecast_text(header, "A A Z12 Z12", [grid("t", rows)]),
    """
      Periods: Frost, where cold covers 50%
      Z12  Fell         hours 0 to 3
      A    Long Valley  hour 0, hour 2, hour 4

      Periods: Hard frost, where hard covers 2 cells
      Z12  Fell  hours 2 to 3
      All clear: A
      """,
  )
}

test "with no periods, the districts are all clear in the order declared" with scenarios {
  header = ["step 6 hours", "district B Moor", "district A Vale"]
  expect_periods(
    frost,
    forecast_text(header, "A A . B B", [grid("t", [(0, "1 2 -4 3 4"), (6, "0.1 2 -4 1 1")])]),
    "Periods: Frost, where cold covers 50%\nAll clear: B, A",
  )
}

test "a listed period goes on through a change of step" with scenarios {
  header = ["step 1 hour", "step 3 hours after 3", "district A Vale", "district B Moor"]
  rows = [(0, "25 20"), (1, "0 0"), (2, "0 0"), (3, "22 0"), (6, "30 5"), (9, "2 21"), (12, "0 20")]
  expect_periods(
    `flood = reaches(rain, 20, last 3 hours)  warn "Flood" where flood covers 100%`,
    forecast_text(header, "A B", [grid("rain", rows)]),
    """
      Periods: Flood, where flood covers 100%
      A  Vale  hours 0 to 6
      B  Moor  hours 0 to 2, hours 9 to 12
      """,
  )
}

test "periods need no step line, and the file's hours can be in any order" with scenarios {
  rows = [(12, "-1 -1"), (0, "2 -1"), (18, "-3 4"), (6, "-1 2")]
  supplied = forecast_text(["district A Vale", "district B Moor"], "A B", [grid("t", rows)])
  expect_periods(frost, supplied, """
    Periods: Frost, where cold covers 50%
    A  Vale  hours 6 to 18
    B  Moor  hour 0, hour 12
    """)
}

const three_districts: List<Str> = [
  "step 3 hours", "district A Vale", "district B Moor", "district C Fell",
]

test "a district that's unknown at some hour isn't listed as all clear" with scenarios {
  expect_periods(
    frost,
    forecast_text(three_districts, "A B C", [
      grid("t", [(0, "1 1 -1"), (3, "1 ? ?"), (6, "1 1 -1")]),
    ]),
    """
      Periods: Frost, where cold covers 50%
      C  Fell  hour 0, hour 6; unknown at hour 3
      Unknown at hour 3: B
      All clear: A
      """,
  )
}

test "an hour that's left out, or lacks its grid, is neither warned nor clear" with scenarios {
  supplied = forecast_text(three_districts, "A B C", [grid("t", [(0, "1 1 -1"), (6, "1 1 -1")])])
  list = """
    Periods: Frost, where cold covers 50%
    C  Fell  hour 0, hour 6; unknown at hour 3
    Unknown at hour 3: A, B
    """
  expect_periods(frost, supplied, list)

  note = "Hour 3 has no grid t, so it's missing in every cell."
  expect_periods(frost, "{supplied}hour 3", "{note}\n\n{list}")
}

test "with no districts, a list of periods is just its heading" with scenarios {
  supplied = forecast_text([], ".", [grid("t", [(0, "-1")])])
  expect_periods(frost, supplied, "Periods: Frost, where cold covers 50%")
}

test "--periods is in the help, and can't be used with --summary or --hour" with scenarios {
  header = ["step 3 hours", "district A Vale", "district B Moor"]
  supplied = forecast_text(header, "A B", [grid("t", [(0, "-1 2"), (3, "-2 1")])])
  with_files(frost, supplied, () => {
    expect run_command("draft --help").stdout.contains("\n  --periods ")
    for other in ["--hour 3", "--summary"] {
      expect_refusal(
        "draft f g --periods {other}",
        2,
        "--periods can't be used with --summary or --hour (see --help)",
      )
    }
  })
}

test "a flood that's certain is warned, though an hour of its window is left out" with scenarios {
  source = `flood = reaches(rain, 50, last 2 hours)  warn "Flood" where flood covers 30%`
  header = ["step 1 hour", "district A Vale", "district B Moor"]
  rows = [(1, "0 0 0 0 0 0 0 0"), (2, "0 0 0 0 0 0 0 0"), (4, "80 80 0 0 80 0 0 0")]
  supplied = forecast_text(header, "A A A A B B B B", [grid("rain", rows)])
  with_files(source, supplied, () => {
    expect_output(
      "draft f g --hour 4",
      """
        Hour 4: Flood, where flood covers 30%
          1 2 3 4 5 6 7 8
        1 # # ? ? o ? ? ?
        # met, warned  + rest of a warned district  o met, not warned
        : rest of an unknown district  ? missing  . not met  ~ sea

        A  Vale  qualifies  2 of all 4 cells, needs 2; 2 missing
        B  Moor  unknown    only 1 of 4 cells valid, needs 3

        Summary: Flood, where flood covers 30%
           Hour     4
        A  Vale  WARN
        B  Moor     ?
        """,
    )
  })
}

test "with few valid cells, a count or a share of all the cells still warns" with scenarios {
  source = """
    cold = t <= 0
    warn "Frost" where cold covers 2 cells
    warn "Wide frost" where cold covers 41%
    """
  supplied = forecast_text(["district A Vale"], "A A A A A", [grid("t", [(0, "-1 -2 3 ? ?")])])
  with_files(source, supplied, () => {
    expect_output(
      "explain f g cold --row 1 --column 1",
      """
        Hour 0, row 1, column 1, in district A
        cold = t <= 0  ->  yes
          t  ->  -1
        Frost, where cold covers 2 cells: A qualifies (2 of all 5 cells, needs 2; 2 missing)
        Wide frost, where cold covers 41%: A unknown (only 3 of 5 cells valid, needs 4)
        """,
    )
  })
}

test "--periods tells a warning that's over from one whose data ended" with scenarios {
  header = three_districts + ["district D Dale", "district E Shore", "district F Isle"]
  rows = [(0, "-1 -1 ? 5 5 ?"), (3, "? 5 5 ? 5 5"), (6, "? 5 ? 5 5 ?")]
  supplied = forecast_text(header, "A B C D E F", [grid("t", rows)])
  expect_periods(frost, supplied, """
    Periods: Frost, where cold covers 50%
    A  Vale  hour 0; unknown at hours 3 to 6
    B  Moor  hour 0
    Unknown at hour 0, hour 6: C, F
    Unknown at hour 3: D
    All clear: E
    """)
}

test "--periods names the due hours that are left out, among the other unknown ones"
    with scenarios {
  header = [
    "step 1 hour",
    "step 3 hours after 3",
    "district A Vale",
    "district B Moor",
    "district C Fell",
    "district D Dale",
  ]
  rows = [(1, "-1 5 5 5"), (2, "-1 5 ? 5"), (9, "-1 5 ? 5"), (12, "5 5 5 5"), (18, "5 5 ? 5")]
  supplied = forecast_text(header, "A B C D", [grid("t", rows)])
  expect_periods(frost, supplied, """
    Periods: Frost, where cold covers 50%
    A  Vale  hours 1 to 2, hour 9; unknown at hours 3 to 6, hour 15
    Unknown at hours 3 to 6, hour 15: B, D
    Unknown at hours 2 to 9, hours 15 to 18: C
    """)
}

test "a gap written as -1.#IND is a mistake, unless it's a declared marker" with scenarios {
  supplied = forecast_text(["district A Vale"], "A A", [grid("t", [(0, "5 -1.#IND")])])
  with_files(frost, supplied, () => {
    expect_refusal(
      "draft f g --periods",
      1,
      "g:7: '-1.#IND' isn't a number between -9e9 and 9e9, or '?' for a missing one",
    )
  })
}

test "a # inside a word only starts a comment in the formulas" with scenarios {
  source = """
    cold = t <= 0# at or below freezing
    warn "Frost" where cold covers 50%
    """
  supplied = """
    #From the old model
    cell 5 km
    missing -1.#IND # its gap
    district A Area#1 #the vale
    map
    A A A A
    hour 0
    grid t
    -1.#IND -1 -1 5\t# one gap
    """
  with_files(source, supplied, () => {
    expect_output(
      "draft f g",
      """
        Hour 0: Frost, where cold covers 50%
          1 2 3 4
        1 ? # # +
        # met, warned  + rest of a warned district  o met, not warned
        : rest of an unknown district  ? missing  . not met  ~ sea

        A  Area#1  qualifies  2 of 3 valid cells, needs 2; 1 missing

        Summary: Frost, where cold covers 50%
           Hour       0
        A  Area#1  WARN
        """,
    )
  })
}

test "a row can begin with a word of the header, as a marker or at sea" with scenarios {
  map = "A A\n~ A\n~ A\n~ A"
  rows = "missing 5\nmap 1\ncell missing\ndistrict 2"
  supplied = forecast_text(["district A Vale", "missing missing"], map, [grid("t", [(0, rows)])])
  with_files(frost, supplied, () => {
    expect_output(
      "map f g t",
      """
        Hour 0: t
            1   2
        1   ? 5.0
        2   ~ 1.0
        3   ~   ?
        4   ~ 2.0
        ? missing  ~ sea
        """,
    )
  })
}

test "`hour` and `grid` can't be markers" with scenarios {
  word = each("hour", "grid")
  supplied = forecast_text(["district A Vale", "missing {word}"], "A A", [grid("t", [(0, "5 1")])])
  with_files(frost, supplied, () => {
    expect_refusal(
      "map f g t",
      1,
      "g:3: '{word}' can't be a marker, since no row can begin with it",
    )
  })
}

test "an hour's explanation is the same among the others as alone" (recipe: Recipe, chosen: u8)
    with scenarios {
  sample = recipe.sample()
  if sample.world.land.is_empty() { return }
  (row, column) = sample.world.land[Int(chosen) % sample.world.land.size].place
  with_files(sample.source, sample.forecast, () => {
    for formula in sample.formulas.last_items(6) {
      command = "explain f g {formula.name} -r {row + 1} -c {column + 1}"
      alone = sample.hours.map(hour => run_command("{command} --hour {hour}").stdout)
      expect run_command(command).stdout == alone.join("\n")
    }
  })
}
