// Compares each command with the plain model, on generated files.
import random
import server/scenarios { run_command }
import /src/plain_output
import /src/samples { Recipe }
import ./helpers { with_files }

fn expect_lines(arguments: Str, expected: [Text], complaints: Str) {
  outcome = run_command(arguments)
  expect outcome.exit_code == 0
  expect outcome.stderr == complaints
  expect plain_output.squeezed(outcome.stdout).join("\n") == expected.join("\n")
}

test "every formula's map matches the plain model, in every hour" (recipe: Recipe) with scenarios {
  sample = recipe.sample()
  names = sample.formulas.map(formula => formula.name).join(" ")
  complaints = plain_output.complaints(sample, sample.formulas, sample.all_hours())
  with_files(sample.source, sample.forecast(), () => {
    expect_lines(
      "map f g {names} --places 9",
      plain_output.maps(sample, sample.formulas, sample.all_hours()),
      complaints,
    )
  })
}

test "a map is the same whichever hours and formulas are printed" (recipe: Recipe) with scenarios {
  sample = recipe.sample()
  var rng = random.new(~recipe.seed)
  with_files(sample.source, sample.forecast(), () => {
    for wanted in sample.formulas.chunks(8) {
      hour_indexes = sample.all_hours().filter(_ => rng.below(2) == 0)
      if hour_indexes.is_empty() { continue }
      names = wanted.map(formula => formula.name).join(" ")
      options = hour_indexes.map(index => "--hour {sample.hours[index]}").join(" ")
      expect_lines(
        "map f g {names} --places 9 {options}",
        plain_output.maps(sample, wanted, hour_indexes),
        plain_output.complaints(sample, wanted, hour_indexes),
      )
    }
  })
}

test "a draft matches the plain model, for all hours or for each alone" (recipe: Recipe)
    with scenarios {
  sample = recipe.sample()
  all_hours = sample.all_hours()
  conditions = sample.warnings.map(warning => warning.condition)
  with_files(sample.source, sample.forecast(), () => {
    expect_lines(
      "draft f g",
      plain_output.draft(sample, all_hours, false),
      plain_output.complaints(sample, conditions, all_hours),
    )
    for index, hour in sample.hours {
      expect_lines(
        "draft f g --summary --hour {hour}",
        plain_output.draft(sample, [index], true),
        plain_output.complaints(sample, conditions, [index]),
      )
    }
  })
}

test "the periods match the plain model" (recipe: Recipe) with scenarios {
  sample = recipe.sample()
  conditions = sample.warnings.map(warning => warning.condition)
  with_files(sample.source, sample.forecast(), () => {
    expect_lines(
      "draft f g --periods",
      plain_output.periods(sample),
      plain_output.complaints(sample, conditions, sample.all_hours()),
    )
  })
}

test "explain gives the plain model's value and verdicts" (recipe: Recipe, chosen: u8)
    with scenarios {
  sample = recipe.sample()
  if sample.world.land.is_empty() { return }
  cell = Int(chosen) % sample.world.land.size
  (row, column) = sample.world.land[cell].place
  with_files(sample.source, sample.forecast(), () => {
    for warning in sample.warnings {
      outcome = run_command("explain f g {warning.condition.name} -r {row + 1} -c {column + 1}")
      outline = outcome.stdout.lines().filter(line => not line.starts_with(" ")).join("\n")
      expect plain_output.squeezed(outline) == plain_output.explanation(sample, warning, cell)
      expect outcome.stderr
        == plain_output.complaints(sample, [warning.condition], sample.all_hours())
    }
  })
}

test "every step of an explanation has the plain model's value" (recipe: Recipe, chosen: u8)
    with scenarios {
  sample = recipe.sample()
  if sample.world.land.is_empty() { return }
  start = sample.world.land[Int(chosen) % sample.world.land.size].place
  hour_index = Int(chosen) % sample.hours.size
  options = "-r {start.0 + 1} -c {start.1 + 1} --hour {sample.hours[hour_index]}"
  with_files(sample.source, sample.forecast(), () => {
    for formula in sample.formulas {
      outcome = run_command("explain f g {formula.name} {options}")
      expect outcome.stderr == plain_output.complaints(sample, [formula], [hour_index])
      steps = plain_output.steps_in(outcome.stdout, start, sample.hours[hour_index])
      expect steps.first()?.wording == formula.wording()
      for step in steps {
        expect (step.wording, step.value) == (step.wording, plain_output.step_value(sample, step))
      }
    }
  })
}

test "an hour's explanation is the same among the others as alone" (recipe: Recipe, chosen: u8)
    with scenarios {
  sample = recipe.sample()
  if sample.world.land.is_empty() { return }
  (row, column) = sample.world.land[Int(chosen) % sample.world.land.size].place
  with_files(sample.source, sample.forecast(), () => {
    for formula in sample.formulas.last_items(6) {
      command = "explain f g {formula.name} -r {row + 1} -c {column + 1}"
      alone = sample.hours.map(hour => run_command("{command} --hour {hour}").stdout)
      expect run_command(command).stdout == alone.join("\n")
    }
  })
}
