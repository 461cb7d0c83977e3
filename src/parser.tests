fn compile(text: Str) -> Formulas {
  parse(
    text,
    forecast.parse("cell 2 km\nstep 1 hour\nmap\n.\ngrid a\n1\nhour 0\nhour 1\ngrid b\n2"),
  )
}

// Shows how a step's operands were grouped.
fn grouping(compiled: Formulas, id: StepId) -> Text {
  step = compiled.steps[id]
  if step.inputs.is_empty() { return compiled.wording(id) }
  "[{step.inputs.map(input => grouping(compiled, input)).join(" ")}]"
}

fn grouped(expression: Str) -> Text {
  compiled = compile("x = {expression}")
  grouping(compiled, compiled.steps[compiled.names["x"]].inputs[0])
}

test "operators bind as they do in arithmetic and logic" {
  expect grouped("a - b - 1") == "[[a b] 1]"
  expect grouped("a + b * -2") == "[a [b -2]]"
  expect grouped("(a + b) / 2") == "[[a b] 2]"
  expect grouped("-a * b") == "[[a] b]"
  expect grouped("a-1") == "[a 1]"
  expect grouped("a < 1 or not b >= 2 and a != b") == "[[a 1] [[[b 2]] [a b]]]"
  expect grouped("if a > 0 then min(a, b) else b + 1") == "[[a 0] [a b] [b 1]]"
}

test "a formula can run over several lines, with comments" {
  compiled = compile("x = a  # first\n  + b  # second\nnotable = x > 1")
  expect compiled.wording(compiled.names["x"]) == "x = a + b"
  expect compiled.steps[compiled.names["notable"]].kind is :mask
}

fn refusal(text: Str) -> Text {
  _ = compile(text) catch e {
    return match e {
      scan.ParseError(error) => "{error.line}:{error.column}: {error.message}"
      forecast.Mistake(_) => panic("the forecast is valid")
    }
  }

  "accepted"
}

test "mistakes are reported where they are" {
  expect refusal("x = 1\ny = c") == "2:5: 'c' is neither a grid nor an earlier formula"
  expect refusal("x = x") == "1:5: 'x' is neither a grid nor an earlier formula"
  expect refusal("a = 1") == "1:1: 'a' already has a meaning"
  expect refusal("and = 1") == "1:1: expected a formula, as in 'cold = temperature < 0'"
  expect refusal("x = a +") == "1:8: expected a number, a name or '('"
  expect refusal("x = 1.2.3") == "1:5: expected a number between -9e9 and 9e9"
  expect refusal("x = a > 1 and b") == "1:15: expected a condition, but this is a number"
  expect refusal("x = 0 < a < 1") == "1:5: expected a number, but this is a condition"
  expect refusal("x = if a > 1 then 2") == "1:20: expected 'else'"
  expect refusal("x = smooth(a, 3)") == "1:16: expected 'km' or 'cells'"
  expect refusal("x = smooth(a, -3 km)") == "1:15: this can't be negative"
  expect refusal("x = spread(a, 3 km)") == "1:12: expected a condition, but this is a number"
  expect refusal("x = large(patches(a > 0), 3 km)") == "1:29: expected 'km2' or 'cells'"
  expect refusal("x = patches(a > 0) > 1") == "1:5: expected a number, but this is a set of patches"
  expect refusal("x = root(a)").starts_with("1:5: 'root' isn't one of the functions: abs, min")
  expect refusal("x = " + each("(", "-", "not ").repeat(5000)).ends_with("nested too deeply")
}

test "a reserved word can't be a name, and a name can't be given twice" {
  word = each("warn", "need", "and", "or", "not", "if", "then", "else", "km", "km2")
  expect refusal("{word} = 1") != "accepted" and refusal("{word}_ = 1") == "accepted"
  expect refusal("x = 1\nx = 2") == "2:1: 'x' already has a meaning"
}

test "warnings, and the share of valid cells that they need" {
  compiled = compile("""
    x = a > 0
    warn "Ice #1" where x covers 12.5%
    warn "Ice #2" where x covers 3 cells
    need 60% valid
    """)
  mask = compiled.names["x"]
  expect compiled.warnings == [
    Warning { title: "Ice #1", name: "x", mask, coverage: :percent(12.5) },
    Warning { title: "Ice #2", name: "x", mask, coverage: :cells(3) },
  ]
  expect compiled.need_valid == 60 and compile("").need_valid == 75
}

test "mistakes in warnings" {
  expect refusal("warn \"Ice\nx = 1") == "1:6: expected a title in quotes, on one line"
  expect refusal(`warn "Ice" where a covers 5%`)
    == "1:18: expected a condition, but this is a number"
  amount = each("0%", "101%", "0 cells", "1.5 cells", "5", "200% cells")
  expect refusal("x = a > 0\nwarn \"Ice\" where x covers {amount}")
    == "2:27: expected a share above 0% and up to 100%, or a count as in '3 cells'"
  expect refusal("need 101% valid") == "1:6: expected 0% to 100%"
  expect refusal("need 1% valid\nneed 2% valid") == "2:1: 'need' is given twice"
}

test "a share, a count, a distance or an area is never rounded" {
  source = each(
    `x = a > 0  warn "Ice" where x covers 66.6666666666%`,
    `x = a > 0  warn "Ice" where x covers 2.0000000001 cells`,
    "need 66.6666666666% valid",
    "x = smooth(a, 1.4142135624 cells)",
    "x = spread(a > 0, 1.9999999999 km)",
    "x = large(patches(a > 0), 4.0000000001 km2)",
  )
  expect refusal(source).ends_with(": this has to be exact, so it can have up to nine places")
  expect compile("need 66.666666666000% valid").need_valid == 66.666666666
  expect compile("x = 0.6666666666").steps.any(step => step.operation == :constant(0.666666667))
}

test "a length is a whole number of hours from 1, of any size" {
  for length in ["0", "0.0", "-1", "1.5", ".5", "1.0000000001", "1.0.0", "a", ""] {
    expect refusal("x = peak(a, last {length} hours)")
      .ends_with(": expected a whole number of hours from 1")
  }

  for length in ["1 hours", "2 hour", "3hours", "6.0 hours", "{"9".repeat(40)} hours"] {
    expect refusal("x = earlier(total(a, next {length}), {length})") == "accepted"
  }
}

test "mistakes in the functions that reach across hours" {
  expect refusal("x = total(a, 6 hours)")
    == "1:14: expected a window, as in 'last 6 hours' or 'next 6 hours'"
  expect refusal("x = total(a, last 6)") == "1:20: expected 'hours'"
  expect refusal("x = earlier(a, last 6 hours)") == "1:16: expected a whole number of hours from 1"
  expect refusal("x = ever(a, last 1 hour)") == "1:10: expected a condition, but this is a number"
  expect refusal("x = reaches(a, b > 1, last 1 hour)")
    == "1:16: expected a number, but this is a condition"
  for function in TimeFunction.all {
    expect refusal("x = {function.name}(patches(a > 0),").ends_with("but this is a set of patches")
  }
}

test "the words of a window can still be names" {
  names = ["total", "last", "next", "step", "hour", "hours", "after", "earlier"]
  source = names.map(name => "{name} = a\n").join("")
  expect refusal("{source}x = reaches(last, total(total, next 1 hour), last 2 hours)") == "accepted"
}
