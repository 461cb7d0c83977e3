// Compiles formulas to steps, and checks their names and kinds on the way.
import scan
import ./calendar { Length, Window }
import ./districts { Coverage, Percent }
import ./forecast { Forecast, name_bytes }
import ./formulas { Formulas, Kind, Operation, Step, StepId, TimeFunction, Warning }
import ./neighborhood { Reach }
import ./number { Number, Operator, Statistic }
import ./patches
import ./terrain { Terrain }
import ./truth { Comparison }

const keywords: List<Text> = ["warn", "need", "and", "or", "not", "if", "then", "else", "km", "km2"]
const number_bytes = ascii_set("0123456789.")

type Function =
  | abs
  | min
  | max
  | missing
  | smooth
  | lowest
  | highest
  | spread
  | patches
  | area
  | large
  | containing
  | district_mean
  | district_lowest
  | district_highest
  | district_percent
  | total
  | peak
  | trough
  | reaches
  | ever
  | always
  | earlier

type Parser {
  input: scan.Scanner,
  land: read Terrain,
  has_steps: Bool,
  output: Formulas,
  has_need: Bool = false,
}

// Fails with a scan.ParseError.
pub fn parse(text: Str, supplied: Forecast) -> Formulas {
  source = text.trim_prefix("\u{feff}")
  var parser = Parser {
    input: scan.new(source, scan.Comments { line: "#" }),
    land: supplied.terrain,
    has_steps: supplied.calendar.has_steps,
    output: Formulas { source },
  }

  for name in supplied.grid_names() {
    id = parser.add(0, :grid(name), [], :numbers)
    parser.output.names[name] = id
  }

  while parser.input.skip_to_token() is not none {
    parser.statement() catch TooDeep {} { fail parser.input.error("this is nested too deeply") }
  }

  parser.output
}

fn Parser.next_offset(edit self) -> Size {
  _ = @input.skip_to_token()
  @input.offset()
}

fn Parser.eat_keyword(edit self, keyword: Str) -> Bool { @input.eat_keyword(keyword, name_bytes) }

fn Parser.expect_keyword(edit self, keyword: Str) {
  if not @eat_keyword(keyword) { fail @input.error("expected '{keyword}'") }
}

fn Parser.expect_symbol(edit self, symbol: Str) {
  if not @input.eat_token(symbol) { fail @input.error("expected '{symbol}'") }
}

fn Parser.name(edit self, expected: Str) -> Text {
  start = @next_offset()
  word = @input.eat_word(name_bytes)
  if word.is_empty() or word[0].is_digit() or keywords.any(keyword => keyword == word) {
    fail @input.error_at(start, "expected {expected}")
  }

  word
}

fn Parser.literal(edit self) -> Number {
  start = @next_offset()
  _ = @input.eat("-")
  @input.skip_while(number_bytes)
  number.read(@input.text_since(start))
    else fail @input.error_at(start, "expected a number between -9e9 and 9e9")
}

// A share, a count, a distance or an area. Rounding one could put whole cells on its other side.
fn Parser.threshold(edit self) -> Number {
  start = @next_offset()
  _ = @literal()
  Number.read(@input.text_since(start))
    else fail @input.error_at(start, "this has to be exact, so it can have up to nine places")
}

// Adds a step that was written from `start` up to here.
fn Parser.add(
  edit self,
  start: Size,
  operation: Operation,
  inputs: [StepId],
  kind: Kind,
) -> StepId {
  @output.steps.push(Step { operation, inputs, kind, start, end: @input.offset() })
  @output.steps.size - 1
}

// Returns the step, after checking that it's of this kind.
fn Parser.checked(self, id: StepId, kind: Kind, start: Size) -> StepId {
  found = @output.steps[id].kind
  if found != kind {
    fail @input.error_at(start, "expected {kind.description}, but this is {found.description}")
  }

  id
}

fn Parser.statement(edit self) {
  start = @next_offset()
  if @eat_keyword("warn") {
    @warning()
  } else if @eat_keyword("need") {
    if @has_need { fail @input.error_at(start, "'need' is given twice") }
    @has_need = true
    @output.need_valid = @percent()
    @expect_keyword("valid")
  } else {
    @definition()
  }
}

fn Parser.percent(edit self) -> Percent {
  start = @next_offset()
  percent = Percent.of(@threshold()) else fail @input.error_at(start, "expected 0% to 100%")
  @expect_symbol("%")
  percent
}

// Reads the rest of a line such as `warn "Frost" where cold covers 30%`.
fn Parser.warning(edit self) {
  title_start = @next_offset()
  @expect_symbol("\"")
  title = Text(@input.eat_chars_while(c => c != '"' and not c.is_unsafe_to_print()))
  if title.is_blank() or not @input.eat("\"") {
    fail @input.error_at(title_start, "expected a title in quotes, on one line")
  }

  @expect_keyword("where")
  start = @next_offset()
  name = @name("the name of a condition")
  mask = @checked(@look_up(start, name), :mask, start)
  @expect_keyword("covers")
  coverage = @coverage()
  @output.warnings.push(Warning { title, name, mask, coverage })
}

fn Parser.coverage(edit self) -> Coverage {
  start = @next_offset()
  amount = @threshold()
  if @input.eat_token("%") {
    if Percent.of(amount) is some(percent) and percent > 0 { return :percent(percent) }
  } else if @eat_cells() {
    count = amount.to_int(:down)
    if count >= 1 and Number(count) == amount { return :cells(count) }
  }

  fail @input.error_at(
    start,
    "expected a share above 0% and up to 100%, or a count as in '3 cells'",
  )
}

fn Parser.definition(edit self) {
  start = @next_offset()
  name = @name("a formula, as in 'cold = temperature < 0'")
  if @output.names.has(name) {
    fail @input.error_at(start, "'{name}' already has a meaning")
  }

  @expect_symbol("=")
  value = @expression(:disjunction)
  id = @add(start, :named(name), [value], @output.steps[value].kind)
  @output.names[name] = id
}

// How tightly an operator binds, from the loosest.
type Level = disjunction | conjunction | comparison | sum | product | operand

data Infix { operation: Operation, takes: Kind, gives: Kind }

fn logical(operation: Operation) -> Infix { Infix { operation, takes: :mask, gives: :mask } }

fn Parser.eat_arithmetic(edit self, operators: [Operator]) -> Infix? {
  for operator in operators {
    if @input.eat_token(operator.symbol) {
      return Infix { operation: :arithmetic(operator), takes: :numbers, gives: :numbers }
    }
  }

  none
}

fn Parser.eat_infix(edit self, level: Level) -> Infix? {
  match level {
    :disjunction => if @eat_keyword("or") { logical(:either) } else { none }
    :conjunction => if @eat_keyword("and") { logical(:both) } else { none }
    :comparison => {
      // "<=" and ">=" are listed before "<" and ">", so they're tried first.
      for comparison in Comparison.all {
        if @input.eat_token(comparison.symbol) {
          return Infix { operation: :compare(comparison), takes: :numbers, gives: :mask }
        }
      }

      none
    }
    :sum => @eat_arithmetic([:add, :subtract])
    :product => @eat_arithmetic([:multiply, :divide])
    :operand => none
  }
}

// Reads an expression whose operators bind at least as tightly as `level`.
fn Parser.expression(edit self, level: Level) -> StepId {
  max_depth 2000

  if level is :operand { return @operand() }
  start = @next_offset()
  tighter = Level.all[Int(level) + 1]
  var left = @expression(tighter)
  while @eat_infix(level) is some(infix) {
    inputs = [@checked(left, infix.takes, start), @expression_of(infix.takes, tighter)]
    left = @add(start, infix.operation, inputs, infix.gives)
  }

  left
}

fn Parser.expression_of(edit self, kind: Kind, level: Level = :disjunction) -> StepId {
  start = @next_offset()
  id = @expression(level)
  @checked(id, kind, start)
}

fn Parser.operand(edit self) -> StepId {
  start = @next_offset()
  if @output.source[start..].trim_prefix("-").get(0) is some(c) and number_bytes.has(c) {
    value = @literal()
    return @add(start, :constant(value), [], :numbers)
  }

  if @input.eat_token("-") {
    value = @expression_of(:numbers, :operand)
    return @add(start, :negate, [value], :numbers)
  }

  if @eat_keyword("not") {
    condition = @expression_of(:mask, :comparison)
    return @add(start, :opposite, [condition], :mask)
  }

  if @eat_keyword("if") { return @choice(start) }
  if @input.eat_token("(") {
    inner = @expression(:disjunction)
    @expect_symbol(")")
    return inner
  }

  name = @name("a number, a name or '('")
  if @input.eat_token("(") { @call(start, name) } else { @look_up(start, name) }
}

fn Parser.look_up(self, start: Size, name: Str) -> StepId {
  @output.names.get(name)
    else fail @input.error_at(start, "'{name}' is neither a grid nor an earlier formula")
}

fn Parser.choice(edit self, start: Size) -> StepId {
  condition = @expression_of(:mask)
  @expect_keyword("then")
  first = @expression_of(:numbers)
  @expect_keyword("else")
  second = @expression_of(:numbers)
  @add(start, :choose, [condition, first, second], :numbers)
}

fn Parser.next_argument(edit self, kind: Kind) -> StepId {
  @expect_symbol(",")
  @expression_of(kind)
}

data Call { operation: Operation, inputs: List<StepId>, gives: Kind }

fn Parser.arguments(edit self, function: Function) -> Call {
  match function {
    :abs => @unary(:absolute, :numbers, :numbers)
    :min => @pair(:least)
    :max => @pair(:greatest)
    :missing => Call { operation: :is_missing, inputs: [@expression(:disjunction)], gives: :mask }
    :smooth => @nearby(:mean)
    :lowest => @nearby(:lowest)
    :highest => @nearby(:highest)
    :spread => {
      mask = @expression_of(:mask)
      Call { operation: :spread(@next_distance()), inputs: [mask], gives: :mask }
    }
    :patches => @unary(:patches, :mask, :patches)
    :area => @unary(:area, :patches, :numbers)
    :large => {
      found = @expression_of(:patches)
      Call { operation: :large(@next_area()), inputs: [found], gives: :mask }
    }
    :containing => {
      found = @expression_of(:patches)
      Call { operation: :containing, inputs: [found, @next_argument(:mask)], gives: :mask }
    }
    :district_mean => @unary(:by_district(:mean), :numbers, :numbers)
    :district_lowest => @unary(:by_district(:lowest), :numbers, :numbers)
    :district_highest => @unary(:by_district(:highest), :numbers, :numbers)
    :district_percent => @unary(:district_percent, :mask, :numbers)
    :total => @windowed(:total, :numbers)
    :peak => @windowed(:peak, :numbers)
    :trough => @windowed(:trough, :numbers)
    :reaches => {
      inputs = [@expression_of(:numbers), @next_argument(:numbers)]
      Call { operation: :across(:reaches, @next_window()), inputs, gives: :mask }
    }
    :ever => @windowed(:ever, :mask)
    :always => @windowed(:always, :mask)
    :earlier => @earlier()
  }
}

fn Parser.unary(edit self, operation: Operation, takes: Kind, gives: Kind) -> Call {
  Call { operation, inputs: [@expression_of(takes)], gives }
}

fn Parser.nearby(edit self, statistic: Statistic) -> Call {
  values = @expression_of(:numbers)
  Call { operation: :nearby(statistic, @next_distance()), inputs: [values], gives: :numbers }
}

fn Parser.amount(edit self) -> Number {
  start = @next_offset()
  amount = @threshold()
  if amount < 0 { fail @input.error_at(start, "this can't be negative") }
  amount
}

fn Parser.eat_cells(edit self) -> Bool { @eat_keyword("cells") or @eat_keyword("cell") }

fn Parser.next_distance(edit self) -> Reach {
  @expect_symbol(",")
  distance = @amount()
  if @eat_keyword("km") { return Reach.new(distance, @land.cell_km, @land) }
  if @eat_cells() { return Reach.new(distance, 1, @land) }
  fail @input.error("expected 'km' or 'cells'")
}

// Returns the area as a number of cells.
fn Parser.next_area(edit self) -> i128 {
  @expect_symbol(",")
  area = @amount()
  if @eat_keyword("km2") { return patches.cells_to_cover(area, @land.cell_km) }
  if @eat_cells() { return patches.cells_to_cover(area, 1) }
  fail @input.error("expected 'km2' or 'cells'")
}

// This isn't read as a Number, since a forecast's hours can be beyond that range.
fn Parser.length(edit self) -> Length {
  start = @next_offset()
  @input.skip_while(number_bytes)
  (whole, fraction) = @input.text_since(start).cut('.')
  var hours = 0
  for digit in whole.bytes { hours = min(10 * hours + Int(digit - '0'), calendar.endless) }
  if hours == 0 or (fraction is some(places) and places.bytes.any(digit => digit != '0')) {
    fail @input.error_at(start, "expected a whole number of hours from 1")
  }

  if not (@eat_keyword("hours") or @eat_keyword("hour")) { fail @input.error("expected 'hours'") }
  hours
}

fn Parser.next_window(edit self) -> Window {
  @expect_symbol(",")
  start = @next_offset()
  window: Window = if @eat_keyword("last") {
    :last(@length())
  } else if @eat_keyword("next") {
    :next(@length())
  } else {
    fail @input.error("expected a window, as in 'last 6 hours' or 'next 6 hours'")
  }

  if not @has_steps {
    fail @input.error_at(start, "a window needs a line such as 'step 3 hours' in the forecast")
  }

  window
}

fn Parser.windowed(edit self, function: TimeFunction, kind: Kind) -> Call {
  values = @expression_of(kind)
  Call { operation: :across(function, @next_window()), inputs: [values], gives: kind }
}

fn Parser.earlier(edit self) -> Call {
  start = @next_offset()
  values = @expression(:disjunction)
  kind = @output.steps[values].kind
  if kind is :patches {
    fail @input.error_at(start, "expected a number or a condition, but this is {kind.description}")
  }

  @expect_symbol(",")
  Call { operation: :across(:earlier, :earlier(@length())), inputs: [values], gives: kind }
}

fn Parser.pair(edit self, operator: Operator) -> Call {
  first = @expression_of(:numbers)
  second = @next_argument(:numbers)
  Call { operation: :arithmetic(operator), inputs: [first, second], gives: :numbers }
}

fn Parser.call(edit self, start: Size, name: Str) -> StepId {
  function = Function.from_name(name) else {
    known = Function.all.map(function => function.name).join(", ")
    fail @input.error_at(start, "'{name}' isn't one of the functions: {known}")
  }

  call = @arguments(function)
  @expect_symbol(")")
  @add(start, call.operation, call.inputs, call.gives)
}
