// The values in a mask. A cell is unknown if the answer there hangs on something that's missing.
import ./number { Number }

pub table Truth | symbol: Str {
  no            | "."
  unknown       | "?"
  yes           | "#"
}

pub fn of(holds: Bool) -> Truth {
  if holds { :yes } else { :no }
}

// Whether `actual` may be the real answer at a cell that shows `shown`.
pub spec fn allows(shown: Truth, actual: Bool) -> Bool {
  match shown {
    :yes => actual
    :no => not actual
    :unknown => true
  }
}

// Whether `actual` may be what a whole mask really is.
pub spec fn could_be(mask: [Truth], actual: [Bool]) -> Bool {
  actual.size == mask.size and every cell, shown in mask { allows(shown, actual[cell]) }
}

// The mask if every unknown cell is no.
pub spec fn surely(mask: [Truth]) -> [Bool] { mask.map(value => value is :yes) }

// The mask if every unknown cell is yes.
pub spec fn possibly(mask: [Truth]) -> [Bool] { mask.map(value => value is not :no) }

pub table opposite(value: Truth) -> Truth {
  :yes     => :no
  :no      => :yes
  :unknown => :unknown
}

pub table both(left: Truth, right: Truth) -> Truth {
  :no  | _    => :no
  _    | :no  => :no
  :yes | :yes => :yes
  _    | _    => :unknown
}

pub table either(left: Truth, right: Truth) -> Truth {
  :yes | _    => :yes
  _    | :yes => :yes
  :no  | :no  => :no
  _    | _    => :unknown
}

// `not`, `and` and `or` never give an answer that the missing data could contradict.
pub proof fn logic_never_guesses(left: Truth, right: Truth, a: Bool, b: Bool) {
  require allows(left, a), allows(right, b)
  claim allows(opposite(left), not a)
  claim allows(both(left, right), a and b)
  claim allows(either(left, right), a or b)
}

// Nor are they unknown, unless it could go either way.
pub proof fn logic_only_doubts_with_cause(left: Truth, right: Truth, answer: Bool) {
  claim if opposite(left) is :unknown { allows(left, answer) }
  claim if both(left, right) is :unknown {
    any a: Bool, b: Bool { allows(left, a) and allows(right, b) and (a and b) == answer }
  }

  claim if either(left, right) is :unknown {
    any a: Bool, b: Bool { allows(left, a) and allows(right, b) and (a or b) == answer }
  }
}

pub table Comparison | symbol: Str {
  at_most            | "<="
  at_least           | ">="
  equal              | "=="
  unequal            | "!="
  below              | "<"
  above              | ">"
}

pub fn compare(comparison: Comparison, left: Number?, right: Number?) -> Truth {
  claim (result is :unknown) == (left is none or right is none)

  a = left else return :unknown
  b = right else return :unknown
  of(match comparison {
    :at_most => a <= b
    :at_least => a >= b
    :equal => a == b
    :unequal => a != b
    :below => a < b
    :above => a > b
  })
}

// The value of `if condition then first else second`.
pub fn choose(condition: Truth, first: Number?, second: Number?) -> Number? {
  claim if result is not none and allows(condition, true) { result == first }
  claim if result is not none and allows(condition, false) { result == second }

  // It's only missing if a side that may be chosen is, or if the choice is open and matters.
  claim if result is none {
    (allows(condition, true) and first is none)
      or (allows(condition, false) and second is none)
      or (condition is :unknown and first != second)
  }

  match condition {
    :yes => first
    :no => second
    :unknown => if first == second { first } else { none }
  }
}
