test "an unknown operand only matters if it could change the answer" {
  expect both(:unknown, :no) is :no and both(:no, :unknown) is :no
  expect both(:unknown, :yes) is :unknown and both(:yes, :yes) is :yes
  expect either(:unknown, :yes) is :yes and either(:yes, :unknown) is :yes
  expect either(:unknown, :no) is :unknown and either(:no, :no) is :no
  expect opposite(:yes) is :no and opposite(:no) is :yes
  expect choose(:unknown, 3, 3) == 3 and choose(:unknown, 3, 4) is none
  expect choose(:yes, 3, none) == 3 and choose(:no, none, 4) == 4
}

fn answers(comparison: Comparison) -> Text {
  [1, 2, 3].map(left => compare(comparison, Number(left), 2).symbol).join("")
}

test "comparisons, below, at and above the threshold" {
  expect Comparison.all.map(each_one => "{each_one.symbol} {answers(each_one)}")
    == ["<= ##.", ">= .##", "== .#.", "!= #.#", "< #..", "> ..#"]
}
