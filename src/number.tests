fn of(written: Str) -> Number { read(written) else panic("that's a number") }

test "numbers are read exactly, or rounded to nine places" {
  expect text(of("-1.50")) == "-1.5"
  expect text(of("100")) == "100"
  expect text(of("2.7e-5")) == "0.000027"
  expect text(of("273.149993896484")) == "273.149993896"
  expect text(of("1e-30")) == "0"
  expect read(each("", "rain", "NaN", "inf", "1e10", "1,5", "--1")) is none
}

test "a number is rounded for a map" {
  expect rounded_text(of("2.46"), 1) == "2.5"
  expect rounded_text(of("-0.04"), 1) == "0.0"
  expect rounded_text(of("-7.6"), 0) == "-8"
}

test "arithmetic is decimal" {
  expect calculate(:add, of("0.1"), of("0.2")) == of("0.3")
  expect calculate(:subtract, of("1"), of("2.5")) == of("-1.5")
  expect calculate(:multiply, of("1.5"), of("-0.2")) == of("-0.3")
  expect calculate(:divide, of("2"), of("-3")) == of("-0.666666667")
  expect calculate(:least, of("2"), of("-3")) == of("-3")
  expect calculate(:greatest, of("2"), of("-3")) == of("2")
  expect calculate(:divide, of("2"), of("0")) is none
  expect calculate(:multiply, of("0"), none) is none
  expect calculate(each(Operator.add, :multiply), of("9e9"), of("9e9")) fails TooLarge {}
}

test "a mean needs at least one number" {
  expect mean(of("5").units, 2) == of("2.5")
  expect mean(0, 0) is none
}
