fn of(written: Str) -> Number { read(written) else panic("that's a number") }

test "numbers are read exactly, or rounded to nine places" {
  expect text(of("-1.50")) == "-1.5"
  expect text(of("100")) == "100"
  expect text(of("2.7e-5")) == "0.000027"
  expect text(of("273.149993896484")) == "273.149993896"
  expect text(of("1e-30")) == "0"
  expect read(each("", "rain", "NaN", "inf", "1e10", "1,5", "--1")) is none
}

test "a long number is rounded once, and a tie goes to the even digit" {
  expect text(of("123456789.1234567891")) == "123456789.123456789"
  expect text(of("-8999999999.9999999991")) == "-8999999999.999999999"
  expect text(of("1.00000000050000000001")) == "1.000000001"
  expect text(of(each("0.0000000015", "0.00000000250"))) == "0.000000002"
  expect text(of(each("5e-10", "9e-11", "-1e-9999", "0e9999"))) == "0"
  expect text(of("6e-10")) == "0.000000001"
  expect text(of("12e0002")) == "1200"
  expect read(each("9223372036.8547758075", "1e9999")) is none
}

test "three more places are rounded as a division rounds them" (units: Int, extra: u16) {
  count = i128(units) * 1000 + extra % 1000
  expect read(decimal.text(count, 12)).map(value => value.units)
    == Int.of(count.div_round(1000, :half_even) else panic("1000 isn't zero"))
}

test "a number is rounded for a map" {
  expect rounded_text(of("2.46"), 1) == "2.5"
  expect rounded_text(of("-0.04"), 1) == "0.0"
  expect rounded_text(of("-7.6"), 0) == "-8"
}

test "arithmetic is decimal" {
  expect calculate(:add, of("0.1"), of("0.2")) == of("0.3")
  expect calculate(:subtract, of("1"), of("2.5")) == of("-1.5")
  expect calculate(:multiply, of("1.5"), of("-0.2")) == of("-0.3")
  expect calculate(:divide, of("2"), of("-3")) == of("-0.666666667")
  expect calculate(:least, of("2"), of("-3")) == of("-3")
  expect calculate(:greatest, of("2"), of("-3")) == of("2")
  expect calculate(:divide, of("2"), of("0")) is none
  expect calculate(:multiply, of("0"), none) is none
  expect calculate(each(Operator.add, :multiply), of("9e9"), of("9e9")) fails TooLarge {}
}

test "a result that lies halfway is rounded to the even digit" {
  expect ["0.25", "0.35", "-0.25"].map(each_one => rounded_text(of(each_one), 1))
    == ["0.2", "0.4", "-0.2"]
  (units, even) = each((1, 0), (3, 2), (-5, -2))
  expect calculate(:multiply, Number.units(units), 0.5) == Number.units(even)
  expect calculate(:divide, Number.units(units), 2) == Number.units(even)
  expect mean(units, 2) == Number.units(even)
}

test "a mean needs at least one number" {
  expect mean(of("5").units, 2) == of("2.5")
  expect mean(0, 0) is none
}
