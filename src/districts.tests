fn judge(yes: Size, valid: Size, total: Size, coverage: Coverage) -> Verdict {
  Tally { yes, valid, total }.verdict(coverage, 75)
}

test "only a district's own cells are counted" {
  expect Tally([:yes, :no, :unknown, :yes], [0, 1, 2]) == Tally { yes: 1, valid: 2, total: 3 }
}

test "a share is of the valid cells, and isn't rounded" {
  expect judge(3, 10, 13, :percent(30)) is :qualifies
  expect judge(2999, 10_000, 10_000, :percent(30)) is :clear
  expect judge(1, 3, 3, :percent(33.333333333)) is :qualifies
  expect judge(1, 3, 3, :percent(33.333333334)) is :clear
  expect judge(0, 3, 3, :percent(0)) is :clear
}

test "too few valid cells leave a district unknown, unless they settle the warning alone" {
  expect judge(3, 3, 4, :percent(50)) is :qualifies
  expect judge(each(0, 49), 74, 100, each(Coverage.percent(50), :cells(50))) is :unknown
  expect judge(each(50, 74), 74, 100, each(Coverage.percent(50), :cells(50))) is :qualifies
  expect judge(0, 74, 100, :cells(1)) is :unknown
  expect judge(1, 1, 100, :cells(1)) is :qualifies
  expect Tally { yes: 0, valid: 0, total: 4 }.verdict(:percent(50), 0) is :unknown
}

test "missing cells don't count against a number of cells" {
  expect judge(3, 9, 10, :cells(3)) is :qualifies
  expect judge(2, 9, 10, :cells(3)) is :unknown
  expect judge(1, 9, 10, :cells(3)) is :clear
}

test "a district isn't cleared if its missing cells could bring it up to a share" {
  expect judge(3, 8, 10, :percent(50)) is :unknown
  expect judge(2, 8, 10, :percent(50)) is :clear
}

test "a close verdict could be tipped by the missing cells" {
  expect Tally { yes: each(3, 4), valid: 8, total: 10 }.could_tip(:percent(50))
  expect not Tally { yes: each(2, 5), valid: 8, total: 10 }.could_tip(:percent(50))
}
