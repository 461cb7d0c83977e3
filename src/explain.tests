import ./parser

const inlet = """
  cell 2 km
  district A Ash
  map
  A A A ~ .
  A A A ~ .
  hour 0
  grid r
  1 2 ? ~ 50
  0 4 9 ~ 50
  """

// Explains the formula named x at the last hour, and leaves out the heading.
fn explained(source: Str, row: Int, column: Int, text: Str = inlet) -> Text {
  supplied = forecast.parse(text)
  compiled = parser.parse(source, supplied)
  place = Place { row: row - 1, column: column - 1 }
  last = supplied.hours[supplied.hours.size - 1]
  var overflows = Overflows.new()
  write(compiled, supplied, [last], compiled.names["x"], place, edit overflows)
    .lines()[1..]
    .join("\n")
}

test "a mean shows the neighbors that went into it" {
  expect explained("x = smooth(r, 4 km)", 2, 3) == """
    x = smooth(r, 4 km)  ->  3.75
      | the mean of 4 valid cells, whose sum is 15, leaving out 1 missing
      |   1 2 3 4 5
      | 1   2 ? ~
      | 2 0 4 9 ~
      r  ->  9
    """
}

test "a spread is followed to the nearest cell that caused it" {
  expect explained("wet = large(patches(r > 3), 8 km2)\nx = spread(wet, 3 km)", 1, 1) == """
    x = spread(wet, 3 km)  ->  yes
      | 4 cells in reach over land: 1 yes, 3 no, 0 unknown
      |   1 2
      | 1 . .
      | 2 . #
      at row 2, column 2: wet = large(patches(r > 3), 8 km2)  ->  yes
        | a patch needs 2 or more cells
        patches(r > 3)  ->  patch 2
          | the patch has 2 to 3 cells, depending on missing data
          r > 3  ->  yes
            r  ->  4
    """
}

test "district summaries give their counts" {
  expect explained("x = district_highest(r)", 1, 1) == """
    x = district_highest(r)  ->  9
      | district A: the highest of 5 valid cells, leaving out 1 missing
      at row 2, column 3: r  ->  9
    """
  expect explained("x = district_percent(r > 3)", 1, 1).contains("| district A: 2 of 5 valid cells")
  expect explained("x = {each("district_mean(r)", "district_percent(r > 3)")} need 90% valid", 1, 1)
    .contains("| district A: only 5 of 6 cells valid, needs 6")
  expect explained("x = district_mean(r)", 1, 5).contains("| in no district")
}

test "a missing value says why, and a formula that's used twice is shown once" {
  expect explained("y = 1 / r\nx = y + y", 2, 1) == """
    x = y + y  ->  missing
      y = 1 / r  ->  missing
        | a division by zero
        r  ->  0
      y = 1 / r  ->  missing  (as above)
    """
  expect explained("x = lowest(r, 2 km)", 1, 3).contains("| the cell itself is missing")
  expect explained("x = containing(patches(r > 0), r > 20)", 1, 1)
    .contains("| in the patch, r > 20 holds in 0 to 1 cell, depending on missing data")
}

test "a result that's too large says so, but not where it's missing for another reason" {
  expect explained("x = r * 2000000000 + 1", 2, 3) == """
    x = r * 2000000000 + 1  ->  missing
      r * 2000000000  ->  missing
        | too large
        r  ->  9
    """
  expect not explained("x = r * 2000000000", 1, each(2, 3)).contains("too large")

  vast = "cell 100000 km\nmap\n. . . .\nhour 0\ngrid r\n1 0 1 ?"
  expect explained("x = area(patches(r > 0))", 1, 1, vast)
    .contains("->  missing\n  | too large\n  | in km2, with cells of 100000 km a side\n")
  expect not explained("x = area(patches(r > 0))", 1, each(2, 3, 4), vast).contains("too large")
}

const ridge = "cell 1 km\nmap\n{". ".repeat(9)}\nhour 0\ngrid r\n9 0 9 0 0 0 9 0 0"

test "of several causes, the nearest is followed, and then the first" {
  source = "x = {each("spread(r > 0, 7 km)", "highest(r, 7 km)")}"
  expect explained(source, 1, 6, ridge).contains("at row 1, column 7: ")
  expect explained(source, 1, 5, ridge).contains("at row 1, column 3: ")
}

test "a neighborhood is only drawn if it reaches up to seven cells" {
  expect explained("x = smooth(r, 7 km)", 1, 1, ridge).contains("| 1 9 0 9 0 0 0 9 0\n")
  expect explained("x = smooth(r, 8 km)", 1, 1, ridge) == """
    x = smooth(r, 8 km)  ->  3
      | the mean of 9 valid cells, whose sum is 27
      r  ->  9
    """
}

test "a spread that's yes is followed to a yes, past a nearer gap" {
  expect explained("x = spread(r > 8, 4 km)", 1, 3).contains("at row 2, column 3: r > 8  ->  yes")
}

test "a neighborhood is drawn with the map's own rows and columns" {
  square = "cell 2 km\nmap\n{". . .\n".repeat(3)}hour 0\ngrid r\n1 2 3\n4 5 6\n7 8 9"
  expect explained("x = lowest(r, 1 cell)", 3, 3, square) == """
    x = lowest(r, 1 cell)  ->  6
      | the lowest of 3 valid cells
      |   2 3
      | 2   6
      | 3 8 9
      at row 2, column 3: r  ->  6
    """
}

test "an area gives the size of a cell" {
  expect explained("x = area(patches(r > 20))", 1, 5)
    .contains("| in km2, with cells of 2 km a side")
}

// Explains x at the last hour, for one cell that has these values of r at hours 0, 2, 4 and so on.
fn explained_after(values: Str, source: Str) -> Text {
  var text = "cell 1 km\nstep 2 hours\nmap\n.\n"
  for index, value in values.words().list() { text.add("hour {2 * index}\ngrid r\n{value}\n") }
  explained(source, 1, 1, text)
}

test "a window is followed to the earliest hour that has its answer, or else to the latest" {
  expect explained_after("1 5 5 2", "x = peak(r, last 7 hours)") == """
    x = peak(r, last 7 hours)  ->  5
      | hour 0: 1
      | hour 2: 5
      | hour 4: 5
      | hour 6: 2
      at hour 2: r  ->  5
    """
  expect explained_after("0 5 0", "x = total(r, last 6 hours)").ends_with("  at hour 2: r  ->  5")
  expect explained_after("1 5 2", "x = total(r, last 6 hours)").ends_with("\n  r  ->  2")
  expect explained_after("1 ? ?", "x = always(r > 0, last 6 hours)")
    .contains("\n  at hour 2: r > 0  ->  unknown\n")
}

test "a window that takes no hour follows none, and nor is a plain number followed" {
  expect explained_after("1 5", "x = reaches(-r, r, next 2 hours)") == """
    x = reaches(-r, r, next 2 hours)  ->  unknown
      | the forecast lacks some of this time
      r  ->  5
    """
  expect explained_after("1 5", "x = total(3, last 3 hours)") == """
    x = total(3, last 3 hours)  ->  missing
      | hour 0: 3, partly outside
      | hour 2: 3
    """
}

test "a formula is only a repeat at the same hour" {
  expect explained_after("1 5", "y = -r  x = y + earlier(y, 2 hours) + peak(y, last 4 hours)")
    == """
      x = y + earlier(y, 2 hours) + peak(y, last 4 hours)  ->  -7
        y + earlier(y, 2 hours)  ->  -6
          y = -r  ->  -5
            r  ->  5
          earlier(y, 2 hours)  ->  -1
            | hour 0: -1
            at hour 0: y = -r  ->  -1
              r  ->  1
        peak(y, last 4 hours)  ->  -1
          | hour 0: -1
          | hour 2: -5
          at hour 0: y = -r  ->  -1  (as above)
      """
}

test "a total that's too large says so, but not if it's missing for another reason" {
  expect explained_after("5e9 6e9", "x = total(r, last 4 hours)") == """
    x = total(r, last 4 hours)  ->  missing
      | too large
      | hour 0: 5000000000
      | hour 2: 6000000000
      r  ->  6000000000
    """
  expect not explained_after("5e9 6e9", "x = total(r, last {each(3, 5)} hours)").contains("large")
  expect not explained_after("5e9 6e9 ?", "x = total(r, last 6 hours)").contains("large")
}
