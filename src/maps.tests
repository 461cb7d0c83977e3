test "a narrow map numbers every column, and a wide one every fifth" {
  corner = Place { row: 0, column: 0 }
  expect lay_out(corner, [["1.5", "~"], ["?", "-10.0"]])
    == "      1     2\n1   1.5     ~\n2     ? -10.0\n"
  expect lay_out(corner, [List<Text>.filled(11, ".")])
    == "  1       5        10\n1 . . . . . . . . . . .\n"
}
