# Notes

## Rules that must always hold
1. A missing hour or cell is never treated as zero, or as "no".
2. A value that a marker covers is missing in every column and everywhere it's used, and no other
   value is.
3. A result that's too large is never shown or used as a number, and never passes without a word on
   standard error.
4. The order in which cells are scanned never matters: turn or mirror the forecast, and the answers
   turn or mirror with it.
5. Nothing is smoothed, spread or joined into a patch across the sea.
6. A district is judged by exact counts of its cells, with no rounding. It qualifies whenever its
   yes cells cover enough of the whole district. Otherwise, it's unknown if it has fewer valid cells
   than `need` asks, and it's never cleared if its missing cells could make it qualify.
7. `--periods` puts every WARN of the summary in exactly one period of its district, and begins and
   ends each period at one. It names every hour at which a district is unknown, and no other.
8. An answer depends only on the hours that its formula reaches. It's the same whichever hours are
   printed, and the same in an explanation as on the map.
9. A slow piece of a formula that uses only fixed grids takes its time once, however many hours
   there are. Formulas that don't reach across hours pay nothing, in time or memory, for those that
   could.

## Other rules that a user would notice

### The forecast
- A line ends with LF or CR LF. A CR alone doesn't end one, or a comment. White space, as before a
  comment, is a space, a tab, a CR or a form feed.
- Hours are whole numbers from 0. They can be in any order in the file, and are printed in rising
  order. An hour and a step's length can be up to 2^56.
- A number can have an exponent, as in 1e-3. One that's beyond 2^56 either way is read as that
  limit.
- A `missing` marker also covers any number that's equal to it at nine places, so 1e-30 covers
  2e-30. But it doesn't cover 0, and a marker of 0 doesn't cover 1e-30. Its millionth goes by the
  digits as they're written, before any rounding.
- A district that's declared but has no land on the map is a mistake, so there are no marine
  districts.

### The formulas
- A name can't be given twice, or to both a grid and a formula. The words `warn`, `need`, `and`,
  `or`, `not`, `if`, `then`, `else`, `km` and `km2` can't be names.
- A number can't have an exponent. A length of time can be of any size, and can be written as 6.0,
  as a count of cells can.
- A number that lies halfway is rounded to the even digit.
- A formula that's nested more than about 300 parentheses deep is refused.
- A window with no `step` line is a mistake even in a formula that the command doesn't need.
- `reaches` is yes for a `y` of 0 or less, even if every `x` is missing.
- Patches are numbered in reading order, afresh for each hour. Formulas can't calculate with those
  numbers, so that their order can't affect an answer.

### The output
- Nothing is printed until every hour has been worked out, so a failure never leaves half a draft.
- A draft with no `warn` is a mistake.
- The draft's line "Hour 9 has no grid t" is only given for the hours that it prints. With
  `--periods`, that's every hour, and those lines come above the lists.
- Only the formulas and the hours that a command needs are reported as too large, so a piece of
  fixed grids is reported at the earliest hour that needs it. A window needs its operand at every
  hour that it takes, even one that's partly outside or can't change the answer. `explain` works out
  the whole map, so its line may name another cell.
- Those lines come before the output, by hour and then in the order of working out. A piece that's
  written twice gets two lines, and a formula that's used twice gets one.
- `explain` draws a neighborhood that reaches up to 7 cells, and only gives the counts of a larger
  one. Of several cells that could be the cause, it follows the nearest, and then the first in
  reading order. It never follows an operand that's a plain number. At a `total` that's too large,
  it notes that first, and then the hours.
