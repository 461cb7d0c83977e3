# Notes

## Open questions about the spec
1. **Does a function of time over fixed grids count as a piece that "uses only fixed grids"?** It's
   taken not to. `total(elevation, last 6 hours)` is missing where the file lacks some of that time,
   so it differs from hour to hour. Its operand is worked out once, but it and whatever is built on
   it are worked out for each hour.

## Rules that must always hold
1. A missing hour or cell is never treated as zero, or as "no".
2. The order in which cells are scanned never matters: turn or mirror the forecast, and the answers
   turn or mirror with it.
3. Nothing is smoothed, spread or joined into a patch across the sea.
4. A district qualifies by its exact count of valid cells, with no rounding.
5. A district qualifies whenever its yes cells cover enough of the whole district. Otherwise, one
   with fewer valid cells than `need` asks is unknown. A district is never cleared if its missing
   cells could make it qualify.
6. An answer depends only on the hours that its formula reaches, and is the same whichever hours are
   printed.
7. The explanation of a cell shows the same value as the map does.
8. A value that a marker covers is missing in every column and everywhere it's used, and no other
   value is.
9. A result that's too large is never shown or used as a number, and never passes without a word on
   standard error.
10. Formulas that don't reach across hours pay nothing, in time or memory, for those that could.
11. Every WARN in the summary lies in exactly one period of its district, and every period begins and
    ends at one.
12. `--periods` names every hour at which a district is unknown, and calls no other hour unknown.
13. A slow piece of a formula that uses only fixed grids takes its time once, however many hours
    there are.

## Other rules that a user would notice
- Values at sea are dropped, so rain offshore isn't beside a coastal valley, and there are no marine
  districts.
- Nothing is printed until every hour has been worked out, so a failure never leaves half a draft.
- Only the formulas and the hours that a command needs are reported as too large, so a piece of
  fixed grids is reported at the earliest hour that needs it. `explain` works out the whole map, so
  its line may name another cell. A window needs its operand at every hour that it takes, even one
  that's partly outside or can't change the answer.
- The lines about results that are too large come before the output, by hour and then in the order
  of working out. A piece that's written twice gets two lines, and a formula that's used twice, one.
- A line ends with LF or CR LF. A CR alone doesn't end one, or a comment. White space, as before a
  forecast's comment, is a space, a tab, a CR or a form feed.
- A number in the forecast can have an exponent, as in 1e-3, but one in the formulas can't. An
  exponent that's beyond 2^56 either way is read as that limit.
- Hours are whole numbers from 0. They can be in any order in the file, and are printed in rising
  order.
- An hour and a step's length can be up to 2^56. A length in the formulas can be of any size, and can
  be written as 6.0, as a count of cells can.
- A window with no `step` line is a mistake even in a formula that the command doesn't need.
- `reaches` is yes for a `y` of 0 or less, even if every `x` is missing.
- The draft's line "Hour 9 has no grid t" is only given for the hours that it prints. With
  `--periods`, that's every hour, and those lines come above the lists.
- At a `total` that's too large, `explain` notes that first, and then the hours. It doesn't follow an
  operand that's a plain number, there or anywhere.
- Besides what's within a millionth of it, a `missing` marker covers any number that's equal to it
  at nine places, so 1e-30 covers 2e-30. But it doesn't cover 0, and a marker of 0 doesn't cover
  1e-30. The millionth goes by the digits as they're written, before any rounding.
- A number that lies halfway is rounded to the even digit.
- A district that's declared but isn't on the map is a mistake, and so is a draft with no `warn`.
- A name can't be given twice, or to both a grid and a formula. The words `warn`, `need`, `and`,
  `or`, `not`, `if`, `then`, `else`, `km` and `km2` can't be names in formulas.
- Patches are numbered in reading order, afresh for each hour. Formulas can't calculate with those
  numbers, so that their order can't affect an answer.
- `explain` draws a neighborhood that reaches up to 7 cells, and only gives the counts of a larger
  one. Of several cells that could be the cause, it follows the nearest, and then the first in
  reading order.
- A formula that's nested more than about 300 parentheses deep is refused.
