# warnmap

warnmap turns forecast grids into draft warning areas. You write your reasoning once, as formulas,
and it works them out for each forecast hour. It prints text maps, the districts that qualify, and
the calculation behind any cell.

These formulas, in examples/ice.formulas, find cold valleys beside a large area of rain:

    valley = elevation < smooth(elevation, 10 km) - 20
    cold = temperature <= 0

    showers = patches(rain >= 2)
    rain_area = large(showers, 300 km2)

    ice = cold and valley and spread(rain_area, 15 km)

    need 75% valid
    warn "Freezing rain" where ice covers 15%

## Running it

    stet build -o warnmap
    ./warnmap draft examples/ice.formulas examples/fjord.forecast
    ./warnmap draft examples/ice.formulas examples/fjord.forecast --periods
    ./warnmap map examples/ice.formulas examples/fjord.forecast showers rain --hour 3
    ./warnmap explain examples/ice.formulas examples/fjord.forecast ice --row 7 --column 13 --hour 3
    ./warnmap districts examples/fjord.forecast

`draft` prints a map and each district's verdict for every hour, and ends with a summary, which is
all that `--summary` prints:

    Summary: Freezing rain, where ice covers 15%
       Hour         0     3     6
    N  North Shore  -     -     -
    S  South Shore  -     -     -
    I  Outer Isle   -     -     -
    V  Long Valley  -  WARN  WARN
    H  High Fell    -     -     ?
    E  East Moor    -     -     -

`draft --periods` prints a short list for each warning, in place of the maps, the verdicts and the
summary. It can't be used with `--summary` or `--hour`.

    Periods: Freezing rain, where ice covers 15%
    V  Long Valley  hours 3 to 6
    Unknown at hour 6: H
    All clear: N, S, I, E

A period is a run of hours in a row at which the district qualifies, written by its first and last
hour. It goes on through a change of step, and needs no `step` line. An hour is unknown if the
summary has `?`, or if it's due and left out between two of the file's hours, though the summary has
no column for that. Runs of unknown hours are written as periods are, and follow a district's
periods, as in `hour 0; unknown at hours 3 to 6`. Districts with no period share a line if their
unknown hours are the same, and those lines go in the order of their first districts. A district
with no period and no unknown hour is all clear.

`map` draws any grid or formula, with numbers rounded to `--places` (1 by default). `explain` shows
each step's value at a cell, and follows a spread or an extreme to the cell that it came from. Rows
and columns count from 1 at the top left. `--hour` can be repeated, and every hour is shown without
it. It only chooses what's printed, and formulas still read the other hours.

The exit code is 1 for a mistake in a file, 2 for a wrong command line or a file that can't be read
as text, 3 if the output was lost, and 141 if its reader went away, as after `| head`.

## The forecast file

    cell 2.5 km            # the side of a square cell
    step 1 hour            # optional: hours are due at 0, 1, 2 and so on
    step 3 hours after 36  # optional: and then at 39, 42 and so on
    missing -9999          # optional: another marker for a missing value, besides ?
    district N North Vale  # a code, which starts with a capital or a digit, and a name

    map                    # ~ is sea, and . is land that's in no district
    ~ N N
    ~ N .

    grid elevation         # a grid before the first hour holds for every hour
    ~ 20 310
    ~ 15 120

    hour 6
    grid rain
    0.4 1.5 ?              # whatever is written at sea is ignored
    0.1 0   -9999

Here `#` only starts a comment at a line's start or after white space. Elsewhere it's part of its
word, so `-1.#IND` is a mistake unless it's a marker, and `missing -9999#gap` doesn't cover -9999.

A grid that some hours have and another lacks is missing in every cell of that hour.

Each hour stands for the whole step that ends at it, so hour 39's rain fell from 36 to 39. Hour 0
ends a step of the first length. Every `step` line but the first has an `after`, which is a due
hour, above 0 and above the previous one. An `hour` that isn't due is a mistake, but one that's due
can be left out. Time that the file has no hour for, before, after or between its steps, is missing
in every cell, whatever the formula, and isn't printed.

There can be several `missing` lines. A marker that's a number also covers every value that differs
from it by at most one millionth of the marker's own size, however large or small that is. So -999.9
covers -999.900024, as single precision prints it, and -999.9009, but not -999.901. A real value
that's that close is missing too, so choose a marker that's far from your data. A marker of 0 covers
only zero. A value that's out of range is a mistake, unless a marker covers it.

Any other word can be a marker too, even `missing`, except for `hour` and `grid`. Those two always
start a new part of the file, so they're refused as markers, and can't begin a row even at sea.

## The formulas

A formula is `name = expression`, and can use the grids and the formulas above it. It may run over
several lines, and `#` starts a comment anywhere. Its value at each land cell is a number, a
condition (yes, no or unknown), or a patch. Below, `x` and `y` are numbers, `c` is a condition and
`p` is patches.

| Cell | |
|-|-|
| `+ - * /`, `abs(x)`, `min(x, y)`, `max(x, y)` | Missing if an operand is, or after dividing by zero |
| `< <= > >= == !=` | Unknown if an operand is missing |
| `not`, `and`, `or` | Unknown, unless the known side settles it: no `and` unknown is no |
| `if c then x else y` | Missing if `c` is unknown, unless `x` and `y` are equal |
| `missing(x)` | Whether a number is missing, or a condition or a patch is unknown |

| Neighborhood | |
|-|-|
| `smooth(x, 10 km)` | The mean of the valid neighbors. A missing cell stays missing |
| `lowest(x, 10 km)`, `highest(x, 10 km)` | Their extremes, in the same way |
| `spread(c, 10 km)` | Yes if any neighbor is yes, no if all are no, and otherwise unknown |

A cell's neighbors are itself and the land cells whose centers are within the distance, if the
straight line to them doesn't touch the sea, even at a corner. A distance can also be in `cells`.
`highest(x, d) > 5` goes by the valid neighbors alone, so write `spread(x > 5, d)` if a gap nearby
should make the answer unknown.

| Patch | |
|-|-|
| `patches(c)` | Labels the yes cells that join at an edge, or at a corner with land on at least one side |
| `large(p, 300 km2)` | Whether the cell's patch has at least that area, which can also be in `cells` |
| `containing(p, c)` | Whether `c` holds anywhere in the cell's patch |
| `area(p)` | The patch's area in km², and 0 outside any patch |

Unknown cells beside a patch may belong to it, or join it to another. `large` and `containing` are
unknown only if that could change the answer, while `area` is then always missing. So prefer
`large(p, 300 km2)` to `area(p) >= 300`.

| District | |
|-|-|
| `district_mean(x)`, `district_lowest(x)`, `district_highest(x)` | Over the valid cells of the cell's district. Missing if it has too few, and outside any district |
| `district_percent(c)` | The percentage of its valid cells that are yes, in the same way |
| `warn "Title" where name covers 30%` | A district qualifies if at least that share of its valid cells is yes |
| `warn "Title" where name covers 5 cells` | It qualifies if at least that many are yes |
| `need 75% valid` | A district with a smaller share of valid cells, or none, is unknown, unless they settle the warning alone. 75% is the default, and it holds for the whole file |

A valid cell is one whose condition is yes or no. A district that doesn't qualify is only clear if
it still wouldn't with yes in all of its missing cells, and otherwise it's unknown. The draft says
"which could tip it" of such a district, and of one that qualifies but mightn't if its missing cells
were known. The summary leaves that remark out, and still says WARN of the second.

However few of its cells are valid, a district qualifies if its yes cells reach the count, or the
share of all its cells. With fewer than `need` asks, its reason is then such as
`2 of all 4 cells, needs 2; 2 missing`. The district functions have no such exception.

**`covers` is the safe way to warn.** `district_percent` and the other district functions go by the
valid cells alone, so a threshold on one can be "no" when the deciding cells are missing. With no
rain grid, `district_percent(valley and rain > 0) >= 15` can be no, by the hills alone, and a
warning that's built on it is then clear. Instead, write `wet = valley and rain > 0`, and warn
`where wet covers 15%`, which is unknown there.

| Time | |
|-|-|
| `total(x, W)`, `peak(x, W)`, `trough(x, W)` | The cell's sum, highest and lowest. Missing if any value is |
| `reaches(x, y, W)` | Whether `x` adds up to at least this hour's `y`, with an `x` below 0 counted as 0. Yes if the valid values are enough, no if they aren't and none is missing, and otherwise unknown, as it is if `y` is missing |
| `ever(c, W)` | Yes if any is yes, no if all are no, and otherwise unknown |
| `always(c, W)` | No if any is no, yes if all are yes, and otherwise unknown |
| `earlier(x, 3 hours)` | The number or the condition 3 hours before. Missing if the file lacks exactly that hour |

At hour H, a window `W` is `last 6 hours`, from H−6 to H, or `next 6 hours`, from H to H+6. It takes
each step that overlaps it by more than an instant, so the forecast has to have a `step` line, which
`earlier` doesn't need. A length is a whole number from 1, with `hour` or `hours`. An amount can't
be split, so for `total` and `reaches`, a step that's partly outside the window counts as missing.
These nest freely with all the other operations, but can't be given patches.

**Prefer `reaches` to a threshold on `total`.** `total(rain, last 24 hours) >= 50` is unknown if one
hour is missing, even when 80 mm fell in the others. `reaches(rain, 50, last 24 hours)` is yes.

At these functions, `explain` notes the value at each hour that's taken. It then follows the first
operand at the earliest of those whose value equals the answer, or else at the latest:

    flood = reaches(rain, limit, last 10 hours)  ->  unknown
      | hour 3: 40, partly outside
      | hour 9: missing
      | hour 12: 12
      | the forecast lacks some of this time
      at hour 9: rain  ->  missing
      limit  ->  30

Numbers are decimals with nine places, up to about nine billion either way. Sums and comparisons are
exact, and inputs, products, quotients and means are rounded to nine places. A share, a count, a
distance or an area in the formulas is never rounded, so it's refused if it needs more places.

A number that's written out of range is a mistake. But a result that's too large is missing at that
cell, as a division by zero is, and the run goes on and exits with 0. That goes for every operation,
`area` included. A `total` is too large only if its exact sum is, and `reaches` never is. `explain`
notes `too large` at such a step. Standard error gets one line for each piece of a formula where it
happened, even on the side of an `if` that wasn't chosen. The line names the earliest hour, printed
or not, and that hour's first such cell in reading order:

    warnmap: hour 0, row 1, column 2: snow / liquid is too large

## Time and memory

The example's formulas take about half a second an hour on a million cells, on four cores. The time
grows with a distance and with the number of lakes and inlets in reach. On that many cells, one
spread of 200 cells takes 4 seconds with no lakes, and 80 among 2,000 small ones. `explain` keeps
every step in memory, at about 16 MB for a million numbers, while `draft` and `map` keep only those
that they still need.

A piece of a formula that uses only fixed grids, named or not, is worked out once, and its answer is
kept for the whole run. So finding valleys over 50 km among those lakes takes about 4 seconds, for
one hour or for 48. A single step of arithmetic isn't worth keeping, and is done afresh. A function
of time is worked out for each hour even over a fixed grid, as is whatever is built on it, so write
`ever(spread(valley, d), W)` and not `spread(ever(valley, W), d)`.

`draft` and `map` work a window's operand out once for each hour, and keep it while a later hour can
reach it. But the window reads every hour that it takes, so its time grows with its length. On 300
by 300 cells for 48 hours, `ever(reaches(smooth(rain, 10 km), 25, last 24 hours), next 24 hours)`
takes under 2 seconds and about 100 MB. On a million cells for 240 hours, a `total` or a `reaches`
over `last 120 hours` takes about a minute and a half.

`explain` works the operand out again, over the whole map, for each function of time that it follows
at each printed hour. With 11 `earlier` terms of smoothed rain, on a million cells for 48 hours, that
takes over two minutes, which is up to nine times as long as `map`. Choosing an `--hour` avoids most
of it.

## Limits

- `smooth`, `lowest` and `highest` leave gaps out, so they can clear a district that a gap's real
  value would have warned. `smooth` has no safe form.
- The map's edge counts as dry, so a rain band that's just arriving may not be `large`.
- A count of cells that a district can't reach leaves it clear, and a distance below one cell
  reaches only the cell itself. Neither gets a remark.
- A constant in a formula is rounded to nine places without a word, so 0.0000000004 is 0.
- A forecast that's cut off between hours, or inside its last value, is read as whole. So -9999 can
  become -99.
- `--periods` doesn't say which hours `All clear` covers, and leaves out "which could tip it".
- A window that runs off the file's ends usually leaves a dry district unknown at the first or last
  hours, so `--periods` lists it with those hours, and not as all clear.

## What's proved and what's tested

Proved, for every input. Each proof is about one operation's answer, given the grids that it's
handed. None says that a run finishes without a crash. Some exceptions apply to several rules, and
are given once, under "Only tested" below.

- **The map.** Once its symbols have been read, each square of land is one cell, in the district
  that the map gives it and no other.
- **Cells.** Arithmetic on a missing number is missing, and a comparison with one is unknown. `not`,
  `and`, `or` and `if` never give an answer that the missing data could contradict, and only
  withhold one if their operands leave it open. Arithmetic on valid numbers is exact, or gives the
  nearest number with nine places. Comparing valid numbers is only tested.
- **Too large.** Arithmetic and `area` never call a result too large if its exact value is within
  range, and never give a wrong number in its place. Making that cell missing, and printing its
  line, are only tested.
- **Neighbors.** A cell's neighbors are exactly the land cells within the distance whose line from
  it touches no sea, each counted once. So nothing crosses a row or a column of sea.
- **Neighborhoods.** At every cell of a map of any size, `spread` is yes exactly when a neighbor is,
  and no exactly when all are. `smooth`, `lowest` and `highest` are the mean and the extremes of the
  valid neighbors in the input, and are missing exactly when the cell is.
- **Patches.** Two yes cells have the same number exactly when a chain of joined yes cells connects
  them. `large` and `containing` are yes exactly when they would be if every unknown cell were no,
  and no exactly when they would be if every one were yes. So no values in the unknown cells could
  contradict them. `area` is missing exactly when the patch's size differs between those two cases,
  or the area is too large.
- **District functions.** Each cell of a district gets the mean or the extreme of that district's
  valid values, or the percentage of its valid cells that are yes. That's missing exactly when too
  few are valid by the file's `need N% valid`, and it's missing outside any district.
- **Gaps aren't zeros.** A mean or an extreme is never outside the range of the valid values. A mean
  is the nearest number with nine places.
- **Verdicts.** The draft judges each warning by its own condition. A district qualifies exactly
  when enough of all its cells are yes, or it has enough valid cells and enough of those are yes,
  with no rounding. So a warning that's certain is never withheld. Otherwise, with too few valid
  cells, it's unknown. It's clear exactly when it has enough, and wouldn't qualify with yes in every
  cell where the condition is unknown. Those cells "could tip it" exactly when they decide whether
  the condition covers enough of the whole district.

  This is about gaps in the condition, and not in the forecast's grids. `smooth`, `lowest`,
  `highest` and the district functions leave gaps out. So a warning that's built on them can be
  clear when the missing values would have made it qualify.
- **Periods.** Every hour at which a district qualifies is in exactly one period, and no other hour
  is in any. The periods are in rising order and as long as they can be, and none crosses a due hour
  that's left out. The same goes for its runs of unknown hours, except that these take in every due
  hour that's left out between the file's. The district is all clear exactly when it's clear at each
  of the file's hours, and no due hour is left out between them. Gathering its verdicts, and writing
  the list, are only tested.
- **Windows.** A window takes exactly those of the file's steps that overlap it, each once and in
  order. It knows which are partly outside, and whether the file lacks any of its time. `earlier`
  takes exactly its hour, if the file has it.
- **Functions of time.** Given a cell's values in a window, `total` is their exact sum, and is too
  large exactly when that's out of range. `peak` and `trough` are their extremes. All three are
  otherwise missing exactly when a value is. `reaches`, `ever` and `always` follow the table above,
  and never give an answer that the missing values could contradict. Gathering those values, with a
  missing one for a split step or for time that's lacking, is only tested.
- **Hours.** Once the forecast has been read, the values at other hours can only affect an hour's
  answers through the grids that are kept. If the formulas have no function of time, no hour's are
  kept. The pieces that are kept for the whole run are worked out without any hour's grids. That the
  right ones are kept and read, whichever hours are printed, is only tested, and so is choosing the
  pieces that are the same at every hour.

Only tested:
- Dividing by a negative number, and which way a number that lies halfway is rounded.
- Working out from the `step` lines which hours are due, and when each step starts. The proofs about
  periods and windows take that as given, so noticing which hours are left out depends on it.
- The way from the files to what's printed: reading both files, giving each operation the right
  grids, distance and area, and putting each answer in the right place in a map, a table or an
  explanation. The commands are compared with a slow, plain model of the language, on generated
  forecasts of up to 6 by 6 cells, six hours, three districts and four warnings, whose formulas
  use every operation. That covers each map, the whole draft, its periods, and each value in an
  explanation. It also covers results that are too large: that they're missing, their note, and
  standard error. The forecasts have uneven steps and absent hours, and it covers any choice of
  `--hour`, a window's notes and the hour that's followed.
- On generated forecasts, that turning the map turns the answers, and that filling in missing cells
  never changes a known spread, patch test or area in a formula of several steps, or warns a
  district that such a formula had cleared.
- That the list of periods names just the hours at which a district is warned or unknown, by reading
  it back, for generated steps, absent hours and verdicts.
- That a word with `#` in it is read whole, and that a marker is missing in every column, even if
  it's one of the file's own words.
- What a marker covers, against the rule in whole numbers, for generated markers from about 1e-500
  to 1e500 and values on both sides of their limits.
- By examples: how operators bind, mistakes in the files, the other notes in an explanation and the
  cell that it follows, and the spacing of the output. One test shares a map among several cores,
  one script runs each command on a million cells, and another runs nested windows over 48 hours.
  A third checks the periods of 192 districts against their summary, and a fourth the time and the
  memory that pieces of fixed grids take.

Checked on every call, where a bug would stop the run: that an operation's grids are of the right
kind, that those of a neighborhood, patch or district operation have a value for each land cell, and
that no index or sum inside the program is out of range.

The claims are beside the code in src/, and the longer proofs are in src/proofs/.
