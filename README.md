# warnmap

warnmap turns forecast grids into draft warning areas. A forecaster writes their reasoning once, as
formulas, and warnmap works it out for each forecast hour. It prints text maps, the districts that
qualify for a warning, and the calculation behind any cell. It respects coastlines, and it never
treats a missing value as zero.

## Drafting a warning

A draft takes two files. The forecast, such as examples/fjord.forecast, has a map of the districts
and grids of values for each hour. The formulas say when to warn. These, from examples/ice.formulas,
find cold valleys beside a large area of rain:

    valley = elevation < smooth(elevation, 10 km) - 20
    cold = temperature <= 0

    showers = patches(rain >= 2)
    rain_area = large(showers, 300 km2)

    ice = cold and valley and spread(rain_area, 15 km)

    need 75% valid
    warn "Freezing rain" where ice covers 15%

Build the program, and ask for a summary of the draft:

    $ stet build -o warnmap
    $ ./warnmap draft examples/ice.formulas examples/fjord.forecast --summary
    Summary: Freezing rain, where ice covers 15%
       Hour         0     3     6
    N  North Shore  -     -     -
    S  South Shore  -     -     -
    I  Outer Isle   -     -     -
    V  Long Valley  -  WARN  WARN
    H  High Fell    -     -     ?
    E  East Moor    -     -     -

Long Valley qualifies at hours 3 and 6. High Fell is unknown at hour 6, because too much of its data
is missing, and a dash means that a district is clear. Leave out `--summary` to see each hour's map
and the reason for each verdict as well. For a shorter answer, ask for the periods:

    $ ./warnmap draft examples/ice.formulas examples/fjord.forecast --periods
    Periods: Freezing rain, where ice covers 15%
    V  Long Valley  hours 3 to 6
    Unknown at hour 6: H
    All clear: N, S, I, E

To check your reasoning, you can draw any grid or formula, explain one cell, or draw the districts:

    ./warnmap map examples/ice.formulas examples/fjord.forecast showers rain --hour 3
    ./warnmap explain examples/ice.formulas examples/fjord.forecast ice --row 7 --column 13 --hour 3
    ./warnmap districts examples/fjord.forecast

## What's proved and what's only tested

These rules are proved for every input, in the terms of the reference below. Each proof is about one
operation's answer, given the grids that it's handed, and none says that a run finishes without a
crash. The claims are beside the code in src/, and the longer proofs are in src/proofs/.

- **The map.** Once its symbols have been read, each square of land is one cell, in the district
  that the map gives it and no other.
- **Cells.** Arithmetic on a missing number is missing, and a comparison with one is unknown. `not`,
  `and`, `or` and `if` never give an answer that the missing data could contradict, and only
  withhold one if their operands leave it open. Arithmetic on valid numbers is exact, or gives the
  nearest number with nine places, except as listed below. Arithmetic and `area` never call a result
  too large if it's within range, and never give a wrong number in its place.
- **Neighborhoods.** Each cell has exactly the right neighbors, so nothing crosses the sea.
  `spread`, `smooth`, `lowest` and `highest` give the right answer from those neighbors in the
  unchanged input.
- **Patches.** Two yes cells share a number exactly when a chain of joined yes cells connects them.
  `large`, `containing` and `area` are left open exactly when making every unknown cell no, and
  making every one yes, give different answers. The only exception is an area that's too large.
- **District functions.** Each cell gets its district's mean, extreme or percentage, which is
  missing exactly when too few cells are valid, or outside any district. No mean or extreme, here or
  in a neighborhood, is outside the range of the valid values.
- **Verdicts.** Each warning is judged by its own condition, with no rounding. A district qualifies,
  is clear, is unknown or could be tipped exactly when the rules say so. So a warning that's certain
  is never withheld, and a district is never cleared if the cells where the condition is unknown
  could make it qualify. That's about gaps in the condition, and not in the grids (see Limits).
- **Periods.** Given a district's verdicts, its periods and its runs of unknown hours take in just
  the right hours, each once, in rising order, and are as long as they can be. It's all clear
  exactly when it's clear at each of the file's hours, and no due hour is left out between them.
- **Time.** A window takes exactly the steps that overlap it, and knows which are partly outside and
  whether any time is lacking. `earlier` takes exactly its hour. Given a cell's values in a window,
  the other functions of time give the right answer, and never one that the missing values could
  contradict.
- **Hours.** Once the forecast has been read, other hours can only affect an hour's answers through
  the grids that are kept. With no function of time, no hour's grids are kept. The pieces that are
  kept for the whole run are worked out without any hour's grids.

These rules are only tested, most of them against a slow, plain model of the language, on generated
forecasts of up to 8 by 8 cells and six hours:

- Both files are read as described, and their mistakes are refused. That includes comments, what a
  marker covers, and how operators bind.
- The `step` lines give the right due hours and starts of steps. The proofs about periods and time
  take those as given.
- Valid numbers are compared correctly, dividing by a negative number is right, and a number that
  lies halfway is rounded to the even digit.
- A result that's too large becomes missing, and gets its note and its line on standard error.
- Each operation is handed the right grids, distance and area. A function of time is handed the
  right values, with a missing one for a split step or for time that's lacking.
- The right grids are kept and read, whichever hours are printed, and the right pieces are taken to
  be the same at every hour.
- Each answer is printed in the right place in a map, a table, a list of periods or an explanation.
  An explanation has the right notes, and follows the right cell and hour.
- Turning the map turns the answers. Filling in missing cells never changes a known spread, patch
  test or area in a formula of several steps, or warns a district that such a formula had cleared.
- Each command copes with a million cells, and neither nested windows nor fixed pieces are worked
  out more often than they should be.

A few things are checked on every call, where a bug would stop the run. An operation's grids have to
be of the right kind, and those of a neighborhood, patch or district operation need a value for each
land cell. No index or sum inside the program may be out of range.

# Reference

## The commands

`draft` prints a map and each district's verdict for every hour, and ends with a summary, which is
all that `--summary` prints. `map` draws any grid or formula, with numbers rounded to `--places`,
which is 1 by default. `explain` shows each step's value at a cell, and follows a spread or an
extreme to the cell that it came from. Rows and columns count from 1 at the top left.

`--hour` can be repeated, and every hour is shown without it. It only chooses what's printed, and
formulas still read the other hours.

`draft --periods` prints just a list for each warning, and can't be used with `--summary` or
`--hour`. A period is a run of hours in a row at which the district qualifies, written by its first
and last hour. It goes on through a change of step, and needs no `step` line. An hour is unknown if
the summary has `?`, or if it's due and left out between two of the file's hours, though the summary
has no column for that. Runs of unknown hours follow a district's periods, as in
`hour 0; unknown at hours 3 to 6`. Districts with no period share a line if their unknown hours are
the same, and those lines go in the order of their first districts. A district with no period and no
unknown hour is all clear.

The exit code is 1 for a mistake in a file, 2 for a wrong command line or a file that can't be read
as text, 3 if the output was lost, and 141 if its reader went away, as after `| head`.

## The forecast file

    cell 2.5 km            # the side of a square cell
    step 1 hour            # optional: hours are due at 0, 1, 2 and so on
    step 3 hours after 36  # optional: and then at 39, 42 and so on
    missing -9999          # optional: another marker for a missing value, besides ?
    district N North Vale  # a code, which starts with a capital or a digit, and a name

    map                    # ~ is sea, and . is land that's in no district
    ~ N N
    ~ N .

    grid elevation         # a grid before the first hour holds for every hour
    ~ 20 310
    ~ 15 120

    hour 6
    grid rain
    0.4 1.5 ?              # whatever is written at sea is ignored
    0.1 0   -9999

Here `#` only starts a comment at a line's start or after white space. Elsewhere it's part of its
word, so `-1.#IND` is a mistake unless it's a marker, and `missing -9999#gap` doesn't cover -9999.

A grid that some hours have and another lacks is missing in every cell of that hour.

Each hour stands for the whole step that ends at it, so hour 39's rain fell from 36 to 39. Hour 0
ends a step of the first length. Every `step` line but the first has an `after`, which is a due
hour, above 0 and above the previous one. An `hour` that isn't due is a mistake, but one that's due
can be left out. Time that the file has no hour for, before, after or between its steps, is missing
in every cell, whatever the formula, and isn't printed.

There can be several `missing` lines. A marker that's a number also covers every value that differs
from it by at most one millionth of the marker's own size, however large or small that is. So -999.9
covers -999.900024, as single precision prints it, and -999.9009, but not -999.901. A real value
that's that close is missing too, so choose a marker that's far from your data. A marker of 0 covers
only zero. A value that's out of range is a mistake, unless a marker covers it.

Any other word can be a marker too, even `missing`, except for `hour` and `grid`. Those two always
start a new part of the file, so they're refused as markers, and can't begin a row even at sea.

## The formulas

A formula is `name = expression`, and can use the grids and the formulas above it. It may run over
several lines, and `#` starts a comment anywhere. Its value at each land cell is a number, a
condition (yes, no or unknown), or a patch. Below, `x` and `y` are numbers, `c` is a condition and
`p` is patches.

### Cells

| Written as | Meaning |
|-|-|
| `+ - * /`, `abs(x)`, `min(x, y)`, `max(x, y)` | Missing if an operand is, or after dividing by zero |
| `< <= > >= == !=` | Unknown if an operand is missing |
| `not`, `and`, `or` | Unknown, unless the known side settles it: no `and` unknown is no |
| `if c then x else y` | Missing if `c` is unknown, unless `x` and `y` are equal |
| `missing(x)` | Whether a number is missing, or a condition or a patch is unknown |

### Neighborhoods

| Written as | Meaning |
|-|-|
| `smooth(x, 10 km)` | The mean of the valid neighbors. It's missing only if the cell itself is |
| `lowest(x, 10 km)`, `highest(x, 10 km)` | Their extremes, in the same way |
| `spread(c, 10 km)` | Yes if any neighbor is yes, no if all are no, and otherwise unknown |

A cell's neighbors are itself and the land cells whose centers are within the distance, if the
straight line to them doesn't touch the sea, even at a corner. A distance can also be in `cells`.

### Patches

| Written as | Meaning |
|-|-|
| `patches(c)` | Labels the yes cells that join at an edge, or at a corner with land on at least one side |
| `large(p, 300 km2)` | Whether the cell's patch has at least that area, which can also be in `cells` |
| `containing(p, c)` | Whether `c` holds anywhere in the cell's patch |
| `area(p)` | The patch's area in km², and 0 outside any patch |

Unknown cells beside a patch may belong to it, or join it to another. `large` and `containing` are
unknown only if that could change the answer, while `area` is then always missing. So prefer
`large(p, 300 km2)` to `area(p) >= 300`.

### Districts and warnings

| Written as | Meaning |
|-|-|
| `district_mean(x)`, `district_lowest(x)`, `district_highest(x)` | Over the valid cells of the cell's district. Missing if it has too few, and outside any district |
| `district_percent(c)` | The percentage of its valid cells that are yes, in the same way |
| `warn "Title" where name covers 30%` | A district qualifies if at least that share of its valid cells is yes |
| `warn "Title" where name covers 5 cells` | It qualifies if at least that many are yes |
| `need 75% valid` | A district with a smaller share of valid cells, or none, is unknown, unless they settle the warning alone. 75% is the default, and it holds for the whole file |

A valid cell is one whose condition is yes or no. A district that doesn't qualify is only clear if
it still wouldn't with yes in all of its missing cells, and otherwise it's unknown. The draft says
"which could tip it" of such a district, and of one that qualifies but mightn't if its missing cells
were known. The summary and `--periods` leave that remark out, and still show the second as warned.

However few of its cells are valid, a district qualifies if its yes cells reach the count, or the
share of all its cells. With fewer than `need` asks, its reason is then such as
`2 of all 4 cells, needs 2; 2 missing`. The district functions have no such exception.

### Time

| Written as | Meaning |
|-|-|
| `total(x, W)`, `peak(x, W)`, `trough(x, W)` | The cell's sum, highest and lowest. Missing if any value is |
| `reaches(x, y, W)` | Whether `x` adds up to at least this hour's `y`, with an `x` below 0 counted as 0. Yes if the valid values are enough, no if they aren't and none is missing, and otherwise unknown, as it is if `y` is missing |
| `ever(c, W)` | Yes if any is yes, no if all are no, and otherwise unknown |
| `always(c, W)` | No if any is no, yes if all are yes, and otherwise unknown |
| `earlier(x, 3 hours)` | The number or the condition 3 hours before. Missing if the file lacks exactly that hour |

At hour H, a window `W` is `last 6 hours`, from H−6 to H, or `next 6 hours`, from H to H+6. It takes
each step that overlaps it by more than an instant, so the forecast has to have a `step` line, which
`earlier` doesn't need. A length is a whole number from 1, with `hour` or `hours`. An amount can't
be split, so for `total` and `reaches`, a step that's partly outside the window counts as missing.
These nest freely with all the other operations, but can't be given patches.

**Prefer `reaches` to a threshold on `total`.** `total(rain, last 24 hours) >= 50` is unknown if one
hour is missing, even when 80 mm fell in the others. `reaches(rain, 50, last 24 hours)` is yes.

At these functions, `explain` notes the value at each hour that's taken. It then follows the first
operand at the earliest of those whose value equals the answer, or else at the latest:

    flood = reaches(rain, limit, last 10 hours)  ->  unknown
      | hour 3: 40, partly outside
      | hour 9: missing
      | hour 12: 12
      | the forecast lacks some of this time
      at hour 9: rain  ->  missing
      limit  ->  30

### Numbers

Numbers are decimals with nine places, up to about nine billion either way. Sums and comparisons are
exact. Inputs, constants, products, quotients and means are rounded to nine places without a word,
so 0.0000000004 is 0. A share, a count, a distance or an area in the formulas is never rounded, so
it's refused if it needs more places.

A number that's written out of range is a mistake. But a result that's too large is missing at that
cell, as a division by zero is, and the run goes on and exits with 0. That goes for every operation,
`area` included. A `total` is too large only if its exact sum is, and `reaches` never is. `explain`
notes `too large` at such a step. Standard error gets one line for each piece of a formula where it
happened, even on the side of an `if` that wasn't chosen. The line names the earliest hour, printed
or not, and that hour's first such cell in reading order:

    warnmap: hour 0, row 1, column 2: snow / liquid is too large

## Speed and memory

The example's formulas take about half a second an hour on a million cells, on four cores. The time
grows with a distance and with the number of lakes and inlets in reach. On that many cells, one
spread of 200 cells takes 4 seconds with no lakes, and 80 among 2,000 small ones. `explain` shows
every step, so it keeps them all in memory, at about 16 MB for a million numbers. `draft` and `map`
keep only those that they still need.

A piece of a formula that uses only fixed grids, named or not, is worked out once, and its answer is
kept for the whole run. So finding valleys over 50 km among those lakes takes about 4 seconds, for
one hour or for 48. A single step of arithmetic isn't worth keeping, and is done afresh. A function
of time is worked out for each hour even over a fixed grid, as is whatever is built on it, so write
`ever(spread(valley, d), W)` and not `spread(ever(valley, W), d)`.

`draft` and `map` work a window's operand out once for each hour, and keep it while a later hour can
reach it. But the window reads every hour that it takes, so its time grows with its length. On 300
by 300 cells for 48 hours, `ever(reaches(smooth(rain, 10 km), 25, last 24 hours), next 24 hours)`
takes under 2 seconds and about 100 MB. On a million cells for 240 hours, a `total` or a `reaches`
over `last 120 hours` takes about a minute and a half.

`explain` works the operand out again, over the whole map, for each function of time that it follows
at each printed hour. With 11 `earlier` terms of smoothed rain, on a million cells for 48 hours,
that takes over two minutes, which is up to nine times as long as `map`. Choosing an `--hour` avoids
most of it.

## Limits

- `smooth`, `lowest`, `highest` and the district functions leave gaps out, so a warning that's built
  on them can be clear when the missing values would have made it qualify. `smooth` has no safe
  form, but `spread(x > 5, d)` is unknown beside a gap where `highest(x, d) > 5` is no. Likewise,
  with no rain grid, `district_percent(valley and rain > 0) >= 15` can be no, by the hills alone. So
  write `wet = valley and rain > 0`, and warn `where wet covers 15%`, which is unknown there.
- The map's edge counts as dry, so a rain band that's just arriving may not be `large`.
- A count of cells that a district can't reach leaves it clear, and a distance below one cell
  reaches only the cell itself. Neither gets a remark.
- A forecast that's cut off between hours, or inside its last value, is read as whole. So -9999 can
  become -99.
- `--periods` doesn't say which hours `All clear` covers.
- A window that runs off the file's ends usually leaves a dry district unknown at the first or last
  hours, so `--periods` lists it with those hours, and not as all clear.
