# Reviews

## 2027-01-09, at d888738

Two bugs: one slow run, and one good file that's refused. I saw no panic, and no answer that breaks
README.md's rules.

### What I tried
- About 6,000 generated forecasts and formula files, against a separate model written from README.md
  in exact fractions. They used every operation, with sea, gaps, absent hours, two step lengths and
  numbers at the ends of the range. The maps, summaries, periods, the named values in explanations
  and the places of results that are too large all agreed.
- Both example files cut short at every byte, damaged at every byte, doubled and swapped.
- Odd titles, district names, numbers and markers, CR LF, a map that's all sea, hour 2^56, deep and
  long formulas, a piped forecast and a full disk.
- A million cells over 48 hours, 90,000 over 240, and 196 districts over 8,760.

### Bugs

**1. A formula of fixed grids costs its whole time again at every hour: minutes for seconds.** These
formulas find valleys as README.md's example does, on a million cells over 48 hours:

    valley = elevation < smooth(elevation, 50 km) - 20
    frost = valley and t <= 0
    warn "Frost" where frost covers 2000 cells

This Python prints the forecast:

    import random
    R = random.Random(1); lakes = {divmod(R.randrange(10**6), 1000) for _ in range(2000)}
    print("cell 1 km\ndistrict A Vale\nmap")
    for r in range(1000): print(*("~" if (r, c) in lakes else "A" for c in range(1000)))
    for head in ["grid elevation"] + [f"hour {h}\ngrid t" for h in range(48)]:
        print(head)
        for r in range(1000): print(*R.choices(range(-5, 50), k=1000))

- Right: `draft --periods` in about 5 seconds, since `valley` is the same at every hour. Drawing the
  smoothed elevation once with `map` takes 3.9 s. With that pasted in as a fixed grid, the draft
  prints the same list in 1.6 s.
- Seen: 128 s on four cores, and over 8 minutes of processor time.
- This isn't the slowness among lakes that the owner accepted. With no lakes it takes 34 s, and 65 s
  at 100 km, where one hour takes 1.8 s and 2.5 s, of which about 1 s is reading the file.

**2. A grid is refused if a row begins with the word `missing`, even as a declared marker.** That's
how Julia writes a gap, and how `explain` does. With `cold = t <= 0` and
`warn "Frost" where cold covers 50%`, run `draft --periods` on:

    cell 5 km
    missing missing
    district A Vale
    map
    A A
    hour 0
    grid t
    missing 5

- Right: `Unknown: A`, as it prints when the row is `5 missing`. The marker was accepted, and what a
  marker covers is missing everywhere (NOTES.md, rule 8). Neither page reserves the word.
- Seen: exit code 1, no draft, and `g:7: the grid has fewer rows than the map`, which is untrue. So
  a file works until the day that a gap falls in its first column.
- It's the same at sea, though "whatever is written at sea is ignored": the map `~ A`, the row
  `missing 5` and no marker. `map` and `hour` there are refused too, but `step` isn't.

### For the owner to decide
These follow the program's own rules, but could hurt a user. I saw each one.

1. **`--periods` shows a warning as over when only its data ended** (NOTES.md, question 3). The
   summary rows `WARN ? ?` and `WARN - -` both give just `A  Vale  hour 0`, with no `Unknown` line.
   So does a file with `step 3 hours` that has WARN at 0, clear at 12 and no hours between, and then
   the summary has no `?` either. A warning's end is taken from this list. Should a district that
   has a period be listed as `Unknown` too?
2. **`smooth`, `lowest` and `highest` can clear a district that its own gap could warn,** even with
   `covers`. In a district of four cells with rain `0 0 0 ?`, `highest(rain, 3 cells) > 5` covering
   50% is `All clear`. With 80 in the gap, it's warned. `smooth` does the same beside a gap.
   README.md points from `highest` to `spread`, but `smooth` has no safe form, and rule 5 in
   NOTES.md has no such exception. Is this wanted, as it is for the district functions?
3. **A `#` inside a word starts a comment in the forecast.** Older Windows programs write a gap as
   `-1.#IND`. In the last column, that's read as a real -1 without a word, and `5 -1.#IND` gets a
   frost warning. `missing -1.#IND` declares the marker -1, so real values of -1 become missing.
   `district A Area #1` is named `Area`. Should a `#` with no space before it be refused?
4. **`All clear` doesn't say which hours it covers** (NOTES.md, question 2). With `step 3 hours`, a
   file that has only hour 24 is all clear. A file that's cut off between hours looks the same as a
   whole one, and the list has no row of hours to give that away. Should its heading have them?
5. **`--periods` drops "which could tip it",** as the summary does by the owner's choice. Rain of
   `9 0 0 ?`, with `rain > 5` covering 30%, is a plain period. Is that right for this list too?

I didn't raise again what the owner has settled: values at sea, `district_percent`, and the time
that one long distance takes among lakes.

## 2027-01-09, a second review, at 08b4388

Two more bugs, both slow runs with right answers. I saw no panic and no wrong answer. The code
hasn't changed since the review above, so its bugs and questions still stand. The first two questions
below matter more to a forecaster than either bug.

### What I tried
- About 1,200 generated maps of up to 12 by 105 cells, against a separate model. It checked the parts
  that the first review doesn't list: a neighborhood's notes and drawing in `explain`, the cell that
  it follows, the draft's symbols and reasons, the column numbers, and how operators bind.
- 600 generated files with up to 14 nested formulas, three step lengths and absent hours. `explain`
  and `map` gave the same text for an hour whichever hours were chosen.
- Links, a loop of links, a folder, two pipes, a name that isn't UTF-8, closed streams, odd spellings
  of `--hour` and of zero, and an `else if` chain of 331 branches. One of 340 is refused.
- A forecast of 4.8 GB, 36,000 districts, maps of one row or one column with a million cells, patches
  shaped as spirals and combs, and grids that are all markers. None was slow for its size.
- Long windows over long forecasts, and `explain` over many hours, which gave the two bugs.

### Bugs
For both, this Python prints the forecast. It has a million cells and no sea, and takes the number of
hours as its argument:

    import random, sys
    R = random.Random(1)
    rows = [" ".join(R.choices("000123", k=1000)) for _ in range(997)]
    print("cell 1 km\nstep 1 hour\ndistrict A Vale\nmap\n" + ("A " * 1000 + "\n") * 1000)
    for h in range(int(sys.argv[1])):
        print(f"hour {h + 1}\ngrid rain", *R.choices(rows, k=1000), sep="\n")

**1. Explaining one cell takes nine times as long as drawing the whole map, if the formula looks back
several times.** With 48 hours, run `explain c --row 500 --column 500` on these, with all 11 `earlier`
terms written out:

    wet = smooth(rain, 20 km)
    c = wet + earlier(wet, 1 hour) + earlier(wet, 2 hours) + ... + earlier(wet, 11 hours) > 12

- Right: about 15 s, which is what `map c` takes for every cell at every hour. README.md says that
  "a window's operand is worked out once for each hour".
- Seen: 138 s on four cores, and 9 minutes of processor time.
- It grows with the number of terms. With five, at 10 km, `explain` takes 42 s and `draft` 7 s.
  `ever(wet, last 6 hours) and always(wet, next 3 hours)`, for a smoothed condition, takes 20 s and
  7 s. With one `--hour`, the five terms take only 2 s.

**2. A long window over a long forecast takes minutes for seconds.** With 240 hours, run
`draft --summary` on five days' rain:

    c = total(rain, last 120 hours) >= 120
    warn "W" where c covers 50%

- Right: about 10 s. With `c = rain > 2`, a draft takes 6 s. The same sum, written by hand with
  `earlier` as sums of 2, 4, 8, 24 and then 120 hours, prints the same summary in 13 s.
- Seen: 92 s, on one core of the four. `reaches` takes as long, and 45 s for `last 72 hours`.
- On 300 by 300 cells for 720 hours, `reaches` takes 4 s for `last 24 hours`, 42 s for 168 and 123 s
  for 720. README.md's timing suggests that a window's length costs nothing, but it's for 48 hours.
  At that size, the ticket's limit is met.

### For the owner to decide
These follow the program's own rules, but could hurt a user. I saw each one. The first two use the
form that README.md recommends, on the map `A A A A B B B B`:

    flood = reaches(rain, 50, last 24 hours)
    warn "Flood" where flood covers 30%

1. **One absent hour withholds a warning that's already certain.** Take hours 1 to 48 with
   `step 1 hour`, all dry but for 80 mm in two of A's cells at hour 30. A is warned for
   `hours 30 to 48`. Leave out hour 29, and it's never warned, though half of it is still known to
   flood: `unknown  only 2 of 4 cells valid, needs 3`. When a window lacks any time, no cell can be
   "no", so only the yes cells are valid, and `covers 30%` acts as `covers 75%`. That needs no gap in
   the file, since a `last` window lacks time at the first hours, and a `next` window at the last.
   Should a district qualify whenever its yes cells cover enough of all its cells, whatever `need`
   says? That would change rule 5 in NOTES.md.
2. **With such a window, `--periods` never says `All clear`** (NOTES.md, question 1). The same 48
   hours, complete and wholly dry, give `Unknown: A, B`, even with `last 2 hours`. The first hour's
   window reaches before the file, and `--hour` can't be used to skip it. So every dry district is
   listed as unknown every day, and the line stops meaning anything. The flooded forecast above,
   without hour 29, prints exactly the same list as the dry one. Should hours whose window runs off
   the file's ends be left out of that choice, or should the line give the unknown hours?
3. **The map's edge counts as dry, though time beyond the file is unknown.** With `cell 10 km` and
   rain `9 9 0 0`, `large(patches(rain >= 2), 300 km2)` covering 50% is `All clear`. Add a column on
   the left, in no district, and it's `Unknown` with `?` there, and warned with 9. So a rain band
   that's just coming onto the map is "small". Should a patch that touches the edge be open-ended?
4. **Some formulas can never warn, and say `All clear` without a remark.** A district of three cells,
   all at -9, is clear under `cold covers 5 cells`. A distance that's less than a cell reaches only
   the cell itself, so with `cell 11 km`, README.md's example finds no valley on any map. Should a
   count that a district can't reach, or a distance that reaches no neighbor, get a note?
5. **A small constant in a formula is silently rounded, even to 0.** `p * 0.0000000004` is 0 where `p`
   is 100000, and not 0.00004. `v > 0.0000000001` is all clear where `v` is 4e-10, since both are
   read as 0. Should a constant that needs more than nine places be refused, as a distance is?
6. **A file that's cut inside its last value is read as whole.** Under `missing -9999`, the last row
   `5 -9999`, cut to `5 -99`, turns `Unknown` into a frost warning. Should a forecast have to end
   with a line break?
