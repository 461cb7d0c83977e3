# Reviews

## 2027-01-09, at d888738

Two bugs: one slow run, and one good file that's refused. I saw no panic, and no answer that breaks
README.md's rules.

### What I tried
- About 6,000 generated forecasts and formula files, against a separate model written from README.md
  in exact fractions. They used every operation, with sea, gaps, absent hours, two step lengths and
  numbers at the ends of the range. The maps, summaries, periods, the named values in explanations
  and the places of results that are too large all agreed.
- Both example files cut short at every byte, damaged at every byte, doubled and swapped.
- Odd titles, district names, numbers and markers, CR LF, a map that's all sea, hour 2^56, deep and
  long formulas, a piped forecast and a full disk.
- A million cells over 48 hours, 90,000 over 240, and 196 districts over 8,760.

### Bugs

**1. A formula of fixed grids costs its whole time again at every hour: minutes for seconds.** These
formulas find valleys as README.md's example does, on a million cells over 48 hours:

    valley = elevation < smooth(elevation, 50 km) - 20
    frost = valley and t <= 0
    warn "Frost" where frost covers 2000 cells

This Python prints the forecast:

    import random
    R = random.Random(1); lakes = {divmod(R.randrange(10**6), 1000) for _ in range(2000)}
    print("cell 1 km\ndistrict A Vale\nmap")
    for r in range(1000): print(*("~" if (r, c) in lakes else "A" for c in range(1000)))
    for head in ["grid elevation"] + [f"hour {h}\ngrid t" for h in range(48)]:
        print(head)
        for r in range(1000): print(*R.choices(range(-5, 50), k=1000))

- Right: `draft --periods` in about 5 seconds, since `valley` is the same at every hour. Drawing the
  smoothed elevation once with `map` takes 3.9 s. With that pasted in as a fixed grid, the draft
  prints the same list in 1.6 s.
- Seen: 128 s on four cores, and over 8 minutes of processor time.
- This isn't the slowness among lakes that the owner accepted. With no lakes it takes 34 s, and 65 s
  at 100 km, where one hour takes 1.8 s and 2.5 s, of which about 1 s is reading the file.

**2. A grid is refused if a row begins with the word `missing`, even as a declared marker.** That's
how Julia writes a gap, and how `explain` does. With `cold = t <= 0` and
`warn "Frost" where cold covers 50%`, run `draft --periods` on:

    cell 5 km
    missing missing
    district A Vale
    map
    A A
    hour 0
    grid t
    missing 5

- Right: `Unknown: A`, as it prints when the row is `5 missing`. The marker was accepted, and what a
  marker covers is missing everywhere (NOTES.md, rule 8). Neither page reserves the word.
- Seen: exit code 1, no draft, and `g:7: the grid has fewer rows than the map`, which is untrue. So
  a file works until the day that a gap falls in its first column.
- It's the same at sea, though "whatever is written at sea is ignored": the map `~ A`, the row
  `missing 5` and no marker. `map` and `hour` there are refused too, but `step` isn't.

### For the owner to decide
These follow the program's own rules, but could hurt a user. I saw each one.

1. **`--periods` shows a warning as over when only its data ended** (NOTES.md, question 3). The
   summary rows `WARN ? ?` and `WARN - -` both give just `A  Vale  hour 0`, with no `Unknown` line.
   So does a file with `step 3 hours` that has WARN at 0, clear at 12 and no hours between, and then
   the summary has no `?` either. A warning's end is taken from this list. Should a district that
   has a period be listed as `Unknown` too?
2. **`smooth`, `lowest` and `highest` can clear a district that its own gap could warn,** even with
   `covers`. In a district of four cells with rain `0 0 0 ?`, `highest(rain, 3 cells) > 5` covering
   50% is `All clear`. With 80 in the gap, it's warned. `smooth` does the same beside a gap.
   README.md points from `highest` to `spread`, but `smooth` has no safe form, and rule 5 in
   NOTES.md has no such exception. Is this wanted, as it is for the district functions?
3. **A `#` inside a word starts a comment in the forecast.** Older Windows programs write a gap as
   `-1.#IND`. In the last column, that's read as a real -1 without a word, and `5 -1.#IND` gets a
   frost warning. `missing -1.#IND` declares the marker -1, so real values of -1 become missing.
   `district A Area #1` is named `Area`. Should a `#` with no space before it be refused?
4. **`All clear` doesn't say which hours it covers** (NOTES.md, question 2). With `step 3 hours`, a
   file that has only hour 24 is all clear. A file that's cut off between hours looks the same as a
   whole one, and the list has no row of hours to give that away. Should its heading have them?
5. **`--periods` drops "which could tip it",** as the summary does by the owner's choice. Rain of
   `9 0 0 ?`, with `rain > 5` covering 30%, is a plain period. Is that right for this list too?

I didn't raise again what the owner has settled: values at sea, `district_percent`, and the time
that one long distance takes among lakes.
