#!/usr/bin/env python3
# Lists the periods of 192 districts over 48 hours, and checks them against the summary.
import itertools
import random

from helpers import rows, run, write

CODES = [f"D{number}" for number in range(192)]
HOURS = [*range(1, 37), *range(39, 73, 3)]
HEIGHT = 500  # Each district is one column of the map.

rng = random.Random(1)
weathers = [rng.choice([["1"], ["1", "?"], ["1", "-1"], ["1", "-1", "-1", "?"]]) for _ in CODES]


def columns(words):
    return rows(1, len(words), lambda _, column: words[column]) * HEIGHT


def temperatures():
    return columns([rng.choice(weather) for weather in weathers])


write(
    "forecast",
    "cell 1 km\nstep 1 hour\nstep 3 hours after 36\n",
    *(f"district {code} Shire\n" for code in CODES),
    "map\n" + columns(CODES),
    *(f"hour {hour}\ngrid t\n{temperatures()}" for hour in HOURS),
)

write("formulas", 'cold = t <= 0  warn "Frost" where cold covers 50%')


def runs_of(wanted, marks):
    runs = []
    for mark, group in itertools.groupby(zip(HOURS, marks), key=lambda column: column[1]):
        hours = [hour for hour, _ in group]
        if mark == wanted:
            runs.append(f"hours {hours[0]} to {hours[-1]}" if hours[1:] else f"hour {hours[0]}")

    return ", ".join(runs)


warned, unknown, clear = [], {}, []
for line in run("draft", "--summary").text.splitlines()[2:]:
    code, name, *marks = line.split()
    periods, gaps = runs_of("WARN", marks), runs_of("?", marks)
    if periods:
        warned.append(f"{code:4}  {name}  {periods}" + (f"; unknown at {gaps}" if gaps else ""))
    elif gaps:
        unknown.setdefault(gaps, []).append(code)
    else:
        clear.append(code)

assert len(warned) + sum(map(len, unknown.values())) + len(clear) == len(CODES)
assert run("draft", "--periods").text.splitlines() == [
    "Periods: Frost, where cold covers 50%",
    *warned,
    *(f"Unknown at {gaps}: {', '.join(codes)}" for gaps, codes in unknown.items()),
    "All clear: " + ", ".join(clear),
]
