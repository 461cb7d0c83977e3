#!/usr/bin/env python3
# Lists the periods of 192 districts over 48 hours, and checks them against the summary.
import itertools
import os
import random
import subprocess

CODES = [f"D{number}" for number in range(192)]
HOURS = [*range(1, 37), *range(39, 73, 3)]
HEIGHT = 500  # Each district is one column of the map.


def draft(option):
    words = [os.environ["PROGRAM"], "draft", "formulas", "forecast", option]
    result = subprocess.run(words, check=True, capture_output=True, text=True, timeout=60)
    assert result.stderr == "", result.stderr
    return result.stdout.splitlines()


def rows(words):
    return (" ".join(words) + "\n") * HEIGHT


rng = random.Random(1)
weathers = [rng.choice([["1"], ["1", "?"], ["1", "-1"], ["1", "-1", "-1", "?"]]) for _ in CODES]
with open("forecast", "w") as file:
    file.write("cell 1 km\nstep 1 hour\nstep 3 hours after 36\n")
    file.writelines(f"district {code} Shire\n" for code in CODES)
    file.write("map\n" + rows(CODES))
    for hour in HOURS:
        file.write(f"hour {hour}\ngrid t\n" + rows(rng.choice(weather) for weather in weathers))

with open("formulas", "w") as file:
    file.write('cold = t <= 0  warn "Frost" where cold covers 50%')


def runs_of(wanted, marks):
    runs = []
    for mark, run in itertools.groupby(zip(HOURS, marks), key=lambda column: column[1]):
        hours = [hour for hour, _ in run]
        if mark == wanted:
            runs.append(f"hours {hours[0]} to {hours[-1]}" if hours[1:] else f"hour {hours[0]}")

    return ", ".join(runs)


warned, unknown, clear = [], {}, []
for line in draft("--summary")[2:]:
    code, name, *marks = line.split()
    periods, gaps = runs_of("WARN", marks), runs_of("?", marks)
    if periods:
        warned.append(f"{code:4}  {name}  {periods}" + (f"; unknown at {gaps}" if gaps else ""))
    elif gaps:
        unknown.setdefault(gaps, []).append(code)
    else:
        clear.append(code)

assert len(warned) + sum(map(len, unknown.values())) + len(clear) == len(CODES)
assert draft("--periods") == [
    "Periods: Frost, where cold covers 50%",
    *warned,
    *(f"Unknown at {gaps}: {', '.join(codes)}" for gaps, codes in unknown.items()),
    "All clear: " + ", ".join(clear),
]
