#!/usr/bin/env python3
# Lists the periods of 192 districts over 48 hours, and checks them against the summary.
import itertools
import os
import random
import subprocess

CODES = [f"D{number}" for number in range(192)]
HOURS = [*range(1, 37), *range(39, 73, 3)]
HEIGHT = 500  # Each district is one column of the map.


def draft(option):
    words = [os.environ["PROGRAM"], "draft", "formulas", "forecast", option]
    result = subprocess.run(words, check=True, capture_output=True, text=True, timeout=60)
    assert result.stderr == "", result.stderr
    return result.stdout.splitlines()


def rows(words):
    return (" ".join(words) + "\n") * HEIGHT


rng = random.Random(1)
weathers = [rng.choice([["1"], ["1", "?"], ["1", "-1"], ["1", "-1", "-1", "?"]]) for _ in CODES]
with open("forecast", "w") as file:
    file.write("cell 1 km\nstep 1 hour\nstep 3 hours after 36\n")
    file.writelines(f"district {code} Shire\n" for code in CODES)
    file.write("map\n" + rows(CODES))
    for hour in HOURS:
        file.write(f"hour {hour}\ngrid t\n" + rows(rng.choice(weather) for weather in weathers))

with open("formulas", "w") as file:
    file.write('cold = t <= 0  warn "Frost" where cold covers 50%')

warned, unknown, clear = [], [], []
for line in draft("--summary")[2:]:
    code, name, *marks = line.split()
    periods = []
    for mark, run in itertools.groupby(zip(HOURS, marks), key=lambda column: column[1]):
        hours = [hour for hour, _ in run]
        if mark == "WARN":
            periods.append(f"hours {hours[0]} to {hours[-1]}" if hours[1:] else f"hour {hours[0]}")

    if periods:
        warned.append(f"{code:4}  {name}  {', '.join(periods)}")
    else:
        (unknown if "?" in marks else clear).append(code)

assert len(warned) + len(unknown) + len(clear) == len(CODES)
assert draft("--periods") == [
    "Periods: Frost, where cold covers 50%",
    *warned,
    "Unknown: " + ", ".join(unknown),
    "All clear: " + ", ".join(clear),
]
