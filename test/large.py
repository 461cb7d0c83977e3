#!/usr/bin/env python3
# Runs each command on a map of a million cells, with answers that can be worked out by hand.
import os
import subprocess

SIDE = 1000
STRAIT = 500  # This column is sea. West is to its left, and East to its right.


def rows(word):
    return "".join(
        " ".join("~" if column == STRAIT else word(row, column) for column in range(SIDE)) + "\n"
        for row in range(SIDE)
    )


def run(*arguments, stderr=""):
    command = [os.environ["PROGRAM"], *arguments]
    result = subprocess.run(command, check=True, capture_output=True, text=True)
    assert result.stderr == stderr, result.stderr
    return result.stdout


with open("forecast", "w") as file:
    file.write("cell 1 km\ndistrict W West\ndistrict E East\nmap\n")
    file.write(rows(lambda row, column: "W" if column < STRAIT else "E"))
    file.write("hour 0\ngrid rain\n")  # A band of rain, 100 km wide, lies along the west shore.
    file.write(rows(lambda row, column: "3" if 400 <= column < STRAIT else "0"))
    file.write("hour 1\ngrid rain\n")  # Just over a quarter of the rows are missing.
    file.write(rows(lambda row, column: "?" if row < 251 else "0"))

with open("formulas", "w") as file:
    file.write("""
        band = large(patches(rain > 0), 100000 km2)
        near = spread(band, 20 km)
        peak = highest(smooth(rain, 20 km), 20 km)
        warn "Rain" where near covers 24%
    """)

draft = run("draft", "formulas", "forecast")
assert "W  West  qualifies  120000 of 500000 valid cells, needs 120000\n" in draft
assert "E  East  clear      0 of 499000 valid cells, needs 119760\n" in draft
assert "W  West  unknown  only 364500 of 500000 cells valid, needs 375000\n" in draft

periods = run("draft", "formulas", "forecast", "--periods")
assert periods.splitlines() == [
    "Periods: Rain, where near covers 24%",
    "W  West  hour 0; unknown at hour 1",
    "Unknown at hour 1: E",
]

peaks = run("map", "formulas", "forecast", "peak", "--hour", "0").splitlines()[2:-1]
assert len(peaks) == SIDE
for line in peaks:
    values = line.split()[1:]
    assert values[:360] == ["0.0"] * 360
    assert values[400:] == ["3.0"] * 100 + ["~"] + ["0.0"] * 499

explained = run("explain", "formulas", "forecast", "near", "-r", "700", "-c", "381", "--hour", "0")
assert "at row 700, column 401: band" in explained and "the patch has 100000 cells" in explained

assert "East  499000 cells" in run("districts", "forecast")

# Every cell of the west is a gap in single precision, and every cell of the east is too large.
with open("forecast", "w") as file:
    file.write("cell 1 km\nmissing -999.9\ndistrict W West\ndistrict E East\nmap\n")
    file.write(rows(lambda row, column: "W" if column < STRAIT else "E"))
    for hour in (6, 3):
        file.write(f"hour {hour}\ngrid liquid\n")
        file.write(rows(lambda row, column: "-999.900024" if column < STRAIT else "1e-8"))

with open("formulas", "w") as file:
    file.write('fluffy = 120 / liquid >= 12  warn "Drifting" where fluffy covers 50%')

TOO_LARGE = "warnmap: hour 3, row 1, column 502: 120 / liquid is too large\n"
draft = run("draft", "formulas", "forecast", stderr=TOO_LARGE)
assert draft.count("W  West  unknown  only 0 of 500000 cells valid") == 2
assert draft.count("E  East  unknown  only 0 of 499000 cells valid") == 2

fluffy = run("map", "formulas", "forecast", "fluffy", "--hour", "3", stderr=TOO_LARGE)
cells = [line.split()[1:] for line in fluffy.splitlines()[2:-1]]
assert cells == [["?"] * 500 + ["~"] + ["?"] * 499] * SIDE

explained = run("explain", "formulas", "forecast", "fluffy", "-r9", "-c900", stderr=TOO_LARGE)
assert explained.count("| too large\n") == 2
