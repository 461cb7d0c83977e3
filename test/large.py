#!/usr/bin/env python3
# Runs each command on a map of a million cells, with answers that can be worked out by hand.
from helpers import rows, run, write

SIDE = 1000
STRAIT = 500  # This column is sea. West is to its left, and East to its right.


def on_land(word):
    return rows(SIDE, SIDE, lambda row, column: "~" if column == STRAIT else word(row, column))


MAP = "district W West\ndistrict E East\nmap\n"
MAP += on_land(lambda row, column: "W" if column < STRAIT else "E")

write(
    "forecast",
    "cell 1 km\n" + MAP,
    "hour 0\ngrid rain\n",  # A band of rain, 100 km wide, lies along the west shore.
    on_land(lambda row, column: "3" if 400 <= column < STRAIT else "0"),
    "hour 1\ngrid rain\n",  # Just over a quarter of the rows are missing.
    on_land(lambda row, column: "?" if row < 251 else "0"),
)

write("formulas", """
    band = large(patches(rain > 0), 100000 km2)
    near = spread(band, 20 km)
    peak = highest(smooth(rain, 20 km), 20 km)
    warn "Rain" where near covers 24%
""")

draft = run("draft").text
assert "W  West  qualifies  120000 of 500000 valid cells, needs 120000\n" in draft
assert "E  East  clear      0 of 499000 valid cells, needs 119760\n" in draft
assert "W  West  unknown  only 364500 of 500000 cells valid, needs 375000\n" in draft

periods = run("draft", "--periods").text
assert periods.splitlines() == [
    "Periods: Rain, where near covers 24%",
    "W  West  hour 0; unknown at hour 1",
    "Unknown at hour 1: E",
]

peaks = run("map", "peak", "--hour", "0").text.splitlines()[2:-1]
assert len(peaks) == SIDE
for line in peaks:
    values = line.split()[1:]
    assert values[:360] == ["0.0"] * 360
    assert values[400:] == ["3.0"] * 100 + ["~"] + ["0.0"] * 499

explained = run("explain", "near", "-r", "700", "-c", "381", "--hour", "0").text
assert "at row 700, column 401: band" in explained and "the patch has 100000 cells" in explained

assert "East  499000 cells" in run("districts").text

# Every cell of the west is a gap in single precision, and every cell of the east is too large.
liquid = on_land(lambda row, column: "-999.900024" if column < STRAIT else "1e-8")
write(
    "forecast",
    "cell 1 km\nmissing -999.9\n" + MAP,
    *(f"hour {hour}\ngrid liquid\n{liquid}" for hour in (6, 3)),
)

write("formulas", 'fluffy = 120 / liquid >= 12  warn "Drifting" where fluffy covers 50%')

TOO_LARGE = "warnmap: hour 3, row 1, column 502: 120 / liquid is too large\n"
draft = run("draft", stderr=TOO_LARGE).text
assert draft.count("W  West  unknown  only 0 of 500000 cells valid") == 2
assert draft.count("E  East  unknown  only 0 of 499000 cells valid") == 2

fluffy = run("map", "fluffy", "--hour", "3", stderr=TOO_LARGE).text
cells = [line.split()[1:] for line in fluffy.splitlines()[2:-1]]
assert cells == [["?"] * 500 + ["~"] + ["?"] * 499] * SIDE

explained = run("explain", "fluffy", "-r9", "-c900", stderr=TOO_LARGE).text
assert explained.count("| too large\n") == 2
