#!/usr/bin/env python3
# Runs each command on 300 by 300 cells for 48 hours, with windows inside windows. Working an operand
# out again for each window that takes it would need minutes, and not seconds.
from helpers import rows, run, write

SIDE = 300
HOURS = range(1, 49)


# Exactly 25 mm falls, from hour 5 to hour 15.
def rain(hour):
    return rows(SIDE, SIDE, lambda *_: "2.5" if 5 < hour <= 15 else "0")


write(
    "forecast",
    "cell 1 km\nstep 1 hour\ndistrict V Vale\nmap\n",
    rows(SIDE, SIDE, lambda *_: "V"),
    *(f"hour {hour}\ngrid rain\n{rain(hour)}" for hour in HOURS),
)

write("formulas", """
    soon = ever(reaches(smooth(rain, 10 km), 25, last 24 hours), next 24 hours)
    someday = ever(reaches(rain, 25, last 1000000000 hours), next 1000000000 hours)
    warn "Soon" where soon covers 100%
    warn "Someday" where someday covers 100%
""")

# The last 24 hours have all of the rain from hour 15 to hour 29.
summary = run("draft", "--summary").text.splitlines()
soon, someday = [line.split()[2:] for line in summary if line.startswith("V")]
assert soon == ["WARN"] * 28 + ["?"] * 20
assert someday == ["WARN"] * 47 + ["?"]

cells = [line.split()[1:] for line in run("map", "soon", "--hour", "28").text.splitlines()[2:-1]]
assert cells == [["#"] * SIDE] * SIDE

explained = run("explain", "soon", "-r", "150", "-c", "150").text
assert explained.count("at hour 15: reaches(") == 14
assert explained.count("V qualifies (90000 of 90000 valid cells") == 28
