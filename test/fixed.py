#!/usr/bin/env python3
# Checks that with a slow piece of fixed grids, 48 hours cost at most three times as much as one, and
# need little memory.
import random

from helpers import rows, run, write

SIDE = 250
HOURS = 48


def check(source, command, *arguments):
    write("formulas", source, '\nwarn "Frost" where frost covers 2000 cells')
    one = run(command, *arguments, "--hour", "0").seconds
    _, every, megabytes = run(command, *arguments)
    what = f"{command} of {source[-80:]!r}"
    assert every <= 3 * one, f"{what} takes {every:.1f} s, and {one:.1f} s for one hour"
    return megabytes


def grid(name, lowest):
    return f"grid {name}\n" + rows(SIDE, SIDE, lambda *_: str(rng.randrange(lowest, 50)))


rng = random.Random(1)
write(
    "forecast",
    "cell 1 km\nstep 1 hour\ndistrict A Vale\nmap\n",
    rows(SIDE, SIDE, lambda *_: "~" if rng.random() < 0.004 else "A"),
    grid("elevation", 0),
    *(f"hour {hour}\n" + grid("t", -5) for hour in range(HOURS)),
)

VALLEY = "elevation < smooth(elevation, 30 km) - 20"
COMMANDS = [("draft", "--summary"), ("map", "frost"), ("explain", "frost", "-r", "125", "-c", "125")]

# The piece in each place where it can stand.
for source in [
    f"valley = {VALLEY}  frost = valley and t <= 0",
    "frost = t - smooth(elevation, 30 km) <= 0",
    f"frost = {VALLEY}",
    f"frost = ever({VALLEY}, next 2 hours) and t <= 0",
    f"valley = {VALLEY}  frost = always(valley and t <= 0, last 2 hours) or valley",
    "frost = reaches(t, smooth(elevation, 30 km), last 2 hours)",
]:
    for command in COMMANDS:
        check(source, *command)

# A piece that's only slow for being long, with every kind of step that reads just one hour.
LINKS = [
    "abs(-X) * 0.5 + 1",
    "if missing(X) or not X > 9 and elevation > 9 then min(X, 7) else max(X / 2, elevation)",
    "smooth(highest(lowest(X, 1 km), 1 km), 1 km)",
    "area(patches(spread(X > 20, 1 km))) / 1000",
    "district_percent(large(patches(X > 20), 3 cells)) + elevation",
    "district_percent(containing(patches(X > 20), elevation > 40)) + elevation",
    "district_mean(district_highest(district_lowest(X))) + elevation",
] * 12
rng.shuffle(LINKS)
chain = "x0 = elevation\n"
chain += "".join(f"x{at + 1} = {link.replace('X', f'x{at}')}\n" for at, link in enumerate(LINKS))
chain += f"frost = t < x{len(LINKS)}"
plain = check(f"frost = t <= 0 and {VALLEY}", "draft", "--summary")

# A layer of numbers takes a megabyte, and there are hundreds.
assert check(chain, "draft", "--summary") <= plain + 30
for command in COMMANDS[1:]:
    check(chain, *command)

# Nor is it worth keeping many small pieces, which are no slower to make than to use.
terms = " + ".join(f"(t * {at} - elevation * {at})" for at in range(100))
write("formulas", f'frost = {terms} < 0  warn "Frost" where frost covers 2000 cells')
assert run("draft", "--summary").megabytes <= plain + 30
