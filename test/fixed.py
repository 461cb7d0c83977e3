#!/usr/bin/env python3
# Finds valleys among lakes, and checks that 48 hours cost at most three times as much as one. It
# counts processor time, which other work on the machine hardly affects.
import os
import random
import resource
import subprocess

SIDE = 250
HOURS = 48


def timed(command, *arguments):
    words = [os.environ["PROGRAM"], command, "formulas", "forecast", *arguments]
    before = resource.getrusage(resource.RUSAGE_CHILDREN).ru_utime
    result = subprocess.run(words, check=True, capture_output=True, text=True)
    assert result.stderr == "", result.stderr
    return resource.getrusage(resource.RUSAGE_CHILDREN).ru_utime - before


def check(source, command, *arguments):
    with open("formulas", "w") as file:
        file.write(source + '\nwarn "Frost" where frost covers 2000 cells')

    one = timed(command, *arguments, "--hour", "0")
    every = timed(command, *arguments)
    assert every <= 3 * one, f"{command} takes {every:.1f} s, and {one:.1f} s for one hour: {source}"


def rows(word):
    return "".join(" ".join(word() for _ in range(SIDE)) + "\n" for _ in range(SIDE))


rng = random.Random(1)
with open("forecast", "w") as file:
    file.write("cell 1 km\nstep 1 hour\ndistrict A Vale\nmap\n")
    file.write(rows(lambda: "~" if rng.random() < 0.004 else "A"))
    file.write("grid elevation\n" + rows(lambda: str(rng.randrange(50))))
    for hour in range(HOURS):
        file.write(f"hour {hour}\ngrid t\n" + rows(lambda: str(rng.randrange(-5, 50))))

VALLEY = "elevation < smooth(elevation, 50 km) - 20"
check(f"valley = {VALLEY}  frost = valley and t <= 0", "draft", "--summary")
