# What the Python scripts share. They run $PROGRAM on the files named formulas and forecast.
import collections
import os
import subprocess
import tempfile
import threading

# `seconds` is processor time, which other work on the machine hardly affects.
Outcome = collections.namedtuple("Outcome", "text seconds megabytes")

TIME_LIMIT = 60


def write(name, *parts):
    with open(name, "w") as file:
        file.writelines(parts)


def rows(height, width, word):
    """The rows of a map or a grid, with word(row, column) at each cell."""
    return "".join(
        " ".join(word(row, column) for column in range(width)) + "\n" for row in range(height)
    )


def run(command, *arguments, stderr=""):
    """Runs a command, which has to succeed in time, with just this on standard error."""
    files = ["forecast"] if command == "districts" else ["formulas", "forecast"]
    words = [os.environ["PROGRAM"], command, *files, *arguments]
    with tempfile.TemporaryFile("w+") as errors:
        process = subprocess.Popen(words, stdout=subprocess.PIPE, stderr=errors, text=True)
        timer = threading.Timer(TIME_LIMIT, process.kill)
        timer.start()
        text = process.stdout.read()
        timer.cancel()

        # Unlike subprocess.run, this tells what the one run used.
        _, status, used = os.wait4(process.pid, 0)
        errors.seek(0)
        outcome = (status, errors.read())

    assert outcome == (0, stderr), (words, outcome)
    return Outcome(text, used.ru_utime + used.ru_stime, used.ru_maxrss // 1024)
