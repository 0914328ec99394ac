#!/usr/bin/env python3
"""Opens a cave as long as the longest real ones in $PROGRAM, corrects its blunder and renames a station."""
import math
import os
import random

from on_terminal import Program

PASSAGES = 1000
SHOTS_PER_PASSAGE = 100


def shot(places, start, end, declination, unit, compass_error=0):
    east, north, up = (b - a for a, b in zip(places[start], places[end]))
    tape = math.hypot(east, north, up)
    compass = (math.degrees(math.atan2(east, north)) - declination + compass_error) % 360
    return f"{start} {end} {compass:.1f} {math.degrees(math.asin(up / tape)):.1f} {tape / unit:.2f} 1 1 1 1"


def made_up_cave():
    """Each passage branches from an earlier station, and rejoins itself near its end.

    Every other one is a trip in feet, with its own declination.
    """
    rng = random.Random(1)
    places, lines = [(0, 0, 0)], []
    for passage in range(PASSAGES):
        declination, unit = (0, 1) if passage % 2 else (passage % 41 - 20, 0.3048)
        lines.append(f"trip {passage}")
        if passage % 2 == 0:
            lines += [f"set declination {declination}", "set units feet"]
        at = rng.randrange(len(places))
        for _ in range(SHOTS_PER_PASSAGE):
            places.append(tuple(c + rng.uniform(-8, 8) for c in places[at]))
            lines.append(shot(places, at, len(places) - 1, declination, unit))
            at = len(places) - 1
        lines.append(shot(places, at, at - 5, declination, unit, compass_error=180 if passage == 500 else 0))
    return lines


def press(program, keys, expected):
    # Ctrl-L has the whole screen sent again.
    program.type(keys + "\x0c")
    program.wait_for(expected)


# The file is outside the working folder, as it may be for a caver.
os.mkdir("elsewhere")
before = made_up_cave()
renamed = [line.replace("90000", "Cairn") for line in before if "90000" in line]
with open("big.cave", "w") as file:
    file.write("\n".join(before) + "\n")

with Program("../big.cave", "elsewhere", columns=200, rows=50) as program:
    program.wait_for("Readings")
    press(program, "", "1 bad loop")
    press(program, "/90000\r++++++v", "Section")
    press(program, "\t", "compass read backward")
    press(program, "", "Used: ")
    press(program, "c\r", "nothing is blamed")
    press(program, "\t/90000\rRCairn\r", "At Cairn")
    press(program, "R7\r", "At 7 ")
    press(program, "u/Cairn\r", "At Cairn")
    program.stop("q")
    assert program.exit_code() == 0

with open("big.cave") as file:
    after = file.read().splitlines()
changed = [new for old, new in zip(before, after) if old != new]
assert len(after) == len(before) and changed[1:] == renamed, changed
assert changed[0].startswith("50100 50095 ") and "# was" in changed[0], changed
