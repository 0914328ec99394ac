#!/usr/bin/env python3
"""Stops $PROGRAM while an edit to a cube of 22,800 shots has its screen frozen.

It takes a few minutes:  stet build && PROGRAM=tmp/main slow/slow_edit.py
"""
import itertools
import signal
import sys
import tempfile
import time
from pathlib import Path

sys.path.insert(0, str(Path(__file__).resolve().parent.parent / "test"))
from on_terminal import Program

LINE = "0_0_0 NEW 10 0 5"
THEIRS = "# Bo\n"
EXIT_CODES = {"terminate": -signal.SIGTERM, "close": -signal.SIGHUP}


def cube(side):
    for x, y, z in itertools.product(range(side), repeat=3):
        if x:
            yield f"{x - 1}_{y}_{z} {x}_{y}_{z} 90 0 5\n"
        if y:
            yield f"{x}_{y - 1}_{z} {x}_{y}_{z} 0 0 5\n"
        if z:
            yield f"{x}_{y}_{z - 1} {x}_{y}_{z} - 90 5\n"


def check(folder, stop, is_changed_elsewhere):
    survey, rescue = folder / "pot.cave", folder / "unsaved-1.cave"
    before = "".join(cube(20))
    survey.write_text(before)
    with Program("pot.cave", folder, patience=300, is_controlling=True) as program:
        program.wait_for("Readings")
        if is_changed_elsewhere:
            survey.write_text(THEIRS)
            program.type("a# earlier\r\r")
            program.wait_for("SAVED:")
        program.type(f"a{LINE}\r")
        time.sleep(1)
        program.stop(stop)
        assert program.exit_code() == EXIT_CODES[stop]

    if is_changed_elsewhere:
        assert survey.read_text() == THEIRS and rescue.read_text() == f"{before}# earlier\n{LINE}\n"
    else:
        assert survey.read_text() == f"{before}{LINE}\n" and not rescue.exists()


for stop, is_changed_elsewhere in itertools.product(EXIT_CODES, [False, True]):
    print(stop, is_changed_elsewhere, flush=True)
    with tempfile.TemporaryDirectory() as folder:
        check(Path(folder), stop, is_changed_elsewhere)
