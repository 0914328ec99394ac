#!/usr/bin/env python3
"""Replaces or deletes a survey that $PROGRAM has saved, and then stops the program in each way.

Only the built program meets real signals, and a terminal that closes under it.
"""
import itertools
import signal
import tempfile
from pathlib import Path

from on_terminal import Program

FIRST = "A0 A1 90 0 10\n"
MINE = FIRST + "A1 A2 0 0 5\n"
THEIRS = FIRST + "A1 B1 180 0 7\n"
EXIT_CODES = {"q": 0, "Ctrl-C": 130, "terminate": -signal.SIGTERM, "close": -signal.SIGHUP}


def check(change, stop):
    folder = Path(tempfile.mkdtemp(dir="."))
    survey, rescue = folder / "pot.cave", folder / "unsaved-1.cave"
    survey.write_text(FIRST)
    with Program("pot.cave", folder) as program:
        program.wait_for("Readings")
        program.type("aA1 A2 0 0 5\r\r")
        program.wait_until(lambda _: survey.read_text() == MINE)
        if change == "replace":
            (folder / "synced").write_text(THEIRS)
            (folder / "synced").replace(survey)
        elif change == "delete":
            survey.unlink()

        output = program.stop(stop)
        if stop != "close":
            assert (b"unsaved-1.cave" in output) == (change == "replace"), output[-300:]
        code = program.exit_code()

    if change == "replace":
        assert survey.read_text() == THEIRS and rescue.read_text() == MINE
        assert code == (1 if stop in ("q", "Ctrl-C") else EXIT_CODES[stop]), code
    else:
        assert survey.read_text() == MINE and not rescue.exists()
        assert code == EXIT_CODES[stop], code


for change, stop in itertools.product(["nothing", "replace", "delete"], EXIT_CODES):
    print(change, stop, flush=True)
    check(change, stop)
