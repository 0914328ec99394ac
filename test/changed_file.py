#!/usr/bin/env python3
"""Replaces or deletes a survey that $PROGRAM has saved, and then stops the program in each way.

Only the built program meets real signals, and a terminal that closes under it.
"""
import fcntl
import itertools
import os
import pty
import select
import signal
import struct
import subprocess
import tempfile
import termios
import time
from pathlib import Path

FIRST = "A0 A1 90 0 10\n"
MINE = FIRST + "A1 A2 0 0 5\n"
THEIRS = FIRST + "A1 B1 180 0 7\n"
EXIT_CODES = {"q": 0, "Ctrl-C": 130, "terminate": -signal.SIGTERM, "close": -signal.SIGHUP}


def read_until(keyboard, is_done):
    """Returns what was printed until then, or until the program closed the terminal."""
    output, deadline = b"", time.monotonic() + 60
    while not is_done(output):
        assert time.monotonic() < deadline, output[-300:]
        if select.select([keyboard], [], [], 0.01)[0]:
            try:
                chunk = os.read(keyboard, 65536)
            except OSError:
                break  # On Linux, this is how a read says that the terminal has been closed.
            if not chunk:
                break
            output += chunk
    return output


def check(change, stop):
    folder = Path(tempfile.mkdtemp(dir="."))
    survey, rescue = folder / "pot.cave", folder / "unsaved-1.cave"
    survey.write_text(FIRST)
    keyboard, terminal = pty.openpty()
    fcntl.ioctl(terminal, termios.TIOCSWINSZ, struct.pack("4H", 24, 80, 0, 0))
    program = subprocess.Popen(
        [os.environ["PROGRAM"], "pot.cave"],
        stdin=terminal,
        stdout=terminal,
        stderr=terminal,
        cwd=folder,
    )
    os.close(terminal)
    try:
        read_until(keyboard, lambda output: b"Readings" in output)
        os.write(keyboard, b"aA1 A2 0 0 5\r\r")
        read_until(keyboard, lambda _: survey.read_text() == MINE)
        if change == "replace":
            (folder / "synced").write_text(THEIRS)
            (folder / "synced").replace(survey)
        elif change == "delete":
            survey.unlink()

        if stop == "close":
            os.close(keyboard)
        else:
            if stop == "terminate":
                program.terminate()
            else:
                os.write(keyboard, b"q" if stop == "q" else b"\x03")
            output = read_until(keyboard, lambda _: False)
            os.close(keyboard)
            assert (b"unsaved-1.cave" in output) == (change == "replace"), output[-300:]
        code = program.wait(60)
    finally:
        program.kill()

    if change == "replace":
        assert survey.read_text() == THEIRS and rescue.read_text() == MINE
        assert code == (1 if stop in ("q", "Ctrl-C") else EXIT_CODES[stop]), code
    else:
        assert survey.read_text() == MINE and not rescue.exists()
        assert code == EXIT_CODES[stop], code


for change, stop in itertools.product(["nothing", "replace", "delete"], EXIT_CODES):
    print(change, stop, flush=True)
    check(change, stop)
