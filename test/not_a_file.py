#!/usr/bin/env python3
"""Adds a line in $PROGRAM to a survey that's a named pipe, and quits.

Only the built program meets real pipes.
"""
import fcntl
import os
import pty
import select
import struct
import subprocess
import tempfile
import termios
from pathlib import Path

FIRST = "A0 A1 90 0 10\n"


def read_until(keyboard, expected):
    """Returns what was printed. With nothing expected, it reads until the terminal is closed."""
    output = b""
    while expected is None or expected not in output:
        assert select.select([keyboard], [], [], 20)[0], "it hangs"
        try:
            chunk = os.read(keyboard, 65536)
        except OSError:
            chunk = b""  # On Linux, this is how a read says that the terminal has been closed.
        if not chunk:
            assert expected is None, output[-300:]
            break
        output += chunk
    return output


def check():
    folder = Path(tempfile.mkdtemp(dir="."))
    survey = folder / "p.cave"
    os.mkfifo(survey)
    keyboard, terminal = pty.openpty()
    fcntl.ioctl(terminal, termios.TIOCSWINSZ, struct.pack("4H", 24, 80, 0, 0))
    program = subprocess.Popen(
        [os.environ["PROGRAM"], "p.cave"], stdin=terminal, stdout=terminal, stderr=terminal, cwd=folder
    )
    os.close(terminal)
    try:
        survey.write_text(FIRST)
        read_until(keyboard, b"Readings")
        os.write(keyboard, b"aA1 A2 0 0 5\r")
        read_until(keyboard, b"SAVED:")
        os.write(keyboard, b"\x1b")
        read_until(keyboard, b"quit")
        os.write(keyboard, b"q")
        output = read_until(keyboard, None)
        assert program.wait(20) == 1
    finally:
        program.kill()
        os.close(keyboard)

    assert b"unsaved-1.cave" in output, output[-300:]
    assert (folder / "unsaved-1.cave").read_text() == FIRST + "A1 A2 0 0 5\n"


check()
