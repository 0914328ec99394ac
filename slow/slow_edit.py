#!/usr/bin/env python3
"""Stops $PROGRAM while an edit to a cube of 22,800 shots has its screen frozen.

It takes a few minutes:  stet build && PROGRAM=tmp/main slow/slow_edit.py
"""
import fcntl
import itertools
import os
import pty
import select
import signal
import struct
import subprocess
import tempfile
import termios
import time
from pathlib import Path

LINE = "0_0_0 NEW 10 0 5"
THEIRS = "# Bo\n"


def cube(side):
    for x, y, z in itertools.product(range(side), repeat=3):
        if x:
            yield f"{x - 1}_{y}_{z} {x}_{y}_{z} 90 0 5\n"
        if y:
            yield f"{x}_{y - 1}_{z} {x}_{y}_{z} 0 0 5\n"
        if z:
            yield f"{x}_{y}_{z - 1} {x}_{y}_{z} - 90 5\n"


def read_until(keyboard, expected):
    """With nothing expected, it reads until the program closes the terminal."""
    output = b""
    while expected is None or expected not in output:
        assert select.select([keyboard], [], [], 300)[0], output[-300:]
        try:
            chunk = os.read(keyboard, 65536)
        except OSError:
            chunk = b""  # On Linux, this is how a read says that the terminal has been closed.
        if not chunk:
            assert expected is None, output[-300:]
            break
        output += chunk


def check(folder, stop, is_changed_elsewhere):
    survey, rescue = folder / "pot.cave", folder / "unsaved-1.cave"
    before = "".join(cube(20))
    survey.write_text(before)
    keyboard, terminal = pty.openpty()
    fcntl.ioctl(terminal, termios.TIOCSWINSZ, struct.pack("4H", 24, 80, 0, 0))
    program = subprocess.Popen(
        [os.path.abspath(os.environ["PROGRAM"]), "pot.cave"],
        stdin=terminal,
        stdout=terminal,
        stderr=terminal,
        cwd=folder,
        start_new_session=True,
        preexec_fn=lambda: fcntl.ioctl(0, termios.TIOCSCTTY, 0),
    )
    os.close(terminal)
    try:
        read_until(keyboard, b"Readings")
        if is_changed_elsewhere:
            survey.write_text(THEIRS)
            os.write(keyboard, b"a# earlier\r\r")
            read_until(keyboard, b"SAVED:")
        os.write(keyboard, f"a{LINE}\r".encode())
        time.sleep(1)
        if stop == signal.SIGTERM:
            program.terminate()
            read_until(keyboard, None)
        os.close(keyboard)
        assert program.wait(300) == -stop
    finally:
        program.kill()

    if is_changed_elsewhere:
        assert survey.read_text() == THEIRS and rescue.read_text() == f"{before}# earlier\n{LINE}\n"
    else:
        assert survey.read_text() == f"{before}{LINE}\n" and not rescue.exists()


for stop, is_changed_elsewhere in itertools.product([signal.SIGTERM, signal.SIGHUP], [False, True]):
    print(stop.name, is_changed_elsewhere, flush=True)
    with tempfile.TemporaryDirectory() as folder:
        check(Path(folder), stop, is_changed_elsewhere)
