#!/usr/bin/env python3
"""Adds a line in $PROGRAM to a survey that isn't an ordinary file, or stops being one, and stops it.

Only the built program meets real pipes and devices.
"""
import fcntl
import itertools
import os
import pty
import select
import signal
import stat
import struct
import subprocess
import tempfile
import termios
from pathlib import Path

FIRST = "A0 A1 90 0 10\n"
EXIT_CODES = {"q": 1, "Ctrl-C": 1, "terminate": -signal.SIGTERM}


def link_to_pipe(path):
    os.mkfifo(path.with_name("pipe"))
    path.symlink_to("pipe")


MAKERS = {
    "pipe": os.mkfifo,
    "link to a pipe": link_to_pipe,
    "link to a device that waits": lambda path: path.symlink_to("/dev/ptmx"),
    "socket": lambda path: os.mknod(path, stat.S_IFSOCK | 0o600),
    "folder": os.mkdir,
}


def read_until(keyboard, expected):
    """Returns what was printed. With nothing expected, it reads until the terminal is closed."""
    output = b""
    while expected is None or expected not in output:
        assert select.select([keyboard], [], [], 20)[0], "it hangs"
        try:
            chunk = os.read(keyboard, 65536)
        except OSError:
            chunk = b""  # On Linux, this is how a read says that the terminal has been closed.
        if not chunk:
            assert expected is None, output[-300:]
            break
        output += chunk
    return output


def check(kind, when, stop):
    folder = Path(tempfile.mkdtemp(dir="."))
    survey = folder / "p.cave"
    survey.write_text(FIRST)

    def reach(moment):
        if moment == when:
            survey.unlink()
            MAKERS[kind](survey)

    reach("start")
    keyboard, terminal = pty.openpty()
    fcntl.ioctl(terminal, termios.TIOCSWINSZ, struct.pack("4H", 24, 80, 0, 0))
    program = subprocess.Popen(
        [os.environ["PROGRAM"], "p.cave"], stdin=terminal, stdout=terminal, stderr=terminal, cwd=folder
    )
    os.close(terminal)
    try:
        if when == "start":
            survey.write_text(FIRST)
        read_until(keyboard, b"Readings")
        reach("edit")
        os.write(keyboard, b"aA1 A2 0 0 5\r")
        read_until(keyboard, b"A3")
        os.write(keyboard, b"\x1b")
        read_until(keyboard, b"quit")
        reach("exit")
        if stop == "terminate":
            program.terminate()
        else:
            os.write(keyboard, b"q" if stop == "q" else b"\x03")
        output = read_until(keyboard, None)
        assert program.wait(20) == EXIT_CODES[stop]
    finally:
        program.kill()
        os.close(keyboard)

    assert b"unsaved-1.cave" in output, output[-300:]
    assert (folder / "unsaved-1.cave").read_text() == FIRST + "A1 A2 0 0 5\n"
    assert not survey.is_file()


for kind, when in [("pipe", "start"), *itertools.product(MAKERS, ["edit", "exit"])]:
    for stop in EXIT_CODES:
        print(kind, when, stop, flush=True)
        check(kind, when, stop)
