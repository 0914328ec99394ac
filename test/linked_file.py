#!/usr/bin/env python3
"""Adds a line to a survey in $PROGRAM, by each kind of link that may lead to it.

Only the built program is held to the limits in package.stet.
"""
import fcntl
import os
import pty
import select
import struct
import subprocess
import termios
from pathlib import Path


def add_line(path, line):
    """Returns the exit code, and all that was printed."""
    keyboard, terminal = pty.openpty()
    fcntl.ioctl(terminal, termios.TIOCSWINSZ, struct.pack("4H", 24, 80, 0, 0))
    program = subprocess.Popen(
        [os.environ["PROGRAM"], path], stdin=terminal, stdout=terminal, stderr=terminal, cwd="work"
    )
    os.close(terminal)
    output, keys = b"", f"a{line}\r\rq".encode()
    try:
        while select.select([keyboard], [], [], 60)[0] and (chunk := os.read(keyboard, 65536)):
            output += chunk
            if keys and b"Readings" in output:
                os.write(keyboard, keys)
                keys = b""
    except OSError:
        pass  # On Linux, this is how a read says that the program has closed the terminal.
    try:
        return program.wait(10), output
    finally:
        program.kill()
        os.close(keyboard)


os.mkdir("work")
os.mkdir("club")
survey = Path("club/pot.cave")
survey.write_text("a b 0 0 10\n")
os.symlink("../club/pot.cave", "work/linked.cave")

for path in ["linked.cave"]:
    before = survey.read_text()
    code, output = add_line(path, f"# by {path}")
    assert code == 0, (path, output[-300:])
    assert survey.read_text() == f"{before}# by {path}\n", path

assert os.path.islink("work/linked.cave")
