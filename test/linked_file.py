#!/usr/bin/env python3
"""Adds a line to a survey in $PROGRAM, by each kind of link that may lead to it.

Only the built program is held to the limits in package.stet.
"""
import fcntl
import os
import pty
import select
import struct
import subprocess
import termios
from pathlib import Path


def add_line(path, line):
    """Returns the exit code, and all that was printed."""
    keyboard, terminal = pty.openpty()
    fcntl.ioctl(terminal, termios.TIOCSWINSZ, struct.pack("4H", 24, 80, 0, 0))
    program = subprocess.Popen(
        [os.environ["PROGRAM"], path], stdin=terminal, stdout=terminal, stderr=terminal, cwd="work"
    )
    os.close(terminal)
    output, keys = b"", f"a{line}\r\rq".encode()
    try:
        while select.select([keyboard], [], [], 60)[0] and (chunk := os.read(keyboard, 65536)):
            output += chunk
            if keys and b"Readings" in output:
                os.write(keyboard, keys)
                keys = b""
    except OSError:
        pass  # On Linux, this is how a read says that the program has closed the terminal.
    try:
        return program.wait(10), output
    finally:
        program.kill()
        os.close(keyboard)


os.mkdir("work")
os.mkdir("club")
survey = Path("club/pot.cave")
survey.write_text("a b 0 0 10\n")
os.symlink("../club/pot.cave", "work/linked.cave")
os.symlink("../club", "work/shared")
os.symlink("linked.cave", "work/twice.cave")
os.symlink("pot.cave", "club/beside.cave")
os.symlink("work", "detour")

paths = ["linked.cave", "shared/pot.cave", "twice.cave", "shared/beside.cave", "../club/pot.cave"]
for path in paths + ["../detour/linked.cave", os.path.abspath("work/shared/pot.cave")]:
    before = survey.read_text()
    code, output = add_line(path, f"# by {path}")
    assert code == 0, (path, output[-300:])
    assert survey.read_text() == f"{before}# by {path}\n", path

assert all(map(os.path.islink, ["work/linked.cave", "work/twice.cave", "club/beside.cave"]))

# A notebook that can't be saved still goes to the working folder.
for number in [1, 2]:
    code, output = add_line("shared/missing/pot.cave", f"# try {number}")
    assert code == 1, output[-300:]
    assert Path(f"work/unsaved-{number}.cave").read_text() == f"# try {number}\n"
