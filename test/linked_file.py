#!/usr/bin/env python3
"""Adds a line to a survey in $PROGRAM, by each kind of link that may lead to it.

Only the built program is held to the limits in package.stet.
"""
import os
from pathlib import Path

from on_terminal import Program


def add_line(path, line):
    """Returns the exit code, and what was printed after the line was typed."""
    with Program(path, "work") as program:
        program.wait_for("Readings")
        program.type(f"a{line}\r\r")
        output = program.stop("q")
        return program.exit_code(patience=10), output


os.mkdir("work")
os.mkdir("club")
survey = Path("club/pot.cave")
survey.write_text("a b 0 0 10\n")
os.symlink("../club/pot.cave", "work/linked.cave")
os.symlink("../club", "work/shared")
os.symlink("linked.cave", "work/twice.cave")
os.symlink("pot.cave", "club/beside.cave")
os.symlink("work", "detour")

paths = ["linked.cave", "shared/pot.cave", "twice.cave", "shared/beside.cave", "../club/pot.cave"]
for path in paths + ["../detour/linked.cave", os.path.abspath("work/shared/pot.cave")]:
    before = survey.read_text()
    code, output = add_line(path, f"# by {path}")
    assert code == 0, (path, output[-300:])
    assert survey.read_text() == f"{before}# by {path}\n", path

assert all(map(os.path.islink, ["work/linked.cave", "work/twice.cave", "club/beside.cave"]))

# A notebook that can't be saved still goes to the working folder.
for number in [1, 2]:
    code, output = add_line("shared/missing/pot.cave", f"# try {number}")
    assert code == 1, output[-300:]
    assert Path(f"work/unsaved-{number}.cave").read_text() == f"# try {number}\n"
