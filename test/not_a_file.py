#!/usr/bin/env python3
"""Adds a line in $PROGRAM to a survey that isn't an ordinary file, or stops being one, and stops it.

Only the built program meets real pipes and devices.
"""
import itertools
import os
import signal
import stat
import tempfile
from pathlib import Path

from on_terminal import Program

FIRST = "A0 A1 90 0 10\n"
EXIT_CODES = {"q": 1, "Ctrl-C": 1, "terminate": -signal.SIGTERM}


def link_to_pipe(path):
    os.mkfifo(path.with_name("pipe"))
    path.symlink_to("pipe")


MAKERS = {
    "pipe": os.mkfifo,
    "link to a pipe": link_to_pipe,
    "link to a device that waits": lambda path: path.symlink_to("/dev/ptmx"),
    "socket": lambda path: os.mknod(path, stat.S_IFSOCK | 0o600),
    "folder": os.mkdir,
}


def check(kind, when, stop):
    folder = Path(tempfile.mkdtemp(dir="."))
    survey = folder / "p.cave"
    survey.write_text(FIRST)

    def reach(moment):
        if moment == when:
            survey.unlink()
            MAKERS[kind](survey)

    reach("start")
    with Program("p.cave", folder, patience=20) as program:
        if when == "start":
            survey.write_text(FIRST)
        program.wait_for("Readings")
        reach("edit")
        program.type("aA1 A2 0 0 5\r")
        program.wait_for("A3")
        program.type("\x1b")
        program.wait_for("quit")
        reach("exit")
        output = program.stop(stop)
        assert program.exit_code() == EXIT_CODES[stop]

    assert b"unsaved-1.cave" in output, output[-300:]
    assert (folder / "unsaved-1.cave").read_text() == FIRST + "A1 A2 0 0 5\n"
    assert not survey.is_file()


for kind, when in [("pipe", "start"), *itertools.product(MAKERS, ["edit", "exit"])]:
    for stop in EXIT_CODES:
        print(kind, when, stop, flush=True)
        check(kind, when, stop)
