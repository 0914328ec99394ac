"""Runs $PROGRAM on a terminal of its own, for the scripts here and in slow/."""
import fcntl
import os
import pty
import select
import struct
import subprocess
import termios
import time


class Program:
    """The program with a survey open. Use it in a `with`, which kills it if it's still running.

    No wait may take longer than `patience`, in seconds. If `is_controlling`, the terminal is the
    program's controlling one, so closing it sends SIGHUP as well as ending the input.
    """

    def __init__(self, survey, folder, columns=80, rows=24, patience=60, is_controlling=False):
        self.patience = patience
        self.keyboard, terminal = pty.openpty()
        fcntl.ioctl(terminal, termios.TIOCSWINSZ, struct.pack("4H", rows, columns, 0, 0))
        self.process = subprocess.Popen(
            [os.path.abspath(os.environ["PROGRAM"]), survey],
            stdin=terminal,
            stdout=terminal,
            stderr=terminal,
            cwd=folder,
            start_new_session=is_controlling,
            preexec_fn=(lambda: fcntl.ioctl(0, termios.TIOCSCTTY, 0)) if is_controlling else None,
        )
        os.close(terminal)

    def __enter__(self):
        return self

    def __exit__(self, *_):
        self.process.kill()
        self.close_terminal()

    def type(self, keys):
        os.write(self.keyboard, keys.encode())

    def stop(self, how):
        """`how` is "q", "Ctrl-C", "terminate" or "close". Returns what's printed, if that can be seen."""
        if how == "close":
            self.close_terminal()
            return None
        if how == "terminate":
            self.process.terminate()
        else:
            self.type({"q": "q", "Ctrl-C": "\x03"}[how])
        return self._read(lambda _: False)

    def close_terminal(self):
        if self.keyboard is not None:
            os.close(self.keyboard)
            self.keyboard = None

    def exit_code(self, patience=None):
        return self.process.wait(patience or self.patience)

    def wait_for(self, text):
        """Waits for the text to be printed. Only the parts of the screen that change are."""
        self.wait_until(lambda output: text.encode() in output)

    def wait_until(self, is_done):
        """`is_done` is given what has been printed since the last wait."""
        output = self._read(is_done)
        assert is_done(output), ("it ended", output[-300:])

    def _read(self, is_done):
        """Returns what was printed until then, or until the program closed the terminal."""
        output, deadline = b"", time.monotonic() + self.patience
        while not is_done(output):
            assert time.monotonic() < deadline, ("it hangs", output[-300:])
            if not select.select([self.keyboard], [], [], 0.01)[0]:
                continue
            try:
                chunk = os.read(self.keyboard, 65536)
            except OSError:
                break  # On Linux, this is how a read says that the terminal has been closed.
            if not chunk:
                break
            output += chunk
        return output
