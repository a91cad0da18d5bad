"""Runs the built program on a pseudo-terminal, for the scripts beside this file."""
import fcntl
import os
import pty
import select
import struct
import subprocess
import termios
import time

SAMPLE = os.path.join(os.path.dirname(os.path.abspath(__file__)), "..", "sample", "b26.csv")

ENTER, ESCAPE, DOWN, RIGHT = "\r", "\x1b[27u", "\x1b[B", "\x1b[C"
CTRL_L, CTRL_N, CTRL_Q, CTRL_U = "\x0c", "\x0e", "\x11", "\x15"


class Terminal:
    def __init__(self, *arguments):
        self.keyboard, device = pty.openpty()
        fcntl.ioctl(device, termios.TIOCSWINSZ, struct.pack("HHHH", 30, 120, 0, 0))
        self.process = subprocess.Popen(
            [os.environ["PROGRAM"], *arguments],
            stdin=device,
            stdout=device,
            stderr=device,
            env={**os.environ, "TERM": "xterm-256color"},
            start_new_session=True,
        )
        os.close(device)

    def __enter__(self):
        return self

    def __exit__(self, *_):
        self.process.kill()
        self.process.wait()

    def expect(self, keys, text):
        """Types the keys, and waits for the text. Ctrl-L has the whole screen sent again."""
        if keys:
            os.write(self.keyboard, (keys + CTRL_L).encode())
        output, deadline = b"", time.monotonic() + 50
        while text.encode() not in output:
            assert time.monotonic() < deadline, f"it didn't show {text!r}, but {output[-4000:]!r}"
            if select.select([self.keyboard], [], [], 1)[0]:
                output += os.read(self.keyboard, 65536)

    def quit(self):
        self.expect(CTRL_Q, "\x1b[?1049l")  # This leaves the full screen.
        assert self.process.wait(10) == 0
