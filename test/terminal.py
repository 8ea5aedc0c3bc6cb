"""Runs the built program on a terminal of 80 by 24, for the scripts beside this one."""
import atexit
import fcntl
import os
import pty
import select
import struct
import subprocess
import termios


class Game:
    """One copy of the game, with just these options and environment variables."""

    def __init__(self, *options, **variables):
        self.keyboard, terminal = pty.openpty()
        fcntl.ioctl(terminal, termios.TIOCSWINSZ, struct.pack("4H", 24, 80, 0, 0))
        environment = {"TERM": "xterm", **{name: str(value) for name, value in variables.items()}}
        self.process = subprocess.Popen(
            [os.environ["PROGRAM"], *options],
            stdin=terminal, stdout=terminal, stderr=subprocess.PIPE, env=environment,
        )
        atexit.register(self.kill)

    def press(self, keys, expected):
        """Types the keys, and returns what's drawn as soon as it has the expected text."""
        drawn = b""
        os.write(self.keyboard, keys.encode())
        while expected.encode() not in drawn:
            assert select.select([self.keyboard], [], [], 20)[0], f"it didn't show {expected!r}"
            drawn += os.read(self.keyboard, 65536)
        return drawn.decode(errors="replace")

    def kill(self):
        self.process.kill()
        self.process.wait()

    def quit(self, keys="q"):
        self.press(keys, "\x1b[?1049l")  # This gives the terminal's own screen back.
        assert self.process.wait(20) == 0 and self.process.stderr.read() == b""

    def expect_refusal(self, save, reason, seconds=20):
        assert self.process.wait(seconds) == 1
        said = self.process.stderr.read().decode()
        assert str(save) in said and reason in said, said
