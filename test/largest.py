#!/usr/bin/env python3
"""Plays the largest case in the built program: every ranking, and a creature on every square."""
import fcntl
import os
import pty
import select
import struct
import subprocess
import termios
import time

LEFT, RIGHT, UP, DOWN, END = "\x1b[D", "\x1b[C", "\x1b[A", "\x1b[B", "\x1b[F"

keyboard, terminal = pty.openpty()
fcntl.ioctl(terminal, termios.TIOCSWINSZ, struct.pack("4H", 24, 80, 0, 0))
command = [os.environ["PROGRAM"], "--tests", "3", "--seed", "7"]
game = subprocess.Popen(command, stdin=terminal, stdout=terminal)


def press(keys, expected):
    """Types the keys, and waits for the game to draw the expected text."""
    started, drawn = time.monotonic(), b""
    os.write(keyboard, keys.encode())
    while expected.encode() not in drawn:
        assert select.select([keyboard], [], [], 20)[0], f"it didn't show {expected!r}"
        drawn += os.read(keyboard, 65536)
    print(f"{time.monotonic() - started:.2f} s  {expected}")


try:
    press("", "THEY GREETED THE COWS FIRST")
    press("\r", "1,862 of 1,862 rankings fit")
    press("i", "disagree")
    row = RIGHT.join(["f", "g2", "c5", "p1", "s6", "h"]) + LEFT * 5 + DOWN
    press("X" + row * 4, "secret")
    press("I", "disagree")
    press("X" + UP * 3 + row * 4 + "\r", "6 experiments left")
    press("\t" + RIGHT + END, "F4 hen")
    press("qy", "\x1b[?1049l")  # This gives the terminal's own screen back.
    assert game.wait(20) == 0
finally:
    game.kill()
