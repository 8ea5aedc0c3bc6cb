#!/usr/bin/env python3
"""Plays the largest case in the built program: every ranking, and a creature on every square."""
import time

from terminal import Game

LEFT, RIGHT, UP, DOWN, END = "\x1b[D", "\x1b[C", "\x1b[A", "\x1b[B", "\x1b[F"

game = Game("--tests", "3", "--seed", "7")


def timed_press(keys, expected):
    started = time.monotonic()
    game.press(keys, expected)
    print(f"{time.monotonic() - started:.2f} s  {expected}")


timed_press("", "THEY GREETED THE COWS FIRST")
timed_press("\r", "1,862 of 1,862 rankings fit")
timed_press("i", "disagree")
row = RIGHT.join(["f", "g2", "c5", "p1", "s6", "h"]) + LEFT * 5 + DOWN
timed_press("X" + row * 4, "secret")
timed_press("I", "disagree")
timed_press("X" + UP * 3 + row * 4 + "\r", "6 experiments left")
timed_press("\t" + RIGHT + END, "F4 hen")
game.quit("qy")
