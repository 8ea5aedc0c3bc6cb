#!/usr/bin/env python3
"""Kills the built program and starts it again, with a real disk and real locks."""
import fcntl
import os
import pathlib
import pty
import select
import shutil
import struct
import subprocess
import tempfile
import termios

games = []


class Game:
    def __init__(self, **variables):
        self.keyboard, terminal = pty.openpty()
        fcntl.ioctl(terminal, termios.TIOCSWINSZ, struct.pack("4H", 24, 80, 0, 0))
        environment = {"TERM": "xterm", **{name: str(value) for name, value in variables.items()}}
        self.process = subprocess.Popen(
            [os.environ["PROGRAM"]],
            stdin=terminal, stdout=terminal, stderr=subprocess.PIPE, env=environment,
        )
        games.append(self)

    def press(self, keys, expected):
        """Types the keys, and returns what's drawn as soon as it has the expected text."""
        drawn = b""
        os.write(self.keyboard, keys.encode())
        while expected.encode() not in drawn:
            assert select.select([self.keyboard], [], [], 20)[0], f"it didn't show {expected!r}"
            drawn += os.read(self.keyboard, 65536)
        return drawn.decode(errors="replace")

    def kill(self):
        self.process.kill()
        self.process.wait()

    def quit(self, keys="q"):
        self.press(keys, "\x1b[?1049l")  # This gives the terminal's own screen back.
        assert self.process.wait(20) == 0 and self.process.stderr.read() == b""

    def expect_refusal(self, save, reason):
        assert self.process.wait(20) == 1
        said = self.process.stderr.read().decode()
        assert str(save) in said and reason in said, said


def files_in(folder):
    return [str(path.relative_to(folder)) for path in folder.rglob("*") if path.is_file()]


def kills_and_refusals(home):
    save = home / ".local/state/cows/season"
    game = Game(HOME=home)
    game.press("", "THEY GREETED THE COWS FIRST")
    for keys, shown, kept in [
        ("\ri", "The notebook's idea", "worth 30"),
        ("\r", "They greeted", "2 experiments left"),
        ("ty", "×1", "The final task"),
    ]:
        game.press(keys, shown)
        Game(HOME=home).expect_refusal(save, "another copy")
        game.kill()
        game = Game(HOME=home)
        game.press("", kept)
    game.quit()
    assert files_in(home) == [".local/state/cows/season"]

    half = save.read_bytes()[: save.stat().st_size // 2]
    save.write_bytes(half)
    Game(HOME=home).expect_refusal(save, "damaged")
    assert save.read_bytes() == half


def folder_comes_and_goes(home):
    state = home / "state"
    state.write_text("This file is in the way.")
    game = Game(HOME=home, XDG_STATE_HOME=state)
    game.press("", "Season not saved")
    game.press("\r\r\rq", "Quit?")
    state.unlink()
    game.quit("nq")

    game = Game(HOME=home, XDG_STATE_HOME=state)
    game.press("", "2 experiments left")
    shutil.rmtree(state)
    game.press("ty", "The final task")
    Game(HOME=home, XDG_STATE_HOME=state).expect_refusal(state / "cows/season", "another copy")
    game.quit()
    assert files_in(home) == ["state/cows/season"]


try:
    for check in [kills_and_refusals, folder_comes_and_goes]:
        with tempfile.TemporaryDirectory() as folder:
            check(pathlib.Path(folder))
finally:
    for started in games:
        started.kill()
