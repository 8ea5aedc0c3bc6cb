#!/usr/bin/env python3
"""Kills the built program and starts it again, with a real disk, locks, links and pipes."""
import os
import pathlib
import select
import shutil
import signal
import stat
import tempfile

from terminal import Game


def files_in(folder):
    return [str(path.relative_to(folder)) for path in folder.rglob("*") if path.is_file()]


def kills_and_refusals(home):
    save = home / ".local/state/cows/season"
    game = Game(HOME=home)
    game.press("", "THEY GREETED THE COWS FIRST")
    for keys, shown, kept in [
        ("\ri", "The notebook's idea", "worth 30"),
        ("\r", "They greeted", "2 experiments left"),
        ("ty", "×1", "The final task"),
    ]:
        game.press(keys, shown)
        Game(HOME=home).expect_refusal(save, "another copy")
        game.kill()
        game = Game(HOME=home)
        game.press("", kept)
    game.quit()
    assert files_in(home) == [".local/state/cows/season"]

    half = save.read_bytes()[: save.stat().st_size // 2]
    save.write_bytes(half)
    Game(HOME=home).expect_refusal(save, "damaged")
    assert save.read_bytes() == half


def folder_comes_and_goes(home):
    state = home / "state"
    state.write_text("This file is in the way.")
    game = Game(HOME=home, XDG_STATE_HOME=state)
    game.press("", "Season not saved")
    game.press("\r\r\rq", "Quit?")
    state.unlink()
    game.quit("nq")

    game = Game(HOME=home, XDG_STATE_HOME=state)
    game.press("", "2 experiments left")
    shutil.rmtree(state)
    game.press("ty", "The final task")
    Game(HOME=home, XDG_STATE_HOME=state).expect_refusal(state / "cows/season", "another copy")
    game.quit()
    assert files_in(home) == ["state/cows/season"]


def after_a_landing(state):
    game = Game(XDG_STATE_HOME=state)
    game.press("", "THEY GREETED THE COWS FIRST")
    game.press("\r\r\r", "2 experiments left")
    return game


def save_has_gone(state):
    game = after_a_landing(state)
    for remove in [(state / "cows/season").unlink, lambda: shutil.rmtree(state / "cows")]:
        for stop, code in [
            (Game.quit, 0),
            (lambda game: os.write(game.keyboard, b"\x03"), 130),
            (lambda game: game.process.terminate(), -signal.SIGTERM),
        ]:
            remove()
            stop(game)
            assert game.process.wait(20) == code
            game = Game(XDG_STATE_HOME=state)
            game.press("", "2 experiments left")


def not_a_file_at_the_start(state):
    save = state / "cows/season"
    save.parent.mkdir()
    os.mkfifo(state / "cows/pipe")
    for make in [
        lambda: os.mkfifo(save),
        lambda: save.symlink_to("pipe"),
        lambda: os.mknod(save, stat.S_IFSOCK | 0o600),
        save.mkdir,
    ]:
        save.unlink(missing_ok=True)
        make()
        before = save.lstat().st_mode
        Game(XDG_STATE_HOME=state).expect_refusal(save, "it can't be read (", seconds=2)
        practice = Game("--seed", "7", XDG_STATE_HOME=state)
        practice.press("", "THEY GREETED THE COWS FIRST")
        practice.press("\r\r\r", "They greeted")
        practice.quit("qy")
        assert save.lstat().st_mode == before


def pipe_during_play(state):
    save = state / "cows/season"
    for has_new_folder in [False, True]:
        game = after_a_landing(state)
        save.unlink()
        if has_new_folder:
            save.parent.rmdir()
            save.parent.mkdir()
        os.mkfifo(save)
        game.press("b\r\r", "Season not saved")
        game.press("q", "Quit?")
        game.quit("y")
        assert save.is_fifo()
        save.unlink()


def pipe_during_a_save(state):
    """The pipe is put in place as soon as the save's temporary file is seen to have its bytes."""
    save = state / "cows/season"

    def is_saving():
        try:
            return any(path != save and path.stat().st_size for path in save.parent.iterdir())
        except FileNotFoundError:
            return False

    game = Game(XDG_STATE_HOME=state)
    game.press("", "THEY GREETED THE COWS FIRST")
    game.press("\r", "Case 1 of 5")
    for _ in range(20):
        os.mkfifo(state / "pipe")
        os.write(game.keyboard, b"i")
        while not is_saving() and not select.select([game.keyboard], [], [], 0)[0]:
            assert game.process.poll() is None
        (state / "pipe").rename(save)
        game.press("", "The notebook's idea")
        save.unlink()
        game.press("X", "Arrange")
    game.quit()


def huge_file_during_play(state):
    game = after_a_landing(state)
    os.truncate(state / "cows/season", 1 << 40)  # It's nearly all a hole, so it takes no room.
    game.press("b\r\r", "Season not saved")
    game.quit("qy")
    assert (state / "cows/season").stat().st_size == 1 << 40


def links_are_followed(state):
    """The folder is a link, and so is the save, which at first leads to nothing."""
    save = state / "cows/season"
    (state / "elsewhere").mkdir()
    save.parent.symlink_to("elsewhere")
    save.symlink_to("../elsewhere/kept")
    after_a_landing(state).quit()
    game = Game(XDG_STATE_HOME=state)
    game.press("", "2 experiments left")
    game.quit("b\r\rq")
    Game(XDG_STATE_HOME=state).press("", "1 experiment left")
    assert save.is_symlink() and (state / "elsewhere/kept").is_file()


def link_out_of_the_folder(state):
    save, moved = state / "cows/season", state / "moved"
    after_a_landing(state).quit()
    save.rename(moved)
    save.symlink_to(moved)
    before = moved.read_bytes()
    Game(XDG_STATE_HOME=state).expect_refusal(save, "it can't be read (")
    assert save.readlink() == moved and moved.read_bytes() == before


def where_the_save_goes(top):
    """Each variable is used only if those before it are unset."""
    names = ["XDG_STATE_HOME", "LOCALAPPDATA", "HOME"]
    for name in names:
        (top / name).mkdir()
    for first, below in enumerate(["cows", "cows", ".local/state/cows"]):
        game = Game(**{name: top / name for name in names[first:]})
        game.press("", "THEY GREETED THE COWS FIRST")
        game.quit()
        assert files_in(top) == [f"{names[first]}/{below}/season"]
        shutil.rmtree(top / names[first] / below)


for check in [
    kills_and_refusals,
    folder_comes_and_goes,
    save_has_gone,
    links_are_followed,
    link_out_of_the_folder,
    where_the_save_goes,
    not_a_file_at_the_start,
    pipe_during_play,
    pipe_during_a_save,
    huge_file_during_play,
]:
    with tempfile.TemporaryDirectory() as folder:
        check(pathlib.Path(folder))
