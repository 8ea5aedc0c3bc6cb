// Which saves the game opens, and which it leaves alone. Saving during play is tested in
// save_stops.tests, save_failures.tests and save_changes.tests.
import sim
import server/scenarios { wait, write_file }
import ./machine {
  another_save, expect_refusal, on_machine, play_season, play_to_reveal, press, quit, restart,
  save_path, saved_answer, saved_bytes, shown, start, start_afresh, start_seed_14,
}
import ./player { win_season }
import ./screen
import ./yard

with scenarios

// A save that can't be used

test "a damaged save is named, and left as it is" {
  on_machine(() => {
    quit(start_afresh())
    whole = saved_bytes()
    var changed = copy whole
    changed[whole.size / 2] = changed[whole.size / 2] ^ 1
    for contents in [copy whole[..whole.size / 2], changed, []] {
      write_file(save_path, contents)
      expect_refusal("it's damaged")
    }
  })
}

test "a save that can't be read isn't taken for a missing one" {
  on_machine(() => {
    write_file("{save_path}/inside", "")
    expect_refusal("it can't be read")
  })
}

// Two copies of the game

test "a second copy doesn't start until the first is gone" {
  on_machine(() => {
    first = start_seed_14()
    expect_refusal("another copy of the game is using it")
    _ = press(first, "\r", "They greeted")
    expect_refusal("another copy of the game is using it")
    _ = press(restart(first, :kill), "", "2 experiments left")
  })
}

test "of two copies that start together, just one plays" {
  on_machine(() => simulate(only: [], () => {
    sim.set_max_delay(20ms)  // Otherwise a copy may not even have started after a second.
    copies = [start(), start()]
    wait(1s)
    expect copies.count(game => shown(game).contains("THEY GREETED")) == 1
    expect copies.count(game => game.exit_code() == 1) == 1
  }))
}

// Practice and options leave the save alone

test "practice neither reads nor writes the save, even beside a running game" {
  on_machine(() => {
    game = start_afresh()
    for number in 2..=3 {
      _ = play_to_reveal(game, saved_answer().solution)
      _ = press(game, "n", "Case {number} of 5")
    }

    before = saved_bytes()
    practice = start_afresh("--tests 3 --seed 1")
    var twin = App.new(1, 3)
    solutions = win_season(edit twin)
    reveals = play_season(practice, index => solutions[index])
    expect reveals.all(one => one.contains("Practice"))
    expect screen.report(press(practice, "n", "The season's report"))[10..] == ["Total 25"]
    quit(practice)
    expect saved_bytes() == before
    quit(game)
  })
}

test "practice starts even if the save is damaged" {
  on_machine(() => {
    write_file(save_path, "moo")
    quit(start_afresh(each("--tests 1", "--seed 1")))
    expect saved_bytes() == "moo".bytes
  })
}

test "a bad option is refused, and --help lists both, without making the save's folder" {
  on_machine(() => {
    for (arguments, complaint) in [
      ("--tests 0", "--tests must be 1 to 3"),
      ("--tests 4", "--tests must be 1 to 3"),
      ("--seed moo", "--seed has to be an integer"),
    ] {
      refused = scenarios.run_command(arguments)
      expect refused.exit_code == 2 and refused.stderr.contains(complaint)
    }

    help = scenarios.run_command("--help")
    expect help.exit_code == 0
      and help.stdout.contains("--tests")
      and help.stdout.contains("--seed")
    scenarios.main_host().run_function(() => {
      expect not (io.exists("state/cows") catch e { panic("{e}") })
    })
  })
}

// Links. test/saving.py has more, and pipes too, on a real disk.

test "a save that's a link into a subfolder outlasts a power cut" {
  on_machine(() => {
    write_file("state/cows/kept/mine", another_save())
    scenarios.main_host().run_function(() => {
      file_details.make_symlink("kept/mine", "state/cows/season") catch e { panic("{e}") }
      io.sync("state/cows") catch e { panic("{e}") }
    })

    game = start()
    _ = press(game, "", "3 experiments left")
    expect not press(game, "ty", "The final task").contains("not saved")
    _ = press(restart(game, :power_cut), "", "The final task")
  })
}

// A save from an earlier version

// The game wrote this before it kept the latest idea, after i, X and q.
const older_save: [u8] = embed "old_saves/first_case.bin"

test "an older save has no idea to bring back until the next i" {
  on_machine(() => {
    write_file(save_path, older_save)
    game = start()
    opened = press(game, "", "Case 1 of 5 · 3 experiments left")
    expect screen.drawn_yard(opened) == yard.Yard {} and opened.contains("worth 30")
    _ = press(game, "I", "There's no idea to bring back. Press i for one.")
    idea = press(game, "i", "The notebook's idea")
    _ = press(game, "X", "Arrange the yard")
    expect press(game, "I", "The notebook's idea") == idea and idea.contains("worth 30")
  })
}

test "an older save is the game's own to replace" {
  on_machine(() => {
    write_file(save_path, older_save)
    game = start()
    _ = press(game, "", "3 experiments left")
    expect not press(game, "ty", "The final task").contains("not saved")
    _ = press(restart(game, :power_cut), "", "The final task")
  })
}
