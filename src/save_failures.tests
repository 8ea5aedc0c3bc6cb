// When the game can't save, play goes on, the screen says so and q asks, until a save works.
import server/scenarios { becomes_true, wait, write_file }
import ./app { App }
import ./machine {
  after_a_landing, expect_refusal, lose_season, on_machine, play_season, press, quit, remove_folder,
  restart, saved_bytes, shown, start, start_afresh, start_seed_14,
}
import ./main
import ./player { win_season }
import ./screen

with scenarios

// There's no folder to save in

test "the game plays unsaved if the user has no home" {
  scenarios.run(main.main, autostart: false, settings: ["HOME="], () => {
    expect shown(start_afresh()).contains("Season not saved")
  })
}

test "without a folder the game plays unsaved, and q asks once there's a landing" {
  on_machine(() => {
    write_file("state", "This file is in the way.")
    quit(start_afresh())
    game = start_afresh()
    expect press(game, "\r", "They greeted").contains("Season not saved")
    _ = press(game, "q", "This season won't be saved.")
    game.type_text("y")
    expect game.wait_for_exit(5s) == 0
  })
}

test "q asks before it drops a finished season or a best total that isn't saved" {
  on_machine(() => {
    // The folder is there at first, so that the test knows the cases.
    game = start_seed_14()
    remove_folder()
    write_file("state/cows", "This file is in the way.")
    var twin = App.new(14, 1)
    solutions = win_season(edit twin)
    _ = play_season(game, index => solutions[index])

    for (keys, expected) in [("", "The rule"), ("n", "Best total"), ("ny", "Case 1 of 5")] {
      before = press(game, keys, expected)
      _ = press(game, "q", "Quit?")
      game.type_text("n")
      expect becomes_true(1s, () => shown(game) == before)
    }

    scenarios.remove_file("state/cows")
    quit(game)
    expect screen.report(lose_season(start()))[10..] == ["Total 0", "Best total 25"]
  })
}

test "once the folder can be made, the season is saved and other copies are kept out" {
  on_machine(() => {
    write_file("state", "This file is in the way.")
    game = start_afresh()
    _ = press(game, "\r", "They greeted")
    scenarios.remove_file("state")
    expect becomes_true(5s, () => not shown(game).contains("not saved"))
    expect_refusal("another copy")
    _ = press(restart(game, :kill), "", "2 experiments left")
  })
}

// The disk is full, or fails

test "play goes on after a save fails, and the screen says so until one works" {
  on_machine(() => {
    game = start_seed_14()
    scenarios.set_disk_fault(each(:full, :error))
    expect press(game, "\r", "They greeted").contains("Season not saved")
    expect press(game, "\t", "Rankings").contains("Season not saved")
    _ = press(game, "q", "Quit?")
    _ = press(game, "n\ti", "The notebook's idea")
    wait(10s)
    expect shown(game).contains("Season not saved")

    scenarios.set_disk_fault(:ok)
    expect becomes_true(5s, () => not shown(game).contains("not saved"))
    expect press(restart(game, :power_cut), "", "2 experiments left").contains("worth 25")
  })
}

test "q asks if the yard can't be saved, and doesn't once it can" {
  on_machine(() => {
    game = start_seed_14()
    _ = press(game, "\r", "They greeted")
    scenarios.set_disk_fault(:full)
    expect press(game, "wq", "Quit?").contains("Season not saved")
    scenarios.set_disk_fault(:ok)
    game.type_text("n")
    quit(game)
    _ = press(start(), "", "A1: worm")
  })
}

test "q doesn't ask on a full disk if the save is still there and up to date" {
  on_machine(() => {
    game = after_a_landing()
    scenarios.set_disk_fault(:full, optional: true)
    quit(game)
  })
}

// A save fails partway

test "whichever call of a save fails, the next one works" {
  call = each(0..80)
  on_machine(() => {
    game = after_a_landing()
    scenarios.main_host().edit_disk(disk => { disk.failing_calls = [call] })
    _ = press(game, "b\r\r", "1 experiment left")
    has_failed = scenarios.main_host().edit_disk(disk => disk.failing_calls.pop() is none)
    expect call < 79 or not has_failed  // So no call was left out.
    expect becomes_true(3s, () => not shown(game).contains("not saved"))
    _ = press(restart(game, :power_cut), "", "1 experiment left")
  })
}

test "a file that's left by a failed save is still the game's own, even after more failures" {
  on_machine(() => {
    game = after_a_landing()
    before = saved_bytes()
    scenarios.set_disk_fault(:error_after(1))
    expect press(game, "b\r\r", "1 experiment left").contains("Season not saved")
    left_behind = saved_bytes()
    expect press(game, "ty", "The final task").contains("Season not saved")
    expect left_behind != before and saved_bytes() == left_behind

    scenarios.set_disk_fault(:ok)
    expect becomes_true(3s, () => not shown(game).contains("not saved"))
    _ = press(restart(game, :power_cut), "", "The final task")
  })
}

test "a folder that was made in a failed save outlasts a power cut once a save works" {
  syncs = each(0..=3)
  on_machine(() => {
    game = after_a_landing()
    remove_folder()
    scenarios.set_disk_fault(:error_after(syncs))
    expect press(game, "b\r\r", "1 experiment left").contains("Season not saved")
    scenarios.set_disk_fault(:ok)
    expect becomes_true(3s, () => not shown(game).contains("not saved"))
    _ = press(restart(game, :power_cut), "", "1 experiment left")
  })
}
