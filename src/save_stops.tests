// However the game stops, the next sitting carries on from all that the player was shown.
import server/scenarios { wait, write_file }
import ./machine {
  Stop, finished_save, forced_stops, lose_season, on_machine, play_to_reveal, press, quit, restart,
  save_path, saved_answer, saved_bytes, shown, start, start_afresh, start_seed_14,
}
import ./player { down, keys_for_task, keys_to_build, left, losing_yard, right }
import ./screen
import ./snapshot
import ./yard

with scenarios

// Quitting

test "after q, the game carries on with the same yard, notebook and ideas" {
  on_machine(() => {
    game = start_seed_14()
    answer = saved_answer()
    _ = press(game, "\r", "3 of 14 rankings fit")
    _ = press(game, "i", "The notebook's idea")
    before = press(game, "{right}{down}c {left} {down}", "╭ A3")
    quit(game)

    again = start()
    expect press(again, "", "2 experiments left") == before
    expect screen.standing(press(again, "i", "The notebook's idea"))
      == "Total 0 · A sure win is worth 25"
    expect play_to_reveal(again, answer.solution).contains("1. most neighbors")
  })
}

test "a solution isn't remembered as shown, but a shows the same one again" {
  on_machine(() => {
    game = start_afresh()
    own_yard = play_to_reveal(game, losing_yard(saved_answer()))
    solution = press(game, "a", "One solution")
    _ = press(game, "\t", "Rankings")
    quit(game)

    again = start()
    expect press(again, "", "Your yard") == own_yard
    expect press(again, "a", "One solution") == solution
  })
}

test "the report is there after q, and the best total outlasts its season" {
  on_machine(() => {
    var game = start_afresh()
    for number in 1..=5 {
      _ = play_to_reveal(game, saved_answer().solution)
      game = restart(game, :kill)
      expect screen.standing(press(game, "", "A lucky win")) == "Total {5 * number}"
      _ = press(game, "n", if number < 5 { "Case {number + 1} of 5" } else { "Best total" })
    }

    report = shown(game)
    expect screen.report(report)[10..] == ["Total 25", "Best total 25"]
    quit(game)
    game = start()
    expect press(game, "", "Best total") == report
    _ = press(game, "ny", "Case 1 of 5")
    game = restart(game, :kill)
    expect screen.report(lose_season(game))[10..] == ["Total 0", "Best total 25"]
    quit(game)
  })
}

test "in a window that has become too small, q still asks and y quits" {
  on_machine(() => {
    game = start_afresh("--tests 1 --seed 14")
    _ = press(game, "\r", "They greeted")
    game.resize(60, 20)
    _ = press(game, "", "Please make the window at least 80 by 24. It's 60 by 20.")
    _ = press(game, "q", "Quit?")
    game.type_text("y")
    expect game.wait_for_exit(5s) == 0
  })
}

// Stopping without warning

test "a first sitting starts at the help, and saves its case before any key" {
  on_machine(() => {
    game = start()
    expect not press(game, "", "THEY GREETED THE COWS FIRST").contains("not saved")
    first = saved_bytes()
    again = restart(game, :kill)
    _ = press(again, "", "3 experiments left")
    quit(again)
    expect saved_bytes() == first
  })
}

test "stopping at a greeting, an idea, a collection or a verdict takes nothing back" {
  stop = each(forced_stops)
  on_machine(() => {
    var game = start_seed_14()
    lost = losing_yard(saved_answer())

    // The disk is slow, so a screen that came before its save would be caught.
    scenarios.set_disk_fault(:slow(500ms))
    for (keys, expected) in [
      ("\r", "They greeted the cows"),
      ("i", "worth 25"),
      ("ty", "f farmer ×1"),
      ("{keys_to_build(lost)}\r", "You lose"),
      ("n", "Case 2 of 5"),
    ] {
      before = press(game, keys, expected)
      game = restart(game, stop)

      // The lines below these may have had a notice.
      expect press(game, "", "Total").lines()[..20] == before.lines()[..20]
    }
  })
}

test "a stop at any moment keeps all that has been shown" (delay: u8) {
  stop = each(forced_stops)
  on_machine(() => {
    game = start_seed_14()
    lost = losing_yard(saved_answer())
    scenarios.set_disk_fault(:slow(30ms), optional: true)
    game.type_text("\r\ri{keys_for_task(lost)}\r\r")
    wait(Duration.from_ms(Int(delay) + 1))
    again = restart(game, stop)
    _ = press(again, "", "Total")

    drawn = game.terminal_output()
    kept = snapshot.decode(saved_bytes())?.case else panic("the save is damaged")
    expect not drawn.contains("They greeted") or kept.notebook.landings.size > 0
    expect not drawn.contains("The notebook's idea") or kept.paid_ideas.size == 1
    expect not drawn.contains("×1") or kept.stage is not :experiments
    expect not drawn.contains("The rule") or kept.stage is :lost
  })
}

test "a game that's stopped as it asks about a new season comes back at the report" {
  stop = each(forced_stops)
  on_machine(() => {
    write_file(save_path, finished_save())
    game = start()
    report = press(game, "", "Best total")
    _ = press(game, "n", "Start a new season?")
    again = restart(game, stop)
    expect press(again, "", "Best total") == report
    expect press(again, "ny", "Case 1 of 5").contains("Total 0")
  })
}

// The latest idea

test "I brings back the latest idea, however the last sitting ended" {
  stop = each(Stop.all)
  on_machine(() => {
    var game = start_afresh()

    // The second idea costs nothing more, but has to be saved all the same.
    for _ in 0..2 {
      idea = press(game, "i", "The notebook's idea")
      _ = press(game, "X", "Arrange the yard")
      game = restart(game, stop)
      resumed = press(game, "", "Case 1 of 5")
      expect stop.exit_code is none or screen.drawn_yard(resumed) == yard.Yard {}
      expect press(game, "I", "The notebook's idea") == idea and idea.contains("worth 30")
      _ = press(game, "X", "Arrange the yard")
    }
  })
}
