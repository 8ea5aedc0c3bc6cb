// Somebody else replaces or removes the save during play. The game never replaces a file that isn't
// its own, and saves again once the way is clear.
import server/scenarios { HostProcess, read_file_bytes, wait, write_file }
import ./machine {
  Arrival, OrderlyStop, Stop, after_a_landing, another_save, finished_save, on_machine, press,
  put_in_place, quit, remove_folder, restart, save_path, saved_bytes, send_stop, shown, start,
  start_afresh, start_seed_14, stop_game,
}
import ./player { down, right }
import ./screen

with scenarios

// Files that the game has to leave alone. Most of them are nearly its own save.
type OtherFile = empty | cut_short | added_to | one_bit_off | earlier_save | other_season

// At the second sync, the new file is in place although its save fails.
table Failure | fault: scenarios.DiskFault {
  no_room     | :full
  first_sync  | :error
  second_sync | :error_after(1)
}

type Step =
  | arrange
  | ask_for_idea(Failure?)
  | land(Failure?)
  | wait_for_retry(Failure?)
  | put(OtherFile, Arrival)
  | put_back
  | remove_save
  | remove_folder

type Steps = List<Step> where it.size <= 8

fn play_for(game: HostProcess, keys: Str, time: Duration, failure: Failure?) {
  scenarios.set_disk_fault(failure?.fault else :ok, optional: true)
  game.type_text(keys)
  wait(time)
  scenarios.set_disk_fault(:ok)
}

// Makes a landing and takes the steps, expecting the game never to change another's file. Returns
// the game, and any such file that's still in the save's place.
fn play_among_others(steps: [Step]) -> (HostProcess, List<u8>?) {
  game = start_seed_14()
  earlier = saved_bytes()
  _ = press(game, "\r\r", "2 experiments left")
  own = saved_bytes()
  var other: List<u8>? = none
  for step in steps {
    match step {
      :arrange => play_for(game, "w{down}", 100ms, none)
      :ask_for_idea(failure) => play_for(game, "i", 100ms, failure)
      :land(failure) => play_for(game, "{right}b\r\r", 100ms, failure)
      :wait_for_retry(failure) => play_for(game, "", 2s, failure)
      :put(file, arrival) => {
        contents: List<u8> = match file {
          :empty => []
          :cut_short => own[..own.size - 1]
          :added_to => concat([own, "\n"])
          :one_bit_off => concat([own[..own.size - 1], [own[own.size - 1] ^ 1]])
          :earlier_save => earlier
          :other_season => another_save()
        }

        put_in_place(contents, arrival)
        other = contents
      }
      :put_back => if read_file_bytes(save_path) is some(same) { put_in_place(same, :renamed) }
      :remove_save => scenarios.remove_file(save_path)
      :remove_folder => remove_folder()
    }

    if step is :remove_save | :remove_folder { other = none }
    expect other is none or read_file_bytes(save_path) == other
  }

  (game, other)
}

// Any mix of play, a failing disk and changes to the save

test "whatever happens to the save, the game replaces its own file and no other" (steps: Steps) {
  on_machine(() => {
    (game, other) = play_among_others(steps)
    game.type_text("ty")
    wait(3s)
    expect shown(game).contains("Season not saved") == (other is not none)
    if other is some(contents) {
      expect saved_bytes() == contents
    } else {
      _ = press(restart(game, :power_cut), "", "The final task")
    }
  })
}

test "whatever happens to the save, a stop keeps the season if it can, and otherwise q asks" (
  steps: Steps,
  stop: OrderlyStop,
  failure: Failure?,
) {
  on_machine(() => {
    (game, other) = play_among_others(steps)
    before = shown(game)
    can_save = other is none and failure is none
    scenarios.set_disk_fault(failure?.fault else :ok, optional: true)
    send_stop(game, stop)
    wait(100ms)
    has_asked = game.exit_code() is none
    if has_asked {
      expect stop is :q and not can_save and shown(game).contains("Quit?")
      game.type_text("y")
    }

    expect game.wait_for_exit(5s) == stop.exit_code
    expect other is none or read_file_bytes(save_path) == other
    scenarios.set_disk_fault(:ok)
    if can_save or (stop is :q and not has_asked) {
      // The top line may have had the warning, and the lines below these a notice.
      expect other is none and press(start(), "", "Total").lines()[1..20] == before.lines()[1..20]
    }
  })
}

// Another file takes the save's place

test "a backup that's restored during play is kept, and q asks" {
  backup = finished_save()
  arrival = each(Arrival.all)
  keys = each("", right, "b\r\r")
  on_machine(() => {
    game = after_a_landing()
    put_in_place(backup, arrival)
    expect press(game, "{keys}q", "Quit?").contains("Season not saved")
    game.type_text("y")
    expect game.wait_for_exit(5s) == 0 and saved_bytes() == backup
    expect screen.report(press(start(), "", "Best total"))[10..] == ["Total 25", "Best total 25"]
  })
}

test "Ctrl-C keeps a restored backup too, and doesn't ask" {
  backup = finished_save()
  on_machine(() => {
    game = after_a_landing()
    put_in_place(backup, :copied)
    game.type_text("{right}\x03")
    expect game.wait_for_exit(5s) == 130 and saved_bytes() == backup
  })
}

test "saving resumes by itself once another file is moved away" {
  on_machine(() => {
    game = after_a_landing()
    write_file(save_path, "junk")
    expect press(game, "b\r", "1 experiment left").contains("Season not saved")
    expect saved_bytes() == "junk".bytes
    scenarios.remove_file(save_path)
    wait(3s)
    expect not shown(game).contains("not saved")
    _ = press(restart(game, :kill), "", "1 experiment left")
  })
}

test "the game's own save can be put back" {
  on_machine(() => {
    game = after_a_landing()
    put_in_place(saved_bytes(), :renamed)
    expect not press(game, "b\r", "1 experiment left").contains("not saved")
    quit(game)
    _ = press(start(), "", "1 experiment left")
  })
}

test "a game that started without a folder never replaces a season that it hasn't read" {
  on_machine(() => {
    write_file("state", "This file is in the way.")
    game = start_afresh()
    scenarios.remove_file("state")
    other = start_seed_14()
    _ = press(other, "\r\r", "They greeted")
    quit(other)
    before = saved_bytes()
    expect press(game, "i", "The notebook's idea").contains("Season not saved")
    quit(game)
    expect saved_bytes() == before
  })
}

test "a game that finds another's save in a new folder lets another copy open it" {
  on_machine(() => {
    game = after_a_landing()
    remove_folder()
    write_file(save_path, another_save())
    expect press(game, "b\r\r", "1 experiment left").contains("Season not saved")
    _ = press(start(), "", "3 experiments left")
  })
}

// It does so in the middle of a save

test "a file that turns up while a save waits for the disk is kept" {
  delay = each(250ms, 750ms)  // A save has two syncs.
  is_missing = each(false, true)
  arrival = each(Arrival.all)
  on_machine(() => {
    game = after_a_landing()
    if is_missing { scenarios.remove_file(save_path) }
    scenarios.set_disk_fault(:slow(500ms))
    game.type_text("b\r\r")
    wait(delay)
    put_in_place("junk", arrival)
    _ = press(game, "", "1 experiment left")
    expect press(game, "ty", "The final task").contains("Season not saved")
    expect saved_bytes() == "junk".bytes
  })
}

test "q asks if the save is replaced while it waits for the disk" {
  delay = each(250ms, 750ms)
  on_machine(() => {
    game = after_a_landing()
    scenarios.set_disk_fault(:slow(500ms))
    game.type_text("{right}q")
    wait(delay)
    write_file(save_path, "junk")
    _ = press(game, "", "Quit?")
    expect saved_bytes() == "junk".bytes
  })
}

// The save is removed

test "a stop saves the season again if the save has gone, though the game hasn't changed" {
  stop = each(Stop.all.filter(one => one.exit_code is not none))
  has_folder = each(true, false)
  on_machine(() => {
    game = after_a_landing()
    if has_folder { scenarios.remove_file(save_path) } else { remove_folder() }
    stop_game(game, stop)
    _ = press(start(), "", "2 experiments left")
  })
}
