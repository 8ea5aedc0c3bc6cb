// Helpers for tests that run the real main on a simulated machine, where it can be killed and
// started again.
import io
import extra/tui
import server/scenarios {
  HostProcess, becomes_true, power_loss, read_file_bytes, start_command, write_file,
}
import ./app { App }
import ./casefile { Answer }
import ./main
import ./player { keys_for_task, losing_yard, peek_at_answer, win_season }
import ./snapshot
import ./yard

// Starting the game

pub fn on_machine(scene: fn()) {
  scenarios.run(main.main, autostart: false, settings: ["XDG_STATE_HOME=state"], scene)
}

pub fn start(arguments: Str = "") -> HostProcess { start_command(arguments, has_terminal: true) }

// Starts a game that has no save to go on from, and leaves the help.
pub fn start_afresh(arguments: Str = "") -> HostProcess {
  game = start(arguments)
  _ = press(game, "", "THEY GREETED THE COWS FIRST")
  _ = press(game, "\r", "Case 1 of 5")
  game
}

// Saves a new season whose first case is that of `--seed 14`, and starts the game on it.
pub fn start_seed_14() -> HostProcess {
  write_file(save_path, snapshot.encode(App.new(14, 1)))
  game = start()
  _ = press(game, "", "Case 1 of 5")
  game
}

// Starts with no save, and lands on the opening yard.
pub fn after_a_landing() -> HostProcess {
  game = start_afresh()
  _ = press(game, "\r\r", "2 experiments left")
  game
}

pub fn expect_refusal(reason: Str) {
  before = read_file_bytes(save_path)
  game = start()
  expect game.wait_for_exit(5s) == 1
  said = game.terminal_output()
  expect said.contains(save_path) and said.contains(reason) and not said.contains("╭")
  expect read_file_bytes(save_path) == before
}

// Playing it

pub fn shown(game: HostProcess) -> Text {
  var pane = tui.Pane.new(80, 24, 0)
  _ = pane.push(game.terminal_output().bytes)
  pane.frame(0).text()
}

// Types the keys, and returns the screen as soon as it has the expected text.
pub fn press(game: HostProcess, keys: Str, expected: Str) -> Text {
  game.type_text(keys)
  if not becomes_true(5s, () => shown(game).contains(expected)) {
    panic("it didn't show {expected}, but\n{shown(game)}")
  }

  shown(game)
}

// Types the keys for the final task, hurries the saucer, and returns the reveal.
pub fn play_to_reveal(game: HostProcess, final: yard.Yard) -> Text {
  press(game, "{keys_for_task(final)}\r\r", "The rule")
}

// Plays five cases, each with the final yard that's given for its index. Returns their reveals, and
// leaves the game at the last.
pub fn play_season(game: HostProcess, final_yard: fn(Size) -> yard.Yard) -> List<Text> {
  List.filled_by(5, index => {
    _ = press(game, if index == 0 { "" } else { "n" }, "Case {index + 1} of 5")
    play_to_reveal(game, final_yard(index))
  })
}

// Loses five cases, and returns the report.
pub fn lose_season(game: HostProcess) -> Text {
  _ = play_season(game, _ => losing_yard(saved_answer()))
  press(game, "n", "Best total")
}

// Stopping it

// A stop has an exit code if the game gets the chance to save and exit by itself.
pub table Stop | exit_code: Int? {
  q            | 0
  ctrl_c       | 130
  terminate    | 143
  hang_up      | 129
  kill         | none
  power_cut    | none
}

pub type OrderlyStop = Stop where it.exit_code is not none

// These work at any moment, whereas q may ask first, and does nothing under a question.
pub const forced_stops: List<Stop> = Stop.all.filter(stop => stop != :q)

pub fn send_stop(game: HostProcess, stop: Stop) {
  match stop {
    :q => game.type_text("q")
    :ctrl_c => game.type_text("\x03")
    :terminate => game.signal(:term)
    :hang_up => game.signal(:hup)
    :kill => game.signal(:kill)
    :power_cut => power_loss()
  }
}

pub fn stop_game(game: HostProcess, stop: Stop) {
  send_stop(game, stop)
  code = game.wait_for_exit(5s)
  expect stop.exit_code is none or code == stop.exit_code
}

pub fn quit(game: HostProcess) { stop_game(game, :q) }

pub fn restart(game: HostProcess, stop: Stop) -> HostProcess {
  stop_game(game, stop)
  start()
}

// Reading and changing the save

pub const save_path = "state/cows/season"

pub fn saved_bytes() -> List<u8> { read_file_bytes(save_path) else panic("there's no save") }

pub fn saved_answer() -> Answer {
  peek_at_answer(snapshot.decode(saved_bytes())?.case else panic("the save is damaged"))
}

// Returns a save of a season that has just begun, and that no running game is playing.
pub fn another_save() -> List<u8> { snapshot.encode(App.new(2, 1)) }

// Returns a save at the report of a season whose total is 25.
pub fn finished_save() -> List<u8> {
  var state = App.new(1, 1)
  _ = win_season(edit state)
  snapshot.encode(state)
}

pub type Arrival = copied | renamed

pub fn put_in_place(contents: [u8], arrival: Arrival) {
  match arrival {
    :copied => write_file(save_path, contents)
    :renamed => {
      write_file("incoming", contents)
      scenarios.main_host().run_function(() => {
        io.make_folders("state/cows") catch e { panic("{e}") }
        io.rename("incoming", "state/cows/season") catch e { panic("{e}") }
      })
    }
  }
}

pub fn remove_folder() {
  scenarios.main_host().run_function(() => {
    io.remove_tree("state/cows") catch e { panic("{e}") }
  })
}
