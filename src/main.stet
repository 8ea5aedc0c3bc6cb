// cows
//
// They Greeted the Cows First: a game about finding out how aliens decide who is in charge.
import cli
import io
import screen_io { ScreenIo }
import terminal
import extra/term_ui as ui
import ./app { App }
import ./ranking { Depth }
import ./save_file { Occasion, SaveFile }
import ./view

// The game may make, sync and lock its folder. Its only other way to change the disk is a call that
// checks what it's about to replace.
claim never uses files except [
  files.read,
  io.make_private_folders,
  io.sync_parent,
  io.lock,
  SaveFile.replace,
]

// Arrange a farmyard to find out how visiting aliens decide who is in charge.
data Options {
  tests: Depth?,  // practice, starting each season with rankings of up to this many tests
  seed: Int?,     // practice, starting with the same case each time
}

Options is cli.Cli {}

// How long the program has to finish after a signal such as SIGTERM.
const time_to_stop = 5s

// In practice there's no file.
type Game { app: App, file: SaveFile? }

fn save(edit file: SaveFile?, edit app: App, occasion: Occasion) {
  if edit file is some(open) { open.save(edit app, occasion) }
}

// Takes over the terminal, runs the view until it ends, and then puts the terminal back.
fn run_on_screen(edit game: Game) -> ui.Ending {
  (ending, received) = terminal.full_screen(time_to_stop, screen => with ScreenIo = screen.io() {
    options = ui.Options { uses_mouse: false, uses_alt: false }
    ui.run(edit game, options, (edit draft, edit provider) => with ui.View = edit provider {
      view.show(edit draft.app, (edit app, occasion) => save(edit draft.file, edit app, occasion))
    })
  })

  // Ctrl-C and signals don't go through the view, and a signal may have cut a save short.
  save(edit game.file, edit game.app, :now)

  // If a signal stopped the program, it exits by that signal once main has returned.
  if received is some(signal) { Signals.exit_with_signal(signal) }
  ending
}

fn main() -> u8 {
  options = cli.read<Options>("cows") catch e { return cli.report(e) }
  seed = options.seed else Random.below(1 << 62)
  is_practice = options.tests is not none or options.seed is not none
  var file = if is_practice { none } else { SaveFile.locate() }, resumed: App? = none
  if edit file is some(found) {
    resumed = found.open() catch trouble {
      return io.report(1, "cows: can't use {found.path()}: {trouble}")
    }
  }

  app = resumed else App {
    ..App.new(seed, options.tests else 1),
    screen: :help(:farmyard),
    saving: if is_practice { :practice } else { :unsaved },
  }

  var game = Game { app, file }
  ending = run_on_screen(edit game) catch e {
    return io.report(1, "cows: can't use the terminal: {e}")
  }

  match ending {
    :quit => 0
    :interrupted => 130  // as a shell reports Ctrl-C
  }
}
