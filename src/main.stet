// cows
//
// They Greeted the Cows First: a game about finding out how aliens decide who is in charge.
import cli
import io
import screen_io { ScreenIo }
import terminal
import extra/term_ui as ui
import ./app { App }
import ./ranking { Depth }
import ./view

// Arrange a farmyard to find out how visiting aliens decide who is in charge.
data Options {
  tests: Depth?,  // practice, starting each season with rankings of up to this many tests
  seed: Int?,     // practice, starting with the same case each time
}

Options is cli.Cli {}

// How long the program has to finish after a signal such as SIGTERM.
const time_to_stop = 5s

// Takes over the terminal, runs the view until it ends, and then puts the terminal back.
fn run_on_screen(edit app: App) -> ui.Ending {
  (ending, received) = terminal.full_screen(time_to_stop, screen => with ScreenIo = screen.io() {
    options = ui.Options { uses_mouse: false, uses_alt: false }
    ui.run(edit app, options, (edit draft, edit provider) => with ui.View = edit provider {
      view.show(edit draft)
    })
  })

  // If a signal stopped the program, it exits by that signal once main has returned.
  if received is some(signal) { Signals.exit_with_signal(signal) }
  ending
}

fn main() -> u8 {
  options = cli.read<Options>("cows") catch e { return cli.report(e) }
  seed = options.seed else Random.below(1 << 62)
  var app = App { ..App.new(seed, options.tests else 1), screen: :help }
  if options.tests is none and options.seed is none { app.saving = :unsaved }
  ending = run_on_screen(edit app) catch e {
    return io.report(1, "cows: can't use the terminal: {e}")
  }

  match ending {
    :quit => 0
    :interrupted => 130  // as a shell reports Ctrl-C
  }
}
