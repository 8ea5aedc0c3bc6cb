// These tests run the real main on a fake terminal. Time is simulated, so waiting takes no time.
import sockets { FakeSignals }
import system { FakeEnv, FakeLog, FakeStdin, FakeStdout }
import unix { FakeTerminal }

with Env = FakeEnv.new(),
  Log = FakeLog.new(),
  Signals = FakeSignals.new(),
  Stdin = FakeStdin { input: [], stays_open: true },
  Stdout, Console = FakeStdout.new(),
  Terminal = FakeTerminal.new()

test "q quits, and the terminal is put back" {
  // If the q were lost, the program would rightly keep running.
  run_as_written()
  Stdin.after(1s, "\r")
  Stdin.after(2s, "q")
  expect main() == 0 and Terminal.mode is :normal
  expect Stdout.out.contains("THEY GREETED THE COWS FIRST") and Stdout.out.contains("Notebook")
}

// Returns all that's drawn while a player goes straight to the final task, and quits.
fn first_task(take arguments: List<Text>) -> List<u8> {
  Env.arguments = arguments
  Stdout.out.clear()
  Stdin.after(1s, "\rty")
  Stdin.after(2s, "q")
  _ = main()
  Stdout.out
}

test "each run has a new case, unless it's given a seed" {
  run_as_written()
  expect first_task(["--tests", "3"]).contains("1,862 of 1,862")
  expect first_task([]) != first_task([])
  expect first_task(["--seed", "7"]) == first_task(["--seed", "7"])
  expect first_task(["--seed", "7"]) != first_task(["--seed", "8"])
}

test "either option makes the season practice" {
  run_as_written()
  expect first_task(["--tests", "1"]).contains("Practice")
  expect first_task(["--seed", "7"]).contains("Practice")
  expect not first_task([]).contains("Practice")
}

test "Ctrl-C isn't a success" {
  run_as_written()
  Stdin.after(1s, "\x03")
  expect main() == 130
}

test "the terminal is put back after SIGTERM" {
  run_as_written()  // If the signal were lost, the program would rightly keep running.
  Signals.after(1s, :term)
  _ = main()
  expect Terminal.mode is :normal and Signals.exit_signal == :term
}

test "it says so if there's no terminal" {
  Terminal.attached = false
  expect main() == 1 and Log.lines.any(line => line.contains("can't use the terminal"))
}
