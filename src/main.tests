// These tests run the real main on a fake terminal. Time is simulated, so waiting takes no time.
import sockets { FakeSignals }
import system { FakeEnv, FakeLog, FakeStdin, FakeStdout }
import unix { FakeProcess, FakeTerminal }
import ./game { tick_time }
import ./pilot

with Env = FakeEnv.new(),
  Log = FakeLog.new(),
  Process = FakeProcess.new(),
  Signals = FakeSignals.new(),
  Stdin = FakeStdin { input: [], stays_open: true },
  Stdout, Console = FakeStdout.new(),
  Terminal = FakeTerminal.new()

test "q quits, and the terminal is put back" {
  // If the q were lost, the program would rightly keep running.
  run_as_written()
  Stdin.after(1s, "\r")
  Stdin.after(2s, "q")
  expect main() == 0 and Terminal.mode is :normal
  expect Stdout.out.contains("readme.txt") and not Stdout.out.contains("Best time")
}

test "Ctrl-C isn't a success" {
  run_as_written()
  Stdin.after(1s, "\x03")
  expect main() == 130
}

test "the terminal is put back after SIGTERM" {
  run_as_written()  // If the signal were lost, the program would rightly keep running.
  Signals.after(1s, :term)
  _ = main()
  expect Terminal.mode is :normal and Signals.exit_signal == :term
}

test "it says so if there's no terminal" {
  Terminal.attached = false
  expect main() == 1 and Log.lines.any(line => line.contains("can't use the terminal"))
}

test "the whole game can be won from the keyboard, and the time is printed" {
  set_time_limit(120s)
  run_as_written()  // A key that came late would miss its jump.
  Stdin.after(1s, "\r")
  keys = pilot.game_keys()
  for tick, key in keys {
    if key is some(move) {
      Stdin.after(1s + tick_time * tick + tick_time / 2, pilot.letter_for(move))
    }
  }

  // A second run that's given up, whether it's been shorter or longer, isn't the best.
  end = 5s + tick_time * keys.size
  Stdin.after(end, "\r")
  Stdin.after(end + each(1s, 80s), "q")
  expect main() == 0
  expect Stdout.out.contains("YOU GOT OUT") and Stdout.out.ends_with("Best time: 1:13.78\n")
}
