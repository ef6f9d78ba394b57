// These tests run the real main on a fake terminal. Time is simulated, so waiting takes no time.
import sim
import sockets { FakeSignals }
import system { FakeEnv, FakeLog, FakeStdin, FakeStdout }
import unix { FakeProcess, FakeTerminal }
import extra/tui
import ./helpers/pilot
import ./player { Move }
import ./timing { tick_time }

with Env = FakeEnv.new(),
  Log = FakeLog.new(),
  Process = FakeProcess.new(),
  Signals = FakeSignals.new(),
  Stdin = FakeStdin { input: [], stays_open: true },
  Stdout, Console = FakeStdout.new(),
  Terminal = FakeTerminal.new()

test "q quits, and the terminal is put back" {
  // If the q were lost, the program would rightly keep running.
  run_as_written()
  Stdin.after(1s, "\r")
  Stdin.after(2s, "q")
  expect main() == 0 and Terminal.mode is :normal
  expect Stdout.out.contains("readme.txt") and not Stdout.out.contains("Best time")
}

test "Ctrl-C isn't a success" {
  run_as_written()
  Stdin.after(1s, "\x03")
  expect main() == 130
}

test "the terminal is put back after SIGTERM" {
  run_as_written()  // If the signal were lost, the program would rightly keep running.
  Signals.after(1s, :term)
  _ = main()
  expect Terminal.mode is :normal and Signals.exit_signal == :term
}

test "it says so if there's no terminal" {
  Terminal.attached = false
  expect main() == 1 and Log.lines.any(line => line.contains("can't use the terminal"))
}

// Starts a run after a second, types each key just before its tick, and returns a time when that's
// all over.
fn type_run(keys: [Move?]) -> Duration {
  Stdin.after(1s, "\r")
  for tick, key in keys {
    if key is some(move) {
      Stdin.after(1s + tick_time * tick + tick_time / 2, pilot.letter_for(move))
    }
  }

  5s + tick_time * keys.size
}

test "the whole game can be won from the keyboard, and the time is printed" {
  set_time_limit(120s)
  run_as_written()  // A key that came late would miss its jump.
  end = type_run(pilot.game_keys())

  // A second run that's given up, whether it's been shorter or longer, isn't the best.
  Stdin.after(end, "\r")
  Stdin.after(end + each(1s, 80s), "q")
  expect main() == 0
  expect Stdout.out.contains("YOU GOT OUT") and Stdout.out.ends_with("Best time: 1:13.78\n")
}

test "Ctrl-C puts the terminal back, and prints the best run" {
  set_time_limit(120s)
  run_as_written()
  end = type_run(pilot.run_keys(pilot.even_run))
  Stdin.after(end, "\x03")
  expect main() == 130 and Terminal.mode is :normal
  expect Stdout.out.cut_bytes("\x1b[?1049l").1 == "Best time: 2:06.00\n".bytes
}

const escape = "\x1b"
const right_arrow = "\x1b[C"

// Starts a run, and from just after `first_tick`, waits for each gap and types its keys. Returns
// the window as it is when the game quits, after `last_tick`.
fn window_after(typing: [(Duration, Str)], first_tick: Int = 10, last_tick: Int = 24) -> Text {
  sim.set_max_delay(0ms)  // The gaps are exact.

  // An earlier game in this test may have quit with keys still to come.
  Stdin.scheduled.clear()
  Stdout.out.clear()
  Stdin.after(1s, "\r")
  start = 1s + tick_time * first_tick + 1ms
  var time = start
  for (gap, keys) in typing {
    time += gap
    Stdin.after(time, keys)
  }

  Stdin.after(1s + tick_time * (last_tick + 1) - 9ms, "q")
  expect main() == 0

  output = Stdout.out.cut_bytes("\x1b[?1049l").0
  var pane = tui.Pane.new(80, 24, 0)
  _ = pane.push(output)
  pane.frame(0).text()
}

fn is_at_start(window: Str) -> Bool { window.lines()[20].starts_with("│   ▮") }

test "Esc and a quick N pause and skip" {
  run_as_written()
  window = window_after([(0ms, escape), (each(0ms, 15ms, 33ms, 45ms), each("n", "N"))])
  expect window.contains("PAUSED") and window.contains("Step 2 of 6") and is_at_start(window)
  expect window.contains("0:00.70")
}

test "Esc and a quick move pause, and the cursor stays still" {
  run_as_written()
  (gap, key) = (each(0ms, 15ms, 33ms, 45ms), each("d", "D", right_arrow))
  paused = window_after([(0ms, escape), (gap, key)])
  expect paused.contains("PAUSED") and paused.contains("Step 1 of 6")

  resumed = window_after([(0ms, escape), (gap, key), (200ms, "\r")])
  expect not resumed.contains("PAUSED") and is_at_start(resumed)
}

test "an arrow runs and doesn't pause, even if it comes in two parts" {
  run_as_written()
  (arrow, cut) = (each(right_arrow, "\x1bOC"), each(1, 2))
  window = window_after([(0ms, arrow[..cut]), (each(0ms, 45ms), arrow[cut..])])
  expect not window.contains("PAUSED") and window == window_after([(0ms, "d")])
}

test "F1 to F4 do nothing, though they're sent as Esc, O and one of P, Q, R and S" {
  run_as_written()
  window = window_after(
    [(0ms, "d"), (100ms, "\x1bOP"), (100ms, "\x1bOQ"), (100ms, "\x1bOR"), (100ms, "\x1bOS")],
    first_tick: 0,
    last_tick: 10,
  )
  expect window.contains("0:00.70") and not window.contains("PAUSED")
  expect window.lines()[20].starts_with("│{" ".repeat(13)}▮")
}

// Every key of the game but Q, which would leave no window to look at.
const game_keys: List<Text> = "adwsrnptgADWSRNPTG123456 \r".char_list().map(key => "{key}")
  + ["", "[A", "[B", "[C", "[D", "OA", "OB", "OC", "OD"].map(rest => "{escape}{rest}")

// Types one group of keys, and after the gap another. Then does the same with P for each Esc.
fn expect_escape_to_match_p(first: [Text], gap: Duration, second: [Text]) {
  windows = [escape, "p"].map(pause => {
    groups = [first, second].map(
      keys => keys.map(key => if key == escape { "{pause}" } else { copy key }).join("")
    )

    // X does nothing, but saves a last Esc from waiting to see whether it begins an arrow.
    window_after([(0ms, groups[0]), (gap, "{groups[1]}x")])
  })

  expect windows[0] == windows[1]
}

test "Esc does what P does, whichever key follows and however soon" {
  set_time_limit(120s)
  run_as_written()
  expect_escape_to_match_p([escape], each(0ms, 45ms, 55ms), [each(game_keys)])
}

type Burst = List<u8> where it.size <= 6
type GapMs = Int where 0 <= it < 50

test "Esc does what P does among any keys" (before: Burst, gap: GapMs, after: Burst) {
  set_time_limit(120s)
  run_as_written()
  expect_escape_to_match_p(keys_of(before) + [escape], Duration.from_ms(gap), keys_of(after))
}

fn keys_of(burst: Burst) -> List<Text> {
  burst.map(choice => copy game_keys[choice % game_keys.size])
}

test "Esc, a capital P and a digit are keys, though a terminal's reply would begin that way" {
  run_as_written()
  expect_escape_to_match_p([escape, "P", "1"], 0ms, [each("d", "p")])
}

test "Alt with any letter pauses, and then the letter acts" {
  set_time_limit(120s)
  run_as_written()
  letter = Char(u8(each(Int('a'), Int('A')) + each(0..26)))
  expect window_after([(0ms, "{escape}{letter}")]) == window_after([(0ms, "p{letter}")])
}
