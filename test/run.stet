// Types into the built program, PROGRAM, on a terminal of its own, and checks what it draws.
//
// Keep this to what a fake terminal and disk can't show. Test whole screens with a ui.Session.
import exec
import tasks
import extra/tui

// `screen` is a terminal emulator, which the program's output is played on.
type Game { child: exec.Child, screen: tui.Pane }

fn Game.start() -> Game {
  program = Env.get("PROGRAM") else panic("PROGRAM isn't set")
  options = exec.Start {
    input: :terminal,
    output: :terminal,
    rows: 24,
    columns: 80,
    input_permit: exec.any_input(),
  }

  // The limits in package.stet have to let a save make these folders.
  command: exec.Command = "{program} --records new/folders/records"
  :started(child) = exec.start(command, options) else panic("it didn't start")
  var game = Game { child, screen: tui.Pane.new(80, 24, 0) }
  game.wait_for("I accept")
  game
}

fn Game.send(self, keys: Str) {
  terminal = Exec.stream(@child, :input) else panic("it has no terminal")
  terminal.add(keys.bytes)
}

fn Game.next_output(self) -> List<u8>? {
  terminal = Exec.stream(@child, :input) else panic("it has no terminal")
  tasks.limit_waits(10s, () => terminal.next())
}

fn Game.text(self) -> Text { @screen.frame(0).text() }

fn Game.read_more(edit self, awaited: Str) {
  output = @next_output() catch _ { none }
  _ = @screen.push(output else panic("it didn't show {awaited}, but {@text()}"))
}

fn Game.wait_for(edit self, text: Str) {
  while not @text().contains(text) { @read_more(text) }
}

fn Game.is_done(self) -> Bool { @text().contains("Try again") }

// Returns the ticks on the clock, or none while the border is half drawn.
fn Game.ticks(self) -> Int? {
  (_, seconds) = @text().lines()[0].cut_text(" 0:")
  (try (try seconds).first_bytes(5).replace(".", "").to_int()) / 7
}

fn Game.wait_for_tick(edit self, tick: Int) {
  while not @is_done() and not (@ticks() is some(now) and now >= tick) { @read_more("tick {tick}") }
}

// Each key is typed once the clock shows this many ticks.
const way_through_step_1: List<(Int, Text)> = [
  (0, "d"),
  (23, "w"),
  (26, "s"),
  (27, "d"),
  (29, "w"),
  (39, "w"),
  (42, "s"),
  (43, "a"),
  (45, "w"),
  (48, "s"),
  (49, "d"),
  (51, "w"),
  (68, "w"),
]

// On a busy machine a key may come too late for its jump, so this has several attempts.
fn Game.practice_step_1(edit self) {
  @send("1")
  for _ in 0..8 {
    for (tick, key) in way_through_step_1 {
      @wait_for_tick(tick)
      @send(key)
    }

    @wait_for_tick(100)
    @send("pr")
    while not @is_done() and @ticks() != 0 { @read_more("a fresh attempt") }
    if @is_done() { return }
    @send("p")
  }

  panic("it never reached the door")
}

fn Game.wait_for_clock(edit self) -> Int {
  loop {
    if @ticks() is some(ticks) { return ticks }
    @read_more("the clock")
  }
}

// Stops the terminal's output, as Ctrl-S and Ctrl-Q would if the game hadn't turned them off.
fn Game.stall(self, time: Duration) {
  terminal = Exec.stream(@child, :input) else panic("it has no terminal")
  :ok(found) = Exec.modes(terminal) else panic("its terminal has no modes")
  var modes = copy found
  modes.set([:ixon], true)
  if Exec.set_modes(terminal, modes) is not :done { panic("its terminal can't be stopped") }
  @send("\x13")
  _ = tasks.sleep(time)
  @send("\x11")
}

// Three seconds are 42 ticks. A stall may hold the game up for 7, and a busy machine for more.
fn Game.check_that_a_stall_counts(edit self) {
  @send("\r")
  @wait_for_tick(7)
  before = @wait_for_clock()
  @stall(3s)

  // If the stall had paused the game, this would resume it.
  @send("p")
  @wait_for("PAUSED")
  ticks = @wait_for_clock() - before
  if ticks < 30 { panic("a stall of 3 seconds took only {ticks} ticks") }
}

fn main() {
  var first = Game.start()
  first.practice_step_1()
  _ = Exec.signal(first.child, :kill, false)

  var second = Game.start()
  second.wait_for("hardware   open")
  second.send("\ra")
  second.wait_for("▯")
  second.wait_for("│▮")
  second.send("p")
  second.wait_for("N: Skip this step")
  second.send("n")
  second.wait_for("Step 2 of 6")
  second.send("t")
  second.wait_for("I accept")
  second.check_that_a_stall_counts()
  second.send("q")

  // Read to the end, since it can't end while the terminal's buffer is full.
  while second.next_output() is not none {}
  if not exec.wait_for_end(second.child) is :exited(0) { panic("it didn't end cleanly") }
}
