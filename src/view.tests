// A Session runs the view with no terminal.
import system { FakeDisk }
import ./game { Mode }
import ./made_up { records_of }
import ./pilot { even_run }
import ./records { Run }
import ./scene { Scene }
import ./sitting { Sitting }
import ./steps
import ./walkthrough

with Fs, Disk, FileInfo, FileControl = FakeDisk.new()

// Returns where the cursor is, one tick after these keys begin a run.
fn place_after(keys: Str) -> (Int, Int) {
  var sitting = Sitting.new()
  sitting.press("\r{keys}", 1)
  (sitting.game.scene.player.x, sitting.game.scene.player.y)
}

test "the arrows, the letters and Space move the cursor" {
  expect place_after(each("\x1b[D", "a", "A")) == (2, 19)
  expect place_after(each("\x1b[C", "d")) == (4, 19)
  expect place_after(each("\x1b[A", "w", " ")) == (3, 18)
  expect place_after(each("d\x1b[B", "ds")) == (3, 19)
}

test "the first step says that the door is the goal" {
  var sitting = Sitting.new()
  sitting.press("\r")
  expect sitting.screen().contains("The door is the goal.")
}

test "the clock starts at Enter, and stops while the game is paused" {
  var sitting = Sitting.new()
  sitting.press("d", 5)
  expect sitting.screen().contains("I accept") and sitting.screen().contains("0:00.00")

  sitting.press("\r", 10)
  sitting.press(each("p", "\x1b"), 10)
  expect sitting.screen().contains("PAUSED") and sitting.screen().contains("0:00.70")

  sitting.press("d")
  sitting.press(each("p", "\r"), 10)
  expect sitting.screen().contains("0:01.40") and sitting.game.scene.player.x == 3
}

fn sitting_in(mode: Mode) -> Sitting {
  var sitting = Sitting.new()
  match mode {
    :title => {}
    :playing => sitting.press("\r", 1)
    :paused => sitting.press("\rp")
    :escaped => {
      sitting.press("\r")
      pilot.replay(edit sitting.game, pilot.game_keys())
    }
  }

  expect sitting.game.mode == mode
  sitting
}

test "P is offered just when it brings up the help, and Enter and Q work wherever they're offered" {
  mode = each(Mode.all)
  var for_p = sitting_in(mode), for_enter = sitting_in(mode), for_q = sitting_in(mode)
  offers = for_p.screen()
  for_p.press("p")
  for_enter.press("\r")
  for_q.press("q")
  expect offers.contains("P: help") == for_p.screen().contains("PAUSED")
  expect offers.contains("[ Enter: ") == (for_enter.game.mode != mode)
  expect for_q.session.has_quit()
}

test "a terminal that's too small pauses the game" {
  var sitting = Sitting.new()
  sitting.press("\r", 2)
  sitting.session.resize(each((79, 24), (80, 23)))
  sitting.press("", 5)
  expect sitting.screen().contains("needs 80 by 24")

  sitting.session.resize((120, 40))
  expect sitting.screen().contains("PAUSED") and sitting.screen().contains("0:00.14")
}

test "N and T work in a pause that a small terminal hides" {
  var sitting = Sitting.new()
  sitting.press("\r", 10)
  sitting.session.resize((79, 24))
  sitting.press("", 5)

  (key, dialog, number, clock) =
    each(("n", "PAUSED", 2, "0:00.70"), ("t", "I accept", 1, "0:00.00"))
  sitting.press(key)
  sitting.session.resize((80, 24))
  expect sitting.screen().contains(dialog)
  expect sitting.top_border().contains("Step {number} of 6") and sitting.clock() == clock
}

test "a screen of any size can be drawn" (columns: u8, rows: u8) {
  var sitting = Sitting.new()
  sitting.session.resize((Int(columns), Int(rows)))
  expect sitting.screen().contains("I accept") == (columns >= 80 and rows >= 24)
}

test "the title and the pause both tell of G, T and the numbers" {
  var sitting = sitting_in(each(Mode.title, Mode.paused))
  expect sitting.screen().contains("G hide or show the ghost    T title, from a pause")
  expect sitting.screen().contains("1-6")
}

test "every dialog fits inside the field, even with times of over an hour" {
  set_time_limit(120s)
  var records = records_of(List.filled_by<(Size, Size)>(6, step => (step, 90_000)))
  records.offer_run(Run { doors: List.filled_by(6, step => 90_000 * (step + 1)) })

  var sitting = Sitting { ..Sitting.new(), game: Game.new(records) }
  expect sitting.is_boxed()
    and sitting.row("Best run") == "Best run 630:00.00 Sum of bests 630:00.00"
  sitting.press("\rp")
  expect sitting.is_boxed()

  sitting.press("p")
  pilot.replay(edit sitting.game, pilot.keys_before(4))
  expect sitting.top_border().contains(" Resolving dependencies ─")
    and sitting.top_border().contains("P: help")
  expect sitting.split().starts_with("-419:")

  pilot.replay(edit sitting.game, pilot.step_keys(4) + pilot.step_keys(5))
  expect sitting.is_boxed() and sitting.screen().count("New record") == 7
}

const skip_button = "[ N: Skip this step ]"

// Starts a run, and pauses it at 0:21.70.
fn Sitting.get_stuck(edit self) {
  @press("\r")
  pilot.replay(edit @game, pilot.idle(310))
  @press("p")
}

test "N skips a step from the pause, and the clock carries on from where it was" {
  var sitting = Sitting.with_best_run()
  sitting.get_stuck()
  expect sitting.screen().contains(skip_button) and sitting.is_boxed()

  sitting.press(each("N", "n"), 5)
  expect sitting.top_border().contains("Step 2 of 6") and sitting.screen().contains("PAUSED")
  expect sitting.clock() == "0:21.70" and sitting.split() == "+0:00.70"

  sitting.press(each("p", "\r"))
  expect sitting.screen().contains("mouse.drv 0/4")
  sitting.press("", 10)
  expect sitting.clock() == "0:22.40"
}

test "the cursor's run doesn't carry over a skip, and R goes back to the new step" {
  var sitting = Sitting.with_best_run()
  sitting.press("\r")
  pilot.replay(edit sitting.game, pilot.idle(305))
  sitting.press("\x1b[C", 5)
  expect sitting.place_of('▮') == (8, 19)

  sitting.press("pnp")
  for _ in 0..10 {
    sitting.press("", 1)
    expect sitting.place_of('▮') == (3, 19)
  }

  sitting.press("R")
  expect sitting.top_border().contains("Step 2 of 6") and sitting.clock() == "0:22.40"
  expect sitting.game.scene == Scene.new(steps.all[1])
}

test "a sealed door doesn't stop a skip" {
  var sitting = Sitting.new()
  sitting.press("\rpnnnnp")
  pilot.replay(
    edit sitting.game,
    pilot.keys_for(sitting.game.scene, walkthrough.finishing_every_dependency),
  )
  sitting.press("p")
  expect sitting.screen().contains("the door is sealed") and sitting.screen().contains(skip_button)

  sitting.press("n")
  expect sitting.top_border().contains("Step 6 of 6") and not sitting.screen().contains("sealed")
}

test "skips go as far as step 6" {
  var sitting = Sitting.with_best_run()
  sitting.get_stuck()
  for number in 2..=6 {
    expect sitting.screen().contains(skip_button)
    sitting.press("N")
    expect sitting.top_border().contains("Step {number} of 6") and sitting.clock() == "0:21.70"
  }

  expect sitting.screen().contains("PAUSED") and sitting.split() == "-1:23.30"
  sitting.expect_no_skip()
}

fn Sitting.expect_no_skip(edit self) {
  (game, screen) = (copy @game, @screen())
  @press("Nn")
  expect @game == game and @screen() == screen and not screen.contains("N: Skip")
}

test "N does nothing at the title, during play, in practice or at an ending, and isn't offered" {
  var sitting = Sitting.with_best_run()
  sitting.expect_no_skip()

  sitting.press("1", 5)
  sitting.expect_no_skip()
  sitting.press("p")
  sitting.expect_no_skip()
  sitting.press("rp")
  pilot.replay(edit sitting.game, pilot.quick_welcome())
  expect sitting.screen().contains("STEP 1 IS DONE")
  sitting.expect_no_skip()

  sitting.press("t\r", 5)
  sitting.expect_no_skip()
  pilot.replay(edit sitting.game, pilot.game_keys())
  expect sitting.screen().contains("YOU GOT OUT")
  sitting.expect_no_skip()
}

test "after a skip, the new step's ghost sets off when play resumes" {
  var sitting = Sitting.with_best_run()
  sitting.press("2")
  pilot.replay(edit sitting.game, pilot.step_keys(1))
  sitting.press("t")
  sitting.get_stuck()
  sitting.press("N", 5)
  sitting.press("p", 10)
  expect sitting.place_of('▮') == (3, 19) and sitting.place_of('▯') == (13, 19)
}

test "the step after a skip is timed from its own start, and can set its record" {
  var sitting = Sitting.with_best_run()
  sitting.get_stuck()
  sitting.press("Np")
  pilot.replay(edit sitting.game, pilot.keys_taking(1, 280))
  expect sitting.top_border().contains("Step 3 of 6") and sitting.split() == "-0:00.70"

  sitting.press("pT")
  expect sitting.steps()[..2] == ["0:21.00", "0:19.60"]
  expect sitting.row("Best run") == "Best run 2:06.00 Sum of bests 2:04.60"
}

test "a skip opens no step for practice, but finishing a later one does" {
  var sitting = Sitting.new()
  sitting.press("\rpnnp")
  expect sitting.split() == ""

  pilot.replay(edit sitting.game, pilot.keys_taking(2, 300))
  sitting.press("pnt")
  expect sitting.steps() == ["open", "locked", "0:21.00", "open", "locked", "locked"]
}

test "the ending says which step was skipped, and Enter starts afresh" {
  var sitting = Sitting.with_best_run()
  sitting.get_stuck()
  sitting.press("Np")
  pilot.replay(edit sitting.game, pilot.run_keys(even_run[1..], first: 1))

  for step, layout in steps.all {
    name = "{step + 1} {layout.title}"
    expect sitting.row(name) == "{name} {if step == 0 { "Skipped" } else { "0:21.00" }} +0:00.70"
  }

  expect sitting.row("Time") == "Time 2:06.70" and sitting.row("Best") == "Best 2:06.00"
  expect not sitting.screen().contains("record") and sitting.is_boxed()

  sitting.press("\r")
  expect sitting.top_border().contains("Step 1 of 6") and sitting.clock() == "0:00.00"
  pilot.replay(edit sitting.game, pilot.game_keys())
  expect sitting.row("Time") == "Time 1:13.78 New record"
    and not sitting.screen().contains("Skipped")
}

test "the ending doesn't call a run with a skip the best, though it's quicker or the first" {
  has_best = each(false, true)
  var sitting = if has_best { Sitting.with_best_run() } else { Sitting.new() }
  sitting.press("\rpnnnnnp")
  pilot.replay(edit sitting.game, pilot.keys_taking(5, 280))
  screen = sitting.screen()
  expect screen.count("Skipped") == 5 and sitting.row("Time") == "Time 0:19.60"
  expect sitting.row("6 Almost").ends_with("New record") and screen.count("New record") == 1
  expect not screen.contains("your best") and sitting.is_boxed()
  expect screen.contains("Best 2:06.00") == has_best
  expect screen.contains("A best run needs all six steps.") == not has_best
}

test "a skip isn't marked as a record when another game has just set the same time" {
  var sitting = Sitting.new()
  sitting.press("\r")
  pilot.replay(edit sitting.game, pilot.idle(300))
  sitting.press("pnp")
  pilot.replay(edit sitting.game, pilot.run_keys(even_run[1..], first: 1))

  sitting.game.learn(Sitting.with_best_run().game.records)
  expect sitting.row("1 Welcome") == "1 Welcome Skipped"
  expect sitting.row("Time") == "Time 2:06.00" and sitting.row("Best") == "Best 2:06.00"
}
