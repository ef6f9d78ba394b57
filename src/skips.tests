// Skipping a step: when it's offered, what begins next, and what becomes of the times.
import system { FakeDisk }
import ./helpers/pilot { even_run }
import ./helpers/sitting { Sitting }
import ./helpers/walkthrough
import ./helpers/watcher { Watcher }
import ./scene { Scene }
import ./steps

with Fs, Disk, FileInfo, FileControl = FakeDisk.new()

const skip_button = "[ N: Skip this step ]"

// Starts a run, and pauses it at 0:21.70.
fn get_stuck(edit sitting: Sitting) {
  sitting.press("\r")
  pilot.replay(edit sitting.game, pilot.idle(310))
  sitting.press("p")
}

fn expect_no_skip(edit sitting: Sitting) {
  (game, screen) = (copy sitting.game, sitting.screen())
  sitting.press("Nn")
  expect sitting.game == game and sitting.screen() == screen and not screen.contains("N: Skip")
}

test "N skips a step from the pause, and the clock carries on from where it was" {
  var sitting = Sitting.with_best_run()
  get_stuck(edit sitting)
  expect sitting.screen().contains(skip_button) and sitting.is_boxed()

  sitting.press(each("N", "n"), 5)
  expect sitting.top_border().contains("Step 2 of 6") and sitting.screen().contains("PAUSED")
  expect sitting.clock() == "0:21.70" and sitting.split() == "+0:00.70"

  sitting.press(each("p", "\r"))
  expect sitting.screen().contains("mouse.drv 0/4")
  sitting.press("", 10)
  expect sitting.clock() == "0:22.40"
}

test "the cursor's run doesn't carry over a skip, and R goes back to the new step" {
  var sitting = Sitting.with_best_run()
  sitting.press("\r")
  pilot.replay(edit sitting.game, pilot.idle(305))
  sitting.press("\x1b[C", 5)
  expect sitting.place_of('▮') == (8, 19)

  sitting.press("pnp")
  for _ in 0..10 {
    sitting.press("", 1)
    expect sitting.place_of('▮') == (3, 19)
  }

  sitting.press("R")
  expect sitting.top_border().contains("Step 2 of 6") and sitting.clock() == "0:22.40"
  expect sitting.game.scene == Scene.new(steps.all[1])
}

test "a warning doesn't carry over a skip" {
  set_time_limit(120s)
  var watcher = Watcher.new(2)
  watcher.play(pilot.idle(300))
  for key in pilot.step_keys(2) {
    watcher.play([key])
    if watcher.history.last_items(1)[0].any(bar => bar.is_lit) { break }
  }

  expect watcher.game().step == 2 and watcher.game().scene.folders[0].is_warning()
  watcher.skip()
  watcher.play(pilot.idle(40))
  sight = watcher.look()
  expect watcher.game().layout().folders.count(icon => sight.text(icon.x, icon.y, 3) == "[+]") == 5
  expect watcher.history.size == 41 and watcher.history.all(bars => bars == watcher.history[0])
  expect watcher.history[0].all(bar => not bar.is_lit)
}

test "a sealed door doesn't stop a skip" {
  var sitting = Sitting.new()
  sitting.press("\rpnnnnp")
  pilot.replay(
    edit sitting.game,
    pilot.keys_for(sitting.game.scene, walkthrough.finishing_every_dependency),
  )
  sitting.press("p")
  expect sitting.screen().contains("the door is sealed") and sitting.screen().contains(skip_button)

  sitting.press("n")
  expect sitting.top_border().contains("Step 6 of 6") and not sitting.screen().contains("sealed")
}

test "skips go as far as step 6" {
  var sitting = Sitting.with_best_run()
  get_stuck(edit sitting)
  for number in 2..=6 {
    expect sitting.screen().contains(skip_button)
    sitting.press("N")
    expect sitting.top_border().contains("Step {number} of 6") and sitting.clock() == "0:21.70"
  }

  expect sitting.screen().contains("PAUSED") and sitting.split() == "-1:23.30"
  expect_no_skip(edit sitting)
}

test "N does nothing at the title, during play, in practice or at an ending, and isn't offered" {
  var sitting = Sitting.with_best_run()
  expect_no_skip(edit sitting)

  sitting.press("1", 5)
  expect_no_skip(edit sitting)
  sitting.press("p")
  expect_no_skip(edit sitting)
  sitting.press("rp")
  pilot.replay(edit sitting.game, pilot.quick_welcome())
  expect sitting.screen().contains("STEP 1 IS DONE")
  expect_no_skip(edit sitting)

  sitting.press("t\r", 5)
  expect_no_skip(edit sitting)
  pilot.replay(edit sitting.game, pilot.game_keys())
  expect sitting.screen().contains("YOU GOT OUT")
  expect_no_skip(edit sitting)
}

test "after a skip, the new step's ghost sets off when play resumes" {
  var sitting = Sitting.with_best_run()
  sitting.press("2")
  pilot.replay(edit sitting.game, pilot.step_keys(1))
  sitting.press("t")
  get_stuck(edit sitting)
  sitting.press("N", 5)
  sitting.press("p", 10)
  expect sitting.place_of('▮') == (3, 19) and sitting.place_of('▯') == (13, 19)
}

test "the step after a skip is timed from its own start, and can set its record" {
  var sitting = Sitting.with_best_run()
  get_stuck(edit sitting)
  sitting.press("Np")
  pilot.replay(edit sitting.game, pilot.keys_taking(1, 280))
  expect sitting.top_border().contains("Step 3 of 6") and sitting.split() == "-0:00.70"

  sitting.press("pT")
  expect sitting.steps()[..2] == ["0:21.00", "0:19.60"]
  expect sitting.row("Best run") == "Best run 2:06.00 Sum of bests 2:04.60"
}

test "a skip opens no step for practice, but finishing a later one does" {
  var sitting = Sitting.new()
  sitting.press("\rpnnp")
  expect sitting.split() == ""

  pilot.replay(edit sitting.game, pilot.keys_taking(2, 300))
  sitting.press("pnt")
  expect sitting.steps() == ["open", "locked", "0:21.00", "open", "locked", "locked"]
}

test "the ending says which step was skipped, and Enter starts afresh" {
  var sitting = Sitting.with_best_run()
  get_stuck(edit sitting)
  sitting.press("Np")
  pilot.replay(edit sitting.game, pilot.run_keys(even_run[1..], first: 1))

  for step, layout in steps.all {
    name = "{step + 1} {layout.title}"
    expect sitting.row(name) == "{name} {if step == 0 { "Skipped" } else { "0:21.00" }} +0:00.70"
  }

  expect sitting.row("Time") == "Time 2:06.70" and sitting.row("Best") == "Best 2:06.00"
  expect not sitting.screen().contains("record") and sitting.is_boxed()

  sitting.press("\r")
  expect sitting.top_border().contains("Step 1 of 6") and sitting.clock() == "0:00.00"
  pilot.replay(edit sitting.game, pilot.game_keys())
  expect sitting.row("Time") == "Time 1:13.78 New record"
    and not sitting.screen().contains("Skipped")
}

test "the ending doesn't call a run with a skip the best, though it's quicker or the first" {
  has_best = each(false, true)
  var sitting = if has_best { Sitting.with_best_run() } else { Sitting.new() }
  sitting.press("\rpnnnnnp")
  pilot.replay(edit sitting.game, pilot.keys_taking(5, 280))
  screen = sitting.screen()
  expect screen.count("Skipped") == 5 and sitting.row("Time") == "Time 0:19.60"
  expect sitting.row("6 Almost").ends_with("New record") and screen.count("New record") == 1
  expect not screen.contains("your best") and sitting.is_boxed()
  expect screen.contains("Best 2:06.00") == has_best
  expect screen.contains("A best run needs all six steps.") == not has_best
}

test "a skip isn't marked as a record when another game has just set the same time" {
  var sitting = Sitting.new()
  sitting.press("\r")
  pilot.replay(edit sitting.game, pilot.idle(300))
  sitting.press("pnp")
  pilot.replay(edit sitting.game, pilot.run_keys(even_run[1..], first: 1))

  sitting.game.learn(Sitting.with_best_run().game.records)
  expect sitting.row("1 Welcome") == "1 Welcome Skipped"
  expect sitting.row("Time") == "Time 2:06.00" and sitting.row("Best") == "Best 2:06.00"
}
