// Rolling back, and the notices that say when a step can't be finished without it.
import system { FakeDisk }
import extra/tui { Frame }
import ./game { Game }
import ./helpers/pilot
import ./helpers/search { Search }
import ./helpers/sight { Sight }
import ./helpers/sitting { Sitting }
import ./helpers/walkthrough
import ./helpers/watcher { Watcher, lost_notice, sealed_notice }
import ./player { field_rows }
import ./scene { Scene }
import ./steps
import ./window

with Fs, Disk, FileInfo, FileControl = FakeDisk.new()

test "R undoes the work, and the clock keeps its time" {
  var sitting = Sitting.new()
  sitting.press("\rdw", 8)
  sitting.press("s", 2)
  expect sitting.screen().contains("readme.txt 6/6")

  sitting.press("r")
  expect sitting.screen().contains("readme.txt 3/6") and sitting.screen().contains("0:00.70")
}

test "R works in the pause that offers it, and the game stays paused" {
  var sitting = Sitting.new()
  sitting.press("\rdw", 8)
  sitting.press("s", 2)
  sitting.press("p")
  expect sitting.screen().contains("R roll back this step")

  sitting.press("r", 5)
  expect sitting.screen().contains("PAUSED") and sitting.screen().contains("0:00.70")
  sitting.press("p")
  expect sitting.screen().contains("readme.txt 3/6")
}

test "a sealed door is announced, until the step is rolled back" {
  var sitting = Sitting.new()
  sitting.game.play()
  pilot.replay(edit sitting.game, pilot.keys_before(4))
  pilot.replay(
    edit sitting.game,
    pilot.keys_for(sitting.game.scene, walkthrough.finishing_every_dependency),
  )
  expect sitting.screen().contains("the door is sealed")
  sitting.press("r")
  expect not sitting.screen().contains("the door is sealed")
  expect sitting.screen().contains("Step 5 of 6") and sitting.game.scene == Scene.new(steps.all[4])
}

test "the door's sign and the notice follow the bars, and a sealed step can be won after R" {
  set_time_limit(120s)
  var watcher = Watcher.new(4)
  expect watcher.look().text(62, 7, 6) == "║SHUT║"

  watcher.follow("to 20, stop, wait 45")
  expect watcher.look().text(62, 7, 6) == "║NEXT║"

  watcher.roll_back()
  watcher.follow(walkthrough.finishing_every_dependency)
  expect watcher.look().text(62, 7, 6) == "║SHUT║"
  expect watcher.look().line(field_rows).contains("the door is sealed")

  watcher.roll_back()
  watcher.play(pilot.step_keys(4))
  expect watcher.game().step == 5
}

test "a dead end is announced in a run or practice, paused or not, until it's left behind" {
  var sitting = Sitting.with_best_run()
  sitting.press(each("\rpnnnnp", "5"))
  pilot.replay(
    edit sitting.game,
    pilot.keys_for(sitting.game.scene, walkthrough.finishing_docs_and_samples),
  )
  for key in ["", "p"] {
    sitting.press(key, 5)
    expect sitting.screen().contains("Too much is finished to get out. Press R to roll back.")
  }

  sitting.press(if sitting.game.is_practice { each("r", "t") } else { each("r", "t", "n") })
  expect not sitting.screen().contains("Too much")
}

// Whether step 5's top bar has this count, and the bottom border has this message.
fn sees(edit watcher: Watcher, count: Str, message: Str) -> Bool {
  sight = watcher.look()
  sight.line(6).contains("Installing {count} ") and sight.line(field_rows).contains(" {message} ")
}

test "step 5 says to roll back once docs and samples are finished, until the door is sealed" {
  set_time_limit(120s)
  var watcher = Watcher.new(4)
  hint = steps.all[4].hint

  // A stomp finishes its task a tick before the cursor stands on it.
  keys = pilot.keys_for(watcher.game().scene, walkthrough.finishing_docs_and_samples)
  watcher.play(keys[..keys.size - 2])
  expect sees(edit watcher, "8/27", hint)

  watcher.play([none])
  expect sees(edit watcher, "13/27", lost_notice) and watcher.look().text(62, 7, 6) == "║NEXT║"

  watcher.follow("to 12, stop, land, to 8, stop, jump, wait 4, stomp")
  expect sees(edit watcher, "17/27", lost_notice)

  watcher.follow("to 16, jump, to 37, jump, to 75, stomp")
  expect sees(edit watcher, "23/27", sealed_notice)

  watcher.roll_back()
  expect sees(edit watcher, "3/3", hint)
}

test "step 5 keeps its hint, and can be left, with every pad and one of docs and samples" {
  set_time_limit(120s)
  var watcher = Watcher.new(4)
  watcher.follow("to 20, to 12, stop, wait 45, jump, wait 4, stomp, jump, wait 4, stomp")
  watcher.follow("to 19, jump, to 47, jump, to 61, stomp")
  watcher.follow(
    each("to 60, jump, to 52, stomp", "to 57, stop, land, to 27, stop, jump, wait 4, stomp")
  )
  expect sees(edit watcher, "22/27", steps.all[4].hint)

  watcher.follow("to 40, stop, land, to 8, stop, jump, land, jump, land")
  watcher.follow("to 19, jump, to 57, jump, land")
  expect watcher.game().step == 5
}

fn says_to_roll_back(game: Game) -> Bool {
  var screen = Frame.new((80, 24))
  window.paint(edit screen, game, shows_ghost: false, saving: :saved)
  Sight.new(screen).line(field_rows).contains("Press R to roll back.")
}

test "however step 5 is played, it says to roll back just when no play can finish it" {
  set_time_limit(120s)
  var game = Game.new()
  game.play()
  game.pause()
  for _ in 0..4 { game.skip() }
  game.play()

  search = Search.new(game)
  is_told = search.examples.map(says_to_roll_back)
  for at, position in search.positions {
    if is_told[position.progress] {
      expect not search.can_win[at]
    } else {
      // A stomp can't be called off, and is judged in the tick that it finishes its task.
      expect search.can_win[at] or position.player.motion is :stomping
    }
  }
}
