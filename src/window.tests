// The window shows the rules at work. A Watcher checks all of it after every tick.
import system { FakeDisk }
import extra/tui { Color }
import ./pilot
import ./player { Move, Player }
import ./search { Search }
import ./sight { Sight }
import ./walkthrough
import ./watcher { Watcher, lost_notice, sealed_notice, watch_bars_alone }

with Fs, Disk, FileInfo, FileControl = FakeDisk.new()

test "the window keeps the rules through each walkthrough" {
  set_time_limit(120s)
  step = each(0..steps.all.size)
  var watcher = Watcher.new(step)
  watcher.play(pilot.step_keys(step))
  expect watcher.game().step == step + 1 or watcher.game().mode is :escaped
  watch_bars_alone(step, pilot.step_keys(step) + pilot.idle(40))
}

test "the window keeps the rules on a large terminal, when several folders open together" {
  set_time_limit(120s)
  var watcher = Watcher.new(3, size: (91, 29))
  keys = pilot.keys_for(watcher.game().scene, walkthrough.accepting_every_offer)
  watcher.play(keys)
  expect watcher.game().step == 4
  watch_bars_alone(3, keys)
}

test "a bar blinks for a folder, though another is already at work on it" {
  set_time_limit(120s)
  var watcher = Watcher.new(3)
  watcher.follow(walkthrough.dropping_from_the_survey)
  expect watcher.game().scene.folders[2].ticks_warned == 7
  expect watcher.game().scene.folders[4].ticks_warned == 16

  watcher.play(pilot.idle(10))
  top_bar = watcher.history.last_items(18).map(past => if past[0].is_lit { "#" } else { "." })
  expect top_bar.join("").contains("...###...###")
}

test "a task that's far below the cursor shows that a stomp would fill it" {
  var watcher = Watcher.new(1)
  watcher.follow("to 16, jump, to 22")
  expect watcher.game().scene.player.y == 15
  before = watcher.look().text(22, 20, 17)

  watcher.play([some(Move.stomp), none, none, none])
  expect watcher.look().text(22, 20, 17) == "█".repeat(17)
  expect before == "▒".repeat(17)
}

test "a task that a stomp would drop through isn't marked for one" {
  var watcher = Watcher.new(4)
  watcher.follow("to 20, to 12, stop, wait 4, jump, wait 4")
  expect watcher.game().scene.player.y == 15 and watcher.look().text(5, 18, 12) == "left-pad 0/1"
  mark = watcher.look().glyph(3, 18)

  watcher.play([some(Move.stomp), none, none, none])
  expect watcher.game().scene.player.y == 19 and watcher.look().text(3, 18, 14) == "▼ left-pad 0/4"
  expect mark != '▼'
}

test "the door's sign and the notice follow the bars, and a sealed step can be won after R" {
  set_time_limit(120s)
  var watcher = Watcher.new(4)
  expect watcher.look().text(62, 7, 6) == "║SHUT║"

  watcher.follow("to 20, stop, wait 45")
  expect watcher.look().text(62, 7, 6) == "║NEXT║"

  watcher.roll_back()
  watcher.follow(walkthrough.finishing_every_dependency)
  expect watcher.look().text(62, 7, 6) == "║SHUT║"
  expect watcher.look().line(field_rows).contains("the door is sealed")

  watcher.roll_back()
  watcher.play(pilot.step_keys(4))
  expect watcher.game().step == 5
}

// Whether step 5's top bar has this count, and the bottom border has this message.
fn Watcher.sees(edit self, count: Str, message: Str) -> Bool {
  sight = @look()
  sight.line(6).contains("Installing {count} ") and sight.line(field_rows).contains(" {message} ")
}

test "step 5 says to roll back once docs and samples are finished, until the door is sealed" {
  set_time_limit(120s)
  var watcher = Watcher.new(4)
  hint = steps.all[4].hint

  // A stomp finishes its task a tick before the cursor stands on it.
  keys = pilot.keys_for(watcher.game().scene, walkthrough.finishing_docs_and_samples)
  watcher.play(keys[..keys.size - 2])
  expect watcher.sees("8/27", hint)

  watcher.play([none])
  expect watcher.sees("13/27", lost_notice) and watcher.look().text(62, 7, 6) == "║NEXT║"

  watcher.follow("to 12, stop, land, to 8, stop, jump, wait 4, stomp")
  expect watcher.sees("17/27", lost_notice)

  watcher.follow("to 16, jump, to 37, jump, to 75, stomp")
  expect watcher.sees("23/27", sealed_notice)

  watcher.roll_back()
  expect watcher.sees("3/3", hint)
}

test "step 5 keeps its hint, and can be left, with every pad and one of docs and samples" {
  set_time_limit(120s)
  var watcher = Watcher.new(4)
  watcher.follow("to 20, to 12, stop, wait 45, jump, wait 4, stomp, jump, wait 4, stomp")
  watcher.follow("to 19, jump, to 47, jump, to 61, stomp")
  watcher.follow(
    each("to 60, jump, to 52, stomp", "to 57, stop, land, to 27, stop, jump, wait 4, stomp")
  )
  expect watcher.sees("22/27", steps.all[4].hint)

  watcher.follow("to 40, stop, land, to 8, stop, jump, land, jump, land")
  watcher.follow("to 19, jump, to 57, jump, land")
  expect watcher.game().step == 5
}

fn says_to_roll_back(game: Game) -> Bool {
  var screen = Frame.new((80, 24))
  paint(edit screen, game, shows_ghost: false, saving: :saved)
  Sight.new(screen).line(field_rows).contains("Press R to roll back.")
}

test "however step 5 is played, it says to roll back just when no play can finish it" {
  set_time_limit(120s)
  var game = Game.new()
  game.play()
  game.pause()
  for _ in 0..4 { game.skip() }
  game.play()

  search = Search.new(game)
  is_told = search.examples.map(says_to_roll_back)
  for at, position in search.positions {
    if is_told[position.progress] {
      expect not search.can_win[at]
    } else {
      // A stomp can't be called off, and is judged in the tick that it finishes its task.
      expect search.can_win[at] or position.player.motion is :stomping
    }
  }
}

test "a warning doesn't carry over a skip" {
  set_time_limit(120s)
  var watcher = Watcher.new(2)
  watcher.play(pilot.idle(300))
  for key in pilot.step_keys(2) {
    watcher.play([key])
    if watcher.history.last_items(1)[0].any(bar => bar.is_lit) { break }
  }

  expect watcher.game().step == 2 and watcher.game().scene.folders[0].is_warning()
  watcher.skip()
  watcher.play(pilot.idle(40))
  sight = watcher.look()
  expect watcher.game().layout().folders.count(icon => sight.text(icon.x, icon.y, 3) == "[+]") == 5
  expect watcher.history.size == 41 and watcher.history.all(bars => bars == watcher.history[0])
  expect watcher.history[0].all(bar => not bar.is_lit)
}

type Ticks = Int where 0 <= it <= 12
type Slip = press(Move, Ticks) | roll_back | skip
type Slips = List<Slip> where it.size <= 12

test "the window keeps the rules when a player strays" (choice: u8, progress: u8, slips: Slips) {
  set_time_limit(120s)
  step = Int(choice) % steps.all.size
  var watcher = Watcher.new(step)
  var keys = pilot.step_keys(step)
  keys.truncate(progress)
  watcher.play(keys)
  for slip in slips {
    match slip {
      :press(move, ticks) => {
        burst = [some(move)] + pilot.idle(ticks)
        watcher.play(burst)
        keys.extend(burst)
      }
      :roll_back => watcher.roll_back()
      :skip => watcher.skip()
    }
  }

  watch_bars_alone(step, keys)
}
