// The window shows the rules at work. A Watcher checks all of it after every tick.
import system { FakeDisk }
import ./helpers/pilot
import ./helpers/walkthrough
import ./helpers/watcher { Watcher, watch_bars_alone }
import ./player { Move }

with Fs, Disk, FileInfo, FileControl = FakeDisk.new()

test "the window keeps the rules through each walkthrough" {
  set_time_limit(120s)
  step = each(0..steps.all.size)
  var watcher = Watcher.new(step)
  watcher.play(pilot.step_keys(step))
  expect watcher.game().step == step + 1 or watcher.game().mode is :escaped
  watch_bars_alone(step, pilot.step_keys(step) + pilot.idle(40))
}

test "the window keeps the rules on a large terminal, when several folders open together" {
  set_time_limit(120s)
  var watcher = Watcher.new(3, size: (91, 29))
  keys = pilot.keys_for(watcher.game().scene, walkthrough.accepting_every_offer)
  watcher.play(keys)
  expect watcher.game().step == 4
  watch_bars_alone(3, keys)
}

test "a bar blinks for a folder, though another is already at work on it" {
  set_time_limit(120s)
  var watcher = Watcher.new(3)
  watcher.follow(walkthrough.dropping_from_the_survey)
  expect watcher.game().scene.folders[2].ticks_warned == 7
  expect watcher.game().scene.folders[4].ticks_warned == 16

  watcher.play(pilot.idle(10))
  top_bar = watcher.history.last_items(18).map(past => if past[0].is_lit { "#" } else { "." })
  expect top_bar.join("").contains("...###...###")
}

test "a task that's far below the cursor shows that a stomp would fill it" {
  var watcher = Watcher.new(1)
  watcher.follow("to 16, jump, to 22")
  expect watcher.game().scene.player.y == 15
  before = watcher.look().text(22, 20, 17)

  watcher.play([some(Move.stomp), none, none, none])
  expect watcher.look().text(22, 20, 17) == "█".repeat(17)
  expect before == "▒".repeat(17)
}

test "a task that a stomp would drop through isn't marked for one" {
  var watcher = Watcher.new(4)
  watcher.follow("to 20, to 12, stop, wait 4, jump, wait 4")
  expect watcher.game().scene.player.y == 15 and watcher.look().text(5, 18, 12) == "left-pad 0/1"
  mark = watcher.look().glyph(3, 18)

  watcher.play([some(Move.stomp), none, none, none])
  expect watcher.game().scene.player.y == 19 and watcher.look().text(3, 18, 14) == "▼ left-pad 0/4"
  expect mark != '▼'
}

type Ticks = Int where 0 <= it <= 12
type Slip = press(Move, Ticks) | roll_back | skip
type Slips = List<Slip> where it.size <= 12

test "the window keeps the rules when a player strays" (choice: u8, progress: u8, slips: Slips) {
  set_time_limit(120s)
  step = Int(choice) % steps.all.size
  var watcher = Watcher.new(step)
  var keys = pilot.step_keys(step)
  keys.truncate(progress)
  watcher.play(keys)
  for slip in slips {
    match slip {
      :press(move, ticks) => {
        burst = [some(move)] + pilot.idle(ticks)
        watcher.play(burst)
        keys.extend(burst)
      }
      :roll_back => watcher.roll_back()
      :skip => watcher.skip()
    }
  }

  watch_bars_alone(step, keys)
}
