// Where the ghost is drawn, and the key that hides it.
import system { FakeDisk }
import extra/tui { Frame, Style }
import ./draw
import ./helpers/pilot
import ./helpers/sitting { Sitting }
import ./scene { Scene }

with Fs, Disk, FileInfo, FileControl = FakeDisk.new()

// At the title, with a record for step 1.
fn sitting_with_ghost() -> Sitting {
  var sitting = Sitting.new()
  sitting.press("1")
  pilot.replay(edit sitting.game, pilot.quick_welcome())
  sitting.press("t")
  sitting
}

test "the ghost retraces the best time, touches nothing, and starts again with each attempt" {
  var sitting = sitting_with_ghost()
  sitting.press("1", 10)
  expect sitting.place_of('▮') == (3, 19) and sitting.place_of('▯') == (13, 19)
  expect sitting.frame().runs()[20].any(run => run.text == "▯" and run.style.dim)

  sitting.press("p", 5)
  sitting.press("p")
  expect sitting.place_of('▯') == (13, 19)

  sitting.press("", 69)
  expect sitting.place_of('▯') is none and sitting.screen().contains("readme.txt 3/6")
  sitting.press("", 1)
  expect sitting.top_border().contains("0:05.60") and sitting.game.mode is :playing

  sitting.press("r")
  expect sitting.top_border().contains("0:00.00")
  sitting.press("", 10)
  expect sitting.place_of('▯') == (13, 19)
}

test "a roll back in a run doesn't restart the ghost, and the next step does" {
  var sitting = sitting_with_ghost()
  sitting.press("2")
  pilot.replay(edit sitting.game, pilot.step_keys(1))
  sitting.press("t\r", 10)
  sitting.press("r")
  expect sitting.top_border().contains("0:00.70")
  sitting.press("", 1)
  expect sitting.place_of('▯') == (14, 19)

  pilot.replay(edit sitting.game, pilot.quick_welcome())
  sitting.press("", 5)
  expect sitting.top_border().contains("Step 2") and sitting.place_of('▯') == (8, 19)
}

test "there's no ghost without a record, and G hides one until it's pressed again" {
  var first = Sitting.new(), sitting = sitting_with_ghost()
  first.press("\r", 10)
  expect first.place_of('▯') is none

  sitting.press("1", 10)
  sitting.press(each("g", "G"))
  expect sitting.place_of('▯') is none
  sitting.press("pt\r", 10)
  expect sitting.place_of('▯') is none
  sitting.press("g")
  expect sitting.place_of('▯') == (13, 19)
}

test "G works at the title and in a pause" {
  var sitting = sitting_with_ghost()
  sitting.press("g1", 10)
  expect sitting.place_of('▯') is none

  sitting.press("pgp", 1)
  expect sitting.place_of('▮') == (3, 19) and sitting.place_of('▯') == (14, 19)
}

// The player races the walkthrough with the same keys, seven ticks late.
test "the ghost is where the cursor was at that tick, if that's blank, and changes no other cell" {
  set_time_limit(120s)
  step = each(0..6)
  keys = pilot.step_keys(step)
  var haunted = Sitting.new(), places = List<(Int, Int)>()
  haunted.press("\r")
  pilot.replay(edit haunted.game, pilot.run_keys(List.filled(step, 400)))

  // This one plays the same step with no record for it.
  var alone = Sitting { ..Sitting.new("other"), game: haunted.game }
  alone.press("pt{step + 1}")
  haunted.press("pt{step + 1}")
  for key in keys {
    pilot.replay(edit haunted.game, [key])
    places.push((haunted.game.scene.player.x, haunted.game.scene.player.y))
  }

  haunted.press("\r")
  var sightings = 0
  for tick, key in pilot.keys_taking(step, keys.size + 7)[..keys.size + 6] {
    haunted.play([key])
    alone.play([key])
    var expected = alone.screen().lines().map(line => line.char_list())
    if tick + 1 < keys.size {
      edit cell = expected[places[tick].1 + 1][places[tick].0 + 1]
      if cell == ' ' and not is_in_caption(alone.game.scene, places[tick]) {
        cell = '▯'
        sightings += 1
      }
    }

    expect haunted.screen().lines().map(line => line.char_list()) == expected
  }

  expect sightings > keys.size / 2
}

// Whether this cell is a space between the words of a bar's caption or a folder's name.
fn is_in_caption(scene: Scene, at: (Int, Int)) -> Bool {
  var frame = Frame.new((78, 22))
  for row in 0..22 { frame.put(0, row, "?".repeat(78), Style {}) }
  draw.field(edit frame, scene, ticks: 0, door_sign: "NEXT")
  frame.text().lines()[at.1].char_list()[at.0] == ' '
}
