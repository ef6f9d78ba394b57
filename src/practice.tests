// Practice, and the records that the title lists.
import system { FakeDisk }
import ./game { Game }
import ./helpers/made_up { records_of }
import ./helpers/pilot
import ./helpers/sitting { Sitting }

with Fs, Disk, FileInfo, FileControl = FakeDisk.new()

test "with no records, the title has no times and only step 1 is open" {
  var sitting = Sitting.new()
  title = sitting.screen()
  expect sitting.steps() == ["open", "locked", "locked", "locked", "locked", "locked"]
  expect not title.contains("Best run") and not title.contains("Sum")

  sitting.press(each("2", "3", "6", "0", "7", "t"), 3)
  expect sitting.screen() == title
}

test "a step with a time of its own can be practiced, though the one before it has none" {
  var sitting = Sitting { ..Sitting.new(), game: Game.new(records_of([(2, 300)])) }
  expect sitting.steps() == ["open", "locked", "0:21.00", "open", "locked", "locked"]

  number = each(1..=6)
  sitting.press("{number}")
  border = sitting.top_border()
  expect (border.contains("Step {number} of 6") and border.contains("Practice"))
    == [1, 3, 4].has(number)
}

test "an attempt ends at its door, opens the next step, and is tried again by Enter" {
  var sitting = Sitting.new()
  sitting.press("1")
  expect sitting.top_border().contains(" Practice ") and sitting.top_border().contains("0:00.00")

  sitting.play(pilot.quick_welcome())
  sitting.press("r2", 5)
  expect sitting.row("Time") == "Time 0:05.53 New record" and sitting.row("Best") == "Best 0:05.53"

  sitting.press("\r", 20)
  sitting.play(pilot.quick_welcome())
  expect sitting.row("Time") == "Time 0:06.93" and sitting.row("Best") == "Best 0:05.53"

  sitting.press("T")
  expect sitting.steps() == ["0:05.53", "open", "locked", "locked", "locked", "locked"]
  sitting.press("32")
  expect sitting.top_border().contains("Step 2 of 6") and sitting.top_border().contains("Practice")
}

test "a roll back costs its time in a run, and none in practice" {
  var sitting = Sitting.new()
  sitting.press("\r", 20)
  sitting.press("prp")
  sitting.play(pilot.quick_welcome())
  sitting.press("t1")
  expect sitting.top_border().contains("Step 2 of 6") and not sitting.screen().contains("Practice")

  sitting.press("pt")
  expect sitting.steps()[0] == "0:06.93" and not sitting.screen().contains("Best run")

  sitting.press("1", 20)
  sitting.press("prp")
  sitting.play(pilot.quick_welcome())
  sitting.press("t")
  expect sitting.steps()[0] == "0:05.53"
}

test "practicing every step gives a sum, but never a best run" {
  var sitting = Sitting.new()
  for step in 0..6 {
    expect not sitting.screen().contains("Sum")
    sitting.press("{step + 1}")
    pilot.replay(edit sitting.game, pilot.keys_taking(step, 300 + step))
    sitting.press("t")
  }

  expect sitting.steps() == ["0:21.00", "0:21.07", "0:21.14", "0:21.21", "0:21.28", "0:21.35"]
  expect sitting.row("Sum") == "Sum of bests 2:07.05" and not sitting.screen().contains("Best run")
}

test "a better last step in practice leaves the best run alone, and has no split" {
  var sitting = Sitting.with_best_run()
  sitting.press("6")
  pilot.replay(edit sitting.game, pilot.keys_taking(5, 280))
  expect sitting.split() == ""

  sitting.press("t")
  expect sitting.row("Best run") == "Best run 2:06.00 Sum of bests 2:04.60"
}
