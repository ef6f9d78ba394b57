// When the view saves, and what the window says of it. keeper.tests tries the whole program.
import io
import system { FakeDisk }
import ./helpers/pilot
import ./helpers/sitting { Sitting }

with Fs, Disk, FileInfo, FileControl = FakeDisk.new()

test "a record is in the file as soon as its door is reached, though the run goes on" {
  run_as_written()
  var first = Sitting.new()
  first.press("\r")
  first.finish(pilot.quick_welcome())

  var second = Sitting.new()
  expect second.steps() == ["0:05.53", "open", "locked", "locked", "locked", "locked"]
  second.press("1", 10)
  expect second.place_of('▯') == (13, 19)
}

test "a time that another game has bettered isn't called a record" {
  run_as_written()
  var first = Sitting.new(), second = Sitting.new()
  first.press("1")
  first.finish(pilot.quick_welcome())
  second.press("1", 20)
  second.finish(pilot.quick_welcome())
  expect second.row("Time") == "Time 0:06.93" and second.row("Best") == "Best 0:05.53"
}

test "the window says that a save failed, wherever the player goes, until one works" {
  run_as_written()
  var sitting = Sitting.new()
  Fs.free_bytes = 0
  sitting.press("\r")
  for step in 0..6 {
    sitting.finish(pilot.step_keys(step))
    expect sitting.screen().contains("wasn't saved")
  }

  for key in ["\r", "p", "t", "1"] {
    sitting.press(key)
    expect sitting.screen().count("wasn't saved") == 1
  }

  Fs.free_bytes = 1_000_000
  sitting.finish(pilot.quick_welcome())
  expect not sitting.screen().contains("saved")
  expect Sitting.new().game.records == sitting.game.records
}

test "a file that goes bad during a game is left alone, and so is one that was bad at its start" {
  run_as_written()
  var early = Sitting.new()
  Fs.write_file("data/records", "shopping list")
  var late = Sitting.new()
  early.press("1")
  early.finish(pilot.quick_welcome())
  expect early.screen().contains("wasn't saved")
    and Fs.files["data/records"] == "shopping list".bytes

  io.remove("data/records")
  late.press("1")
  late.finish(pilot.quick_welcome())
  late.press("t")
  expect late.screen().contains("records can't be read") and Fs.files.is_empty()
}
