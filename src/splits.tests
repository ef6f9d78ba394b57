// The splits in the top border, and the times at a run's ending.
import system { FakeDisk }
import ./helpers/pilot { even_run }
import ./helpers/sitting { Sitting }

with Fs, Disk, FileInfo, FileControl = FakeDisk.new()

// Plays a run in which the steps take these times, and returns the split that each step showed,
// which has to be the same at its start and just before its door.
fn splits_in_run(edit sitting: Sitting, times: [Int]) -> List<Text> {
  keys = pilot.run_keys(times)
  var splits = List<Text>(), start = 0
  sitting.press("\r")
  for ticks in times {
    (split, door) = (sitting.split(), start + ticks)
    pilot.replay(edit sitting.game, keys[start..door - 1])
    expect sitting.split() == split

    pilot.replay(edit sitting.game, keys[door - 1..door])
    splits.push(split)
    start = door
  }

  splits
}

test "a first run has no splits, and all of its times are records" {
  var sitting = Sitting.new()
  expect splits_in_run(edit sitting, even_run) == ["", "", "", "", "", ""] and sitting.split() == ""
  expect sitting.row("1 Welcome") == "1 Welcome 0:21.00 New record"
  expect sitting.row("Time") == "Time 2:06.00 New record"
  expect sitting.screen().count("0:21.00  New record") == 6
}

test "the border and the ending compare each door with the best run's" {
  var sitting = Sitting.new()
  _ = splits_in_run(edit sitting, even_run)
  expect splits_in_run(edit sitting, [310, 280, 300, 300, 300, 320])
    == ["", "+0:00.70", "-0:00.70", "-0:00.70", "-0:00.70", "-0:00.70"]
  expect sitting.row("1 Welcome") == "1 Welcome 0:21.70 +0:00.70"
  expect sitting.row("2 Detecting") == "2 Detecting hardware 0:19.60 -0:00.70 New record"
  expect sitting.row("5 Resolving") == "5 Resolving dependencies 0:21.00 -0:00.70"
  expect sitting.row("6 Almost") == "6 Almost finished 0:22.40 +0:00.70"
  expect sitting.row("Time") == "Time 2:06.70" and sitting.row("Best") == "Best 2:06.00"
  expect sitting.screen().count("New record") == 1
}

test "a tie isn't a record, and a new best run is compared with the one that it beat" {
  var sitting = Sitting.new()
  _ = splits_in_run(edit sitting, even_run)
  expect splits_in_run(edit sitting, even_run)[1..].all(split => split == "+0:00.00")
  expect not sitting.screen().contains("New record")

  _ = splits_in_run(edit sitting, [300, 300, 300, 300, 300, 299])
  expect sitting.row("6 Almost") == "6 Almost finished 0:20.93 -0:00.07 New record"
  expect sitting.row("Time") == "Time 2:05.93 New record" and sitting.split() == "-0:00.07"

  _ = splits_in_run(edit sitting, even_run)
  expect sitting.split() == "+0:00.07"
}

test "the ending shows the time, and the best time if that was quicker" {
  var sitting = Sitting.new()
  for (idle_ticks, verdict) in [(0, "your best so far"), (10, "Best 1:13.78")] {
    sitting.press("\r", idle_ticks)
    pilot.replay(edit sitting.game, pilot.game_keys())
    expect sitting.screen().contains(verdict)
  }

  expect sitting.screen().contains("Time 1:14.48")
  expect not sitting.screen().contains("P: help")
}
