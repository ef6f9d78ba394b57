import codec
import sim
import system { FakeDisk }
import tasks
import ./helpers/made_up { records_of }
import ./records { Run }

with Fs, Disk, FileInfo, FileControl = FakeDisk.new()

test "a missing file has no records, and the first save makes it and its folders" {
  expect load("a/b/records") == Records.new() and Fs.files.is_empty() and not Fs.is_folder("a")

  var records = records_of([(0, 79), (5, 300)])
  records.offer_run(Run { doors: [100, 200, 300, 400, 500, 800] })
  expect save("a/b", "a/b/records", records) == records and load("a/b/records") == records
}

test "a save keeps the file's better times, and its ghost in a tie" {
  _ = save(".", "records", records_of([(0, 79), (1, 50), (2, 50)], x: 1))
  saved = save(".", "records", records_of([(0, 99), (1, 50), (2, 49), (3, 300)], x: 2))
  expect load("records") == saved
  expect saved.steps.filter_map(step => step.map(trail => (trail.size, trail[0].x)))
    == [(79, 1), (50, 1), (49, 2), (300, 2)]
}

// Players have files in this format, so these bytes must never be brought up to date.
test "a file that an earlier version saved still loads, with its ghosts" {
  var records = records_of([(0, 3), (5, 2)], x: 7)
  records.offer_run(Run { doors: [100, 200, 300, 400, 500, 800] })
  hex = "3ce764cd820764019d81616de9066400c8002c019001f4012003"
    + "66a3028badf8b2071307130713e0e0e0e0a2028badf8b207130713"
  rest = codec.from_hex(hex) else panic("that isn't hex")
  Fs.files["records"] = concat(["Almost Finished Installing: records\n", rest])
  expect load("records") == records
}

fn expect_refused(contents: [u8]) {
  Fs.files["records"] = contents
  expect load("records") fails NotRecords { .. }
  expect save(".", "records", records_of([(0, 1)])) fails NotRecords { .. }
  expect Fs.files["records"] == contents
}

test "a file that's cut short, added to or changed in any bit is refused, and left as it is" {
  run_as_written()
  good = encode(records_of([(0, 3), (1, 2)]))
  expect_refused("shopping list")
  expect_refused(good + [0])
  for at in 0..good.size {
    expect_refused(good[..at])
    for bit in 0..8 {
      var damaged = copy good
      damaged[at] ^= 1 << bit
      expect decode(damaged) is none
    }
  }
}

test "a power cut in a save leaves the old records or the new" {
  (before, after) = (records_of([(0, 99)]), records_of([(0, 79), (1, 300)]))
  _ = save(".", "records", before)
  Disk.power_loss_after = each(0..16)
  is_saved = {
    _ = save(".", "records", after)
    true
  } catch _ {
    false
  }

  Disk.restart(each(0..10))
  expect load("records") == after or (not is_saved and load("records") == before)
}

test "of games that save at once, on a disk that fails, none loses a time that was saved" {
  games = [records_of([(0, 7), (1, 9)]), records_of([(0, 9), (1, 7)]), records_of([(0, 8), (2, 8)])]
  was_saved = simulate(() => tasks.map(games, records => {
    _ = save("data", "data/records", records) catch _ { return false }
    true
  }))

  kept = load("data/records")
  for step in 0..6 {
    expect games.any(game => game.steps[step] == kept.steps[step]) or kept.steps[step] is none
    for at, game in games {
      if was_saved[at] and game.step_ticks(step) is some(ticks) {
        expect kept.step_ticks(step) is some(best) and best <= ticks
      }
    }
  }
}
