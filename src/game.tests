import ./helpers/pilot

fn Game.escape(edit self, after_ticks: Int) {
  @play()
  pilot.replay(edit self, pilot.idle(after_ticks) + pilot.game_keys())
}

fn Game.step_records(self) -> List<Size> { @records.steps.filter_map(record => record?.size) }

test "the clock stops at the exit, and the quickest run is kept" {
  var game = Game.new()
  game.escape(after_ticks: 10)
  game.tick()
  expect game.mode is :escaped and game.ticks == 1064 and game.records.run_ticks() == 1064

  game.escape(after_ticks: 0)
  expect game.ticks == 1054 and game.records.run_ticks() == 1054

  game.escape(after_ticks: 5)
  expect game.ticks == 1059 and game.records.run_ticks() == 1054
}

test "each step's best comes from whichever run had it, and is kept from the moment of its door" {
  var game = Game.new()
  for times in [[300, 300, 300, 300, 300, 300], [310, 280, 300, 300, 300, 320], [290]] {
    game.play()
    pilot.replay(edit game, pilot.run_keys(times))
  }

  expect game.step_records() == [290, 280, 300, 300, 300, 300]
  expect game.records.run == Run { doors: [300, 600, 900, 1200, 1500, 1800] }
}

test "a step's time includes a fall and a roll back, and leaves out a pause" {
  var game = Game.new()
  game.play()
  pilot.replay(edit game, pilot.keys_taking(0, 200) + [some(Move.right)])
  pilot.replay(edit game, pilot.idle(29))
  expect game.trail.any(spot => spot.y == 21) and game.scene.player.x == 3

  game.pause()
  pilot.replay(edit game, pilot.idle(50))
  game.roll_back()
  game.play()
  pilot.replay(edit game, pilot.keys_taking(1, 300))
  expect game.step_records() == [200, 330] and game.doors == [200, 530]
}

fn Game.skip_after(edit self, ticks: Size) {
  pilot.replay(edit self, pilot.idle(ticks))
  @pause()
  @skip()
  @play()
}

test "a skipped step sets no record, and its run isn't the best, however quick it was" {
  skipped = each(0..5)
  var game = Game.new()
  if each(false, true) { game.escape(after_ticks: 2000) }
  before = copy game.records

  game.play()
  for step in 0..6 {
    if step == skipped {
      game.skip_after(each(0, 1))
    } else {
      pilot.replay(edit game, pilot.keys_taking(step, 300))
    }
  }

  expect game.mode is :escaped and game.records.run == before.run
  for step in 0..6 {
    had = before.step_ticks(step)
    expect game.records.step_ticks(step)
      == if step == skipped { had } else { min(had else 300, 300) }
  }
}

test "a run after one with a skip can be the best, whether that one was finished or given up" {
  var game = Game.new()
  game.play()
  for _ in 0..5 { game.skip_after(0) }
  if each(false, true) {
    pilot.replay(edit game, pilot.step_keys(5))
  } else {
    game.pause()
    game.go_to_title()
  }

  game.escape(after_ticks: 0)
  expect game.records.run_ticks() == 1054
}
