import ./pilot

test format_time {
  0      => "0:00.00"
  1      => "0:00.07"
  857    => "0:59.99"
  858    => "1:00.06"
  90_000 => "105:00.00"
}

fn Game.escape(edit self, after_ticks: Int) {
  @play()
  for key in List.filled<Move?>(after_ticks, none) + pilot.game_keys() {
    if key is some(move) { @press(move) }
    @tick()
  }
}

test "the clock stops at the exit, and the quickest run is kept" {
  var game = Game.new()
  game.escape(after_ticks: 10)
  game.tick()
  expect game.mode is :escaped and game.ticks == 1064 and game.best_ticks == 1064

  game.escape(after_ticks: 0)
  expect game.ticks == 1054 and game.best_ticks == 1054

  game.escape(after_ticks: 5)
  expect game.ticks == 1059 and game.best_ticks == 1054
}
