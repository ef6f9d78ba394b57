const ground = Floor { x: 0, y: 20, length: 30 }

fn Player.wait(edit self, ticks: Int, floors: [Floor]) {
  for _ in 0..ticks { @tick(floors) }
}

test "an arrow starts a run, and the other arrow stops it" {
  var player = Player.new(5, 19)
  player.press(:right)
  player.wait(4, [ground])
  player.press(:right)  // A key that's held repeats.
  player.wait(2, [ground])
  player.press(:left)
  player.wait(5, [ground])
  expect (player.x, player.y) == (11, 19)
}

test "a wall stops a run" {
  var player = Player.new(2, 19)
  player.press(:left)
  player.wait(9, [ground])
  expect player.x == 0 and player.heading is :still
}

// Returns the row that the cursor ends on, after a jump from below a floor at this height.
fn row_after_jump(height: Int) -> Int {
  var player = Player.new(5, 19)
  player.press(:jump)
  player.wait(20, [ground, Floor { ..ground, y: 20 - height }])
  player.y
}

test row_after_jump {
  3 => 16
  4 => 15
  5 => 19
}

test "the ceiling stops a jump" {
  var player = Player.new(5, 1)
  player.press(:jump)
  player.wait(5, [Floor { ..ground, y: 2 }])
  expect player.y == 0
}

// Runs off the ground's last cell, and presses jump this many ticks later.
fn can_jump_after_ledge(ticks: Int) -> Bool {
  var player = Player.new(29, 19)
  player.press(:right)
  player.wait(ticks, [ground])
  player.press(:jump)
  player.wait(3, [ground])
  player.y < 19
}

test can_jump_after_ledge {
  0 => true
  2 => true
  3 => false
}

// Jumps, and presses jump again this many ticks later. The first jump takes 12.
fn jumps_again(ticks: Int) -> Bool {
  var player = Player.new(5, 19)
  player.press(:jump)
  player.wait(ticks, [ground])
  player.press(:jump)
  player.wait(14 - ticks, [ground])
  player.y < 19
}

test jumps_again {
  4  => false
  9  => false
  10 => true
  12 => true
}

test "a stomp drops straight down, and ends the run" {
  var player = Player.new(5, 19)
  player.press(:right)
  player.press(:jump)
  player.wait(3, [ground])
  player.press(:stomp)
  player.wait(3, [ground])
  expect player == Player.new(8, 19)
}

test "the cursor falls when its floor is pulled away" {
  var player = Player.new(10, 9)
  player.wait(3, [ground, Floor { x: 0, y: 10, length: 11 }])
  expect player.y == 9
  player.wait(13, [ground, Floor { x: 0, y: 10, length: 10 }])
  expect player == Player.new(10, 19)
}

test "no keys keep the cursor up without a floor, or take it out of the field" (moves: List<Move>) {
  var player = Player.new(each(1, 76), 2)
  for move in moves + [:jump] {
    player.press(move)
    player.tick([])
    expect 0 <= player.x < field_columns and player.y >= 0
  }

  player.wait(40, [])
  expect player.y >= field_rows
}
