// How the cursor runs, jumps and falls. Time moves in ticks, and rows are counted from the top.

// The field fits an 80 by 24 terminal, inside a border.
pub const field_columns = 78
pub const field_rows = 22

// The filled part of a bar. It can be jumped through from below.
pub data Floor { x: Int, y: Int, length: Size }

pub fn has_floor(floors: [Floor], x: Int, y: Int) -> Bool {
  claim result == any floor in floors { floor.y == y and 0 <= x - floor.x < floor.length }

  floors.any(floor => floor.y == y and floor.x <= x < floor.x + floor.length)
}

pub type Move = left | right | jump | stomp

pub table Heading | columns_per_tick: Int {
  left            | -1
  still           | 0
  right           | 1
}

// The rows that a jump moves down in each tick. After the last, it's a plain fall.
const jump_arc = [-1, -1, -1, 0, -1, 0, 0, 1, 0, 1]
const rising_ticks = 5

// A jump still counts if its key comes this many ticks before a landing, or after a ledge.
const early_jump_ticks = 3
const late_jump_ticks = 2

pub type Motion =
  | standing
  // The floor has just gone, and there's still time to jump.
  | slipping(ticks: Size)
  | jumping(ticks: Size)
  | falling
  | stomping

// How much longer the cursor may stay up with no floor, by a late jump and its arc.
pub spec fn ticks_aloft(motion: Motion) -> Int {
  claim 0 <= result <= 13

  match motion {
    :standing => 12
    :slipping(ticks) => max(13 - ticks, 10)
    :jumping(ticks) => max(10 - ticks, 1)
    :falling | :stomping => 0
  }
}

// Whether a tick brought the cursor nearer to a plain fall, or dropped it a row in one.
pub spec fn gives_way(before: Player, after: Player) -> Bool {
  if ticks_aloft(before.motion) > 0 {
    ticks_aloft(after.motion) < ticks_aloft(before.motion)
  } else {
    ticks_aloft(after.motion) == 0 and after.y == before.y + 1
  }
}

// Whether the cursor has moved by at most one column and one row.
pub spec fn moves_a_cell_at_most(before: Player, after: Player) -> Bool {
  -1 <= after.x - before.x <= 1 and -1 <= after.y - before.y <= 1
}

pub type Player {
  pub readonly x: Int,
  pub readonly y: Int,
  pub readonly heading: Heading = :still,
  pub readonly motion: Motion = :standing,
  jump_ticks_left: Size = 0,
}

Player is Equal

pub fn Player.new(x: Int, y: Int) -> Player { Player { x, y } }

// Returns a cursor at rest in this cell, which falls if there's no floor to stand on.
pub fn Player.placed(x: Int, y: Int, floors: [Floor]) -> Player {
  Player { x, y, motion: if has_floor(floors, x, y + 1) { :standing } else { :falling } }
}

// A terminal doesn't say when a key is released, so the cursor runs until something stops it.
pub fn Player.press(edit self, move: Move) {
  match move {
    :left => @heading = if @heading is :right { :still } else { :left }
    :right => @heading = if @heading is :left { :still } else { :right }
    :jump => @jump_ticks_left = early_jump_ticks
    :stomp => (@motion, @heading, @jump_ticks_left) = (:stomping, :still, 0)
  }
}

pub fn Player.tick(edit self, floors: [Floor]) {
  // **What I see is what I stand on.** It never sinks into a floor, and stands on nothing else.
  claim if @y > old @y { @y == old @y + 1 and not has_floor(floors, @x, @y) }
  claim if @motion is :standing { has_floor(floors, @x, @y + 1) }

  // Nothing else keeps it in the air for long, either.
  claim has_floor(floors, @x, old @y + 1) or @motion is :standing or gives_way(old self, self)

  // It never skips a cell.
  claim moves_a_cell_at_most(old self, self)

  // A stomp goes straight down.
  claim if old @motion is :stomping { @x == old @x and @y >= old @y }

  @run()
  is_supported = has_floor(floors, @x, @y + 1)
  if @motion is :standing and not is_supported { @motion = :slipping(1) }
  @jump_if_asked()

  rows = @advance_motion()
  is_blocked = if rows < 0 { @y == 0 } else { is_supported }
  if not is_blocked { @y += rows }

  is_rising = @motion is :jumping(ticks) and ticks < rising_ticks
  if not is_rising and has_floor(floors, @x, @y + 1) { @motion = :standing }
}

// A stomp goes straight down, so an arrow that's pressed during one waits for the landing.
fn Player.run(edit self) {
  if @motion is :stomping { return }
  x = @x + @heading.columns_per_tick
  if 0 <= x < field_columns { @x = x } else { @heading = :still }
}

fn Player.jump_if_asked(edit self) {
  if @jump_ticks_left == 0 { return }
  @jump_ticks_left -= 1
  if @motion is :standing | :slipping(_) { (@motion, @jump_ticks_left) = (:jumping(0), 0) }
}

// Returns how many rows the cursor tries to move down in this tick.
fn Player.advance_motion(edit self) -> Int {
  match @motion {
    :standing => 0
    :slipping(ticks) => {
      @motion = if ticks <= late_jump_ticks { :slipping(ticks + 1) } else { :falling }
      0
    }
    :jumping(ticks) => {
      @motion = if ticks + 1 < jump_arc.size { :jumping(ticks + 1) } else { :falling }
      jump_arc[ticks]
    }
    :falling | :stomping => 1
  }
}
