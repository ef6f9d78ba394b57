// How one step of the installer is laid out. The steps themselves are in steps.stet.
import ./player { field_rows }

// Where a bar is. It fills from `x` toward the right, and its caption is on the row below.
pub data Track { name: Text, x: Int, y: Int, width: Size }

pub type Bar =
  | parent(Track, children: List<Bar>)
  | task(Track, done: Size, known: Size)
  | hidden(Track, units: Size, folder: Text)

pub fn parent(name: Str, at: (Int, Int), width: Size, take children: List<Bar>) -> Bar {
  :parent(Track { name, x: at.0, y: at.1, width }, children)
}

pub fn task(name: Str, at: (Int, Int), width: Size, done: Size, of: Size) -> Bar {
  :task(Track { name, x: at.0, y: at.1, width }, done, of)
}

// A task that appears when this folder opens, with none of its work done.
pub fn hidden(name: Str, at: (Int, Int), width: Size, units: Size, folder: Str) -> Bar {
  :hidden(Track { name, x: at.0, y: at.1, width }, units, folder)
}

pub const icon_width = 3

// Where a folder is. Its name is on the row above.
pub data Icon { name: Text, x: Int, y: Int }

pub fn Icon.covers(self, x: Int, y: Int) -> Bool { @x <= x < @x + icon_width and y == @y }

pub const door_width = 6
pub const door_height = 2

// This is the door's top left cell. It's shut while any floor lies on top of it.
pub data Door { x: Int, y: Int }

pub fn Door.covers(self, x: Int, y: Int) -> Bool {
  @x <= x < @x + door_width and @y <= y < @y + door_height
}

pub data Layout {
  title: Text,
  hint: Text,
  // The cursor starts here, and comes back here if it falls off the screen.
  start: (Int, Int),
  door: Door,
  folders: List<Icon> = [],
  root: Bar,
  // The names of tasks that, once they're all finished, leave no way out though the door is open.
  dead_end: List<Text>? = none,
} where start.1 + 1 < field_rows
