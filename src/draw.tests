import ./layout { Bar, Icon, Layout, hidden, parent, task }
import ./pilot { follow, parse }
import ./player { Move, field_columns, field_rows }
import ./steps
import ./walkthrough

fn picture(scene: Scene) -> Text {
  var frame = Frame.new((field_columns, field_rows))
  field(edit frame, scene, ticks: 0, door_sign: "NEXT")
  frame.text()
}

test "a bar shows its filled cells, its counts, and what a stomp would add" {
  var scene = Scene.new(steps.all[0])
  expect picture(scene).contains(" ██████████░░░░░░░░░░")
  expect picture(scene).contains("▼ readme.txt 3/6")
  expect picture(scene).contains("Installing 11/24 45%")

  _ = follow(edit scene, [:run_to(12), :stop, :jump, :land])
  expect picture(scene).contains(" ██████████▒▒▒▒▒▒▒▒▒▒")
  expect picture(scene).contains(" █████████████▒▒▒▒▒▒▒░░░░░░░░░░")

  _ = follow(edit scene, [:stomp])
  expect picture(scene).contains("✓ readme.txt 6/6")
  expect picture(scene).contains(" ████████████████████░░░░░░░░░░")
}

test "the cells that a folder will take are marked, and the door says that it's shut" {
  var scene = Scene.new(steps.all[4])
  _ = follow(edit scene, parse("to 20, stop"))
  expect picture(scene).contains(" {"█".repeat(5)}{"▓".repeat(35)}")
  expect picture(scene).contains("▮-]") and picture(scene).contains("SHUT")

  _ = follow(edit scene, parse("wait 45"))
  expect picture(scene).contains(" {"█".repeat(5)}{"░".repeat(35)}")
  expect picture(scene).contains("NEXT")
}

// What a player can read of one bar, from the screen alone.
data Reading { done: Int = 0, known: Int = 0, filled: Int = 0, is_lit: Bool = false }

data Cell { glyph: Char, is_reversed: Bool }

fn cells_of(scene: Scene, ticks: Size) -> List<List<Cell>> {
  var frame = Frame.new((field_columns, field_rows))
  clear(edit frame)
  bars(edit frame, scene, ticks)
  frame.runs().map(row => row.flat_map(run => {
    run.text.char_list().map(glyph => Cell { glyph, is_reversed: run.style.reverse })
  }))
}

fn is_filled(cell: Cell) -> Bool { cell.glyph is '█' | '▓' }

fn read_bar(cells: [List<Cell>], x: Int, y: Int, width: Int) -> Reading {
  filled = cells[y][x..x + width].count(is_filled)
  if cells[y + 1][x].glyph == ' ' { return Reading { filled } }

  var label = ""
  for cell in cells[y + 1][x..] { label.push_char(cell.glyph) }
  counts = label.words().first_where(word => word.has('/')) else panic("no counts in {label}")
  (done, known) = counts.cut('/')
  Reading {
    done: done.to_int() else panic("bad counts in {label}"),
    known: known?.to_int() else panic("bad counts in {label}"),
    filled,
    is_lit: cells[y + 1][x].is_reversed,
  }
}

// Plays these keys, and checks the spec's rules against the screen after every tick.
fn watch(step: Size, keys: [Move?]) {
  var scene = Scene.new(steps.all[step]), history = List<List<Reading>>()
  for key in keys {
    if key is some(move) { scene.press(move) }
    scene.tick()
    cells = cells_of(scene, ticks: history.size)
    readings = scene.tracks.map(track => read_bar(cells, track.x, track.y, track.width))
    if scene.player.motion is :standing {
      expect is_filled(cells[scene.player.y + 1][scene.player.x])
    }

    for bar, seen in readings {
      expect seen.filled
        == if seen.known == 0 { 0 } else { seen.done * scene.tracks[bar].width / seen.known }
      if not scene.work.nodes[bar].is_task {
        children = List
          .filled_by(readings.size, each => each)
          .filter(child => scene.work.nodes[child].parent == some(bar))
        expect seen.done == children.sum(child => readings[child].done)
        expect seen.known == children.sum(child => readings[child].known)
      }

      // It was lit a second before it shrank, and has been lit for at least half of the time since.
      if history.last() is some(before) and seen.filled < before[bar].filled {
        expect history[..history.size - 15].last_items(4).any(past => past[bar].is_lit)
        expect history.last_items(18).count(past => past[bar].is_lit) >= 9
      }
    }

    history.push(readings)
  }
}

test "the screen keeps the rules through each walkthrough" {
  set_time_limit(120s)
  step = each(0..steps.all.size)
  watch(step, pilot.step_keys(step) + pilot.idle(40))
}

test "the screen keeps the rules when several folders open together" {
  watch(3, pilot.keys_for(Scene.new(steps.all[3]), walkthrough.accepting_every_offer))
}

data Burst { key: Move, ticks: Pause }
type Pause = Int where 0 <= it <= 12
type Bursts = List<Burst> where it.size <= 12

test "the screen keeps the rules when a player strays" (choice: u8, progress: u8, bursts: Bursts) {
  set_time_limit(120s)
  step = Int(choice) % steps.all.size
  var keys = pilot.step_keys(step)
  keys.truncate(progress)
  for burst in bursts {
    keys.push(burst.key)
    keys.grow_by(burst.ticks, none)
  }

  watch(step, keys)
}

test "a warning blinks" {
  var scene = Scene.new(steps.all[4]), blinks = ""
  _ = follow(edit scene, parse("to 20"))
  for ticks in 0..20 {
    blinks.add(if read_bar(cells_of(scene, ticks), 2, 5, 74).is_lit { "#" } else { "." })
    scene.tick()
  }

  expect blinks == "###...###...###...##"
}

// A folder on the ground, this many columns after the one before.
data Obstacle { gap: Gap, units: Units }
type Gap = Int where 1 <= it <= 12
type Units = Int where 1 <= it <= 24
type Obstacles = List<Obstacle> where it.size <= 5

// Each folder has a task of its own, and the top bar totals them all.
fn layout_with(obstacles: [Obstacle]) -> Layout {
  var folders = List<Icon>(), x = 3
  var tasks: List<Bar> = [task("ground", (0, 20), 78, done: 9, of: 9)]
  for at, obstacle in obstacles {
    x += obstacle.gap
    folders.push(Icon { name: "{at}", x, y: 19 })
    tasks.push(hidden("task", (15 * at, 11), 14, units: obstacle.units, folder: "{at}"))
  }

  Layout { ..steps.all[0], start: (3, 19), folders, root: parent("all", (0, 5), 78, tasks) }
}

test "a bar blinks all through each warning, whatever other folders do" (obstacles: Obstacles) {
  var scene = Scene.new(layout_with(obstacles)), blinks = ""
  scene.press(:right)
  for ticks in 0..80 {
    scene.tick()
    blinks.add(if read_bar(cells_of(scene, ticks), 0, 5, 78).is_lit { "#" } else { "." })
    if scene.folders.any(folder => folder.ticks_warned == 17) {
      expect blinks.last_bytes(18).contains("...###...###")
    }
  }
}
