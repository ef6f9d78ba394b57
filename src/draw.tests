import ./helpers/pilot { follow, parse }
import ./helpers/sight { Sight }
import ./layout { Bar, Icon, Layout, hidden, parent, task }
import ./player { field_columns, field_rows }
import ./steps

fn picture(scene: Scene) -> Text {
  var frame = Frame.new((field_columns, field_rows))
  field(edit frame, scene, ticks: 0, door_sign: "NEXT")
  frame.text()
}

// The bars with no cursor in front of them.
pub fn bars_alone(scene: Scene, ticks: Size) -> Sight {
  var frame = Frame.new((field_columns, field_rows))
  clear(edit frame)
  bars(edit frame, scene, ticks)
  Sight.of_bars(frame)
}

test "a bar shows its filled cells, its counts, and what a stomp would add" {
  var scene = Scene.new(steps.all[0])
  expect picture(scene).contains(" ██████████░░░░░░░░░░")
  expect picture(scene).contains("▼ readme.txt 3/6")
  expect picture(scene).contains("Installing 11/24 45%")

  _ = follow(edit scene, [:run_to(12), :stop, :jump, :land])
  expect picture(scene).contains(" ██████████▒▒▒▒▒▒▒▒▒▒")
  expect picture(scene).contains(" █████████████▒▒▒▒▒▒▒░░░░░░░░░░")

  _ = follow(edit scene, [:stomp])
  expect picture(scene).contains("✓ readme.txt 6/6")
  expect picture(scene).contains(" ████████████████████░░░░░░░░░░")
}

test "the cells that a folder will take are marked, and the door says that it's shut" {
  var scene = Scene.new(steps.all[4])
  _ = follow(edit scene, parse("to 20, stop"))
  expect picture(scene).contains(" {"█".repeat(5)}{"▓".repeat(35)}")
  expect picture(scene).contains("▮-]") and picture(scene).contains("SHUT")

  _ = follow(edit scene, parse("wait 45"))
  expect picture(scene).contains(" {"█".repeat(5)}{"░".repeat(35)}")
  expect picture(scene).contains("NEXT")
}

test "a warning blinks" {
  var scene = Scene.new(steps.all[4]), blinks = ""
  _ = follow(edit scene, parse("to 20"))
  for ticks in 0..20 {
    blinks.add(if bars_alone(scene, ticks).is_reversed(2, 6) { "#" } else { "." })
    scene.tick()
  }

  expect blinks == "###...###...###...##"
}

// A folder on the ground, this many columns after the one before.
data Obstacle { gap: Gap, units: Units }
type Gap = Int where 1 <= it <= 12
type Units = Int where 1 <= it <= 24
type Obstacles = List<Obstacle> where it.size <= 5

// Each folder has a task of its own, and the top bar totals them all.
fn layout_with(obstacles: [Obstacle]) -> Layout {
  var folders = List<Icon>(), x = 3
  var tasks: List<Bar> = [task("ground", (0, 20), 78, done: 9, of: 9)]
  for at, obstacle in obstacles {
    x += obstacle.gap
    folders.push(Icon { name: "{at}", x, y: 19 })
    tasks.push(hidden("task", (15 * at, 11), 14, units: obstacle.units, folder: "{at}"))
  }

  Layout { ..steps.all[0], start: (3, 19), folders, root: parent("all", (0, 5), 78, tasks) }
}

test "a bar blinks all through each warning, whatever other folders do" (obstacles: Obstacles) {
  var scene = Scene.new(layout_with(obstacles)), blinks = ""
  scene.press(:right)
  for ticks in 0..80 {
    scene.tick()
    blinks.add(if bars_alone(scene, ticks).is_reversed(0, 6) { "#" } else { "." })
    if scene.folders.any(folder => folder.ticks_warned == 17) {
      expect blinks.last_bytes(18).contains("...###...###")
    }
  }
}
