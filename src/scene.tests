import ./helpers/pilot { follow }
import ./layout { Icon, hidden, parent, task }

// The bars are numbered in this order, from 0.
const sample = Layout {
  title: "Sample",
  hint: "",
  start: (2, 19),
  door: Door { x: 60, y: 15 },
  root: parent("all", (0, 5), 60, [
    task("ground", (0, 20), 20, done: 2, of: 2),
    parent("fonts", (40, 14), 30, [
      task("serif", (10, 17), 10, done: 2, of: 4),
      task("sans", (22, 20), 10, done: 0, of: 6),
    ]),
  ]),
}

fn lengths(scene: Scene) -> List<Size> { scene.floors().map(floor => floor.length) }

test "bars start as long as their finished work makes them" {
  expect lengths(Scene.new(sample)) == [20, 20, 6, 5, 0]
}

test "standing on a task does nothing, and stomping it lengthens each bar that totals it" {
  var scene = Scene.new(sample)
  _ = follow(edit scene, [:run_to(4), :jump, :run_to(12), :stop, :land])
  expect scene.player.y == 16 and lengths(scene) == [20, 20, 6, 5, 0]

  _ = follow(edit scene, [:stomp])
  expect scene.player.y == 16 and lengths(scene) == [30, 20, 12, 10, 0]
}

test "a stomp from the air completes a task, on its filled part or its empty part" {
  var scene = Scene.new(sample)
  _ = follow(edit scene, [:run_to(each(10, 14, 15, 19)), :stop, :jump, :wait(5), :stomp])
  expect scene.player.y == 16 and lengths(scene) == [30, 20, 12, 10, 0]
}

test "a stomp beside a task or below it misses" {
  var scene = Scene.new(sample)
  _ = follow(edit scene, [:run_to(9), :stop, :jump, :wait(5), :stomp, :run_to(12), :stomp])
  expect scene.player.y == 19 and lengths(scene) == [20, 20, 6, 5, 0]
}

test "a parent can't be stomped" {
  var scene = Scene.new(Layout { ..sample, start: (42, 13) })
  _ = follow(edit scene, [:stomp])
  expect scene.player.y == 13 and lengths(scene) == [20, 20, 6, 5, 0]
}

test "the empty part of a bar is no floor, and a fall keeps the work that was done" {
  var scene = Scene.new(sample)
  _ = follow(edit scene, [:run_to(12), :stop, :jump, :land, :stomp, :run_to(22), :land])
  expect scene.player == Player.new(2, 19) and lengths(scene) == [30, 20, 12, 10, 0]
}

test "the cursor leaves by touching the door" {
  var scene = Scene.new(Layout { ..sample, door: Door { x: 4, y: 18 } })
  _ = follow(edit scene, [:run_to(19)])
  expect scene.is_through_door() and scene.player.x == 4
}

const with_folder = Layout {
  ..sample,
  folders: [Icon { name: "more", x: 5, y: 19 }],
  root: parent("all", (0, 5), 60, [
    task("ground", (0, 20), 40, done: 2, of: 2),
    parent("fonts", (40, 14), 30, [
      task("serif", (10, 17), 10, done: 4, of: 4),
      hidden("mono", (1, 17), 8, units: 2, folder: "more"),
    ]),
  ]),
}

fn flashing_bars(scene: Scene) -> List<Int> {
  List
    .filled_by(scene.tracks.size, bar => bar)
    .filter(bar => scene.is_flashing(scene.folders[0], bar))
}

test "a folder flashes its bars, and then slides them back a unit at a time" {
  var scene = Scene.new(with_folder)
  _ = follow(edit scene, [:run_to(4), :stop, :wait(30)])
  expect flashing_bars(scene).is_empty()

  _ = follow(edit scene, [:run_to(5)])
  for _ in 0..18 {
    expect flashing_bars(scene) == [0, 2, 4]
    scene.tick()
    expect lengths(scene) == [60, 40, 30, 10, 0]
  }

  scene.tick()
  expect lengths(scene) == [51, 40, 24, 10, 0]
  scene.tick()
  expect lengths(scene) == [45, 40, 20, 10, 0] and flashing_bars(scene).is_empty()
}

test "a folder opens just once, and stomping what it held wins the floors back" {
  var scene = Scene.new(with_folder)
  _ = follow(edit scene, [:run_to(5), :stop, :wait(40), :run_to(9), :run_to(3), :stop, :wait(40)])
  expect lengths(scene) == [45, 40, 20, 10, 0]

  _ = follow(edit scene, [:jump, :wait(4), :stomp])
  expect lengths(scene) == [60, 40, 30, 10, 8]
}

test "a task can't be stomped while it's in its folder" {
  var scene = Scene.new(with_folder)
  _ = follow(edit scene, [:jump, :wait(4), :stomp])
  expect scene.player.y == 19 and not scene.is_revealed(4)
}

test "a folder can be jumped over" {
  var scene = Scene.new(with_folder)
  _ = follow(edit scene, [:run_to(3), :jump, :land])
  expect scene.player.x > 8 and not scene.folders[0].is_touched()
}

// The door is beneath the ground, which fills columns 0 to 39.
fn with_door_at(x: Int) -> Scene { Scene.new(Layout { ..with_folder, door: Door { x, y: 21 } }) }

test "a single filled cell holds a door shut" {
  expect with_door_at(39).is_door_shut()
  expect not with_door_at(40).is_door_shut()
}

// The door is beneath "fonts", which fills columns 0 to 29 until the folder opens.
const with_trapdoor = Layout {
  ..with_folder,
  door: Door { x: 22, y: 18 },
  root: parent("all", (0, 5), 60, [
    parent("fonts", (0, 17), 30, [
      task("ground", (0, 20), 40, done: 4, of: 4),
      hidden("mono", (42, 20), 8, units: 2, folder: "more"),
    ]),
  ]),
}

test "a door beneath a bar lets nobody through until the bar has shrunk" {
  var scene = Scene.new(with_trapdoor)
  _ = follow(edit scene, [:run_to(3), :jump, :run_to(16), :stop, :land, :run_to(31), :stop, :land])
  _ = follow(edit scene, [:run_to(24), :stop])
  expect (scene.player.x, scene.player.y) == (24, 19)
  expect not scene.is_through_door() and not scene.is_door_sealed()

  _ = follow(edit scene, [:run_to(7), :run_to(24), :stop, :wait(20)])
  expect scene.is_through_door()
}

test "finishing too much work shuts a door again, for good" {
  var scene = Scene.new(with_trapdoor)
  _ = follow(edit scene, [:run_to(18), :jump, :run_to(34), :stop, :land])
  expect not scene.is_door_shut() and not scene.is_door_sealed()

  _ = follow(edit scene, [:run_to(38), :jump, :run_to(44), :stomp])
  expect scene.is_door_shut() and scene.is_door_sealed()
}

test "a cursor that starts in the air never stands there, even when it comes back from a fall" {
  var scene = Scene.new(Layout { ..sample, start: (50, 19) }), rows = List<Int>()
  for _ in 0..7 {
    expect scene.player.motion is :falling
    rows.push(scene.player.y)
    scene.tick()
  }

  expect rows == [19, 20, 21, 19, 20, 21, 19]
}
