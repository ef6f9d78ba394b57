import ./helpers/pilot { follow, parse }
import ./helpers/walkthrough
import ./layout { door_width, icon_width }
import ./player { Floor, Move, Player, field_columns, field_rows }
import ./scene { Scene }

fn played(start: Layout, route: Str) -> Scene {
  var scene = Scene.new(start)
  _ = follow(edit scene, parse(route))
  scene
}

test "each step can be finished" {
  step = each(0..all.size)
  expect played(all[step], walkthrough.routes[step]).is_through_door()
}

// Tries every way to run and jump on floors that stay as they are.
fn can_walk_to_door(scene: Scene) -> Bool {
  floors = scene.floors()
  var seen = Set<Player>(), waiting: List<Player> = [scene.player]
  while waiting.pop() is some(player) {
    if scene.door.covers(player.x, player.y) { return true }
    for key in [none, some(Move.left), some(Move.right), some(Move.jump)] {
      var next = player
      if key is some(move) { next.press(move) }
      next.tick(floors)
      if next.y < field_rows and not seen.has(next) {
        seen.add(next)
        waiting.push(next)
      }
    }
  }

  false
}

test "no step can be finished before its bars have changed" {
  set_time_limit(120s)
  scene = Scene.new(all[each(0..all.size)])
  expect scene.is_door_shut() or not can_walk_to_door(scene)
  expect not scene.is_door_sealed()
}

test "the search finds a door that's in reach" {
  expect can_walk_to_door(Scene.new(Layout { ..welcome, door: Door { x: 24, y: 13 } }))
}

test "each parent is above its children, and each step starts on a finished task" {
  scene = Scene.new(all[each(0..all.size)])
  var starting_tasks = 0
  for bar, node in scene.work.nodes {
    (track, count) = (scene.tracks[bar], scene.work.counts[bar])
    if node.parent is some(above) { expect scene.tracks[above].y < track.y }
    if track.y == scene.player.y + 1 and track.x <= scene.player.x < track.x + track.width {
      expect node.is_task and 0 < count.done and count.done == count.known
      starting_tasks += 1
    }
  }

  expect starting_tasks == 1
}

// The cells that each thing in a step may ever be drawn on.
fn spans(scene: Scene) -> List<Floor> {
  var taken = List<Floor>()
  for bar, track in scene.tracks {
    hidden_units = scene.folders.sum(
      folder => folder.hidden_work.count(unit => scene.work.counts_toward(unit, bar))
    )
    known = scene.work.counts[bar].known + hidden_units
    caption = "{track.name} {known}/{known}".size
      + if scene.work.nodes[bar].is_task { 2 } else { 5 }
    taken.push(Floor { x: track.x, y: track.y, length: track.width })
    taken.push(Floor { x: track.x, y: track.y + 1, length: caption })
  }

  for folder in scene.folders {
    (x, y, name) = (folder.icon.x, folder.icon.y, folder.icon.name)
    taken.push(Floor { x, y, length: icon_width })
    taken.push(Floor { x: x + 1 - name.size / 2, y: y - 1, length: name.size })
  }

  for y in scene.door.y..=scene.door.y + 1 {
    taken.push(Floor { x: scene.door.x, y, length: door_width })
  }

  taken
}

test "everything fits in the field, and nothing overlaps" {
  layout = all[each(0..all.size)]
  expect layout.hint.char_count() <= field_columns - 4

  taken = spans(Scene.new(layout))
  for at, span in taken {
    expect 0 <= span.x and span.x + span.length <= field_columns and 0 <= span.y < field_rows
    for other in taken[..at] {
      expect other.y != span.y or other.x + other.length < span.x or span.x + span.length < other.x
    }
  }
}

test "Special offers can be finished after accepting them all" {
  scene = played(offers, walkthrough.accepting_every_offer)
  expect scene.folders.all(folder => folder.is_touched()) and scene.is_through_door()
}

test "finishing every dependency seals the door" {
  expect played(dependencies, walkthrough.finishing_every_dependency).is_door_sealed()
}

test "the exit is shut until the updates are found, and a missed jump can be made up for" {
  var scene = played(finishing_up, walkthrough.up_to_the_updates)
  expect scene.is_door_shut()

  _ = follow(edit scene, [:run_to(66), :stop, :land])
  expect scene.player == Player.new(3, 19)

  _ = follow(edit scene, parse(walkthrough.second_try_at_the_exit))
  expect scene.is_through_door()
}
