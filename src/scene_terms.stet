// The terms that a scene's claims are written in. They restate the rules without calling the code
// that they judge, so don't merge one with the function that looks like it.
part of scene

spec fn share(done: Int, known: Int, width: Int) -> Int {
  if known == 0 { 0 } else { done * width / known }
}

// How many cells of a bar are filled. This is the spec's rule, which `Count.length` has to meet.
pub spec fn length_of(scene: Scene, bar: Int) -> Int {
  count = scene.work.counts.get(bar) else return 0
  share(count.done, count.known, scene.tracks[bar].width)
}

// Whether a bar fills this cell, by its counts as they are now.
pub spec fn is_filled(scene: Scene, x: Int, y: Int) -> Bool {
  any bar, track in scene.tracks {
    track.y == y and track.x <= x < track.x + length_of(scene, bar)
  }
}

pub spec fn stands_only_on_floor(scene: Scene) -> Bool {
  if scene.player.motion is :standing { is_filled(scene, scene.player.x, scene.player.y + 1) }
}

// Whether the cursor has moved by a cell at most, or has gone from the last row to the start.
spec fn stays_near_or_starts_over(before: Player, after: Scene) -> Bool {
  moves_a_cell_at_most(before, after.player)
    or (before.y == field_rows - 1 and (after.player.x, after.player.y) == after.start)
}

// Whether the layout is the same, and no bar is shorter unless a folder had warned of it.
pub spec fn shrinks_only_after_warning(before: Scene, after: Scene) -> Bool {
  after.tracks == before.tracks
    and after.door == before.door
    and every bar in 0..before.tracks.size {
      length_of(after, bar) >= length_of(before, bar)
        or any folder in before.folders { has_warned_of(folder, before.work.nodes, bar) }
    }
}

spec fn has_warned_of(folder: Folder, nodes: [Node], bar: Int) -> Bool {
  folder.ticks_warned is some(ticks) and ticks >= warning_ticks and has_work_for(folder, nodes, bar)
}

spec fn has_work_for(folder: Folder, nodes: [Node], bar: Int) -> Bool {
  any task in folder.hidden_work { is_part_of(nodes, task, bar) }
}

// Whether a folder has finished warning of a bar in this row.
spec fn is_row_sliding(scene: Scene, y: Int) -> Bool {
  any bar, track in scene.tracks {
    track.y == y and any folder in scene.folders { has_warned_of(folder, scene.work.nodes, bar) }
  }
}

spec fn is_on_icon(cursor: Player, icon: Icon) -> Bool {
  cursor.y == icon.y and 0 <= cursor.x - icon.x < 3
}

// Whether a stomp hit this task, in a tick that the cursor began as `before`. It hits the track
// right below it, and if it drops a row, the one that's below it then.
spec fn is_stomped(before: Player, after: Scene, task: Int) -> Bool {
  before.motion is :stomping
    and (is_in_reach(after, task, before.x, before.y)
      or (after.player.y != before.y and is_in_reach(after, task, before.x, before.y + 1)))
}

// Whether this bar is a task whose track is showing, right below this cell.
spec fn is_in_reach(scene: Scene, bar: Int, x: Int, y: Int) -> Bool {
  0 <= bar < scene.tracks.size
    and scene.work.nodes[bar].is_task
    and is_counted(scene.folders, bar)
    and scene.tracks[bar].y == y + 1
    and scene.tracks[bar].x <= x < scene.tracks[bar].x + scene.tracks[bar].width
}

// Whether the folders hold no more work for this task.
spec fn is_counted(folders: [Folder], task: Int) -> Bool {
  every folder in folders {
    every unit in folder.hidden_work { unit != task }
  }
}

// Whether a filled cell lies on top of the door, which is drawn six cells wide and two high.
spec fn is_door_covered(scene: Scene) -> Bool {
  any x in scene.door.x..scene.door.x + 6 { is_filled(scene, x, scene.door.y - 1) }
}

pub spec fn is_in_open_door(scene: Scene) -> Bool {
  0 <= scene.player.x - scene.door.x < 6
    and 0 <= scene.player.y - scene.door.y < 2
    and not is_door_covered(scene)
}

// Whether a bar would lie on top of the door even at its shortest.
spec fn is_covered_for_good(scene: Scene) -> Bool {
  any x in scene.door.x..scene.door.x + 6 {
    any bar, track in scene.tracks {
      track.y == scene.door.y - 1 and track.x <= x < track.x + least_length(scene, bar)
    }
  }
}

// How long a bar would be if every folder were emptied, and nothing more were stomped.
spec fn least_length(scene: Scene, bar: Int) -> Int {
  count = scene.work.counts.get(bar) else return 0
  share(count.done, total_work(scene, bar), scene.tracks[bar].width)
}

// A bar's known work, and what the folders still hold for it.
spec fn total_work(scene: Scene, bar: Int) -> Int {
  count = scene.work.counts.get(bar) else return 0
  count.known + scene.folders.sum(folder => units_for(folder.hidden_work, scene.work.nodes, bar))
}
