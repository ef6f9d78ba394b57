// The terms that a game's claims are written in. They restate the rules without calling the code
// that they judge, so don't merge one with the function that looks like it.
part of game

// Whether the bars, the folders and the clock are all just as they were.
pub spec fn is_undisturbed(before: Game, after: Game) -> Bool {
  after.step == before.step
    and after.is_practice == before.is_practice
    and after.to_beat == before.to_beat
    and after.ticks == before.ticks
    and after.doors == before.doors
    and after.skipped == before.skipped
    and after.trail == before.trail
    and after.scene.tracks == before.scene.tracks
    and after.scene.work == before.scene.work
    and after.scene.folders == before.scene.folders
}

// Whether the bars, the folders, the door and the cursor are all as the step lays them out.
pub fn is_at_start_of_step(game: Game) -> Bool { game.scene == Scene.new(steps.all[game.step]) }

// Whether a run or an attempt is about to begin at this step, with nothing left over from another.
pub spec fn is_fresh(game: Game, step: Int, is_practice: Bool) -> Bool {
  game.step == step
    and game.is_practice == is_practice
    and game.ticks == 0
    and game.skipped.is_empty()
    and game.to_beat == game.records
    and is_at_start_of_step(game)
}

pub spec fn is_skippable(game: Game) -> Bool {
  game.mode is :paused and not game.is_practice and game.step < last_step
}

// Whether `after` is paused at the start of the next step, with a skip in place of a door.
pub spec fn is_skip(before: Game, after: Game) -> Bool {
  after.step == before.step + 1
    and is_at_start_of_step(after)
    and after.trail.is_empty()
    and after.mode is :paused
    and not after.is_practice
    and after.doors == before.doors + [before.ticks]
    and after.skipped == before.skipped + [before.step]
    and after.to_beat == before.to_beat
}

// Returns the scene after one tick, for claims, which can't edit it.
fn ticked(scene: Scene) -> Scene {
  var after = copy scene
  after.tick()
  after
}

// Whether this step has a record that's no slower than the gap between its doors.
spec fn is_matched(records: Records, doors: [Size], step: Int) -> Bool {
  records.steps[step] is some(best)
    and best.size <= doors[step] - (if step == 0 { 0 } else { doors[step - 1] })
}

// Whether the records are as they should be, after a tick that took `before` through its door, with
// `cursor` in it.
spec fn is_recorded(before: Game, after: Game, cursor: Player) -> Bool {
  (was, now) = (before.records, after.records)
  is_whole_run = not before.is_practice and before.step == last_step and before.skipped.is_empty()
  takes_run = is_whole_run and (was.run is not some(best) or after.ticks < best.doors[last_step])
  (if takes_run { now.run is some(run) and run.doors == after.doors } else { now.run == was.run })
    and every step, record in was.steps {
      if step == before.step and (record is not some(held) or before.trail.size + 1 < held.size) {
        now.steps[step] is some(trail) and is_extended(before.trail, trail, cursor)
      } else {
        now.steps[step] == record
      }
    }
}

// Whether `after` is the trail `before`, with the cursor's cell added.
spec fn is_extended(before: [Spot], after: [Spot], cursor: Player) -> Bool {
  after.size == before.size + 1
    and after[..before.size] == before
    and after[before.size].x == cursor.x
    and after[before.size].y == cursor.y
}
