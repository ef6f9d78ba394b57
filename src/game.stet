// A run through the stages, against the clock.
import ./player { Move }
import ./records { Records, Run, Spot, beats, loses_nothing }
import ./scene { Scene, is_in_open_door, shrinks_only_after_warning, stands_only_on_floor }
import ./stage { Stage }
import ./stages

pub const tick_time = 70ms

pub type Mode = title | playing | paused | escaped

pub type Game {
  pub readonly mode: Mode = :title,
  pub readonly stage_index: Size = 0,
  pub readonly scene: Scene,
  // The clock counts ticks, so a slow terminal doesn't cost the player any time.
  pub readonly ticks: Size = 0,
  // What the clock said at each door of this run so far.
  pub readonly doors: List<Size> = [],
  // Where the cursor has been after each tick of this step.
  pub readonly trail: List<Spot> = [],
  pub readonly records: Records,
  // The records as they stood when this run began, which its times are compared with.
  pub readonly to_beat: Records,
} where stage_index < stages.all.size
  claim stands_only_on_floor(@scene)
  // **No floor goes without warning,** until a roll back, the next stage or the next run.
  claim every method except [roll_back] {
    shrinks_only_after_warning(old @scene, @scene)
      or @stage_index == old @stage_index + 1
      or (old @mode is :escaped and @mode is :playing)
  }

  // Only a tick ends a stage or a run.
  claim every method except [tick] {
    old @mode is :escaped
      or (@stage_index == old @stage_index and @ticks == old @ticks and @mode is not :escaped)
  }

  // **A run is played in order, on one clock.** Each of its ticks belongs to just one step.
  claim @doors.size == @stage_index + (if @mode is :escaped { 1 } else { 0 })
  claim @ticks == (if @stage_index == 0 { 0 } else { @doors[@stage_index - 1] }) + @trail.size

  // Only a tick earns a record, and none is ever lost.
  claim every method except [tick] { @records == old @records }
  claim every method { loses_nothing(old @records, @records) }

// Whether the bars, the folders and the clock are all just as they were.
pub spec fn is_undisturbed(before: Game, after: Game) -> Bool {
  after.stage_index == before.stage_index
    and after.ticks == before.ticks
    and after.doors == before.doors
    and after.trail == before.trail
    and after.scene.tracks == before.scene.tracks
    and after.scene.work == before.scene.work
    and after.scene.folders == before.scene.folders
}

pub fn Game.new(take records: Records = Records.new()) -> Game {
  claim result.mode is :title and result.ticks == 0 and result.records == records
  claim result.stage_index == 0 and is_at_start_of_stage(result)

  Game { scene: Scene.new(stages.all[0]), records, to_beat: records }
}

// Whether the bars, the folders, the door and the cursor are all as the stage lays them out.
pub fn is_at_start_of_stage(game: Game) -> Bool {
  game.scene == Scene.new(stages.all[game.stage_index])
}

pub fn Game.stage(self) -> read Stage { stages.all[@stage_index] }

pub fn Game.is_on_last_stage(self) -> Bool { @stage_index == stages.all.size - 1 }

// The time of a step that this run has finished.
pub fn Game.step_ticks(self, step: Size) -> Size {
  @doors[step] - if step == 0 { 0 } else { @doors[step - 1] }
}

// How far behind the best run this one was at a door that it has reached, if there was a best run.
pub fn Game.split(self, step: Size) -> Int? { @doors[step] - (try @to_beat.run).doors[step] }

// Whether this run or one of its steps, having taken this long, has set the record that now stands.
pub fn Game.is_run_record(self) -> Bool {
  beats(@ticks, @to_beat.run_ticks()) and @records.run_ticks() == @ticks
}

pub fn Game.is_step_record(self, step: Size, ticks: Size) -> Bool {
  beats(ticks, @to_beat.step_ticks(step)) and @records.step_ticks(step) == ticks
}

// Starts a run, or resumes one that's paused.
pub fn Game.play(edit self) {
  claim if old @mode is not :escaped { self == Game { ..old self, mode: :playing } }
  claim if old @mode is :escaped {
    @ticks == 0 and @stage_index == 0 and is_at_start_of_stage(self)
  }

  claim @mode is :playing

  if @mode is :escaped { self = Game.new(@records) }
  @mode = :playing
}

pub fn Game.pause(edit self) {
  claim self == Game { ..old self, mode: if old @mode is :playing { :paused } else { old @mode } }

  if @mode is :playing { @mode = :paused }
}

pub fn Game.press(edit self, move: Move) {
  claim is_undisturbed(old self, self) and @mode == old @mode
  claim if @mode is not :playing { self == old self }

  if @mode is :playing { @scene.press(move) }
}

// Puts the stage back as it began.
pub fn Game.roll_back(edit self) {
  // **I can always get out.** All of the stage is restored, and the rest of the run is left alone.
  claim self == Game { ..old self, scene: @scene }
  claim if @mode is :title | :escaped { self == old self } else { is_at_start_of_stage(self) }

  if @mode is :playing | :paused { @scene = Scene.new(@stage()) }
}

pub fn Game.tick(edit self) {
  // **My score is the time that I played.** Every tick of play is counted, and no other is.
  claim @ticks == old @ticks + (if old @mode is :playing { 1 } else { 0 })

  // Nothing moves while the clock is stopped.
  claim if old @mode is not :playing { self == old self }

  // A stage ends just when a tick leaves the cursor in a door that has no filled cell on top.
  claim if old @mode is :playing {
    if not is_in_open_door(ticked(old @scene)) {
      @mode is :playing and @stage_index == old @stage_index and @scene == ticked(old @scene)
    } else if old @stage_index + 1 < stages.all.size {
      @mode is :playing and @stage_index == old @stage_index + 1 and is_at_start_of_stage(self)
    } else {
      @mode is :escaped and @stage_index == old @stage_index and @scene == ticked(old @scene)
    }
  }

  // **A record is a time that I really played.** Only a door earns one, for the ticks that led to
  // it.
  claim if old @mode is :playing and is_in_open_door(ticked(old @scene)) {
    @doors == old @doors + [@ticks] and is_recorded(old self, self)
  } else {
    @doors == old @doors and @records == old @records
  }

  if @mode is not :playing { return }
  @ticks += 1
  @scene.tick()
  @trail.push(Spot { x: u8(@scene.player.x), y: u8(@scene.player.y) })
  if not @scene.is_through_door() { return }

  @doors.push(@ticks)
  @records.offer_step(@stage_index, @trail)
  if @is_on_last_stage() {
    @mode = :escaped
    @records.offer_run(Run { doors: @doors })
  } else {
    @stage_index += 1
    @scene = Scene.new(@stage())
    @trail.clear()
  }
}

// Whether the records are as they should be, after a tick that took `before` through its door.
spec fn is_recorded(before: Game, after: Game) -> Bool {
  (was, now) = (before.records, after.records)
  is_run_over = before.stage_index == 5
  takes_run = is_run_over and (was.run is not some(best) or after.ticks < best.doors[5])
  (if takes_run { now.run is some(run) and run.doors == after.doors } else { now.run == was.run })
    and every step, record in was.steps {
      if step == before.stage_index
          and (record is not some(held) or before.trail.size + 1 < held.size) {
        now.steps[step] is some(trail)
          and trail.size == before.trail.size + 1
          and trail[..before.trail.size] == before.trail
      } else {
        now.steps[step] == record
      }
    }
}

// Returns the scene after one tick, for claims, which can't edit it.
fn ticked(scene: Scene) -> Scene {
  var after = copy scene
  after.tick()
  after
}

// Returns a time as minutes, seconds and hundredths.
pub fn format_time(ticks: Size) -> Text {
  ms = (tick_time * ticks).ms()
  "{ms / 60_000}:{(ms / 1000 % 60).zero_pad(2)}.{(ms % 1000 / 10).zero_pad(2)}"
}

pub fn format_split(ticks: Int) -> Text {
  "{if ticks < 0 { "-" } else { "+" }}{format_time(ticks.abs())}"
}
