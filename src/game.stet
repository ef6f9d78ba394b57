// A run through the stages, against the clock.
import ./player { Move }
import ./scene { Scene, is_in_open_door, shrinks_only_after_warning, stands_only_on_floor }
import ./stage { Stage }
import ./stages

pub const tick_time = 70ms

pub type Mode = title | playing | paused | escaped

pub type Game {
  pub readonly mode: Mode = :title,
  pub readonly stage_index: Size = 0,
  pub readonly scene: Scene,
  // The clock counts ticks, so a slow terminal doesn't cost the player any time.
  pub readonly ticks: Size = 0,
  // The quickest escape since the program started.
  pub readonly best_ticks: Size? = none,
  // The time of every run that has reached the exit.
  escapes: ProofOnly<List<Size>> = proof_only([]),
} where stage_index < stages.all.size
  claim stands_only_on_floor(@scene)
  // **No floor goes without warning,** until a roll back, the next stage or the next run.
  claim every method except [roll_back] {
    shrinks_only_after_warning(old @scene, @scene)
      or @stage_index == old @stage_index + 1
      or (old @mode is :escaped and @mode is :playing)
  }

  // Only a tick ends a stage or a run.
  claim every method except [tick] {
    old @mode is :escaped
      or (@stage_index == old @stage_index and @ticks == old @ticks and @mode is not :escaped)
  }

  // The best time is the least of the finished runs, and each run is counted as it ends.
  claim match @best_ticks {
    none => @escapes.is_empty()
    some(best) => @escapes.has(best) and every time in @escapes { best <= time }
  }
  claim every method {
    @escapes
      == if @mode is :escaped and old @mode is not :escaped {
        old @escapes + [@ticks]
      } else {
        old @escapes
      }
  }

// Whether the bars, the folders and the clock are all just as they were.
pub spec fn is_undisturbed(before: Game, after: Game) -> Bool {
  after.stage_index == before.stage_index
    and after.ticks == before.ticks
    and after.scene.tracks == before.scene.tracks
    and after.scene.work == before.scene.work
    and after.scene.folders == before.scene.folders
}

pub fn Game.new() -> Game {
  claim result.mode is :title and result.ticks == 0 and result.best_ticks is none
  claim result.stage_index == 0 and is_at_start_of_stage(result)

  Game { scene: Scene.new(stages.all[0]) }
}

// Whether the bars, the folders, the door and the cursor are all as the stage lays them out.
pub fn is_at_start_of_stage(game: Game) -> Bool {
  game.scene == Scene.new(stages.all[game.stage_index])
}

pub fn Game.stage(self) -> read Stage { stages.all[@stage_index] }

pub fn Game.is_on_last_stage(self) -> Bool { @stage_index == stages.all.size - 1 }

// Starts a run, or resumes one that's paused.
pub fn Game.play(edit self) {
  claim if old @mode is not :escaped { self == Game { ..old self, mode: :playing } }
  claim if old @mode is :escaped {
    @ticks == 0 and @stage_index == 0 and is_at_start_of_stage(self)
  }

  claim @mode is :playing

  if @mode is :escaped {
    self = Game { ..Game.new(), best_ticks: @best_ticks, escapes: @escapes }
  }

  @mode = :playing
}

pub fn Game.pause(edit self) {
  claim self == Game { ..old self, mode: if old @mode is :playing { :paused } else { old @mode } }

  if @mode is :playing { @mode = :paused }
}

pub fn Game.press(edit self, move: Move) {
  claim is_undisturbed(old self, self) and @mode == old @mode
  claim if @mode is not :playing { self == old self }

  if @mode is :playing { @scene.press(move) }
}

// Puts the stage back as it began.
pub fn Game.roll_back(edit self) {
  // **I can always get out.** All of the stage is restored, and the rest of the run is left alone.
  claim self == Game { ..old self, scene: @scene }
  claim if @mode is :title | :escaped { self == old self } else { is_at_start_of_stage(self) }

  if @mode is :playing | :paused { @scene = Scene.new(@stage()) }
}

pub fn Game.tick(edit self) {
  // **My score is the time that I played.** Every tick of play is counted, and no other is.
  claim @ticks == old @ticks + (if old @mode is :playing { 1 } else { 0 })

  // Nothing moves while the clock is stopped.
  claim if old @mode is not :playing { self == old self }

  // A stage ends just when a tick leaves the cursor in a door that has no filled cell on top.
  claim if old @mode is :playing {
    if not is_in_open_door(ticked(old @scene)) {
      @mode is :playing and @stage_index == old @stage_index and @scene == ticked(old @scene)
    } else if old @stage_index + 1 < stages.all.size {
      @mode is :playing and @stage_index == old @stage_index + 1 and is_at_start_of_stage(self)
    } else {
      @mode is :escaped and @stage_index == old @stage_index and @scene == ticked(old @scene)
    }
  }

  if @mode is not :playing { return }
  @ticks += 1
  @scene.tick()
  if not @scene.is_through_door() { return }

  if @is_on_last_stage() {
    @mode = :escaped
    @best_ticks = min(@ticks, @best_ticks else @ticks)
    @escapes = proof_only(@escapes + [@ticks])
  } else {
    @stage_index += 1
    @scene = Scene.new(@stage())
  }
}

// Returns the scene after one tick, for claims, which can't edit it.
fn ticked(scene: Scene) -> Scene {
  var after = copy scene
  after.tick()
  after
}

// Returns a time as minutes, seconds and hundredths.
pub fn format_time(ticks: Size) -> Text {
  ms = (tick_time * ticks).ms()
  "{ms / 60_000}:{(ms / 1000 % 60).zero_pad(2)}.{(ms % 1000 / 10).zero_pad(2)}"
}
