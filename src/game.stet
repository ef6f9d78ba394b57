// A run through the stages, against the clock.
import ./player { Move }
import ./scene { Scene }
import ./stage { Stage }
import ./stages

pub const tick_time = 70ms

pub type Mode = title | playing | paused | escaped

pub type Game {
  pub readonly mode: Mode = :title,
  pub readonly stage_index: Size = 0,
  pub readonly scene: Scene,
  // The clock counts ticks, so a slow terminal doesn't cost the player any time.
  pub readonly ticks: Size = 0,
  // The quickest escape since the program started.
  pub readonly best_ticks: Size? = none,
} where stage_index < stages.all.size

pub fn Game.new() -> Game { Game { scene: Scene.new(stages.all[0]) } }

pub fn Game.stage(self) -> read Stage { stages.all[@stage_index] }

pub fn Game.is_on_last_stage(self) -> Bool { @stage_index == stages.all.size - 1 }

// Starts a run, or resumes one that's paused.
pub fn Game.play(edit self) {
  claim if old @mode is :playing | :paused { @ticks == old @ticks }
  claim if old @mode is :escaped { @ticks == 0 and @stage_index == 0 }

  if @mode is :escaped { self = Game { ..Game.new(), best_ticks: @best_ticks } }
  @mode = :playing
}

pub fn Game.pause(edit self) {
  claim @ticks == old @ticks

  if @mode is :playing { @mode = :paused }
}

pub fn Game.press(edit self, move: Move) {
  claim @ticks == old @ticks

  if @mode is :playing { @scene.press(move) }
}

// Puts the stage back as it began.
pub fn Game.roll_back(edit self) {
  claim @ticks == old @ticks and @stage_index == old @stage_index

  if @mode is :playing { @scene = Scene.new(@stage()) }
}

pub fn Game.tick(edit self) {
  // **My score is the time that I played.** Every tick of play is counted, and no other is.
  claim @ticks == old @ticks + (if old @mode is :playing { 1 } else { 0 })

  if @mode is not :playing { return }
  @ticks += 1
  @scene.tick()
  if not @scene.is_through_door() { return }

  if @is_on_last_stage() {
    @mode = :escaped
    @best_ticks = min(@ticks, @best_ticks else @ticks)
  } else {
    @stage_index += 1
    @scene = Scene.new(@stage())
  }
}

// Returns a time as minutes, seconds and hundredths.
pub fn format_time(ticks: Size) -> Text {
  ms = (tick_time * ticks).ms()
  "{ms / 60_000}:{(ms / 1000 % 60).zero_pad(2)}.{(ms % 1000 / 10).zero_pad(2)}"
}
