// A run through the steps, or an attempt at one of them, against the clock.
part game_terms, proofs/game

import ./layout { Layout }
import ./player { Move, Player }
import ./records {
  Records, Run, Spot, beats, is_merge_of, last_step, loses_nothing, steps_in_a_run,
}
import ./scene { Scene, is_in_open_door, shrinks_only_after_warning, stands_only_on_floor }
import ./steps

pub type Mode = title | playing | paused | escaped

pub type Game {
  pub readonly mode: Mode = :title,
  // An attempt at one step ends at its door, and is never part of a run.
  pub readonly is_practice: Bool = false,
  pub readonly step: Size = 0,
  pub readonly scene: Scene,
  // The clock counts ticks, which wait for a save, but go on while the terminal is stalled.
  pub readonly ticks: Size = 0,
  // What the clock said at each door of this run so far. A skip stands in for its step's door.
  pub readonly doors: List<Size> = [],
  // The steps that this run has skipped.
  pub readonly skipped: List<Size> = [],
  // Where the cursor has been after each tick of this step.
  pub readonly trail: List<Spot> = [],
  pub readonly records: Records,
  // The records as they stood when this run or attempt began, which its times are compared with.
  pub readonly to_beat: Records,
} where step < steps.all.size
  claim stands_only_on_floor(@scene)
  // **No floor goes without warning,** until a roll back, the next step, or a start of something
  // new.
  claim every method except [roll_back, practice, go_to_title] {
    shrinks_only_after_warning(old @scene, @scene)
      or @step == old @step + 1
      or (old @mode is :escaped and @mode is :playing)
  }

  // Only a tick or a skip ends a step. The other exceptions each say when they start afresh.
  claim every method except [tick, skip, roll_back, practice, go_to_title] {
    old @mode is :escaped or (is_undisturbed(old self, self) and @mode is not :escaped)
  }

  // **A run is played in order, on one clock.** Each of its ticks belongs to just one step.
  claim if @is_practice {
    @doors.is_empty() and @ticks == @trail.size
  } else {
    @doors.size == @step + (if @mode is :escaped { 1 } else { 0 })
      and @ticks == (if @step == 0 { 0 } else { @doors[@step - 1] }) + @trail.size
      and (@mode is not :escaped or @step == last_step)
  }
  claim if @mode is :title { not @is_practice and @step == 0 and @ticks == 0 }

  // Each step that a run has left behind was skipped, or has a record that's at least as quick.
  claim every step in 0..@doors.size { @skipped.has(step) or is_matched(@records, @doors, step) }

  // Only a tick or another game changes a record, and none is ever lost.
  claim every method except [tick, learn] { @records == old @records }
  claim every method { loses_nothing(old @records, @records) }

pub fn Game.new(take records: Records = Records.new()) -> Game {
  claim result.mode is :title and result.records == records
  claim is_fresh(result, 0, is_practice: false)

  fresh(records, :title, step: 0, is_practice: false)
}

fn fresh(take records: Records, mode: Mode, step: Size, is_practice: Bool) -> Game {
  proved require mode is not :escaped and if is_practice { mode is not :title } else { step == 0 }

  scene = Scene.new(steps.all[step])
  Game { mode, is_practice, step, scene, to_beat: copy records, records }
}

pub fn Game.layout(self) -> read Layout { steps.all[@step] }

pub fn Game.is_on_last_step(self) -> Bool { @step == steps.all.size - 1 }

pub fn Game.is_at_dead_end(self) -> Bool {
  @layout().dead_end is some(tasks) and tasks.all(name => @scene.is_task_finished(name))
}

// The time of a step that this run has left behind, or none if it was skipped.
pub fn Game.step_ticks(self, step: Size) -> Size? {
  if @skipped.has(step) { return none }
  @doors[step] - if step == 0 { 0 } else { @doors[step - 1] }
}

// How far behind the best run this one was at a door that it has reached, if there was a best run.
pub fn Game.split(self, step: Size) -> Int? { @doors[step] - (try @to_beat.run).doors[step] }

// Whether this run or one of its steps, having taken this long, has set the record that now stands.
pub fn Game.is_run_record(self) -> Bool {
  @skipped.is_empty() and beats(@ticks, @to_beat.run_ticks()) and @records.run_ticks() == @ticks
}

pub fn Game.is_step_record(self, step: Size, ticks: Size) -> Bool {
  beats(ticks, @to_beat.step_ticks(step)) and @records.step_ticks(step) == ticks
}

// Where the cursor of this step's record was after as many ticks, until it reached the door.
pub fn Game.ghost(self) -> Spot? {
  best = try @records.steps[@step]
  if 0 < @trail.size < best.size { best[@trail.size - 1] } else { none }
}

pub fn Game.can_practice(self, step: Size) -> Bool {
  step == 0 or @records.steps[step - 1] is not none or @records.steps[step] is not none
}

// Starts a run, resumes what's paused, or has another go at what has ended.
pub fn Game.play(edit self) {
  claim if old @mode is not :escaped { self == Game { ..old self, mode: :playing } }
  claim if old @mode is :escaped {
    is_fresh(self, if old @is_practice { old @step } else { 0 }, old @is_practice)
  }

  claim @mode is :playing

  if @mode is :escaped {
    self = fresh(@records, :playing, if @is_practice { @step } else { 0 }, @is_practice)
  }

  @mode = :playing
}

pub fn Game.practice(edit self, step: Size) {
  require step < steps.all.size
  spec bests = (old @records).steps
  claim if old @mode is :title
      and (step == 0 or bests[step - 1] is not none or bests[step] is not none) {
    @mode is :playing and is_fresh(self, step, is_practice: true)
  } else {
    self == old self
  }

  if @mode is :title and @can_practice(step) {
    self = fresh(@records, :playing, step, is_practice: true)
  }
}

pub fn Game.go_to_title(edit self) {
  claim if old @mode is :paused | :escaped {
    @mode is :title and is_fresh(self, 0, is_practice: false)
  } else {
    self == old self
  }

  if @mode is :paused | :escaped { self = Game.new(@records) }
}

pub fn Game.pause(edit self) {
  claim self == Game { ..old self, mode: if old @mode is :playing { :paused } else { old @mode } }

  if @mode is :playing { @mode = :paused }
}

pub fn Game.press(edit self, move: Move) {
  claim is_undisturbed(old self, self) and @mode == old @mode
  claim if @mode is not :playing { self == old self }

  if @mode is :playing { @scene.press(move) }
}

// Puts the step back as it began. In practice, that's a fresh attempt.
pub fn Game.roll_back(edit self) {
  // **I can always get out.** All of the step is restored, and the rest of a run is left alone.
  claim @mode == old @mode
  claim if not old @is_practice { self == Game { ..old self, scene: @scene } }
  claim if @mode is :title | :escaped { self == old self } else { is_at_start_of_step(self) }
  claim if old @is_practice and @mode is :playing | :paused {
    is_fresh(self, old @step, is_practice: true)
  }

  if @mode is :title | :escaped { return }
  if @is_practice {
    self = fresh(@records, @mode, @step, is_practice: true)
  } else {
    @scene = Scene.new(@layout())
  }
}

pub fn Game.can_skip(self) -> Bool {
  claim result == is_skippable(self)

  @mode is :paused and not @is_practice and not @is_on_last_step()
}

// Gives up on this step, which earns no record, and waits at the start of the next.
pub fn Game.skip(edit self) {
  // **A skip moves on by exactly one step,** which begins as it always does.
  claim if is_skippable(old self) { is_skip(old self, self) } else { self == old self }

  // **A skip never changes the clock.**
  claim @ticks == old @ticks

  if not @can_skip() { return }
  @skipped.push(@step)
  begin_next_step(edit self)
}

// Leaves a run's step, once it has been finished or skipped. This is only part of a tick or a skip,
// so it isn't a method, which would have to meet the claims on every method by itself.
fn begin_next_step(edit game: Game) {
  proved require not game.is_practice and game.mode is :playing | :paused and game.step < last_step
  proved require game.skipped.has(game.step)
    or is_matched(game.records, game.doors + [game.ticks], game.step)

  game.doors.push(game.ticks)
  game.step += 1
  game.trail.clear()
  game.scene = Scene.new(game.layout())
}

// Takes in the better times that another game has saved.
pub fn Game.learn(edit self, saved: Records) {
  claim self == Game { ..old self, records: @records }
    and is_merge_of(saved, old @records, @records)

  var records = copy saved
  records.merge(@records)
  @records = records
}

pub fn Game.tick(edit self) {
  // **My score is the time that I played.** Every tick of play is counted, and no other is.
  claim @ticks == old @ticks + (if old @mode is :playing { 1 } else { 0 })

  claim @is_practice == old @is_practice and @to_beat == old @to_beat and @skipped == old @skipped

  // Nothing moves while the clock is stopped.
  claim if old @mode is not :playing { self == old self }

  // A step ends just when a tick leaves the cursor in a door that has no filled cell on top.
  claim if old @mode is :playing {
    if not is_in_open_door(ticked(old @scene)) {
      @mode is :playing and @step == old @step and @scene == ticked(old @scene)
    } else if not @is_practice and old @step < last_step {
      @mode is :playing and @step == old @step + 1 and is_at_start_of_step(self)
    } else {
      @mode is :escaped and @step == old @step and @scene == ticked(old @scene)
    }
  }

  // **A record is a time that I really played.** Only a door earns one, for the ticks that led to
  // it.
  claim if old @mode is :playing and is_in_open_door(ticked(old @scene)) {
    (@is_practice or @doors == old @doors + [@ticks])
      and is_recorded(old self, self, ticked(old @scene).player)
  } else {
    @doors == old @doors and @records == old @records
  }

  // No new best run has a step that's quicker than anyone has played it, as a skip could be.
  claim if @records.run != (old @records).run {
    @records.run is some(run)
      and every step in 0..steps_in_a_run { is_matched(@records, run.doors, step) }
  }

  // The trail is where the cursor really went.
  claim if old @mode is :playing and @step == old @step {
    is_extended(old @trail, @trail, @scene.player)
  }

  if @mode is not :playing { return }
  @ticks += 1
  @scene.tick()
  @trail.push(Spot { x: u8(@scene.player.x), y: u8(@scene.player.y) })
  if not @scene.is_through_door() { return }

  @records.offer_step(@step, @trail)
  if @is_practice {
    @mode = :escaped
  } else if @is_on_last_step() {
    @doors.push(@ticks)
    @mode = :escaped

    // allow(slow-guard): it looks at six numbers, once in a run.
    if @skipped.is_empty() { @records.offer_run(Run { doors: @doors }) }
  } else {
    begin_next_step(edit self)
  }
}
