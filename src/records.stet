// The player's best run, and their best time for each step. Times are counted in ticks.
part records_terms

import bytes { Bytes }

// This is part of the file's format, so another step would need a new version of it.
const step_count = 6

// A cell of the field.
pub data Spot { x: u8, y: u8 }

// Where the cursor was after each tick of a step. Its size is the step's time, so a record and its
// ghost can't disagree.
pub type Trail = List<Spot> where it.size > 0

// What the clock said at each door of a finished run. A step's time is the gap between two doors.
pub data Run { doors: List<Size> } where doors.size == step_count and doors.is_sorted()

pub fn Run.ticks(self) -> Size { @doors[step_count - 1] }

pub type Records { pub readonly run: Run?, pub readonly steps: List<Trail?> }
  where steps.size == step_count
  // **A record is never lost,** or replaced by a slower one.
  claim every method { loses_nothing(old self, self) }

pub Records is Bytes { is_saved = true }

pub fn Records.new() -> Records {
  claim result.run is none and every record in result.steps { record is none }

  Records { run: none, steps: List.filled<Trail?>(step_count, none) }
}

pub fn Records.run_ticks(self) -> Size? { @run?.ticks() }

pub fn Records.step_ticks(self, step: Size) -> Size? { @steps[step]?.size }

// This is none until every step has a record.
pub fn Records.sum_of_steps(self) -> Size? {
  var sum = 0
  for step in 0..@steps.size { sum += try @step_ticks(step) }
  sum
}

// Only a strictly lower time replaces a record.
pub fn beats(ticks: Size, record: Size?) -> Bool { record is not some(best) or ticks < best }

pub fn Records.offer_run(edit self, run: Run) {
  claim is_better_run(old @run, run, @run) and @steps == old @steps

  if beats(run.ticks(), @run_ticks()) { @run = run }
}

pub fn Records.offer_step(edit self, step: Size, trail: Trail) {
  require step < step_count
  claim is_better_trail((old @steps)[step], trail, @steps[step]) and @run == old @run
  claim every other, record in old @steps { other == step or @steps[other] == record }

  if beats(trail.size, @step_ticks(step)) { @steps[step] = trail }
}

// Takes each of the other's records that's better.
pub fn Records.merge(edit self, other: Records) {
  claim is_merge_of(old self, other, self)
  claim loses_nothing(other, self)

  if other.run is some(run) { @offer_run(run) }
  for step, record in other.steps {
    if record is some(trail) { @offer_step(step, trail) }
  }
}
