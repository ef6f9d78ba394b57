// The terms that the records' claims are written in. They restate the rules without calling the
// code that they judge, so don't merge one with the function that looks like it.
part of records

// The rule is that a run has six steps. Claims take that from here, and not from `step_count` or
// `steps.all`, so that a slip in the code's own count can't change what they say.
pub const steps_in_a_run = 6
pub const last_step = steps_in_a_run - 1

// Whether each of the records in `before` is matched or bettered in `after`.
pub spec fn loses_nothing(before: Records, after: Records) -> Bool {
  (before.run is not some(was)
      or (after.run is some(now) and now.doors[last_step] <= was.doors[last_step]))
    and every step, record in before.steps {
      record is not some(had) or (after.steps[step] is some(has) and has.size <= had.size)
    }
}

// These two give the rule for which record stands.
pub spec fn is_better_run(held: Run?, offered: Run?, kept: Run?) -> Bool {
  if offered is some(new)
      and (held is not some(best) or new.doors[last_step] < best.doors[last_step]) {
    kept == offered
  } else {
    kept == held
  }
}

pub spec fn is_better_trail(held: Trail?, offered: Trail?, kept: Trail?) -> Bool {
  if offered is some(new) and (held is not some(best) or new.size < best.size) {
    kept == offered
  } else {
    kept == held
  }
}

// Whether each record in `kept` is the better of the other two, or in a tie the one that was held.
pub spec fn is_merge_of(held: Records, offered: Records, kept: Records) -> Bool {
  is_better_run(held.run, offered.run, kept.run) and every step, record in held.steps {
    is_better_trail(record, offered.steps[step], kept.steps[step])
  }
}
