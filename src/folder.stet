// A folder of work that the installer doesn't know of yet. A touch sets off a warning, and after
// that it gives up one unit of work in each tick. So bars slide back, and are exact all the way.
import ./layout { Icon }

// This is about a second and a quarter.
pub const warning_ticks = 18

pub type Folder {
  pub readonly icon: Icon,
  // The task that each unit of work belongs to, with the next unit first.
  pub readonly hidden_work: List<Size> = [],
  // This is none until the folder is touched.
  pub readonly ticks_warned: Size? = none,
}

pub fn Folder.new(icon: Icon) -> Folder { Folder { icon } }

pub fn Folder.hide(edit self, task: Size, units: Size) { @hidden_work.grow_by(units, task) }

pub fn Folder.is_touched(self) -> Bool { @ticks_warned is not none }

pub fn Folder.is_warning(self) -> Bool { @ticks_warned is some(ticks) and ticks < warning_ticks }

pub fn Folder.touch(edit self) {
  claim @ticks_warned == some(old @ticks_warned else 0)

  if @ticks_warned is none { @ticks_warned = 0 }
}

// Whether `after` is the same folder a tick later. It keeps all of its work until the warning has
// had its ticks, and then gives up one unit in each.
pub spec fn is_one_tick_on(before: Folder, after: Folder, is_touched_now: Bool) -> Bool {
  after.icon == before.icon and match before.ticks_warned {
    none => after.hidden_work == before.hidden_work
      and after.ticks_warned == if is_touched_now { some(0) } else { none }
    some(ticks) if ticks < warning_ticks =>
      after.hidden_work == before.hidden_work and after.ticks_warned == some(ticks + 1)
    some(ticks) => after.ticks_warned == some(ticks)
      and after.hidden_work == before.hidden_work[min(1, before.hidden_work.size)..]
  }
}

// Returns the task that gains a unit of work in this tick, if any does.
pub fn Folder.tick(edit self) -> Size? {
  // The warning gets all of its ticks, one at a time, and no work is found or lost until then.
  claim match old @ticks_warned {
    none => result is none and self == old self
    some(ticks) if ticks < warning_ticks =>
      result is none and @ticks_warned == some(ticks + 1) and @hidden_work == old @hidden_work
    some(_) => result == (old @hidden_work).first()
  }

  claim if result is some(task) { old @hidden_work == [task] + @hidden_work }

  ticks = try @ticks_warned
  if ticks < warning_ticks {
    @ticks_warned = ticks + 1
    return none
  }

  if @hidden_work.is_empty() { none } else { @hidden_work.remove(0) }
}
