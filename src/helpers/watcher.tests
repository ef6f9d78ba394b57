// Plays from the keyboard, and checks the rules against the whole window after every tick. What it
// expects comes from the step's layout and each task's counts, by sums and divisions of its own.
import extra/tui { Color }
import ../draw { bars_alone, yellow }
import ../game { Game }
import ../layout { Bar, Door, Layout, Track }
import ../player { Move, Player, field_columns, field_rows }
import ../scene { Scene }
import ../steps
import ./pilot
import ./sight { Sight }
import ./sitting { Sitting }

// A task as it's laid out. `folder` is where its work is hidden, if it is.
data Task { bar: Size, done: Size, units: Size, folder: Text? }

// A bar as it's laid out, with all of the tasks that it totals.
data Plan { track: Track, is_task: Bool, tasks: List<Task> }

// Returns the plans of this bar and those beneath it, which are numbered from `first`.
fn plans_of(bar: Bar, first: Size = 0) -> List<Plan> {
  match bar {
    :task(track, done, units) => [
      Plan { track, is_task: true, tasks: [Task { bar: first, done, units, folder: none }] },
    ]
    :hidden(track, units, folder) => [
      Plan { track, is_task: true, tasks: [Task { bar: first, done: 0, units, folder }] },
    ]
    :parent(track, children) => {
      var plans: List<Plan> = [Plan { track, is_task: false, tasks: [] }]
      for child in children {
        below = plans_of(child, first + plans.size)
        plans[0].tasks.extend(below[0].tasks)
        plans.append(below)
      }

      plans
    }
  }
}

fn Plan.done(self, scene: Scene) -> Int { @tasks.sum(task => scene.work.counts[task.bar].done) }

fn Plan.known(self, scene: Scene) -> Int { @tasks.sum(task => scene.work.counts[task.bar].known) }

// The work that will be known once the folders that have been touched are empty.
fn Plan.announced(self, scene: Scene) -> Int {
  @tasks
    .filter(task => {
      task.folder is none
        or scene.folders.any(each => each.is_touched() and task.folder == each.icon.name)
    })
    .sum(task => task.units)
}

// How many cells are filled if this much work is known.
fn Plan.cells(self, scene: Scene, known: Int) -> Int {
  if known == 0 { 0 } else { @done(scene) * @track.width / known }
}

fn Plan.length(self, scene: Scene) -> Int { @cells(scene, @known(scene)) }

fn is_behind_cursor(sight: Sight, scene: Scene, x: Int, y: Int) -> Bool {
  sight.has_cursor and (x, y) == (scene.player.x, scene.player.y)
}

// Returns whether the window has this text here, apart from a cell that the cursor is in.
fn shows(sight: Sight, scene: Scene, x: Int, y: Int, text: Str) -> Bool {
  for at, glyph in text.char_list() {
    is_hidden = is_behind_cursor(sight, scene, x + at, y)
    if not is_hidden and sight.glyph(x + at, y) != glyph { return false }
  }

  true
}

fn is_lit(sight: Sight, plan: Plan) -> Bool {
  // The cursor can hide one of these cells, but not both.
  (x, y) = (plan.track.x, plan.track.y + 1)
  sight.is_reversed(x, y) or sight.is_reversed(x + 1, y)
}

fn check_bar(sight: Sight, scene: Scene, plan: Plan) {
  (track, done, known) = (plan.track, plan.done(scene), plan.known(scene))
  if known == 0 {
    expect shows(sight, scene, track.x, track.y, " ".repeat(track.width))
    expect shows(sight, scene, track.x, track.y + 1, " ".repeat(track.name.size))
    return
  }

  // A task has a track, and a mark that invites a stomp, only when it can be stomped.
  has_track = not plan.is_task or known == plan.tasks[0].units
  label = "{track.name} {done}/{known}"
  mark = if not has_track { "…" } else if done == known { "✓" } else { "▼" }
  caption = if plan.is_task { "{mark} {label} " } else { "{label} {done * 100 / known}% " }
  expect shows(sight, scene, track.x, track.y + 1, caption)
  expect is_behind_cursor(sight, scene, track.x, track.y + 1)
    or sight.is_reversed(track.x, track.y + 1) == is_lit(sight, plan)

  // The cells that a folder is about to take are marked, and no bar flashes for nothing.
  (length, kept) = (plan.length(scene), plan.cells(scene, plan.announced(scene)))
  expect shows(sight, scene, track.x, track.y, "█".repeat(kept) + "▓".repeat(length - kept))
  expect known < plan.announced(scene) or not is_lit(sight, plan)

  // The floor itself flashes, in time with its caption.
  for x in track.x..track.x + length {
    if sight.is_filled(x, track.y) { expect sight.is_bright(x, track.y) == is_lit(sight, plan) }
  }

  for x in track.x + length..track.x + track.width {
    if is_behind_cursor(sight, scene, x, track.y) { continue }
    expect (sight.glyph(x, track.y) is '░' | '▒') == has_track
  }
}

// The bars have been checked, so any filled cell beyond their total would be a false floor.
fn check_floors(sight: Sight, scene: Scene, plans: [Plan]) {
  (x, y) = (scene.player.x, scene.player.y)
  hidden = plans.count(plan => {
    sight.has_cursor and plan.track.y == y and 0 <= x - plan.track.x < plan.length(scene)
  })

  seen = count_cells((column, row) => sight.is_filled(column, row))
  expect seen + hidden == plans.sum(plan => plan.length(scene))
  if scene.player.motion is :standing { expect sight.is_filled(x, y + 1) }
}

fn count_cells(matches: fn(Int, Int) -> Bool) -> Int {
  var count = 0
  for y in 0..field_rows {
    for x in 0..field_columns {
      if matches(x, y) { count += 1 }
    }
  }

  count
}

pub data Reading { length: Int, is_lit: Bool }

// Checks the lengths, the totals, what the cursor stands on and the flashing. `history` has a
// reading of each bar for each earlier tick, and gains this one's.
fn check_bars(sight: Sight, scene: Scene, plans: [Plan], edit history: List<List<Reading>>) {
  for plan in plans { check_bar(sight, scene, plan) }
  check_floors(sight, scene, plans)

  readings = plans.map(plan => Reading { length: plan.length(scene), is_lit: is_lit(sight, plan) })
  for bar, now in readings {
    if history.last() is some(before) and now.length < before[bar].length {
      check_warning(history.map(past => past[bar].is_lit))
    }
  }

  history.push(readings)
}

// A bar that shrinks was lit a second ago, and has been for at least half of the time since. A
// blink is dark for three ticks, so "a second ago" is four: both 15 to 18 ticks ago, and 16 to 19.
fn check_warning(was_lit: [Bool]) {
  expect was_lit.size >= 18 and was_lit.last_items(18).count(lit => lit) >= 9
  for ticks_since in [14, 15] {
    expect was_lit[..was_lit.size - ticks_since].last_items(4).has(true)
  }
}

fn check_cursor(sight: Sight, cursor: Player) {
  blocks = count_cells((x, y) => sight.glyph(x, y) == '▮')
  expect (sight.glyph(cursor.x, cursor.y), blocks)
    == if cursor.motion is :stomping { ('▼', 0) } else { ('▮', 1) }
}

// Two floors that aren't lit have the same color just when they're of one parent and its own tasks.
fn check_colors(sight: Sight, scene: Scene, plans: [Plan]) {
  var seen = List<(Size, Color)>()
  for bar, plan in plans {
    (x, y) = (plan.track.x, plan.track.y)
    if sight.glyph(x, y) != '█' or is_lit(sight, plan) { continue }
    family = if plan.is_task and scene.work.nodes[bar].parent is some(above) { above } else { bar }
    for (other, color) in seen { expect (color == sight.color(x, y)) == (other == family) }
    seen.push((family, sight.color(x, y)))
  }
}

// Returns the scene where a stomp from here would end, or as it is if that would end the step.
fn after_stomp(game: Game) -> Scene {
  var after = copy game
  after.press(:stomp)
  while after.scene.player.motion is :stomping {
    after.tick()
    if after.mode is :escaped or after.step != game.step { return game.scene }
  }

  after.scene
}

// An empty cell of a track is marked just when a stomp would fill it.
fn check_preview(sight: Sight, game: Game, plans: [Plan]) {
  stomped = after_stomp(game)
  for plan in plans {
    for cell in 0..plan.track.width {
      glyph = sight.glyph(plan.track.x + cell, plan.track.y)
      if glyph is '░' | '▒' { expect (glyph == '▒') == (cell < plan.length(stomped)) }
    }
  }
}

// Returns whether a bar of this length lies on top of the door.
fn lies_on(door: Door, track: Track, length: Int) -> Bool {
  track.y == door.y - 1 and max(track.x, door.x) < min(track.x + length, door.x + 6)
}

fn check_door(sight: Sight, game: Game, plans: [Plan]) {
  (scene, door) = (game.scene, game.layout().door)
  is_shut = plans.any(plan => lies_on(door, plan.track, plan.length(scene)))
  sign = if is_shut { "SHUT" } else if game.step == 5 { "EXIT" } else { "NEXT" }
  expect shows(sight, scene, door.x, door.y, "╔════╗")
  expect shows(sight, scene, door.x, door.y + 1, "║{sign}║")

  // The cursor is only ever seen in a door that's shut.
  expect is_shut or not (0 <= scene.player.x - door.x < 6 and 0 <= scene.player.y - door.y < 2)
}

pub const sealed_notice = "Too much is finished, and the door is sealed. Press R to roll back."
pub const lost_notice = "Too much is finished to get out. Press R to roll back."

fn check_bottom_border(sight: Sight, game: Game, plans: [Plan]) {
  (scene, door) = (game.scene, game.layout().door)
  is_sealed = plans.any(plan => {
    lies_on(door, plan.track, plan.cells(scene, plan.tasks.sum(task => task.units)))
  })

  // That's all of credits, docs and samples.
  is_lost =
    game.step == 4 and plans.any(plan => plan.track.name == "Optional" and plan.done(scene) == 11)

  message = if is_sealed {
    sealed_notice
  } else if is_lost {
    lost_notice
  } else {
    game.layout().hint
  }

  expect sight.line(field_rows).contains("─ {message} ─")
  expect sight.is_reversed(2, field_rows) == (is_sealed or is_lost)
  expect (sight.color(2, field_rows) == :numbered(yellow)) == (is_sealed or is_lost)
}

fn check_folders(sight: Sight, scene: Scene) {
  for folder in scene.folders {
    (x, y, name) = (folder.icon.x, folder.icon.y, folder.icon.name)
    expect shows(sight, scene, x, y, if folder.is_touched() { "[-]" } else { "[+]" })
    expect shows(sight, scene, x + 1 - name.size / 2, y - 1, name)
  }
}

// Checks that the scene is as the step lays it out.
fn check_start(scene: Scene, layout: Layout) {
  expect scene.player == Player.new(layout.start.0, layout.start.1)
  expect scene.folders.map(folder => folder.icon) == layout.folders
  expect scene.folders.all(folder => not folder.is_touched())
  for task in plans_of(layout.root)[0].tasks {
    count = scene.work.counts[task.bar]
    expect (count.done, count.known)
      == (task.done, if task.folder is none { task.units } else { 0 })
  }
}

fn check_top_border(sight: Sight, game: Game, ticks: Int) {
  hundredths = ticks * 7
  clock =
    "{hundredths / 6000}:{(hundredths / 100 % 60).zero_pad(2)}.{(hundredths % 100).zero_pad(2)}"
  expect sight.line(-1).ends_with(" {clock} ─┐")
  expect sight.line(-1).contains(" Step {game.step + 1} of 6: {game.layout().title} ")
}

// A player at a terminal, who checks the window after every tick.
pub type Watcher {
  sitting: Sitting,
  ticks: Int = 0,
  // For each tick since the step began or was rolled back, a reading of each bar.
  pub readonly history: List<List<Reading>> = [],
}

// Starts a run, and follows the walkthroughs up to this step without looking.
pub fn Watcher.new(step: Size, size: (Int, Int) = (80, 24)) -> Watcher {
  var sitting = Sitting.new()
  sitting.session.resize(size)
  sitting.press("\r")
  keys = pilot.keys_before(step)
  pilot.replay(edit sitting.game, keys)

  var watcher = Watcher { sitting, ticks: keys.size }
  watcher.check()
  watcher
}

pub fn Watcher.game(self) -> read Game { @sitting.game }

pub fn Watcher.look(edit self) -> Sight { @sitting.look() }

fn Watcher.check(edit self) {
  sight = @look()
  check_top_border(sight, @game(), @ticks)
  if @game().mode is :escaped { return }

  (scene, plans) = (@game().scene, plans_of(@game().layout().root))
  if @history.is_empty() { check_start(scene, @game().layout()) }
  check_bars(sight, scene, plans, edit @history)
  check_cursor(sight, scene.player)
  check_colors(sight, scene, plans)
  check_preview(sight, @game(), plans)
  check_door(sight, @game(), plans)
  check_bottom_border(sight, @game(), plans)
  check_folders(sight, scene)
}

// Types each key, if there is one, and lets a tick pass. It stops at the exit.
pub fn Watcher.play(edit self, keys: [Move?]) {
  for key in keys {
    if @game().mode is :escaped { return }
    step = @game().step
    @sitting.play([key])
    @ticks += 1
    if @game().step != step { @history.clear() }
    @check()
  }
}

pub fn Watcher.follow(edit self, route: Str) { @play(pilot.keys_for(@game().scene, route)) }

pub fn Watcher.roll_back(edit self) {
  @sitting.press("r")
  @history.clear()
  @check()
}

// Pauses, presses N and resumes.
pub fn Watcher.skip(edit self) {
  if @game().mode is :escaped { return }
  step = @game().step
  @sitting.press("pNp")
  expect @game().step == min(step + 1, 5)
  if @game().step != step {
    @history.clear()
    @check()
  }
}

// Plays a step with no window, and checks its bars where a Watcher can't: behind the cursor, and
// after the door, where a game would have moved on.
pub fn watch_bars_alone(step: Size, keys: [Move?]) {
  plans = plans_of(steps.all[step].root)
  var scene = Scene.new(steps.all[step]), history = List<List<Reading>>()
  for ticks, key in keys {
    if key is some(move) { scene.press(move) }
    scene.tick()
    check_bars(bars_alone(scene, ticks), scene, plans, edit history)
  }
}
