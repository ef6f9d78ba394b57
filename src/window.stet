// Paints the installer's window: the border, the clock, the field and any dialog on top of it.
import extra/tui { Frame, Style }
import ./draw { gray, ink, white, yellow }
import ./game { Game }
import ./keeper { Status }
import ./player { field_columns, field_rows }
import ./steps
import ./timing { format_split, format_time }

const columns = field_columns + 2
const rows = field_rows + 2

// This is clear of the longest title of a step.
const status_column = 42

const record_mark = "New record"

const help = [
  "← →  or A, D    run, until the other arrow stops you ",
  "↑    or W       jump (Space too), even through a bar ",
  "↓    or S       stomp a ▼ task, even an empty one    ",
  "[+]             a folder: touch it to find more work ",
  "R roll back this step       P pause       Q quit     ",
  "G hide or show the ghost    T title, from a pause    ",
]

pub fn fits(size: (Int, Int)) -> Bool { size.0 >= columns and size.1 >= rows }

pub fn paint(edit screen: Frame, game: Game, shows_ghost: Bool, saving: Status) {
  draw.clear(edit screen)
  if not fits((screen.columns, screen.rows)) {
    screen.put(0, 0, "Not enough space to install.", ink(white))
    screen.put(0, 1, "The game needs {columns} by {rows}.", ink(white))
    return
  }

  var field = Frame.new((field_columns, field_rows))
  draw.clear(edit field)
  if shows_ghost and game.ghost() is some(spot) { draw.ghost(edit field, spot) }
  if saving is :unsaved(_) and game.mode is not :title { unsaved_notice(edit field) }
  draw.field(
    edit field,
    game.scene,
    game.ticks,
    door_sign: if game.is_on_last_step() { "EXIT" } else { "NEXT" },
  )
  dialog(edit field, dialog_lines(game, saving))

  var window = Frame.new((columns, rows))
  border(edit window, game)
  window.put_frame(1, 1, field)
  screen.put_frame((screen.columns - columns) / 2, (screen.rows - rows) / 2, window)
}

// No step uses this corner, and only the title's dialog reaches it.
fn unsaved_notice(edit field: Frame) {
  notice = " Your new record wasn't saved. "
  field.put(field.columns - 1 - notice.size, 0, notice, Style { ..ink(yellow), reverse: true })
}

fn border(edit window: Frame, game: Game) {
  box(edit window, (0, 0), (columns, rows), ink(gray))
  bold = Style { ..ink(white), bold: true }
  window.put(2, 0, " Step {game.step + 1} of {steps.all.size}: {game.layout().title} ", bold)
  clock = " {format_time(game.ticks)} "
  window.put(columns - 2 - clock.size, 0, clock, bold)
  if game.is_practice { window.put(status_column, 0, " Practice ", bold) }
  if not game.doors.is_empty() and game.split(game.doors.size - 1) is some(split) {
    window.put(status_column, 0, " {format_split(split)} ", bold)
  }

  if game.mode is :playing { window.put(columns - 24, 0, " P: help ", ink(gray)) }

  if reason_to_roll_back(game) is some(reason) {
    notice = " {reason} Press R to roll back. "
    window.put(2, rows - 1, notice, Style { ..ink(yellow), reverse: true })
  } else {
    window.put(2, rows - 1, " {game.layout().hint} ", ink(white))
  }
}

fn reason_to_roll_back(game: Game) -> Str? {
  if game.scene.is_door_sealed() { return "Too much is finished, and the door is sealed." }
  if game.is_at_dead_end() { "Too much is finished to get out." } else { none }
}

fn dialog_lines(game: Game, saving: Status) -> List<Text> {
  keys: List<Text> = help.map(line => "{line}")
  match game.mode {
    :playing => []
    :title => ["ALMOST FINISHED INSTALLING", ""]
      + introduction(saving)
      + [""]
      + record_lines(game)
      + [""]
      + keys
      + ["", "[ Enter: I accept ]   [ 1-6: Practice a step ]"]
    :paused => ["SETUP IS PAUSED", ""] + keys + [
      "",
      "At the title, 1-6 practice one step. In practice, R zeroes the clock.",
      "",
      if game.can_skip() {
        "[ Enter: Continue ]   [ N: Skip this step ]   [ T: Title ]"
      } else {
        "[ Enter: Continue ]   [ T: Title ]"
      },
    ]
    :escaped if game.is_practice => practice_ending(game)
    :escaped => run_ending(game)
  }
}

// The title is as tall as the field, so any trouble with the records takes the story's place.
fn introduction(saving: Status) -> List<Text> {
  match saving {
    :saved => [
      "You are a cursor, and you have waited long enough.",
      "Climb the progress bars, and get out as fast as you can.",
    ]
    :unreadable(_) => [
      "! Your records can't be read, so their file is left as it is. !",
      "New times will last only until you quit.",
    ]
    :unsaved(_) => [
      "! Your new record wasn't saved. !",
      "Saving will be tried again when you quit.",
    ]
  }
}

fn step_name(step: Size) -> Text { "{step + 1} {steps.all[step].title}" }

// The steps are in two columns, to leave room for the help.
fn record_lines(game: Game) -> List<Text> {
  half = steps.all.size / 2
  var lines = aligned(List.filled_by<List<Text>>(half, step => [
    step_name(step),
    step_status(game, step),
    "  {step_name(half + step)}",
    step_status(game, half + step),
  ]))

  var totals = List<Text>()
  if game.records.run_ticks() is some(best) { totals.push("Best run {format_time(best)}") }
  if game.records.sum_of_steps() is some(sum) { totals.push("Sum of bests {format_time(sum)}") }
  if not totals.is_empty() { lines.push(totals.join("      ")) }
  lines
}

fn step_status(game: Game, step: Size) -> Text {
  if game.records.step_ticks(step) is some(best) { return format_time(best) }
  if game.can_practice(step) { "open" } else { "locked" }
}

fn practice_ending(game: Game) -> List<Text> {
  step = game.step
  best = game.records.step_ticks(step) else panic("a step that has been finished has a record")
  [
    "STEP {step + 1} IS DONE",
    "",
    time_line(game.ticks, game.is_step_record(step, game.ticks)),
    "Best {format_time(best)}",
    "",
    "[ Enter: Try again ]   [ T: Title ]   [ Q: Quit ]",
  ]
}

fn time_line(ticks: Size, is_record: Bool) -> Text {
  "Time {format_time(ticks)}{if is_record { "  {record_mark}" } else { "" }}"
}

fn run_ending(game: Game) -> List<Text> {
  table_rows = List.filled_by<List<Text>>(steps.all.size, step => {
    ticks = game.step_ticks(step)
    [
      step_name(step),
      if ticks is some(time) { format_time(time) } else { "Skipped" },
      if game.split(step) is some(split) { format_split(split) } else { "" },
      if ticks is some(time) and game.is_step_record(step, time) { record_mark } else { "" },
    ]
  })

  ["YOU GOT OUT", ""] + aligned(table_rows) + [
    "",
    time_line(game.ticks, game.is_run_record()),
    best_run_line(game),
    "",
    "Setup will continue without you.",
    "Now installing update 1 of 4,096...",
    "",
    "[ Enter: Reinstall ]   [ T: Title ]   [ Q: Quit ]",
  ]
}

// A run with a skip is never the best, however quick it was.
fn best_run_line(game: Game) -> Text {
  best = game.records.run_ticks() else return "A best run needs all six steps."
  if game.skipped.is_empty() and game.ticks <= best {
    "That's your best so far."
  } else {
    "Best {format_time(best)}"
  }
}

// Returns lines of one length, so that their columns still line up once they're centered.
fn aligned(cells: [List<Text>]) -> List<Text> {
  var lines = List.filled(cells.size, Text())
  for column in 0..cells[0].size {
    width = cells.map(row => row[column].size).max() else panic("there are no rows")
    if width == 0 { continue }
    for at, row in cells {
      if column > 0 { lines[at].add("  ") }
      lines[at].add(row[column].pad_end(width))
    }
  }

  lines
}

// The first line is the heading.
fn dialog(edit field: Frame, lines: [Text]) {
  widest = lines.map(line => line.char_count()).max() else return
  (width, height) = (widest + 6, lines.size + 4)
  (left, top) = ((field.columns - width) / 2, (field.rows - height) / 2)
  paper = Style { color: draw.backdrop, background: :numbered(252) }
  box(edit field, (left, top), (width, height), paper)
  for row, line in lines {
    field.put(left + (width - line.char_count()) / 2, top + 2 + row, line, Style {
      ..paper,
      bold: row == 0,
    })
  }
}

fn box(edit frame: Frame, at: (Int, Int), size: (Int, Int), style: Style) {
  (inside, bottom) = (size.0 - 2, at.1 + size.1 - 1)
  frame.put(at.0, at.1, "┌{"─".repeat(inside)}┐", style)
  for row in at.1 + 1..bottom { frame.put(at.0, row, "│{" ".repeat(inside)}│", style) }
  frame.put(at.0, bottom, "└{"─".repeat(inside)}┘", style)
}
