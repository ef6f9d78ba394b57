// A player at the game, who types keys and reads the window, with no terminal. The game saves its
// records, so a test that uses one needs a FakeDisk.
import extra/term_ui as ui
import extra/tui { Frame }
import ../game { Game }
import ../keeper { Keeper, Place }
import ../keyboard
import ../player { Move }
import ../steps
import ../timing { tick_time }
import ../view
import ./pilot
import ./sight { Sight }

pub data Sitting { game: Game, session: ui.Session, shows_ghost: Bool = true, keeper: Keeper }

// Starts the game on the records in this folder.
pub fn Sitting.new(folder: Path = "data") -> Sitting {
  (keeper, records) = Keeper.open(Place { folder, file: "{folder}/records" })
  Sitting { game: Game.new(records), session: ui.Session.new((80, 24)), keeper }
}

// At the title, with a best run in which every step took 300 ticks.
pub fn Sitting.with_best_run() -> Sitting {
  var sitting = Sitting.new()
  sitting.press("\r")
  pilot.replay(edit sitting.game, pilot.run_keys(pilot.even_run))
  sitting.press("t")
  sitting
}

// Types the keys, and then lets this many ticks pass.
pub fn Sitting.press(edit self, keys: Str, ticks: Int = 0) {
  @session.send_keys(keys, uses_alt: keyboard.options.uses_alt)
  _ = @frame()
  for _ in 0..ticks {
    @session.advance(tick_time)
    _ = @frame()
  }
}

// Types each key, if there is one, and lets a tick pass.
pub fn Sitting.play(edit self, keys: [Move?]) {
  for key in keys {
    @press(if key is some(move) { pilot.letter_for(move) } else { "" }, 1)
  }
}

// Plays these keys, and lets the view see only the last tick, which is the one that saves.
pub fn Sitting.finish(edit self, keys: [Move?]) {
  pilot.replay(edit @game, keys[..keys.size - 1])
  @play(keys[keys.size - 1..])
}

pub fn Sitting.frame(edit self) -> Frame {
  @session.render((edit provider) => with ui.View = edit provider {
    view.show(edit @game, edit @shows_ghost, edit @keeper)
  })
}

pub fn Sitting.look(edit self) -> Sight { Sight.new(@frame()) }

pub fn Sitting.screen(edit self) -> Text { @frame().text() }

pub fn Sitting.top_border(edit self) -> Text { @screen().lines()[0] }

pub fn Sitting.clock(edit self) -> Text {
  words = @top_border().words().map(word => "{word}")
  words[words.size - 2]
}

pub fn Sitting.split(edit self) -> Text {
  border = @top_border()
  border.words().filter(word => word.starts_with("+") or word.starts_with("-")).join(" ")
}

// Returns the words of the first line on the screen that has this text, from there to its box's
// edge.
pub fn Sitting.row(edit self, start: Str) -> Text {
  screen = @screen()
  (_, some(rest)) = screen.cut_text("  {start}") else panic("there's no {start} in {screen}")
  "{start}{rest.cut_text("│").0}".words().list().join(" ")
}

// Returns what the title says of each step.
pub fn Sitting.steps(edit self) -> List<Text> {
  List.filled_by(6, step => {
    name = "{step + 1} {steps.all[step].title}"
    copy (@row(name)[name.size..].words().first() else panic("nothing follows {name}"))
  })
}

// Returns the column and row of the field that this glyph is in, if it's anywhere.
pub fn Sitting.place_of(edit self, glyph: Char) -> (Int, Int)? {
  screen = @screen()
  for row, line in screen.lines() {
    if line.char_list().find(glyph) is some(column) { return (column - 1, row - 1) }
  }

  none
}

// Whether the corners of both the window and a dialog are on the screen.
pub fn Sitting.is_boxed(edit self) -> Bool {
  screen = @screen()
  ["┌", "┐", "└", "┘"].all(corner => screen.count(corner) == 2)
}
