// The keys that move, pause and quit, the help, and the terminal's size. The view's other subjects
// have files of their own: ghost, practice, roll_back, saving, skips and splits.
import system { FakeDisk }
import ./game { Mode }
import ./helpers/made_up { records_of }
import ./helpers/pilot
import ./helpers/sitting { Sitting }
import ./records { Run }

with Fs, Disk, FileInfo, FileControl = FakeDisk.new()

// Returns where the cursor is, one tick after these keys begin a run.
fn place_after(keys: Str) -> (Int, Int) {
  var sitting = Sitting.new()
  sitting.press("\r{keys}", 1)
  (sitting.game.scene.player.x, sitting.game.scene.player.y)
}

test "the arrows, the letters and Space move the cursor" {
  expect place_after(each("\x1b[D", "a", "A")) == (2, 19)
  expect place_after(each("\x1b[C", "d")) == (4, 19)
  expect place_after(each("\x1b[A", "w", " ")) == (3, 18)
  expect place_after(each("d\x1b[B", "ds")) == (3, 19)
}

test "the first step says that the door is the goal" {
  var sitting = Sitting.new()
  sitting.press("\r")
  expect sitting.screen().contains("The door is the goal.")
}

test "README.md's first keys stomp readme.txt, from anywhere under its solid half" {
  var sitting = Sitting.new()
  sitting.press("\rd", each(7..=16))
  sitting.press("aw", 14)
  sitting.press("s", 1)
  for caption in ["✓ readme.txt 6/6", "Unpacking 9/13 69%", "Installing 14/24 58%"] {
    expect sitting.screen().contains(caption)
  }
}

test "the clock starts at Enter, and stops while the game is paused" {
  var sitting = Sitting.new()
  sitting.press("d", 5)
  expect sitting.screen().contains("I accept") and sitting.screen().contains("0:00.00")

  sitting.press("\r", 10)
  sitting.press(each("p", "\x1b"), 10)
  expect sitting.screen().contains("PAUSED") and sitting.screen().contains("0:00.70")

  sitting.press("d")
  sitting.press(each("p", "\r"), 10)
  expect sitting.screen().contains("0:01.40") and sitting.game.scene.player.x == 3
}

fn sitting_in(mode: Mode) -> Sitting {
  var sitting = Sitting.new()
  match mode {
    :title => {}
    :playing => sitting.press("\r", 1)
    :paused => sitting.press("\rp")
    :escaped => {
      sitting.press("\r")
      pilot.replay(edit sitting.game, pilot.game_keys())
    }
  }

  expect sitting.game.mode == mode
  sitting
}

test "P is offered just when it brings up the help, and Enter and Q work wherever they're offered" {
  mode = each(Mode.all)
  var for_p = sitting_in(mode), for_enter = sitting_in(mode), for_q = sitting_in(mode)
  offers = for_p.screen()
  for_p.press("p")
  for_enter.press("\r")
  for_q.press("q")
  expect offers.contains("P: help") == for_p.screen().contains("PAUSED")
  expect offers.contains("[ Enter: ") == (for_enter.game.mode != mode)
  expect for_q.session.has_quit()
}

test "the title and the pause both tell of G, T and the numbers" {
  var sitting = sitting_in(each(Mode.title, Mode.paused))
  expect sitting.screen().contains("G hide or show the ghost    T title, from a pause")
  expect sitting.screen().contains("1-6")
}

test "a terminal that's too small pauses the game" {
  var sitting = Sitting.new()
  sitting.press("\r", 2)
  sitting.session.resize(each((79, 24), (80, 23)))
  sitting.press("", 5)
  expect sitting.screen().contains("needs 80 by 24")

  sitting.session.resize((120, 40))
  expect sitting.screen().contains("PAUSED") and sitting.screen().contains("0:00.14")
}

test "N and T work in a pause that a small terminal hides" {
  var sitting = Sitting.new()
  sitting.press("\r", 10)
  sitting.session.resize((79, 24))
  sitting.press("", 5)

  (key, dialog, number, clock) =
    each(("n", "PAUSED", 2, "0:00.70"), ("t", "I accept", 1, "0:00.00"))
  sitting.press(key)
  sitting.session.resize((80, 24))
  expect sitting.screen().contains(dialog)
  expect sitting.top_border().contains("Step {number} of 6") and sitting.clock() == clock
}

test "a screen of any size can be drawn" (columns: u8, rows: u8) {
  var sitting = Sitting.new()
  sitting.session.resize((Int(columns), Int(rows)))
  expect sitting.screen().contains("I accept") == (columns >= 80 and rows >= 24)
}

test "every dialog fits inside the field, even with times of over an hour" {
  set_time_limit(120s)
  var records = records_of(List.filled_by<(Size, Size)>(6, step => (step, 90_000)))
  records.offer_run(Run { doors: List.filled_by(6, step => 90_000 * (step + 1)) })

  var sitting = Sitting { ..Sitting.new(), game: Game.new(records) }
  expect sitting.is_boxed()
    and sitting.row("Best run") == "Best run 630:00.00 Sum of bests 630:00.00"
  sitting.press("\rp")
  expect sitting.is_boxed()

  sitting.press("p")
  pilot.replay(edit sitting.game, pilot.keys_before(4))
  expect sitting.top_border().contains(" Resolving dependencies ─")
    and sitting.top_border().contains("P: help")
  expect sitting.split().starts_with("-419:")

  pilot.replay(edit sitting.game, pilot.step_keys(4) + pilot.step_keys(5))
  expect sitting.is_boxed() and sitting.screen().count("New record") == 7
}
