// What each key does, and when the game ticks.
import extra/term_ui as ui
import extra/tui { Key }
import ./game { Game, is_at_start_of_step, is_skip, is_skippable, is_undisturbed }
import ./keeper { Keeper }
import ./keyboard
import ./timing { tick_time }
import ./window

// This runs again after every key or timer, so it changes the state only inside a handler.
pub fn show(edit game: Game, edit shows_ghost: Bool, edit keeper: Keeper) {
  ui.intercept_keys(event => {
    key = keyboard.key_of(event) else return false
    handle_key(edit game, edit shows_ghost, key)
    true
  })

  ui.with_size((columns, rows) => {
    if game.mode is :playing and ui.every("tick", tick_time) {
      if window.fits((columns, rows)) { tick(edit game, edit keeper) } else { game.pause() }
    }

    ui.canvas((edit frame) => window.paint(edit frame, game, shows_ghost, keeper.status))
  })
}

// A record is saved before the window shows it. The clock counts ticks, so the wait costs no time.
fn tick(edit game: Game, edit keeper: Keeper) {
  claim if game.records != (old game).records { Keeper.save called }

  before = copy game.records
  game.tick()
  if game.records != before { keeper.save(edit game) }
}

fn handle_key(edit game: Game, edit shows_ghost: Bool, key: Key) {
  // Only R, N in a pause, and a key that leaves the title, a pause or an ending, change a bar, a
  // folder or the clock.
  claim is_undisturbed(old game, game)
    or key is :char('r' | 'R')
    or (key is :char('n' | 'N') and (old game).mode is :paused)
    or (key is :enter and (old game).mode is :escaped)
    or (key is :char('1'..='6') and (old game).mode is :title)
    or (key is :char('t' | 'T') and (old game).mode is :paused | :escaped)

  // **I can always get out.** R restores the step at any point, and zeroes the clock only in
  // practice.
  claim if key is :char('r' | 'R') {
    game.ticks
        == (if game.is_practice and game.mode is not :escaped { 0 } else { (old game).ticks })
      and game.is_practice == (old game).is_practice
      and game.step == (old game).step
      and game.mode == (old game).mode
      and if game.mode is :title | :escaped { game == old game } else { is_at_start_of_step(game) }
  }

  // **A skip moves on by exactly one step, and never changes the clock.**
  claim if key is :char('n' | 'N') {
    game.ticks == (old game).ticks
      and if is_skippable(old game) { is_skip(old game, game) } else { game == old game }
  }

  // **The ghost changes nothing,** and nor does hiding it.
  claim if key is :char('g' | 'G') { game == old game } else { shows_ghost == old shows_ghost }

  claim game.records == (old game).records

  match if key is :char(letter) { Key.char(letter.lower_ascii()) } else { key } {
    :left | :char('a') => game.press(:left)
    :right | :char('d') => game.press(:right)
    :up | :char('w' | ' ') => game.press(:jump)
    :down | :char('s') => game.press(:stomp)
    :char('r') => game.roll_back()
    :char('n') => game.skip()
    :char('p') | :escape => if game.mode is :paused { game.play() } else { game.pause() }
    :enter => game.play()
    :char(digit) if digit is '1'..='6' => game.practice(Int(digit) - Int('1'))
    :char('g') => shows_ghost = not shows_ghost
    :char('t') => game.go_to_title()
    :char('q') => ui.quit()
    else => {}
  }
}
