// What the screen shows, and what each key does.
import extra/term_ui as ui
import extra/tui { Key }
import ./draw
import ./player { Move }
import ./scene { Scene }

const tick_time = 70ms

table move_for(key: Key) -> Move? {
  :left or :char('a')             => Move.left
  :right or :char('d')            => Move.right
  :up or :char('w') or :char(' ') => Move.jump
  :down or :char('s')             => Move.stomp
  _                               => none
}

// This runs again after every key or timer, so it changes the state only inside a handler.
pub fn show(edit scene: Scene) {
  ui.intercept_keys(event => {
    :key(key, :plain) = event else return false
    move = move_for(key) else return false
    scene.press(move)
    true
  })

  if ui.is_pressed(:char('q')) { ui.quit() }
  if ui.every("tick", tick_time) { scene.tick() }
  ui.canvas((edit frame) => draw.field(edit frame, scene))
}
