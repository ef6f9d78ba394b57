// A Session runs the view with no terminal.
import ./stages

// Returns the scene after these keys are typed and one tick has passed.
fn after_keys(keys: Str) -> Scene {
  var scene = Scene.new(stages.all[0]), session = ui.Session.new((80, 24))
  session.send_keys(keys)
  _ = session.render((edit provider) => with ui.View = edit provider { show(edit scene) })
  session.advance(tick_time)
  _ = session.render((edit provider) => with ui.View = edit provider { show(edit scene) })
  scene
}

test "the arrows, the letters and Space move the cursor" {
  expect after_keys(each("\x1b[D", "a")).player.x == 2
  expect after_keys(each("\x1b[C", "d")).player.x == 4
  expect after_keys(each("\x1b[A", "w", " ")).player.y == 18
  expect after_keys(each("d\x1b[B", "ds")).player.x == 3
}
