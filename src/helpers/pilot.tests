// Makes the keys that tests play: a list with the move, if any, that comes before each tick. Most
// are worked out from a route, which is a list of what a player would do.
import ../game { Game }
import ../player { Move }
import ../scene { Scene }
import ../steps
import ./walkthrough

pub type Action =
  // Runs until the cursor is in this column, and keeps running.
  | run_to(Int)
  | jump
  | stop
  // These two wait until the cursor is standing.
  | stomp
  | land
  | wait(ticks: Int)

// Reads actions such as "to 8, jump, wait 4, stomp", on any number of lines.
pub fn parse(route: Str) -> List<Action> {
  route.replace("\n", ",").split(',').map(action => {
    (word, rest) = action.trim().cut(' ')
    match (word, rest?.to_int()) {
      ("to", some(x)) => Action.run_to(x)
      ("wait", some(ticks)) => Action.wait(ticks)
      ("jump", none) => Action.jump
      ("stop", none) => Action.stop
      ("stomp", none) => Action.stomp
      ("land", none) => Action.land
      else => panic("{action} isn't an action")
    }
  })
}

// A route that's still waiting after this many ticks has gone wrong.
const patience = 150

// Returns the key, if any, that was pressed before each tick. It stops at the door.
pub fn follow(edit scene: Scene, route: [Action]) -> List<Move?> {
  var keys = List<Move?>()
  for action in route {
    var ticks = 0
    while not scene.is_through_door() and not is_over(action, scene, ticks) {
      if ticks == patience {
        panic("{action} ended at {scene.player.x}, {scene.player.y}")
      }

      key = key_for(action, scene, ticks)
      if key is some(move) { scene.press(move) }
      keys.push(key)
      scene.tick()
      ticks += 1
    }
  }

  keys
}

fn is_over(action: Action, scene: Scene, ticks: Int) -> Bool {
  match action {
    :run_to(x) => scene.player.x == x
    :jump | :stop => ticks == 1
    :stomp | :land => ticks > 0 and scene.player.motion is :standing
    :wait(length) => ticks == length
  }
}

fn key_for(action: Action, scene: Scene, ticks: Int) -> Move? {
  player = scene.player
  match action {
    :run_to(x) if x < player.x and player.heading is not :left => Move.left
    :run_to(x) if x > player.x and player.heading is not :right => Move.right
    :stop if player.heading is :left => Move.right
    :stop if player.heading is :right => Move.left
    :jump => Move.jump
    :stomp if ticks == 0 => Move.stomp
    else => none
  }
}

// The keys that follow this route from where the scene is now.
pub fn keys_for(scene: Scene, route: Str) -> List<Move?> {
  var rehearsal = copy scene
  follow(edit rehearsal, parse(route))
}

// No key for this many ticks.
pub fn idle(ticks: Size) -> List<Move?> { List.filled<Move?>(ticks, none) }

// The walkthrough of this step.
pub fn step_keys(step: Size) -> List<Move?> {
  keys_for(Scene.new(steps.all[step]), walkthrough.routes[step])
}

// The walkthroughs that take a run to the start of this step.
pub fn keys_before(step: Size) -> List<Move?> { List.filled_by(step, step_keys).join([]) }

// The walkthroughs that take a run to the exit.
pub fn game_keys() -> List<Move?> { keys_before(steps.all.size) }

// The walkthrough of this step, after standing still for long enough that it takes this many ticks.
pub fn keys_taking(step: Size, ticks: Size) -> List<Move?> {
  keys = step_keys(step)
  idle(ticks - keys.size) + keys
}

// A run whose steps take these times, from the step `first` on.
pub fn run_keys(times: [Int], first: Size = 0) -> List<Move?> {
  List.filled_by(times.size, at => keys_taking(first + at, times[at])).join([])
}

// The step times of a run that takes 2:06.00.
pub const even_run: List<Int> = [300, 300, 300, 300, 300, 300]

// A quick way through step 1, which takes 79 ticks. Each key comes just before its tick.
pub fn quick_welcome() -> List<Move?> {
  var keys = idle(79)
  for tick in [1, 28, 50] { keys[tick - 1] = Move.right }
  for tick in [24, 30, 40, 46, 52, 69] { keys[tick - 1] = Move.jump }
  for tick in [27, 43, 49] { keys[tick - 1] = Move.stomp }
  keys[44 - 1] = Move.left
  keys
}

pub table letter_for(move: Move) -> Str {
  :left  => "a"
  :right => "d"
  :jump  => "w"
  :stomp => "s"
}

// Presses each key, if there is one, and lets a tick pass, without drawing anything.
pub fn replay(edit game: Game, keys: [Move?]) {
  for key in keys {
    if key is some(move) { game.press(move) }
    game.tick()
  }
}
