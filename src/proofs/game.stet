// **The ghost changes nothing.** A ghost is part of a record, so these compare two games that may
// differ in their records. Whether it's shown isn't part of a game at all.
part of game

fn is_same_play(a: Game, b: Game) -> Bool {
  a.mode == b.mode
    and a.is_practice == b.is_practice
    and a.step == b.step
    and a.scene == b.scene
    and a.ticks == b.ticks
    and a.doors == b.doors
    and a.skipped == b.skipped
}

// All that can happen between the start of a run or an attempt and the return to the title.
pub type Input = tick | press(Move) | roll_back | skip | pause | play

fn receive(edit game: Game, input: Input) {
  match input {
    :tick => game.tick()
    :press(move) => game.press(move)
    :roll_back => game.roll_back()
    :skip => game.skip()
    :pause => game.pause()
    :play => game.play()
  }
}

pub fn records_change_no_play(take a: Game, take b: Game, input: Input) -> Bool {
  claim result

  if not is_same_play(a, b) { return true }
  receive(edit a, input)
  receive(edit b, input)
  is_same_play(a, b)
}
