// One stage while it's being played: its bars, its door and the cursor.
import ./player { Floor, Move, Player, field_rows }
import ./stage { Bar, Door, Stage, Track }
import ./work { Node, Work }

// A bar has the same index in `tracks` as in `work`. Its length isn't stored anywhere.
pub type Scene {
  pub readonly tracks: List<Track> = [],
  pub readonly work: Work,
  pub readonly door: Door,
  pub readonly player: Player,
  start: Player,
}

pub fn Scene.new(stage: Stage) -> Scene {
  start = Player.new(stage.start.0, stage.start.1)
  var scene = Scene { work: Work.new(), door: stage.door, player: start, start }
  scene.add_bar(stage.root, none)
  scene
}

fn Scene.add_bar(edit self, bar: Bar, parent: Size?) {
  index = @work.add_bar(Node { parent, is_task: bar is not :parent(_, _) })
  match bar {
    :parent(track, children) => {
      @tracks.push(track)
      for child in children { @add_bar(child, index) }
    }
    :task(track, done, known) => {
      @tracks.push(track)
      @work.add(index, done, known)
    }
  }
}

// The floor of each bar. The cursor stands on these, and the screen draws them.
pub fn Scene.floors(self) -> List<Floor> {
  claim result.size == @tracks.size
  claim every bar, track in @tracks {
    result[bar] == Floor { x: track.x, y: track.y, length: @work.counts[bar].length(track.width) }
  }

  List.filled_by(@tracks.size, bar => {
    track = @tracks[bar]
    Floor { x: track.x, y: track.y, length: @work.counts[bar].length(track.width) }
  })
}

// The floors as they'd be if the cursor stomped the task that's right below it.
pub fn Scene.floors_after_stomp(self) -> List<Floor> {
  var after = copy self
  after.complete_task_below()
  after.floors()
}

pub fn Scene.is_through_door(self) -> Bool { @door.covers(@player.x, @player.y) }

pub fn Scene.press(edit self, move: Move) { @player.press(move) }

pub fn Scene.tick(edit self) {
  // A stomp may start on a task, or reach one in this tick.
  is_stomping = @player.motion is :stomping
  if is_stomping { @complete_task_below() }
  @player.tick(@floors())
  if is_stomping { @complete_task_below() }

  if @player.y >= field_rows { @player = @start }
}

// The empty part of a task can be stomped too. It then fills, and catches the cursor.
fn Scene.complete_task_below(edit self) {
  for bar, track in @tracks {
    is_below = track.y == @player.y + 1 and track.x <= @player.x < track.x + track.width
    if is_below and @work.nodes[bar].is_task { @work.complete(bar) }
  }
}
