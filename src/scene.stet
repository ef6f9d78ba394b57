// One step while it's being played: its bars, its folders, its door and the cursor.
part scene_terms, proofs/scene

import ./folder { Folder, is_one_tick_on, warning_ticks }
import ./player {
  Floor, Move, Player, field_rows, gives_way, has_floor, moves_a_cell_at_most, ticks_aloft,
}
import ./layout { Bar, Door, Icon, Layout, Track, door_width }
import ./work { Node, Work, is_part_of, only_finishes, units_for }

// A bar has the same index in `tracks` as in `work`. Its length isn't stored anywhere.
pub type Scene {
  pub readonly tracks: List<Track> = [],
  pub readonly work: Work,
  pub readonly folders: List<Folder>,
  pub readonly door: Door,
  pub readonly player: Player,
  start: (Int, Int),
}
  claim @tracks.size == @work.nodes.size
  claim @player.y < field_rows and @start.1 + 1 < field_rows
  // **No floor goes without warning.** A bar shrinks only after a folder has flashed it in full.
  claim every pub method { shrinks_only_after_warning(old self, self) }
  // The player is told to roll back only when no play could open the door again.
  claim every pub method {
    if is_covered_for_good(old self) { is_covered_for_good(self) }
  }
  // **What I see is what I stand on,** whatever a slide or a stomp has done to the bars.
  claim every pub method {
    if stands_only_on_floor(old self) { stands_only_on_floor(self) }
  }

pub fn Scene.new(layout: Layout) -> Scene {
  claim stands_only_on_floor(result)

  (start, player) = (layout.start, Player.new(layout.start.0, layout.start.1))
  folders = layout.folders.map(icon => Folder.new(icon))
  var scene = Scene { work: Work.new(), folders, door: layout.door, player, start }
  scene.add_bar(layout.root, none)
  scene.player = scene.player_at_start()
  scene
}

fn Scene.player_at_start(self) -> Player { Player.placed(@start.0, @start.1, @floors()) }

fn Scene.add_bar(edit self, bar: Bar, parent: Size?) {
  index = @work.add_bar(Node { parent, is_task: bar is not :parent(_, _) })
  match bar {
    :parent(track, children) => {
      @tracks.push(track)
      for child in children { @add_bar(child, index) }
    }
    :task(track, done, known) => {
      @tracks.push(track)
      @work.add(index, done, known)
    }
    :hidden(track, units, name) => {
      @tracks.push(track)
      edit folder =
        @folders.first_where(each => each.icon.name == name) else panic("no folder is named {name}")
      folder.hide(index, units)
    }
  }
}

// The floor of each bar. The cursor stands on these, and the screen draws them.
pub fn Scene.floors(self) -> List<Floor> {
  claim result.size == @tracks.size
  claim every bar, track in @tracks {
    result[bar].x == track.x
      and result[bar].y == track.y
      and result[bar].length == length_of(self, bar)
  }

  claim every x: Int, y: Int { has_floor(result, x, y) == is_filled(self, x, y) }

  List.filled_by(@tracks.size, bar => {
    track = @tracks[bar]
    Floor { x: track.x, y: track.y, length: @work.counts[bar].length(track.width) }
  })
}

// The floors as they'd be at the end of a stomp from here, however far it drops.
pub fn Scene.floors_after_stomp(self) -> List<Floor> {
  var after = copy self
  after.press(:stomp)
  while after.player.motion is :stomping and not after.is_through_door() { after.tick() }

  after.floors()
}

// The floors as they'll be once the folders that have been touched are empty.
pub fn Scene.floors_after_slide(self) -> List<Floor> {
  @floors_after_emptying(folder => folder.is_touched())
}

fn Scene.floors_after_emptying(self, is_emptied: fn(Folder) -> Bool) -> List<Floor> {
  claim result.size == @tracks.size
  claim every bar, track in @tracks {
    result[bar].x == track.x
      and result[bar].y == track.y
      and result[bar].length == share(
        @work.counts[bar].done,
        @work.counts[bar].known + @folders.sum(folder => if is_emptied(folder) {
          units_for(folder.hidden_work, @work.nodes, bar)
        } else {
          0
        }),
        track.width,
      )
  }

  var after = copy self
  for at, folder in @folders {
    invariant after.work.nodes == @work.nodes
    invariant every bar, count in @work.counts {
      after.work.counts[bar].done == count.done
        and after.work.counts[bar].known
          == count.known + @folders[..at].sum(each => if is_emptied(each) {
            units_for(each.hidden_work, @work.nodes, bar)
          } else {
            0
          })
    }

    if is_emptied(folder) { after.work.discover(folder.hidden_work) }
  }

  after.floors()
}

// Returns whether this folder is warning that the bar is about to get more work.
pub fn Scene.is_flashing(self, folder: Folder, bar: Size) -> Bool {
  claim result == (folder.ticks_warned is not none and has_work_for(folder, @work.nodes, bar))

  folder.is_touched() and folder.hidden_work.any(task => @work.counts_toward(task, bar))
}

// A task has no track until all of its work is known, so that a stomp finishes it for good.
pub fn Scene.is_revealed(self, bar: Size) -> Bool {
  claim result == is_counted(@folders, bar)

  not @folders.any(folder => folder.hidden_work.has(bar))
}

pub fn Scene.is_task_finished(self, name: Str) -> Bool {
  bar = @tracks.find_where(track => track.name == name) else panic("no task is named {name}")
  @is_revealed(bar) and @work.counts[bar].done == @work.counts[bar].known
}

pub fn Scene.is_door_shut(self) -> Bool {
  claim result == is_door_covered(self)

  is_held_shut(@door, @floors())
}

// Returns whether the door would stay shut even if every folder were opened. Stomps only lengthen
// bars, so the step then has to be rolled back.
pub fn Scene.is_door_sealed(self) -> Bool {
  claim result == is_covered_for_good(self)
  claim if result { is_door_covered(self) }

  proof none_is_below_its_least(self)
  is_held_shut(@door, @floors_after_emptying(_ => true))
}

fn is_held_shut(door: Door, floors: [Floor]) -> Bool {
  claim result == any x in door.x..door.x + door_width { has_floor(floors, x, door.y - 1) }

  for x in door.x..door.x + door_width {
    if has_floor(floors, x, door.y - 1) { return true }
  }

  false
}

pub fn Scene.is_through_door(self) -> Bool {
  claim result == is_in_open_door(self)

  @door.covers(@player.x, @player.y) and not @is_door_shut()
}

pub fn Scene.press(edit self, move: Move) {
  // A key changes only what the cursor will do, and wins it no time in the air.
  claim self == Scene { ..old self, player: @player }
  claim @player.x == (old @player).x and @player.y == (old @player).y
  claim ticks_aloft(@player.motion) <= ticks_aloft((old @player).motion)

  @player.press(move)
}

pub fn Scene.tick(edit self) {
  // A warning starts just when the cursor touches its folder, and no tick of it is skipped.
  claim @folders.size == (old @folders).size
  claim every at, before in old @folders {
    is_one_tick_on(before, @folders[at], is_on_icon(@player, before.icon))
  }

  // Work moves from the folders to the bars, and none is made up or lost.
  claim every bar in 0..@tracks.size { total_work(self, bar) == total_work(old self, bar) }

  // A stomp finishes all of the task that it hits, and no other work is ever done or undone.
  claim every bar, node in @work.nodes {
    if node.is_task {
      @work.counts[bar].done
        == if is_stomped(old @player, self, bar) {
          @work.counts[bar].known
        } else {
          (old @work).counts[bar].done
        }
    }
  }

  // The cursor drops a row at a time, into a cell that's empty once this tick's slide is over. Only
  // its own stomp can then fill that cell.
  claim if @player.y > (old @player).y {
    @player.y == (old @player).y + 1
      and ((old @player).motion is :stomping or not is_filled(self, @player.x, @player.y))
      and (not is_filled(old self, @player.x, @player.y) or is_row_sliding(old self, @player.y))
  }

  // There's no short cut to a door, or past a folder.
  claim stays_near_or_starts_over(old @player, self)

  // With no filled cell below it, the cursor is on its way down, or is leaving the last row.
  claim (old @player).y == field_rows - 1
    or is_filled(self, @player.x, (old @player).y + 1)
    or @player.motion is :standing
    or gives_way(old @player, @player)

  @discover_work()
  @move_player()
  touch_folders(edit @folders, @player)
}

fn touch_folders(edit folders: List<Folder>, cursor: Player) {
  claim folders.size == (old folders).size
  claim every at, before in old folders {
    folders[at].icon == before.icon
      and folders[at].hidden_work == before.hidden_work
      and folders[at].ticks_warned
        == if is_on_icon(cursor, before.icon) {
          some(before.ticks_warned else 0)
        } else {
          before.ticks_warned
        }
  }

  for edit folder in folders {
    if folder.icon.covers(cursor.x, cursor.y) { folder.touch() }
  }
}

fn Scene.discover_work(edit self) {
  claim @work.nodes == (old @work).nodes and @folders.size == (old @folders).size
  claim every at, before in old @folders { is_one_tick_on(before, @folders[at], false) }
  claim every bar in 0..@tracks.size { total_work(self, bar) == total_work(old self, bar) }
  claim every x: Int, y: Int {
    if is_filled(old self, x, y) { is_filled(self, x, y) or is_row_sliding(old self, y) }
  }

  claim every bar, count in (old @work).counts { @work.counts[bar].done == count.done }
  claim every bar, count in (old @work).counts {
    @work.counts[bar] == count
      or any folder in old @folders { has_warned_of(folder, @work.nodes, bar) }
  }

  for edit folder in @folders {
    if folder.tick() is some(task) { @work.add(task, done: 0, known: 1) }
  }
}

fn Scene.move_player(edit self) {
  claim only_finishes(old @work, @work)
  claim every bar, count in (old @work).counts {
    if @work.nodes[bar].is_task {
      @work.counts[bar].done
        == if is_stomped(old @player, self, bar) { count.known } else { count.done }
    }
  }

  claim stands_only_on_floor(self) and stays_near_or_starts_over(old @player, self)
  claim if @player.y > (old @player).y {
    @player.y == (old @player).y + 1 and not is_filled(old self, @player.x, @player.y)
  }

  claim (old @player).motion is :stomping or @work == old @work
  claim (old @player).y == field_rows - 1
    or is_filled(self, @player.x, (old @player).y + 1)
    or @player.motion is :standing
    or gives_way(old @player, @player)

  // A stomp may start on a task, or reach one in this tick.
  var moved = @player
  is_stomping = moved.motion is :stomping
  if is_stomping { @complete_task_below(moved) }
  moved.tick(@floors())
  if is_stomping { @complete_task_below(moved) }

  @player = if moved.y < field_rows { moved } else { @player_at_start() }
}

// The empty part of a task can be stomped too. It then fills, and catches the cursor.
fn Scene.complete_task_below(edit self, cursor: Player) {
  claim only_finishes(old @work, @work)
  claim every x: Int, y: Int {
    if is_filled(old self, x, y) { is_filled(self, x, y) }
  }

  claim every bar, count in (old @work).counts {
    if @work.nodes[bar].is_task {
      @work.counts[bar].done
        == if is_in_reach(old self, bar, cursor.x, cursor.y) { count.known } else { count.done }
    }
  }

  for bar, track in @tracks {
    is_below = track.y == cursor.y + 1 and track.x <= cursor.x < track.x + track.width
    if is_below and @work.nodes[bar].is_task and @is_revealed(bar) { @work.complete(bar) }
  }
}
