// Tries every way to play a step, with any number of keys between two ticks.
import ../game { Game }
import ../player { Move, Player }
import ../work { Count }

// All that can change in a scene apart from the cursor. A folder holds what the counts lack.
data Progress { counts: List<Count>, warnings: List<Size?> }

// `progress` is an index into a search's `examples`.
pub data Position { progress: Size, player: Player }

pub type Search {
  // The first game that was seen with each state of the bars and the folders.
  pub readonly examples: List<Game> = [],
  pub readonly positions: List<Position> = [],
  // For each position, whether some play leads from it through the door with no roll back.
  pub readonly can_win: List<Bool> = [],
  sources: List<List<Size>> = [],
  progress_indexes: Map<Progress, Size> = Map(),
  position_indexes: Map<Position, Size> = Map(),
  waiting: List<(Size, Game)> = [],
}

pub fn Search.new(start: Game) -> Search {
  var search = Search {}, winners = List<Size>()
  _ = search.index_of(start)
  while search.waiting.pop() is some((at, game)) {
    for key in Move.all.map(move => some(move)) + [none] {
      var next = copy game
      if key is some(move) { next.press(move) } else { next.tick() }
      if next.doors.size > start.doors.size {
        winners.push(at)
      } else {
        reached = search.index_of(next)
        search.sources[reached].push(at)
      }
    }
  }

  while winners.pop() is some(at) {
    if not search.can_win[at] { winners.extend(search.sources[at]) }
    search.can_win[at] = true
  }

  search
}

// Returns the index of this game's position, which is added and left to be explored if it's new.
fn Search.index_of(edit self, take game: Game) -> Size {
  warnings = game.scene.folders.map(folder => folder.ticks_warned)
  progress: Size = @progress_indexes.get_or_insert(
    Progress { counts: game.scene.work.counts, warnings },
    @examples.size,
  )
  if progress == @examples.size { @examples.push(game) }

  position = Position { progress, player: game.scene.player }
  index: Size = @position_indexes.get_or_insert(position, @positions.size)
  if index == @positions.size {
    @positions.push(position)
    @can_win.push(false)
    @sources.push([])
    @waiting.push((index, game))
  }

  index
}
