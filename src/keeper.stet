// Saves one game's records as they're earned, and remembers whether that has gone wrong.
import cli
import settings
import unix
import ./game { Game, is_undisturbed }
import ./record_file
import ./records { Records }

pub data Place { folder: Path, file: Path }

pub type Status =
  | saved
  // The file couldn't be read at the start, so this game never writes to it.
  | unreadable(why: Text)
  | unsaved(why: Text)

pub type Keeper { place: Place?, pub readonly status: Status = :saved }

// Returns the file that the player named, or else the usual one, if the environment says where that
// is.
pub fn find_place(chosen: cli.File?) -> Place? {
  if chosen is some(file) {
    return Place { folder: "{file.setting().parent_folder()}", file: file.path() }
  }

  is_windows = Process.system() is :windows
  folder = try (settings.path("XDG_DATA_HOME/almost-finished")
    else (if is_windows { settings.path("LOCALAPPDATA/almost-finished") } else { none })
    else settings.path("HOME/.local/share/almost-finished"))
  Place { folder, file: "{folder}/records" }
}

// Also returns the records that the game starts with.
pub fn Keeper.open(place: Place?) -> (Keeper, Records) {
  at = place else return (Keeper { place }, Records.new())
  records = record_file.load(at.file) catch e {
    return (Keeper { place, status: :unreadable("{e}") }, Records.new())
  }

  (Keeper { place }, records)
}

// Saves the game's records, and gives it any better times that the file had.
pub fn Keeper.save(edit self, edit game: Game) {
  claim if old @status is :unreadable(_) {
    record_file.save never called and @status == old @status
  }

  claim if @status is :saved { record_file.save returned _ }
  claim is_undisturbed(old game, game) and game.mode == (old game).mode

  if @status is :unreadable(_) { return }
  place = @place else {
    @status = :unsaved("HOME isn't set, so name a file with --records")
    return
  }

  // A signal that comes now lets the save finish.
  saved = as_cleanup(() => record_file.save(place.folder, place.file, game.records)) catch e {
    @status = :unsaved("{e}")
    return
  }

  game.learn(saved)
  @status = :saved
}
