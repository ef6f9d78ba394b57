// Almost Finished Installing: a platform game that's played on progress bars.
import cli
import io
import screen_io { ScreenIo }
import terminal
import extra/term_ui as ui
import ./game { Game }
import ./keeper { Keeper, find_place }
import ./keyboard
import ./record_file
import ./timing { format_time }
import ./view

// The only way that it changes a file is by a save, which merges.
claim never uses files except [files.read, record_file.save]

// Climb out of an endless installation, on the filled parts of its progress bars.
data Options is cli.Cli {
  records: cli.File?,  // keep the records in this file
}

data App { game: Game, shows_ghost: Bool = true, keeper: Keeper }

// How long the program has to finish after a signal such as SIGTERM.
const time_to_stop = 5s

// Takes over the terminal, runs the view until it ends, and then puts the terminal back.
fn run_on_screen(edit app: App) -> ui.Ending {
  (ending, received) = terminal.full_screen(
    time_to_stop,
    screen => with ScreenIo = screen.io(), ScreenIo = keyboard.LowercaseP {} {
      ui.run(
        edit app,
        keyboard.options,
        (edit draft, edit provider) => with ui.View = edit provider {
          view.show(edit draft.game, edit draft.shows_ghost, edit draft.keeper)
        },
      )
    },
  )

  // If a signal stopped the program, it exits by that signal once main has returned.
  if received is some(signal) { Signals.exit_with_signal(signal) }
  ending
}

fn main() -> u8 {
  options = cli.read<Options>("almost-finished") catch e { return cli.report(e) }
  (record_keeper, records) = Keeper.open(find_place(options.records))
  var app = App { game: Game.new(records), keeper: record_keeper }
  ending = run_on_screen(edit app) catch e {
    return io.report(1, "almost-finished: can't use the terminal: {e}")
  }

  if app.keeper.status is :unsaved(_) { app.keeper.save(edit app.game) }
  if app.game.records.run_ticks() is some(best) { Console.print("Best time: {format_time(best)}") }
  match app.keeper.status {
    :saved => {}
    :unreadable(why) =>
      io.print_error("almost-finished: the records can't be read, and weren't saved: {why}")
    :unsaved(why) => io.print_error("almost-finished: the records weren't saved: {why}")
  }

  match ending {
    :quit => 0
    :interrupted => 130  // as a shell reports Ctrl-C
  }
}
