// Where the records are kept, and how they're saved. Each game is the real main on a simulated
// machine.
import file_details
import io
import system { FakeEnv }
import tasks
import unix { FakeProcess, OperatingSystem, SignalKind }
import server/scenarios {
  DiskFault, HostProcess, becomes_true, main_host, read_file_bytes, remove_file, set_disk_fault,
  start_command, write_file,
}
import extra/tui
import ./helpers/made_up { records_of }
import ./helpers/pilot { even_run, idle, run_keys }
import ./main
import ./player { Move }
import ./timing { tick_time }

fn screen(game: HostProcess) -> Text {
  var pane = tui.Pane.new(80, 24, 0)
  _ = pane.push(game.terminal_output().bytes)
  pane.frame(0).text()
}

// Whether the screen has these words, however they're spaced.
fn shows(game: HostProcess, words: Str) -> Bool {
  screen(game).words().list().join(" ").contains(words)
}

// At the title, any warning takes the story's place.
fn has_no_warning(game: HostProcess) -> Bool { shows(game, "You are a cursor") }

fn launch(arguments: Str = "--records saves/records") -> HostProcess {
  game = start_command(arguments, has_terminal: true)
  expect becomes_true(1s, () => shows(game, "I accept"))
  game
}

// Types the keys that start the clock, and then each move just before its tick.
fn play(game: HostProcess, start: Str, moves: [Move?]) {
  game.type_text(start)
  _ = tasks.sleep(tick_time / 2)
  for key in moves {
    if key is some(move) { game.type_text(pilot.letter_for(move)) }
    _ = tasks.sleep(tick_time)
  }
}

// Returns what the game prints after it has put the terminal back.
fn quit(game: HostProcess) -> Text {
  game.type_text("q")
  expect game.wait_for_exit(5s) == 0
  output = game.terminal_output()
  copy (output.cut_text("\x1b[?1049l").1 else panic("the terminal wasn't put back"))
}

test "quitting before the first door prints no time and makes no file" with scenarios {
  run_as_written()
  scenarios.run(main.main, autostart: false, () => {
    game = launch()
    play(game, "2\r", idle(10))
    expect shows(game, "Step 1 of 6") and shows(game, "0:00.70") and not shows(game, "▯")
    expect not quit(game).contains("time")
    expect main_host().edit_disk((edit disk) => not disk.is_folder("saves"))
  })
}

test "a step's record outlasts a kill, in the usual place" with scenarios {
  run_as_written()
  (setting, path) = each(
    ("UNUSED=1", "/home/me/.local/share/almost-finished/records"),
    ("XDG_DATA_HOME=/xdg", "/xdg/almost-finished/records"),
  )

  scenarios.run(main.main, autostart: false, settings: ["HOME=/home/me", setting], () => {
    first = launch("")
    play(first, "1", pilot.quick_welcome())

    // The ending is drawn once the save is over.
    expect becomes_true(1s, () => shows(first, "Time 0:05.53"))
    first.signal(:kill)

    second = launch("")
    expect shows(second, "Welcome 0:05.53") and shows(second, "hardware open")
    expect screen(second).count("locked") == 4
    expect not shows(second, "Best run") and not shows(second, "Sum")
    expect read_file_bytes(path) is not none
  })
}

test "a run is raced against an earlier game's, which quitting prints" with scenarios {
  set_time_limit(120s)
  run_as_written()
  scenarios.run(main.main, autostart: false, () => {
    first = launch()
    play(first, "\r", run_keys(even_run))
    expect quit(first).contains("Best time: 2:06.00")

    second = launch()
    play(second, "\r", run_keys([310, 280, 300, 300, 300, 320]))
    expect shows(second, "Time 2:06.70") and shows(second, "Almost finished 0:22.40 +0:00.70")
    expect shows(second, "0:19.60 -0:00.70 New record") and screen(second).count("New record") == 1

    play(second, "t", [])
    expect shows(second, "Best run 2:06.00 Sum of bests 2:04.60")
    expect quit(second).contains("Best time: 2:06.00")
    expect quit(launch()).contains("Best time: 2:06.00")
  })
}

test "a run with a skip saves the steps that it finished, and no best run" with scenarios {
  set_time_limit(120s)
  run_as_written()
  scenarios.run(main.main, autostart: false, () => {
    first = launch()
    play(first, "\r", idle(10))
    play(first, "pnnnnn", idle(10))
    expect shows(first, "Step 6 of 6") and read_file_bytes("saves/records") is none

    play(first, "p", pilot.keys_taking(5, 300))
    expect shows(first, "Welcome Skipped") and shows(first, "Time 0:21.70")
    expect not quit(first).contains("time")

    second = launch()
    expect shows(second, "Welcome open") and screen(second).count("locked") == 4
    expect shows(second, "Almost finished 0:21.00") and not shows(second, "Best run")
    play(second, "6", idle(10))
    expect shows(second, "Step 6 of 6") and shows(second, "Practice")
  })
}

test "two games on one file keep each other's better times" with scenarios {
  set_time_limit(120s)
  run_as_written()
  scenarios.run(main.main, autostart: false, () => {
    (first, second) = (launch(), launch())
    play(first, "1", pilot.quick_welcome())
    play(second, "1", idle(20) + pilot.quick_welcome())
    expect shows(second, "Time 0:06.93")
    play(second, "t2", pilot.keys_taking(1, 300))

    third = launch()
    expect shows(third, "Welcome 0:05.53") and shows(third, "hardware 0:21.00")
    play(third, "1", idle(10))
    expect screen(third).contains("▮{" ".repeat(9)}▯")
  })
}

test "a bad file is announced and left as it was, and the game can be played" with scenarios {
  run_as_written()
  scenarios.run(main.main, autostart: false, () => {
    play(launch("--records good"), "1", pilot.quick_welcome())
    good = read_file_bytes("good") else panic("nothing was saved")
    bad = each(copy "shopping list".bytes, copy good[..good.size / 2])
    write_file("bad", bad)

    game = launch("--records bad")
    expect shows(game, "records can't be read")
    play(game, "1", pilot.quick_welcome())
    play(game, "t", [])
    expect shows(game, "Welcome 0:05.53") and shows(game, "hardware open")
    expect quit(game).contains("weren't saved") and read_file_bytes("bad") == bad
  })
}

test "play goes on after a failed save, and quitting tries again" with scenarios {
  run_as_written()
  is_mended = each(false, true)
  scenarios.run(main.main, autostart: false, () => {
    main_host().run_function(() => {
      io.make_folders("saves") catch e { panic("{e}") }
      file_details.chmod("saves", 0o555) catch e { panic("{e}") }
    })

    game = launch()
    play(game, "1", pilot.quick_welcome())
    expect shows(game, "Time 0:05.53") and shows(game, "wasn't saved")
    play(game, "\r", idle(10))
    expect screen(game).contains("▮{" ".repeat(9)}▯")

    if is_mended {
      main_host().run_function(() => file_details.chmod("saves", 0o755) catch e { panic("{e}") })
    }

    expect quit(game).contains("the records weren't saved") == not is_mended
    expect shows(launch(), "Welcome 0:05.53") == is_mended
  })
}

// Returns all that the file then holds.
fn save_as_another_game(records: Records) -> Records {
  main_host().run_function(() => {
    record_file.save("saves", "saves/records", records) catch e { panic("{e}") }
  })
}

test "a kill in a save leaves the old record or the new, and SIGTERM lets it finish"
    with scenarios {
  set_time_limit(120s)
  run_as_written()
  (signal, delay) = (each(SignalKind.kill, SignalKind.term), 100ms * each(0..12))
  scenarios.run(main.main, autostart: false, () => {
    _ = save_as_another_game(records_of([(0, 80)]))
    game = launch()
    set_disk_fault(:slow(100ms))
    play(game, "1", pilot.quick_welcome())
    _ = tasks.sleep(delay)
    game.signal(signal)
    expect game.wait_for_exit(10s) is not none
    set_disk_fault(:ok)

    // Nothing that it left behind gets in the way of the next save.
    best = save_as_another_game(records_of([(1, 300)])).step_ticks(0)
    expect best == 79 or (signal is :kill and best == 80)
  })
}

test "a slow save costs no time" with scenarios {
  run_as_written()
  scenarios.run(main.main, autostart: false, () => {
    game = launch()
    set_disk_fault(:slow(500ms))
    play(game, "\r", pilot.quick_welcome() + idle(14))
    expect shows(game, "Step 1 of 6")

    // The pause is read once the save is over, when one more tick is due.
    game.type_text("p")
    expect becomes_true(60s, () => shows(game, "PAUSED"))
    expect shows(game, "Step 2 of 6") and shows(game, "0:05.60")
  })
}

const usual_file = "/home/me/.local/share/almost-finished/records"
const xdg_file = "/xdg/almost-finished/records"
const windows_file = "/win/almost-finished/records"
const kept_file = "/home/me/kept"

// Writes a file whose only record is step 1 in 0:21.00.
fn write_good_file(path: Str) {
  _ = save_as_another_game(records_of([(0, 300)]))
  write_file(path, read_file_bytes("saves/records") else panic("nothing was saved"))
  remove_file("saves/records")
}

fn make_link(at: Str, target: Str) {
  main_host().run_function(() => {
    io.make_folders(system.any_path(at.cut_last('/').0)) catch e { panic("{e}") }
    file_details.make_symlink(system.any_path(target), system.any_path(at)) catch e { panic("{e}") }
  })
}

fn is_link(at: Str, target: Str) -> Bool {
  main_host().run_function(() => {
    (file_details.link_target(system.any_path(at)) == target.bytes) catch _ { false }
  })
}

// Finishes step 1 in 0:19.60, and returns what quitting then prints.
fn finish_and_quit(game: HostProcess) -> Text {
  play(game, "1", pilot.keys_taking(0, 280))

  // The ending is drawn once the save is over.
  expect becomes_true(1s, () => shows(game, "Time 0:19.60"))
  quit(game)
}

test "records whose usual name is a link are kept in the file that it leads to" with scenarios {
  set_time_limit(120s)
  run_as_written()
  (setting, link, arguments) = each(
    ("UNUSED=1", usual_file, ""),
    ("UNUSED=1", usual_file, "--records /home/me/.local/share/almost-finished/records"),
    ("XDG_DATA_HOME=/xdg", xdg_file, ""),
  )

  scenarios.run(main.main, autostart: false, settings: ["HOME=/home/me", setting], () => {
    write_good_file(kept_file)
    make_link(link, kept_file)
    game = launch(arguments)
    expect shows(game, "Welcome 0:21.00") and not shows(game, "can't be read")
    expect finish_and_quit(game) == "" and is_link(link, kept_file)
    expect shows(launch("--records {kept_file}"), "Welcome 0:19.60")
  })
}

test "a link to something else is announced, and both it and that file are left alone"
    with scenarios {
  run_as_written()
  scenarios.run(main.main, autostart: false, settings: ["HOME=/home/me"], () => {
    write_file("/home/me/notes/hello", "hello")
    make_link(usual_file, "/home/me/notes/hello")
    game = launch("")
    expect shows(game, "records can't be read")
    expect finish_and_quit(game).contains("isn't a file of records")
    expect is_link(usual_file, "/home/me/notes/hello")
    expect read_file_bytes("/home/me/notes/hello") == "hello".bytes
  })
}

type Linking = no_link | absolute | relative | chain | dangling | whole_folder

// Lays out links of this kind for the name `records` in a folder, and returns where that leads.
fn link_up(folder: Str, linking: Linking) -> Text {
  (name, target) = ("{folder}/records", "/dotfiles/game/records")
  write_file("/dotfiles/game/notes", "hello")
  match linking {
    :no_link => return name
    :absolute | :dangling => make_link(name, target)
    :relative => make_link(name, "{"../".repeat(folder.count("/"))}dotfiles/game/records")
    :chain => {
      make_link(name, kept_file)
      make_link(kept_file, target)
    }
    :whole_folder => make_link(folder, "/dotfiles/game")
  }

  target
}

fn all_files() -> Map<Text, List<u8>> { main_host().edit_disk((edit disk) => copy disk.files) }

fn files_other_than(path: Str) -> Map<Text, List<u8>> {
  var files = all_files()
  _ = files.swap_remove(path)
  files
}

test "in each place, through each kind of link, the records are kept and no other file changes"
    with scenarios {
  set_time_limit(120s)
  run_as_written()
  linking = each(Linking.all)
  (setting, folder, is_named) = each(
    ("UNUSED=1", "/home/me/.local/share/almost-finished", each(false, true)),
    ("XDG_DATA_HOME=/xdg", "/xdg/almost-finished", each(false, true)),
    ("XDG_DATA_HOME=/xdg", "/elsewhere/saves", true),
  )

  scenarios.run(main.main, autostart: false, settings: ["HOME=/home/me", setting], () => {
    target = link_up(folder, linking)
    if linking is not :dangling { write_good_file(target) }
    others = files_other_than(target)

    game = launch(if is_named { "--records {folder}/records" } else { "" })
    expect shows(game, if linking is :dangling { "Welcome open" } else { "Welcome 0:21.00" })
    play(game, "1", pilot.quick_welcome())
    expect quit(game) == "" and files_other_than(target) == others
    for name in [target, "{folder}/records"] {
      expect shows(launch("--records {name}"), "Welcome 0:05.53")
    }
  })
}

test "LOCALAPPDATA doesn't move the records on Linux" with scenarios {
  set_time_limit(120s)
  run_as_written()
  (value, has_file) = (each("/home/me/win", `C:\Users\me\AppData\Local`), each(true, false))
  setting = "LOCALAPPDATA={value}"
  scenarios.run(main.main, autostart: false, settings: ["HOME=/home/me", setting], () => {
    if has_file { write_good_file(usual_file) }
    game = launch("")
    expect shows(game, if has_file { "Welcome 0:21.00" } else { "Welcome open" })
    expect finish_and_quit(game) == ""
    expect shows(launch("--records {usual_file}"), "Welcome 0:19.60")
    expect main_host().edit_disk((edit disk) => not disk.is_folder(value))
  })
}

test "the place is README.md's, on each system and with any mix of its variables"
    with Env = FakeEnv.new(), Process = FakeProcess.new() {
  running_on = each(OperatingSystem.all)
  Process.system.answer_next(running_on)

  var expected = List<Text>()
  for (name, value, file, counts) in [
    ("XDG_DATA_HOME", "/xdg", xdg_file, true),
    ("LOCALAPPDATA", "/win", windows_file, running_on is :windows),
    ("HOME", "/home/me", usual_file, true),
  ] {
    if each(false, true) {
      Env.vars[name] = value
      if counts { expected.push(file) }
    }
  }

  expect find_place(none)?.file.display() == expected.first()
}

test "on Linux, a file under LOCALAPPDATA is left alone unless --records names it" with scenarios {
  run_as_written()
  scenarios.run(
    main.main,
    autostart: false,
    settings: ["HOME=/home/me", "LOCALAPPDATA=/win"],
    () => {
      write_good_file(windows_file)
      others = files_other_than(usual_file)
      expect finish_and_quit(launch("")) == "" and files_other_than(usual_file) == others
      expect shows(launch("--records {windows_file}"), "Welcome 0:21.00")
    },
  )
}

test "with no home, a record isn't saved, and quitting says to name a file" with scenarios {
  run_as_written()
  scenarios.run(main.main, autostart: false, () => {
    files = all_files()
    game = launch("")
    expect has_no_warning(game)
    play(game, "1", pilot.quick_welcome())
    expect becomes_true(1s, () => shows(game, "Your new record wasn't saved."))
    expect quit(game).trim_end()
      == "almost-finished: the records weren't saved: HOME isn't set, so name a file with --records"
    expect all_files() == files
  })
}

test "a folder in the file's place is announced" with scenarios {
  run_as_written()
  scenarios.run(main.main, autostart: false, () => {
    write_file("saves/notes", "hello")
    game = launch("--records saves")
    expect shows(game, "records can't be read")
    expect quit(game).contains("it's damaged, or isn't a file of records")
  })
}

test "a link into a missing folder fails the save, and is left as it is" with scenarios {
  run_as_written()
  scenarios.run(main.main, autostart: false, () => {
    make_link("/saves/link", "gone/records")
    game = launch("--records /saves/link")
    expect has_no_warning(game)
    play(game, "1", pilot.quick_welcome())
    expect becomes_true(1s, () => shows(game, "Your new record wasn't saved."))
    expect quit(game).contains("the records weren't saved")
    expect is_link("/saves/link", "gone/records")
    expect main_host().edit_disk((edit disk) => not disk.is_folder("/saves/gone"))
  })
}
