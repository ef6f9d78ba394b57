# Almost Finished Installing

A platform game for the terminal, played on progress bars. You're a cursor, climbing out of an
installation that will never end. Only the filled part of a bar holds you up.

- **Stomp a task** `▼` to finish it. It fills, and so does its share of each parent above it.
- **Touch a folder** `[+]` and it turns out that there's more to do. The bars that total the new
  tasks flash, and then slide back from under you.
- **A door** is shut while a bar lies on top of it, so sometimes you need the bad news.

If you finish so much that you can't get out, the bottom border tells you to roll back.

There are six screens, and your score is the time that you take to reach the exit.

## Playing

    stet build
    tmp/main

It needs a UTF-8 terminal of at least 80 by 24, and pauses if yours gets smaller than that. A
terminal that lags or stalls doesn't pause the game. It plays on and that time counts, so a stall
can hide a folder's warning.

| Key | What it does |
|-|-|
| Enter | Starts a run |
| 1 to 6 | At the title, practices that step |
| ← → or A, D | Runs. You keep running until you press the other arrow or stomp |
| ↑, W or Space | Jumps, even up through a bar |
| ↓ or S | Stomps. From the air, it works on the empty part of a task too |
| R | Rolls the screen back to its start. The clock keeps running, except in practice, where it goes back to zero |
| P or Esc | Pauses, and shows the keys |
| N | In a pause during a run, skips to the next step. The last step can't be skipped |
| G | Hides or shows the ghost |
| T | From a pause or an ending, returns to the title |
| Q | Quits, and prints your best run if you have one |

Esc and the key after it both act, in order, however close they come. A terminal sends Alt with a
letter just as it sends Esc and that letter, so the game treats them alike: during a run, Alt-N
pauses and skips. An arrow is one key, and doesn't pause.

In a bar, `█` is floor, `▓` is floor that a folder is about to take, `░` is empty, and `▒` is empty
but would fill if you stomped now. A parent has the same color as its own tasks.

## Records

The game keeps your best run, and your best time for each step from any run or practice. The title
lists them, and a step can be practiced once it or the one before has a record. In a run, the top
border shows how far behind (`+`) or ahead of (`-`) your best run you were at the last door. A dim
`▯` retraces your best time for the step.

If you're stuck, pause and press N. The clock carries on with no penalty, and the steps that you do
finish still set their records. The skipped step sets none, and that run can't be your best.

Each record is saved as you earn it, with its ghost, in the first of these that's given or set:

1. the file that `--records PATH` names
2. `$XDG_DATA_HOME/almost-finished/records`
3. `%LOCALAPPDATA%\almost-finished\records`, on Windows only
4. `~/.local/share/almost-finished/records`

If that name is a symbolic link, the game loads and saves the file that it leads to, and the link
stays a link.

Several games can share the file. If it can't be read, the title says so and the game leaves it
alone, so move it away to start afresh. If a save fails, the window says so, and the game tries
again at the next record and when you quit.

## What's proved

These rules are proved of the game as it's held in memory, for any layout and any play. Reading the
keyboard, drawing the window, and loading and saving the file are only tested.

- **Bars.** A bar's floor is its finished work divided by its known work, rounded down to whole
  cells. It's full only when all of its known work is done. A parent's counts always equal the sums
  of its children's.
- **Warnings.** Within a screen, a bar gets shorter only by a roll back, or after the whole warning
  of a folder that holds work for it. The warning starts when the cursor touches the folder, and no
  tick of it is left out. No work is made up or lost as a folder empties.
- **Keys and pauses.** No key changes a bar, a folder or the clock by itself, apart from R, Enter at
  an ending, 1 to 6 at the title, N in a pause, and T in a pause or at an ending. A tick changes
  nothing unless the game is being played.
- **Stomps.** A stomp finishes all of a task whose track is right below the cursor, filled or empty,
  once its folder has given up all of its work. No other task is finished, and a tick undoes none.
- **Floors.** The cursor stands only on a filled cell, by the counts as they are after any slide or
  stomp. It drops a row at a time, and only into a cell that's empty at that moment. Above the last
  row, a cursor with nothing below it is in free fall within 13 ticks.
- **No short cuts.** Within a screen, a tick moves the cursor by at most one column and one row,
  unless it takes it from the last row back to the start.
- **Doors.** Unless it's skipped, a screen ends just when a tick leaves the cursor in a door with no
  filled cell on top. The next screen then begins, or after the last one, the run ends. In practice,
  the attempt ends.
- **Sealed doors.** A door counts as sealed just when a bar would cover it even with every folder
  emptied. It's then shut, and stays so until a roll back. A door that isn't sealed may still be
  out of reach for good.
- **Rolling back.** During play or a pause, R puts the bars, the folders and the cursor back just as
  the screen began. It doesn't end a pause. It zeroes the clock in practice, but not in a run.
- **Skips.** In a run's pause before step 6, N moves on by exactly one step, and stays paused. That
  step is laid out as it always is, and is timed from its own start. Anywhere else, N does nothing.
  It never changes the clock or a record.
- **Times.** The clock starts each run or practice at zero, and counts each tick of play and no
  other. A run finishes or skips its six steps in order, and each tick counts toward just one step.
- **Records.** Finishing a step sets its record just when it has none, or the new time is lower. The
  record keeps where the cursor was after each tick, which is its ghost.
- **The best run.** Finishing a run with no skip makes it the best just when there's none, or its
  time is lower. Practice never does. No step of a new best run is quicker than that step's record.
- **Keeping records.** Nothing else changes a record, apart from taking in one from the file that's
  at least as good. While the game is open, none is lost or gets slower.
- **Practice.** A step can be practiced from the title just when it's the first, or it or the one
  before has a record.
- **The ghost.** Two games that differ only in their records, and so in their ghosts, keep the same
  bars, cursor and times through any move, roll back, skip, pause or tick.
- **Merging.** Records that are turned into bytes read back the same. Merging with a file's bytes
  keeps the better of each record, and gives nothing to write if those bytes can't be read. Once a
  game has marked its file as unreadable, its saves write nothing. That it marks a bad file at the
  start is only tested.

The proofs are about calls that return, so they don't rule out a panic.

## What's only tested

- That the window shows all of that: the counts, the lengths, the colors, the flashing, what a stomp
  would fill, the cursor, the door's sign, the notices to roll back and the clock. The tests type
  keys and read the whole window after every tick, in scripted and random play.
- That a bar blinks all through each folder's warning, however the folders overlap.
- That a screen begins with the counts, folders and cursor that its layout gives.
- That each screen can be finished, and can't be finished before its bars have changed. One test
  wins the whole game from the keyboard.
- That step 5 says to roll back just when no play could finish it, once any stomp has landed. The
  test searches every position that the step can get into.
- That a tick takes 70 ms and a warning 18 ticks, how a time is written, and which time
  is printed at the end.
- That a stalled terminal's time counts, that a slow save's doesn't, and that a terminal that's too
  small pauses the game.
- The title's records and their sum, the splits, the endings and their marks, and that they fit.
- That the pause offers N just when it would work, and what the ending says of a skip.
- Where the ghost is drawn, that it changes no other cell, and that G hides it.
- Saving: where the file is, that a link is followed and no other file changes, that a game loads it
  at the start, that a record is in it by the time that the window shows it, that a kill or a power
  cut leaves the old records or the new, that games which save at once lose nothing, that a damaged
  file is refused and left alone, and what's said when a save fails.
- Running, the shape of a jump, the return to the start after a fall, which key moves, pauses or
  quits, and which step each number starts.
- That Esc does what P does, however soon the next key follows.

That a bar never has more work finished than known is checked at run time, and so is that a layout
starts the cursor above the last row, and that a best run has six times in order.
