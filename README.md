# Almost Finished Installing

This is a platform game for the terminal, played on progress bars. You're a cursor, climbing out of
an installation that will never end. It has six steps, each with a door, and your score is the time
that you take to get through them all. Only the filled part of a bar holds you up.

- **Stomp a task** `▼` to finish it. It fills, and so does its share of each parent bar above it.
- **Touch a folder** `[+]` and it turns out that there's more to do. The bars that total the new
  tasks flash, and then slide back from under you.
- **A door** is shut while a bar lies on top of it, so sometimes you need the bad news.

## Your first game

You need Stet, and a UTF-8 terminal of at least 80 columns by 24 rows. Run these commands in this
folder, to build the game and start it:

    stet build
    tmp/main

1. Press Enter to start a run. You're the `▮` at the bottom left.
2. Press D to run right, and then A to stop below the bar named `readme.txt`, under its solid half.
3. Press W to jump onto that bar, and once you've landed, press S to stomp it.

The task fills, and its parents, `Unpacking` and `Installing`, grow too. Apart from your time and
the column that you stopped in, the window now shows this:

```text
┌─ Step 1 of 6: Welcome ──────────────────────────────── P: help ──── 0:03.36 ─┐
│                                                                              │
│                                                                              │
│                                                                              │
│                                                                     ╔════╗   │
│                                                                     ║NEXT║   │
│   ██████████████████████████████████████████░░░░░░░░░░░░░░░░░░░░░░░░░░░░░░   │
│   Installing 14/24 58%                                                       │
│                                                                              │
│                  ███████░░░░░░░░░░░░░░░                                      │
│                  ▼ splash.bmp 3/9                                            │
│                                                                              │
│                                            ████████████████████░░░░░░░░░░    │
│                                            Unpacking 9/13 69%                │
│                                                                              │
│                                ████████░░░░░░░░░░░░                          │
│                                ▼ license.txt 3/7                             │
│              ▮                                                               │
│          ████████████████████                                                │
│          ✓ readme.txt 6/6                                                    │
│                                                                              │
│██████████████████████████████████████████████████████████████████████████████│
│✓ Downloading the installer 2/2                                               │
└─ The door is the goal. ←→ run, the other arrow stops. ↑ jumps. ↓ stomps ▼. ──┘
```

Keep climbing to the door marked `NEXT`, or press Q to quit.

## How to play

| Key | What it does |
|-|-|
| Enter | Starts a run |
| 1 to 6 | At the title, practices that step |
| ← → or A, D | Runs. You keep running until you press the other arrow or stomp |
| ↑, W or Space | Jumps, even up through a bar |
| ↓ or S | Stomps. From the air, it works on the empty part of a task too |
| R | Rolls the step back to its start. That zeroes the clock in practice, but not in a run |
| P or Esc | Pauses and shows the keys, or resumes |
| N | In a pause during a run, skips to the next step. The last step can't be skipped |
| G | Hides or shows the ghost, a dim `▯` that retraces your best time for the step |
| T | From a pause or an ending, returns to the title |
| Q | Quits, and prints your best run if you have one |

In a bar, `█` is floor, `▓` is floor that a folder is about to take, `░` is empty, and `▒` is empty
but would fill if you stomped now. A parent has the same color as its own tasks.

If you finish so much that you can't get out, the bottom border tells you to roll back. If a step is
too hard, you can skip it with no penalty on the clock. The steps that you do finish still set their
records, but the skipped one sets none, and that run can't be your best.

The game pauses if your terminal gets too small. If the terminal only lags or stalls, the game plays
on and that time counts, so a stall can hide a folder's warning.

## Records

The game keeps your best run, and your best time for each step from any run or practice. The title
lists them. You can practice step 1 at once, and any other step once it or the one before has a
record. In a run, the top border shows how far behind (`+`) or ahead of (`-`) your best run you were
at the last door.

Each record is saved as you earn it, with its ghost, in the first of these that's given or set:

1. the file that `--records PATH` names
2. `$XDG_DATA_HOME/almost-finished/records`
3. `%LOCALAPPDATA%\almost-finished\records`, on Windows only
4. `~/.local/share/almost-finished/records`

If that name is a symbolic link, the game uses the file that it leads to, and the link stays a link.
Several games can share the file. If a save fails, the window says so, and the game tries again at
the next record and when you quit.

If the file can't be read, the title says so, and the game leaves it alone and saves nothing. To
start afresh, move the file away and then restart the game, since it won't save until you do.

## What's proved

`stet prove` proves these rules of the game as it's held in memory, however it's played. The proofs
are about calls that return, so they don't rule out a crash.

- **Bars.** A bar's length is its finished work divided by its known work, rounded down to whole
  cells, and a parent's counts are the sums of its children's.
- **Warnings.** Within a step, a bar gets shorter only by a roll back, or after the whole warning of
  a folder that holds work for it.
- **The cursor.** It stands only on filled cells, and during play only its stomp finishes a task.
- **Steps.** A step is finished just when the cursor is in a door with no filled cell on top. A roll
  back restores the step, and a skip moves on by exactly one.
- **The clock.** A run's clock counts each tick of play, and no pause, roll back or skip changes it.
- **Records.** Play sets a record only by a first or a quicker finish, and a best run only if it had
  no skip. No record is lost or gets slower, in play or in a merge with another game's.
- **The ghost.** It makes no difference to the bars, the cursor or the clock.

## What's only tested

`stet test --scripts` tries the rest, in scripted and random play.

- **The window** shows the bars, their flashing, the ghost, the times and the notices as it should.
- **Keys** are read from the terminal and do what the table says, and the clock keeps real time.
- **Each step** starts as it's laid out, and can be finished by running, jumping and stomping.
  Step 5 says to roll back just when it can't be won, once any stomp has landed.
- **The file** is found, loaded and saved as described above. A kill or a power cut leaves the old
  records or the new, and games that save at once lose nothing. Windows is tried only with a fake.
