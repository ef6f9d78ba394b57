# Almost Finished Installing

A platform game for the terminal, played on progress bars. You're a cursor, climbing out of an
installation that will never end. Only the filled part of a bar holds you up.

- **Stomp a task** `▼` to finish it. It fills, and so does its share of each parent above it.
- **Touch a folder** `[+]` and it turns out that there's more to do. The bars that total the new
  tasks flash, and then slide back from under you.
- **A door** is shut while a bar lies on top of it, so sometimes you need the bad news.

There are six screens, and your score is the time that you take to reach the exit.

## Playing

    stet build
    tmp/main

It needs a UTF-8 terminal of at least 80 by 24, and saves nothing.

| Key | What it does |
|-|-|
| Enter | Starts |
| ← → or A, D | Runs. You keep running until you press the other arrow or stomp |
| ↑, W or Space | Jumps, even up through a bar |
| ↓ or S | Stomps. From the air, it works on the empty part of a task too |
| R | Rolls the screen back to its start. The clock keeps running |
| P or Esc | Pauses, and shows the keys |
| Q | Quits, and prints your best time if you got out |

In a bar, `█` is floor, `▓` is floor that a folder is about to take, `░` is empty, and `▒` is empty
but would fill if you stomped now. A parent has the same color as its own tasks.

## What's proved

- A bar's floor is its finished work divided by its known work, rounded down to whole cells. It's
  full only when all of its known work is done.
- A parent's counts always equal the sums of its children's.
- In a tick of play, a bar gets shorter only if a folder that holds work for it has been touched
  and has counted out its whole warning. So a stomp never shortens one.
- Given the floors, the cursor never sinks through one, and never stands on anything else.
- The clock counts each tick of play and no other. Pausing and rolling back don't change it.

## What's only tested

- That the screen shows those counts, lengths and warnings, and that the cursor stands on the cells
  that are drawn. The tests read this off the screen after every tick, in scripted and random play.
- That each screen can be finished, and can't be finished before its bars have changed. One test
  wins the whole game from the keyboard.
- Which task a stomp hits, when a door lets you through, the shape of a jump, and the keys.

That a bar never has more work finished than known is checked at run time.
