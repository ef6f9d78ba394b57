# Notes

## Open questions
None.

## Rules that must always hold
1. **A bar never lies.** Its length is finished work divided by known work, rounded down to whole
   cells, even while it slides.
2. **The totals add up.** A parent's counts are the sums of its children's.
3. **No floor goes without warning.** Every bar that a folder will shorten flashes before the
   folder opens, and nothing else shortens a bar, short of a roll back. A stomp never does.
4. **What I see is what I stand on.** The filled cells of bars hold me up, and nothing else does.
5. **I can always get out.** Every screen can be finished, and can be rolled back to its start. A
   door lets me through just when no filled cell lies on top of it.
6. **My score is the time that I played,** from the start to the exit, mistakes included.
7. **A saved record is a time that I really played,** and is never lost or replaced by a slower one.
8. **A best run is all six steps played in order on one clock,** mistakes included.
9. **The ghost changes nothing.** The same keys give the same bars and times with it or without it.
10. **A skip moves on by exactly one step,** and that step begins just as it always does.
11. **A skip never changes the clock.**
12. **My records are where README.md says.** They're loaded from and saved to that place, whether or
    not it's a link.
13. **Step 5 tells me to roll back just when I can't finish it otherwise.** A stomp that's still
    dropping counts from the tick in which it finishes its task.
14. **Esc does what P does,** however soon the next of the game's keys follows.

## Other rules
- The screens are a fixed series with an exit, and the installer carries on after the cursor leaves.
- Finishing too much work can seal a door. The bottom border then says so, and offers a roll back.
- Step 5 is lost sooner, from the tick in which docs and samples are both finished. Until the door
  is sealed, the border says `Too much is finished to get out. Press R to roll back.`, in a run or
  practice, paused or not. The door's sign still follows only the bar on top of it.
- A folder opens once. Its warning lasts 18 ticks of 70 ms, and then it adds one unit of known work
  in each tick. Every bar that totals its tasks flashes, even one that rounding leaves as long.
- Warnings blink in time with the clock, three ticks lit and three dark. A bar stays lit while it
  slides, unless another folder is warning of it. Without color, only its caption blinks.
- A task from a folder starts with nothing done. Until all of its work has been counted, it has no
  track, is marked `…` and can't be stomped. A bar with no known work isn't drawn.
- Only a task can be stomped, and never a parent.
- A jump rises four rows. It still counts if its key comes just before a landing or after a ledge.
- Falling off the screen returns the cursor to the start, and keeps the work as it is.
- An arrow is sent as Esc, then `[` or `O`, and a letter. So an Esc that comes alone waits 50 ms
  before it acts, and an arrow whose first byte comes more than 50 ms early is taken for Esc. Esc
  and a quick `[` are taken for the start of an arrow, as are Esc, `O` and a quick third key.
- R works in a pause, and the game stays paused. The keys that move do nothing there.
- N skips a step only in a pause during a run, and never step 6. The game stays paused, and a sealed
  door doesn't stop it. Like R and T, it also works while a small terminal hides the pause.
- A skipped step sets no record, and a run with a skip is never the best run (rules 7 and 8). The
  steps that it does finish set their records as usual.
- The clock starts at Enter, or at a step's number, and counts ticks. So a slow save costs no time.
- If the terminal lags or stalls, the game plays on, and that time counts. A stall may hold up the
  game and its clock for half a second at most. A terminal that's too small pauses the game.
- A step's time runs from its start to its door, with falls and a run's roll backs, and without
  pauses. Only a strictly lower time replaces a record, so in a tie the older ghost stays.
- A split is the clock at a door minus the best run's at that door, by the best run as it stood when
  this run began. The ending's differences are those splits, and not differences of step times.
  A skip stands in for its step's door.
- The ending marks a time that beat the record, unless a save has found a better one in the file.
- After a skip, the ending shows `Skipped` for that step's time, and the best run even if that's
  slower. If there's none yet, it says that a best run needs all six steps.
- A step can be practiced once it or the step before has a record, so a skip alone opens nothing.
  There R also zeroes the clock, even in a pause. Practice never makes or changes a best run.
- T works only in a pause or at an ending, and the numbers only at the title. G works anywhere.
- The ghost retraces its record's falls and roll backs too. It passes behind everything that's
  drawn, including the spaces in a caption.
- A record is saved in the tick that earns it. A save keeps the better of the file's time and this
  game's, for each step and for the run, and waits up to 2 seconds for another game's save.
- A link to a missing file counts as no records, and the first save makes that file. If the folder
  that it would be in is missing too, the save fails.
- A game sees another game's times only when it starts or saves.
- A file that can't be read at the start, even an empty one, is left alone until the game quits, and
  quitting says so too. One that goes bad later is also left alone, which makes a save fail.
- After a failed save, the next new record tries again, and so does quitting. The window and
  quitting report the failure until a save has worked. It doesn't change the exit code.
