# Notes

## Open questions
None.

## Rules that must always hold
1. **A bar never lies.** Its length is finished work divided by known work, rounded down to whole
   cells, even while it slides.
2. **The totals add up.** A parent's counts are the sums of its children's.
3. **No floor goes without warning.** Every bar that a folder will shorten flashes before the
   folder opens, and nothing else shortens a bar, short of a roll back.
4. **What I see is what I stand on.** The filled cells of bars hold me up, and nothing else does.
5. **I can always get out.** Every step can be finished, and can be rolled back to its start. A door
   lets me through just when no filled cell lies on top of it. Step 5 tells me to roll back just
   when I can't finish it otherwise, counting a stomp from the tick in which it finishes its task.
6. **My score is the time that I played,** from the start to the exit, mistakes included. A skip
   never changes the clock.
7. **A run is played in order, on one clock.** A skip moves on by exactly one step, which begins
   just as it always does. A best run has all six steps finished.
8. **A record is a time that I really played,** and is never lost or replaced by a slower one. It's
   loaded from and saved to the place that README.md gives, whether or not that's a link.
9. **The ghost changes nothing.** The same keys give the same bars and times with it or without it.
10. **Esc does what P does,** however soon the next of the game's keys follows. Both act, in order.

## Other rules
### The field
- A door is sealed when a bar would cover it even with every folder emptied, and the bottom border
  then says so. Step 5 is lost sooner, once docs and samples are both finished. From then until its
  door is sealed, the border says `Too much is finished to get out. Press R to roll back.` Both
  notices show in a run or practice, paused or not.
- A folder opens once. Its warning lasts 18 ticks of 70 ms, and then it adds one unit of known work
  in each tick. Every bar that totals its tasks flashes, even one that rounding leaves as long.
- Warnings blink in time with the clock, three ticks lit and three dark. A bar stays lit while it
  slides, unless another folder is warning of it. Without color, only its caption blinks.
- A task from a folder starts with nothing done. Until all of its work has been counted, it has no
  track, is marked `…` and can't be stomped. A bar with no known work isn't drawn.
- A parent can't be stomped.
- A jump rises four rows. It still counts if its key comes just before a landing or after a ledge.
- Falling out of the window returns the cursor to the start, and undoes no work.
- The ghost retraces its record's falls and roll backs too. It passes behind everything that's
  drawn, including the spaces in a caption.

### Keys
- An arrow is sent as Esc, then `[` or `O`, and a letter. So an Esc that comes alone waits 50 ms
  before it acts, and an arrow whose first byte comes more than 50 ms early is taken for Esc. Esc
  and a quick `[` are taken for the start of an arrow, as are Esc, `O` and a quick third key.
- Alt with a letter acts as Esc and that letter, so Alt-N pauses and skips. F1 to F4 do nothing.
- In a pause, R and N leave the game paused, and the keys that move do nothing. R, N and T work even
  while a small terminal hides the pause, and a sealed door doesn't stop N. G works anywhere.
- Ctrl-C quits as Q does, but its exit code is 130. Q's is 0, even if the records weren't saved.

### Times
- The clock starts at Enter, or at a step's number, and counts ticks. So a slow save costs no time.
  A stalled terminal may hold up the game and its clock for half a second at most.
- A step's time runs from its start to its door, with falls and a run's roll backs, and without
  pauses. In a tie, the older record and its ghost stay.
- A split compares this run with the best run as it stood when this one began, and a skip stands in
  for its step's door. The ending's differences are those splits, and not differences of step times.
- The ending marks a time that beat the record, unless a save has found a better one in the file.
- After a skip, the ending shows `Skipped` for that step's time, and the best run even if that's
  slower. If there's none yet, it says that a best run needs all six steps.

### The file of records
- A save keeps the better of the file's time and this game's, for each step and for the run, and
  waits up to 2 seconds for another game's save. A game sees another's times only when it starts or
  saves.
- A link to a missing file counts as no records, and the first save makes that file. If the folder
  that it would be in is missing too, the save fails.
- If no place for the records is given or set, the game starts with none, and each save fails.
- An empty file or a folder counts as a file that can't be read. A file that goes bad during a game
  is left alone, which makes a save fail.
- The window reports a failed save until one works. Quitting says why the records weren't saved.
