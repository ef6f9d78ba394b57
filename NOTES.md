# Notes

## Open questions
- The installation is endless, yet it has an exit. Here the cursor climbs a fixed series of
  screens, so that times can be compared, and the installer carries on after it has left.
- Finishing too much work can cover a door for good. Should that be possible? Here it is, since
  it makes the order of work matter. The game says when it has happened, and offers a roll back.
- Should the game say so as soon as a screen is lost? In step 5, finishing both docs and samples
  loses it, since every climb to the door then seals it. But the door stays open, and the notice
  comes only once that climb has covered it. Telling sooner would give the puzzle away.

## Rules that must always hold
1. **A bar never lies.** Its length is finished work divided by known work, rounded down to whole
   cells, even while it slides.
2. **The totals add up.** A parent's counts are the sums of its children's.
3. **No floor goes without warning.** Every bar that a folder will shorten flashes before the
   folder opens, and nothing else shortens a bar, short of a roll back. A stomp never does.
4. **What I see is what I stand on.** The filled cells of bars hold me up, and nothing else does.
5. **I can always get out.** Every screen can be finished, and can be rolled back to its start. A
   door lets me through just when no filled cell lies on top of it.
6. **My score is the time that I played,** from the start to the exit, mistakes included.

## Other rules
- A folder opens once. Its warning lasts 18 ticks of 70 ms, and then it adds one unit of known work
  in each tick. Every bar that totals its tasks flashes, even one that rounding leaves as long.
- Warnings blink in time with the clock, three ticks lit and three dark. A bar stays lit while it
  slides, unless another folder is warning of it. Without color, only its caption blinks.
- A task from a folder starts with nothing done. Until all of its work has been counted, it has no
  track, is marked `…` and can't be stomped. A bar with no known work isn't drawn.
- Only a task can be stomped, and never a parent.
- A jump rises four rows. It still counts if its key comes just before a landing or after a ledge.
- Falling off the screen returns the cursor to the start, and keeps the work as it is.
- R works in a pause, and the game stays paused. The keys that move do nothing there.
- The clock starts at Enter and counts ticks, so a terminal that lags slows the clock with the
  game. A terminal that's too small pauses the game.
- The best time lasts until the program ends.
