# Reviews

## 2027-01-06, at b7d1057

I found two small bugs, both in finding the records, and none in the play, the skips or the times.

### What I tried
All of it was in the built game, on a pseudo-terminal.

- **Play.** 28 scripted and random games over all six steps. After each tick, the floors and the
  cursor matched a separate model of the rules, written from the code.
- **Skips.** Runs that skip the first step, the middle ones or none, with their endings, splits,
  ghosts and titles. N 50 times over, and N in a terminal that's too small.
- **The terminal.** The clock against real time, with a key held down and across a stopped process.
  Resizing, pasting, `NO_COLOR`, and piping the game into itself.
- **The file.** About 40 paths and environments, with links, missing folders and odd names. A file
  that's empty, cut short or a pipe, and one that's deleted, damaged or replaced during play. Two
  games on one file. Six 24-hour records. A failed save followed by Q, Ctrl-C, SIGTERM, SIGHUP or a
  closed terminal, each of which saved the record once the path was mended.

I didn't try Windows, or files that the player has no permission to use.

### Bugs
1. **A good file of records is refused if its usual name is a link to another folder,** as a
   dotfile manager or a synced folder would make it.
   - Input: with `XDG_DATA_HOME` unset, earn a record and quit. Run these, and start the game.

         mv ~/.local/share/almost-finished/records ~/kept
         ln -s ~/kept ~/.local/share/almost-finished/records

   - Right answer: the title shows the record, and new ones are saved. The file is whole, the player
     can read it, and it's where README.md says. A link works for the folder above, and for a
     `--records` path anywhere else.
   - What it did: the title says "Your records can't be read" and shows no times. New records are
     lost on quitting, which says "access is denied". Naming the same link with `--records` fails
     too. The old file is left alone.
2. **`LOCALAPPDATA` moves the records on Linux too.**
   - Input: on Linux, with `XDG_DATA_HOME` unset, finish a run and quit. Then start the game as
     `LOCALAPPDATA="$HOME/win" tmp/main`. A WSL or Wine user might have that variable set.
   - Right answer: the same records as before. README.md gives that place only "on Windows".
   - What it did: the title shows no times and no warning, and quitting prints no best run. New
     records go to a second file. With the value `C:\Users\me\AppData\Local`, the game makes a
     folder of that name in whichever folder it was started from.

### For the owner to decide
These are gaps that NOTES.md or README.md names, so they aren't counted as bugs.

- **Moving a bad file away helps only after a restart.** README.md says to "move it away to start
  afresh". If the player does that while the title is up, the game still saves nothing, though the
  name is now free. I earned 0:05.53 that way and lost it. The title and quitting do both warn.
- **Step 5 can be lost with no notice.** Open `lib`, and stomp left-pad, right-pad, docs and
  samples. At 21/27 the door says NEXT, but a search of my model finds no way to reach it. The clock
  runs on, and nothing suggests R. An earlier ticket settled this as built.
