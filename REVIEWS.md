# Reviews

## 2027-01-06, at b7d1057

I found two small bugs, both in finding the records, and none in the play, the skips or the times.

### What I tried
All of it was in the built game, on a pseudo-terminal.

- **Play.** 28 scripted and random games over all six steps. After each tick, the floors and the
  cursor matched a separate model of the rules, written from the code.
- **Skips.** Runs that skip the first step, the middle ones or none, with their endings, splits,
  ghosts and titles. N 50 times over, and N in a terminal that's too small.
- **The terminal.** The clock against real time, with a key held down and across a stopped process.
  Resizing, pasting, `NO_COLOR`, and piping the game into itself.
- **The file.** About 40 paths and environments, with links, missing folders and odd names. A file
  that's empty, cut short or a pipe, and one that's deleted, damaged or replaced during play. Two
  games on one file. Six 24-hour records. A failed save followed by Q, Ctrl-C, SIGTERM, SIGHUP or a
  closed terminal, each of which saved the record once the path was mended.

I didn't try Windows, or files that the player has no permission to use.

### Bugs
1. **A good file of records is refused if its usual name is a link to another folder,** as a
   dotfile manager or a synced folder would make it.
   - Input: with `XDG_DATA_HOME` unset, earn a record and quit. Run these, and start the game.

         mv ~/.local/share/almost-finished/records ~/kept
         ln -s ~/kept ~/.local/share/almost-finished/records

   - Right answer: the title shows the record, and new ones are saved. The file is whole, the player
     can read it, and it's where README.md says. A link works for the folder above, and for a
     `--records` path anywhere else.
   - What it did: the title says "Your records can't be read" and shows no times. New records are
     lost on quitting, which says "access is denied". Naming the same link with `--records` fails
     too. The old file is left alone.
2. **`LOCALAPPDATA` moves the records on Linux too.**
   - Input: on Linux, with `XDG_DATA_HOME` unset, finish a run and quit. Then start the game as
     `LOCALAPPDATA="$HOME/win" tmp/main`. A WSL or Wine user might have that variable set.
   - Right answer: the same records as before. README.md gives that place only "on Windows".
   - What it did: the title shows no times and no warning, and quitting prints no best run. New
     records go to a second file. With the value `C:\Users\me\AppData\Local`, the game makes a
     folder of that name in whichever folder it was started from.

### For the owner to decide
These are gaps that NOTES.md or README.md names, so they aren't counted as bugs.

- **Moving a bad file away helps only after a restart.** README.md says to "move it away to start
  afresh". If the player does that while the title is up, the game still saves nothing, though the
  name is now free. I earned 0:05.53 that way and lost it. The title and quitting do both warn.
- **Step 5 can be lost with no notice.** Open `lib`, and stomp left-pad, right-pad, docs and
  samples. At 21/27 the door says NEXT, but a search of my model finds no way to reach it. The clock
  runs on, and nothing suggests R. An earlier ticket settled this as built.

## 2027-01-06, at dfab5b6

I looked where the review above didn't, and found two more small bugs, both at the terminal. Neither
loses a saved record. The code hasn't changed since that review, so its two bugs are still open.

### What I tried
All of it was in the built game, on a pseudo-terminal, apart from the searches.

- **Every way to play.** I searched every state of steps 1, 2, 3, 5 and 6, in a model written from
  the code. Only step 5 can be lost with no notice. I replayed the quickest route through each step
  at one key a tick, and a route to each of the 14 dead ends, and the game ended up as the model
  did. Step 4 was too large, so I searched from its start with each of the 1,944 mixes of emptied
  folders and stomped tasks. All can be won.
- **Saves that are refused.** A file or folder that can't be read, written or listed, tried as root
  without its power to override file modes. A limit on file size, and a sync that reports a full
  disk. A pipe or a folder put in the file's place during play. Each failure was reported, and no
  old file was changed by one. A private file stays private.
- **A busy file.** With its lock held, play waits 2 seconds, loses no time, and warns. The next game
  clears a lock that was left behind.
- **Paths.** Relative ones, `..`, hard and dangling links, a 255-byte name, and an `XDG_DATA_HOME`
  that's empty, relative or not UTF-8.
- **The terminal.** Keys in quick pairs, the other codes for arrows and Enter, six settings of
  `TERM`, every step's bars in 16 colors, Ctrl-Z with `bg` and `fg`, and output that stalls.

I didn't try Windows, or a file that belongs to another user.

### Bugs
1. **Esc doesn't pause if another key comes within 50 ms, and that key is lost too.** Two hands can
   do that, and so can a slow connection that delivers two keys together.
   - Input: press Enter to start a run. Send Esc, and then N, D or → after 0, 15, 33 or 45 ms.
   - Right answer: the game pauses, and N then skips to step 2. README.md says "P or Esc" pauses,
     and P then N works at each of those gaps.
   - What it did: it ignored both keys. It stayed in step 1, unpaused, with the clock running. At
     60 ms all three pairs work.
2. **A terminal that lags doesn't slow the game or its clock.**
   - Input: start a run, and stop the terminal's output for 10 seconds, by `tcflow(TCOOFF)` on the
     pseudo-terminal. Leaving its output unread, as a stalled connection would, does the same.
   - Right answer: NOTES.md says that "a terminal that lags … slows the clock with the game", so the
     player should lose little time. If playing on is what's wanted, that line is wrong.
   - What it did: it played on unseen at nearly full speed, from 0:00.49 to 0:10.15. In step 3, a
     4-second stall just before touching Extras hid the whole warning and the slide: the folder was
     shut before the stall, and Installing had gone from 13/13 to 13/22 after it.

### For the owner to decide
- **Step 5 is lost with no notice sooner than the review above found.** Open `lib`, and stomp just
  docs and samples. That takes 5 seconds, and leaves Installing at 13/27, with the door saying NEXT
  and three tasks still marked `▼`. The hint says to "finish enough to reach the door", but no play
  can win from there. The sealed notice comes only once middle-pad and another pad are stomped too.
  There are five such silent dead ends, at 13, 17 (two ways), 19 and 21 of 27.
