// The screens of the installer, in the order that they're played.
//
// A jump rises four rows, so floors are three rows apart. It carries about ten columns to a floor
// that's one level up, and twelve to one on the same level.
import ./stage { Door, Stage, parent, task }

pub const all: List<Stage> = [welcome]

const welcome = Stage {
  title: "Welcome",
  hint: "←→ run, and the other arrow stops.  ↑ jumps.  ↓ stomps a task marked ▼.",
  start: (3, 19),
  door: Door { x: 69, y: 3 },
  root: parent("Installing", (3, 5), 72, [
    task("Downloading the installer", (0, 20), 78, done: 2, of: 2),
    parent("Unpacking", (44, 11), 30, [
      task("readme.txt", (10, 17), 20, done: 3, of: 6),
      task("license.txt", (32, 14), 20, done: 3, of: 7),
    ]),
    task("splash.bmp", (18, 8), 22, done: 3, of: 9),
  ]),
}
