// The steps of the installer, in the order that they're played.
//
// A jump rises four rows, so floors are three rows apart. It carries about ten columns to a floor
// that's one level up, and twelve to one on the same level.
import ./layout { Door, Icon, Layout, hidden, parent, task }

pub const all: List<Layout> = [welcome, drivers, extras, offers, dependencies, finishing_up]

const welcome = Layout {
  title: "Welcome",
  hint: "The door is the goal. ←→ run, the other arrow stops. ↑ jumps. ↓ stomps ▼.",
  start: (3, 19),
  door: Door { x: 69, y: 3 },
  root: parent("Installing", (3, 5), 72, [
    task("Downloading the installer", (0, 20), 78, done: 2, of: 2),
    parent("Unpacking", (44, 11), 30, [
      task("readme.txt", (10, 17), 20, done: 3, of: 6),
      task("license.txt", (32, 14), 20, done: 3, of: 7),
    ]),
    task("splash.bmp", (18, 8), 22, done: 3, of: 9),
  ]),
}

const drivers = Layout {
  title: "Detecting hardware",
  hint: "An empty task is no floor. Jump above it, and stomp in the air.",
  start: (3, 19),
  door: Door { x: 70, y: 3 },
  root: parent("Installing", (24, 5), 52, [
    task("setup.exe", (0, 20), 18, done: 2, of: 2),
    parent("Drivers", (30, 14), 44, [
      task("mouse.drv", (22, 20), 17, done: 0, of: 4),
      task("modem.drv", (43, 20), 17, done: 0, of: 4),
      task("toaster.drv", (60, 17), 17, done: 0, of: 4),
    ]),
    parent("Fonts", (6, 8), 44, [
      task("Comic Sans", (9, 11), 18, done: 0, of: 5),
      task("Wingdings", (54, 11), 18, done: 0, of: 5),
    ]),
  ]),
}

const extras = Layout {
  title: "Checking for extras",
  hint: "A bar holds the door shut. Open the folder [+] to find it more work.",
  start: (3, 19),
  door: Door { x: 67, y: 15 },
  folders: [Icon { name: "Extras", x: 68, y: 4 }],
  root: parent("Installing", (3, 5), 72, [
    task("Typical installation", (0, 20), 78, done: 2, of: 2),
    parent("Components", (8, 11), 40, [
      parent("Essentials", (34, 14), 40, [
        task("core.dll", (8, 17), 22, done: 4, of: 4),
        hidden("helper.exe", (36, 17), 18, units: 5, folder: "Extras"),
      ]),
      hidden("themes.zip", (8, 14), 18, units: 4, folder: "Extras"),
    ]),
    task("manual.pdf", (16, 8), 22, done: 2, of: 7),
  ]),
}

// No folder here has to be opened, and each one's task can be reached if it is.
const offers = Layout {
  title: "Special offers",
  hint: "Jump over what you don't want. Whatever flashes is about to slide back.",
  start: (3, 19),
  door: Door { x: 69, y: 3 },
  folders: [
    Icon { name: "Toolbar", x: 24, y: 19 },
    Icon { name: "Free trial", x: 50, y: 19 },
    Icon { name: "Newsletter", x: 42, y: 10 },
    Icon { name: "Mascot", x: 25, y: 10 },
    Icon { name: "Survey", x: 40, y: 4 },
  ],
  root: parent("Installing", (3, 5), 72, [
    task("Respecting your choices", (0, 20), 78, done: 2, of: 2),
    parent("Recommended", (4, 11), 58, [
      task("offers.cfg", (60, 17), 17, done: 2, of: 4),
      task("cookies.txt", (56, 14), 18, done: 2, of: 5),
      hidden("toolbar.dll", (3, 17), 17, units: 6, folder: "Toolbar"),
      hidden("trial.exe", (30, 17), 15, units: 6, folder: "Free trial"),
      hidden("spam.eml", (28, 14), 18, units: 6, folder: "Newsletter"),
      hidden("mascot.gif", (3, 14), 17, units: 6, folder: "Mascot"),
    ]),
    task("opt-out.ini", (2, 8), 17, done: 0, of: 4),
    hidden("survey.htm", (52, 8), 18, units: 9, folder: "Survey"),
  ]),
}

// "Required" has to be most of the way full to reach the door, and then "Optional" mustn't be full.
const dependencies = Layout {
  title: "Resolving dependencies",
  hint: "Finish enough to reach the door, but not so much that it shuts again.",
  start: (3, 19),
  door: Door { x: 62, y: 6 },
  folders: [Icon { name: "lib", x: 20, y: 19 }],
  root: parent("Installing", (2, 5), 74, [
    parent("Required", (24, 11), 40, [
      task("One small package", (0, 20), 30, done: 2, of: 2),
      hidden("left-pad", (3, 17), 15, units: 4, folder: "lib"),
      hidden("right-pad", (6, 14), 15, units: 4, folder: "lib"),
      hidden("middle-pad", (60, 17), 17, units: 6, folder: "lib"),
    ]),
    parent("Optional", (44, 14), 30, [
      task("credits", (64, 20), 14, done: 1, of: 1),
      hidden("docs", (25, 17), 14, units: 5, folder: "lib"),
      hidden("samples", (42, 17), 14, units: 5, folder: "lib"),
    ]),
  ]),
  dead_end: ["docs", "samples"],
}

// The first task is so large that the climb always leaves the exit covered, until "Updates" opens.
const finishing_up = Layout {
  title: "Almost finished",
  hint: "Time remaining: 1 second. When the top bar flashes, run for it.",
  start: (3, 19),
  door: Door { x: 68, y: 3 },
  folders: [Icon { name: "Temp", x: 69, y: 13 }, Icon { name: "Updates", x: 20, y: 1 }],
  root: parent("Installing", (2, 2), 74, [
    task("All the rest", (0, 20), 22, done: 110, of: 110),
    parent("Cleaning up", (20, 8), 50, [
      parent("Deleting", (36, 14), 40, [
        task("0001.tmp", (26, 20), 15, done: 0, of: 4),
        task("0002.tmp", (44, 17), 16, done: 2, of: 4),
        hidden("0003.tmp", (62, 20), 15, units: 4, folder: "Temp"),
        hidden("update 1", (3, 17), 16, units: 18, folder: "Updates"),
      ]),
      hidden("cache.db", (36, 11), 18, units: 4, folder: "Temp"),
      hidden("update 2", (3, 11), 16, units: 18, folder: "Updates"),
    ]),
    task("registry", (2, 5), 15, done: 1, of: 4),
    hidden("update 3", (26, 5), 16, units: 18, folder: "Updates"),
  ]),
}
