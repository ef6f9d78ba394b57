// Paints a scene on a frame that's the size of the field.
import extra/tui { Color, Frame, Style }
import ./folder { Folder }
import ./layout { Door }
import ./player { Player }
import ./records { Spot }
import ./scene { Scene }

pub const backdrop = Color.numbered(17)

pub fn ink(color: u8) -> Style { Style { color: :numbered(color), background: backdrop } }

pub const white: u8 = 231
pub const gray: u8 = 110
const green: u8 = 46
pub const yellow: u8 = 226
const red: u8 = 203
const dark_red: u8 = 160

// A parent and its own tasks share a color.
data Family { filled: u8, empty: u8 }

const families = [
  Family { filled: 45, empty: 25 },
  Family { filled: 78, empty: 29 },
  Family { filled: 177, empty: 91 },
  Family { filled: 215, empty: 130 },
]

pub fn clear(edit frame: Frame) {
  for row in 0..frame.rows { frame.put(0, row, " ".repeat(frame.columns), ink(white)) }
}

// Paint this before the field, so that it shows only where nothing else is.
pub fn ghost(edit frame: Frame, at: Spot) {
  frame.put(at.x, at.y, "▯", Style { ..ink(gray), dim: true })
}

// `ticks` is the clock, which warnings blink in time with.
pub fn field(edit frame: Frame, scene: Scene, ticks: Size, door_sign: Str) {
  bars(edit frame, scene, ticks)
  for folder in scene.folders { icon(edit frame, folder) }
  door(edit frame, scene.door, door_sign, scene.is_door_shut())
  cursor(edit frame, scene.player)
}

fn bars(edit frame: Frame, scene: Scene, ticks: Size) {
  after_stomp = scene.floors_after_stomp()
  after_slide = scene.floors_after_slide()
  for bar, floor in scene.floors() {
    if scene.work.counts[bar].known == 0 { continue }
    track = scene.tracks[bar]
    family = family_of(scene, bar)
    is_lit = is_flash_lit(scene, bar, ticks)
    style = ink(if is_lit { white } else { family.filled })
    frame.put(track.x, track.y + 1, caption(scene, bar), Style { ..style, reverse: is_lit })
    if not scene.is_revealed(bar) { continue }

    // Each layer is painted over the one before it.
    frame.put(track.x, track.y, "░".repeat(track.width), ink(family.empty))
    frame.put(track.x, track.y, "▒".repeat(after_stomp[bar].length), ink(family.empty))
    frame.put(track.x, track.y, "▓".repeat(floor.length), ink(if is_lit { red } else { dark_red }))
    frame.put(track.x, track.y, "█".repeat(after_slide[bar].length), style)
  }
}

// A bar blinks while any folder warns of it, and otherwise stays lit while it slides. All warnings
// share one beat, of fewer than three blinks a second, so that none can fill in another's gaps.
fn is_flash_lit(scene: Scene, bar: Size, ticks: Size) -> Bool {
  if scene.folders.any(folder => folder.is_warning() and scene.is_flashing(folder, bar)) {
    return ticks / 3 % 2 == 0
  }

  scene.folders.any(folder => scene.is_flashing(folder, bar))
}

fn family_of(scene: Scene, bar: Size) -> Family {
  nodes = scene.work.nodes
  head = if nodes[bar].is_task and nodes[bar].parent is some(parent) { parent } else { bar }
  families[nodes[..head].count(node => not node.is_task) % families.size]
}

fn caption(scene: Scene, bar: Size) -> Text {
  count = scene.work.counts[bar]
  label = "{scene.tracks[bar].name} {count.done}/{count.known}"
  if not scene.work.nodes[bar].is_task { return "{label} {count.length(100)}%" }
  if not scene.is_revealed(bar) { return "… {label}" }
  if count.done < count.known { "▼ {label}" } else { "✓ {label}" }
}

fn icon(edit frame: Frame, folder: Folder) {
  at = folder.icon
  style = ink(if folder.is_touched() { gray } else { yellow })
  frame.put(at.x + 1 - at.name.char_count() / 2, at.y - 1, at.name, style)
  frame.put(at.x, at.y, if folder.is_touched() { "[-]" } else { "[+]" }, Style {
    ..style,
    bold: true,
  })
}

fn door(edit frame: Frame, at: Door, sign: Str, is_shut: Bool) {
  style = Style { ..ink(if is_shut { red } else { green }), bold: true }
  frame.put(at.x, at.y, "╔════╗", style)
  frame.put(at.x, at.y + 1, if is_shut { "║SHUT║" } else { "║{sign}║" }, style)
}

fn cursor(edit frame: Frame, player: Player) {
  glyph = if player.motion is :stomping { "▼" } else { "▮" }
  frame.put(player.x, player.y, glyph, Style { ..ink(white), bold: true })
}
