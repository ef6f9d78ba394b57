// Paints a scene on a frame that's the size of the field.
import extra/tui { Color, Frame, Style }
import ./player { Player }
import ./scene { Scene }
import ./stage { Door }

pub const backdrop = Color.numbered(17)

pub fn ink(color: u8) -> Style { Style { color: :numbered(color), background: backdrop } }

pub const white: u8 = 231
pub const gray: u8 = 110
const green: u8 = 46

// A parent and its own tasks share a color.
data Family { filled: u8, empty: u8 }

const families = [
  Family { filled: 45, empty: 25 },
  Family { filled: 78, empty: 29 },
  Family { filled: 177, empty: 91 },
  Family { filled: 215, empty: 130 },
]

pub fn clear(edit frame: Frame) {
  for row in 0..frame.rows { frame.put(0, row, " ".repeat(frame.columns), ink(white)) }
}

pub fn field(edit frame: Frame, scene: Scene) {
  clear(edit frame)
  bars(edit frame, scene)
  door(edit frame, scene.door)
  cursor(edit frame, scene.player)
}

fn bars(edit frame: Frame, scene: Scene) {
  after_stomp = scene.floors_after_stomp()
  for bar, floor in scene.floors() {
    track = scene.tracks[bar]
    family = family_of(scene, bar)
    frame.put(track.x, track.y, "░".repeat(track.width), ink(family.empty))
    frame.put(track.x, track.y, "▒".repeat(after_stomp[bar].length), ink(family.empty))
    frame.put(track.x, track.y, "█".repeat(floor.length), ink(family.filled))
    frame.put(track.x, track.y + 1, caption(scene, bar), ink(family.filled))
  }
}

fn family_of(scene: Scene, bar: Size) -> Family {
  nodes = scene.work.nodes
  head = if nodes[bar].is_task and nodes[bar].parent is some(parent) { parent } else { bar }
  families[nodes[..head].count(node => not node.is_task) % families.size]
}

fn caption(scene: Scene, bar: Size) -> Text {
  count = scene.work.counts[bar]
  label = "{scene.tracks[bar].name} {count.done}/{count.known}"
  if not scene.work.nodes[bar].is_task { return "{label} {count.length(100)}%" }
  if count.done < count.known { "▼ {label}" } else { "✓ {label}" }
}

fn door(edit frame: Frame, at: Door) {
  style = Style { ..ink(green), bold: true }
  frame.put(at.x, at.y, "╔════╗", style)
  frame.put(at.x, at.y + 1, "║NEXT║", style)
}

fn cursor(edit frame: Frame, player: Player) {
  glyph = if player.motion is :stomping { "▼" } else { "▮" }
  frame.put(player.x, player.y, glyph, Style { ..ink(white), bold: true })
}
