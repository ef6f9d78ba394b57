// What a player sees on the terminal: the window's cells, found by its border.
import extra/tui { Color, Frame }

data Cell { glyph: Char, color: Color, is_reversed: Bool }

// Cells are counted from the field's top left, so the border is at -1.
pub type Sight { rows: List<List<Cell>>, left: Int, top: Int, pub readonly has_cursor: Bool }

pub fn Sight.new(screen: Frame) -> Sight {
  rows = cells_of(screen)
  top = rows.find_where(row => row.any(cell => cell.glyph == '┌')) else panic("there's no window")
  left = rows[top].find_where(cell => cell.glyph == '┌') else panic("there's no window")
  Sight { rows, left: left + 1, top: top + 1, has_cursor: true }
}

// Reads a field that has only the bars on it, with no border.
pub fn Sight.of_bars(field: Frame) -> Sight {
  Sight { rows: cells_of(field), left: 0, top: 0, has_cursor: false }
}

fn cells_of(frame: Frame) -> List<List<Cell>> {
  frame.runs().map(row => row.flat_map(run => {
    run.text.char_list()
      .map(glyph => Cell { glyph, color: run.style.color, is_reversed: run.style.reverse })
  }))
}

fn Sight.cell(self, x: Int, y: Int) -> Cell { @rows[@top + y][@left + x] }

pub fn Sight.glyph(self, x: Int, y: Int) -> Char { @cell(x, y).glyph }

pub fn Sight.is_filled(self, x: Int, y: Int) -> Bool { @glyph(x, y) is '█' | '▓' }

pub fn Sight.color(self, x: Int, y: Int) -> Color { @cell(x, y).color }

// A floor that's lit is white, or bright red where it's about to go.
pub fn Sight.is_bright(self, x: Int, y: Int) -> Bool { @color(x, y) is :numbered(231 | 203) }

pub fn Sight.is_reversed(self, x: Int, y: Int) -> Bool { @cell(x, y).is_reversed }

pub fn Sight.text(self, x: Int, y: Int, width: Int) -> Text {
  var text = ""
  for column in x..x + width { text.push_char(@glyph(column, y)) }
  text
}

// Returns one row of the window, with its border.
pub fn Sight.line(self, y: Int) -> Text { @text(-1, y, 80) }
