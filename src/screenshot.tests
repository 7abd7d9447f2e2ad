// A drawn frame as the player sees it: words and pixels, with their colors.
import extra/tui { Color, Frame, Style }

pub data Cell { glyph: Char = ' ', style: Style = Style {} }
pub type Screenshot { rows: List<List<Cell>> }

pub fn Screenshot.new(frame: Frame) -> Screenshot {
  rows = frame.runs().map(runs => {
    runs.flat_map(run => run.text.char_list().map(glyph => Cell { glyph, style: run.style }))
  })

  Screenshot { rows }
}

pub fn Screenshot.cell(self, column: Int, row: Int) -> Cell {
  @rows.get(row)?.get(column) else Cell {}
}

pub fn Screenshot.text(self, column: Int, row: Int, width: Int) -> Text {
  var text = ""
  for offset in 0..width { text.push_char(@cell(column + offset, row).glyph) }
  text
}

// Each row holds two pixels, and `y` counts them from the top.
pub fn Screenshot.pixel(self, x: Int, y: Int) -> Color {
  cell = @cell(x, y / 2)
  is_inked = cell.glyph == '█' or cell.glyph == if y % 2 == 0 { '▀' } else { '▄' }
  if is_inked { cell.style.color } else { cell.style.background }
}

// Returns the first pixel of this color, in reading order.
pub fn Screenshot.find_pixel(self, color: Color) -> (Int, Int)? {
  for y in 0..@rows.size * 2 {
    for x in 0..@rows[y / 2].size {
      if @pixel(x, y) == color { return (x, y) }
    }
  }

  none
}
