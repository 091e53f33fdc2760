// Draws one series: its line in Braille dots, its scale on the left and a baseline underneath.
import extra/tui { Color, Frame, Style }
import ./columns { Column }
import ./scale { Label, Rows, Scale }
import ./series { Series }
import ./window { Window }

// A cell is two dots wide and four high. These are their bits in a Braille character, by the dot's
// column and then its row from the bottom.
const dot_bits: [[u8; 4]; 2] = [[0x40, 0x04, 0x02, 0x01], [0x80, 0x20, 0x10, 0x08]]
const blank_braille: u32 = 0x2800

pub const gap_mark = "░"
pub const reset_mark = "↺"

const axis_style = Style { dim: true }

// `width` and `rows` are the cells for the line. `scale` is none if there's nothing to draw.
pub type Plot { width: Size, pub readonly rows: Rows, columns: List<Column>, scale: Scale? }

// The scale fits what's in the window. A counter's starts at zero.
pub fn Plot.new(one: Series, window: Window, width: Size, rows: Rows) -> Plot {
  summed = columns.across(one, window, width * 2)
  fitted = columns.range(summed).map(range => {
    Scale.new(if one.kind is :counter { 0.0 } else { range.low }, range.high, rows)
  })

  Plot { width, rows, columns: summed, scale: fitted }
}

fn Plot.labels(self) -> List<Label> { @scale?.labels() else [] }

// How many columns are needed to the left of the line.
pub fn Plot.margin(self) -> Size { scale.width(@labels()) + 2 }

// `left` and `top` are the first cell for the line. The positions in `ticks`, and those that
// `color_at` is given, are counted from `left`. A cell with no dots is left as it is.
pub fn Plot.draw(
  self,
  edit frame: Frame,
  left: Int,
  top: Int,
  ticks: [Size],
  color_at: fn(Size) -> Color,
) {
  @draw_scale(edit frame, left, top)
  @draw_baseline(edit frame, left, top + @rows, ticks)
  fitted = @scale else {
    frame.put(left + (@width - "no data".size) / 2, top + @rows / 2, "no data", axis_style)
    return
  }

  for x in 0..@width {
    for row, dots in dots_of(@columns[2 * x..2 * x + 2], fitted) {
      if dots == 0 { continue }
      braille = Char.of(blank_braille + dots) else panic("every pattern of dots is a character")
      frame.put(left + x, top + @rows - 1 - row, "{braille}", Style { color: color_at(x) })
    }
  }
}

// Returns the dots of each cell that this pair of columns goes through, from the bottom up.
fn dots_of(pair: [Column], fitted: Scale) -> List<u8> {
  var cells = List.filled(fitted.rows, u8(0))
  for side, column in pair {
    for stroke in column.strokes {
      for y in dot_row(fitted, stroke.low)..=dot_row(fitted, stroke.high) {
        cells[y / 4] |= dot_bits[side][y % 4]
      }
    }
  }

  cells
}

fn dot_row(fitted: Scale, height: F64) -> Int {
  (fitted.position(height) * 4.0).floor().to_int() else panic("the scale was fitted to the line")
}

fn Plot.draw_scale(self, edit frame: Frame, left: Int, top: Int) {
  for row in 0..@rows { frame.put(left - 1, top + row, "│", axis_style) }
  for label in @labels() {
    row = top + @rows - 1 - label.row
    frame.put(left - 2 - label.text.size, row, label.text, Style {})
    frame.put(left - 1, row, "┤", axis_style)
  }
}

fn Plot.draw_baseline(self, edit frame: Frame, left: Int, row: Int, ticks: [Size]) {
  frame.put(left - 1, row, "└", axis_style)
  for x in 0..@width {
    pair = @columns[2 * x..2 * x + 2]
    if pair.any(column => column.has_reset) {
      frame.put(left + x, row, reset_mark, Style { color: :red, bold: true })
    } else if pair.any(column => column.lacks_data) {
      frame.put(left + x, row, gap_mark, Style { color: :red })
    } else {
      frame.put(left + x, row, if ticks.has(x) { "┬" } else { "─" }, axis_style)
    }
  }
}
