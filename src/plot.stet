// Draws one series: its line in Braille dots, its scale on the left and a baseline underneath.
import extra/tui { Color, Frame, Style }
import ./columns { Column, Stroke }
import ./labels { Label }
import ./scale { Bounds, Rows, Scale }
import ./series { Series }
import ./window { Window }

part plot_rules, proofs/plot

// A cell is two dots wide and four high. These are their bits in a Braille character, by the dot's
// column and then its row from the bottom.
const dot_bits: [[u8; 4]; 2] = [[0x40, 0x04, 0x02, 0x01], [0x80, 0x20, 0x10, 0x08]]
const blank_braille: u32 = 0x2800

type Side = Int where 0 <= it < 2

pub const gap_mark = "░"
pub const reset_mark = "↺"

// An outage often ends in a restart, and its mark may be all that shows of a short gap.
pub const gap_and_reset_mark = "↯"

// These tell where the line goes off a fixed scale.
pub const above_mark = "▲"
pub const below_mark = "▼"
pub const above_and_below_mark = "◆"

const axis_style = Style { dim: true }

// `width` and `rows` are the cells for the line. `scale` is none if it isn't fixed and there's
// nothing to fit it to.
pub type Plot { width: Size, pub readonly rows: Rows, columns: List<Column>, scale: Scale? }
  claim @columns.size == 2 * @width
  claim if @scale is some(axis) {
    axis.rows == @rows
  } else {
    every column in @columns { column.strokes.is_empty() }
  }

// Unless it's fixed, the scale fits what's in the window, and a counter's starts at zero.
pub fn Plot.new(one: Series, window: Window, width: Size, rows: Rows, fixed: Bounds?) -> Plot {
  claim result.width == width and result.rows == rows
  claim every x, column in result.columns { columns.keeps_rules(column, one, window, x, 2 * width) }
  claim if fixed is some(bounds) {
    result.scale is some(axis) and identical(axis, Scale.fixed(bounds, rows))
  }

  summed = columns.across(one, window, width * 2)
  axis = match fixed {
    some(bounds) => Scale.fixed(bounds, rows)
    none => columns.range(summed).map(range => {
      Scale.fitted(if one.kind is :counter { 0.0 } else { range.low }, range.high, rows)
    })
  }

  Plot { width, rows, columns: summed, scale: axis }
}

fn Plot.labels(self) -> List<Label> { @scale?.labels() else [] }

// How many columns are needed to the left of the line.
pub fn Plot.margin(self) -> Size { labels.width(@labels()) + 2 }

// `left` and `top` are the first cell for the line. The positions in `ticks`, and those that
// `color_at` is given, are counted from `left`. A cell with no dots is left as it is.
pub fn Plot.draw(
  self,
  edit frame: Frame,
  left: Int,
  top: Int,
  ticks: [Size],
  color_at: fn(Size) -> Color,
) {
  @draw_scale(edit frame, left, top)
  @draw_baseline(edit frame, left, top + @rows, ticks)
  if @columns.all(column => column.strokes.is_empty()) {
    frame.put(left + (@width - "no data".size) / 2, top + @rows / 2, "no data", axis_style)
    return
  }

  for x in 0..@width {
    overflow = @overflow(x)
    for row, dots in @cells(x) {
      if dots == 0 { continue }
      braille = Char.of(blank_braille + dots) else panic("every pattern of dots is a character")
      is_cut = (overflow.is_below and row == 0) or (overflow.is_above and row == @rows - 1)
      style = Style { color: color_at(x), reverse: is_cut }
      frame.put(left + x, top + @rows - 1 - row, "{braille}", style)
    }
  }
}

// Whether the line goes off the top of the plot, and off its bottom.
data Overflow { is_above: Bool = false, is_below: Bool = false }

fn Plot.overflow(self, x: Size) -> Overflow {
  require x < @width

  axis = @scale else return Overflow {}
  strokes = @columns[2 * x].strokes + @columns[2 * x + 1].strokes
  Overflow {
    is_above: strokes.any(stroke => axis.position(stroke.high) >= F64(@rows)),
    is_below: strokes.any(stroke => axis.position(stroke.low) < 0.0),
  }
}

table overflow_mark(is_above: Bool, is_below: Bool) -> Str? {
  true  | true  => above_and_below_mark
  true  | false => above_mark
  false | true  => below_mark
  false | false => none
}

// Returns the dots of each cell in column `x` of the screen, from the bottom up.
fn Plot.cells(self, x: Size) -> List<u8> {
  require x < @width

  // There's a dot wherever a stroke goes, and nowhere else.
  claim result.size == @rows
  claim every side in 0..2 {
    every y: Int {
      has_dot(result, side, y)
        == (@scale is some(axis) and covers(@columns[2 * x + side].strokes, axis, y))
    }
  }

  claim if @scale is some(axis) {
    have_rows(@columns[2 * x].strokes, axis) and have_rows(@columns[2 * x + 1].strokes, axis)
  }

  var cells = List.filled(@rows, u8(0))
  axis = @scale else return cells
  add_strokes(edit cells, 0, @columns[2 * x].strokes, axis)
  add_strokes(edit cells, 1, @columns[2 * x + 1].strokes, axis)
  cells
}

fn add_strokes(edit cells: List<u8>, side: Side, strokes: [Stroke], axis: Scale) {
  claim have_rows(strokes, axis)
  claim cells.size == (old cells).size
  claim every s in 0..2 {
    every y: Int {
      has_dot(cells, s, y) == (has_dot(old cells, s, y) or (s == side and covers(strokes, axis, y)))
    }
  }

  for stroke in strokes {
    add_dots(edit cells, side, dot_row(axis, stroke.low), dot_row(axis, stroke.high))
  }
}

fn add_dots(edit cells: List<u8>, side: Side, low: Int, high: Int) {
  claim cells.size == (old cells).size
  claim every s in 0..2 {
    every y: Int {
      has_dot(cells, s, y) == (has_dot(old cells, s, y) or (s == side and low <= y <= high))
    }
  }

  for row in low..high + 1 { add_dot(edit cells, side, row) }
}

fn add_dot(edit cells: List<u8>, side: Side, row: Int) {
  require 0 <= row < 4 * cells.size

  claim cells.size == (old cells).size
  claim every s in 0..2 {
    every y: Int {
      has_dot(cells, s, y) == (has_dot(old cells, s, y) or (s == side and y == row))
    }
  }

  proof sets_one_dot(cells[row / 4], side, row % 4)
  cells[row / 4] |= dot_bits[side][row % 4]
}

fn dot_row(axis: Scale, height: F64) -> Int {
  claim row_of(axis, height) == result

  (axis.drawn_position(height) * 4.0).floor().to_int()
    else panic("a fitted scale has room for the line, and a fixed one keeps it on the plot")
}

fn Plot.draw_scale(self, edit frame: Frame, left: Int, top: Int) {
  for row in 0..@rows { frame.put(left - 1, top + row, "│", axis_style) }
  for label in @labels() {
    row = top + @rows - 1 - label.row
    frame.put(left - 2 - label.text.size, row, label.text, Style {})
    frame.put(left - 1, row, "┤", axis_style)
  }
}

fn Plot.draw_baseline(self, edit frame: Frame, left: Int, row: Int, ticks: [Size]) {
  frame.put(left - 1, row, "└", axis_style)
  for x in 0..@width {
    pair = @columns[2 * x..2 * x + 2]
    lacks_data = pair.any(column => column.lacks_data)
    overflow = @overflow(x)
    if pair.any(column => column.has_reset) {
      mark = if lacks_data { gap_and_reset_mark } else { reset_mark }
      frame.put(left + x, row, mark, Style { color: :red, bold: true })
    } else if lacks_data {
      frame.put(left + x, row, gap_mark, Style { color: :red })
    } else if overflow_mark(overflow.is_above, overflow.is_below) is some(mark) {
      frame.put(left + x, row, mark, Style { color: :red })
    } else {
      frame.put(left + x, row, if ticks.has(x) { "┬" } else { "─" }, axis_style)
    }
  }
}
