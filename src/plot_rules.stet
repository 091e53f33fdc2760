// The rules about spikes and gaps, all the way from the samples to the dots, for any window, any
// size of plot and any scale. `x` counts columns of dots. None of this is in the built program.
part of plot

// Each of a gauge's samples and a counter's rates has a dot, at its time and its height.
pub proof fn no_spike_is_hidden(
  one: Series,
  window: Window,
  width: Size,
  rows: Rows,
  fixed: Bounds?,
  i: Size,
  x: Size,
) {
  require x < 2 * width

  claim if columns.height_due(one, i, window, x, 2 * width) is some(height)
      and Plot.new(one, window, width, rows, fixed) returns drawn
      and drawn.cells(x / 2) returns cells {
    drawn.scale is some(axis) and row_of(axis, height) is some(y) and has_dot(cells, x % 2, y)
  }

  if columns.height_due(one, i, window, x, 2 * width) is some(height)
      and Plot.new(one, window, width, rows, fixed) returns drawn
      and drawn.cells(x / 2) returns cells
      and drawn.scale is some(axis) {
    prove x == 2 * (x / 2) or x == 2 * (x / 2) + 1
    prove cells.size == rows
    shown_height_is_covered(drawn.columns[x].strokes, axis, height)
  }
}

// A column that's inside a gap has no dot.
pub proof fn no_gap_is_crossed(
  one: Series,
  window: Window,
  width: Size,
  rows: Rows,
  fixed: Bounds?,
  i: Size,
  x: Size,
) {
  require x < 2 * width, columns.is_in_gap(one, i, window, x, 2 * width)

  claim if Plot.new(one, window, width, rows, fixed) returns drawn
      and drawn.cells(x / 2) returns cells {
    every y: Int { not has_dot(cells, x % 2, y) }
  }
}

// Braille numbers a cell's dots 1, 2, 3 and 7 down its left side, and 4, 5, 6 and 8 down its right.
spec fn is_raised(cell: u8, side: Int, row: Int) -> Bool {
  require 0 <= side < 2, 0 <= row < 4

  number = if row == 0 { 7 + side } else { 4 - row + 3 * side }
  ((cell >> (number - 1)) & 1) == 1
}

// `y` counts dots up from the bottom. There are none outside the plot.
spec fn has_dot(cells: [u8], side: Int, y: Int) -> Bool {
  0 <= side < 2 and 0 <= y < 4 * cells.size and is_raised(cells[y / 4], side, y % 4)
}

spec fn row_of(axis: Scale, height: F64) -> Int? {
  (axis.drawn_position(height) * 4.0).floor().to_int()
}

spec fn covers(strokes: [Stroke], axis: Scale, y: Int) -> Bool {
  any drawn in strokes {
    row_of(axis, drawn.low) is some(low)
      and row_of(axis, drawn.high) is some(high)
      and low <= y <= high
  }
}

spec fn have_rows(strokes: [Stroke], axis: Scale) -> Bool {
  every drawn in strokes {
    row_of(axis, drawn.low) is not none and row_of(axis, drawn.high) is not none
  }
}
