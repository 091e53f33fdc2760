// Lemmas for the proofs about a plot's dots.
part of plot

proof fn sets_one_dot(cell: u8, side: Side, row: Int) {
  require 0 <= row < 4

  claim every s in 0..2 {
    every r in 0..4 {
      is_raised(cell | dot_bits[side][row], s, r)
        == (is_raised(cell, s, r) or (s == side and r == row))
    }
  }
}

proof fn shown_height_is_covered(strokes: [Stroke], axis: Scale, height: F64) {
  require columns.shows(strokes, height), have_rows(strokes, axis)

  claim row_of(axis, height) is some(y) and covers(strokes, axis, y)

  if strokes.first_where(stroke => stroke.low <= height <= stroke.high) is some(drawn) {
    scale.keeps_order(axis, drawn.low, height)
    scale.keeps_order(axis, height, drawn.high)  // So it's between the stroke's ends on the plot.
    rows_keep_order(
      axis.drawn_position(drawn.low),
      axis.drawn_position(height),
      axis.drawn_position(drawn.high),
    )
  }
}

proof fn rows_keep_order(a: F64, b: F64, c: F64) {
  require a <= b <= c

  claim if (a * 4.0).floor().to_int() is some(low) and (c * 4.0).floor().to_int() is some(high) {
    (b * 4.0).floor().to_int() is some(y) and low <= y <= high
  }

  prove a * 4.0 <= b * 4.0 <= c * 4.0
  prove (a * 4.0).floor() <= (b * 4.0).floor() <= (c * 4.0).floor()
}
