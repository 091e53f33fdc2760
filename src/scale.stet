// A plot's vertical scale. A label can only be drawn in the middle of a row, so the scale is chosen
// to put round numbers exactly there.
import ./labels { Label, Level }

part proofs/scale

pub type Rows = Size where it >= 2

// A label is a multiple of the step, which is `digit` times ten to the power `exponent`.
data Step { digit: Int, exponent: Int, rows: Int }

// The middle of the bottom row is `bottom` rows above zero.
pub type Scale { pub readonly rows: Rows, step: Step, bottom: Int }
  where 0.0 < step.per_row() < F64.infinity()

const round_digits = [1, 2, 5]

// Floats are too coarse to plot a range that's less than this share of its values, or values that
// are smaller than `negligible`.
const finest_range = 1e-12
const negligible = 1e-280

// Returns the scale that shows the range from `low` to `high` largest, with enough labels.
pub fn Scale.new(low: F64, high: F64, rows: Rows) -> Scale {
  require low <= high

  claim result.rows == rows

  (from, to) = with_some_range(low, high)
  exponent = ((to - from) / F64(rows)).log10().floor().to_int() else panic("the range is finite")
  fewest_rows = rows.ceil_div(6)
  var candidates = List<Scale>()
  for power in exponent..exponent + 4 {
    for digit in round_digits {
      for step_rows in fewest_rows..=3 * fewest_rows {
        step = Step { digit, exponent: power, rows: step_rows }
        if fit(from, to, rows, step) is some(scale) { candidates.push(scale) }
      }
    }
  }

  candidates.min_by(scale => scale.step.per_row()) else panic("the largest step always fits")
}

// A level line is given a range around it.
fn with_some_range(low: F64, high: F64) -> (F64, F64) {
  size = max(low.abs(), high.abs())
  if size < negligible { return (0.0, 1.0) }
  if high - low < size * finest_range {
    (low - size / 20.0, high + size / 20.0)
  } else {
    (low, high)
  }
}

fn Step.per_row(self) -> F64 { F64.from_decimal(@digit, @exponent) / F64(@rows) }

fn Step.nearest_row(self, height: F64) -> Int {
  (height / @per_row() + 0.5).floor().to_int() else panic("a step is never that fine")
}

fn fit(low: F64, high: F64, rows: Rows, step: Step) -> Scale? {
  (first, last) = (step.nearest_row(low), step.nearest_row(high))
  spare = rows - (last - first + 1)
  if spare < 0 { return none }

  // The range is centered, but what's never negative isn't given a negative label.
  bottom = if low >= 0.0 { max(first - spare / 2, 0) } else { first - spare / 2 }
  scale = Scale { rows, step, bottom }

  // At the very edge of a row, `position` may round the other way than `nearest_row` did.
  if scale.position(low) < 0.0 or scale.position(high) >= F64(rows) { return none }
  fewest_labels = if rows < 6 { 2 } else { 3 }
  if scale.labeled_rows().size >= fewest_labels { scale } else { none }
}

fn Scale.labeled_rows(self) -> List<Int> {
  List.filled_by(@rows, row => row).filter(row => (@bottom + row) % @step.rows == 0)
}

// Returns how many rows a height is above the bottom edge of the plot.
pub fn Scale.position(self, height: F64) -> F64 { height / @step.per_row() + 0.5 - F64(@bottom) }

// A greater height is never lower on the plot.
pub proof fn keeps_order(scale: Scale, low: F64, high: F64) {
  require low <= high

  claim scale.position(low) <= scale.position(high)

  int_is_finite(scale.bottom)

  rounding_keeps_order(low, high, scale.step.per_row(), F64(scale.bottom))
}

pub fn Scale.labels(self) -> List<Label> {
  labels.alike(@labeled_rows().map(row => {
    Level { row, digits: (@bottom + row) / @step.rows * @step.digit, exponent: @step.exponent }
  }))
}
