// A plot's vertical scale. A label can only be drawn in the middle of a row, so a fitted scale is
// chosen to put round numbers exactly there, and a fixed one has the user's two numbers there.
import ./labels { Label, Level }
import ./series { Value }

part proofs/scale

pub type Rows = Size where it >= 2

// A label is a multiple of the step, which is `digit` times ten to the power `exponent`.
data Step { digit: Int, exponent: Int, rows: Int }

// The middle of the bottom row is `bottom` rows above zero.
type Grid { step: Step, bottom: Int } where 0.0 < step.per_row() < F64.infinity()

// What the bottom row and the top row of a fixed scale stand for, however many rows there are.
pub data Bounds { low: Value, high: Value } where are_far_enough_apart(low, high)

pub type Scale { pub readonly rows: Rows, basis: Basis }
type Basis = fitted(Grid) | fixed(Bounds)

const round_digits = [1, 2, 5]
const half_a_dot = 0.125  // in rows

// Floats are too coarse to plot a range that's less than this share of its values, or values that
// are smaller than `negligible`.
const finest_range = 1e-12
const negligible = 1e-280

fn are_far_enough_apart(low: F64, high: F64) -> Bool {
  high - low >= negligible and high - low >= max(low.abs(), high.abs()) * finest_range
}

pub table BadBounds | message: Str {
  not_two_numbers   | "Write two numbers, the lower first, like 0 100."
  too_large         | "A number can't be beyond ±1e50."
  out_of_order      | "The first number has to be below the second."
  too_close         | "Those are too close together to label."
}

// Reads two numbers that are written as a file's values are.
pub fn Bounds.parse(text: Str) -> Bounds {
  [some(first), some(second)] =
    text.words().map(word => word.to_float()) else fail BadBounds.not_two_numbers
  (some(low), some(high)) = (Value.of(first), Value.of(second)) else fail BadBounds.too_large
  if low >= high { fail BadBounds.out_of_order }
  if not are_far_enough_apart(low, high) { fail BadBounds.too_close }
  Bounds { low, high }
}

pub fn Scale.fixed(bounds: Bounds, rows: Rows) -> Scale { Scale { rows, basis: :fixed(bounds) } }

// Returns the scale that shows the range from `low` to `high` largest, with enough labels.
pub fn Scale.fitted(low: F64, high: F64, rows: Rows) -> Scale {
  require low <= high

  claim result.rows == rows

  (from, to) = with_some_range(low, high)
  exponent = ((to - from) / F64(rows)).log10().floor().to_int() else panic("the range is finite")
  fewest_rows = rows.ceil_div(6)
  var candidates = List<Grid>()
  for power in exponent..exponent + 4 {
    for digit in round_digits {
      for step_rows in fewest_rows..=3 * fewest_rows {
        step = Step { digit, exponent: power, rows: step_rows }
        if fit(from, to, rows, step) is some(grid) { candidates.push(grid) }
      }
    }
  }

  finest = candidates.min_by(grid => grid.step.per_row()) else panic("the largest step always fits")
  Scale { rows, basis: :fitted(finest) }
}

// A level line is given a range around it.
fn with_some_range(low: F64, high: F64) -> (F64, F64) {
  size = max(low.abs(), high.abs())
  if size < negligible { return (0.0, 1.0) }
  if high - low < size * finest_range {
    (low - size / 20.0, high + size / 20.0)
  } else {
    (low, high)
  }
}

fn Step.per_row(self) -> F64 { F64.from_decimal(@digit, @exponent) / F64(@rows) }

fn Step.nearest_row(self, height: F64) -> Int {
  (height / @per_row() + 0.5).floor().to_int() else panic("a step is never that fine")
}

fn fit(low: F64, high: F64, rows: Rows, step: Step) -> Grid? {
  (first, last) = (step.nearest_row(low), step.nearest_row(high))
  spare = rows - (last - first + 1)
  if spare < 0 { return none }

  // The range is centered, but what's never negative isn't given a negative label.
  bottom = if low >= 0.0 { max(first - spare / 2, 0) } else { first - spare / 2 }
  grid = Grid { step, bottom }

  // At the very edge of a row, `position` may round the other way than `nearest_row` did.
  if grid.position(low) < 0.0 or grid.position(high) >= F64(rows) { return none }
  fewest_labels = if rows < 6 { 2 } else { 3 }
  if grid.labeled_rows(rows).size >= fewest_labels { grid } else { none }
}

fn Grid.labeled_rows(self, rows: Rows) -> List<Int> {
  List.filled_by(rows, row => row).filter(row => (@bottom + row) % @step.rows == 0)
}

fn Grid.position(self, height: F64) -> F64 { height / @step.per_row() + 0.5 - F64(@bottom) }

// Dividing first leaves no rounding at either bound.
fn Bounds.position(self, height: F64, rows: Rows) -> F64 {
  (height - @low) / (@high - @low) * F64(rows - 1) + 0.5
}

// Returns how many rows a height is above the bottom edge of the plot.
pub fn Scale.position(self, height: F64) -> F64 {
  match @basis {
    :fitted(grid) => grid.position(height)
    :fixed(bounds) => bounds.position(height, @rows)
  }
}

// Where a height is drawn. One that's off a fixed scale is kept just inside the plot's edge, or a
// spike would vanish and look like missing data.
pub fn Scale.drawn_position(self, height: F64) -> F64 {
  match @basis {
    :fitted(_) => @position(height)
    :fixed(_) => @position(height).clamp(0.0, F64(@rows) - half_a_dot)
  }
}

// A greater height is never lower on the plot.
pub proof fn keeps_order(scale: Scale, low: F64, high: F64) {
  require low <= high

  claim scale.drawn_position(low) <= scale.drawn_position(high)

  if scale.basis is :fitted(grid) {
    int_is_finite(grid.bottom)
    rounding_keeps_order(low, high, grid.step.per_row(), F64(grid.bottom))
  }

  if scale.basis is :fixed(bounds) { bounds_keep_order(bounds, scale.rows, low, high) }
}

// The bounds are in the middle of the end rows. What's between them is drawn where it belongs, and
// nothing is drawn outside the plot, on any screen that a terminal can have.
pub proof fn keeps_bounds(bounds: Bounds, rows: Rows, height: F64) {
  require rows < 1 << 16, not height.is_nan()

  spec scale = Scale.fixed(bounds, rows)
  claim scale.position(bounds.low) == 0.5 and scale.position(bounds.high) == F64(rows - 1) + 0.5
  claim if bounds.low <= height <= bounds.high {
    scale.drawn_position(height) == scale.position(height)
  }

  claim 0.0 <= scale.drawn_position(height) < F64(rows)

  // What's off the plot is in the outermost row of dots, on its own side.
  claim if scale.position(height) < 0.0 { scale.drawn_position(height) < 0.25 }
  claim if scale.position(height) >= F64(rows) { scale.drawn_position(height) >= F64(rows) - 0.25 }

  bounds_are_on_rows(bounds, rows)
  bounds_keep_order(bounds, rows, height, height)
  if bounds.low <= height <= bounds.high {
    bounds_keep_order(bounds, rows, bounds.low, height)
    bounds_keep_order(bounds, rows, height, bounds.high)
  }
}

pub fn Scale.labels(self) -> List<Label> {
  match @basis {
    :fitted(grid) => labels.alike(grid.labeled_rows(@rows).map(row => grid.level(row)))
    :fixed(bounds) => labels.short([Level.of(0, bounds.low), Level.of(@rows - 1, bounds.high)])
  }
}

fn Grid.level(self, row: Int) -> Level {
  Level { row, digits: (@bottom + row) / @step.rows * @step.digit, exponent: @step.exponent }
}
