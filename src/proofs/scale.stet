// Lemmas about floats, for the proof that a scale keeps heights in order.
part of scale

proof fn rounding_keeps_order(low: F64, high: F64, per_row: F64, bottom: F64) {
  require low <= high, 0.0 < per_row < F64.infinity(), bottom.is_finite()

  claim low / per_row + 0.5 - bottom <= high / per_row + 0.5 - bottom

  prove low / per_row <= high / per_row
  prove low / per_row + 0.5 <= high / per_row + 0.5
}

proof fn int_is_finite(n: Int) {
  require -(1 << 63) <= n < 1 << 63

  claim F64(n).is_finite()
}

proof fn bounds_keep_order(bounds: Bounds, rows: Rows, low: F64, high: F64) {
  require low <= high

  claim bounds.position(low, rows) <= bounds.position(high, rows)

  stretching_keeps_order(low, high, bounds.low, bounds.high - bounds.low, F64(rows - 1))
}

proof fn stretching_keeps_order(low: F64, high: F64, base: F64, span: F64, steps: F64) {
  require low <= high, base.is_finite(), 0.0 < span < F64.infinity(), 1.0 <= steps < F64.infinity()

  claim (low - base) / span * steps + 0.5 <= (high - base) / span * steps + 0.5

  prove low - base <= high - base
  prove (low - base) / span <= (high - base) / span
  prove (low - base) / span * steps <= (high - base) / span * steps
}

proof fn bounds_are_on_rows(bounds: Bounds, rows: Rows) {
  require rows < 1 << 16

  claim bounds.position(bounds.low, rows) == 0.5
  claim bounds.position(bounds.high, rows) == F64(rows - 1) + 0.5

  ends_are_exact(bounds.high - bounds.low, F64(rows - 1))
}

proof fn ends_are_exact(span: F64, steps: F64) {
  require 0.0 < span < F64.infinity(), steps.is_finite()

  claim 0.0 / span * steps + 0.5 == 0.5
  claim span / span * steps + 0.5 == steps + 0.5
}
