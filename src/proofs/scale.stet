// Lemmas about floats, for the proof that a scale keeps heights in order.
part of scale

proof fn rounding_keeps_order(low: F64, high: F64, per_row: F64, bottom: F64) {
  require low <= high, 0.0 < per_row < F64.infinity(), bottom.is_finite()

  claim low / per_row + 0.5 - bottom <= high / per_row + 0.5 - bottom

  prove low / per_row <= high / per_row
  prove low / per_row + 0.5 <= high / per_row + 0.5
}

proof fn int_is_finite(n: Int) {
  require -(1 << 63) <= n < 1 << 63

  claim F64(n).is_finite()
}
