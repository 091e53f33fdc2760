// Lemmas about how floats round, for the proofs about the readings.
part of measure

proof fn adding_loses_nothing(total: F64, count: F64, share: F64) {
  require total >= 0.0, 0.0 <= count <= 1e50, share > 0.0, share.is_finite()

  claim total + count * share >= total
  claim if share == 1.0 { total + count * share >= count }
}

// Whether an area is at least that of a level line at `low`, but for this many steps that round.
spec fn is_area_above(area: F64, length: Duration, low: F64, steps: Int) -> Bool {
  opaque

  1e-15 <= low <= 1e30
    and 0 <= steps < 2_000_000_000
    and length >= 0s
    and if length == 0s { area == 0.0 } else { area >= after_rounding(low, steps) * micros(length) }
}

proof fn rounding_leaves_most(low: F64, steps: Int) {
  require 1e-15 <= low <= 1e30, 0 <= steps <= 2_000_000_000

  claim 1e-20 <= after_rounding(low, steps) <= 1e31
}

proof fn trapezoid_is_above(a: F64, b: F64, length: Duration, low: F64) {
  require 1e-15 <= low <= 1e30, length > 0s, a >= low, b >= low

  claim is_area_above((a + b) / 2.0 * micros(length), length, low, 1)

  prove (a + b) / 2.0 >= (low + low) / 2.0
  prove (low + low) / 2.0 >= after_rounding(low, 1)
  prove (a + b) / 2.0 * micros(length) >= after_rounding(low, 1) * micros(length)
}

proof fn level_areas_add(height: F64, s: Int, t: Int) {
  require 1e-20 <= height <= 1e31, s >= 1, t >= 1, s + t <= 1 << 60

  claim height * F64(s) + height * F64(t) >= height * (1.0 - 1e-14) * F64(s + t)
}

proof fn still_above(area: F64, length: Duration, low: F64, steps: Int, more: Int) {
  require is_area_above(area, length, low, steps), steps <= more < 2_000_000_000

  claim is_area_above(area, length, low, more)
}

proof fn sum_is_above(a: F64, s: Duration, b: F64, t: Duration, low: F64, steps: Int) {
  require is_area_above(a, s, low, steps), is_area_above(b, t, low, steps)
  require steps + 1 < 2_000_000_000, s.micros() + t.micros() <= 1 << 60

  claim is_area_above(a + b, s + t, low, steps + 1)

  if s == 0s {
    prove a + b == b
  } else if t > 0s {
    // Each area is at least a level line's, and those two add up to one, but for a rounding.
    height = after_rounding(low, steps)
    rounding_leaves_most(low, steps)
    level_areas_add(height, s.micros(), t.micros())
    prove (s + t).micros() == s.micros() + t.micros()
    prove a + b >= height * micros(s) + height * micros(t)
    prove height * (1.0 - 1e-14) * micros(s + t) >= after_rounding(low, steps + 1) * micros(s + t)
  }
}

proof fn average_is_above(area: F64, length: Duration, low: F64, steps: Int, more: Int) {
  require is_area_above(area, length, low, steps), length > 0s, steps < more <= 2_000_000_000

  claim area / micros(length) >= after_rounding(low, more)

  level_area_divides(area, after_rounding(low, steps), length.micros())
}

proof fn level_area_divides(area: F64, height: F64, s: Int) {
  require 1e-20 <= height <= 1e31, 1 <= s <= 1 << 60, area >= height * F64(s)

  claim area / F64(s) >= height * (1.0 - 1e-14)

  prove area / F64(s) >= height * F64(s) / F64(s)
  prove height * F64(s) / F64(s) >= height * (1.0 - 1e-14)
}
