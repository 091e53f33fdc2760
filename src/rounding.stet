// The allowance for rounding. Floats round a file's decimals, so what's zero or equal by the file's
// own numbers may not be so as floats. There are two allowances, and README.md gives both.
//
// - A gauge's samples that cancel may leave a residue, which is read as 0. That's for a mean of
//   them (`Reach.without_residue`), and for the difference of two heights (`rise`).
// - A counter's rate is uncertain by its `rate_error`. That only decides which rates tie for the
//   peak, and never changes one.
import ./series { Point, Series, count_in, micros }

// Numbers that cancel may leave up to this share of the largest of them.
const residue_share = 2e-15

// Reading two decimals and working out a rate from them errs by less than this share of the later.
const rate_error_share = 1e-15

// A float holds every whole number below this, which is 2^53.
const first_inexact = 9_007_199_254_740_992.0

// `largest` is how far from zero the samples behind the reading go.
fn zero_if_residue(reading: F64, largest: F64) -> F64 {
  if reading.abs() <= largest * residue_share { 0.0 } else { reading }
}

// How low and how high some samples go.
pub data Reach { low: F64, high: F64 }

pub fn Reach.of(a: F64, b: F64) -> Reach {
  Reach { low: a, high: a }.joined(Reach { low: b, high: b })
}

// This runs for each sample between the cursors, where `min` and `max` would slow a key down.
pub fn Reach.joined(self, other: Reach) -> Reach {
  Reach {
    low: if other.low < @low { other.low } else { @low },
    high: if other.high > @high { other.high } else { @high },
  }
}

// Returns 0 for a mean of the samples that may be only rounding, such as an average or a height on
// a slope. In a mean, they only cancel if they're on both sides of zero.
pub fn Reach.without_residue(self, mean: F64) -> F64 {
  if @low < 0.0 < @high { zero_if_residue(mean, max(-@low, @high)) } else { mean }
}

// The rule about when two of a gauge's heights can't be told apart. Samples are compared exactly.
pub spec fn may_be_level(gauge: Series, a: Point, b: Point) -> Bool {
  difference = b.height - a.height
  difference == 0.0
    or is_slight_at(gauge, a.at, difference)
    or is_slight_at(gauge, b.at, difference)
}

// Whether a moment is partway along a slope, and a difference is within 2e-15 of one of its ends.
spec fn is_slight_at(gauge: Series, at: Moment, difference: F64) -> Bool {
  any i in 0..gauge.samples.size - 1 {
    (before, after) = (gauge.samples[i], gauge.samples[i + 1])
    before.at < at < after.at
      and before.value != after.value
      and difference.abs() <= max(before.value.abs(), after.value.abs()) * 2e-15
  }
}

// How much higher one of a gauge's points is than another. It's 0 if that may be only rounding.
pub fn rise(gauge: Series, first: Point, last: Point) -> F64 {
  claim (result == 0.0) == may_be_level(gauge, first, last)

  (a, b) = (largest_on_slope(gauge, first.at), largest_on_slope(gauge, last.at))
  prove if a <= b { a * 2e-15 <= b * 2e-15 } else { b * 2e-15 <= a * 2e-15 }
  zero_if_residue(last.height - first.height, max(a, b))
}

// If a moment is partway along a slope, returns how far from zero its two samples go. Any other
// height is a sample's own, with no rounding to allow for, and this is 0.
fn largest_on_slope(gauge: Series, at: Moment) -> F64 {
  claim result >= 0.0
  claim every difference: F64 {
    (difference.abs() <= result * 2e-15)
      == (difference == 0.0 or is_slight_at(gauge, at, difference))
  }

  next = gauge.count_before(at)
  (some(before), some(after)) =
    (gauge.samples.get(next - 1), gauge.samples.get(next)) else return 0.0
  if after.at == at or after.value == before.value { return 0.0 }
  max(before.value.abs(), after.value.abs())
}

// The rule about how far rounding may have moved a rate from what the file's own numbers give.
pub spec fn rate_error_in(counter: Series, interval: Int) -> F64 {
  (before, after) = (counter.samples[interval], counter.samples[interval + 1])
  are_exact =
    [before.value, after.value].all(value => value == value.trunc() and value < 9007199254740992.0)
  behind: F64 = if are_exact { count_in(counter, interval) } else { after.value }
  behind * 1e-15 * 1e6 / F64((after.at - before.at).micros())
}

// Where the samples are exact, only the arithmetic on their difference is rounded.
pub fn rate_error(counter: Series, interval: Size) -> F64 {
  require counter.kind is :counter, interval + 1 < counter.samples.size

  claim identical(result, rate_error_in(counter, interval))

  (before, after) = (counter.samples[interval], counter.samples[interval + 1])
  are_exact = is_exact(before.value) and is_exact(after.value)
  behind: F64 = if are_exact { counter.increase(interval) } else { after.value }
  behind * rate_error_share * micros(1s) / micros(after.at - before.at)
}

fn is_exact(value: F64) -> Bool { value == value.trunc() and value < first_inexact }
