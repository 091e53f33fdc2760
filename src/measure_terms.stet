// The terms that the claims about the readings use. None of this is in the built program.
part of measure

// For how many microseconds an interval has a line between `from` and `to`.
spec fn line_time(one: Series, interval: Int, from: Moment, to: Moment) -> Int {
  if not (0 <= interval < one.samples.size - 1) or spans_gap(one, interval) { return 0 }
  (start, end) = (one.samples[interval].at, one.samples[interval + 1].at)
  max(min(end, to).micros() - max(start, from).micros(), 0)
}

spec fn time_with_data(one: Series, first: Int, stop: Int, from: Moment, to: Moment) -> Int {
  range_list(first, stop).sum(i => line_time(one, i, from, to))
}

spec fn has_data_at(one: Series, at: Moment) -> Bool {
  (one.kind is :gauge and any sample in one.samples { sample.at == at })
    or any i in 0..one.samples.size - 1 {
      not spans_gap(one, i) and one.samples[i].at <= at <= one.samples[i + 1].at
    }
}

// Whether a sample or a line has this height at this moment.
spec fn has_height(gauge: Series, at: Moment, height: F64) -> Bool {
  (any sample in gauge.samples { sample.at == at and sample.value == height })
    or any i in 0..gauge.samples.size - 1 {
      gauge.segment(i)?.within(at, at) is some(point) and point.first == height
    }
}

spec fn is_on_gauge(point: Point, gauge: Series, from: Moment, to: Moment) -> Bool {
  from <= point.at <= to and has_height(gauge, point.at, point.height)
}

// The gauge has this height at some moment, and its height at the point's time is the same, but for
// rounding.
spec fn is_nearly_on_gauge(point: Point, gauge: Series, from: Moment, to: Moment) -> Bool {
  any highest: Point {
    any shown: Point {
      is_on_gauge(highest, gauge, from, to)
        and is_on_gauge(shown, gauge, from, to)
        and identical(point, Point { at: shown.at, height: highest.height })
        and (identical(shown, highest) or may_be_level(gauge, shown, highest))
    }
  }
}

// If there's a sample at each of two moments, whether this is the later one less the earlier.
spec fn is_sample_difference(change: F64?, gauge: Series, from: Moment, to: Moment) -> Bool {
  every j, later in gauge.samples {
    every earlier in gauge.samples[..j] {
      if earlier.at == from and later.at == to { change == later.value - earlier.value }
    }
  }
}

// Whether there's no sample between two moments, and no line either.
spec fn is_blank(one: Series, from: Moment, to: Moment) -> Bool {
  (every sample in one.samples { sample.at < from or to < sample.at })
    and every i in 0..one.samples.size - 1 {
      spans_gap(one, i) or one.samples[i + 1].at < from or to < one.samples[i].at
    }
}

// This is an interval and its rate. No rate is above it, and none that's the same float is earlier.
spec fn is_highest_rate(
  highest: (Size, F64)?,
  counter: Series,
  stop: Int,
  from: Moment,
  to: Moment,
) -> Bool {
  (top, height) = highest else return every i in 0..stop { line_time(counter, i, from, to) == 0 }
  line_time(counter, top, from, to) > 0
    and top < stop
    and height == rate_in(counter, top)
    and height >= 0.0
    and every i in 0..stop {
      if line_time(counter, i, from, to) > 0 {
        rate_in(counter, i) < height or (rate_in(counter, i) == height and top <= i)
      }
    }
}

// Whether an interval's rate can't be told from the highest, which is that of the interval `top`.
spec fn may_tie(counter: Series, interval: Int, top: Int, from: Moment, to: Moment) -> Bool {
  line_time(counter, interval, from, to) > 0
    and line_time(counter, top, from, to) > 0
    and rate_in(counter, interval) + rate_error_in(counter, interval)
      >= rate_in(counter, top) - rate_error_in(counter, top)
}

spec fn is_earliest_tie(
  counter: Series,
  interval: Int,
  top: Int,
  from: Moment,
  to: Moment,
) -> Bool {
  (interval == top or may_tie(counter, interval, top, from, to))
    and every i in 0..interval { not may_tie(counter, i, top, from, to) }
}

// The peak is the highest rate, and is dated by the earliest interval that ties with it.
spec fn is_peak_rate(peak: Point?, counter: Series, from: Moment, to: Moment) -> Bool {
  count = counter.samples.size
  shown = peak else return is_highest_rate(none, counter, count, from, to)
  any top in 0..count - 1 {
    is_highest_rate((top, shown.height), counter, count, from, to) and any i in 0..=top {
      is_earliest_tie(counter, i, top, from, to) and shown.at == min(counter.samples[i + 1].at, to)
    }
  }
}

spec fn is_inside(one: Series, interval: Int, from: Moment, to: Moment) -> Bool {
  0 <= interval < one.samples.size - 1
    and from <= one.samples[interval].at
    and one.samples[interval + 1].at <= to
}

spec fn is_counted(counter: Series, interval: Int, from: Moment, to: Moment) -> Bool {
  is_inside(counter, interval, from, to) or line_time(counter, interval, from, to) > 0
}

spec fn share_of(counter: Series, interval: Int, from: Moment, to: Moment) -> F64 {
  if is_inside(counter, interval, from, to) { return 1.0 }
  (start, end) = (counter.samples[interval].at, counter.samples[interval + 1].at)
  F64((min(end, to) - max(start, from)).micros()) / F64((end - start).micros())
}

// What a counter counted between `from` and `to`, in the intervals before `stop`.
spec fn total_count(counter: Series, stop: Int, from: Moment, to: Moment) -> F64? {
  if stop <= 0 { return none }
  earlier = total_count(counter, stop - 1, from, to)
  if not is_counted(counter, stop - 1, from, to) { return earlier }
  (earlier else 0.0) + count_in(counter, stop - 1) * share_of(counter, stop - 1, from, to)
}

spec fn total_resets(counter: Series, stop: Int, from: Moment, to: Moment) -> Int {
  range_list(0, stop).count(i => is_counted(counter, i, from, to) and falls(counter, i))
}

// Whether no line between two moments ever goes below `low`, which is positive. The limits keep
// the proofs clear of floats that underflow or overflow.
spec fn stays_above(one: Series, low: F64, from: Moment, to: Moment) -> Bool {
  1e-15 <= low <= 1e30 and one.samples.size <= 1_000_000_000 and every i in 0..one.samples.size {
    if line_time(one, i, from, to) > 0 {
      match one.kind {
        :gauge => one.samples[i].value >= low and one.samples[i + 1].value >= low
        :counter => rate_in(one, i) >= low
      }
    }
  }
}

// The least that's left of `low` after this many steps that round.
spec fn after_rounding(low: F64, steps: Int) -> F64 {
  require 0 <= steps <= 2_000_000_000

  low * (1.0 - F64(steps) * 2e-14)
}
