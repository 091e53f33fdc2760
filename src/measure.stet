// The readings between two moments. They're worked out from a series' original samples, and nothing
// here knows about the zoom or the screen.
import ./rounding { Reach, may_be_level, rate_error, rate_error_in, rise }
import ./series { Point, Segment, Series, count_in, falls, micros, rate_in, spans_gap }

part measure_gauge, measure_counter, measure_average, measure_terms, proofs/measure

// A reading is none if there's no data to give it.
pub data Readings {
  change: F64?,       // for a counter, how much it counted
  peak: Point?,       // the highest height, at the earliest time that ties with it
  average: F64?,      // weighted by time, over the part that has a line
  covered: Duration,  // how long that part is
  resets: Size,
}

// The moments may be in either order.
pub fn between(one: Series, a: Moment, b: Moment) -> Readings {
  // None of a counter's readings is negative, whatever resets there are.
  claim if one.kind is :counter and result.change is some(change) { change >= 0.0 }
  claim if one.kind is :counter and result.peak is some(peak) { peak.height >= 0.0 }
  claim if one.kind is :counter and result.average is some(average) { average >= 0.0 }

  // Missing data gives no reading, where a zero would be a wrong one.
  claim if is_blank(one, min(a, b), max(a, b)) {
    result.change is none and result.peak is none and result.average is none
  }

  // The time behind an average is all of the time that has a line, and no other.
  claim result.covered.micros() == time_with_data(one, 0, one.samples.size, min(a, b), max(a, b))
  claim (result.average is none) == (result.covered == 0s)

  // So no gap drags an average below the data, toward zero.
  claim every low: F64 {
    if stays_above(one, low, min(a, b), max(a, b)) and result.average is some(average) {
      average >= after_rounding(low, one.samples.size + 2)
    }
  }

  // A counter's peak is its highest rate, and its change is all that it counted.
  claim if one.kind is :counter {
    is_peak_rate(result.peak, one, min(a, b), max(a, b))
      and identical(result.change, total_count(one, one.samples.size, min(a, b), max(a, b)))
      and result.resets == total_resets(one, one.samples.size, min(a, b), max(a, b))
  }

  // No reset or gap takes away what was counted in another interval.
  claim if one.kind is :counter {
    every i in 0..one.samples.size {
      if is_inside(one, i, min(a, b), max(a, b)) {
        result.change is some(change) and change >= count_in(one, i)
      }
    }
  }

  // From one of a gauge's samples to another, no change is too small to be read.
  claim if one.kind is :gauge {
    is_sample_difference(result.change, one, min(a, b), max(a, b))
  }

  // No sample of a gauge between the two moments is above the peak.
  claim if one.kind is :gauge {
    every sample in one.samples {
      if min(a, b) <= sample.at <= max(a, b) {
        result.peak is some(peak) and sample.value <= peak.height
      }
    }
  }

  // And the peak is a height that the gauge has between them. It has that height at the peak's
  // time, but for the rounding of a cursor on a slope.
  claim if one.kind is :gauge and result.peak is some(peak) {
    is_nearly_on_gauge(peak, one, min(a, b), max(a, b))
  }

  (from, to) = (min(a, b), max(a, b))
  (change, resets) = match one.kind {
    :gauge => (gauge_change(one, from, to), 0)
    :counter => counted(one, from, to)
  }

  peak = match one.kind {
    :gauge => gauge_peak(one, from, to)
    :counter => peak_rate(one, from, to)
  }

  (average, covered) = average_between(one, from, to)
  Readings { change, peak, average, covered, resets }
}

// Returns none in a gap, and outside the samples. At a counter's sample, it's the rate that the
// sample reports, which is the one before it, or else the one after it.
pub fn height_at(one: Series, at: Moment) -> F64? {
  claim (result is not none) == has_data_at(one, at)
  claim if result is some(height) { not height.is_nan() }
  claim if result is some(height) and one.kind is :gauge { has_height(one, at, height) }

  if one.kind is :gauge and one.samples.get(one.count_before(at)) is some(next) and next.at == at {
    return next.value
  }

  (first, stop) = one.intervals_touching(at, at)
  for interval in first..stop {
    if one.segment(interval)?.within(at, at) is some(point) { return point.first }
  }

  none
}

// The line over an interval, if it spends any time between `from` and `to`.
fn line_between(one: Series, interval: Size, from: Moment, to: Moment) -> Segment? {
  require interval + 1 < one.samples.size

  claim (result is none) == (line_time(one, interval, from, to) == 0)
  claim if result is some(part) { part.start < part.end }
  claim if result is some(part) {
    part.start == max(one.samples[interval].at, from)
      and part.end == min(one.samples[interval + 1].at, to)
  }

  claim if result is some(part) and one.kind is :counter { part.last == rate_in(one, interval) }
  claim if result is some(part) and one.kind is :counter { part.first >= 0.0 and part.last >= 0.0 }
  claim every low: F64 {
    if stays_above(one, low, from, to) and result is some(part) {
      part.first >= low and part.last >= low
    }
  }

  part = try (try one.segment(interval)).within(from, to)
  if part.start < part.end { part } else { none }
}
