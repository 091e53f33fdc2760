// The readings between two moments. They're worked out from a series' original samples, and nothing
// here knows about the zoom or the screen.
import ./series {
  Reach, Segment, Series, count_in, falls, micros, rate_error_in, rate_in, spans_gap,
}

part measure_terms, proofs/measure

// The most areas that are added one after another.
const longest_running_total = 16

// A height is a gauge's value, or a counter's rate.
pub data Point { at: Moment, height: F64 }

// A reading is none if there's no data to give it.
pub data Readings {
  change: F64?,       // for a counter, how much it counted
  peak: Point?,       // the highest height, at the earliest time that ties with it
  average: F64?,      // weighted by time, over the part that has a line
  covered: Duration,  // how long that part is
  resets: Size,
}

// The moments may be in either order.
pub fn between(one: Series, a: Moment, b: Moment) -> Readings {
  // None of a counter's readings is negative, whatever resets there are.
  claim if one.kind is :counter and result.change is some(change) { change >= 0.0 }
  claim if one.kind is :counter and result.peak is some(peak) { peak.height >= 0.0 }
  claim if one.kind is :counter and result.average is some(average) { average >= 0.0 }

  // Missing data gives no reading, where a zero would be a wrong one.
  claim if is_blank(one, min(a, b), max(a, b)) {
    result.change is none and result.peak is none and result.average is none
  }

  // The time behind an average is all of the time that has a line, and no other.
  claim result.covered.micros() == time_with_data(one, 0, one.samples.size, min(a, b), max(a, b))
  claim (result.average is none) == (result.covered == 0s)

  // So no gap drags an average below the data, toward zero.
  claim every low: F64 {
    if stays_above(one, low, min(a, b), max(a, b)) and result.average is some(average) {
      average >= after_rounding(low, one.samples.size + 2)
    }
  }

  // A counter's peak is its highest rate, and its change is all that it counted.
  claim if one.kind is :counter {
    is_peak_rate(result.peak, one, min(a, b), max(a, b))
      and identical(result.change, total_count(one, one.samples.size, min(a, b), max(a, b)))
      and result.resets == total_resets(one, one.samples.size, min(a, b), max(a, b))
  }

  // No reset or gap takes away what was counted in another interval.
  claim if one.kind is :counter {
    every i in 0..one.samples.size {
      if is_inside(one, i, min(a, b), max(a, b)) {
        result.change is some(change) and change >= count_in(one, i)
      }
    }
  }

  // From one of a gauge's samples to another, no change is too small to be read.
  claim if one.kind is :gauge {
    is_sample_difference(result.change, one, min(a, b), max(a, b))
  }

  // No sample of a gauge between the two moments is above the peak.
  claim if one.kind is :gauge {
    every sample in one.samples {
      if min(a, b) <= sample.at <= max(a, b) {
        result.peak is some(peak) and sample.value <= peak.height
      }
    }
  }

  // And the peak is a height that the gauge has between them. It has that height at the peak's
  // time, but for the rounding of a cursor on a slope.
  claim if one.kind is :gauge and result.peak is some(peak) {
    is_nearly_on_gauge(peak, one, min(a, b), max(a, b))
  }

  (from, to) = (min(a, b), max(a, b))
  (change, resets) = match one.kind {
    :gauge => (gauge_change(one, from, to), 0)
    :counter => counted(one, from, to)
  }

  peak = match one.kind {
    :gauge => gauge_peak(one, from, to)
    :counter => peak_rate(one, from, to)
  }

  (average, covered) = average_between(one, from, to)
  Readings { change, peak, average, covered, resets }
}

// Returns the average height of the line, and for how long there is a line.
fn average_between(one: Series, from: Moment, to: Moment) -> (F64?, Duration) {
  require from <= to

  claim if one.kind is :counter and result.0 is some(average) { average >= 0.0 }
  claim result.1.micros() == time_with_data(one, 0, one.samples.size, from, to)
  claim (result.0 is none) == (result.1 == 0s)
  claim if is_blank(one, from, to) { result.0 is none }
  claim every low: F64 {
    if stays_above(one, low, from, to) and result.0 is some(average) {
      average >= after_rounding(low, one.samples.size + 2)
    }
  }

  (first, stop) = one.intervals_touching(from, to)
  (area, covered, reach) = area_under(one, first, stop, from, to)
  prove time_with_data(one, 0, first, from, to) == 0
  prove time_with_data(one, stop, one.samples.size, from, to) == 0
  prove first <= stop
  prove if is_blank(one, from, to) { time_with_data(one, first, stop, from, to) == 0 }
  prove every low: F64 {
    if stays_above(one, low, from, to) and covered > 0s {
      area / micros(covered) >= after_rounding(low, one.samples.size + 2)
    }
  } by {
    average_is_above(area, covered, low, stop - first + 1, one.samples.size + 2)
  }

  if covered == 0s { return (none, covered) }
  (reach.without_residue(area / micros(covered)), covered)
}

// Returns none in a gap, and outside the samples. At a counter's sample, it's the rate that the
// sample reports, which is the one before it, or else the one after it.
pub fn height_at(one: Series, at: Moment) -> F64? {
  claim (result is not none) == has_data_at(one, at)
  claim if result is some(height) { not height.is_nan() }
  claim if result is some(height) and one.kind is :gauge { has_height(one, at, height) }

  if one.kind is :gauge and one.samples.get(one.count_before(at)) is some(next) and next.at == at {
    return next.value
  }

  (first, stop) = one.intervals_touching(at, at)
  for interval in first..stop {
    if one.segment(interval)?.within(at, at) is some(point) { return point.first }
  }

  none
}

// The line over an interval, if it spends any time between `from` and `to`.
fn line_between(one: Series, interval: Size, from: Moment, to: Moment) -> Segment? {
  require interval + 1 < one.samples.size

  claim (result is none) == (line_time(one, interval, from, to) == 0)
  claim if result is some(part) { part.start < part.end }
  claim if result is some(part) {
    part.start == max(one.samples[interval].at, from)
      and part.end == min(one.samples[interval + 1].at, to)
  }

  claim if result is some(part) and one.kind is :counter { part.last == rate_in(one, interval) }
  claim if result is some(part) and one.kind is :counter { part.first >= 0.0 and part.last >= 0.0 }
  claim every low: F64 {
    if stays_above(one, low, from, to) and result is some(part) {
      part.first >= low and part.last >= low
    }
  }

  part = try (try one.segment(interval)).within(from, to)
  if part.start < part.end { part } else { none }
}

fn area_of(part: Segment) -> F64 {
  require part.start < part.end

  claim if part.first >= 0.0 and part.last >= 0.0 { result >= 0.0 }

  (part.first + part.last) / 2.0 * micros(part.end - part.start)
}

// Returns the area under the line in the intervals from `first` up to `stop`, for how long there is
// a line, and the reach of the samples that it joins. A long range is added up in halves, since one
// running total would be rounded so often that the last digits of a large average came out wrong.
fn area_under(
  one: Series,
  first: Size,
  stop: Size,
  from: Moment,
  to: Moment,
) -> (F64, Duration, Reach) {
  require first <= stop, stop == 0 or stop < one.samples.size

  claim if one.kind is :counter { result.0 >= 0.0 }
  claim result.1.micros() == time_with_data(one, first, stop, from, to)
  claim 0s
    <= result.1
    <= if first < stop { one.samples[stop].at - one.samples[first].at } else { 0s }
  claim every low: F64 {
    if stays_above(one, low, from, to) { is_area_above(result.0, result.1, low, stop - first + 1) }
  }

  claim every low: F64 {
    if stays_above(one, low, from, to) { result.2.low >= 0.0 }
  }

  if stop - first > longest_running_total {
    middle = (first + stop) / 2
    earlier = area_under(one, first, middle, from, to)
    later = area_under(one, middle, stop, from, to)
    prove every low: F64 {
      if stays_above(one, low, from, to) {
        is_area_above(earlier.0 + later.0, earlier.1 + later.1, low, stop - first + 1)
      }
    } by {
      still_above(earlier.0, earlier.1, low, middle - first + 1, stop - first)
      still_above(later.0, later.1, low, stop - middle + 1, stop - first)
      sum_is_above(earlier.0, earlier.1, later.0, later.1, low, stop - first)
    }

    return (earlier.0 + later.0, earlier.1 + later.1, earlier.2.joined(later.2))
  }

  var area = 0.0, covered = 0s, reach = Reach.of(0.0, 0.0)

  for interval in first..stop {
    invariant if one.kind is :counter { area >= 0.0 }
    invariant covered.micros() == time_with_data(one, first, interval, from, to)
    invariant 0s
      <= covered
      <= if first < interval { one.samples[interval].at - one.samples[first].at } else { 0s }
    invariant every low: F64 {
      if stays_above(one, low, from, to) { is_area_above(area, covered, low, interval - first + 1) }
    }

    part = line_between(one, interval, from, to) else continue
    prove every low: F64 {
      if stays_above(one, low, from, to) {
        is_area_above(
          area + area_of(part),
          covered + (part.end - part.start),
          low,
          interval - first + 2,
        )
      }
    } by {
      length = part.end - part.start
      trapezoid_is_above(part.first, part.last, length, low)
      still_above(area_of(part), length, low, 1, interval - first + 1)
      sum_is_above(area, covered, area_of(part), length, low, interval - first + 1)
    }

    area += area_of(part)
    covered += part.end - part.start
    reach = reach.joined(Reach.of(one.samples[interval].value, one.samples[interval + 1].value))
  }

  (area, covered, reach)
}

// Returns the first and the last point at which a gauge is known. They're at `from` and `to`,
// except that one which has no data gives way to the nearest sample between them.
fn known_ends(gauge: Series, from: Moment, to: Moment) -> (Point, Point)? {
  require from <= to

  claim if result is some((first, _)) { not first.height.is_nan() }
  claim if result is some((first, last)) {
    is_on_gauge(first, gauge, from, to) and is_on_gauge(last, gauge, from, to)
  }

  claim if is_blank(gauge, from, to) { result is none }

  inside = gauge.samples[gauge.count_before(from)..gauge.count_through(to)]
  first = point_at(gauge, from) else inside.first().map(s => Point { at: s.at, height: s.value })
  last = point_at(gauge, to) else inside.last().map(s => Point { at: s.at, height: s.value })
  (try first, try last)
}

fn point_at(one: Series, at: Moment) -> Point? { Point { at, height: try height_at(one, at) } }

fn gauge_change(gauge: Series, from: Moment, to: Moment) -> F64? {
  require from <= to

  claim if gauge.kind is :gauge { is_sample_difference(result, gauge, from, to) }

  (first, last) = try known_ends(gauge, from, to)
  if first.at >= last.at { return none }
  rise(gauge, first, last)
}

// How much higher one of a gauge's points is than another. It's 0 if that may be only rounding.
fn rise(gauge: Series, first: Point, last: Point) -> F64 {
  largest = max(largest_on_slope(gauge, first.at), largest_on_slope(gauge, last.at))
  series.without_residue(last.height - first.height, largest)
}

// If a moment is partway along a slope, returns how far from zero its two samples go. Any other
// height is a sample's own, with no rounding to allow for, and this is 0.
fn largest_on_slope(gauge: Series, at: Moment) -> F64 {
  next = gauge.count_before(at)
  (some(before), some(after)) =
    (gauge.samples.get(next - 1), gauge.samples.get(next)) else return 0.0
  if after.at == at or after.value == before.value { return 0.0 }
  max(before.value.abs(), after.value.abs())
}

fn gauge_peak(gauge: Series, from: Moment, to: Moment) -> Point? {
  require from <= to

  claim if is_blank(gauge, from, to) { result is none }
  claim if result is some(peak) { is_nearly_on_gauge(peak, gauge, from, to) }
  claim every sample in gauge.samples {
    if from <= sample.at <= to { result is some(peak) and sample.value <= peak.height }
  }

  (first, last) = try known_ends(gauge, from, to)
  var peak = first
  for i in gauge.count_before(from)..gauge.count_through(to) {
    // No sample that has been passed is above the peak.
    invariant not peak.height.is_nan()
    invariant every j in 0..i {
      if from <= gauge.samples[j].at { gauge.samples[j].value <= peak.height }
    }

    sample = gauge.samples[i]
    if sample.value > peak.height { peak = Point { at: sample.at, height: sample.value } }
  }

  // A cursor on a slope may differ only by rounding from the highest sample, or the other cursor.
  highest = if last.height > peak.height { last } else { peak }
  earliest = [first, peak].first_where(point => rise(gauge, point, highest) == 0.0) else highest
  Point { at: earliest.at, height: highest.height }
}

fn peak_rate(counter: Series, from: Moment, to: Moment) -> Point? {
  require counter.kind is :counter

  claim if result is some(highest) { highest.height >= 0.0 }
  claim is_peak_rate(result, counter, from, to)

  (top, height) = try highest_rate(counter, from, to)
  least = height - counter.rate_error(top)
  var earliest = top
  for interval in counter.intervals_touching(from, to).0..top {
    invariant earliest == top
    invariant every i in 0..interval { not may_tie(counter, i, top, from, to) }

    part = line_between(counter, interval, from, to) else continue
    if part.last + counter.rate_error(interval) >= least {
      earliest = interval
      break
    }
  }

  prove is_earliest_tie(counter, earliest, top, from, to)
  Point { at: min(counter.samples[earliest + 1].at, to), height }
}

// Returns the first interval whose rate is the highest as a float, and that rate.
fn highest_rate(counter: Series, from: Moment, to: Moment) -> (Size, F64)? {
  require counter.kind is :counter

  claim is_highest_rate(result, counter, counter.samples.size, from, to)

  var highest: (Size, F64)? = none
  (first, stop) = counter.intervals_touching(from, to)
  for interval in first..stop {
    invariant is_highest_rate(highest, counter, interval, from, to)

    part = line_between(counter, interval, from, to) else continue
    if highest is some((_, height)) and height >= part.last { continue }
    highest = (interval, part.last)
  }

  highest
}

// Returns how much a counter counted, and how often it was reset.
fn counted(counter: Series, from: Moment, to: Moment) -> (F64?, Size) {
  require counter.kind is :counter

  claim if result.0 is some(sum) { sum >= 0.0 }
  claim if from <= to and is_blank(counter, from, to) { result.0 is none }
  claim identical(result.0, total_count(counter, counter.samples.size, from, to))
  claim result.1 == total_resets(counter, counter.samples.size, from, to)
  claim every i in 0..counter.samples.size {
    if is_inside(counter, i, from, to) { result.0 is some(sum) and sum >= count_in(counter, i) }
  }

  var total: F64? = none, resets = 0
  (first, stop) = counter.intervals_touching(from, to)
  prove every n in 0..=first { total_count(counter, n, from, to) is none }
  for interval in first..stop {
    invariant if total is some(sum) { sum >= 0.0 }
    invariant identical(total, total_count(counter, interval, from, to))
    invariant resets == total_resets(counter, interval, from, to)
    invariant every i in 0..interval {
      if is_inside(counter, i, from, to) { total is some(sum) and sum >= count_in(counter, i) }
    }

    share = share_between(counter, interval, from, to) else continue
    proof adding_loses_nothing(total else 0.0, counter.increase(interval), share)
    total = (total else 0.0) + counter.increase(interval) * share
    if counter.is_reset(interval) { resets += 1 }
  }

  prove every n in max(first, stop)..=counter.samples.size {
    identical(total, total_count(counter, n, from, to))
      and resets == total_resets(counter, n, from, to)
  }

  (total, resets)
}

// Returns how much of an interval's increase falls between `from` and `to`. A counter keeps
// counting through a gap, but nobody knows when, so a gap only counts if all of it is between them.
fn share_between(counter: Series, interval: Size, from: Moment, to: Moment) -> F64? {
  require interval + 1 < counter.samples.size

  claim (result is not none) == is_counted(counter, interval, from, to)
  claim if result is some(share) { share > 0.0 and share.is_finite() }
  claim if result is some(share) { identical(share, share_of(counter, interval, from, to)) }

  (start, end) = (counter.samples[interval].at, counter.samples[interval + 1].at)
  if from <= start and end <= to { return 1.0 }
  part = try line_between(counter, interval, from, to)
  micros(part.end - part.start) / micros(end - start)
}
