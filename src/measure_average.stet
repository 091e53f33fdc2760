// The average of a gauge's values or a counter's rates, weighted by time.
part of measure

// The most areas that are added one after another.
const longest_running_total = 16

// Returns the average height of the line, and for how long there is a line.
fn average_between(one: Series, from: Moment, to: Moment) -> (F64?, Duration) {
  require from <= to

  claim if one.kind is :counter and result.0 is some(average) { average >= 0.0 }
  claim result.1.micros() == time_with_data(one, 0, one.samples.size, from, to)
  claim (result.0 is none) == (result.1 == 0s)
  claim if is_blank(one, from, to) { result.0 is none }
  claim every low: F64 {
    if stays_above(one, low, from, to) and result.0 is some(average) {
      average >= after_rounding(low, one.samples.size + 2)
    }
  }

  (first, stop) = one.intervals_touching(from, to)
  (area, covered, reach) = area_under(one, first, stop, from, to)
  prove time_with_data(one, 0, first, from, to) == 0
  prove time_with_data(one, stop, one.samples.size, from, to) == 0
  prove first <= stop
  prove if is_blank(one, from, to) { time_with_data(one, first, stop, from, to) == 0 }
  prove every low: F64 {
    if stays_above(one, low, from, to) and covered > 0s {
      area / micros(covered) >= after_rounding(low, one.samples.size + 2)
    }
  } by {
    average_is_above(area, covered, low, stop - first + 1, one.samples.size + 2)
  }

  if covered == 0s { return (none, covered) }
  (reach.without_residue(area / micros(covered)), covered)
}

fn area_of(part: Segment) -> F64 {
  require part.start < part.end

  claim if part.first >= 0.0 and part.last >= 0.0 { result >= 0.0 }

  (part.first + part.last) / 2.0 * micros(part.end - part.start)
}

// Returns the area under the line in the intervals from `first` up to `stop`, for how long there is
// a line, and the reach of the samples that it joins. A long range is added up in halves, since one
// running total would be rounded so often that the last digits of a large average came out wrong.
fn area_under(
  one: Series,
  first: Size,
  stop: Size,
  from: Moment,
  to: Moment,
) -> (F64, Duration, Reach) {
  require first <= stop, stop == 0 or stop < one.samples.size

  claim if one.kind is :counter { result.0 >= 0.0 }
  claim result.1.micros() == time_with_data(one, first, stop, from, to)
  claim 0s
    <= result.1
    <= if first < stop { one.samples[stop].at - one.samples[first].at } else { 0s }
  claim every low: F64 {
    if stays_above(one, low, from, to) { is_area_above(result.0, result.1, low, stop - first + 1) }
  }

  claim every low: F64 {
    if stays_above(one, low, from, to) { result.2.low >= 0.0 }
  }

  if stop - first > longest_running_total {
    middle = (first + stop) / 2
    earlier = area_under(one, first, middle, from, to)
    later = area_under(one, middle, stop, from, to)
    prove every low: F64 {
      if stays_above(one, low, from, to) {
        is_area_above(earlier.0 + later.0, earlier.1 + later.1, low, stop - first + 1)
      }
    } by {
      still_above(earlier.0, earlier.1, low, middle - first + 1, stop - first)
      still_above(later.0, later.1, low, stop - middle + 1, stop - first)
      sum_is_above(earlier.0, earlier.1, later.0, later.1, low, stop - first)
    }

    return (earlier.0 + later.0, earlier.1 + later.1, earlier.2.joined(later.2))
  }

  var area = 0.0, covered = 0s, reach = Reach.of(0.0, 0.0)

  for interval in first..stop {
    invariant if one.kind is :counter { area >= 0.0 }
    invariant covered.micros() == time_with_data(one, first, interval, from, to)
    invariant 0s
      <= covered
      <= if first < interval { one.samples[interval].at - one.samples[first].at } else { 0s }
    invariant every low: F64 {
      if stays_above(one, low, from, to) { is_area_above(area, covered, low, interval - first + 1) }
    }

    part = line_between(one, interval, from, to) else continue
    prove every low: F64 {
      if stays_above(one, low, from, to) {
        is_area_above(
          area + area_of(part),
          covered + (part.end - part.start),
          low,
          interval - first + 2,
        )
      }
    } by {
      length = part.end - part.start
      trapezoid_is_above(part.first, part.last, length, low)
      still_above(area_of(part), length, low, 1, interval - first + 1)
      sum_is_above(area, covered, area_of(part), length, low, interval - first + 1)
    }

    area += area_of(part)
    covered += part.end - part.start
    reach = reach.joined(Reach.of(one.samples[interval].value, one.samples[interval + 1].value))
  }

  (area, covered, reach)
}
