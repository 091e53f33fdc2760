// A counter's peak, its change and its resets.
part of measure

fn peak_rate(counter: Series, from: Moment, to: Moment) -> Point? {
  require counter.kind is :counter

  claim if result is some(highest) { highest.height >= 0.0 }
  claim is_peak_rate(result, counter, from, to)

  (top, height) = try highest_rate(counter, from, to)
  least = height - rate_error(counter, top)
  var earliest = top
  for interval in counter.intervals_touching(from, to).0..top {
    invariant earliest == top
    invariant every i in 0..interval { not may_tie(counter, i, top, from, to) }

    part = line_between(counter, interval, from, to) else continue
    if part.last + rate_error(counter, interval) >= least {
      earliest = interval
      break
    }
  }

  prove is_earliest_tie(counter, earliest, top, from, to)
  Point { at: min(counter.samples[earliest + 1].at, to), height }
}

// Returns the first interval whose rate is the highest as a float, and that rate.
fn highest_rate(counter: Series, from: Moment, to: Moment) -> (Size, F64)? {
  require counter.kind is :counter

  claim is_highest_rate(result, counter, counter.samples.size, from, to)

  var highest: (Size, F64)? = none
  (first, stop) = counter.intervals_touching(from, to)
  for interval in first..stop {
    invariant is_highest_rate(highest, counter, interval, from, to)

    part = line_between(counter, interval, from, to) else continue
    if highest is some((_, height)) and height >= part.last { continue }
    highest = (interval, part.last)
  }

  highest
}

// Returns how much a counter counted, and how often it was reset.
fn counted(counter: Series, from: Moment, to: Moment) -> (F64?, Size) {
  require counter.kind is :counter

  claim if result.0 is some(sum) { sum >= 0.0 }
  claim if from <= to and is_blank(counter, from, to) { result.0 is none }
  claim identical(result.0, total_count(counter, counter.samples.size, from, to))
  claim result.1 == total_resets(counter, counter.samples.size, from, to)
  claim every i in 0..counter.samples.size {
    if is_inside(counter, i, from, to) { result.0 is some(sum) and sum >= count_in(counter, i) }
  }

  var total: F64? = none, resets = 0
  (first, stop) = counter.intervals_touching(from, to)
  prove every n in 0..=first { total_count(counter, n, from, to) is none }
  for interval in first..stop {
    invariant if total is some(sum) { sum >= 0.0 }
    invariant identical(total, total_count(counter, interval, from, to))
    invariant resets == total_resets(counter, interval, from, to)
    invariant every i in 0..interval {
      if is_inside(counter, i, from, to) { total is some(sum) and sum >= count_in(counter, i) }
    }

    share = share_between(counter, interval, from, to) else continue
    proof adding_loses_nothing(total else 0.0, counter.increase(interval), share)
    total = (total else 0.0) + counter.increase(interval) * share
    if counter.is_reset(interval) { resets += 1 }
  }

  prove every n in max(first, stop)..=counter.samples.size {
    identical(total, total_count(counter, n, from, to))
      and resets == total_resets(counter, n, from, to)
  }

  (total, resets)
}

// Returns how much of an interval's increase falls between `from` and `to`. A counter keeps
// counting through a gap, but nobody knows when, so a gap only counts if all of it is between them.
fn share_between(counter: Series, interval: Size, from: Moment, to: Moment) -> F64? {
  require interval + 1 < counter.samples.size

  claim (result is not none) == is_counted(counter, interval, from, to)
  claim if result is some(share) { share > 0.0 and share.is_finite() }
  claim if result is some(share) { identical(share, share_of(counter, interval, from, to)) }

  (start, end) = (counter.samples[interval].at, counter.samples[interval + 1].at)
  if from <= start and end <= to { return 1.0 }
  part = try line_between(counter, interval, from, to)
  micros(part.end - part.start) / micros(end - start)
}
