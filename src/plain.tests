// A slow, plain version of a series, written from README.md and NOTES.md for tests to compare with.
// It looks at every interval for every question, and calls none of the program's code.
import ./series { Kind, Sample }

// The time between two neighboring samples. Unless it's a gap, its line goes from the height
// `first` to the height `last`.
pub data Interval {
  start: Moment,
  end: Moment,
  first: F64,
  last: F64,
  rise: F64,
  rate_error: F64,
  usual_spacing: Duration,
  is_gap: Bool,
  is_reset: Bool,
}

pub data PlainSeries { kind: Kind, samples: List<Sample>, intervals: List<Interval> }

// The samples must be in order.
pub fn PlainSeries.new(kind: Kind, samples: [Sample]) -> PlainSeries {
  pairs = List.filled_by(max(samples.size - 1, 0), i => (samples[i], samples[i + 1]))
  waits = pairs.map(((before, after)) => after.at - before.at)
  intervals = List.filled_by(pairs.size, i => {
    (before, after) = pairs[i]
    (wait, usual_spacing) = (waits[i], usual_wait(waits, i))
    is_reset = kind is :counter and after.value < before.value
    rise: F64 = if is_reset { after.value } else { after.value - before.value }
    rate = rise * 1e6 / F64(wait.micros())
    first: F64 = if kind is :gauge { before.value } else { rate }
    last: F64 = if kind is :gauge { after.value } else { rate }
    is_gap = wait > usual_spacing * 5
    are_whole = [before, after].all(s => s.value.round() == s.value and s.value < 2.0.powi(53))
    rate_error = 1e-15 * (if are_whole { rise } else { after.value }) / wait.float_seconds()
    Interval {
      start: before.at,
      end: after.at,
      first,
      last,
      rise,
      rate_error,
      usual_spacing,
      is_gap,
      is_reset,
    }
  })

  PlainSeries { kind, samples, intervals }
}

// The median of wait `i`, the ten before it and the ten after it, or of the 21 at the nearer end.
pub fn usual_wait(waits: [Duration], i: Size) -> Duration {
  around = if i < 10 {
    waits.first_items(21)
  } else if i + 10 >= waits.size {
    waits.last_items(21)
  } else {
    waits[i - 10..i + 11]
  }

  around.sorted()[(around.size - 1) / 2]
}

// That of the first interval to reach `at`, or else of the last.
pub fn PlainSeries.usual_spacing_at(self, at: Moment) -> Duration? {
  (@intervals.first_where(interval => at <= interval.end) else @intervals.last())?.usual_spacing
}

fn ratio(part: Duration, whole: Duration) -> F64 { F64(part.micros()) / F64(whole.micros()) }

// Outside the interval, this is the height at its nearer end.
pub fn Interval.height_at(self, at: Moment) -> F64 {
  if at <= @start { return @first }
  if at >= @end { return @last }
  height = @first + (@last - @first) * ratio(at - @start, @end - @start)
  if straddle_zero([@first, @last]) { zero_if_slight(height, [@first, @last]) } else { height }
}

fn straddle_zero(values: [F64]) -> Bool {
  values.any(value => value < 0.0) and values.any(value => value > 0.0)
}

fn zero_if_slight(reading: F64, behind: [F64]) -> F64 {
  if behind.any(value => reading.abs() <= value.abs() * 2e-15) { 0.0 } else { reading }
}

fn ends_of(lines: [Interval]) -> List<F64> { lines.flat_map(line => [line.first, line.last]) }

fn Interval.time_between(self, from: Moment, to: Moment) -> Duration {
  max(min(@end, to) - max(@start, from), 0s)
}

fn PlainSeries.lines(self, from: Moment, to: Moment) -> List<Interval> {
  @intervals.filter(line => not line.is_gap and line.time_between(from, to) > 0s)
}

// The intervals that go into a counter's change.
fn PlainSeries.counted(self, from: Moment, to: Moment) -> List<Interval> {
  @lines(from, to) + @intervals.filter(gap => gap.is_gap and from <= gap.start and gap.end <= to)
}

pub fn PlainSeries.height_at(self, at: Moment) -> F64? {
  if @kind is :gauge and @samples.first_where(sample => sample.at == at) is some(exact) {
    return exact.value
  }

  @intervals.first_where(line => not line.is_gap and line.start <= at <= line.end)?.height_at(at)
}

// The times and heights that could be a gauge's peak, in order.
fn PlainSeries.points(self, from: Moment, to: Moment) -> List<(Moment, F64)> {
  moments = [from] + @samples.map(sample => sample.at).filter(at => from < at < to) + [to]
  moments.filter_map(at => @height_at(at).map(height => (at, height)))
}

// How much higher a gauge is at one point than at another.
fn PlainSeries.rise(self, first: (Moment, F64), last: (Moment, F64)) -> F64 {
  slopes = @intervals.filter(line => {
    line.first != line.last and [first.0, last.0].any(at => line.start < at < line.end)
  })

  zero_if_slight(last.1 - first.1, ends_of(slopes))
}

// The highest height, and the earliest time with one that can't be told from it.
pub fn PlainSeries.peak(self, from: Moment, to: Moment) -> (Moment, F64)? {
  if @kind is :counter {
    lines = @lines(from, to)
    top = try lines.first_where(line => lines.all(other => other.last <= line.last))
    tie = try lines.first_where(line => top.last - line.last <= top.rate_error + line.rate_error)
    return (min(tie.end, to), top.last)
  }

  // Two samples are never confused, so only the highest of them can be the peak.
  points = @points(from, to)
  top = try points.first_where(point => points.all(other => other.1 <= point.1))
  samples = @samples.filter(sample => from <= sample.at <= to)
  tie = try points.first_where(point => {
    @rise(point, top) == 0.0
      and (point == points[0] or samples.all(sample => sample.value <= point.1))
  })

  (tie.0, top.1)
}

pub fn PlainSeries.change(self, from: Moment, to: Moment) -> F64? {
  if @kind is :gauge {
    [first, .., last] = @points(from, to) else return none
    return if first.0 < last.0 { @rise(first, last) } else { none }
  }

  shares = @counted(from, to).map(part => {
    part.rise * ratio(part.time_between(from, to), part.end - part.start)
  })

  if shares.is_empty() { none } else { shares.sum() }
}

pub fn PlainSeries.resets(self, from: Moment, to: Moment) -> Int {
  @counted(from, to).count(part => part.is_reset)
}

pub fn PlainSeries.covered(self, from: Moment, to: Moment) -> Duration {
  1us * @lines(from, to).sum(line => line.time_between(from, to).micros())
}

pub fn PlainSeries.average(self, from: Moment, to: Moment) -> F64? {
  covered = @covered(from, to)
  if covered == 0s { return none }
  mean = @lines(from, to).sum(line => {
    (line.height_at(from) + line.height_at(to)) / 2.0 * ratio(line.time_between(from, to), covered)
  })

  behind = ends_of(@lines(from, to))
  if straddle_zero(behind) { zero_if_slight(mean, behind) } else { mean }
}

// How far from zero the line gets.
pub fn PlainSeries.largest(self, from: Moment, to: Moment) -> F64 {
  var most = 0.0
  for line in @lines(from, to) { most = max(most, max(line.first.abs(), line.last.abs())) }
  most
}
