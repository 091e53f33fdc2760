// A series: the original samples of one measurement, and the line that they make. The plot and the
// readings both get that line from `segment`, so they agree about resets and gaps.
import ./pace
import ./rounding { Reach }

// The range leaves room for sums, differences and rates, so none of them overflows.
pub type Value = F64 where -1e50 <= it <= 1e50

pub data Sample { at: Moment, value: Value }

pub type Kind = gauge | counter

pub type Series {
  pub readonly name: Text,
  pub readonly kind: Kind,
  pub readonly samples: List<Sample>,
  gaps: List<Bool>,  // whether each interval is one
}
  claim is_in_order(@samples)
  claim if @kind is :counter {
    every sample in @samples { sample.value >= 0.0 }
  }
  claim pace.are_gaps(@gaps, @samples)

pub spec fn is_in_order(samples: [Sample]) -> Bool {
  every i in 0..samples.size {
    every j in 0..i { samples[j].at < samples[i].at }
  }
}

pub type BadSeries = two_values(at: Moment) | negative_count(at: Moment)

spec fn has_one_value_at_a_time(samples: [Sample]) -> Bool {
  every a in samples {
    every b in samples {
      if a.at == b.at { a.value == b.value }
    }
  }
}

// The samples may come in any order, and one that's repeated exactly is kept once.
pub fn Series.new(name: Str, kind: Kind, take samples: List<Sample>) -> Series {
  // Valid samples are never refused.
  claim succeeds
    == (has_one_value_at_a_time(old samples)
      and (kind is :gauge or every sample in old samples { sample.value >= 0.0 }))
  claim if succeeds { result.name == name and result.kind == kind }

  // No sample is lost, and none is made up.
  claim if succeeds {
    every sample in old samples { result.samples.has(sample) }
  }

  claim if succeeds {
    every sample in result.samples { (old samples).has(sample) }
  }

  if kind is :counter and samples.first_where(sample => sample.value < 0.0) is some(negative) {
    fail BadSeries.negative_count(negative.at)
  }

  samples.sort_by(sample => sample.at)
  kept = without_repeats(samples)
  Series { name, kind, gaps: pace.find_gaps(kept), samples: kept }
}

fn without_repeats(sorted: [Sample]) -> List<Sample> {
  proved require every i in 0..sorted.size {
    every j in 0..i { sorted[j].at <= sorted[i].at }
  }

  claim succeeds == has_one_value_at_a_time(sorted)
  claim if succeeds { is_in_order(result) }
  claim if succeeds {
    every sample in sorted { result.has(sample) }
  }

  claim if succeeds {
    every sample in result { sorted.has(sample) }
  }

  var kept = List<Sample>()
  kept.reserve(sorted.size)
  for sample in sorted {
    if kept.last() is some(previous) and previous.at == sample.at {
      if previous.value != sample.value { fail BadSeries.two_values(sample.at) }
    } else {
      kept.push(sample)
    }
  }

  kept
}

// So the samples decide a series, whichever files they came from and in whatever order.
pub proof fn samples_decide(a: Series, b: Series) {
  require every sample in a.samples { b.samples.has(sample) }
  require every sample in b.samples { a.samples.has(sample) }

  claim a.samples == b.samples
  claim every i in 0..a.samples.size - 1 { spans_gap(a, i) == spans_gap(b, i) }

  same_start(a.samples, b.samples, min(a.samples.size, b.samples.size))
}

proof fn same_start(a: [Sample], b: [Sample], count: Int) {
  require is_in_order(a), is_in_order(b), 0 <= count <= min(a.size, b.size)
  require every sample in a { b.has(sample) }
  require every sample in b { a.has(sample) }

  claim every i in 0..count { a[i] == b[i] }

  if count > 0 { same_start(a, b, count - 1) }
}

pub fn Series.renamed(take self, name: Str) -> Series { Series { ..self, name } }

// Interval i is the time from sample i to the next sample.
pub fn Series.is_gap(self, interval: Size) -> Bool {
  require interval + 1 < @samples.size

  @gaps[interval]
}

// The rule about gaps, as pace.stet words it.
pub spec fn spans_gap(one: Series, interval: Int) -> Bool {
  pace.is_too_long(one.samples, interval)
}

// The usual spacing of the interval that leads up to a moment, or outside the samples, of the
// nearest one. It's none if there's no interval.
pub fn Series.usual_spacing_at(self, at: Moment) -> Duration? {
  if @samples.size < 2 { return none }
  pace.usual_spacing(@samples, (@count_before(at) - 1).clamp(0, @samples.size - 2))
}

pub fn Series.is_reset(self, interval: Size) -> Bool {
  require interval + 1 < @samples.size

  @kind is :counter and @samples[interval + 1].value < @samples[interval].value
}

pub spec fn falls(one: Series, interval: Int) -> Bool {
  one.samples[interval + 1].value < one.samples[interval].value
}

// The rules about what a counter counted in an interval, and about its rate per second there.
pub spec fn count_in(counter: Series, interval: Int) -> F64 {
  reached: F64 = counter.samples[interval + 1].value
  if falls(counter, interval) { reached } else { reached - counter.samples[interval].value }
}

pub spec fn rate_in(counter: Series, interval: Int) -> F64 {
  length = counter.samples[interval + 1].at - counter.samples[interval].at
  count_in(counter, interval) * 1e6 / F64(length.micros())
}

// How much a counter rose in an interval. If it was reset, it has climbed again from zero.
pub fn Series.increase(self, interval: Size) -> F64 {
  require @kind is :counter, interval + 1 < @samples.size

  claim 0.0 <= result <= 1e50
  claim identical(result, count_in(self, interval))

  // A counter that has moved is never taken to be idle, unless it's back at zero.
  claim (result == 0.0)
    == (@samples[interval + 1].value == @samples[interval].value
      or @samples[interval + 1].value == 0.0)

  after: F64 = @samples[interval + 1].value
  if @is_reset(interval) { after } else { after - @samples[interval].value }
}

// A height is a gauge's value, or a counter's rate.
pub data Point { at: Moment, height: F64 }

// A straight piece of a series' line, which goes from the height `first` to the height `last`.
pub data Segment { start: Moment, end: Moment, first: F64, last: F64 }

// Returns the line over an interval, or none if it's a gap. A gauge's line joins the two samples.
// A counter's is level, at its rate per second.
pub fn Series.segment(self, interval: Size) -> Segment? {
  require interval + 1 < @samples.size

  // There's a line across every interval but a gap.
  claim (result is none) == spans_gap(self, interval)
  claim if result is some(line) {
    line.start == @samples[interval].at and line.end == @samples[interval + 1].at
  }

  claim if result is some(line) and @kind is :gauge {
    line.first == @samples[interval].value and line.last == @samples[interval + 1].value
  }

  claim if result is some(line) { line.is_bounded() }

  // A rate is never negative, even at a reset.
  claim if result is some(line) and @kind is :counter {
    line.first >= 0.0 and line.last == line.first
  }

  claim if result is some(line) and @kind is :counter { line.last == rate_in(self, interval) }

  if @is_gap(interval) { return none }
  before = @samples[interval]
  after = @samples[interval + 1]
  match @kind {
    :gauge => Segment { start: before.at, end: after.at, first: before.value, last: after.value }
    :counter => {
      rate = @increase(interval) * micros(1s) / micros(after.at - before.at)
      Segment { start: before.at, end: after.at, first: rate, last: rate }
    }
  }
}

pub fn micros(length: Duration) -> F64 { F64(length.micros()) }

pub spec fn Segment.is_bounded(self) -> Bool { @first.abs() <= 1e57 and @last.abs() <= 1e57 }

pub spec fn Segment.spans(self, height: F64) -> Bool {
  @first <= height <= @last or @last <= height <= @first
}

// At either end, this is exactly that end's height.
pub fn Segment.height_at(self, at: Moment) -> F64 {
  require @start <= at <= @end

  claim if at == @start { identical(result, @first) }
  claim if at == @end and at != @start { identical(result, @last) }
  claim if @last == @first { result == @first }
  claim if @is_bounded() { not result.is_nan() }
  claim if @is_bounded() { @spans(result) }

  if at == @start { return @first }
  if at == @end or @first == @last { return @last }
  height = @first + (@last - @first) * (micros(at - @start) / micros(@end - @start))

  // Rounding mustn't take the line past its ends.
  reach = Reach.of(@first, @last)
  reach.without_residue(height.clamp(reach.low, reach.high))
}

// Returns the part of this segment that's between two moments, which may be a single point.
pub fn Segment.within(self, from: Moment, to: Moment) -> Segment? {
  require @start < @end

  claim (result is none) == (max(@start, from) > min(@end, to))
  claim if result is some(part) {
    part.start == max(@start, from) and part.end == min(@end, to)
  }

  claim if result is some(part) and @last == @first { part.first == @first and part.last == @first }
  claim if result is some(part) and @is_bounded() {
    not part.first.is_nan() and not part.last.is_nan()
  }

  claim if result is some(part) and @is_bounded() { @spans(part.first) and @spans(part.last) }
  claim if result is some(part) and from <= @start { identical(part.first, @first) }
  claim if result is some(part) and @end <= to { identical(part.last, @last) }

  if from <= @start and @end <= to { return self }
  start = max(@start, from)
  end = min(@end, to)
  if start > end { return none }
  Segment { start, end, first: @height_at(start), last: @height_at(end) }
}

// The number of samples that are earlier than `at`.
pub fn Series.count_before(self, at: Moment) -> Size {
  claim result <= @samples.size
  claim every i in 0..@samples.size { (i < result) == (@samples[i].at < at) }

  @samples.partition_point(sample => sample.at < at)
}

// The number of samples that are no later than `at`.
pub fn Series.count_through(self, at: Moment) -> Size {
  claim result <= @samples.size
  claim every i in 0..@samples.size { (i < result) == (@samples[i].at <= at) }

  @samples.partition_point(sample => sample.at <= at)
}

// Returns the range of the intervals that reach into the time from `from` to `to`, or touch it.
pub fn Series.intervals_touching(self, from: Moment, to: Moment) -> (Size, Size) {
  claim result.1 == 0 or result.1 < @samples.size
  claim every i in 0..@samples.size - 1 {
    (result.0 <= i < result.1) == (@samples[i].at <= to and from <= @samples[i + 1].at)
  }

  (max(@count_before(from) - 1, 0), max(min(@count_through(to), @samples.size - 1), 0))
}
