import random
import ./fixtures { SampleCount, Step, generated, heat, pick, second, series_of }
import ./plain { PlainSeries }
import ./series { Kind, Sample }

fn readings(one: Series, a: Int, b: Int) -> Readings { between(one, second(a), second(b)) }

fn point(at: Int, height: F64) -> Point { Point { at: second(at), height } }

const no_data = Readings { change: none, peak: none, average: none, covered: 0s, resets: 0 }

// This is reset between 10 and 20, and has a gap from 30 to 130.
fn hits() -> Series {
  series_of(:counter, [(0, 500.0), (10, 600.0), (20, 20.0), (30, 80.0), (130, 5080.0)])
}

test "an average is weighted by time, and not by samples" {
  uneven = series_of(:gauge, [(0, 0.0), (10, 0.0), (20, 12.0), (60, 12.0)])
  expect readings(uneven, 0, 60).average == 9.0
}

test "every digit that's shown of a long average is right" {
  size = each(500_107_862_016.0, 4_000_787_030_017.0, 123_456_789_012_345.0)
  wait = each(1, 60)
  disk = series_of(:gauge, List.filled_by(44_640, i => (i * wait, size)))
  expect readings(disk, 0, 44_640 * wait).average?.round() == size
}

test "a cursor between two samples reads the line between them" {
  expect readings(heat(), 5, 15)
    == Readings { change: 5.0, peak: point(10, 30.0), average: 26.25, covered: 10s, resets: 0 }
  expect readings(heat(), 2, 4).peak == point(4, 18.0)
}

test "a gap is left out of an average" {
  expect readings(heat(), 10, 110)
    == Readings { change: -24.0, peak: point(10, 30.0), average: 15.0, covered: 20s, resets: 0 }
}

test "a cursor in a gap measures from the nearest sample inside" {
  expect height_at(heat(), second(50)) is none
  expect readings(heat(), 50, 150)
    == Readings { change: 2.0, peak: point(110, 6.0), average: 5.0, covered: 10s, resets: 0 }
}

test "where there's no data, there are no readings" {
  expect readings(each(heat(), hits()), 40, 90) == no_data
  expect readings(each(heat(), hits()), -9, -1) == no_data
  expect readings(series_of(each(Kind.all), []), 0, 9) == no_data
}

test "a lone sample, or a single moment, has only a peak" {
  expect readings(heat(), 150, 250) == Readings { ..no_data, peak: point(200, 50.0) }
  expect readings(heat(), 5, 5) == Readings { ..no_data, peak: point(5, 20.0) }
}

test "a counter's change carries on through a reset" {
  expect readings(hits(), 0, 30)
    == Readings { change: 180.0, peak: point(10, 10.0), average: 6.0, covered: 30s, resets: 1 }
  expect readings(hits(), 5, 25).change == 100.0
}

test "the rate just outside a cursor isn't the peak" {
  expect readings(hits(), 10, 20).peak == point(20, 2.0)
}

test "what was counted in a gap is in the change if all of the gap is, but never in a rate" {
  expect readings(hits(), 20, 130)
    == Readings { change: 5060.0, peak: point(30, 6.0), average: 6.0, covered: 10s, resets: 0 }
  expect readings(hits(), 20, 129).change == 60.0
}

// The model goes through the time one second at a time, and calls none of the code above.
data Model { change: F64?, peak: F64?, average: F64?, covered: Int }

fn model(kind: Kind, samples: [(Int, F64)], from: Int, to: Int) -> Model {
  waits = List.filled_by(max(samples.size - 1, 0), i => 1s * (samples[i + 1].0 - samples[i].0))
  var heights = List<(Int, F64)>(), means = List<F64>(), counts = List<F64>()
  for i, (start, before) in samples {
    if kind is :gauge and from <= start <= to { heights.push((start, before)) }
    (end, after) = samples.get(i + 1) else break
    rise = if kind is :counter and after < before { after } else { after - before }
    if waits[i] > plain.usual_wait(waits, i) * 5 {
      if from <= start and end <= to { counts.push(rise) }
      continue
    }

    slope = rise / F64(end - start)
    for at in max(start, from)..=min(end, to) {
      height = if kind is :gauge { before + slope * F64(at - start) } else { slope }
      lasts = at < min(end, to)
      if kind is :gauge or lasts { heights.push((at, height)) }
      if lasts {
        means.push(if kind is :gauge { height + slope / 2.0 } else { height })
        counts.push(slope)
      }
    }
  }

  change = match kind {
    :counter if not counts.is_empty() => counts.sum()
    :gauge if heights is [first, .., last] and first.0 < last.0 => last.1 - first.1
    else => none
  }

  average = if means.is_empty() { none } else { means.sum() / F64(means.size) }
  Model { change, peak: heights.max_by(pair => pair.1)?.1, average, covered: means.size }
}

fn is_close(a: F64?, b: F64?) -> Bool {
  if a is some(x) and b is some(y) { (x - y).abs() < 1e-9 } else { a == b }
}

test "the readings match a plain model's" (kind: Kind, steps: List<Step>, a: u8, b: u8) {
  one = generated(kind, steps)
  samples = one.samples.map(sample => (sample.at.seconds(), F64(sample.value)))
  expected = model(kind, samples, min(a, b), max(a, b))
  actual = readings(one, a, b)
  expect is_close(actual.change, expected.change)
  expect is_close(actual.peak?.height, expected.peak)
  expect is_close(actual.average, expected.average)
  expect actual.covered == 1s * expected.covered
}

// A sum may be rounded differently, by a tiny share of the largest number that went into it.
fn is_near(a: F64?, b: F64?, largest: F64) -> Bool {
  if a is some(x) and b is some(y) { (x - y).abs() <= largest * 1e-13 } else { a == b }
}

test "every reading matches the plain series', at any microsecond and size" (
  kind: Kind,
  count: SampleCount,
  seed: u64,
) {
  var rng = random.new(seed)
  timing = fixtures.any_timing(edit rng)
  samples = fixtures.any_samples(edit rng, kind, timing, count)
  (one, reference) = (Series.new("series", kind, samples), PlainSeries.new(kind, samples))
  for i, interval in reference.intervals { expect one.is_gap(i) == interval.is_gap }
  for _ in 0..20 {
    a = fixtures.any_moment(edit rng, samples, timing)
    b = if rng.chance(0.3) {
      a + 1us * rng.below(3) * timing.unit
    } else {
      fixtures.any_moment(edit rng, samples, timing)
    }

    (from, to) = (min(a, b), max(a, b))
    actual = between(one, a, b)
    change = reference.change(from, to)
    expect is_near(actual.change, change, (change else 0.0).abs())
    expect is_near(actual.average, reference.average(from, to), reference.largest(from, to))
    expect actual.peak.map(peak => (peak.at, peak.height)) == reference.peak(from, to)
    expect actual.covered == reference.covered(from, to)
    expect actual.resets == reference.resets(from, to)
    expect height_at(one, a) == reference.height_at(a)
    expect height_at(one, b) == reference.height_at(b)
  }
}

// A series as a file gives it: each sample is a tick of time, and the digits of a decimal number.
fn of_decimals(kind: Kind, points: [(Int, Int)], exponent: Int, tick: Duration) -> Series {
  samples = points.map(((at, digits)) => {
    Sample { at: second(0) + tick * at, value: F64.from_decimal(digits, exponent) }
  })

  Series.new("series", kind, samples) catch _ { panic("the samples are valid") }
}

fn sign_of(reading: F64?) -> Int? {
  reading.map(number => if number == 0.0 { 0 } else if number < 0.0 { -1 } else { 1 })
}

// Returns a gauge, and twelve times its height at each tick. Every wait divides 12, so that's a
// whole number, and exact.
fn any_gauge_of_decimals(edit rng: random.Rng, tick: Duration) -> (Series, List<Int>) {
  exponent = pick(edit rng, [-1, -1, -2, 0, -18, 23])
  base = pick(edit rng, [0, 0, 0, 202, -999, 4_000_000_000_000])
  stride = pick(edit rng, [1, 1, 7, 100_003])
  var points: List<(Int, Int)> = [(0, base)], heights: List<Int> = [12 * base]
  for _ in 0..6 {
    (at, before) = points[points.size - 1]
    (wait, after) = (pick(edit rng, [3, 4, 6, 12]), base + stride * rng.between(-3, 3))
    points.push((at + wait, after))
    for passed in 1..=wait {
      heights.push(12 * before + (after - before) * passed * 12 / wait)
    }
  }

  (of_decimals(:gauge, points, exponent, tick), heights)
}

test "a reading is zero just when the file's own numbers make it so" (seed: u64) {
  var rng = random.new(seed)
  tick = pick(edit rng, [1us, 7ms, 5s])
  (one, heights) = any_gauge_of_decimals(edit rng, tick)
  for a, height in heights {
    expect sign_of(height_at(one, second(0) + tick * a)) == height.sign()
    var area = 0
    for b in a + 1..heights.size {
      area += heights[b - 1] + heights[b]
      actual = between(one, second(0) + tick * a, second(0) + tick * b)
      expect sign_of(actual.change) == (heights[b] - height).sign()
      expect sign_of(actual.peak?.height) == heights[a..b + 1].max()?.sign()
      expect sign_of(actual.average) == area.sign()
    }
  }
}

test "a long average is zero if the samples cancel, and not if one is a digit off" (seed: u64) {
  var rng = random.new(seed)
  (level, noise) = (rng.between(1, 99_999), pick(edit rng, [0, 9, 99_999]))
  exponent = pick(edit rng, [-3, -12, -18, 23])
  highs = List.filled_by(rng.between(1, 3000), _ => level + rng.between(0, noise))

  // The lows are other numbers than the highs, so that they aren't rounded alike.
  lows = highs.flat_map(high => [-(high / 3), high / 3 - high])
  for left_over in -1..=1 {
    digits = [0] + highs + lows + [left_over, 0]
    one = of_decimals(:gauge, List.filled_by(digits.size, i => (i, digits[i])), exponent, 1m)
    expect sign_of(readings(one, 0, 60 * digits.size).average) == left_over
  }
}

fn first_highest(numbers: [Int]) -> Size {
  numbers.find_where(number => number == numbers.max()) else panic("there's a number")
}

test "a gauge's peak is the earliest of the highest, by the file's own numbers" (seed: u64) {
  var rng = random.new(seed)
  tick = pick(edit rng, [1us, 7ms, 5s])
  (one, heights) = any_gauge_of_decimals(edit rng, tick)
  for a in 0..heights.size {
    for b in a..heights.size {
      peak = between(one, second(0) + tick * a, second(0) + tick * b).peak
      expect peak?.at == second(0) + tick * (a + first_highest(heights[a..b + 1]))
    }
  }
}

// The counter has few rates, so there are ties, even between a short interval and a long one.
test "so is a counter's, and its height is that of the highest float" (seed: u64) {
  var rng = random.new(seed)
  tick = pick(edit rng, [1us, 7ms, 5s])
  exponent = pick(edit rng, [-1, -1, -2, -6, 0, -18, 23])
  base = pick(edit rng, [0, 202, 4_000_000_000_000])
  stride = pick(edit rng, [1, 1, 7, 100_003, 100_000_000_003])
  extra = pick(edit rng, [0, 3 * stride])

  // These give the rate in each tick, in digits, and the end of that tick's interval.
  var points: List<(Int, Int)> = [(0, base)], rates = List<Int>(), ends = List<Int>()
  for _ in 0..6 {
    (at, before) = points[points.size - 1]
    wait = pick(edit rng, [3, 4, 7, 12])
    rate = extra + pick(edit rng, [0, stride, stride, stride, stride + 1])
    is_reset = rate * wait < before and rng.chance(0.15)
    points.push((at + wait, rate * wait + if is_reset { 0 } else { before }))
    rates.grow_by(wait, rate)
    ends.grow_by(wait, at + wait)
  }

  one = of_decimals(:counter, points, exponent, tick)
  reference = PlainSeries.new(:counter, one.samples)
  for a in 0..rates.size {
    for b in a + 1..=rates.size {
      (from, to) = (second(0) + tick * a, second(0) + tick * b)
      peak = between(one, from, to).peak
      expect peak?.at == second(0) + tick * min(ends[a + first_highest(rates[a..b])], b)
      expect peak?.height == reference.largest(from, to)
    }
  }
}
