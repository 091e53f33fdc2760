import ./fixtures { Step, generated, paced, second, series_of }

// Returns the height at the end of each interval, or none for a gap.
fn heights(one: Series) -> List<F64?> {
  List.filled_by(one.samples.size - 1, i => one.segment(i)?.last)
}

test "a gauge is drawn as it is" {
  expect heights(series_of(:gauge, [(0, 5.0), (10, -2.0), (20, 7.5)])) == [-2.0, 7.5]
}

test "a counter becomes a rate per second" {
  expect heights(series_of(:counter, [(0, 100.0), (10, 150.0), (30, 160.0), (40, 160.0)]))
    == [5.0, 0.5, 0.0]
}

test "after a reset, a counter has climbed from zero" {
  hits = series_of(:counter, [(0, 900.0), (10, 30.0), (20, 0.0), (30, 10.0)])
  expect heights(hits) == [3.0, 0.0, 1.0]
  expect hits.is_reset(0) and hits.is_reset(1) and not hits.is_reset(2)
}

test "a gap is more than five times the usual spacing" {
  one = series_of(each(Kind.all), [0, 10, 20, 30, 80, 131].map(at => (at, 0.0)))
  expect one.usual_spacing_at(second(131)) == 10s
  expect heights(one) == [0.0, 0.0, 0.0, 0.0, none]
}

test "one long gap doesn't become the usual spacing" {
  expect heights(series_of(:gauge, [(0, 1.0), (60, 2.0), (86_400, 3.0)])) == [2.0, none]
}

test "the usual spacing at a sample is that of the interval before it" {
  one = series_of(:gauge, paced(0, [(11, 60), (11, 2)]).map(at => (at, 0.0)))
  expect [-9, 0, 660, 661, 682, 999].map(at => one.usual_spacing_at(second(at)))
    == [1m, 1m, 1m, 2s, 2s, 2s]
  expect series_of(:gauge, [(5, 1.0)]).usual_spacing_at(second(5)) is none
}

test "a series may have one sample, or none" {
  expect series_of(:gauge, []).intervals_touching(second(0), second(9)) == (0, 0)
  expect series_of(:gauge, [(5, 1.0)]).intervals_touching(second(0), second(9)) == (0, 0)
}

test "a segment is cut along its slope" {
  slope = Segment { start: second(0), end: second(8), first: 10.0, last: 2.0 }
  expect slope.within(second(2), second(99))
    == Segment { start: second(2), end: second(8), first: 8.0, last: 2.0 }
  expect slope.within(second(9), second(99)) is none
}

test "the intervals that touch a span of time are found" (steps: List<Step>, from: u8, length: u8) {
  one = generated(:gauge, steps)
  (start, end) = (second(from), second(Int(from) + length))
  (first, stop) = one.intervals_touching(start, end)
  for i in 0..one.samples.size - 1 {
    expect (first <= i < stop) == (one.samples[i].at <= end and one.samples[i + 1].at >= start)
  }
}
