import ./fixtures { Step, generated, heat, paced, second, series_of }
import ./plain { PlainSeries }
import ./series { Kind }

fn stroke(low: F64, high: F64) -> Stroke { Stroke { low, high } }

fn column(one: Series, from: Int, to: Int) -> Column { between(one, second(from), second(to)) }

test "a column covers all that the line does in its time" {
  expect column(heat(), 5, 12) == Column { strokes: [stroke(20.0, 30.0)] }
  expect column(heat(), 1, 2) == Column { strokes: [stroke(12.0, 14.0)] }
}

test "a gap is empty, and isn't bridged even inside one column" {
  expect column(heat(), 21, 99) == Column { lacks_data: true }
  expect column(heat(), 0, 200).strokes
    == [stroke(10.0, 30.0), stroke(4.0, 6.0), stroke(50.0, 50.0)]
}

test "data is lacking well before the first sample and after the last, but not beside a gap" {
  expect column(heat(), -11, 5).lacks_data and column(heat(), 200, 211).lacks_data
  expect not column(heat(), -10, 5).lacks_data and not column(heat(), 200, 210).lacks_data
  expect not column(heat(), 0, 20).lacks_data and not column(heat(), 100, 110).lacks_data
  expect column(series_of(:gauge, []), 0, 9) == Column { lacks_data: true }
}

test "each end of a series is late by its own pace" {
  one = series_of(:gauge, paced(0, [(11, 60), (11, 2)]).map(at => (at, 0.0)))
  expect not column(one, -60, 684).lacks_data
  expect column(one, -61, 684).lacks_data and column(one, -60, 685).lacks_data
}

test "one sample of a gauge is a dot, and one of a counter is nothing" {
  expect column(series_of(:gauge, [(5, 1.0)]), 0, 9).strokes == [stroke(1.0, 1.0)]
  expect column(series_of(:counter, [(5, 1.0)]), 0, 9).strokes.is_empty()
}

test "a counter's steps are joined at a sample, where a reset is marked" {
  hits = series_of(:counter, [(0, 500.0), (10, 600.0), (20, 20.0)])
  expect column(hits, 10, 19) == Column { strokes: [stroke(2.0, 10.0)] }
  expect column(hits, 20, 20) == Column { strokes: [stroke(2.0, 2.0)], has_reset: true }
}

type Count = Int where 1 <= it <= 300

test "no sample of a gauge is hidden, at any width" (steps: List<Step>, count: Count) {
  one = generated(:gauge, steps)
  window = Window.new(second(0), one.samples.last()?.at else second(1))
  columns = across(one, window, count)
  for sample in one.samples {
    strokes = columns[window.column_of(sample.at, count)].strokes
    expect strokes.any(drawn => drawn.low <= sample.value <= drawn.high)
  }
}

test "nothing is drawn in a gap, and no rate is negative" (
  kind: Kind,
  steps: List<Step>,
  count: Count,
) {
  one = generated(kind, steps)
  window = Window.new(second(0), one.samples.last()?.at else second(1))
  columns = across(one, window, count)
  if kind is :counter and range(columns) is some(whole) { expect whole.low >= 0.0 }
  for interval in PlainSeries.new(kind, one.samples).intervals {
    (first, last) = (window.column_of(interval.start, count), window.column_of(interval.end, count))
    for at in first + 1..last { expect columns[at].strokes.is_empty() == interval.is_gap }
  }
}
