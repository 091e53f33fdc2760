// Sums up a series for each column of a plot. A column keeps the whole range that the line covers
// in its time, so a spike shows however far out the plot is zoomed.
import ./series { Series, rate_in, spans_gap }
import ./window { Window }

// The heights that an unbroken stretch of the line covers.
pub data Stroke { low: F64, high: F64 }

// The two sides of a gap are separate strokes, even if they're in one column.
pub data Column { strokes: List<Stroke> = [], lacks_data: Bool = false, has_reset: Bool = false }

pub fn across(one: Series, window: Window, count: Size) -> List<Column> {
  claim result.size == count
  claim every x, column in result { keeps_rules(column, one, window, x, count) }

  List.filled_by(count, x => column_at(one, window, x, count))
}

fn column_at(one: Series, window: Window, x: Size, count: Size) -> Column {
  require x < count

  claim keeps_rules(result, one, window, x, count)

  // A column with no moment of its own repeats the moment before it.
  (from, to) = window.column_span(x, count)
  between(one, min(from, to), to)
}

// Whether column `x` shows each sample or rate that's in its time, nothing if it's in a gap, and
// no stroke that goes beyond one unbroken stretch of the data.
pub spec fn keeps_rules(column: Column, one: Series, window: Window, x: Size, count: Size) -> Bool {
  if x >= count { return false }
  (from, to) = window.column_span(x, count)
  fit_data(column.strokes, one, min(from, to), to) and every i in 0..one.samples.size {
    (if height_due(one, i, window, x, count) is some(height) { shows(column.strokes, height) })
      and (if is_in_gap(one, i, window, x, count) { column.strokes.is_empty() })
  }
}

// A gauge's sample `i`, or a counter's rate after it, if that's in the time of column `x`.
pub spec fn height_due(one: Series, i: Int, window: Window, x: Int, count: Int) -> F64? {
  sample = try one.samples.get(i)
  place = window.place(sample.at, count)
  if one.kind is :gauge {
    return if place == x { sample.value } else { none }
  }

  next = try one.samples.get(i + 1)
  if place <= x <= window.place(next.at, count) and not spans_gap(one, i) {
    rate_in(one, i)
  } else {
    none
  }
}

// Whether column `x` is inside a gap that follows sample `i`. If there are more columns than
// microseconds, the sample's own microsecond may fill several of them.
pub spec fn is_in_gap(one: Series, i: Int, window: Window, x: Int, count: Int) -> Bool {
  0 <= i < one.samples.size - 1
    and spans_gap(one, i)
    and window.place(one.samples[i].at, count) < x < window.place(one.samples[i + 1].at, count)
    and window.place(one.samples[i].at + 1us, count) <= x
}

spec fn reaches(stroke: Stroke?, height: F64) -> Bool {
  stroke is some(drawn) and drawn.low <= height <= drawn.high
}

spec fn is_real(stroke: Stroke?) -> Bool {
  if stroke is some(drawn) { drawn.low <= drawn.high } else { true }
}

pub spec fn shows(strokes: [Stroke], height: F64) -> Bool {
  any drawn in strokes { drawn.low <= height <= drawn.high }
}

// Whether this is the height of a gauge's sample `i` between two moments, or of an end of the line
// that follows that sample, once the line is cut at those moments.
spec fn is_height_of(one: Series, i: Int, from: Moment, to: Moment, height: F64) -> Bool {
  if not (0 <= i < one.samples.size) { return false }
  sample = one.samples[i]
  if one.kind is :gauge and from <= sample.at <= to and height == sample.value { return true }
  i + 1 < one.samples.size
    and one.segment(i)?.within(from, to) is some(part)
    and (height == part.first or height == part.last)
}

// Whether the data has this height at a place from which no gap leads up to the sample `last`.
spec fn is_on_stretch(one: Series, last: Int, from: Moment, to: Moment, height: F64) -> Bool {
  0 <= last < one.samples.size and any i in 0..last + 1 {
    is_height_of(one, i, from, to, height) and every k in i..last { not spans_gap(one, k) }
  }
}

spec fn fits_stretch(drawn: Stroke, one: Series, last: Int, from: Moment, to: Moment) -> Bool {
  is_on_stretch(one, last, from, to, drawn.low) and is_on_stretch(one, last, from, to, drawn.high)
}

spec fn fit_data(strokes: [Stroke], one: Series, from: Moment, to: Moment) -> Bool {
  every drawn in strokes {
    any last in 0..one.samples.size { fits_stretch(drawn, one, last, from, to) }
  }
}

fn between(one: Series, from: Moment, to: Moment) -> Column {
  require from <= to

  // A counter is never drawn below zero.
  claim if one.kind is :counter {
    every drawn in result.strokes { drawn.low >= 0.0 }
  }

  // A column that's inside a gap is empty.
  claim every i in 0..one.samples.size - 1 {
    if spans_gap(one, i) and one.samples[i].at < from and to < one.samples[i + 1].at {
      result.strokes.is_empty()
    }
  }

  // A stroke is no taller than its data, and both of its ends are on one side of any gap.
  claim fit_data(result.strokes, one, from, to)

  // No sample of a gauge is hidden.
  claim if one.kind is :gauge {
    every sample in one.samples {
      if from <= sample.at <= to { shows(result.strokes, sample.value) }
    }
  }

  // Nor is any rate of a counter.
  claim if one.kind is :counter {
    every i in 0..one.samples.size - 1 {
      if one.samples[i].at <= to
          and from <= one.samples[i + 1].at
          and one.segment(i) is some(line) {
        shows(result.strokes, line.last)
      }
    }
  }

  if one.samples.is_empty() { return Column { lacks_data: true } }
  var column = Column { lacks_data: is_outside(one, from) or is_outside(one, to) }
  var stroke = dot(one, 0, from, to)
  (first, stop) = one.intervals_touching(from, to)
  for interval in first..stop {
    invariant if one.kind is :counter {
      every i in first..interval {
        if one.segment(i) is some(line) {
          shows(column.strokes, line.last) or reaches(stroke, line.last)
        }
      }
    }

    invariant if one.kind is :gauge {
      every i in 0..one.samples.size {
        if i <= interval and from <= one.samples[i].at <= to {
          shows(column.strokes, one.samples[i].value) or reaches(stroke, one.samples[i].value)
        }
      }
    }

    invariant if stroke is some(drawn) { fits_stretch(drawn, one, interval, from, to) }

    (start, end) = (one.samples[interval].at, one.samples[interval + 1].at)
    if one.is_reset(interval) and end <= to { column.has_reset = true }
    if one.segment(interval)?.within(from, to) is some(part) {
      prove if stroke is some(drawn) { fits_stretch(drawn, one, interval + 1, from, to) }
      stroke = extended(stroke, part.first, part.last)
    } else {
      if stroke is some(finished) { column.strokes.push(finished) }
      stroke = dot(one, interval + 1, from, to)
      if start < to and from < end { column.lacks_data = true }
    }
  }

  if stroke is some(finished) { column.strokes.push(finished) }
  column
}

// Series are seldom sampled in step, so a start or an end is only late if a sample was due.
fn is_outside(one: Series, at: Moment) -> Bool {
  require not one.samples.is_empty()

  beyond = max(one.samples[0].at - at, at - one.samples[one.samples.size - 1].at)
  beyond > 0s and beyond > (one.usual_spacing_at(at) else 0s)
}

// A gauge's sample is drawn even if no line reaches it. A counter's has no rate by itself.
fn dot(one: Series, index: Size, from: Moment, to: Moment) -> Stroke? {
  require index < one.samples.size

  claim if result is some(drawn) { fits_stretch(drawn, one, index, from, to) }

  sample = one.samples[index]
  if one.kind is :counter or not (from <= sample.at <= to) { return none }
  Stroke { low: sample.value, high: sample.value }
}

spec fn is_one_of(height: F64, a: F64, b: F64, stroke: Stroke?) -> Bool {
  height == a
    or height == b
    or (stroke is some(drawn) and (height == drawn.low or height == drawn.high))
}

fn extended(stroke: Stroke?, a: F64, b: F64) -> Stroke {
  claim if not a.is_nan() and not b.is_nan() and is_real(stroke) {
    is_real(result)
      and reaches(result, a)
      and reaches(result, b)
      and (if stroke is some(before) { result.low <= before.low and before.high <= result.high })
  }

  claim if a >= 0.0 and b >= 0.0 and (if stroke is some(before) { before.low >= 0.0 }) {
    result.low >= 0.0
  }

  claim if not a.is_nan()
      and not b.is_nan()
      and (if stroke is some(before) { not before.low.is_nan() and not before.high.is_nan() }) {
    is_one_of(result.low, a, b, stroke) and is_one_of(result.high, a, b, stroke)
  }

  (low, high) = if a < b { (a, b) } else { (b, a) }
  before = stroke else return Stroke { low, high }
  Stroke { low: min(before.low, low), high: max(before.high, high) }
}

// The lowest and the highest height of some strokes, which may not cover all that's between them.
pub data Range { low: F64, high: F64 }

// Returns none if nothing is drawn.
pub fn range(columns: [Column]) -> Range? {
  claim (result is none) == every column in columns { column.strokes.is_empty() }

  var whole: Range? = none
  for column in columns {
    for stroke in column.strokes {
      before = whole else Range { low: stroke.low, high: stroke.high }
      whole = Range { low: min(before.low, stroke.low), high: max(before.high, stroke.high) }
    }
  }

  whole
}
