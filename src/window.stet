// The span of time that's on the screen, and how it's divided into columns.

pub const min_span = 1ms

// It can go as far as `min_start` and `max_end`. All four moments are included.
pub type Window {
  min_start: Moment,
  max_end: Moment,
  pub readonly start: Moment,
  pub readonly end: Moment,
}
  claim @min_start <= @start and @start < @end and @end <= @max_end
  // A Moment stops at its limit, and the columns need one that's past the end.
  claim @max_end < @max_end + 1us

// Starts by showing everything. If that's less than `min_span`, it reaches beyond `last`.
pub fn Window.new(first: Moment, last: Moment) -> Window {
  max_end = max(last, first + min_span)
  if max_end + 1us == max_end {
    panic("a time is before the year 10000, so there's room after it")
  }

  Window { min_start: first, max_end, start: first, end: max_end }
}

pub fn Window.span(self) -> Duration { @end - @start }

pub fn Window.middle(self) -> Moment { @start + @span() / 2 }

pub fn Window.has(self, at: Moment) -> Bool { @start <= at <= @end }

// Returns the window that's as near to this start and span as the limits allow.
fn Window.placed(self, start: Moment, span: Duration) -> Window {
  length = min(max(span, min_span), @max_end - @min_start)
  from = min(max(start, @min_start), @max_end - length)
  Window { ..self, start: from, end: from + length }
}

pub fn Window.panned(self, by: Duration) -> Window { @placed(@start + by, @span()) }

// Changes the span, and keeps `anchor` at the same place on the screen if the limits allow.
pub fn Window.zoomed(self, span: Duration, anchor: Moment) -> Window {
  require @has(anchor)

  length = max(span, min_span)
  @placed(anchor - share(length, (anchor - @start).micros(), @span().micros()), length)
}

pub fn Window.showing(self, from: Moment, to: Moment) -> Window { @placed(from, to - from) }

// Pans just far enough to show `at`.
pub fn Window.revealing(self, at: Moment) -> Window {
  if at < @start { @panned(at - @start) } else if at > @end { @panned(at - @end) } else { self }
}

pub fn Window.at_start(self) -> Window { @revealing(@min_start) }

pub fn Window.at_end(self) -> Window { @revealing(@max_end) }

pub fn Window.whole(self) -> Window { @showing(@min_start, @max_end) }

// Returns `part` out of `whole` of a length, rounded up.
fn share(length: Duration, part: Int, whole: Int) -> Duration {
  require 0 <= part <= whole, whole > 0

  claim if length >= 0s {
    (result.micros() - 1) * whole < length.micros() * part <= result.micros() * whole
  }

  claim if length >= 0s { 0s <= result <= length }

  1us * Int((i128(length.micros()) * part + whole - 1) / whole)
}

// The column that a moment is in, if the columns went on past both edges of the window.
pub spec fn Window.place(self, at: Moment, count: Int) -> Int {
  ((at.micros() - @start.micros()) * count).floor_div(@end.micros() - @start.micros() + 1)
}

// Returns the column that a moment is in, when the window is divided into `count` of them.
pub fn Window.column_of(self, at: Moment, count: Size) -> Size {
  require @has(at), count > 0

  claim result == @place(at, count) and result < count

  Int(i128((at - @start).micros()) * count / (@span().micros() + 1))
}

// Returns the first and the last moment of a column. If there are more columns than microseconds,
// one may have no moment, and then the last is before the first.
pub fn Window.column_span(self, column: Size, count: Size) -> (Moment, Moment) {
  require column < count

  // A column has just the moments that belong in it, so none falls between two columns.
  claim every at: Moment { (result.0 <= at) == (column <= @place(at, count)) }
  claim every at: Moment { (at <= result.1) == (@place(at, count) <= column) }

  length = @span() + 1us
  (@start + share(length, column, count), @start + share(length, column + 1, count) - 1us)
}
