// Chooses round moments to mark on the time axis, and labels them.
import time
import zone
import ./window { Window }

pub data Tick { at: Moment, label: Text }

const day = 24h

// Each of these divides a day, or is a whole number of days.
const round_lengths: List<Duration> = [
  1us,
  2us,
  5us,
  10us,
  20us,
  50us,
  100us,
  200us,
  500us,
  1ms,
  2ms,
  5ms,
  10ms,
  20ms,
  50ms,
  100ms,
  200ms,
  500ms,
  1s,
  2s,
  5s,
  10s,
  15s,
  30s,
  1m,
  2m,
  5m,
  10m,
  15m,
  30m,
  1h,
  2h,
  3h,
  6h,
  12h,
  day,
  day * 2,
  day * 4,
  day * 7,
  day * 14,
]

const round_months: List<Int> = [1, 2, 3, 6]
const round_years: List<Int> = [1, 2, 5, 10, 20, 50, 100, 200, 500, 1000, 2000, 5000]

// Steps are counted from a Monday, so that weeks begin on one.
const first_monday = Moment.epoch() + day * 4

// The fewest columns between two labels.
const label_gap = 4

// Returns the shortest round length of time that's at least this long.
pub fn round_length(at_least: Duration) -> Duration {
  round_lengths.first_where(length => length >= at_least) else at_least.round_up(day)
}

// Returns the closest ticks whose labels have room, on an axis that's `columns` wide.
pub fn ticks(window: Window, columns: Size) -> List<Tick> {
  for step in round_lengths {
    pattern = pattern_for(step)
    if has_room(window, columns, step, zone.format(pattern, first_monday).size) {
      return fixed_ticks(window, step, pattern)
    }
  }

  for months in round_months + round_years.map(years => years * 12) {
    if has_room(window, columns, day * 28 * months, "2026".size) {
      return month_ticks(window, months)
    }
  }

  []
}

fn has_room(window: Window, columns: Size, step: Duration, label_size: Size) -> Bool {
  i128(step.micros()) * columns > i128(window.span().micros()) * (label_size + label_gap)
}

fn pattern_for(step: Duration) -> Str {
  if step < 1ms { return "%T%.6f" }
  if step < 1s { return "%T%.3f" }
  if step < 1m { return "%T" }
  if step < day { "%R" } else { "%b %d" }
}

// A tick at midnight shows the date.
fn fixed_ticks(window: Window, step: Duration, pattern: Str) -> List<Tick> {
  require step > 0s

  var found = List<Tick>(), at = first_monday + (window.start - first_monday).round_up(step)
  while at <= window.end {
    label = zone.format(if at == at.round_down(day) { "%b %-d" } else { pattern }, at)
    found.push(Tick { at, label })
    at += step
  }

  found
}

// A tick in January shows the year.
fn month_ticks(window: Window, months: Int) -> List<Tick> {
  require months > 0

  var found = List<Tick>(), month = time.date(window.start).year * 12
  month -= month % months
  while time.Date.of(month / 12, month % 12 + 1, 1) is some(date) {
    at = date.start_of_day()
    if at > window.end { break }
    label = zone.format(if date.month == 1 { "%Y" } else { "%b" }, at)
    if at >= window.start { found.push(Tick { at, label }) }
    month += months
  }

  found
}
