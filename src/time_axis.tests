import ./times

fn window_of(from: Str, to: Str) -> Window {
  Window.new(times.parse(from) else panic("a time"), times.parse(to) else panic("a time"))
}

fn labels(from: Str, to: Str) -> Text {
  ticks(window_of(from, to), 70).map(tick => tick.label).join(", ")
}

test "a month is marked on Mondays" {
  expect labels("2026-03-01", "2026-04-01") == "Mar 2, Mar 9, Mar 16, Mar 23, Mar 30"
}

test "hours are marked by the clock, and midnight by its date" {
  expect labels("2026-03-04 13:07", "2026-03-05 13:07") == "18:00, Mar 5, 06:00, 12:00"
  expect labels("2026-03-04 13:07", "2026-03-04 14:07")
    == "13:10, 13:20, 13:30, 13:40, 13:50, 14:00"
}

test "seconds and their fractions are shown when they're needed" {
  expect labels("2026-03-04 13:07:01", "2026-03-04 13:07:50")
    == "13:07:10, 13:07:20, 13:07:30, 13:07:40, 13:07:50"
  expect labels("2026-03-04 13:07:01", "2026-03-04 13:07:02")
    == "13:07:01.000, 13:07:01.500, 13:07:02.000"
}

test "months and years follow the calendar" {
  expect labels("2025-08-15", "2026-08-15") == "Sep, Nov, 2026, Mar, May, Jul"
  expect labels("1961-01-01", "2026-08-15") == "1970, 1980, 1990, 2000, 2010, 2020"
  expect labels("0000-01-01", "9999-12-31") == "0000, 2000, 4000, 6000, 8000"
}

test "at every zoom there are ticks, in the window, whose labels don't touch" {
  columns = each(70, 111, 300)
  var window = window_of("0001-02-03 04:05:06", "9876-05-04")
  anchor = times.parse(each("1969-12-31 23:59:59", "2026-03-04 13:07:01")) else panic("a time")
  while window.span() > 1ms {
    found = ticks(window, columns)
    expect not found.is_empty() and found.all(tick => window.has(tick.at))
    for i in 1..found.size {
      room = window.column_of(found[i].at, columns) - window.column_of(found[i - 1].at, columns)
      expect room > max(found[i].label.size, found[i - 1].label.size)
    }

    window = window.zoomed(window.span() * 2 / 3, anchor)
  }
}
