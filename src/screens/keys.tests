// Panning and zooming, the help, and typing a time.
import ../example_files { by_minute }
import ../fixtures { day, march_1, series_of }
import ../screen { Screen, end, erase_line, escape, left, page_up, right }
import ./scenes { two_hours }

fn heading_after(keys: Str) -> Text { two_hours().rows_after(keys)[0] }

test "keys pan and zoom" {
  expect heading_after("+") == "1970-01-01 00:20 – 01:20 UTC"
  expect heading_after("++{right}l") == "1970-01-01 00:37:30 – 01:07:30 UTC"
  expect heading_after("+{end}") == "1970-01-01 01:00 – 02:00 UTC"
  expect two_hours().after(each("+++0", "+-", "-", right)) == two_hours().after("")
}

test "= zooms in too, and no pan or zoom changes a reading" {
  values = List.filled_by(121, n => "{n}").join(" ")
  var screen = Screen.open([("ramp.csv", by_minute("ramp", values))])
  steps: List<(Text, Text)> = [
    ("e==", "00:00:00 – 00:30:00"),
    (end, "01:30:00 – 02:00:00"),
    (page_up, "01:00:00 – 01:30:00"),
    (left, "00:56:15 – 01:26:15"),
  ]

  for (keys, span) in steps {
    rows = screen.rows_after(keys)
    expect rows[0] == "2026-03-01 {span} UTC" and rows[2].ends_with("change +120  peak 120  avg 60")
  }
}

test "? opens the help, and closes it" {
  expect two_hours().after("?").contains("zoom around the active cursor")
  expect two_hours().after("?+{each("?", "q", escape)}") == two_hours().after("")
}

test "the keys that quit or open a dialog are only text inside one" {
  expect two_hours().after("{each("t", "/", "y", "Y")}{erase_line}q?t/yY").contains("q?t/yY")
}

test "a cursor can be moved to a time that's typed" {
  expect two_hours()
    .after("bt{erase_line}1970-01-01 00:50:30.5\r")
    .contains("B 1970-01-01 00:50:30.500  10m 30.5s apart")
  expect two_hours().after("t\x7f7\r").contains("A 1970-01-01 00:40:07")
  expect two_hours().after("t{erase_line}2026-01-01\r").contains("A 1970-01-01 02:00:00")
}

test "a typed number is the date or the Unix time that it looks like, or else it's refused" {
  march = [(march_1, 1.0), (march_1 + 31 * day, 2.0)]
  var screen = Screen.of([series_of(:gauge, march)], (80, 20))
  expect screen.after("t{erase_line}20260304\r").contains("A 2026-03-04 00:00:00")
  expect screen.after("t{erase_line}1772600767\r").contains("A 2026-03-04 05:06:07")
  expect screen.after("t{erase_line}1230\r").contains("Write it like")
  expect screen.state.app.a.seconds() == 1_772_600_767
}

test "a typed number that's in view, but after the last sample, isn't a Unix time" {
  rows = Screen.open([("one.csv", "time,heat\n0,5\n")]).rows_after("t{erase_line}0.0005\r")
  expect rows.any(row => row.contains("Write it like"))
}

test "a time that can't be read moves nothing" {
  expect two_hours().after("t{erase_line}q+.\r").contains("Write it like")
  expect two_hours().after("t{erase_line}q+.\r{escape}") == two_hours().after("")
}
