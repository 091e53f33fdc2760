// Readings of zero and equal peaks, which go by the file's own numbers.
import ../example_files { by_minute }
import ../fixtures { march_1, series_of }
import ../screen { Screen }
import ./scenes { screen_between }

// Shows a gauge that's sampled every minute, with the cursors at these seconds.
fn screen_of_gauge(values: [F64], a: Int, b: Int) -> Text {
  one = series_of(:gauge, List.filled_by(values.size, i => (march_1 + 60 * i, values[i])))
  screen_between(one, march_1 + a, march_1 + b)
}

test "a change of zero shows as 0" {
  expect screen_of_gauge([20.1, 20.3, 20.2], 30, 120).contains("change 0  peak 20.3  avg 20.25\n")
}

test "an average of zero shows as 0" {
  expect screen_of_gauge([0.1, 0.2, -0.5], 0, 120).contains("change -0.6  peak 0.2  avg 0\n")
}

test "where a line crosses zero, a cursor's value and the peak show as 0" {
  screen = screen_of_gauge([-0.3, 0.1], 0, 45)
  expect screen.contains("change +0.3  peak 0  avg -0.15\n") and screen.contains("A -0.3  B 0  ")
}

test "a small move at a great height still shows" {
  expect screen_of_gauge([4e12, 4e12 + 1.0], 0, 60).contains("change +1  ")
  expect screen_of_gauge([4e12, 4e12 + 1.0], 15, 45).contains("change +0.5  ")
  expect screen_of_gauge([9e15, 9e15 + 1.0], 0, 60).contains("change +1  ")
  expect screen_of_gauge([9e15, 9e15, 9e15 + 1.0, 9e15 + 1.0], 30, 150).contains("change +1  ")
}

test "a tiny series still shows, even beside a huge sample" {
  tiny = "change +2e-18  peak 3e-18  avg 2e-18\n"
  expect screen_of_gauge([1e-18, 3e-18], 0, 60).contains(tiny)
  expect screen_of_gauge([-1e9, 1e-18, 3e-18, 1e9], 60, 120).contains(tiny)
  expect screen_of_gauge([-1e9, -1e-18, 3e-18, 1e9], 60, 120).contains("avg 1e-18\n")
  expect screen_of_gauge([1e-18, 1e9, 3e-18], 0, 120).contains("change +2e-18  ")
}

// Returns the peak of a file's one series after `e`, and when it's said to be.
fn peak_of(file: Str) -> (Text, Text) {
  rows = Screen.open([("peaks.csv", file)]).rows_after("e")
  (some(height), some(at)) =
    (rows[2].cut_text("peak ").1, rows[30].cut_text("peak at ").1) else panic("there's a peak")
  (height.cut(' ').0, at.cut_text("  ").0)
}

test "a cursor on a slope that's level with a later sample has the peak" {
  var screen = Screen.open([("heat.csv", by_minute("heat", "0.3 0.1 0.2"))])
  screen.put_cursors(march_1 + 30, march_1 + 120)
  rows = screen.rows_after("")
  expect rows[2].ends_with("change 0  peak 0.2  avg 0.15")
  expect rows[30].starts_with("A 0.2  B 0.2  peak at 2026-03-01 00:00:30")
}

test "of a counter's equal peaks the earliest is shown, and a higher one still wins" {
  (values, height, clock) = each(
    ("1 2 3 4", "0.0166667/s", "00:01"),
    ("0.1 0.2 0.3 0.4", "0.00166667/s", "00:01"),
    ("0.1 0.2 0.3 0.400001", "0.00166668/s", "00:03"),
    ("4000000000000 4000000000100 4000000000201", "1.68333/s", "00:02"),
    ("9000000000000000 9000000000000100 9000000000000201", "1.68333/s", "00:02"),
    ("4000000000000.1 4000000000000.2 4000000000000.3 4000000000000.4", "0.00166829/s", "00:01"),
  )
  expect peak_of(by_minute("cpu_seconds_total", values)) == (height, "2026-03-01 {clock}:00")
}

test "a counter that gains the same each night has its peak on the first" {
  values = List.filled_by(31 * 1440, minute => {
    tenths = 123 * ((minute + 22 * 60) / 1440)
    "{tenths / 10}.{tenths % 10}"
  })

  file = by_minute("backup_total", values.join(" "))
  expect peak_of(file) == ("0.205/s", "2026-03-01 02:00:00")
  expect Screen.open([("peaks.csv", file)]).rows_after("e")[2].contains("change +381.3 ")
}
