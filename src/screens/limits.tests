// Files that can mislead, and that README.md owns up to.
import ../example_files { by_minute }
import ../fixtures { march_1 }
import ../readback
import ../screen { Screen }

fn screen_of(text: Str) -> Screen { Screen.open([("export.csv", text)]).pressed("e") }

test "a counter that slips back counts its whole value again" {
  rows = screen_of(by_minute("jobs_total", "1000540 1000600 1000599")).rows_after("")
  expect rows[2].contains("change +1,000,659  peak 16,676.7/s")
  expect rows[30].contains("1 reset  peak at 2026-03-01 00:02:00")
}

test "empty cells are no evidence of a gap" {
  empty_rows = List.filled_by(59, i => "{march_1 + 60 * (i + 1)},\n").join("")
  shown = screen_of("time,heat\n{march_1},10\n{empty_rows}{march_1 + 3600},20\n").after("")
  expect shown.contains("change +10  peak 20  avg 15\n") and shown.contains("sampled every 1h\n")
  panel = readback.panels(shown, 100)[0]
  expect panel.marks().gaps == [] and not panel.dots_in(panel.baseline.size).is_empty()
}

test "a row number in the first column is taken for the time" {
  var screen = screen_of(",time,jobs_total\n0,1772323200,0\n1,1772323260,60\n2,1772323320,120\n")
  expect screen.after("").starts_with("1970-01-01 ")
  [time, jobs] = screen.panels_after("") else panic("there are two series")
  expect time.title.starts_with(" time  ") and jobs.title.contains("peak 60/s")
}

test "time,sensor,value is a wide file" {
  rows = List.filled_by(4, i => "{march_1 + 60 * i},{["1,20", "2,80"][i % 2]}\n")
  [sensor, value] = screen_of("time,sensor,value\n{rows.join("")}").panels_after("")
    else panic("there are two series")
  expect sensor.title.starts_with(" sensor  ") and value.title.starts_with(" value  ")
  expect value.title.ends_with("change +60  peak 80  avg 50")
}
