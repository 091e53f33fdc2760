// Gaps and changes of pace, as the screen shows them.
import ../app { Cursor }
import ../fixtures { day, march_1, paced, series_of }
import ../readback
import ./scenes { screen_between }

fn gap_marks(screen: Str) -> List<Int> { readback.panels(screen, 80)[0].marks().gaps }

// Every 5 minutes for 29 days, and then every 10 seconds for a day.
fn thinned_month() -> List<Int> { paced(march_1, [(29 * 288, 300), (8640, 10)]) }

test "thinned history isn't missing" {
  one = series_of(:gauge, thinned_month().map(at => {
    (at, if at <= march_1 + 29 * day { 40.0 } else { 80.0 })
  }))

  (active, spacing) = each((Cursor.a, "5m"), (Cursor.b, "10s"))
  screen = screen_between(one, march_1, march_1 + 30 * day, active)
  expect gap_marks(screen) == [] and not screen.contains("covered")
  expect screen.contains("change +40  peak 80  avg 41.3333\n")
  expect screen.contains("sampled every {spacing}\n")
}

test "a counter has a rate in its thinned history" {
  hits = series_of(:counter, thinned_month().map(at => (at, F64(2 * (at - march_1)))))
  expect screen_between(hits, march_1 + day, march_1 + 2 * day)
    .contains("change +172,800  peak 2/s  avg 2/s\n")
}

test "an outage in a fast stretch is a gap, though most samples are slow" {
  seconds = paced(march_1, [(288, 300), (60, 10), (1, 1200), (60, 10)])
  one = series_of(:gauge, seconds.map(at => (at, 10.0)))
  march_2 = march_1 + day
  screen = screen_between(one, march_2, march_2 + 2400)
  expect screen.contains("avg 10\n") and screen.contains("50% covered")
  expect gap_marks(screen) == [71, 72]
  expect screen_between(one, march_1, march_2 + 600).contains("B 10  peak at")
  expect screen_between(one, march_2 + 1800, march_2 + 2400).contains("B 10  peak at")
  expect screen_between(one, march_2 + 1200, march_2 + 2400).contains("A –  B 10")
}

fn screen_with_slow_intervals(count: Int) -> Text {
  seconds = paced(march_1, [(60, 60), (count, 600), (60, 60)])
  screen_between(series_of(:gauge, seconds.map(at => (at, 1.0))), march_1, march_1 + day)
}

test "ten slow intervals are outages, and eleven are a pace" {
  ten = screen_with_slow_intervals(10)
  expect ten.contains("54% covered") and gap_marks(ten) == List.filled_by(35, i => 19 + i)
  eleven = screen_with_slow_intervals(11)
  expect not eleven.contains("covered") and gap_marks(eleven) == []
}
