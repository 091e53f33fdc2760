// The screens that several of these files start from, and their helpers.
import ../app { Cursor }
import ../fixtures { day, march_1, series_of }
import ../screen { Screen }
import ../series { Series }

// Two hours, by the minute. The heat has a gap from 01:00 to 01:20, and hits are reset at 00:45.
pub fn two_hours(size: (Int, Int) = (80, 20)) -> Screen {
  minutes = List.filled_by(121, minute => minute)
  heat = minutes
    .filter(minute => not (60 < minute < 80))
    .map(minute => (minute * 60, 20.0 + F64(minute % 40) / 4.0))
  hits = minutes.map(minute => (minute * 60, F64((minute % 45 + 1) * (minute % 45 + 1) * 30)))
  Screen.of([series_of(:gauge, heat, "heat"), series_of(:counter, hits, "hits_total")], size)
}

// A month of series named "n0 even", "n1 odd" and so on.
pub fn many_series(size: (Int, Int) = (80, 24)) -> Screen {
  all = List.filled_by(24, i => {
    name = "n{i} {if i % 2 == 0 { "even" } else { "odd" }}"
    series_of(:gauge, [(march_1, 1.0), (march_1 + 30 * day, 2.0)], name)
  })

  Screen.of(all, size)
}

pub const loads_csv = """
  time,name,host,value
  2026-03-01T00:00:00Z,cpu,web1,10
  2026-03-01T00:01:00Z,cpu,web1,20
  2026-03-01T00:02:00Z,cpu,web1,30
  2026-03-01T00:00:00Z,cpu,web2,60
  2026-03-01T00:01:00Z,cpu,web2,80
  2026-03-01T00:02:00Z,cpu,web2,70
  2026-03-01T00:00:00Z,jobs_total,,0
  2026-03-01T00:01:00Z,jobs_total,,60
  2026-03-01T00:02:00Z,jobs_total,,180
  """

pub fn loads(size: (Int, Int) = (100, 32)) -> Screen {
  Screen.open([("loads.csv", loads_csv)], size).pressed("e")
}

// The rows that have readings, or the cursors' times.
pub fn readings_on(screen: Str) -> List<Text> {
  screen.lines()
    .filter(line => line.contains("change") or line.starts_with("A "))
    .map(line => Text(line))
}

// Shows all of one series, with the cursors at these seconds.
pub fn screen_between(one: Series, a: Int, b: Int, active: Cursor = :a) -> Text {
  var screen = Screen.of([one], (80, 20))
  screen.put_cursors(a, b)
  screen.after(active.name)
}
