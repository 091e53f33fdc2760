import random
import ./app { Cursor }
import ./example_files {
  File, autumn_file, autumn_rows, by_minute, clock_warning, cut_csv, cut_file, cut_warning,
  whole_csv,
}
import ./fixtures { SampleCount, day, march_1, paced, pick, series_of }
import ./readback { Panel, reading }
import ./readout
import ./screen { Screen, down, end, erase_line, escape, home, page_down, right }
import ./screens/scenes { loads, loads_csv, readings_on, two_hours }
import ./series { Kind, Sample, Series, Value }

test "the series are stacked on one time axis" {
  expect two_hours((80, 18)).after("") == """
    1970-01-01 00:00 – 02:00 UTC
                                   A                       B
     heat                                                change 0  peak 25  avg 22.5
       30 ┤                    ⣀⣀⡤⢤┃                       │                   ⢀⣀⣠⠤⡄
          │            ⣀⣀⡤⠤⠖⠒⠋⠉⠁  ⢸⡀           ⡀           │           ⢀⣀⣠⠤⠴⠒⠚⠉⠉   ⢹
          │    ⣀⣀⡤⠤⠖⠒⠋⠉⠁           ⡇   ⣀⣀⡤⠤⠖⠒⠋⠉⠁           │   ⢀⣀⣠⠤⠴⠒⠚⠉⠉           ⢸
       20 ┤⠒⠒⠋⠉⠁                   ⠓⠒⠋⠉⠁                   ⠐⠒⠚⠉⠉                   ⠘
          └┬────────┬────────┬────────┬────────░░░░░░░░░░░░░─────┬────────┬────────┬
     hits_total /s                           change +49,200  peak 44.5/s  avg 20.5/s
       50 ┤                        ⢀⣀⣀                     │   ⣀⣀⡀
          │              ⢀⣀⣀⡤⠤⠖⠒⠚⠉⠉⠉ ⢸              ⢀⣀⣀⡤⠤⠴⠒⠒⠋⠉⠉⠁ ⡇              ⣀⣀⣠⠤
          │    ⣀⣀⣠⠤⠤⠴⠒⠒⠋⠉⠉         ┃ ⢸    ⢀⣀⣀⡤⠤⠤⠖⠒⠚⠉⠉      │     ⡇    ⣀⣀⡤⠤⠤⠖⠒⠚⠉⠉⠁
        0 ┤⠒⠚⠉⠉⠁                   ┃ ⠘⠒⠒⠋⠉⠉                │     ⠓⠒⠚⠉⠉⠁
          └┬────────┬────────┬────────↺────────┬────────┬────────↺────────┬────────┬
         Jan 1    00:15    00:30    00:45    01:00    01:15    01:30    01:45
    A 1970-01-01 00:40:00  B 1970-01-01 01:20:00  40m apart
    A 20  B 20  50% covered  peak at 1970-01-01 01:00:00  sampled every 1m
    ? help  q quit  ←→ pan  +- zoom  ↑↓ series  ,.<> move cursor  Tab other cursor
    """
}

fn heading_after(keys: Str) -> Text { two_hours().rows_after(keys)[0] }

test "keys pan and zoom" {
  expect heading_after("+") == "1970-01-01 00:20 – 01:20 UTC"
  expect heading_after("++{right}l") == "1970-01-01 00:37:30 – 01:07:30 UTC"
  expect heading_after("+{end}") == "1970-01-01 01:00 – 02:00 UTC"
  expect two_hours().after(each("+++0", "+-", "-", right)) == two_hours().after("")
}

test "Enter gives the selected series the whole screen" {
  screen = two_hours().after("{down}\r")
  expect screen.contains("hits_total /s") and not screen.contains("heat")
  expect screen.contains("series 2 of 2")
}

test "series that don't fit are reached by selecting them" {
  seven = List.filled_by(7, i => series_of(:gauge, [(0, 1.0), (9, 2.0)], "n{i + 1}"))
  var screen = Screen.of(seven, (80, 24))
  expect screen.after("").contains("series 1–3 of 7")
  expect screen.after("jjj").contains("series 4–6 of 7")
  last_page = screen.after("jjjjjj")
  expect last_page.contains("series 5–7 of 7") and last_page.contains("n7")
}

test "long labels widen the margin" {
  one = series_of(:gauge, [(0, 500_000_000_001.0), (9, 500_000_000_004.0)])
  expect Screen.of([one], (40, 14)).after("").contains("500000000002 ┤")
}

test "a terabyte disk has all of its readings on 80 columns" {
  disk = series_of(:gauge, [(0, 3_900_787_030_016.0), (60, 3_500_787_030_016.0)], "disk_free_bytes")
  screen = Screen.of([disk], (80, 24)).after("e")
  expect screen.contains("change -400,000,000,000  peak 3,900,787,030,016  avg 3,700,787,030,016")
}

test "series whose names only differ at the end can be told apart" {
  names = [200, 500].map(code => `http_requests_total{job="api",code="` + "{code}\"}")
  all = names.map(name => series_of(:counter, [(0, 0.0), (60, 6977.0)], name))
  screen = Screen.of(all, (80, 24)).after("e")
  expect names.all(name => screen.contains(name))
}

test "a tab in a name doesn't overwrite a reading" {
  one = series_of(:counter, [(0, 0.0)], "a".repeat(39) + "\t")
  expect Screen.of([one], (69, 10)).after("").contains("change –  peak –  avg –")
}

test "a terminal that's too small says so" {
  expect two_hours(each((39, 24), (80, 9))).after("").contains("too small")
}

test "a cursor that's off the screen is pointed to" {
  expect two_hours().rows_after("++++")[1].trim_end().ends_with("B▸")
  expect two_hours().rows_after("\t++++")[1].starts_with("◂A")
}

test "a cursor at the right edge doesn't hide the arrow of one that's beyond it" {
  expect two_hours().rows_after("++++{">".repeat(12)}")[1].trim() == "B▸A"
}

// With 00:30 to 01:00 on the screen, these are beyond each edge, and in the columns next to it.
const cursor_seconds = [0, 1799, 1800, 1830, 2700, 3490, 3510, 3540, 3570, 3600, 3601]

test "wherever the cursors are, each label says where its own is" {
  var screen = two_hours()
  screen.put_cursors(each(cursor_seconds), each(cursor_seconds))
  labels = screen.rows_after("{each("a", "b")}++{home}{page_down}")[1]
  app = screen.state.app
  expect (app.window.start.seconds(), app.window.end.seconds()) == (1800, 3600)
  columns = Cursor.all.map(cursor => 7 + (app.moment_of(cursor).seconds() - 1800) * 73 / 1801)
  for i, cursor in Cursor.all {
    at = app.moment_of(cursor)
    expect labels.contains("◂{cursor.label}") == (at < app.window.start)
    expect labels.contains("{cursor.label}▸") == (at > app.window.end)
    if app.window.has(at) {
      is_covered = cursor != app.active
        and app.window.has(app.moment_of(app.active))
        and columns[0] == columns[1]
      column = columns[i] - if is_covered { 1 } else { 0 }
      expect labels.char_list().get(column) == Char(cursor.label[0])
    }
  }
}

test "a cursor can be moved to a time that's typed" {
  expect two_hours()
    .after("bt{erase_line}1970-01-01 00:50:30.5\r")
    .contains("B 1970-01-01 00:50:30.500  10m 30.5s apart")
  expect two_hours().after("t\x7f7\r").contains("A 1970-01-01 00:40:07")
  expect two_hours().after("t{erase_line}2026-01-01\r").contains("A 1970-01-01 02:00:00")
}

test "a typed number is the date or the Unix time that it looks like, or else it's refused" {
  march = [(march_1, 1.0), (march_1 + 31 * day, 2.0)]
  var screen = Screen.of([series_of(:gauge, march)], (80, 20))
  expect screen.after("t{erase_line}20260304\r").contains("A 2026-03-04 00:00:00")
  expect screen.after("t{erase_line}1772600767\r").contains("A 2026-03-04 05:06:07")
  expect screen.after("t{erase_line}1230\r").contains("Write it like")
  expect screen.state.app.a.seconds() == 1_772_600_767
}

test "a time that can't be read moves nothing" {
  expect two_hours().after("t{erase_line}q+.\r").contains("Write it like")
  expect two_hours().after("t{erase_line}q+.\r{escape}") == two_hours().after("")
}

test "? opens the help, and closes it" {
  expect two_hours().after("?").contains("zoom around the active cursor")
  expect two_hours().after("?+{each("?", "q", escape)}") == two_hours().after("")
}

test "cursors in one column both have labels" {
  expect two_hours().rows_after("mbm")[1].trim() == "AB"
}

test "where the line covers the active cursor, it has the cursor's color" {
  frame = two_hours((80, 18)).frame()
  expect frame.runs()[4].filter(run => run.style.color == :yellow).map(run => run.text) == ["⡀"]
}

fn without_spaces(text: Str) -> Text { text.words().list().join("") }

const name_parts: List<Text> = ["a", "disk_free", " ", "\t", "\n", "温度", `{code="200",`, "é-"]

// This is at most `width` columns wide.
fn any_name(edit rng: random.Rng, width: Int) -> Text {
  var name = "n"
  for _ in 0..rng.below(width) {
    longer = name + pick(edit rng, name_parts)
    if longer.size <= width { name = longer }
  }

  name
}

test "a title is whole wherever there's room, and never has part of a reading" (seed: u64) {
  var rng = random.new(seed)
  (width, height) = (rng.between(40, 130), pick(edit rng, [10, 11, 12, 24, 24, 30]))
  all = List.filled_by(pick(edit rng, [1, 3]), _ => {
    size = pick(edit rng, [1e-9, 1.0, 1e6, 4e12, 9e14])
    points = [0, 1, 2].map(at => (at, size * rng.float()))
    series_of(pick(edit rng, Kind.all), points, any_name(edit rng, pick(edit rng, [8, 30, 120])))
  })

  var screen = Screen.of(all, (width, height))
  has_room = height >= 24 and (all.size == 1 or width >= 80)
  fitted = screen.panels_after("e")
  fixed = screen.panels_after("Y0 1\r")
  for i, panel in fitted {
    name = all[i].name + if all[i].kind is :counter { "/s" } else { "" }
    readings = readout.summary(all[i], screen.state.app.readings(i))
    shown = without_spaces(panel.title)
    if has_room { expect shown == without_spaces(name + readings.join("")) }

    (shown_name, _) = shown.cut_text("change")
    expect shown_name == without_spaces(name) or shown_name.trim_suffix("/s").ends_with("…")
    expect [0, 1, 2, 3].any(n => shown == shown_name + without_spaces(readings[..n].join("")))

    if fixed[i].title.contains("fixed scale") {
      expect without_spaces(fixed[i].title)
        == without_spaces(name + "fixed scale" + readings.join(""))
    } else {
      expect fixed[i].title == panel.title and not (height >= 24 and all.size == 1)
    }
  }
}

test "a blank heading over the times opens the same screen" {
  expect Screen.open([("loads.csv", loads_csv.trim_prefix("time"))]).after("e") == loads().after("")
}

test "both cursors are on a lone sample, and stay there" {
  keys = each("", "e", ".", ">", "m", "b.", "t{erase_line}2026-03-02\r")
  rows = Screen.open([("one.csv", by_minute("heat", "5"))]).rows_after(keys)
  expect rows[2].contains("peak 5 ") and rows[30].starts_with("A 5  B 5 ")
  expect rows[29] == "A 2026-03-01 00:00:00  B 2026-03-01 00:00:00  0s apart"
}

test "the cursors are on the data, though it spans less than a millisecond" {
  brief: File = ("brief.csv", "time,heat\n0,1\n0.000001,2\n0.000002,3\n")
  opened = Screen.open([brief]).rows_after("")
  expect reading(opened[30], "A") is not none and reading(opened[30], "B") is not none
  rows = Screen.open([brief]).rows_after("e")
  expect rows[0] == "1970-01-01 00:00:00.000 – 00:00:00.001 UTC"
  expect rows[2].ends_with("change +2  peak 3  avg 2") and rows[30].starts_with("A 1  B 3 ")
}

test "a typed number that's in view, but after the last sample, isn't a Unix time" {
  rows = Screen.open([("one.csv", "time,heat\n0,5\n")]).rows_after("t{erase_line}0.0005\r")
  expect rows.any(row => row.contains("Write it like"))
}
