// Any keys, on any samples. The screen is compared with the plain version, or with one drawn
// afresh.
import random
import time
import ../app { App }
import ../fixtures { SampleCount, pick, series_of }
import ../measure
import ../numbers
import ../plain { PlainSeries }
import ../readback { reading }
import ../screen { Screen, end }
import ../series { Kind, Sample, Series, Value }
import ./scenes { readings_on, two_hours }

fn keys_from(choices: [u8], keys: Str) -> Text {
  var typed = ""
  for choice in choices { typed.push_char(Char(keys[choice % keys.size])) }
  typed
}

type Choices = List<u8> where it.size <= 25

test "the readings are identical at every zoom and height" (moves: Choices, looks: Choices) {
  set_time_limit(120s)
  var screen = two_hours((100, 24))
  before = screen.after(keys_from(moves, ",.<>[]\t+"))
  later = Screen.new(screen.state.app, (100, 40)).after(keys_from(looks, "++-hl0z"))
  expect readings_on(before).size == 4 and readings_on(later) == readings_on(before)
}

test "what's kept between frames is never out of date" (steps: List<(u8, u8, u8)>) {
  var screen = two_hours((80, 24))
  all = screen.state.app.series
  for (key, columns, rows) in steps.first_items(20) {
    size = (if key % 5 == 0 { Int(columns) } else { 80 }, if key % 7 == 0 { rows % 50 } else { 24 })
    screen.resize(size)
    shown = screen.after(keys_from([key], ",.<>[]mez0+-hljk\t\r"))
    edit app = screen.state.app
    expect shown == Screen.new(app, size).after("")
    for i, one in all.value { expect app.readings(i) == measure.between(one, app.a, app.b) }
  }
}

// Any time that an export can have.
type Millisecond = Int where time.min_millis <= it <= time.max_millis

fn odd_series(name: Str, kind: Kind, points: [(Millisecond, Value)]) -> Series {
  var samples = List<Sample>()
  for ms, value in Map.of_pairs(points) {
    samples.push(Sample {
      at: Moment.from_ms(ms),
      value: if kind is :counter { value.abs() } else { value },
    })
  }

  Series.new(name, kind, samples) catch _ { panic("the samples are valid") }
}

test "any samples can be explored" (
  name: Text,
  kind: Kind,
  points: List<(Millisecond, Value)>,
  keys: List<u8>,
  size: (u8, u8),
) {
  if points.is_empty() { return }
  all = [odd_series(name, kind, points), series_of(:counter, [])]
  typed = keys_from(keys.first_items(12), ",.<>[]mez0+++-hljk\t\r")
  screen = Screen.of(all, (40 + size.0 % 60, 10 + size.1 % 20)).after(typed)
  expect screen.contains("change") and screen.contains("└")
}

test "so can the most extreme ones" {
  (first, last) = (time.min_millis, time.max_millis)
  points: List<(Millisecond, Value)> = each(
    [(last, 1e50)],
    [(first, -1e50), (first + 1, 1e50), (last, 5e-324)],
    [(first, 1e-300), (0, 2e-300), (last, 0.0)],
    [(0, -1.00000000001e-200), (1, -1e-200)],
  )
  one = odd_series("温度\t\x1b[2J".repeat(20), each(Kind.all), points)
  screen = Screen.of([one], each((40, 10), (200, 60))).after(each("", "e>z", "e{"+".repeat(55)}.]"))
  expect screen.contains("change")
}

// A reading is shown to six digits. `largest` is the largest number that went into it.
fn is_shown_as(shown: F64?, exact: F64?, largest: F64 = 0.0) -> Bool {
  (some(a), some(b)) = (shown, exact) else return shown == exact
  (a - b).abs() <= b.abs() * 5.1e-6 + largest * 1e-13
}

// Checks every dot, mark and reading on a screen. Series i is named "n{i}", and `fixed[i]` has the
// numbers that were last typed for its scale.
fn check_screen(screen: Str, width: Size, app: App, all: [PlainSeries], fixed: [(F64, F64)?]) {
  (first, last) = (app.window.start, app.window.end)
  (from, to) = (min(app.a, app.b), max(app.a, app.b))
  panels = readback.panels(screen, width)
  expect panels.any(panel => panel.title.starts_with(" n{app.selected} "))
  for panel in panels {
    expect panel.title[1..3].contains(app.search.lower_ascii())
    index = panel.title[2..3].to_int() else panic("a title begins with its series' name")
    (one, is_fixed) = (all[index], fixed[index] is not none)
    if fixed[index] is some((low, high)) { expect panel.runs_between(low, high) }
    expect panel.wrong_dots(one, first, last, is_fixed) == []
    expect panel.wrong_overflow_marks(one, first, last) == []
    expect panel.baseline.all(mark => mark is '─' | '┬' | '░' | '↺' | '↯' | '▲' | '▼' | '◆')
    expect panel.marks() == readback.expected_marks(one, first, last, panel.baseline.size)

    // A screen that's both narrow and short may leave readings out.
    if width < 100 and screen.lines().size < 12 { continue }
    expect is_shown_as(reading(panel.title, "change"), one.change(from, to))
    expect is_shown_as(reading(panel.title, "peak"), one.peak(from, to)?.1)
    expect is_shown_as(reading(panel.title, "avg"), one.average(from, to), one.largest(from, to))
  }

  if width < 100 { return }
  [.., details, _hints] = screen.lines() else panic("the screen has rows")
  expect is_shown_as(reading(details, "A"), all[app.selected].height_at(app.a))
  expect is_shown_as(reading(details, "B"), all[app.selected].height_at(app.b))

  // This comes last, so a full row leaves it out.
  usual = all[app.selected].usual_spacing_at(if app.active is :a { app.a } else { app.b })
  spacing = usual.map(length => "  sampled every {numbers.duration(length)}")
  if spacing is some(due) and details.char_count() + due.size <= width {
    expect details.ends_with(due)
  } else if details.contains("sampled") {
    expect spacing is some(due) and details.ends_with(due)
  }
}

const moves_and_looks: List<Text> =
  "+ ++ ++++ - h l lll \x1b[6~ {end} z j k \r \t ] [[ > < e".split(' ').map(keys => Text(keys))

// These are often inside the series' range, so that its line goes off the plot.
fn any_bounds(edit rng: random.Rng, one: Series) -> (F64, F64)? {
  if rng.chance(0.2) { return none }
  low = pick(edit rng, [0.0, -1e-9, rng.choice(one.samples)?.value else 5.0])
  size = max(low.abs(), rng.choice(one.samples)?.value.abs() else 0.0) + 1e-9
  (low, low + size * pick(edit rng, [1e-6, 0.01, 1.0, 3.0]))
}

test "after any keys, the screen shows all of the data and nothing else" (
  count: SampleCount,
  seed: u64,
) {
  set_time_limit(120s)
  var rng = random.new(seed)
  timing = fixtures.any_timing(edit rng)
  var all = List<PlainSeries>(), loaded = List<Series>()
  for i in 0..3 {
    kind = pick(edit rng, Kind.all)
    samples = fixtures.any_samples(edit rng, kind, timing, [count + 1, count, count / 4][i])
    all.push(PlainSeries.new(kind, samples))
    loaded.push(Series.new("n{i}", kind, samples))
  }

  var size = (100, 24), fixed: List<(F64, F64)?> = [none, none, none]
  var screen = Screen.of(loaded, size)
  for _ in 0..6 {
    shown = screen.frame().text()
    app = screen.state.app
    check_screen(shown, size.0, app, all, fixed)
    if rng.chance(0.3) {
      key = pick(edit rng, ["y", "Y"])
      bounds = any_bounds(edit rng, app.selected_series())
      screen.press("{key}{bounds.map(((low, high)) => "{low} {high}") else ""}\r")
      for i in 0..3 {
        is_match = "n{i}".contains(app.search.lower_ascii())
        if i == app.selected or (key == "Y" and is_match) { fixed[i] = bounds }
      }
    }

    if rng.chance(0.3) {
      size = (pick(edit rng, [40, 61, 100, 133]), rng.between(10, 40))
      screen.resize(size)
    }

    for _ in 0..2 { screen.press(pick(edit rng, moves_and_looks)) }
    if rng.chance(0.3) {
      screen.press("/{pick(edit rng, ["", "N", "0", "n1", "2"])}\r")
    }
  }
}

test "the most extreme scales can be explored too" {
  bounds = each(
    "-1e50 1e50",
    "0 1e-280",
    "-1.2345678901234567e-280 1.2345678901234567e49",
    "9.9999999999e49 1e50",
  )
  points: List<(Millisecond, Value)> = [(0, 0.0), (1, 1e50), (2, -1e50), (3, 5e-324)]
  one = odd_series("n", each(Kind.all), points)
  size = each((40, 10), (200, 60))
  panel = Screen.of([one], size).panels_after("y{bounds}\r")[0]
  typed = bounds.words().filter_map(word => word.to_float())
  expect panel.runs_between(typed[0], typed[1])
  expect List.filled_by(2 * panel.baseline.size, x => x).all(x => not panel.dots_in(x).is_empty())
}
