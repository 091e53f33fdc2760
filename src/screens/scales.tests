// Fixing and freeing scales.
import ../readback { Panel }
import ../screen { escape, right }
import ./scenes { loads, many_series, two_hours }

// The lowest and the highest label of each plot.
fn scales_after(keys: Str) -> List<(F64, F64)> {
  loads()
    .panels_after(keys)
    .map(panel => (panel.labels[0].1, panel.labels[panel.labels.size - 1].1))
}

fn fixed_titles(keys: Str) -> List<Bool> {
  loads().panels_after(keys).map(panel => panel.title.contains("fixed scale"))
}

const fix_both_hosts = "/cpu\rY0 100\r/\r"

// How far up the plot each dot is, from 0 to 1, from the column of dots `first` on.
fn Panel.heights(self, first: Size = 0) -> List<F64> {
  List
    .filled_by(2 * @baseline.size - first, x => first + x)
    .flat_map(x => @dots_in(x))
    .map(y => F64(y) / F64(4 * @cells.size))
}

test "y fixes the selected series' scale, and no other" {
  web = loads().panels_after("y0 100\r")[0]
  expect web.runs_between(0.0, 100.0) and web.heights().max() is some(top) and top < 0.5
  expect web.title.ends_with("change +20  peak 30  avg 20")
  expect scales_after("y0 100\r") == [(0.0, 100.0), (60.0, 80.0), (0.0, 2.0)]
}

test "a title says that its scale is fixed" {
  expect loads()
    .panels_after("y0 100\r")[0].title
    .ends_with("fixed scale  change +20  peak 30  avg 20")
  expect fixed_titles("y0 100\r") == [true, false, false]
  expect fixed_titles(fix_both_hosts) == [true, true, false]
}

test "it takes a row to say so, but never the place of a name or a reading" {
  expect loads((50, 24)).after("y0 100\r").contains("fixed scale")
  expect loads((50, 10)).rows_after("y0 100\r")[2] == loads((50, 10)).rows_after("")[2]
}

test "a fixed scale stays through every pan, zoom, search and resize" {
  var screen = loads()
  for i, keys in ["y0 100\r", "+++", right, "\r", "\r", "", "/web2\r/\r", "0"] {
    screen.resize(if i < 5 { (100, 32) } else { (80, 24) })
    web = screen.panels_after(keys)[0]
    expect web.title.contains("web1") and web.runs_between(0.0, 100.0)
  }
}

test "Y fixes the scale of each series that matches the search" {
  expect scales_after(fix_both_hosts) == [(0.0, 100.0), (0.0, 100.0), (0.0, 2.0)]
  panels = loads().panels_after(fix_both_hosts)
  expect panels[0].heights().max() is some(top) and top < 0.5
  expect panels[1].heights().min() is some(bottom) and bottom >= 0.5
  expect panels[1].title.ends_with("change +10  peak 80  avg 72.5")
}

test "Y reaches the series that are off the screen" {
  var screen = many_series()
  _ = screen.after("{each("", "\r")}Y0 5\r/odd\rY0 9\r")
  expect screen.state.app.scales.map(fixed => fixed?.high else 0.0)
    == List.filled_by(24, i => [5.0, 9.0][i % 2])
}

test "empty text frees the scales that the key would fix" {
  freed = loads().panels_after("{fix_both_hosts}y{each("", " ")}\r")
  expect freed[0] == loads().panels_after("")[0] and freed[1].runs_between(0.0, 100.0)
  expect loads().after("{fix_both_hosts}y\rY\r") == loads().after("")
  expect scales_after("Y0 100\r/web2\rY\r/\r") == [(0.0, 100.0), (60.0, 80.0), (0.0, 100.0)]
}

test "a counter's scale is in rates" {
  jobs = loads().panels_after("jjy0 4\r")[2]
  expect jobs.runs_between(0.0, 4.0) and jobs.title.ends_with("change +180  peak 2/s  avg 1.5/s")
  second_minute = jobs.heights(first: jobs.baseline.size + 1)
  expect second_minute == List.filled(jobs.baseline.size - 1, 0.5)
}

test "other text keeps the dialog open with a reason, and Esc changes nothing" {
  (text, reason) = each(
    ("5 5", "has to be below"),
    ("100 0", "has to be below"),
    ("7", "Write two numbers"),
    ("0 50 100", "Write two numbers"),
    ("0 high", "Write two numbers"),
    ("0 NaN", "Write two numbers"),
    ("0 1e51", "beyond ±1e50"),
    ("1 1.0000000000001", "too close together"),
  )
  keys = "y0 100\r{each("y", "Y")}{text}\r"
  expect loads().after(keys).contains(reason) and loads().after(keys).contains("Scale of")
  expect loads().after(keys + escape) == loads().after("y0 100\r")
}

test "the scale's dialog opens empty, and only Enter changes the scale" {
  expect loads().panels_after("y0 100\ry-50   1.5e2\r")[0].runs_between(-50.0, 150.0)
  expect loads().after("y0 100\ry{each("", "0 5")}{escape}") == loads().after("y0 100\r")
  expect loads().after("y0\r 100\r") == loads().after("y0 100\r")
}

test "the scale's dialog has room for its reason on the smallest screen" {
  screen = loads((40, 10)).after("Y7\r")
  expect screen.contains("Write two numbers") and screen.contains("0 100.")
}

test "the help lists both keys for scales" {
  expect two_hours().after("?").contains("y           fix the selected series' scale")
  expect two_hours().after("?").contains("Y           do that for all series")
}
