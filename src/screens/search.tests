// Searching for series by name.
import ../fixtures { march_1, series_of }
import ../screen { Screen, down, escape }
import ./scenes { many_series, readings_on, two_hours }

const web1 = `bytes{host="web1",zone="eu"}`
const web2 = `bytes{host="web2"}`

fn two_hosts() -> Screen {
  all = [
    series_of(:gauge, [(march_1, 0.0), (march_1 + 60, 600.0)], web1),
    series_of(:gauge, [(march_1, 0.0), (march_1 + 60, 1200.0)], web2),
  ]

  Screen.of(all, (80, 24)).pressed("e")
}

// Returns the first word of each name on the screen, and that of the selected one.
fn names_after(keys: Str) -> (Text, Text) {
  var screen = many_series()
  names = screen.panels_after(keys).map(panel => Text(panel.title.trim().cut(' ').0))
  (names.join(" "), "n{screen.state.app.selected}")
}

test "a search leaves only the series that match, with the same readings, view and cursors" {
  before = two_hosts().after("j")
  screen = two_hosts().after("/WEB2\r")
  expect screen.contains(web2) and not screen.contains("web1")
  expect screen.lines()[0] == before.lines()[0] + `   search "WEB2": 1 of 2 match`
  expect readings_on(screen) == readings_on(before)[1..]
  expect screen.contains("change +1,200  peak 1,200  avg 600\n")
}

test "a search that finds nothing says so and stays open, and Esc changes nothing" {
  expect two_hosts().after("/WEB2\r/web9\r").contains(`Nothing matches "web9".`)
  expect two_hosts().after("/WEB2\r/{each("web9\r", "web1", "", "q+.")}{escape}")
    == two_hosts().after("/WEB2\r")
  expect two_hosts().after("/web9\r\x7f2\r") == two_hosts().after("/web2\r")
}

test "it says so on one row, however long the text is" {
  screen = two_hosts().after("/{"x".repeat(60)}\r")
  expect screen.lines().any(row => row.contains(`Nothing matches "x`) and row.contains("x…"))
}

test "an empty search shows them all again" {
  expect two_hosts().after("/WEB2\r/\r") == two_hosts().after("j")
}

test "the help lists the search" {
  expect two_hours().after("?").contains("search for series by name")
}

test "the selected series stays selected if it matches, and otherwise the first match is" {
  expect names_after("jjj/odd\r") == ("n1 n3 n5", "n3")
  expect names_after("jjjj/odd\r") == ("n1 n3 n5", "n1")
  expect names_after("/2 e\r") == ("n2 n12 n22", "n2")
}

test "the arrows and Enter work among the matches" {
  expect names_after("/odd\rk") == ("n1 n3 n5", "n1")
  expect names_after("/odd\r{down}jj") == ("n7 n9 n11", "n7")
  expect names_after("/even\r{"j".repeat(15)}") == ("n18 n20 n22", "n22")
  expect names_after("/odd\r\rj") == ("n3", "n3")
}

test "the heading has the number of matches, however narrow the screen is" {
  month = "2026-03-01 00:00 – 2026-03-31 00:00 UTC"
  (width, heading): (Int, Text) = each(
    (100, "{month}   search \"odd\": 12 of 24 match, series 4–6"),
    (80, "{month}   search: 12 of 24 match, series 4–6"),
    (40, "search: 12 of 24 match, series 4–6   20…"),
  )
  expect many_series((width, 24)).rows_after("/odd\rjjj")[0] == heading
}
