// The warnings on the bottom row. main.tests has those on standard error.
import ../example_files {
  autumn_file, autumn_rows, clock_warning, cut_csv, cut_file, cut_warning, whole_csv,
}
import ../keys { hints }
import ../screen { Screen, escape, right }

test "a warning takes the place of the row of keys, and changes nothing else" {
  warned = Screen.open([cut_file()]).rows_after("")
  expect warned[31] == cut_warning
  expect warned[..31] + [hints] == Screen.open([("cut.csv", cut_csv() + "\n")]).rows_after("")
}

test "any key puts a warning away, and still does its job" {
  keys = each("e", "+", "x", "?", "t\r", "/", "\t", "\x01", escape, right)
  expect Screen.open([cut_file()]).rows_after(keys)
    == Screen.open([("cut.csv", cut_csv() + "\n")]).rows_after(keys)
}

test "a resize doesn't put it away" {
  var screen = Screen.open([cut_file()])
  expect screen.rows_after("")[31] == cut_warning
  screen.resize((80, 24))
  expect screen.rows_after("")[23] == cut_warning
}

test "a file that's cut short has the readings of the samples that it gives" {
  rows = Screen.open([cut_file()]).rows_after("e")
  expect rows[2].contains("change +100,072") and rows[30].contains("1 reset") and rows[31] == hints
  whole = whole_csv().replace("\n", each("\n", "\r\n"))
  expect Screen.open([("cut.csv", whole)]).rows_after("e")[2].contains("change +120 ")
}

test "the row has the first of several warnings, and always says how many there are" {
  name = each("cut.csv", "温度\n/".repeat(40))
  size = each((100, 32), (40, 10))
  row = Screen.open([cut_file(name), cut_file("b.csv"), cut_file("c.csv")], size)
    .rows_after("")[size.1 - 1]
  expect row.starts_with(name.first_bytes(6)) and row.ends_with(" (3 warnings)")
}

test "local times that go back get a warning, and the readings of the same times in UTC" {
  (local, utc) = (autumn_file(), autumn_file(autumn_rows("Z", "Z")))
  expect Screen.open([local]).rows_after("")[31] == clock_warning(5)
  expect Screen.open([each(utc, autumn_file(autumn_rows().sorted()))]).rows_after("")[31] == hints
  rows = Screen.open([local]).rows_after("e")
  expect rows == Screen.open([utc]).rows_after("e")
  expect rows[2].contains("change +16,580") and rows[30].contains("2 resets")
}

test "times with offsets settle it" {
  file = autumn_file(autumn_rows("+02:00", "+01:00"))
  expect Screen.open([file]).rows_after("")[31] == hints
  expect Screen.open([file]).rows_after("e")[2].contains("change +6,060  peak 1/s")
}

test "a long file has one warning, though its rows go back again for each series" {
  rows = ["a", "b"].flat_map(name => autumn_rows().map(row => row.replace(",", ",{name}_total,")))
  expect Screen.open([autumn_file(rows, "time,name,value")]).rows_after("")[31] == clock_warning(5)
}
