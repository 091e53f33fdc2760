// Where the cursors are, and how they're drawn.
import ../app { Cursor }
import ../example_files { File, by_minute }
import ../readback { reading }
import ../screen { Screen, end, erase_line, home, page_down }
import ./scenes { two_hours }

test "a cursor that's off the screen is pointed to" {
  expect two_hours().rows_after("++++")[1].trim_end().ends_with("B▸")
  expect two_hours().rows_after("\t++++")[1].starts_with("◂A")
}

test "each arrow has its own place at an edge" {
  expect two_hours().rows_after("+++{end}")[1] == "◂A◂B"
  expect two_hours().rows_after("+++{home}")[1] == "A▸B▸".pad_start(80)
}

test "a cursor at the right edge doesn't hide the arrow of one that's beyond it" {
  expect two_hours().rows_after("++++{">".repeat(12)}")[1].trim() == "B▸A"
}

// With 00:30 to 01:00 on the screen, these are beyond each edge, and in the columns next to it.
const cursor_seconds = [0, 1799, 1800, 1830, 2700, 3490, 3510, 3540, 3570, 3600, 3601]

test "wherever the cursors are, each label says where its own is" {
  var screen = two_hours()
  screen.put_cursors(each(cursor_seconds), each(cursor_seconds))
  labels = screen.rows_after("{each("a", "b")}++{home}{page_down}")[1]
  app = screen.state.app
  expect (app.window.start.seconds(), app.window.end.seconds()) == (1800, 3600)
  columns = Cursor.all.map(cursor => 7 + (app.moment_of(cursor).seconds() - 1800) * 73 / 1801)
  for i, cursor in Cursor.all {
    at = app.moment_of(cursor)
    expect labels.contains("◂{cursor.label}") == (at < app.window.start)
    expect labels.contains("{cursor.label}▸") == (at > app.window.end)
    if app.window.has(at) {
      is_covered = cursor != app.active
        and app.window.has(app.moment_of(app.active))
        and columns[0] == columns[1]
      column = columns[i] - if is_covered { 1 } else { 0 }
      expect labels.char_list().get(column) == Char(cursor.label[0])
    }
  }
}

test "cursors in one column both have labels" {
  expect two_hours().rows_after("mbm")[1].trim() == "AB"
}

test "where the line covers the active cursor, it has the cursor's color" {
  frame = two_hours((80, 18)).frame()
  expect frame.runs()[4].filter(run => run.style.color == :yellow).map(run => run.text) == ["⡀"]
}

test "both cursors are on a lone sample, and stay there" {
  keys = each("", "e", ".", ">", "m", "b.", "t{erase_line}2026-03-02\r")
  rows = Screen.open([("one.csv", by_minute("heat", "5"))]).rows_after(keys)
  expect rows[2].contains("peak 5 ") and rows[30].starts_with("A 5  B 5 ")
  expect rows[29] == "A 2026-03-01 00:00:00  B 2026-03-01 00:00:00  0s apart"
}

test "the cursors are on the data, though it spans less than a millisecond" {
  brief: File = ("brief.csv", "time,heat\n0,1\n0.000001,2\n0.000002,3\n")
  opened = Screen.open([brief]).rows_after("")
  expect reading(opened[30], "A") is not none and reading(opened[30], "B") is not none
  rows = Screen.open([brief]).rows_after("e")
  expect rows[0] == "1970-01-01 00:00:00.000 – 00:00:00.001 UTC"
  expect rows[2].ends_with("change +2  peak 3  avg 2") and rows[30].starts_with("A 1  B 3 ")
}
