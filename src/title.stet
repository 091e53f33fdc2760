// Lays out the title above a plot: a series' name on the left, and its readings on the right.
import extra/tui { Run }
import ./readout
import ./series { Series }

// The name is drawn with a space on each side, and one more parts it from the readings.
const columns_around_name = 3

// A name isn't cut any shorter than this to make room for a reading.
const shortest_cut = 8

pub data Row { name: Text = "", readings: Text = "" }

const fixed_note = "fixed scale"
const unlimited_rows = 1 << 32

// A fixed scale is only noted if that leaves room for the whole name and every reading.
pub fn rows(
  one: Series,
  readings: [Text],
  is_fixed: Bool,
  width: Size,
  most_rows: Size,
) -> List<Row> {
  if is_fixed {
    noted = laid_out(one, [fixed_note] + readings, width, unlimited_rows)
    if noted.size <= most_rows { return noted }
  }

  laid_out(one, readings, width, most_rows)
}

// Takes as many rows as the whole title needs. Only if that's more than `most_rows` is the name cut
// short, and then the last readings are left out.
fn laid_out(one: Series, readings: [Text], width: Size, most_rows: Size) -> List<Row> {
  require most_rows > 0

  name = in_one_line(one.name)
  unit = if one.kind is :counter { " /s" } else { "" }
  name_columns = width - columns_around_name - unit.size
  fewest_columns = min(tui.display_width(name), shortest_cut)
  lines = lines_that_fit(readings, width, most_rows, name_columns - fewest_columns)

  // The end of the name is beside the first line of readings if it fits there, or has to.
  beside = name_columns - tui.display_width(lines[0])
  pieces = wrapped(name, name_columns)
  spare_rows = most_rows - lines.size
  shares_row = spare_rows == 0
    or (pieces.size <= spare_rows + 1 and tui.display_width(pieces[pieces.size - 1]) <= beside)
  last = min(pieces.size - 1, if shares_row { spare_rows } else { spare_rows - 1 })
  end = tui.truncate(pieces[last..].join(""), if shares_row { beside } else { name_columns })

  var all = pieces[..last].map(piece => Row { name: piece })
  all.push(Row { name: end + unit, readings: if shares_row { lines[0] } else { "" } })
  all + lines[if shares_row { 1 } else { 0 }..].map(line => Row { readings: line })
}

// Returns at least one line. If they take every row, the first is no wider than `shared_width`.
fn lines_that_fit(readings: [Text], width: Size, most_rows: Size, shared_width: Int) -> List<Text> {
  for count in reverse 1..=readings.size {
    lines = readout.wrap(readings[..count], width)
    if lines.size < most_rows
        or (lines.size == most_rows and tui.display_width(lines[0]) <= shared_width) {
      return lines
    }
  }

  [""]
}

// A tab's width depends on where it's drawn, so it couldn't be measured beforehand.
fn in_one_line(name: Str) -> Text {
  var line = ""
  for c in name.chars {
    line.push_char(if c.is_unsafe_to_print() { ' ' } else { c })
  }

  line.trim()
}

// Returns at least one piece.
fn wrapped(name: Str, width: Size) -> List<Text> {
  if name.is_empty() { return [""] }
  tui.wrap([Run { text: name }], width).map(row => row.map(run => run.text).join(""))
}
