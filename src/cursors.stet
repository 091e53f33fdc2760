// Draws the two cursors: their lines through each plot, their labels above and their times below.
// `left` is the column at which the plots' lines begin, and `width` is how many they have.
import extra/tui { Color, Frame, Style }
import ./app { App, Cursor }
import ./numbers
import ./times

// An arrow is drawn with its cursor's label, as in ◂A or B▸.
const arrow_width = 2

fn style_of(app: App, cursor: Cursor) -> Style {
  if cursor == app.active { Style { color: :yellow, bold: true } } else { Style {} }
}

// The active cursor is last, so that it's drawn on top.
fn in_drawing_order(app: App) -> [Cursor; 2] {
  if app.active is :a { [:b, :a] } else { [:a, :b] }
}

// Returns none if the cursor is off the screen.
fn column_of(app: App, cursor: Cursor, width: Size) -> Size? {
  at = app.moment_of(cursor)
  if app.window.has(at) { app.window.column_of(at, width) } else { none }
}

pub fn draw_lines(edit frame: Frame, app: App, left: Size, top: Int, rows: Int) {
  for cursor in in_drawing_order(app) {
    column = left + (column_of(app, cursor, frame.columns - left) else continue)
    line = if cursor == app.active { "┃" } else { "│" }
    for row in top..top + rows { frame.put(column, row, line, style_of(app, cursor)) }
  }
}

// The color of the cursor that's on top in a plot's column `x`, if one is there.
pub fn color_at(app: App, x: Size, width: Size) -> Color? {
  on_top = try in_drawing_order(app).last_where(cursor => column_of(app, cursor, width) == x)
  style_of(app, on_top).color
}

// A cursor that's off the screen has an arrow at the edge that it's beyond. If both are in one
// column, the other's label is to the left of the active one's.
pub fn draw_labels(edit frame: Frame, app: App, left: Size, row: Int) {
  width = frame.columns - left
  is_shared = column_of(app, :a, width) == column_of(app, :b, width)
  for cursor in in_drawing_order(app) {
    (column, label) = if column_of(app, cursor, width) is some(x) {
      is_covered = is_shared and cursor != app.active
      (left + if is_covered { x - 1 } else { x }, "{cursor.label}")
    } else if app.moment_of(cursor) < app.window.start {
      (arrow_offset(cursor), "◂{cursor.label}")
    } else {
      (left + right_arrow_column(app, cursor, width), "{cursor.label}▸")
    }

    frame.put(column, row, label, Style { ..style_of(app, cursor), reverse: true })
  }
}

// Each edge has a place for both arrows, with A's first. This is where a cursor's own begins.
fn arrow_offset(cursor: Cursor) -> Int { Int(cursor) * arrow_width }

// There's no margin on the right, so an arrow steps to the left of a label that's in its place.
fn right_arrow_column(app: App, cursor: Cursor, width: Size) -> Int {
  both_arrows = Cursor.all.size * arrow_width
  usual = width - both_arrows + arrow_offset(cursor)
  labeled = Cursor.all.filter_map(other => column_of(app, other, width))
  in_way = labeled.first_where(x => usual <= x < usual + arrow_width) else return usual
  in_way - arrow_width
}

// This stops at the first item that doesn't fit.
pub fn draw_times(edit frame: Frame, app: App, row: Int) {
  var items = Cursor.all.map(cursor => {
    ("{cursor.label} {times.in_full(app.moment_of(cursor))}", style_of(app, cursor))
  })

  items.push(("{numbers.duration((app.b - app.a).abs())} apart", Style {}))

  var column = 0
  for (text, style) in items {
    if column + text.size > frame.columns { break }
    frame.put(column, row, text, style)
    column += text.size + "  ".size
  }
}
