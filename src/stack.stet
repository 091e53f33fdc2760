// Draws the series one above another, on a shared time axis.
import extra/tui { Color, Frame, Style }
import ./app { App, Cursor }
import ./plot { Plot }
import ./series { Series }
import ./time_axis { Tick }
import ./times
import ./window { Window }

const colors: List<Color> = [:cyan, :green, :magenta, :blue]

// A panel is a title, a plot and a baseline. The stack also has a heading, and rows for the
// labels of the times and of the cursors.
const rows_around_plot = 2
const rows_around_panels = 3
const readable_panel_rows = 6
const min_rows = rows_around_panels + rows_around_plot + 2
const min_columns = 40

// Most labels fit in this, so the plots seldom shift sideways as their scales change.
const usual_margin = 7

// `index` is the series' position, and `top` is the row of its title.
data Panel { index: Size, top: Int, rows: Int }

pub fn draw(edit frame: Frame, app: App) {
  if frame.columns < min_columns or frame.rows < min_rows {
    frame.put(0, 0, "The terminal is too small.", Style {})
    return
  }

  panels = arrange(app, frame.rows - rows_around_panels)
  (left, plots) = make_plots(app, panels, frame.columns)
  width = frame.columns - left
  ticks = time_axis.ticks(app.window, width)
  tick_columns = ticks.map(tick => app.window.column_of(tick.at, width))

  draw_heading(edit frame, app, panels)
  for i, panel in panels {
    color = colors[panel.index % colors.size]
    draw_title(edit frame, app, panel, color)
    draw_cursors(edit frame, app, panel, left)
    plots[i].draw(edit frame, left, panel.top + 1, color, tick_columns)
  }

  draw_time_labels(edit frame, app.window, ticks, left)
  draw_cursor_labels(edit frame, app, left)
}

// Shares the rows among the series. If they don't all fit, it shows the selected one's page.
fn arrange(app: App, rows: Size) -> List<Panel> {
  total = app.series.value.size
  count = if app.is_alone { 1 } else { min(max(rows / readable_panel_rows, 1), total) }
  first = min(app.selected / count * count, total - count)
  List.filled_by(count, i => {
    (top, bottom) = (rows * i / count, rows * (i + 1) / count)
    Panel { index: first + i, top: 2 + top, rows: bottom - top }
  })
}

// Returns the column where the lines begin, and a plot for each panel.
fn make_plots(app: App, panels: [Panel], columns: Size) -> (Size, List<Plot>) {
  var left = usual_margin
  loop {
    plots = panels.map(panel => {
      one = app.series.value[panel.index]
      Plot.new(one, app.window, columns - left, panel.rows - rows_around_plot)
    })

    needed = plots.map(each_plot => each_plot.margin()).max() else panic("there's a panel")
    if needed <= left { return (left, plots) }
    left = needed
  }
}

fn draw_heading(edit frame: Frame, app: App, panels: [Panel]) {
  window = app.window
  total = app.series.value.size
  (first, last) = (panels[0].index + 1, panels[0].index + panels.size)
  var parts: List<Text> = ["{times.rough_range(window.start, window.end)} UTC"]
  if panels.size < total {
    parts.push("series {if first < last { "{first}–{last}" } else { "{first}" }} of {total}")
  }

  frame.put(0, 0, tui.truncate(parts.join("   "), frame.columns), Style { bold: true })
}

fn draw_title(edit frame: Frame, app: App, panel: Panel, color: Color) {
  style = Style { color, bold: true, reverse: panel.index == app.selected }
  frame.put(0, panel.top, title(app.series.value[panel.index], frame.columns), style)
}

fn title(one: Series, width: Size) -> Text {
  unit = if one.kind is :counter { " /s" } else { "" }
  " {tui.truncate(one.name, max(width - unit.size - 2, 1))}{unit} "
}

// A label is centered on its tick, and left out if the edge of the screen would cut it.
fn draw_time_labels(edit frame: Frame, window: Window, ticks: [Tick], left: Size) {
  for tick in ticks {
    start = left + window.column_of(tick.at, frame.columns - left) - tick.label.size / 2
    if start + tick.label.size <= frame.columns {
      frame.put(start, frame.rows - 1, tick.label, Style {})
    }
  }
}

pub fn cursor_style(app: App, cursor: Cursor) -> Style {
  if cursor == app.active { Style { color: :yellow, bold: true } } else { Style {} }
}

// The active cursor is last, so that it's drawn on top.
fn cursors_in_order(app: App) -> [Cursor; 2] {
  if app.active is :a { [:b, :a] } else { [:a, :b] }
}

fn draw_cursors(edit frame: Frame, app: App, panel: Panel, left: Size) {
  for cursor in cursors_in_order(app) {
    at = app.moment_of(cursor)
    if not app.window.has(at) { continue }
    column = left + app.window.column_of(at, frame.columns - left)
    for row in panel.top + 1..panel.top + panel.rows - 1 {
      frame.put(
        column,
        row,
        if cursor == app.active { "┃" } else { "│" },
        cursor_style(app, cursor),
      )
    }
  }
}

// A cursor that's off the screen has an arrow at the edge that it's beyond.
fn draw_cursor_labels(edit frame: Frame, app: App, left: Size) {
  for cursor in cursors_in_order(app) {
    at = app.moment_of(cursor)
    (column, label) = if at < app.window.start {
      (2 * Int(cursor), "◂{cursor.label}")
    } else if at > app.window.end {
      (frame.columns - 4 + 2 * Int(cursor), "{cursor.label}▸")
    } else {
      (left + app.window.column_of(at, frame.columns - left), "{cursor.label}")
    }

    frame.put(column, 1, label, Style { ..cursor_style(app, cursor), reverse: true })
  }
}
