// Lays out the series one above another, on a shared time axis, and draws each part in its place.
import extra/tui { Color, Frame, Style }
import ./app { App }
import ./cursors
import ./heading
import ./measure { Readings }
import ./plot_cache { Plots, Shape }
import ./readout
import ./time_axis { Tick }
import ./title
import ./window { Window }

const colors: List<Color> = [:cyan, :green, :magenta, :blue]

// A panel is a title, a plot and a baseline. Above the panels are the heading and the cursors'
// labels. Below them are the time labels, the cursors' times and the selected series' details.
const baseline_rows = 1
const min_plot_rows = 2
const rows_above_panels = 2
const rows_below_panels = 3
const rows_around_panels = rows_above_panels + rows_below_panels
const readable_panel_rows = 6
const min_rows = rows_around_panels + 1 + min_plot_rows + baseline_rows
const min_columns = 40

// `index` is the series' position. `top` and `rows` are its plot's, and the title is above them.
data Panel { index: Size, title: List<title.Row>, top: Int, rows: Int }

pub fn draw(edit frame: Frame, edit app: App, edit last_plots: Frozen<Plots>?) {
  if frame.columns < min_columns or frame.rows < min_rows {
    frame.put(0, 0, "The terminal is too small.", Style {})
    return
  }

  panels = arrange(edit app, frame.columns, frame.rows - rows_around_panels)
  shapes = panels.map(panel => Shape {
    index: panel.index,
    rows: panel.rows,
    fixed: app.scales[panel.index],
  })

  current = plot_cache.plots_for(app, shapes, frame.columns, last_plots)
  last_plots = current
  left = current.left
  width = frame.columns - left
  ticks = time_axis.ticks(app.window, width)
  tick_columns = ticks.map(tick => app.window.column_of(tick.at, width))

  top_row = heading.text(app, panels[0].index, panels.size, frame.columns)
  frame.put(0, 0, top_row, Style { bold: true })
  for i, panel in panels {
    color = colors[panel.index % colors.size]
    draw_title(edit frame, app, panel, color)
    if panel.index == app.selected {
      readings = app.readings(panel.index)
      draw_details(edit frame, app, readings, color)
    }

    cursors.draw_lines(edit frame, app, left, panel.top, panel.rows)
    current.plots[i].draw(edit frame, left, panel.top, tick_columns, x => {
      // Where the line covers a cursor, it takes the cursor's color.
      cursors.color_at(app, x, width) else color
    })
  }

  below = frame.rows - rows_below_panels
  cursors.draw_labels(edit frame, app, left, row: rows_above_panels - 1)
  draw_time_labels(edit frame, app.window, ticks, left, row: below)
  cursors.draw_times(edit frame, app, row: below + 1)
}

// Shares the rows among the matching series. If they don't all fit, it shows the selected one's
// page.
fn arrange(edit app: App, columns: Size, rows: Size) -> List<Panel> {
  total = app.matches.size
  count = if app.is_alone { 1 } else { min(max(rows / readable_panel_rows, 1), total) }
  first = min(app.selected_match() / count * count, total - count)
  List.filled_by(count, i => {
    (top, bottom) = (rows * i / count, rows * (i + 1) / count - baseline_rows)
    index = app.matches[first + i]
    readings = app.readings(index)
    one = app.series.value[index]
    is_fixed = app.scales[index] is not none
    title_rows = title.rows(
      one,
      readout.summary(one, readings),
      is_fixed,
      columns,
      bottom - top - min_plot_rows,
    )
    Panel {
      index,
      top: rows_above_panels + top + title_rows.size,
      rows: bottom - top - title_rows.size,
      title: title_rows,
    }
  })
}

fn draw_title(edit frame: Frame, app: App, panel: Panel, color: Color) {
  name_style = Style { color, bold: true, reverse: panel.index == app.selected }
  for i, row in panel.title {
    y = panel.top - panel.title.size + i
    if not row.name.is_empty() { frame.put(0, y, " {row.name} ", name_style) }
    frame.put(frame.columns - tui.display_width(row.readings), y, row.readings, Style { color })
  }
}

fn draw_details(edit frame: Frame, app: App, readings: Readings, color: Color) {
  details =
    readout.details(app.selected_series(), readings, app.a, app.b, app.moment_of(app.active))
  frame.put(0, frame.rows - 1, readout.fit(details, frame.columns), Style { color })
}

// A label is centered on its tick, and left out if the edge of the screen would cut it.
fn draw_time_labels(edit frame: Frame, window: Window, ticks: [Tick], left: Size, row: Int) {
  for tick in ticks {
    start = left + window.column_of(tick.at, frame.columns - left) - tick.label.size / 2
    if start + tick.label.size <= frame.columns { frame.put(start, row, tick.label, Style {}) }
  }
}
