// Keeps the plots from one frame to the next, since making them reads every sample in the window.
import ./app { App }
import ./plot { Plot }
import ./scale { Bounds }
import ./window { Window }

// Most labels fit in this, so the plots seldom shift sideways as their scales change.
const usual_margin = 7

// Which series a plot shows, how tall it is, and its scale if that's fixed.
pub data Shape { index: Size, rows: Int, fixed: Bounds? }

// A plot for each shape, on a screen of this many columns. Their lines begin at the column `left`.
pub type Plots {
  window: Window,
  shapes: List<Shape>,
  columns: Size,
  pub readonly left: Size,
  pub readonly plots: List<Plot>,
}

// Returns the last frame's plots if they still apply, and otherwise makes new ones.
pub fn plots_for(app: App, shapes: [Shape], columns: Size, last: Frozen<Plots>?) -> Frozen<Plots> {
  if last is some(kept)
      and kept.window == app.window
      and kept.shapes == shapes
      and kept.columns == columns {
    return kept
  }

  // The margin depends on the scales, so the plots are made again if their labels don't fit.
  var left = usual_margin
  loop {
    plots = shapes.map(shape => {
      Plot.new(app.series.value[shape.index], app.window, columns - left, shape.rows, shape.fixed)
    })

    needed = plots.map(each_plot => each_plot.margin()).max() else panic("there's a panel")
    if needed <= left {
      return Frozen.of(Plots { window: app.window, shapes, columns, left, plots })
    }

    left = needed
  }
}
