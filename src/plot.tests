import ./fixtures { second, series_of }
import ./series { Sample }

// Draws the seconds from 0 to 40, with a dot for each.
fn frame_of(one: Series, fixed: Bounds?) -> Frame {
  plot = Plot.new(one, Window.new(second(0), second(40)), 20, 3, fixed)
  var frame = Frame.new((plot.margin() + 20, 4))
  plot.draw(edit frame, plot.margin(), 0, [0, 10], _ => :usual)
  frame
}

fn picture(one: Series, fixed: Bounds? = none) -> Text { frame_of(one, fixed).text().trim_end() }

test "a gauge is a line that stops at a gap" {
  heat = series_of(:gauge, [(0, 10.0), (4, 30.0), (8, 20.0), (12, 20.0), (36, 10.0), (40, 30.0)])
  expect picture(heat) == """
    30 ┤ ⣰⢄                ⣰
    20 ┤⣰⠃ ⠑⠒⠒            ⣰⠃
    10 ┤⠃                ⠐⠃
       └┬─────░░░░░░░░░░░░──
    """
}

test "a counter is steps of its rate, from zero, and its reset is marked" {
  hits = series_of(:counter, [(0, 500.0), (10, 520.0), (20, 560.0), (30, 20.0), (40, 20.0)])
  expect picture(hits) == """
    4 ┤    ⢰⠒⠒⠒⠒⢲
    2 ┤⠒⠒⠒⠒⠚    ⠘⠒⠒⠒⠒⢲
    0 ┤              ⠘⠒⠒⠒⠒⠒
      └┬─────────┬───↺─────
    """
}

test "a plot with nothing in it says so" {
  expect picture(series_of(:gauge, [(90, 1.0)])) == """
     │
     │      no data
     │
     └░░░░░░░░░░░░░░░░░░░░
    """
}

test "a reset doesn't hide the short outage that came before it" {
  // The counter is sampled every 100 ms, but not between 20.1 s and 21.9 s, when it restarts.
  samples = List
    .filled_by(401, tenth => tenth)
    .filter(tenth => not (201 < tenth < 219))
    .map(tenth => {
      Sample {
        at: Moment.from_ms(tenth * 100),
        value: F64(if tenth < 219 { tenth } else { tenth - 219 }),
      }
    })

  expect picture(Series.new("hits", :counter, samples)).lines()[3].trim() == "└┬─────────↯─────────"
}

const percent = Bounds { low: 0.0, high: 100.0 }

test "a fixed scale doesn't fit itself to the line" {
  expect picture(series_of(:gauge, [(0, 10.0), (40, 30.0)]), percent) == """
    100 ┤
        │              ⢀⣀⣀⣀⣀⣀
      0 ┤⠒⠒⠋⠉⠉⠉⠉⠉⠉⠉⠉⠉⠉⠉⠉
        └┬─────────┬─────────
    """
}

test "a fixed scale is labelled even if there's nothing to draw" {
  expect picture(series_of(:gauge, [(90, 1.0)]), percent) == """
    100 ┤
        │      no data
      0 ┤
        └░░░░░░░░░░░░░░░░░░░░
    """
}

test "a line that goes off a fixed scale runs along the edge, and is marked" {
  heights = [(0, 50.0), (4, 900.0), (10, 200.0), (14, 50.0), (20, -90.0), (26, 100.0)]
  spikes = [(31, 100.0), (32, 1e50), (33, -1e50), (34, 0.0), (40, 0.0)]
  expect picture(series_of(:gauge, heights[..] + spikes), percent) == """
    100 ┤⡏⠉⠉⠉⠉⠉⢇     ⢰⠒⠒⠊⡇
        │⠃     ⠘⣄   ⢀⡏   ⡇
      0 ┤       ⠘⣆⣀⣀⡞    ⣷⠒⠒⠒
        └▲▲▲▲▲▲──▼▼▼▼───▲◆───
    """
}

test "a spike at a reset is highlighted, since the reset has the mark" {
  hits = series_of(:counter, [(0, 5000.0), (10, 5500.0), (20, 6000.0), (21, 900.0), (40, 1850.0)])
  expect picture(hits, percent) == """
    100 ┤         ⢸⡇
        │⠒⠒⠒⠒⠒⠒⠒⠒⠒⠚⠓⠒⠒⠒⠒⠒⠒⠒⠒⠒
      0 ┤
        └┬────────▲↺─────────
    """
  highlighted = frame_of(hits, percent).runs().map(row => row.filter(run => run.style.reverse))
  expect highlighted.map(row => row.map(run => run.text)) == [["⢸⡇"], [], [], []]
}
