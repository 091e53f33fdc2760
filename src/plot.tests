import ./fixtures { second, series_of }
import ./series { Sample }

// Draws the seconds from 0 to 40, with a dot for each.
fn picture(one: Series) -> Text {
  plot = Plot.new(one, Window.new(second(0), second(40)), 20, 3)
  var frame = Frame.new((plot.margin() + 20, 4))
  plot.draw(edit frame, plot.margin(), 0, [0, 10], _ => :usual)
  frame.text().trim_end()
}

test "a gauge is a line that stops at a gap" {
  heat = series_of(:gauge, [(0, 10.0), (4, 30.0), (8, 20.0), (12, 20.0), (36, 10.0), (40, 30.0)])
  expect picture(heat) == """
    30 ┤ ⣰⢄                ⣰
    20 ┤⣰⠃ ⠑⠒⠒            ⣰⠃
    10 ┤⠃                ⠐⠃
       └┬─────░░░░░░░░░░░░──
    """
}

test "a counter is steps of its rate, from zero, and its reset is marked" {
  hits = series_of(:counter, [(0, 500.0), (10, 520.0), (20, 560.0), (30, 20.0), (40, 20.0)])
  expect picture(hits) == """
    4 ┤    ⢰⠒⠒⠒⠒⢲
    2 ┤⠒⠒⠒⠒⠚    ⠘⠒⠒⠒⠒⢲
    0 ┤              ⠘⠒⠒⠒⠒⠒
      └┬─────────┬───↺─────
    """
}

test "a plot with nothing in it says so" {
  expect picture(series_of(:gauge, [(90, 1.0)])) == """
     │
     │      no data
     │
     └░░░░░░░░░░░░░░░░░░░░
    """
}

test "a reset doesn't hide the short outage that came before it" {
  // The counter is sampled every 100 ms, but not between 20.1 s and 21.9 s, when it restarts.
  samples = List
    .filled_by(401, tenth => tenth)
    .filter(tenth => not (201 < tenth < 219))
    .map(tenth => {
      Sample {
        at: Moment.from_ms(tenth * 100),
        value: F64(if tenth < 219 { tenth } else { tenth - 219 }),
      }
    })

  expect picture(Series.new("hits", :counter, samples)).lines()[3].trim() == "└┬─────────↯─────────"
}
