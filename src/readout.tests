import ./fixtures { second, series_of }

fn words(one: Series, a: Int, b: Int) -> Text {
  readings = measure.between(one, second(a), second(b))
  (summary(one, readings) + details(one, readings, second(a), second(b), second(a))).join(", ")
}

fn hits() -> Series {
  series_of(:counter, [(0, 500.0), (10, 600.0), (20, 20.0), (30, 80.0), (9000, 5080.0)])
}

test "a counter's change is a count, and the rest are rates" {
  expect words(hits(), 0, 40)
    == "change +180, peak 10/s, avg 6/s, A 10/s, B –, 75% covered, 1 reset, "
      + "peak at 1970-01-01 00:00:10, sampled every 10s"
}

test "a reading with no data is a dash, and not a zero" {
  expect words(hits(), 40, 50) == "change –, peak –, avg –, A –, B –, 0% covered, sampled every 10s"
}

test "a little data isn't called none, nor most of it all" {
  expect percent(1s, 1h) == "<1%" and percent(3599s, 1h) == "99%"
}

test "a reading is shown whole or not at all" {
  expect [7, 8, 20, 21].map(width => fit(["peak 125", "avg 1,234.5"], width))
    == ["", "peak 125", "peak 125", "peak 125  avg 1,234.5"]
}
