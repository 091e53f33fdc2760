import ./fixtures { second }

fn seconds_of(window: Window) -> (Int, Int) { (window.start.seconds(), window.end.seconds()) }

fn whole() -> Window { Window.new(second(0), second(1000)) }

test "zooming keeps the anchor in its place" {
  expect seconds_of(whole().zoomed(500s, second(200))) == (100, 600)
  expect whole().zoomed(500s, second(200)).zoomed(1000s, second(200)) == whole()
}

test "zooming stops at a millisecond, and at the whole of the data" {
  closest = whole().zoomed(1us, second(200))
  expect closest.span() == 1ms and closest.has(second(200))
  expect closest.zoomed(500us, second(200)) == closest
  expect whole().zoomed(2000s, second(200)) == whole()
}

test "panning stops at the ends of the data, and keeps the span" {
  part = whole().showing(second(100), second(300))
  expect seconds_of(part.panned(50s)) == (150, 350)
  expect seconds_of(part.panned(-500s)) == (0, 200)
  expect seconds_of(part.panned(5000s)) == (800, 1000)
}

test "a moment is revealed by the shortest pan" {
  part = whole().showing(second(100), second(300))
  expect [50, 200, 400].map(at => seconds_of(part.revealing(second(at))))
    == [(50, 250), (100, 300), (200, 400)]
}

test "a single moment has a window" { expect Window.new(second(5), second(5)).span() == 1ms }

test "every moment is in just the column that it's said to be in" {
  window = Window.new(second(0), second(0) + each(1ms, 1001us, 720h, 24h * 3_000_000))
  count = each(1, 7, 140, 2000)
  var next = window.start
  for column in 0..count {
    (from, to) = window.column_span(column, count)
    expect from == next
    if from <= to {
      expect window.column_of(from, count) == column and window.column_of(to, count) == column
    }

    next = to + 1us
  }

  expect next == window.end + 1us
}
