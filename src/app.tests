import ./fixtures { second, series_of }

// Two hours, in which the cursors start at 2400 and 4800, and step by a minute.
fn after(actions: [Action]) -> App {
  var app = App.new([series_of(:gauge, [0, 2407, 2500, 7200].map(at => (at, 1.0)))])
  for action in actions { app.apply(action) }
  app
}

fn cursors_after(actions: [CursorAction]) -> (Int, Int) {
  app = after(actions.map(action => Action.cursor(action)))
  (app.a.seconds(), app.b.seconds())
}

test "the active cursor moves in round steps" {
  expect cursors_after([]) == (2400, 4800)
  expect cursors_after([:step(:forward), :pick_other, :leap(:back)]) == (2460, 4200)
  expect cursors_after([:pick(:b), :to_middle]) == (2400, 3600)
  expect cursors_after([:to_edges]) == (0, 7200)
}

test "it can visit each sample, and steps from one to a round time" {
  expect cursors_after([:to_sample(:forward)]).0 == 2407
  expect cursors_after([:to_sample(:forward), :to_sample(:forward), :to_sample(:back)]).0 == 2407
  expect cursors_after([:to_sample(:forward), :step(:back)]).0 == 2400
  expect cursors_after([:to_sample(:forward), :step(:forward)]).0 == 2460
}

test "it stops at the ends of the data" {
  expect cursors_after([:to_edges, each(:step(:back), :to_sample(:back))]) == (0, 7200)
  expect cursors_after([:to_edges, :pick(:b), each(:leap(:forward), :to_sample(:forward))])
    == (0, 7200)
}

test "its steps are finer when zoomed in" {
  expect after([:view(:zoom_in), :view(:zoom_in), :cursor(:step(:forward))]).a == second(2415)
}

test "the window follows a cursor that's moved" {
  app = after([:view(:zoom_in), :view(:go_to_end(:forward)), :cursor(:step(:back))])
  expect app.window.start == app.a and app.window.span() == 1h
}

test "the window can be fitted to the cursors" {
  window = after([:view(:show_cursors)]).window
  expect (window.start, window.end) == (second(2160), second(5040))
}

test "the cursors never leave the data" (actions: List<Action>) {
  app = after(actions)
  expect [app.a, app.b].all(at => second(0) <= at <= second(7200))
}

test "a search ignores the case of ASCII letters, and no others" {
  var app =
    App.new(["Heat", "HEATER", "Été", "été"].map(name => series_of(:gauge, [(0, 1.0)], name)))
  expect app.search_for("hEaT") and app.matches == [0, 1]
  expect app.search_for("ÉT") and app.matches == [2]
  expect not app.search_for("heat ") and app.matches == [2] and app.search == "ÉT"
}
