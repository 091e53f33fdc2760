// Puts the readings into words.
import extra/tui
import ./measure { Readings }
import ./numbers
import ./series { Series }
import ./times

// What's shown for a reading that there's no data for.
const unknown = "–"

const separator = "  "

fn height(one: Series, value: F64?) -> Text {
  known = value else return unknown
  numbers.rounded(known) + if one.kind is :counter { "/s" } else { "" }
}

// The three readings that every series shows.
pub fn summary(one: Series, readings: Readings) -> List<Text> {
  [
    "change {readings.change.map(change => numbers.signed(change)) else unknown}",
    "peak {height(one, readings.peak?.height)}",
    "avg {height(one, readings.average)}",
  ]
}

// What else is shown for the selected series, when the cursors are at `a` and `b`. The active
// one is at `active`.
pub fn details(
  one: Series,
  readings: Readings,
  a: Moment,
  b: Moment,
  active: Moment,
) -> List<Text> {
  var items: List<Text> = [
    "A {height(one, measure.height_at(one, a))}",
    "B {height(one, measure.height_at(one, b))}",
  ]

  length = (b - a).abs()
  if readings.covered < length { items.push("{percent(readings.covered, length)} covered") }
  if readings.resets > 0 { items.push(readings.resets.with_noun("reset", "resets")) }
  if readings.peak is some(peak) { items.push("peak at {times.in_full(peak.at)}") }
  if one.usual_spacing_at(active) is some(usual) {
    items.push("sampled every {numbers.duration(usual)}")
  }

  items
}

// This rounds down, so that a part is never called 100%.
fn percent(part: Duration, whole: Duration) -> Text {
  require 0s <= part < whole

  share = i128(part.micros()) * 100 / whole.micros()
  if share == 0 and part > 0s { "<1%" } else { "{share}%" }
}

// Joins as many items as fit whole, since a number that's cut short would be a wrong one.
pub fn fit(items: [Text], width: Int) -> Text {
  for count in reverse 1..=items.size {
    line = items[..count].join(separator)
    if tui.display_width(line) <= width { return line }
  }

  ""
}

// Joins the items into as few lines as they fit on, filling the last line first.
pub fn wrap(items: [Text], width: Int) -> List<Text> {
  var lines = List<Text>()
  for item in reverse items {
    if lines.first() is some(line) and tui.display_width(item + separator + line) <= width {
      lines[0] = item + separator + line
    } else {
      lines.insert(0, item)
    }
  }

  lines
}
