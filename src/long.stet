// A long file has a row for each sample, with its series' name, its labels and its value.

// Which columns have what. The labels are sorted by their headings.
pub type Layout { pub readonly name: Size, pub readonly value: Size, labels: List<Label> }

// The heading is as a series' name shows it.
data Label { column: Size, heading: Text }

// Returns none if the file is wide. The first column has the times, whatever its heading.
pub fn Layout.of(headings: [Text]) -> Layout? {
  value = try column_headed(headings, "value")
  name = try (column_headed(headings, "name") else column_headed(headings, "metric"))
  labels = List
    .filled_by(headings.size, column => column)
    .filter(column => column != 0 and column != name and column != value)
    .sorted_by(column => headings[column][..])
    .map(column => Label { column, heading: escaped(headings[column]) })
  Layout { name, value, labels }
}

fn column_headed(headings: [Text], word: Str) -> Size? {
  for column in 1..headings.size {
    if headings[column].equals_no_case_ascii(word) { return column }
  }

  none
}

// Returns a row's series, as in bytes{host="web1",zone="eu"}, or none if the row has no name.
pub fn Layout.series_of(self, row: [Text]) -> Text? {
  var series: Text = row[@name].trim()
  if series.is_empty() { return none }

  var has_labels = false
  for label in @labels {
    cell = row[label.column].trim()
    if cell.is_empty() { continue }
    series.add("{if has_labels { "," } else { "\{" }}{label.heading}=\"{escaped(cell)}\"")
    has_labels = true
  }

  if has_labels { series.push('}') }
  series
}

// With this, no text in a label can pass for the end of it, and so for another series' labels.
fn escaped(text: Str) -> Text { text.replace("\\", "\\\\").replace("\"", "\\\"") }
