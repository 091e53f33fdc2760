// A long file has a row for each sample, with its series' name, its labels and its value.
import ./bad_export { BadExport }
import ./draft { Draft, Drafts }
import ./sheet { Sheet, parse_value, repeated_heading }

// Which columns have what. The labels are sorted by their headings.
pub type Layout { name: Size, value: Size, labels: List<Label> }

// The heading is as a series' name shows it.
data Label { column: Size, heading: Text }

// Returns none if the file is wide. The first column has the times, whatever its heading.
pub fn Layout.of(headings: [Text]) -> Layout? {
  value = try column_headed(headings, "value")
  name = try (column_headed(headings, "name") else column_headed(headings, "metric"))
  labels = List
    .filled_by(headings.size, column => column)
    .filter(column => column != 0 and column != name and column != value)
    .sorted_by(column => headings[column][..])
    .map(column => Label { column, heading: escaped(headings[column]) })
  Layout { name, value, labels }
}

fn column_headed(headings: [Text], word: Str) -> Size? {
  for column in 1..headings.size {
    if headings[column].equals_no_case_ascii(word) { return column }
  }

  none
}

pub fn read(edit sheet: Sheet, layout: Layout) -> Drafts {
  check_headings(sheet, layout)
  var drafts = Map<Text, Draft>()
  sheet.each_row((time, line, row) => {
    name = layout.series_of(row) else fail BadExport { message: "the row has no name" }
    edit draft = drafts.get_or_insert(name, Draft.new())
    if parse_value(name, row[layout.value].trim()) is some(value) { draft.add(time, line, value) }
  })

  drafts
}

fn check_headings(sheet: Sheet, layout: Layout) {
  headings = sheet.headings

  // The column of times needs no heading. If it has one, no other column may repeat it.
  sheet.check_headings(first: if headings[0].is_empty() { 1 } else { 0 })

  // These two are found in any case, so a second in another case is a repeat and not a label.
  for heading in [headings[layout.name], headings[layout.value]] {
    if headings.count(other => other.equals_no_case_ascii(heading)) > 1 {
      fail repeated_heading(heading)
    }
  }
}

// Returns a row's series, as in bytes{host="web1",zone="eu"}, or none if the row has no name.
fn Layout.series_of(self, row: [Text]) -> Text? {
  var series: Text = row[@name].trim()
  if series.is_empty() { return none }

  var has_labels = false
  for label in @labels {
    cell = row[label.column].trim()
    if cell.is_empty() { continue }
    series.add("{if has_labels { "," } else { "\{" }}{label.heading}=\"{escaped(cell)}\"")
    has_labels = true
  }

  if has_labels { series.push('}') }
  series
}

// With this, no text in a label can pass for the end of it, and so for another series' labels.
fn escaped(text: Str) -> Text { text.replace("\\", "\\\\").replace("\"", "\\\"") }
