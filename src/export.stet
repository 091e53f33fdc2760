// Reads an export: a CSV file whose first column has times. In a wide one, each other column is a
// series. In a long one, each row is a sample.
import csv
import ./clock
import ./kinds { Kinds }
import ./long
import ./series { BadSeries, Kind, Sample, Series, Value }
import ./times { Stamp }

// The message is for the person who gave the file.
pub data BadExport { message: Text }

// Each series that a file names, even one with no samples, and any reasons to doubt them.
pub data Export { series: List<Series>, warnings: List<Warning> }

pub type Warning = cut_short | clock_change(line: Size)

pub fn Warning.message(self) -> Text {
  match self {
    :cut_short => "the file may be cut short, since its last row has no line end"
    :clock_change(line) =>
      "line {line}: the clock may have gone back. Times with offsets would settle it"
  }
}

const missing_marks = ["", "-", "nan", "null", "na", "n/a"]

const rows_to_guess_from = 1000

// What has been read of a series so far.
data Draft { samples: List<Sample> = [], watch: clock.Watch = clock.Watch.new() }

fn Draft.add(edit self, time: Stamp, line: Size, value: Value) {
  @samples.push(Sample { at: time.at, value })
  @watch.follow(time, line)
}

// Each series by its name, in the order that the names first appear.
type Found = Map<Text, Draft>

pub fn read(text: Str, kinds: Kinds = Kinds {}) -> Export {
  var rows = csv.reader(text, csv.guess_separator(text))
  if not next_row(edit rows) { fail BadExport { message: "the file is empty" } }
  headings = headings_of(rows.row)
  var (found, ends_in_samples) = match long.Layout.of(headings) {
    some(layout) => read_long(edit rows, headings, layout)
    none => read_wide(edit rows, headings)
  }

  var warnings = List<Warning>()
  if ends_in_samples and not text.ends_with("\n") { warnings.push(:cut_short) }
  if found.filter_map((_, draft) => draft.watch.change).min() is some(line) {
    warnings.push(:clock_change(line))
  }

  series = found.keys().map(name => {
    to_series(name, kinds.of(name), replace(edit found[name].samples, []))
  })

  Export { series, warnings }
}

// This and `read_long` also return whether the last row is one of samples.
fn read_wide(edit rows: csv.Reader, headings: [Text]) -> (Found, Bool) {
  check_headings(headings, first: 1)
  names = headings[1..]
  var columns = List.filled(names.size, Draft {})
  ends_in_samples = each_row(edit rows, headings.size, (time, line, row) => {
    for i, name in names {
      if parse_value(name, row[i + 1].trim()) is some(value) { columns[i].add(time, line, value) }
    }
  })

  var found = Map<Text, Draft>()
  for i, draft in take columns { found[names[i]] = draft }
  (found, ends_in_samples)
}

fn read_long(edit rows: csv.Reader, headings: [Text], layout: long.Layout) -> (Found, Bool) {
  // The column of times needs no heading. If it has one, no other column may repeat it.
  check_headings(headings, first: if headings[0].is_empty() { 1 } else { 0 })

  // These two are found in any case, so a second in another case is a repeat and not a label.
  for heading in [headings[layout.name], headings[layout.value]] {
    if headings.count(other => other.equals_no_case_ascii(heading)) > 1 { fail repeated(heading) }
  }

  var found = Map<Text, Draft>()
  ends_in_samples = each_row(edit rows, headings.size, (time, line, row) => {
    name = layout.series_of(row) else fail BadExport { message: "the row has no name" }
    edit draft = found.get_or_insert(name, Draft {})
    if parse_value(name, row[layout.value].trim()) is some(value) { draft.add(time, line, value) }
  })

  (found, ends_in_samples)
}

// Passes on the time, the line and the cells of each row that isn't blank. A failure is given that
// line. Returns false if the last row is blank, or there's none.
fn each_row(
  edit rows: csv.Reader,
  width: Size,
  add: fn(Stamp, Size, [Text]) fails BadExport,
) -> Bool {
  numbers = times.guess_numbers(first_times(copy rows))
  var is_blank = true
  while next_row(edit rows) {
    is_blank = rows.row.all(cell => cell.is_blank())
    if is_blank { continue }
    add(time_of(rows.row, width, numbers), rows.line, rows.row) catch e {
      fail BadExport { message: "line {rows.line}: {e.message}" }
    }
  }

  not is_blank
}

fn next_row(edit rows: csv.Reader) -> Bool {
  rows.next() catch e { fail BadExport { message: "{e}" } }
}

// Returns the first cell of each of the next rows.
fn first_times(take rows: csv.Reader) -> List<Text> {
  var cells = List<Text>()
  while cells.size < rows_to_guess_from and next_row(edit rows) { cells.push(rows.row[0].trim()) }
  cells
}

fn headings_of(header: [Text]) -> List<Text> {
  if header.size < 2 or looks_like_samples(header) {
    fail BadExport { message: "the first line must name the columns, as in time,temperature" }
  }

  header.map(cell => Text(cell.trim()))
}

// Refuses a blank or a repeated heading, from the column `first` on.
fn check_headings(headings: [Text], first: Size) {
  for column in first..headings.size {
    heading = headings[column]
    if heading.is_empty() {
      fail BadExport { message: "column {column + 1} has no name" }
    }

    if headings[first..column].has(heading) { fail repeated(heading) }
  }
}

fn repeated(heading: Str) -> BadExport {
  BadExport { message: "two columns are named \"{heading}\"" }
}

// A row of samples would be lost if it were taken for the header, even one whose time is mistyped.
fn looks_like_samples(row: [Text]) -> Bool {
  require not row.is_empty()

  time = row[0].trim()
  has_value = row[1..].any(cell => cell.trim().to_float() is not none)
  times.parse(time) is not none or (has_value and time.get(0) is some('0'..='9'))
}

fn time_of(row: [Text], width: Size, numbers: times.Numbers) -> Stamp {
  if row.size != width {
    fail BadExport { message: "expected {width} cells, but found {row.size}" }
  }

  times.stamp(row[0].trim(), numbers) else fail BadExport { message: "\"{row[0]}\" isn't a time" }
}

// Returns none for a cell that says that nothing was measured.
fn parse_value(name: Str, cell: Str) -> Value? {
  number = cell.to_float() else {
    if missing_marks.any(mark => cell.equals_no_case_ascii(mark)) { return none }
    fail BadExport { message: "{name}: \"{cell}\" isn't a number" }
  }

  Value.of(number) else fail BadExport { message: "{name}: {cell} is beyond ±1e50" }
}

fn to_series(name: Str, kind: Kind, take samples: List<Sample>) -> Series {
  Series.new(name, kind, samples) catch e {
    message = match e {
      :two_values(at) => "{name} has two different values at {times.in_full(at)}"
      :negative_count(at) => "{name} is negative at {times.in_full(at)}, so it can't be a counter"
    }

    fail BadExport { message }
  }
}
