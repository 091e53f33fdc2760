// Reads an export: a CSV file whose first column has times, and whose other columns are series.
import csv
import ./kinds { Kinds }
import ./series { BadSeries, Kind, Sample, Series, Value }
import ./times

// The message is for the person who gave the file.
pub data BadExport { message: Text }

const missing_marks = ["", "-", "nan", "null", "na", "n/a"]

const rows_to_guess_from = 1000

// Returns a series for each column, at least one of which has a sample.
pub fn read(text: Str, kinds: Kinds = Kinds {}) -> List<Series> {
  var rows = csv.reader(text, csv.guess_separator(text))
  if not next_row(edit rows) { fail BadExport { message: "the file is empty" } }
  names = series_names(rows.row)
  if kinds.unused(names) is some(name) {
    fail BadExport { message: "no series is named \"{name}\"" }
  }

  numbers = times.guess_numbers(first_times(copy rows))
  var columns = List.filled(names.size, List<Sample>())
  while next_row(edit rows) {
    add_row(edit columns, names, numbers, rows.row) catch e {
      fail BadExport { message: "line {rows.line}: {e.message}" }
    }
  }

  if columns.all(samples => samples.is_empty()) {
    fail BadExport { message: "the file has no measurements" }
  }

  var all = List<Series>()
  for i, name in names {
    all.push(to_series(name, kinds.of(name), replace(edit columns[i], [])))
  }

  all
}

fn next_row(edit rows: csv.Reader) -> Bool {
  rows.next() catch e { fail BadExport { message: "{e}" } }
}

// Returns the first cell of each of the next rows.
fn first_times(take rows: csv.Reader) -> List<Text> {
  var cells = List<Text>()
  while cells.size < rows_to_guess_from and next_row(edit rows) { cells.push(rows.row[0].trim()) }
  cells
}

fn series_names(header: [Text]) -> List<Text> {
  if header.size < 2 or looks_like_samples(header) {
    fail BadExport { message: "the first line must name the columns, as in time,temperature" }
  }

  var names = List<Text>()
  for cell in header[1..] {
    name = cell.trim()
    if name.is_empty() {
      fail BadExport { message: "column {names.size + 2} has no name" }
    }

    if names.has(name) {
      fail BadExport { message: "two columns are named \"{name}\"" }
    }

    names.push(name)
  }

  names
}

// A row of samples would be lost if it were taken for the header, even one whose time is mistyped.
fn looks_like_samples(row: [Text]) -> Bool {
  require not row.is_empty()

  time = row[0].trim()
  has_value = row[1..].any(cell => cell.trim().to_float() is not none)
  times.parse(time) is not none or (has_value and time.get(0) is some('0'..='9'))
}

fn add_row(edit columns: List<List<Sample>>, names: [Text], numbers: times.Numbers, row: [Text]) {
  require columns.size == names.size

  if row.all(cell => cell.is_blank()) { return }
  if row.size != names.size + 1 {
    fail BadExport { message: "expected {names.size + 1} cells, but found {row.size}" }
  }

  at = times.parse(row[0].trim(), numbers)
    else fail BadExport { message: "\"{row[0]}\" isn't a time" }
  for i, name in names {
    if parse_value(name, row[i + 1].trim()) is some(value) { columns[i].push(Sample { at, value }) }
  }
}

// Returns none for a cell that says that nothing was measured.
fn parse_value(name: Str, cell: Str) -> Value? {
  number = cell.to_float() else {
    if missing_marks.any(mark => cell.equals_no_case_ascii(mark)) { return none }
    fail BadExport { message: "{name}: \"{cell}\" isn't a number" }
  }

  Value.of(number) else fail BadExport { message: "{name}: {cell} is beyond ±1e50" }
}

fn to_series(name: Str, kind: Kind, take samples: List<Sample>) -> Series {
  Series.new(name, kind, samples) catch e {
    message = match e {
      :two_values(at) => "{name} has two different values at {times.in_full(at)}"
      :negative_count(at) => "{name} is negative at {times.in_full(at)}, so it can't be a counter"
    }

    fail BadExport { message }
  }
}
