// The headings and the rows of a CSV file whose first column has times. This is what the wide and
// the long layout have in common.
import csv
import ./bad_export { BadExport }
import ./series { Value }
import ./times { Stamp }

const missing_marks = ["", "-", "nan", "null", "na", "n/a"]

const rows_to_guess_from = 1000

pub type Sheet {
  rows: csv.Reader,
  pub readonly headings: List<Text>,
  pub readonly ends_in_line_end: Bool,
  // whether the last row is one of samples, which is only known after `each_row`
  pub readonly ends_in_samples: Bool = false,
}

// Reads as far as the header.
pub fn Sheet.new(text: Str) -> Sheet {
  var rows = csv.reader(text, csv.guess_separator(text))
  if not next_row(edit rows) { fail BadExport { message: "the file is empty" } }
  headings = headings_of(rows.row)
  Sheet { rows, headings, ends_in_line_end: text.ends_with("\n") }
}

fn headings_of(header: [Text]) -> List<Text> {
  if header.size < 2 or looks_like_samples(header) {
    fail BadExport { message: "the first line must name the columns, as in time,temperature" }
  }

  header.map(cell => Text(cell.trim()))
}

// A row of samples would be lost if it were taken for the header, even one whose time is mistyped.
fn looks_like_samples(row: [Text]) -> Bool {
  require not row.is_empty()

  time = row[0].trim()
  has_value = row[1..].any(cell => cell.trim().to_float() is not none)
  times.parse(time) is not none or (has_value and time.get(0) is some('0'..='9'))
}

// Refuses a blank or a repeated heading, from the column `first` on.
pub fn Sheet.check_headings(self, first: Size) {
  for column in first..@headings.size {
    heading = @headings[column]
    if heading.is_empty() {
      fail BadExport { message: "column {column + 1} has no name" }
    }

    if @headings[first..column].has(heading) { fail repeated_heading(heading) }
  }
}

pub fn repeated_heading(heading: Str) -> BadExport {
  BadExport { message: "two columns are named \"{heading}\"" }
}

// Passes on the time, the line and the cells of each row that isn't blank. A failure is given that
// line.
pub fn Sheet.each_row(edit self, add: fn(Stamp, Size, [Text]) fails BadExport) {
  numbers = times.guess_numbers(first_times(copy @rows))
  while next_row(edit @rows) {
    @ends_in_samples = not @rows.row.all(cell => cell.is_blank())
    if not @ends_in_samples { continue }
    add(time_of(@rows.row, @headings.size, numbers), @rows.line, @rows.row) catch e {
      fail BadExport { message: "line {@rows.line}: {e.message}" }
    }
  }
}

fn next_row(edit rows: csv.Reader) -> Bool {
  rows.next() catch e { fail BadExport { message: "{e}" } }
}

// Returns the first cell of each of the next rows.
fn first_times(take rows: csv.Reader) -> List<Text> {
  var cells = List<Text>()
  while cells.size < rows_to_guess_from and next_row(edit rows) { cells.push(rows.row[0].trim()) }
  cells
}

fn time_of(row: [Text], width: Size, numbers: times.Numbers) -> Stamp {
  if row.size != width {
    fail BadExport { message: "expected {width} cells, but found {row.size}" }
  }

  times.stamp(row[0].trim(), numbers) else fail BadExport { message: "\"{row[0]}\" isn't a time" }
}

// Returns none for a cell that says that nothing was measured.
pub fn parse_value(name: Str, cell: Str) -> Value? {
  number = cell.to_float() else {
    if missing_marks.any(mark => cell.equals_no_case_ascii(mark)) { return none }
    fail BadExport { message: "{name}: \"{cell}\" isn't a number" }
  }

  Value.of(number) else fail BadExport { message: "{name}: {cell} is beyond ±1e50" }
}
