// Reads an export: a CSV file whose first column has times. In a wide one, each other column is a
// series. In a long one, each row is a sample.
import ./bad_export { BadExport }
import ./kinds { Kinds }
import ./long
import ./series { BadSeries, Kind, Sample, Series, Value }
import ./sheet { Sheet, parse_value, repeated_heading }
import ./times { Stamp }
import ./warnings { ClockWatch, Warning }

// Each series that a file names, even one with no samples, and any reasons to doubt them.
pub data Export { series: List<Series>, warnings: List<Warning> }

// What has been read of a series so far.
data Draft { samples: List<Sample> = [], watch: ClockWatch = ClockWatch.new() }

fn Draft.add(edit self, time: Stamp, line: Size, value: Value) {
  @samples.push(Sample { at: time.at, value })
  @watch.follow(time, line)
}

// Each series by its name, in the order that the names first appear.
type Found = Map<Text, Draft>

pub fn read(text: Str, kinds: Kinds = Kinds {}) -> Export {
  var sheet = Sheet.new(text)
  var found = match long.Layout.of(sheet.headings) {
    some(layout) => read_long(edit sheet, layout)
    none => read_wide(edit sheet)
  }

  doubts = warnings.about(sheet, found.map((_, draft) => draft.watch))
  series = found.keys().map(name => {
    to_series(name, kinds.of(name), replace(edit found[name].samples, []))
  })

  Export { series, warnings: doubts }
}

fn read_wide(edit sheet: Sheet) -> Found {
  sheet.check_headings(first: 1)
  names = copy sheet.headings[1..]
  var columns = List.filled(names.size, Draft {})
  sheet.each_row((time, line, row) => {
    for i, name in names {
      if parse_value(name, row[i + 1].trim()) is some(value) { columns[i].add(time, line, value) }
    }
  })

  var found = Map<Text, Draft>()
  for i, draft in take columns { found[names[i]] = draft }
  found
}

fn read_long(edit sheet: Sheet, layout: long.Layout) -> Found {
  headings = sheet.headings

  // The column of times needs no heading. If it has one, no other column may repeat it.
  sheet.check_headings(first: if headings[0].is_empty() { 1 } else { 0 })

  // These two are found in any case, so a second in another case is a repeat and not a label.
  for heading in [headings[layout.name], headings[layout.value]] {
    if headings.count(other => other.equals_no_case_ascii(heading)) > 1 {
      fail repeated_heading(heading)
    }
  }

  var found = Map<Text, Draft>()
  sheet.each_row((time, line, row) => {
    name = layout.series_of(row) else fail BadExport { message: "the row has no name" }
    edit draft = found.get_or_insert(name, Draft {})
    if parse_value(name, row[layout.value].trim()) is some(value) { draft.add(time, line, value) }
  })

  found
}

fn to_series(name: Str, kind: Kind, take samples: List<Sample>) -> Series {
  Series.new(name, kind, samples) catch e {
    message = match e {
      :two_values(at) => "{name} has two different values at {times.in_full(at)}"
      :negative_count(at) => "{name} is negative at {times.in_full(at)}, so it can't be a counter"
    }

    fail BadExport { message }
  }
}
