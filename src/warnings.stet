// The reasons to doubt a file that opens. README.md gives both rules, under Warnings.
import ./sheet { Sheet }
import ./times { Stamp }

pub type Warning = cut_short | clock_change(line: Size)

pub fn Warning.message(self) -> Text {
  match self {
    :cut_short => "the file may be cut short, since its last row has no line end"
    :clock_change(line) =>
      "line {line}: the clock may have gone back. Times with offsets would settle it"
  }
}

// All of the sheet's rows must have been read, and each series followed by one of the watches.
pub fn about(sheet: Sheet, watches: [ClockWatch]) -> List<Warning> {
  var found = List<Warning>()
  if may_be_cut_short(sheet) { found.push(:cut_short) }
  if watches.filter_map(watch => watch.change).min() is some(line) {
    found.push(:clock_change(line))
  }

  found
}

fn may_be_cut_short(sheet: Sheet) -> Bool { sheet.ends_in_samples and not sheet.ends_in_line_end }

// Follows the times of one series' samples, in their file's order, to notice local times that seem
// to run through the autumn clock change.
pub type ClockWatch {
  previous: Stamp? = none,
  has_gone_back: Bool = false,
  // the line at which they went back, if that was only once, and as a clock does
  change: Size? = none,
}

pub fn ClockWatch.new() -> ClockWatch { ClockWatch {} }

pub fn ClockWatch.follow(edit self, time: Stamp, line: Size) {
  if @previous is some(before) and time.at < before.at {
    @change = if not @has_gone_back and is_clock_change(before, time) { line } else { none }
    @has_gone_back = true
  }

  @previous = time
}

fn is_clock_change(before: Stamp, after: Stamp) -> Bool {
  before.is_local and after.is_local and 30m <= before.at - after.at <= 60m
}
