// Notices local times that seem to run through the autumn clock change.
import ./times { Stamp }

// Follows the times of one series' samples, in their file's order.
pub type Watch {
  previous: Stamp? = none,
  has_gone_back: Bool = false,
  // the line at which they went back, if that was only once, and as a clock does
  pub readonly change: Size? = none,
}

pub fn Watch.new() -> Watch { Watch {} }

pub fn Watch.follow(edit self, time: Stamp, line: Size) {
  if @previous is some(before) and time.at < before.at {
    @change = if not @has_gone_back and is_clock_change(before, time) { line } else { none }
    @has_gone_back = true
  }

  @previous = time
}

fn is_clock_change(before: Stamp, after: Stamp) -> Bool {
  before.is_local and after.is_local and 30m <= before.at - after.at <= 60m
}
