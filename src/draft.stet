// What has been read of a series so far, in its file's order.
import ./bad_export { BadExport }
import ./series { Kind, Sample, Series, Value }
import ./times { Stamp }
import ./warnings { ClockWatch }

pub type Draft { samples: List<Sample> = [], pub readonly watch: ClockWatch = ClockWatch.new() }

// Each series by its name, in the order that the names first appear.
pub type Drafts = Map<Text, Draft>

pub fn Draft.new() -> Draft { Draft {} }

pub fn Draft.add(edit self, time: Stamp, line: Size, value: Value) {
  @samples.push(Sample { at: time.at, value })
  @watch.follow(time, line)
}

// This takes the draft, so that its samples are moved and not copied. They may fill most of memory.
pub fn Draft.into_series(take self, name: Str, kind: Kind) -> Series {
  Series.new(name, kind, take @samples) catch e {
    message = match e {
      :two_values(at) => "{name} has two different values at {times.in_full(at)}"
      :negative_count(at) => "{name} is negative at {times.in_full(at)}, so it can't be a counter"
    }

    fail BadExport { message }
  }
}
