// Joins the series that several files have under one name, or keeps them apart.
import ./series { Sample, Series }

// What one file has of a series.
pub data Part { file: Text, series: Series }

// Two files whose parts of a series seem to come from two machines.
pub data Clash { series: Text, files: (Text, Text), reason: Reason }

pub type Reason = two_values(at: Moment) | interleaved

// Returns each part as a series of its own, as in "web1.csv: jobs_total".
pub fn apart(take parts: List<Part>) -> List<Series> {
  var all = List<Series>()
  for part in take parts {
    name = "{part.file}: {part.series.name}"
    all.push(part.series.renamed(name))
  }

  all
}

// Returns a series for each name, in the order that the names first appear. Parts with one name
// have to be of one kind.
pub fn by_name(take parts: List<Part>) -> List<Series> {
  var groups = Map<Text, List<Part>>()
  for part in take parts {
    name = copy part.series.name
    groups.get_or_insert(name, []).push(part)
  }

  groups.keys().map(name => joined(replace(edit groups[name], [])))
}

fn joined(take parts: List<Part>) -> Series {
  require not parts.is_empty()

  // A series that's in one file is neither copied nor sorted again.
  if parts.size == 1 { return parts.remove(0).series }

  for i, later in parts {
    if parts[..i].first_where(part => are_interleaved(part.series, later.series)) is some(earlier) {
      fail Clash {
        series: later.series.name,
        files: (earlier.file, later.file),
        reason: :interleaved,
      }
    }
  }

  var samples = List<Sample>()
  for part in parts { samples.extend(part.series.samples) }
  Series.new(parts[0].series.name, parts[0].series.kind, samples) catch e {
    :two_values(at) = e else panic("the parts are of one kind")
    fail disagreement(parts, at)
  }
}

// Two exports of one machine share a time where they overlap, unless one only fills the other's
// gap.
fn are_interleaved(a: Series, b: Series) -> Bool {
  reaches_into(a, b) and reaches_into(b, a) and not share_a_time(a, b)
}

// Whether one series has a sample strictly between the other's first and last.
fn reaches_into(one: Series, other: Series) -> Bool {
  (some(first), some(last)) = (other.samples.first(), other.samples.last()) else return false
  one.count_through(first.at) < one.count_before(last.at)
}

// This starts where they overlap, since that's usually the first time that they share.
fn share_a_time(a: Series, b: Series) -> Bool {
  first = b.samples.first() else return false
  a.samples[a.count_before(first.at)..].any(sample => value_at(b, sample.at) is not none)
}

fn disagreement(parts: [Part], at: Moment) -> Clash {
  first = parts.first_where(part => value_at(part.series, at) is not none)
    else panic("a part has that time")
  second = parts.first_where(part => {
    value_at(part.series, at) is some(value) and value != value_at(first.series, at)
  }) else panic("another part has another value")

  Clash { series: first.series.name, files: (first.file, second.file), reason: :two_values(at) }
}

// Returns none unless there's a sample at just that time.
fn value_at(one: Series, at: Moment) -> F64? {
  sample = try one.samples.get(one.count_before(at))
  if sample.at == at { sample.value } else { none }
}
