// Joins the series that several files have under one name, or keeps them apart.
import ./series { Sample, Series }

part join_terms

// What one file has of a series.
pub data Part { file: Text, series: Series }

// Two files whose parts of a series seem to come from two machines.
pub data Clash { series: Text, files: (Text, Text), reason: Reason }

pub type Reason = two_values(at: Moment) | interleaved

// Returns each part as a series of its own, as in "web1.csv: jobs_total".
pub fn apart(take parts: List<Part>) -> List<Series> {
  claim result.size == (old parts).size
  claim every i, part in old parts {
    identical(result[i].samples, part.series.samples) and result[i].kind == part.series.kind
  }

  var all = List<Series>()
  for part in take parts {
    name = "{part.file}: {part.series.name}"
    all.push(part.series.renamed(name))
  }

  all
}

// Returns a series for each name, in the order that the names first appear. Parts with one name
// have to be of one kind.
pub fn by_name(take parts: List<Part>) -> List<Series> {
  claim succeeds == can_join(old parts)

  // Every sample is used, in its own series and no other.
  claim if succeeds {
    every part in old parts {
      any one in result { includes(one, part) }
    }
  }

  claim if succeeds {
    every one in result { comes_from(one, old parts) }
  }

  claim if succeeds {
    every i in 0..result.size {
      every j in 0..i { result[j].name != result[i].name }
    }
  }

  var groups = grouped(parts), all = List<Series>()
  names = groups.keys()
  spec before = groups
  proof groups_decide(old parts, before)
  for i, name in names {
    invariant all.size == i
    invariant every k in 0..i { can_join(before[names[k]]) }
    invariant every k in i..names.size {
      groups.get(names[k]) is some(group) and identical(group, before[names[k]])
    }

    invariant every k in 0..i {
      all[k].name == names[k] and is_join(all[k], before[names[k]])
    }

    // Swapping the group out moves its samples, where reading it would copy them.
    all.push(joined(replace(edit groups[name], [])))
  }

  prove every _, group in before { can_join(group) }
  prove every name, group in before {
    any one in all { one.name == name and is_join(one, group) }
  }

  all
}

// This moves the parts, where `group_by` would copy their samples.
fn grouped(take parts: List<Part>) -> Map<Text, List<Part>> {
  claim are_groups(result, old parts)

  var groups = Map<Text, List<Part>>()
  for part in take parts {
    name = copy part.series.name
    groups.get_or_insert(name, []).push(part)
  }

  groups
}

fn joined(take parts: List<Part>) -> Series {
  require not parts.is_empty()
  proved require every part in parts { part.series.name == parts[0].series.name }

  claim succeeds == can_join(old parts)
  claim if succeeds { result.name == (old parts)[0].series.name }
  claim if succeeds { is_join(result, old parts) }

  // A series that's in one file is neither copied nor sorted again.
  if parts.size == 1 { return parts.remove(0).series }

  if first_interleaved(parts) is some(pair) {
    fail Clash {
      series: parts[pair.later].series.name,
      files: (parts[pair.earlier].file, parts[pair.later].file),
      reason: :interleaved,
    }
  }

  Series.new(parts[0].series.name, parts[0].series.kind, samples_of(parts)) catch e {
    :two_values(at) = e else panic("the parts are of one kind")
    fail disagreement(parts, at)
  }
}

// The times of the first and the last sample of the part at a position.
data Extent { position: Size, first: Moment, last: Moment }

// Returns the extents of the parts that have samples, in the order that they begin.
fn extents_of(parts: [Part]) -> List<Extent> {
  claim every extent in result { is_extent(extent, parts) }
  claim every i, part in parts {
    part.series.samples.is_empty() or any extent in result { extent.position == i }
  }

  claim every i in 0..result.size {
    every j in 0..i { result[j].first <= result[i].first }
  }

  var extents = List<Extent>()
  for position, part in parts {
    if part.series.samples.first() is some(first) and part.series.samples.last() is some(last) {
      extents.push(Extent { position, first: first.at, last: last.at })
    }
  }

  extents.sort_by(extent => extent.first)
  extents
}

// The positions of two parts, in the order of their files.
data Pair { earlier: Size, later: Size }

fn Pair.of(a: Size, b: Size) -> Pair { Pair { earlier: min(a, b), later: max(a, b) } }

// Whether this pair would be met first, if each part in turn were compared with those before it.
fn Pair.precedes(self, other: Pair) -> Bool {
  if @later == other.later { @earlier < other.earlier } else { @later < other.later }
}

// Of the pairs that take turns, returns the one that precedes the rest. There may be thousands of
// parts, so only those that overlap are compared.
fn first_interleaved(parts: [Part]) -> Pair? {
  claim if result is some(pair) { pair_takes_turns(parts, pair.later, pair.earlier) }
  claim if result is none {
    every a in parts {
      every b in parts { not take_turns(a.series, b.series) }
    }
  }

  extents = extents_of(parts)
  var found: Pair? = none
  for i, one in extents {
    invariant if found is none {
      every k in 0..i {
        every j in k + 1..extents.size {
          not pair_takes_turns(parts, extents[k].position, extents[j].position)
        }
      }
    }

    for next in i + 1..extents.size {
      invariant if found is none {
        every j in i + 1..next {
          not pair_takes_turns(parts, one.position, extents[j].position)
        }
      }

      other = extents[next]
      if other.first >= one.last { break }
      pair = Pair.of(one.position, other.position)
      if found is some(sooner) and sooner.precedes(pair) { continue }
      if are_interleaved(parts[pair.later].series, parts[pair.earlier].series) { found = pair }
    }
  }

  found
}

// Two exports of one machine share a time where they overlap, unless one only fills the other's
// gap.
fn are_interleaved(a: Series, b: Series) -> Bool {
  claim result == take_turns(a, b)

  reaches_into(a, b) and reaches_into(b, a) and not share_a_time(a, b)
}

// Whether one series has a sample strictly between the other's first and last.
fn reaches_into(one: Series, other: Series) -> Bool {
  claim result == has_sample_inside(one, other)

  (some(first), some(last)) = (other.samples.first(), other.samples.last()) else return false
  one.count_through(first.at) < one.count_before(last.at)
}

// This starts where they overlap, since that's usually the first time that they share.
fn share_a_time(a: Series, b: Series) -> Bool {
  claim result == have_shared_time(a, b)

  first = b.samples.first() else return false
  a.samples[a.count_before(first.at)..].any(sample => value_at(b, sample.at) is not none)
}

fn samples_of(parts: [Part]) -> List<Sample> {
  claim every part in parts {
    every sample in part.series.samples { result.has(sample) }
  }

  claim every sample in result {
    any part in parts { part.series.samples.has(sample) }
  }

  var samples = List<Sample>()
  for part in parts { samples.extend(part.series.samples) }
  samples
}

fn disagreement(parts: [Part], at: Moment) -> Clash {
  first = parts.first_where(part => value_at(part.series, at) is not none)
    else panic("a part has that time")
  second = parts.first_where(part => {
    value_at(part.series, at) is some(value) and value != value_at(first.series, at)
  }) else panic("another part has another value")

  Clash { series: first.series.name, files: (first.file, second.file), reason: :two_values(at) }
}

// Returns none unless there's a sample at just that time.
fn value_at(one: Series, at: Moment) -> F64? {
  claim (result is not none) == any own in one.samples { own.at == at }

  sample = try one.samples.get(one.count_before(at))
  if sample.at == at { sample.value } else { none }
}
