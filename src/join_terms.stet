// The terms that the claims about joining use. None of this is in the built program.
part of join

// The two rules about when the parts of a series are refused.
spec fn can_join(parts: [Part]) -> Bool {
  every a in parts {
    every b in parts {
      if a.series.name == b.series.name {
        agree(a.series, b.series) and not take_turns(a.series, b.series)
      }
    }
  }
}

spec fn agree(a: Series, b: Series) -> Bool {
  every x in a.samples {
    every y in b.samples {
      if x.at == y.at { x.value == y.value }
    }
  }
}

spec fn take_turns(a: Series, b: Series) -> Bool {
  not have_shared_time(a, b) and has_sample_inside(a, b) and has_sample_inside(b, a)
}

spec fn pair_takes_turns(parts: [Part], i: Size, j: Size) -> Bool {
  i < parts.size and j < parts.size and take_turns(parts[i].series, parts[j].series)
}

spec fn have_shared_time(a: Series, b: Series) -> Bool {
  any x in a.samples {
    any y in b.samples { x.at == y.at }
  }
}

spec fn has_sample_inside(one: Series, other: Series) -> Bool {
  other.samples.size > 0 and any x in one.samples {
    other.samples[0].at < x.at < other.samples[other.samples.size - 1].at
  }
}

spec fn is_extent(extent: Extent, parts: [Part]) -> Bool {
  samples = parts.get(extent.position)?.series.samples else return false
  samples.size > 0 and extent.first == samples[0].at and extent.last == samples[samples.size - 1].at
}

spec fn includes(one: Series, part: Part) -> Bool {
  one.name == part.series.name and every sample in part.series.samples { one.samples.has(sample) }
}

spec fn comes_from(one: Series, parts: [Part]) -> Bool {
  every sample in one.samples {
    any part in parts {
      part.series.name == one.name and part.series.samples.has(sample)
    }
  }
}

// A series has all of the parts' samples, and no others.
spec fn is_join(one: Series, parts: [Part]) -> Bool {
  (every part in parts {
    every sample in part.series.samples { one.samples.has(sample) }
  })
    and every sample in one.samples {
      any part in parts { part.series.samples.has(sample) }
    }
}

// Each part is in the group for its name, and the groups have nothing else.
spec fn are_groups(groups: Map<Text, List<Part>>, parts: [Part]) -> Bool {
  (every name, group in groups {
    group.size > 0 and every part in group { part.series.name == name and parts.has(part) }
  })
    and every part in parts {
      groups.get(part.series.name) is some(group) and group.has(part)
    }
}

proof fn groups_decide(parts: [Part], groups: Map<Text, List<Part>>) {
  require are_groups(groups, parts)

  claim if every _, group in groups { can_join(group) } { can_join(parts) }
  claim if can_join(parts) {
    every _, group in groups { can_join(group) }
  }
}
