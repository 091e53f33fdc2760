// A series: the original samples of one measurement, in order of time.

// The range leaves room for sums, differences and rates, so none of them overflows.
pub type Value = F64 where -1e50 <= it <= 1e50

pub data Sample { at: Moment, value: Value }

pub type Kind = gauge | counter

pub type Series {
  pub readonly name: Text,
  pub readonly kind: Kind,
  pub readonly samples: List<Sample>,
}
  claim is_in_order(@samples)
  claim if @kind is :counter {
    every sample in @samples { sample.value >= 0.0 }
  }

pub spec fn is_in_order(samples: [Sample]) -> Bool {
  every i in 0..samples.size {
    every j in 0..i { samples[j].at < samples[i].at }
  }
}

pub type BadSeries = two_values(at: Moment) | negative_count(at: Moment)

// The samples may come in any order, and one that's repeated exactly is kept once.
pub fn Series.new(name: Str, kind: Kind, take samples: List<Sample>) -> Series {
  if kind is :counter and samples.first_where(sample => sample.value < 0.0) is some(negative) {
    fail BadSeries.negative_count(negative.at)
  }

  samples.sort_by(sample => sample.at)
  Series { name, kind, samples: without_repeats(samples) }
}

fn without_repeats(sorted: [Sample]) -> List<Sample> {
  var kept = List<Sample>()
  kept.reserve(sorted.size)
  for sample in sorted {
    if kept.last() is some(previous) and previous.at == sample.at {
      if previous.value != sample.value { fail BadSeries.two_values(sample.at) }
    } else {
      kept.push(sample)
    }
  }

  kept
}
