// The usual spacing of a series' samples, and the gaps that follow from it. A series may change
// pace, so each interval has a usual spacing of its own: the median of the intervals around it.
import ./series { Sample }

// An interval is a gap if it's longer than this many times its usual spacing.
const gap_factor = 5

const neighbors_each_side = 10

// The rule about gaps: an interval is over five times as long as at least half of those around it.
// `usual_spacing` claims that this is the same as being over five times their median.
pub spec fn is_too_long(samples: [Sample], interval: Int) -> Bool {
  opaque

  around = lengths_around(samples, interval)
  2 * around.count(other => length_of(samples, interval) > 5 * other) >= around.size
}

// In microseconds.
spec fn length_of(samples: [Sample], interval: Int) -> Int {
  if not (0 <= interval < samples.size - 1) { return 0 }
  samples[interval + 1].at.micros() - samples[interval].at.micros()
}

// An interval, the ten before it and the ten after it. Near an end, it's the 21 at that end.
spec fn lengths_around(samples: [Sample], interval: Int) -> [Int] {
  count = samples.size - 1
  (first, stop) = if count < 21 {
    (0, count)
  } else if interval < 10 {
    (0, 21)
  } else if interval + 10 >= count {
    (count - 21, count)
  } else {
    (interval - 10, interval + 11)
  }

  range_list(first, stop).map(i => length_of(samples, i))
}

// Fewer than half of the lengths are shorter than the median, and at least half are no longer.
spec fn is_median(usual: Int, lengths: [Int]) -> Bool {
  2 * lengths.count(length => length < usual) < lengths.size
    and 2 * lengths.count(length => length <= usual) >= lengths.size
}

pub spec fn are_gaps(gaps: [Bool], samples: [Sample]) -> Bool {
  gaps.size == max(samples.size - 1, 0)
    and every i in 0..gaps.size { gaps[i] == is_too_long(samples, i) }
}

// Returns the range of the intervals that give one its usual spacing, out of `count` in all.
fn neighborhood(interval: Size, count: Size) -> (Size, Size) {
  size = min(2 * neighbors_each_side + 1, count)
  first = (interval - neighbors_each_side).clamp(0, count - size)
  (first, first + size)
}

fn lengths_of(samples: [Sample], first: Size, stop: Size) -> List<Int> {
  require first <= stop < samples.size

  List.filled_by(stop - first, i => (samples[first + i + 1].at - samples[first + i].at).micros())
}

// Of two middle intervals this takes the shorter, so that one gap can't become the usual spacing.
pub fn usual_spacing(samples: [Sample], interval: Size) -> Duration {
  require interval + 1 < samples.size

  claim is_median(result.micros(), lengths_around(samples, interval))
  claim is_too_long(samples, interval) == (length_of(samples, interval) > 5 * result.micros())

  (first, stop) = neighborhood(interval, samples.size - 1)
  var lengths = lengths_of(samples, first, stop)
  prove lengths == lengths_around(samples, interval)
  lengths.sort()
  middle = (lengths.size - 1) / 2
  proof rank_in_sorted(lengths_around(samples, interval), lengths, middle)
  proof median_decides(
    lengths_around(samples, interval),
    lengths[middle],
    length_of(samples, interval),
  )
  1us * lengths[middle]
}

proof fn rank_in_sorted(all: [Int], sorted: [Int], at: Int) {
  require is_permutation(sorted, all), 0 <= at < sorted.size
  require every i in 0..sorted.size {
    every j in 0..i { sorted[j] <= sorted[i] }
  }

  claim all.count(length => length < sorted[at]) <= at
  claim all.count(length => length <= sorted[at]) > at
}

proof fn median_decides(around: [Int], usual: Int, length: Int) {
  require is_median(usual, around)

  claim (length > 5 * usual) == (2 * around.count(other => length > 5 * other) >= around.size)
}

// Returns whether each interval is a gap. This counts, since a sort for each would be too slow.
pub fn find_gaps(samples: [Sample]) -> List<Bool> {
  claim are_gaps(result, samples)

  if samples.size < 2 { return [] }
  lengths = lengths_of(samples, 0, samples.size - 1)
  List.filled_by(lengths.size, interval => {
    (first, stop) = neighborhood(interval, lengths.size)
    around = lengths[first..stop]
    prove around == lengths_around(samples, interval)
    2 * around.count(other => lengths[interval] > gap_factor * other) >= around.size
  })
}
