// Series for the tests of several modules.
import random { Rng }
import ./series { Kind, Sample, Series }

pub const march_1 = 1_772_323_200  // of 2026, in Unix seconds
pub const day = 86_400

pub fn second(n: Int) -> Moment { Moment.from_seconds(n) }

// Makes a series from pairs of a second and a value.
pub fn series_of(kind: Kind, pairs: [(Int, F64)], name: Str = "series") -> Series {
  samples = pairs.map(((at, value)) => Sample { at: second(at), value })
  Series.new(name, kind, samples) catch _ { panic("the test's samples aren't valid") }
}

// A gauge with a gap from 20 to 100, and from 110 to the lone sample at 200.
pub fn heat() -> Series {
  series_of(:gauge, [(0, 10.0), (10, 30.0), (20, 20.0), (100, 4.0), (110, 6.0), (200, 50.0)])
}

// A step of a generated series. Its waits are uneven enough to make gaps, and since its values go
// up and down, a counter has resets.
pub data Step { wait: Wait, value: u8 }

pub table Wait | seconds: Int {
  short        | 1
  usual        | 2
  late         | 3
  long         | 10
  longer       | 11
  outage       | 70
}

pub fn generated(kind: Kind, steps: [Step]) -> Series {
  var pairs = List<(Int, F64)>(), at = 0
  for step in steps {
    at += step.wait.seconds
    pairs.push((at, F64(step.value) - if kind is :gauge { 100.0 } else { 0.0 }))
  }

  series_of(kind, pairs)
}

pub type SampleCount = Int where 0 <= it <= 150

// When a made-up export starts, and the unit of its waits, in microseconds.
pub data Timing { start: Int, unit: Int }

// It may start in the year 5, just before 1970, in 2026 or in 5100.
pub fn any_timing(edit rng: Rng) -> Timing {
  start = pick(edit rng, [-62_000_000_000, -3, march_1, 98_800_000_000])
  unit = pick(edit rng, [1, 7, 1000, 1_000_000, 60_000_000])
  Timing { start: start * 1_000_000 + rng.below(unit), unit }
}

pub fn pick<T: Copy>(edit rng: Rng, choices: [T]) -> T {
  rng.choice(choices) else panic("there's a choice")
}

// Makes up valid samples, in order. They have gaps, waits that are nearly gaps, spikes and resets.
// In some series the waits or the values are few and exact, so that there are ties. Some change
// pace, for stretches that are longer or shorter than a usual spacing takes to follow.
pub fn any_samples(edit rng: Rng, kind: Kind, timing: Timing, count: Size) -> List<Sample> {
  jitter = pick(edit rng, [1, 2, timing.unit])
  noise = pick(edit rng, [0.0, 1.0])
  size = pick(edit rng, [1.0, 1.0, 0.1, 1e-9, 1e12, 1e40])
  base = pick(edit rng, [0.0, 1e6, if kind is :gauge { -4.0 } else { 0.0 }])
  pace_changes = pick(edit rng, [0.0, 0.03, 0.1])
  var samples = List<Sample>(), at = timing.start, level = base, slowness = 1
  for _ in 0..count {
    if rng.chance(pace_changes) { slowness = pick(edit rng, [1, 5, 6, 30]) }
    wait = if rng.chance(0.7) { 2 } else { pick(edit rng, [1, 3, 10, 11, 11, 70, 1000]) }
    at += wait * slowness * timing.unit + rng.below(jitter)
    amount = F64(if rng.chance(0.03) { 500 } else { rng.below(8) }) + noise * rng.float()
    level = match kind {
      :gauge => base + if rng.chance(0.1) { -amount } else { amount }
      :counter => if rng.chance(0.1) { amount } else { level + amount }
    }

    samples.push(Sample { at: Moment.epoch() + 1us * at, value: level * size })
  }

  samples
}

// Chooses a moment at a sample, right beside one, or some way from one.
pub fn any_moment(edit rng: Rng, samples: [Sample], timing: Timing) -> Moment {
  near = rng.choice(samples)?.at else Moment.epoch()
  reach = pick(edit rng, [0, 1, timing.unit, 20 * timing.unit])
  near + 1us * rng.between(-reach, reach)
}

// Returns the seconds from `start` on, for stretches that each have so many waits of one length.
pub fn paced(start: Int, stretches: [(Int, Int)]) -> List<Int> {
  var seconds: List<Int> = [start], at = start
  for (count, wait) in stretches {
    for _ in 0..count {
      at += wait
      seconds.push(at)
    }
  }

  seconds
}
