// Series for the tests of several modules.
import ./series { Kind, Sample, Series }

pub fn second(n: Int) -> Moment { Moment.from_seconds(n) }

// Makes a series from pairs of a second and a value.
pub fn series_of(kind: Kind, pairs: [(Int, F64)], name: Str = "series") -> Series {
  samples = pairs.map(((at, value)) => Sample { at: second(at), value })
  Series.new(name, kind, samples) catch _ { panic("the test's samples aren't valid") }
}

// A step of a generated series. Its waits are uneven enough to make gaps, and since its values go
// up and down, a counter has resets.
pub data Step { wait: Wait, value: u8 }

pub table Wait | seconds: Int {
  short        | 1
  usual        | 2
  late         | 3
  long         | 10
  longer       | 11
  outage       | 70
}

pub fn generated(kind: Kind, steps: [Step]) -> Series {
  var pairs = List<(Int, F64)>(), at = 0
  for step in steps {
    at += step.wait.seconds
    pairs.push((at, F64(step.value) - if kind is :gauge { 100.0 } else { 0.0 }))
  }

  series_of(kind, pairs)
}
