import random
import ./fixtures { pick, second, series_of }

// The ticket's two rules, for files that are lists of a second and a value, in order.
fn differ_at(a: [(Int, F64)], b: [(Int, F64)], at: Moment) -> Bool {
  a.any(x => b.any(y => second(x.0) == at and x.0 == y.0 and x.1 != y.1))
}

fn take_turns(a: [(Int, F64)], b: [(Int, F64)]) -> Bool {
  not a.any(x => b.any(y => x.0 == y.0)) and has_one_inside(a, b) and has_one_inside(b, a)
}

fn has_one_inside(a: [(Int, F64)], b: [(Int, F64)]) -> Bool {
  a.any(x => b.any(y => y.0 < x.0) and b.any(y => y.0 > x.0))
}

test "files are refused just when two of them clash, and those two are named" (seed: u64) {
  var rng = random.new(seed)
  seconds = List.filled_by(7, at => at)
  for _ in 0..20 {
    files = List.filled_by(rng.between(1, 4), _ => {
      share = pick(edit rng, [0.2, 0.4, 0.8])
      seconds
        .filter(_ => rng.chance(share))
        .map(at => (at, if rng.chance(0.1) { 2.0 } else { 1.0 }))
    })

    parts =
      List.filled_by(files.size, i => Part { file: "{i}", series: series_of(:gauge, files[i]) })
    all = by_name(parts) catch clash {
      (some(a), some(b)) =
        (clash.files.0.to_int(), clash.files.1.to_int()) else panic("a file's name is its position")
      expect match clash.reason {
        :two_values(at) => differ_at(files[a], files[b], at)
        :interleaved => take_turns(files[a], files[b])
      }

      continue
    }

    for a in files {
      expect not files.any(b => take_turns(a, b) or seconds.any(at => differ_at(a, b, second(at))))
    }

    expect all == [series_of(:gauge, files.flat_map(file => file))]
  }
}

test "only parts of one series are compared" {
  parts = [
    Part { file: "1", series: series_of(:gauge, [(0, 1.0), (2, 1.0)], "a") },
    Part { file: "2", series: series_of(:gauge, [(1, 2.0), (each(2, 3), 2.0)], "A") },
  ]

  expect by_name(parts) == parts.map(part => part.series)
}
