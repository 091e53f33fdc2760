import random
import ./fixtures { pick, second, series_of }

// The two reasons to refuse a pair of files, as README.md gives them under Several files. Here a
// file is a list of a second and a value, in order.
fn differ_at(a: [(Int, F64)], b: [(Int, F64)], at: Moment) -> Bool {
  a.any(x => b.any(y => second(x.0) == at and x.0 == y.0 and x.1 != y.1))
}

fn take_turns(a: [(Int, F64)], b: [(Int, F64)]) -> Bool {
  not a.any(x => b.any(y => x.0 == y.0)) and has_one_inside(a, b) and has_one_inside(b, a)
}

fn has_one_inside(a: [(Int, F64)], b: [(Int, F64)]) -> Bool {
  a.any(x => b.any(y => y.0 < x.0) and b.any(y => y.0 > x.0))
}

test "files are refused just when two of them clash, and those two are named" (seed: u64) {
  var rng = random.new(seed)
  seconds = List.filled_by(7, at => at)
  for _ in 0..20 {
    files = List.filled_by(rng.between(1, 4), _ => {
      share = pick(edit rng, [0.2, 0.4, 0.8])
      seconds
        .filter(_ => rng.chance(share))
        .map(at => (at, if rng.chance(0.1) { 2.0 } else { 1.0 }))
    })

    parts =
      List.filled_by(files.size, i => Part { file: "{i}", series: series_of(:gauge, files[i]) })
    all = by_name(parts) catch clash {
      (some(a), some(b)) =
        (clash.files.0.to_int(), clash.files.1.to_int()) else panic("a file's name is its position")
      expect match clash.reason {
        :two_values(at) => differ_at(files[a], files[b], at)
        :interleaved => take_turns(files[a], files[b])
      }

      continue
    }

    for a in files {
      expect not files.any(b => take_turns(a, b) or seconds.any(at => differ_at(a, b, second(at))))
    }

    expect all == [series_of(:gauge, files.flat_map(file => file))]
  }
}

test "only parts of one series are compared" {
  parts = [
    Part { file: "1", series: series_of(:gauge, [(0, 1.0), (2, 1.0)], "a") },
    Part { file: "2", series: series_of(:gauge, [(1, 2.0), (each(2, 3), 2.0)], "A") },
  ]

  expect by_name(parts) == parts.map(part => part.series)
}

type Order = oldest_first | newest_first | shuffled

// Each file has five seconds, and the last `repeated` of the one before. The gauge is always 1.
fn small_parts(count: Int, repeated: Int, order: Order) -> List<Part> {
  var parts = List.filled_by(count, i => {
    part_at("{i}", List.filled_by(5 + repeated, row => 5 * i - repeated + row))
  })

  var rng = random.new(1)
  match order {
    :oldest_first => {}
    :newest_first => parts.reverse()
    :shuffled => rng.shuffle(edit parts)
  }

  parts
}

fn part_at(file: Str, seconds: [Int], value: F64 = 1.0) -> Part {
  Part { file, series: series_of(:gauge, seconds.map(at => (at, value))) }
}

// A test may only take so many steps. That's plenty for these, but not for comparing every pair.
const many = 30_000

test "many files are joined in little time, in any order and however they meet" {
  repeated = each(0, 1, 7)
  seconds = List.filled_by(5 * many + repeated, i => i - repeated)
  parts = [part_at("all", seconds)]
    + small_parts(many, repeated, each(Order.all))
    + List.filled(many, part_at("empty", []))
  expect by_name(parts) == [parts[0].series]
}

test "they're refused in little time too" {
  parts = small_parts(many, 0, each(Order.all))
  around_last = [part_at("a", [5 * many, 5 * many + 2]), part_at("b", [5 * many + 1, 5 * many + 3])]
  expect by_name(parts + around_last) fails Clash { files: ("a", "b"), reason: :interleaved, .. }
  expect by_name(parts + [part_at("odd", [12], 2.0)]) fails Clash { files: ("2", "odd"), .. }
}

test "of several pairs that take turns, the first to be completed is named" (seed: u64) {
  var rng = random.new(seed)
  files = List.filled_by(rng.between(2, 12), _ => {
    start = rng.below(60)
    List.filled_by(rng.below(4), _ => start + rng.below(20)).sorted().map(at => (at, 1.0))
  })

  parts = List.filled_by(files.size, i => Part { file: "{i}", series: series_of(:gauge, files[i]) })
  for i, later in files {
    earlier = files[..i].find_where(file => take_turns(file, later)) else continue
    _ = by_name(parts) catch clash {
      expect clash.files == ("{earlier}", "{i}")
      return
    }

    panic("they were joined")
  }

  expect by_name(parts).size == 1
}
