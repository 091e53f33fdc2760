import random { Rng }
import ./fixtures { SampleCount, pick }
import ./measure
import ./readout
import ./series { Kind, Sample }
import ./writing { any_csv, any_missing_mark, any_spelling }

// Each file is its name and its text.
fn opened(given: [(Text, Text)], choices: Choices = Choices {}) -> List<Series> {
  open(given.map(file => file.0), choices, i => given[i].1).series
}

fn refusal(given: [(Text, Text)], choices: Choices = Choices {}) -> Text {
  _ = opened(given, choices) catch e { return e.message }
  "accepted"
}

// Returns each series' name and its readings, from the first sample of all to the last.
fn readings(given: [(Text, Text)], choices: Choices = Choices {}) -> List<Text> {
  all = opened(given, choices)
  moments = all.flat_map(one => one.samples.map(sample => sample.at))
  (some(first), some(last)) = (moments.min(), moments.max()) else panic("there's a sample")
  all.map(one => {
    found = measure.between(one, first, last)
    more = readout.details(one, found, first, last, first)
      .filter(item => item.ends_with("covered") or item.contains("reset"))
    ([one.name] + readout.summary(one, found) + more).join("  ")
  })
}

test "a long file's series take turns" {
  text = """
    time,name,value
    2026-03-01T00:00:00Z,temp,20
    2026-03-01T00:00:00Z,requests_total,100
    2026-03-01T00:01:00Z,temp,22
    2026-03-01T00:01:00Z,requests_total,160
    2026-03-01T00:02:00Z,temp,21
    2026-03-01T00:02:00Z,requests_total,30
    """
  expect readings([("long.csv", text)]) == [
    "temp  change +1  peak 22  avg 21.25",
    "requests_total  change +90  peak 1/s  avg 0.75/s  1 reset",
  ]
}

test "the options decide the kinds of labelled series" {
  text = """
    time,Metric,zone,host,Value
    2026-03-01T00:00:00Z,bytes,eu,web1,0
    2026-03-01T00:00:00Z,bytes,,web2,0
    2026-03-01T00:01:00Z,bytes,eu,web1,600
    2026-03-01T00:01:00Z,bytes,,web2,1200
    """
  web1 = `bytes{host="web1",zone="eu"}  change +600  peak 10/s  avg 10/s`
  expect readings([("long.csv", text)], Choices { kinds: Kinds { counters: ["bytes"] } })
    == [web1, `bytes{host="web2"}  change +1,200  peak 20/s  avg 20/s`]

  kinds = Kinds { counters: ["bytes"], gauges: [`bytes{host="web2"}`] }
  expect readings([("long.csv", text)], Choices { kinds })
    == [web1, `bytes{host="web2"}  change +1,200  peak 1,200  avg 600`]
}

const a_csv = """
  time,jobs_total
  2026-03-01T00:00:00Z,0
  2026-03-01T00:01:00Z,60
  2026-03-01T00:02:00Z,120
  """

// `first` is the value at 00:02, if there's a row for that.
fn b_csv(first: Int?) -> Text {
  seam = first.map(value => "1772323320;jobs_total;{value}\n") else ""
  "time;name;value\n{seam}1772323380;jobs_total;300\n1772323440;jobs_total;360\n"
}

test "the seam between two files is an interval like any other" {
  given: List<(Text, Text)> = [("a.csv", a_csv), ("b.csv", b_csv(each(some(120), none)))]
  expect readings(each(given, given.reversed())) == ["jobs_total  change +360  peak 3/s  avg 1.5/s"]
}

test "two values at one time are refused, and the two files that differ are named" {
  given: List<(Text, Text)> = [
    ("early.csv", "time,jobs_total\n1772323200,0\n"),
    ("a.csv", a_csv),
    ("same.csv", b_csv(120)),
    ("b.csv", b_csv(121)),
  ]

  expect refusal(given)
    == "jobs_total has different values in a.csv and b.csv at 2026-03-01 00:02:00" + advice
}

const advice = ". If they're from two machines, add --apart"

test "--apart keeps each file's series separate" {
  expect readings([("a.csv", a_csv), ("b.csv", b_csv(121))], Choices { is_apart: true }) == [
    "a.csv: jobs_total  change +120  peak 1/s  avg 1/s  50% covered",
    "b.csv: jobs_total  change +239  peak 2.98333/s  avg 1.99167/s  50% covered",
  ]
}

test "with --apart, the name without the file decides the kind" {
  file: Text = `./{1}.csv`
  given: List<(Text, Text)> = [(file, "time,a_total,b_total,c\{x=1}\n0,1,2,3\n")]
  kinds = Kinds { counters: ["c"], gauges: ["b_total"] }
  expect opened(given, Choices { kinds, is_apart: true }).map(one => "{one.name} {one.kind.name}")
    == ["{file}: a_total counter", "{file}: b_total gauge", "{file}: c\{x=1} counter"]
  expect refusal(given, Choices { kinds: Kinds { gauges: ["{file}: a_total"] }, is_apart: true })
    == "no series is named \"{file}: a_total\""
}

// A file in which `temp` has one value, at these seconds of 1 March 2026.
fn temps(value: Int, seconds: [Int]) -> Text {
  "time,temp\n" + seconds.map(second => "{fixtures.march_1 + second},{value}\n").join("")
}

test "two files whose samples take turns are refused" {
  given: List<(Text, Text)> = [
    ("web1.csv", temps(20, [0, 60, 120])),
    ("web2.csv", temps(60, [30, 90, 150])),
  ]
  expect refusal(given)
    == "temp overlaps in web1.csv and web2.csv, but never at the same time" + advice
  expect opened(given, Choices { is_apart: true }).size == 2
}

test "one file can fill another's gap" {
  month = temps(10, fixtures.paced(0, [(10, 60), (1, 600), (10, 60)]))
  fill = temps(20, fixtures.paced(660, [(8, 60)]))
  expect readings([("month.csv", month)]) == ["temp  change 0  peak 10  avg 10  66% covered"]
  expect readings([("month.csv", month), ("fill.csv", fill)]) == ["temp  change 0  peak 20  avg 13"]
}

test "series are stacked in the order that they first appear" {
  given: List<(Text, Text)> = [
    ("1.csv", "time,c,a\n5,,1\n"),
    ("2.csv", "time,name,value\n9,d,1\n0,a,1\n0,b,1\n0,c,1\n"),
  ]
  expect opened(given).map(one => one.name) == ["c", "a", "d", "b"]
}

test "a file with only a header is fine, if another has samples" {
  header: Text = each("time,jobs_total", "time;name;value\n", "time|metric|host|value\r\n")
  expect readings([("header.csv", header), ("a.csv", a_csv)]) == readings([("a.csv", a_csv)])
  expect refusal([("1.csv", header), ("2.csv", header)]) == "the files have no measurements"
  expect refusal([("1.csv", each(header, "time,a\n0,\n"))]) == "the file has no measurements"
}

test "an option has to name a series in one of the files" {
  given: List<(Text, Text)> = [("1.csv", "time,a\n0,1\n"), ("2.csv", "time,b\n0,1\n")]
  expect opened(given, Choices { kinds: Kinds { counters: ["b"] } }).map(one => one.kind)
    == [:gauge, :counter]
  expect refusal(given, Choices { kinds: Kinds { counters: ["d"] } }) == `no series is named "d"`
}

test "one bad file has them all refused, and it's named if there are several" {
  good: (Text, Text) = ("good.csv", "time,value\n2026-03-01T00:00:00Z,1\n2026-03-01T00:01:00Z,3\n")
  expect readings([good]) == ["value  change +2  peak 3  avg 2"]

  (text, reason): (Text, Text) = each(
    ("time,name,value\n0,a,1\n60,,2\n", "line 3: the row has no name"),
    ("", "the file is empty"),
    ("time,a\n5,1\n5,2\n", "a has two different values at 1970-01-01 00:00:05"),
  )
  expect refusal([good, ("bad.csv", text)]) == "bad.csv: {reason}"
  expect refusal([("bad.csv", text)]) == reason
}

// A made-up series, as a wide file names it and as a long one does.
table Made | full: Str                                | metric: Str  | host: Str | zone: Str | kind: Kind {
  bare     | `heat`                                   | "heat"       | ""        | ""        | :gauge
  by_host  | `heat{host="eu"}`                        | "heat"       | "eu"      | ""        | :gauge
  by_zone  | `heat{zone="eu"}`                        | "heat"       | ""        | "eu"      | :gauge
  odd      | `hits_total{host="a,b;c|d",zone="\\\""}` | "hits_total" | "a,b;c|d" | `\"`      | :counter
}

data Row { series: Made, sample: Sample }

// Deals a series' samples into files, in a way that has to be accepted: in stretches that may
// overlap, or with one file filling a hole in another.
fn any_division(edit rng: Rng, samples: [Sample], files: Size) -> List<List<Sample>> {
  cuts = List.filled_by(files + 1, _ => rng.between(0, samples.size)).sorted()
  var shares = List.filled_by(files, i => {
    first = if i == 0 { 0 } else { max(cuts[i] - pick(edit rng, [0, 0, 1, 9]), 0) }
    copy samples[first..if i == files - 1 { samples.size } else { cuts[i + 1] }]
  })

  if files >= 3 and rng.chance(0.3) { shares[0] += replace(edit shares[2], []) }
  rng.shuffle(edit shares)
  shares
}

fn any_long_file(edit rng: Rng, rows: [Row]) -> Text {
  var order: List<Size> = [0, 1, 2, 3]
  rng.shuffle(edit order)
  headings: List<Text> = [
    pick(edit rng, ["name", "Metric"]),
    "host",
    "zone",
    pick(edit rng, ["value", "VALUE"]),
  ]
  var lines: List<List<Text>> = [["time"] + order.map(i => headings[i])]
  for row in rows {
    cells: List<Text> = [row.series.metric, row.series.host, row.series.zone, "{row.sample.value}"]
    lines.push([any_spelling(edit rng, row.sample.at)] + order.map(i => cells[i]))
  }

  any_csv(edit rng, lines)
}

fn any_wide_file(edit rng: Rng, rows: [Row]) -> Text {
  var order = Made.all.map(made => made)
  rng.shuffle(edit order)
  var lines: List<List<Text>> = [["time"] + order.map(made => Text(made.full))]
  for at, together in rows.group_by(row => row.sample.at) {
    cells = order.map(made => {
      row = together.first_where(other => other.series == made)
        else return any_missing_mark(edit rng)
      "{row.sample.value}"
    })

    lines.push([any_spelling(edit rng, at)] + cells)
  }

  any_csv(edit rng, lines)
}

// Everything that's drawn or read comes from a Series, so equal ones have equal plots and readings.
test "the same samples make the same series, however they're divided among files" (
  count: SampleCount,
  seed: u64,
) {
  var rng = random.new(seed)
  timing = fixtures.any_timing(edit rng)
  var whole = List<Series>(), files = List.filled(rng.between(1, 4), List<Row>())
  for series in Made.all {
    samples = fixtures.any_samples(edit rng, series.kind, timing, count / 2 + 1)
    whole.push(Series.new(series.full, series.kind, samples))
    for i, share in any_division(edit rng, samples, files.size) {
      files[i] += share.map(sample => Row { series, sample })
    }
  }

  var given = List<(Text, Text)>()
  for i, edit rows in files {
    rng.shuffle(edit rows)
    text = if rng.chance(0.5) {
      any_long_file(edit rng, rows)
    } else {
      any_wide_file(edit rng, rows)
    }

    given.push(("{i}.csv", text))
  }

  expect opened(given).sorted_by(one => one.name[..]) == whole.sorted_by(one => one.name[..])
}

test "zero is one value, whichever sign each file gives it" {
  given: List<(Text, Text)> = [("1.csv", "time,a\n0,-0\n9,-0\n"), ("2.csv", "time,a\n0,0\n9,0\n")]
  expect readings(each(given, given.reversed())) == ["a  change 0  peak 0  avg 0"]
}

test "warnings are in the order of the files, and one that's given twice has one" {
  names: List<Text> = ["b.csv", "whole.csv", "a.csv", "b.csv"]
  choices = Choices { is_apart: each(false, true) }
  found = open(names, choices, i => if i == 1 { "time,a\n0,1\n" } else { "time,a\n0,1" })
  expect found.warnings.map(warning => Text(warning.cut(':').0)) == ["b.csv", "a.csv"]
}
