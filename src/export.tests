import random { Rng }
import zone
import ./fixtures { SampleCount, pick }
import ./series { Kind, Sample, Value }
import ./times
import ./writing { any_csv, any_missing_mark, any_spelling }

// Returns each series as its name, its kind and its samples, with their times in seconds.
fn summary(text: Str, kinds: Kinds = Kinds {}) -> List<Text> {
  read(text, kinds).series.map(one => {
    samples = one.samples.map(sample => "{sample.at.seconds()}={sample.value}")
    "{one.name} {one.kind.name} {samples.join(" ")}"
  })
}

fn refusal(text: Str) -> Text {
  _ = read(text) catch e { return e.message }
  "accepted"
}

test "each column is a series" {
  expect summary("time, heat, hits_total\r\n0, -1.5, 7\r\n\r\n,,\r\n60, 2e3, 9\r\n")
    == ["heat gauge 0=-1.5 60=2000", "hits_total counter 0=7 60=9"]
  expect summary("time\theat\n0\t1\n") == ["heat gauge 0=1"]
}

test "a missing value isn't a sample" {
  mark = each("", " ", "-", "NaN", "null", "NA", "n/a")
  expect summary("time,a,b\n0,{mark},1\n5,2,{mark}\n") == ["a gauge 5=2", "b gauge 0=1"]
}

test "rows may be out of order, or repeated" {
  expect summary("time,a\n9,3\n0,1\n5,2\n0,1\n") == ["a gauge 0=1 5=2 9=3"]
}

test "the user can say which series are counters" {
  text = "time,a_total,b,c_total\{x=1}\n0,1,2,3\n"
  expect summary(text, Kinds { counters: ["b"], gauges: ["a_total"] })
    == ["a_total gauge 0=1", "b counter 0=2", "c_total\{x=1} counter 0=3"]
}

test "a file that can't be used whole is refused, with the reason" {
  expect refusal("") == "the file is empty"
  expect refusal("0,1\n5,2\n") == "the first line must name the columns, as in time,temperature"
  expect refusal("time,a,\n0,1,2\n") == "column 3 has no name"
  expect refusal("time,a,a\n0,1,2\n") == `two columns are named "a"`
  expect refusal("time,a\n0,1\n5\n") == "line 3: expected 2 cells, but found 1"
  expect refusal("time,a\n\nsoon,1\n") == `line 3: "soon" isn't a time`
  expect refusal("time,a\n0,inf\n") == `line 2: a: "inf" isn't a number`
  expect refusal("time,a\n0,1e51\n") == "line 2: a: 1e51 is beyond ±1e50"
  expect refusal("time,a\n0,\"1\n").contains("line 2")
  expect refusal("time,a\n5,1\n5,2\n") == "a has two different values at 1970-01-01 00:00:05"
  expect refusal("time,a_total\n5,-1\n")
    == "a_total is negative at 1970-01-01 00:00:05, so it can't be a counter"
}

test "a first row of samples isn't taken for the header, even if its time can't be read" {
  expect refusal("2026-02-30,1\n2026-03-01,2\n")
    == "the first line must name the columns, as in time,temperature"
  expect summary("5m bucket,heat\n0,1\n") == ["heat gauge 0=1"]
  expect summary("{each("time", "")},404\n0,1\n") == ["404 gauge 0=1"]
}

test "every value that's written is read back" (cells: List<(Value?, Value?)>) {
  var text = "time,a,b\n-1,0,0\n"
  for second, (a, b) in cells {
    text.add("{second},{a.map(v => "{v}") else ""},{b.map(v => "{v}") else ""}\n")
  }

  all = read(text).series
  expect all[0].samples[1..].map(sample => sample.value) == cells.filter_map(pair => pair.0)
  expect all[1].samples[1..].map(sample => sample.value) == cells.filter_map(pair => pair.1)
}

const made_up: List<(Text, Kind)> = [
  ("heat", :gauge),
  (`hits_total{path="/a;b|c",code="200"}`, :counter),
  ("free_total_bytes", :gauge),
]

// The samples of each series in `made_up`, and rows of cells that hold them.
data Table { samples: List<List<Sample>>, rows: List<List<Text>> }

// Each sample has a row, in any order, which may repeat the other series' samples at that time.
fn any_table(edit rng: Rng, count: Size) -> Table {
  timing = fixtures.any_timing(edit rng)
  samples = made_up.map(((_, kind)) => fixtures.any_samples(edit rng, kind, timing, count + 1))
  var rows = List<List<Text>>()
  for column, own in samples {
    for sample in own {
      var row: List<Text> = [any_spelling(edit rng, sample.at)]
      for i, others in samples {
        if others.first_where(other => other.at == sample.at) is some(found)
            and (i == column or rng.chance(0.7)) {
          row.push("{found.value}")
        } else {
          row.push(any_missing_mark(edit rng))
        }
      }

      rows.push(row)
    }
  }

  rng.shuffle(edit rows)
  Table { samples, rows }
}

fn any_file(edit rng: Rng, rows: [List<Text>]) -> Text {
  header: List<Text> = ["time"] + made_up.map(column => column.0)
  any_csv(edit rng, [header] + rows)
}

test "every sample is read back at its time, however it's written" (count: SampleCount, seed: u64) {
  var rng = random.new(seed)
  written = any_table(edit rng, count)
  all = read(any_file(edit rng, written.rows)).series
  expect all.map(one => (one.name, one.kind)) == made_up
  expect all.map(one => one.samples) == written.samples
}

test "one bad row has the file refused, wherever it is" (count: SampleCount, seed: u64) {
  var rng = random.new(seed)
  written = any_table(edit rng, count)
  at = pick(edit rng, written.samples[0]).at
  time = any_spelling(edit rng, at)
  place = rng.between(0, written.rows.size)
  line = "line {place + 2}"
  cases: List<(List<Text>, Text)> = [
    ([time, "1", ""], "{line}: expected 4 cells, but found 3"),
    ([time, "", "", "", "1"], "{line}: expected 4 cells, but found 5"),
    (["", "1", "", ""], "{line}: \"\" isn't a time"),
    ([time, "1x", "", ""], "{line}: heat: \"1x\" isn't a number"),
    ([time, "", "", "-2e50"], "{line}: free_total_bytes: -2e50 is beyond ±1e50"),
    ([time, "1e49", "", ""], "heat has two different values at {times.in_full(at)}"),
    (
      [time, "", "-1e-9", ""],
      "{made_up[1].0} is negative at {times.in_full(at)}, so it can't be a counter",
    ),
  ]

  (row, reason) = pick(edit rng, cases)
  var rows = written.rows
  rows.insert(place, row)
  expect refusal(any_file(edit rng, rows)) == reason
}

test "a date with no dashes isn't taken for a Unix time" {
  expect summary("day,heat\n20260228,1\n20260301,2\n") == ["heat gauge 1772236800=1 1772323200=2"]
  expect summary("time,heat\n20260301000000,1\n20260301000100,2\n")
    == ["heat gauge 1772323200=1 1772323260=2"]
}

// These are dates that an export might have, and none is later than 2099.
fn any_dates(edit rng: Rng, unit: Duration, count: Size) -> List<Moment> {
  var at = Moment.epoch() + 24h * rng.between(-25_000, 40_000)
  List.filled_by(count, _ => {
    at += unit * rng.between(1, 40)
    at
  })
}

fn file_with_times(cells: [Text]) -> Text {
  "time,heat\n" + cells.map(cell => "{cell},1\n").join("")
}

fn times_read_from(cells: [Text]) -> List<Moment> {
  read(file_with_times(cells)).series[0].samples.map(sample => sample.at)
}

test "dates in digits alone are read back, and a mistyped one is refused" (
  count: SampleCount,
  seed: u64,
) {
  var rng = random.new(seed)
  (pattern, unit) = pick(edit rng, [("%Y%m%d", 24h), ("%Y%m%d%H%M", 1m), ("%Y%m%d%H%M%S", 1s)])
  dates = any_dates(edit rng, unit, count + 2)
  var cells = dates.map(at => zone.format(pattern, at))
  rng.shuffle(edit cells)
  expect times_read_from(cells) == dates

  mistyped = pick(edit rng, ["20260230", "2026031", "202603012500"])
  place = rng.between(0, cells.size)
  cells.insert(place, mistyped)
  expect refusal(file_with_times(cells)) == "line {place + 2}: \"{mistyped}\" isn't a time"
}

test "seconds since a start aren't taken for dates, even as they pass one" (seed: u64) {
  var rng = random.new(seed)
  (passed, wait) = (20_260_301 + rng.below(31), pick(edit rng, [1, 10, 60, 100, 3600, 86_400]))
  first = passed - wait * rng.below(100)
  seconds = List.filled_by(100, i => first + i * wait)
  expect times_read_from(seconds.map(n => "{n}")) == seconds.map(n => fixtures.second(n))
}

test "a long file has a row for each sample" {
  text = "time,name,value\n0,temp,20\n0,hits_total,100\n60,hits_total,160\n60,temp,22\n0,temp,20\n"
  expect summary(text) == ["temp gauge 0=20 60=22", "hits_total counter 0=100 60=160"]
  expect summary("time; VALUE ;Metric\n0;1; heat \n;;\n") == ["heat gauge 0=1"]
}

test "a file without both a value and a name after its times is wide" {
  expect summary("time,value\n0,1\n") == ["value gauge 0=1"]
  expect summary("time,name,metric\n0,1,2\n") == ["name gauge 0=1", "metric gauge 0=2"]
  expect summary("name,value\n0,1\n") == ["value gauge 0=1"]
  expect summary("value,name\n0,1\n") == ["name gauge 0=1"]
}

test "a long file's other columns are labels, sorted by their headings" {
  expect summary("time,Metric,zone,host,Value\n0,bytes,eu,web1,1\n0,bytes,,web2,2\n0,bytes, ,,3\n")
    == [`bytes{host="web1",zone="eu"} gauge 0=1`, `bytes{host="web2"} gauge 0=2`, "bytes gauge 0=3"]
  expect summary("time,metric,name,value\n0,m,n,1\n") == [`n{metric="m"} gauge 0=1`]
  expect summary("time,name,value,a1,a,A\n0,n,1,x,NA,-\n") == [`n{A="-",a="NA",a1="x"} gauge 0=1`]
}

test "a quote or a backslash in a label is escaped" {
  expect summary("time,name,value,path\n" + `0,n,1,"C:\""a"""`) == [`n{path="C:\\\"a\""} gauge 0=1`]
}

test "one label can't pass for two" {
  header = `time,name,value,a,b,"a=""1"",b"`
  expect summary([header, "0,n,1,1,2,", `0,n,2,"1"",b=""2",,`, "0,n,3,,,2"].join("\n"))
    == [`n{a="1",b="2"} gauge 0=1`, `n{a="1\",b=\"2"} gauge 0=2`, `n{a=\"1\",b="2"} gauge 0=3`]
}

test "a missing value in a long file names its series, but isn't a sample" {
  expect summary("time,name,value\n0,a,{each("", "NaN")}\n0,b,1\n") == ["a gauge ", "b gauge 0=1"]
}

test "a long file's column of times may have a blank heading" {
  expect summary("{each("", " ")},name,host,value\n0,cpu,web1,10\n60,cpu,web1,20\n")
    == [`cpu{host="web1"} gauge 0=10 60=20`]
}

test "a long file that can't be used whole is refused, with the reason" {
  expect refusal("time,name,value\n0,a,1\n5, ,{each("2", "")}\n") == "line 3: the row has no name"
  expect refusal("time,name,value,\n0,a,1,\n") == "column 4 has no name"
  expect refusal("{each("time", "")},name,,value\n0,a,b,1\n") == "column 3 has no name"
  expect refusal("host,name,host,value\n") == `two columns are named "host"`
  expect refusal("time,name,value,host,host\n") == `two columns are named "host"`
  expect refusal("time,name,value,Value\n") == `two columns are named "value"`
  expect refusal("time,Metric,value,metric\n") == `two columns are named "Metric"`
  expect refusal("time,name,value\n0,a\n") == "line 2: expected 3 cells, but found 2"
  expect refusal("time,name,value\nsoon,a,1\n") == `line 2: "soon" isn't a time`
  expect refusal("time,name,value,host\n0,a,x,web1\n")
    == `line 2: a{host="web1"}: "x" isn't a number`
  expect refusal("time,name,value\n5,a,1\n5,a,2\n")
    == "a has two different values at 1970-01-01 00:00:05"
}
