// Returns each series as its name, its kind and its samples, with their times in seconds.
fn summary(text: Str, kinds: Kinds = Kinds {}) -> List<Text> {
  read(text, kinds).map(one => {
    samples = one.samples.map(sample => "{sample.at.seconds()}={sample.value}")
    "{one.name} {one.kind.name} {samples.join(" ")}"
  })
}

fn refusal(text: Str, kinds: Kinds = Kinds {}) -> Text {
  _ = read(text, kinds) catch e { return e.message }
  "accepted"
}

test "each column is a series" {
  expect summary("time, heat, hits_total\r\n0, -1.5, 7\r\n\r\n,,\r\n60, 2e3, 9\r\n")
    == ["heat gauge 0=-1.5 60=2000", "hits_total counter 0=7 60=9"]
  expect summary("time\theat\n0\t1\n") == ["heat gauge 0=1"]
}

test "a missing value isn't a sample" {
  mark = each("", " ", "-", "NaN", "null", "NA", "n/a")
  expect summary("time,a,b\n0,{mark},1\n5,2,{mark}\n") == ["a gauge 5=2", "b gauge 0=1"]
}

test "rows may be out of order, or repeated" {
  expect summary("time,a\n9,3\n0,1\n5,2\n0,1\n") == ["a gauge 0=1 5=2 9=3"]
}

test "the user can say which series are counters" {
  text = "time,a_total,b,c_total\{x=1}\n0,1,2,3\n"
  expect summary(text, Kinds { counters: ["b"], gauges: ["a_total"] })
    == ["a_total gauge 0=1", "b counter 0=2", "c_total\{x=1} counter 0=3"]
  expect refusal(text, Kinds { counters: ["d"] }) == `no series is named "d"`
}

test "a file that can't be used whole is refused, with the reason" {
  expect refusal("") == "the file is empty"
  expect refusal("time,a\n0,\n") == "the file has no measurements"
  expect refusal("0,1\n5,2\n") == "the first line must name the columns, as in time,temperature"
  expect refusal("time,a,\n0,1,2\n") == "column 3 has no name"
  expect refusal("time,a,a\n0,1,2\n") == `two columns are named "a"`
  expect refusal("time,a\n0,1\n5\n") == "line 3: expected 2 cells, but found 1"
  expect refusal("time,a\n\nsoon,1\n") == `line 3: "soon" isn't a time`
  expect refusal("time,a\n0,inf\n") == `line 2: a: "inf" isn't a number`
  expect refusal("time,a\n0,1e51\n") == "line 2: a: 1e51 is beyond ±1e50"
  expect refusal("time,a\n0,\"1\n").contains("line 2")
  expect refusal("time,a\n5,1\n5,2\n") == "a has two different values at 1970-01-01 00:00:05"
  expect refusal("time,a_total\n5,-1\n")
    == "a_total is negative at 1970-01-01 00:00:05, so it can't be a counter"
}

test "every value that's written is read back" (cells: List<(Value?, Value?)>) {
  var text = "time,a,b\n-1,0,0\n"
  for second, (a, b) in cells {
    text.add("{second},{a.map(v => "{v}") else ""},{b.map(v => "{v}") else ""}\n")
  }

  all = read(text)
  expect all[0].samples[1..].map(sample => sample.value) == cells.filter_map(pair => pair.0)
  expect all[1].samples[1..].map(sample => sample.value) == cells.filter_map(pair => pair.1)
}
