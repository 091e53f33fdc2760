// These tests run the real main on a fake terminal. Time is simulated, so waiting takes no time.
import random
import sockets { FakeSignals }
import system { FakeDisk, FakeEnv, FakeLog, FakeStdin, FakeStdout }
import unix { FakeTerminal }
import zone
import extra/tui
import ./example_files {
  File, autumn_file, autumn_rows, by_minute, clock_warning, cut_csv, cut_file, cut_warning,
  whole_csv,
}
import ./fixtures { pick }
import ./writing { any_csv, any_spelling }

fn disk_with_export() -> FakeDisk {
  var disk = FakeDisk.new()
  disk.files["export.csv"] = copy "time,heat,hits\n0,20,100\n60,21,160\n120,23,30\n".bytes
  disk
}

with Env = FakeEnv { vars: Map(), arguments: ["export.csv"] },
  Fs, Disk = disk_with_export(),
  Log = FakeLog.new(),
  Signals = FakeSignals.new(),
  Stdin = FakeStdin { input: [], stays_open: true },
  Stdout, Console = FakeStdout.new(),
  Terminal = FakeTerminal.new()

// Plays what the program wrote on a terminal emulator, up to where it gave the screen back.
fn last_screen() -> Text {
  var pane = tui.Pane.new(Terminal.columns, Terminal.rows, 0)
  _ = pane.push(Stdout.out.cut_bytes("\x1b[?1049l").0)
  pane.frame(0).text()
}

test "q quits, and the terminal is put back" {
  // If the q were lost, the program would rightly keep running.
  run_as_written()
  Stdin.after(2s, "q")
  expect main() == 0 and Terminal.mode is :normal
  expect Stdout.out.contains("heat")
}

test "--counter turns a series into a rate" {
  run_as_written()
  Env.arguments = ["export.csv", "--counter", "hits"]
  Stdin.after(1s, "q")
  expect main() == 0 and Stdout.out.contains("change +30  peak 1/s  avg 0.75/s")
}

test "-c covers a file that's given twice, which is stacked twice only with --apart" {
  run_as_written()
  (Terminal.columns, Terminal.rows) = (100, 32)
  Fs.files["a.csv"] = by_minute("hits", "0 60 180").into_bytes()
  (options, name, count): (List<Text>, Text, Int) =
    each(([], "hits /s", 1), (["--apart"], "a.csv: hits /s", 2))
  Env.arguments = options + ["-c", "hits", "a.csv", "a.csv"]
  Stdin.after(1s, "e")
  Stdin.after(2s, "q")
  expect main() == 0
  titles = last_screen().lines().filter(row => row.contains("change")).map(row => Text(row))
  expect titles.size == count
  for title in titles {
    expect title.starts_with(" {name} ") and title.ends_with("change +180  peak 2/s  avg 1.5/s")
  }
}

test "Ctrl-C isn't a success" {
  run_as_written()
  Stdin.after(1s, "\x03")
  expect main() == 130
}

test "the terminal is put back after SIGTERM" {
  run_as_written()  // If the signal were lost, the program would rightly keep running.
  Signals.after(1s, :term)
  _ = main()
  expect Terminal.mode is :normal and Signals.exit_signal == :term
}

test "it says so if there's no terminal" {
  Terminal.attached = false
  expect main() == 1 and Log.lines.any(line => line.contains("can't use the terminal"))
}

test "a bad file is reported before the screen opens" {
  Fs.files["export.csv"] = copy "time,heat\n0,warm\n".bytes
  expect main() == 1 and Stdout.out.is_empty()
  expect Log.lines == [`stackplot: line 2: heat: "warm" isn't a number`]
}

test "a label with a blank heading refuses the file" {
  Fs.files["export.csv"] = copy "time,name,,value\n0,cpu,web1,10\n".bytes
  expect main() == 1 and Log.lines == ["stackplot: column 3 has no name"]
}

test "a leap second is the same time as the next, so it can refuse a file" {
  text = "time,heat\n2016-12-31T23:59:60Z,1\n2017-01-01T00:00:00Z,2\n"
  Fs.files["export.csv"] = copy text.bytes
  expect main() == 1
    and Log.lines == ["stackplot: heat has two different values at 2017-01-01 00:00:00"]
}

test "a missing file is reported" {
  Env.arguments = ["other.csv"]
  expect main() == 1 and Log.lines.any(line => line.contains("no such file"))
}

test "a series can't be named as both kinds" {
  Env.arguments = ["export.csv", "--counter", "hits", "--gauge", "hits"]
  expect main() == 2
}

test "several files open on one time axis" {
  run_as_written()
  Fs.files["later.csv"] = copy "time;name;value\n180;heat;30\n".bytes
  Env.arguments = ["later.csv", "export.csv"]
  Stdin.after(1s, "eq")
  expect main() == 0 and Stdout.out.contains("1970-01-01 00:00:00 – 00:03:00 UTC")
}

test "nothing opens if one of the files is bad or missing" {
  Fs.files["bad.csv"] = copy "time,name,value\n0,a,1\n60,,2\n".bytes
  (file, reason) =
    each(("bad.csv", "bad.csv: line 3: the row has no name"), ("other.csv", "other.csv"))
  Env.arguments = ["export.csv", file]
  expect main() == 1 and Stdout.out.is_empty() and Log.lines.any(line => line.contains(reason))
}

test "there has to be a file" {
  Env.arguments = []
  expect main() == 2
}

test "two machines' files are refused, and then open with --apart" {
  run_as_written()
  Fs.files["web2.csv"] = copy "time,heat\n60,35\n".bytes
  Env.arguments = ["export.csv", "web2.csv"]
  expect main() == 1 and Stdout.out.is_empty() and Log.lines.any(line => line.contains("--apart"))

  Env.arguments = ["export.csv", "--apart", "web2.csv"]
  Stdin.after(1s, "q")
  expect main() == 0
  expect Stdout.out.contains("export.csv: heat") and Stdout.out.contains("web2.csv: heat")
}

// Opens these files, types `keys`, and returns what's on standard error afterwards.
fn warnings_from(given: [File], keys: Str = "q", options: [Text] = []) -> List<Text> {
  for (name, text) in given { Fs.files[name] = copy text.bytes }
  Env.arguments = options + given.map(file => file.0)
  Stdin.after(1s, keys)
  expect main() == 0
  copy Log.lines
}

test "a file that's cut short opens with a warning" {
  run_as_written()
  expect warnings_from([cut_file()]) == [cut_warning]
  expect Stdout.out.contains(cut_warning)
}

test "a whole file opens with none" {
  run_as_written()
  whole = whole_csv().replace("\n", each("\n", "\r\n"))
  expect warnings_from([("cut.csv", whole)]) == [] and not Stdout.out.contains("cut.csv")
}

// The cut may be anywhere in the last row, or at either end of it.
test "a row that's cut is never read without a word, and whole rows get none" (seed: u64) {
  run_as_written()
  var rng = random.new(seed)
  is_long = rng.chance(0.5)
  var rows: List<List<Text>> = [if is_long { ["time", "name", "value"] } else { ["time", "heat"] }]
  for minute in 0..rng.between(2, 4) {
    time = any_spelling(edit rng, fixtures.second(fixtures.march_1 + 60 * minute))
    value = "{rng.below(100_000)}.{rng.below(100)}"
    rows.push(if is_long { [time, "heat", value] } else { [time, value] })
  }

  whole = any_csv(edit rng, rows)
  lost = rng.between(0, pick(edit rng, [1, 8, whole.lines()[rows.size - 1].size + 2]))
  text = whole[..max(whole.size - lost, 0)]
  Fs.files["cut.csv"] = copy text.bytes
  Env.arguments = each(["cut.csv"], ["export.csv", "cut.csv"])
  Stdin.after(1s, "q")
  if main() == 0 {
    is_in_a_row = text.cut_last('\n').1 is some(rest) and not rest.is_blank()
    expect Log.lines == if is_in_a_row { [cut_warning] } else { [] }
  } else {
    expect lost > 0 and Log.lines.size == 1 and Log.lines != [cut_warning]
  }
}

test "a warning is written whole on one line, however odd the file's name is" {
  run_as_written()
  folders = "{"d".repeat(200)}/".repeat(6)
  expect warnings_from([cut_file("{folders}a\nb cut.csv")], "eq")
    == ["{folders}a\\x0ab {cut_warning}"]
}

test "a warning is written after Ctrl-C too" {
  run_as_written()
  Fs.files["cut.csv"] = cut_csv().into_bytes()
  Env.arguments = ["cut.csv"]
  Stdin.after(1s, "\x03")
  expect main() == 130 and Log.lines == [cut_warning]
}

test "and after SIGTERM, which still ends the program" {
  run_as_written()
  Fs.files["cut.csv"] = cut_csv().into_bytes()
  Env.arguments = ["cut.csv"]
  Signals.after(1s, :term)
  _ = main()
  expect Log.lines == [cut_warning] and Signals.exit_signal == :term
}

test "local times that run through the autumn clock change open with a warning" {
  run_as_written()
  expect warnings_from([autumn_file()]) == [clock_warning(5)]
  expect Stdout.out.contains("clock.csv: line 5: the clock may have gone back")
}

test "every warning is written, in the order of the files" {
  run_as_written()
  (Terminal.columns, Terminal.rows) = each((100, 32), (40, 10))
  expect warnings_from([cut_file(), autumn_file()]) == [cut_warning, clock_warning(5)]
  expect Stdout.out.contains("cut.csv: the file may be") and Stdout.out.contains("(2 warnings)")
}

// A row of a made-up file. `series` says which of the two it has a sample of.
data Row { line: Int, at: Moment, time: Text, is_local: Bool, series: [Bool; 2] }

// These mostly go forward. Some go back by 30 to 60 minutes, or by a little more or less.
fn any_rows(edit rng: random.Rng, is_long: Bool) -> List<Row> {
  uses_digits = rng.chance(0.3)
  var at = fixtures.second(1_792_893_600)
  List.filled_by(rng.between(2, 9), i => {
    back = pick(edit rng, [1s, 30m - 1s, 30m, 30m, 45m, 45m, 1h, 1h, 1h + 1s])
    at += if rng.chance(0.25) { -back } else { pick(edit rng, [0s, 0s, 1s, 10m]) }
    local = zone.format(if uses_digits { "%Y%m%d%H%M%S" } else { "%F %T" }, at)
    others: List<Text> = [
      zone.format("%FT%TZ", at),
      zone.format("%F %T+00:00", at),
      zone.format("%FT%T+0100", at + 1h),
      "{at.seconds()}",
    ]

    // One file can't have both dates in digits and Unix times.
    is_local = rng.chance(0.8)
    time = if is_local {
      local
    } else {
      pick(edit rng, others[..if uses_digits { 3 } else { 4 }])
    }

    (first, second) = (rng.chance(0.7), rng.chance(0.7))
    Row { line: i + 2, at, time, is_local, series: [first, second and not (is_long and first)] }
  })
}

// The rule as README.md gives it, for the rows that have one series' samples.
fn clock_change_in(own: [Row]) -> Int? {
  steps = List.filled_by(max(own.size - 1, 0), i => (own[i], own[i + 1]))
  [(before, after)] = steps.filter(((from, to)) => to.at < from.at) else return none
  is_change = before.is_local and after.is_local and 30m <= before.at - after.at <= 60m
  if is_change { after.line } else { none }
}

test "a file is warned of just when a series' local times go back as the clock does" (seed: u64) {
  run_as_written()
  var rng = random.new(seed), given = List<File>(), expected = List<Text>()
  for i in 0..10 {
    is_long = rng.chance(0.5)
    rows = any_rows(edit rng, is_long)
    var lines: List<List<Text>> = [
      if is_long { ["time", "name", "value"] } else { ["time", "a", "b"] },
    ]
    for row in rows {
      [a, b] = row.series.map(is_given => if is_given { "1" } else { "" }) else panic("it has two")
      (name, value) = if row.series[0] { ("a", a) } else { ("b", b) }
      lines.push(if is_long { [row.time, name, value] } else { [row.time, a, b] })
    }

    given.push(("{i}-clock.csv", any_csv(edit rng, lines) + "\n"))
    changes = [0, 1].filter_map(series => clock_change_in(rows.filter(row => row.series[series])))
    if changes.min() is some(line) { expected.push("{i}-{clock_warning(line)}") }
  }

  expect warnings_from(given, options: ["--apart", "export.csv"]) == expected
}

test "a file that would get a warning is refused as any other is" {
  Fs.files["export.csv"] = copy autumn_file().1.replace("02:11", "02:10").trim_end().bytes
  expect main() == 1
    and Log.lines == ["stackplot: jobs_total has two different values at 2026-10-25 02:10:00"]
}
