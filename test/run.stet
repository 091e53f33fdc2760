// Types into the built program, PROGRAM, on a terminal of its own, and checks what it draws.
//
// The exports are a month of samples a second apart, a month of 50 series in two long files, and a
// month of 200 in 8,928 small ones. That's more than the other tests can afford.
import exec
import io
import net
import tasks
import extra/tui

// Plays the program's output on `screen`, which is a terminal emulator, until that shows `text`.
fn wait_for(terminal: net.Conn, edit screen: tui.Pane, text: Str) {
  while not screen.frame(0).text().contains(text) {
    output = tasks.limit_waits(60s, () => terminal.next()) catch _ { none }
    _ = screen.push(output else panic("it didn't show {text}, but {screen.frame(0).text()}"))
  }
}

const march_2026 = 1_772_323_200
const day = 86_400

// The heat is 20, but for a spike of one sample and a day with no data. The hits come at 7 a
// second, and their counter is reset every ten days.
fn save_month() {
  io.save_with("export.csv", add => {
    add("time,heat,hits_total\n")
    for second in 0..31 * day {
      heat = if second == 17 * day + 1 { "99" } else if second / day == 4 { "" } else { "20" }
      add("{march_2026 + second},{heat},{(second % (10 * day) + 1) * 7}\n")
    }
  })
}

fn expect_month_readings(terminal: net.Conn, edit screen: tui.Pane) {
  wait_for(terminal, edit screen, "change 0  peak 99  avg 20")
  wait_for(terminal, edit screen, "change +18,748,793  peak 7/s  avg 7/s")
}

// Host n counts n + 1 jobs a second, and is sampled every minute.
fn save_long(path: Path, first_minute: Int, last_minute: Int) {
  io.save_with(path, add => {
    add("time,name,host,value\n")
    for minute in first_minute..=last_minute {
      for host in 0..50 {
        add("{march_2026 + 60 * minute},jobs_total,web{host},{60 * minute * (host + 1)}\n")
      }
    }
  })
}

// A file for each five minutes, which also has the last `repeated` rows of the one before.
fn save_small_files(repeated: Int) -> List<Text> {
  header = "time" + List.filled_by(200, i => ",c{i}").join("") + "\n"
  List.filled_by(31 * 288, i => {
    var text = copy header
    for minute in max(5 * i - repeated, 0)..5 * i + 5 {
      text.add("{march_2026 + 60 * minute}{",{minute % 97}".repeat(200)}\n")
    }

    io.save("./{i}.csv", text, durable: false)
    "{i}.csv"
  })
}

fn explore_month(terminal: net.Conn, edit screen: tui.Pane) {
  wait_for(terminal, edit screen, "2026-03-01 00:00 – 2026-03-31 23:59 UTC")
  wait_for(terminal, edit screen, "100 ┤")  // The scale makes room for the spike.

  terminal.add("e".bytes)
  wait_for(terminal, edit screen, "96% covered  peak at 2026-03-18 00:00:01")
  expect_month_readings(terminal, edit screen)

  terminal.add("Y0 40\r".bytes)
  wait_for(terminal, edit screen, "fixed scale  change +18,748,793")
  wait_for(terminal, edit screen, "▲")  // The spike is off this scale, and still shows.
  expect_month_readings(terminal, edit screen)

  terminal.add("++++++++++".bytes)
  wait_for(terminal, edit screen, "2026-03-01 00:00:00 – 00:43:35 UTC")
  wait_for(terminal, edit screen, " 40 ┤")
  expect_month_readings(terminal, edit screen)
}

fn explore_hosts(terminal: net.Conn, edit screen: tui.Pane) {
  wait_for(terminal, edit screen, "2026-03-01 00:00 – 2026-03-31 23:59 UTC   series 1–3 of 50")

  terminal.add("e".bytes)
  wait_for(terminal, edit screen, "change +2,678,340  peak 1/s  avg 1/s")

  terminal.add("/WEB49\r".bytes)
  wait_for(terminal, edit screen, "1 of 50 match")
  wait_for(terminal, edit screen, "change +133,917,000  peak 50/s  avg 50/s")
}

fn explore_gauges(terminal: net.Conn, edit screen: tui.Pane) {
  wait_for(terminal, edit screen, "series 1–3 of 200")
  terminal.add("e".bytes)
  wait_for(terminal, edit screen, "change +19  peak 96  avg 47.9836")
}

fn start(command: exec.Command) -> exec.Child {
  options = exec.Start {
    input: :terminal,
    output: :terminal,
    error: :terminal,
    rows: 24,
    columns: 80,
    input_permit: exec.any_input(),
  }

  :started(child) = exec.start(command, options) else panic("it didn't start")
  child
}

// Starts the program, lets `explore` type into it, and then quits it.
fn run<E>(command: exec.Command, explore: fn(net.Conn, edit tui.Pane) fails E) {
  child = start(command)
  terminal = Exec.stream(child, :input) else panic("it has no terminal")
  var screen = tui.Pane.new(80, 24, 0)
  explore(terminal, edit screen)
  terminal.add("q".bytes)

  // Read to the end, since it can't end while the terminal's buffer is full.
  while tasks.limit_waits(60s, () => terminal.next()) is not none {}
  if not exec.wait_for_end(child) is :exited(0) { panic("it didn't end cleanly") }
}

fn expect_refusal(command: exec.Command, reason: Str) {
  child = start(command)
  terminal = Exec.stream(child, :input) else panic("it has no terminal")
  var screen = tui.Pane.new(80, 24, 0)
  wait_for(terminal, edit screen, reason)
  if not exec.wait_for_end(child) is :exited(1) { panic("it didn't exit with 1") }
}

fn time_of<E>(work: fn() fails E) -> Duration {
  began = Clock.monotonic()
  work()
  Clock.monotonic() - began
}

fn expect_within<E>(limit: Duration, work: fn() fails E) {
  taken = time_of(work)
  if taken > limit { panic("it took {taken}, and the limit is {limit}") }
}

fn open_small_files(program: Setting) {
  names = save_small_files(repeated: 0)

  // They have 10 seconds, which is five times what --apart takes. A slow machine gets longer.
  apart = time_of(
    () => run(
      "{program} --apart {exec.any_argument(names)}",
      (terminal, edit screen) => wait_for(terminal, edit screen, "0.csv: c0"),
    )
  )

  limit = max(10s, apart * 5)
  for order in [names, names.reversed()] {
    expect_within(limit, () => run("{program} {exec.any_argument(order)}", explore_gauges))
  }

  io.save("other.csv", "time,c7\n2026-03-15 00:00,500\n")
  expect_within(
    limit,
    () => expect_refusal(
      "{program} {exec.any_argument(names)} other.csv",
      "c7 has different values in 4032.csv and other.csv",
    ),
  )

  repeating = save_small_files(repeated: 1)
  expect_within(limit, () => run("{program} {exec.any_argument(repeating)}", explore_gauges))
}

fn main() {
  program = Env.get("PROGRAM") else panic("PROGRAM isn't set")
  save_month()
  run("{program} export.csv", (terminal, edit screen) => explore_month(terminal, edit screen))

  save_long("early.csv", 0, 16 * 1440)
  save_long("late.csv", 15 * 1440, 31 * 1440 - 1)
  run(
    "{program} late.csv early.csv",
    (terminal, edit screen) => explore_hosts(terminal, edit screen),
  )

  open_small_files(program)
}
