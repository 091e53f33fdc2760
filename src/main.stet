// stackplot FILE...
//
// Plots the series in some CSV exports, until the user quits.
import cli
import io
import screen_io { ScreenIo }
import system
import terminal
import extra/term_ui as ui
import ./app { App }
import ./bad_export { BadExport }
import ./files
import ./kinds { Kinds }
import ./view

// Plots the measurements in CSV files, on one time axis. A file has a column of times, and then a
// column for each series, or else a name, any labels and a value.
data Options {
  files: Files,
  // treat this series as a counter, with any labels, as if it ended in _total
  counters: List<Text>,
  gauges: List<Text>,  // treat this series as a gauge, with any labels, whatever its name
  apart: Bool,         // keep each file's series separate, even if they have the same name
} where not counters.any(name => gauges.has(name)), "a series can't be both a counter and a gauge"

type Files = List<cli.File> where it.size > 0

Options is cli.Cli {
  files as "FILE", counters as "-c --counter NAME", gauges as "-g --gauge NAME"
}

// How long the program has to finish after a signal such as SIGTERM.
const time_to_stop = 5s

fn load(options: Options) -> files.Opened {
  kinds = Kinds { counters: options.counters, gauges: options.gauges }
  names = options.files.map(file => Text(file.text()))
  files.open(
    names,
    files.Choices { kinds, is_apart: options.apart },
    i => io.read_text(options.files[i].path()),
  )
}

// Takes over the terminal, runs the view until it ends, and then puts the terminal back.
fn run_on_screen(edit state: view.State) -> ui.Ending {
  // With the mouse off, the terminal lets the user select a reading and copy it.
  options = ui.Options { uses_mouse: false }
  (ending, received) = terminal.full_screen(time_to_stop, screen => with ScreenIo = screen.io() {
    ui.run(edit state, options, (edit draft, edit provider) => with ui.View = edit provider {
      view.show(edit draft)
    })
  })

  // If a signal stopped the program, it exits by that signal once main has returned.
  if received is some(signal) { Signals.exit_with_signal(signal) }
  ending
}

fn main() -> u8 {
  options = cli.read<Options>("stackplot") catch e { return cli.report(e) }
  opened = load(options) catch e {
    return match e {
      io.Error(reason) => io.report(1, "stackplot: {reason}")
      BadExport(bad) => io.report(1, "stackplot: {system.unquoted_line(bad.message)}")
    }
  }

  var state = view.State { app: App.new(take opened.series), warnings: opened.warnings }
  ending = run_on_screen(edit state) catch e {
    return io.report(1, "stackplot: can't use the terminal: {e}")
  }

  for warning in opened.warnings { Log.line(system.unquoted_line(warning)) }

  match ending {
    :quit => 0
    :interrupted => 130  // as a shell reports Ctrl-C
  }
}
