// What the screen shows, and what each key does.
import extra/term_ui as ui
import extra/tui { Key, Style }
import ./app { Action, App, Target }
import ./plot
import ./scale { BadBounds, Bounds }
import ./stack
import ./times

pub data State {
  app: App,
  warnings: List<Text> = [],  // They take the place of the hints, until a key is pressed.
  dialog: Dialog = :closed,
  plots: Frozen<stack.Plots>? = none,
}

pub type Dialog = closed | help | time(TimeEntry) | search(SearchEntry) | scale(ScaleEntry)
pub data TimeEntry { typed: Text, was_refused: Bool = false }
pub data SearchEntry { typed: Text = "", unmatched: Text? = none }
pub data ScaleEntry { target: Target, typed: Text = "", refusal: BadBounds? = none }

pub const hints = "? help  q quit  ←→ pan  +- zoom  ↑↓ series  ,.<> move cursor  Tab other cursor"

const key_help: List<(Text, Text)> = [
  ("← →  h l", "pan"),
  ("PgUp PgDn", "pan by a screen"),
  ("Home End", "go to the start or the end"),
  ("+ -", "zoom around the active cursor"),
  ("0  z", "show everything, or zoom to the cursors"),
  ("↑ ↓  k j", "select a series"),
  ("Enter", "show it alone, or show them all again"),
  ("/", "search for series by name"),
  ("y", "fix the selected series' scale, or free it"),
  ("Y", "do that for all series, or a search's matches"),
  ("Tab  a b", "choose the active cursor"),
  (", .  < >", "move it by a step, or by ten"),
  ("[ ]", "move it to the previous or the next sample"),
  ("m  t", "move it to the middle, or to a time you type"),
  ("e", "put the cursors at the edges of the screen"),
  (plot.gap_mark, "marks missing data"),
  (plot.reset_mark, "marks a counter's reset"),
  (plot.gap_and_reset_mark, "marks a reset and missing data together"),
  (
    "{plot.above_mark} {plot.below_mark} {plot.above_and_below_mark}",
    "mark a line above its scale, below it, or both",
  ),
]

table action_for(key: Key) -> Action? {
  :left or :char('h')      => :view(:pan(:back))
  :right or :char('l')     => :view(:pan(:forward))
  :page_up                 => :view(:page(:back))
  :page_down               => :view(:page(:forward))
  :home                    => :view(:go_to_end(:back))
  :end                     => :view(:go_to_end(:forward))
  :char('+') or :char('=') => :view(:zoom_in)
  :char('-')               => :view(:zoom_out)
  :char('0')               => :view(:show_all)
  :up or :char('k')        => :view(:select(:back))
  :down or :char('j')      => :view(:select(:forward))
  :enter                   => :view(:toggle_alone)
  :char('z')               => :view(:show_cursors)
  :char('a')               => :cursor(:pick(:a))
  :char('b')               => :cursor(:pick(:b))
  :tab                     => :cursor(:pick_other)
  :char(',')               => :cursor(:step(:back))
  :char('.')               => :cursor(:step(:forward))
  :char('<')               => :cursor(:leap(:back))
  :char('>')               => :cursor(:leap(:forward))
  :char('[')               => :cursor(:to_sample(:back))
  :char(']')               => :cursor(:to_sample(:forward))
  :char('m')               => :cursor(:to_middle)
  :char('e')               => :cursor(:to_edges)
  else                     => none
}

// This runs several times for each key, so the plots and the readings are kept until they change.
pub fn show(edit state: State) {
  ui.canvas((edit frame) => stack.draw(edit frame, edit state.app, edit state.plots))
  bottom_row(state.warnings)

  ui.intercept_keys(event => {
    if event is :key(_, _) { state.warnings.clear() }
    false  // The key still does its job.
  })

  if ui.is_pressed(:char('q')) { ui.quit() }
  if ui.is_pressed(:char('?')) { state.dialog = :help }
  if ui.is_pressed(:char('/')) { state.dialog = :search(SearchEntry {}) }
  if ui.is_pressed(:char('y')) { state.dialog = :scale(ScaleEntry { target: :selected }) }
  if ui.is_pressed(:char('Y')) { state.dialog = :scale(ScaleEntry { target: :matches }) }
  if ui.is_pressed(:char('t')) {
    state.dialog = :time(TimeEntry { typed: times.in_full(state.app.moment_of(state.app.active)) })
  }

  ui.on_event(event => {
    :key(key, :plain) = event else return false
    state.app.apply(action_for(key) else return false)
    true
  })

  is_done = match edit state.dialog {
    :closed => false
    :help => help_dialog()
    :time(entry) => time_dialog(edit state.app, edit entry)
    :search(entry) => search_dialog(edit state.app, edit entry)
    :scale(entry) => scale_dialog(edit state.app, edit entry)
  }

  if is_done { state.dialog = :closed }
}

// On a narrow screen, the first warning is cut short to leave room for the count.
fn bottom_row(warnings: [Text]) {
  first = warnings.first() else return ui.label(hints, style: Style { dim: true })
  style = Style { color: :yellow, bold: true }
  ui.row(gap: 1, () => {
    ui.label(first, style, width: :fill)
    if warnings.size > 1 { ui.label("({warnings.size.with_commas()} warnings)", style) }
  })
}

// Returns true when the user closes it.
fn help_dialog() -> Bool {
  var is_done = false
  ui.dialog("help", "Keys (Esc closes this)", width: :fixed(62), () => {
    for (keys, meaning) in key_help {
      ui.row(() => {
        ui.label(keys, style: Style { bold: true }, width: :fixed(12))
        ui.label(meaning)
      })
    }

    if ui.is_pressed(:escape) or ui.is_pressed(:char('?')) or ui.is_pressed(:char('q')) {
      is_done = true
    }
  })

  is_done
}

// Returns true when the user has moved the cursor, or given up.
fn time_dialog(edit app: App, edit entry: TimeEntry) -> Bool {
  var is_done = false
  ui.dialog("time", "Move cursor {app.active.label} to (UTC)", () => {
    if ui.text_input("time", edit entry.typed) {
      if typed_time(app, entry.typed.trim()) is some(at) {
        app.move_cursor(at)
        is_done = true
      } else {
        entry.was_refused = true
      }
    }

    if entry.was_refused {
      ui.label("Write it like 2026-03-04 12:30.", style: Style { color: :red })
    }

    if ui.is_pressed(:escape) { is_done = true }
  })

  is_done
}

// A number is only a Unix time if the file has that time, so 1230 doesn't send a cursor to 1970.
fn typed_time(app: App, text: Str) -> Moment? {
  if times.parse(text, :unix_times) is some(at) and app.earliest <= at <= app.latest { return at }

  times.parse(text, :dates)
}

// Returns true when the user has found something, or given up.
fn search_dialog(edit app: App, edit entry: SearchEntry) -> Bool {
  var is_done = false
  ui.dialog("search", "Search (empty shows all)", () => {
    if ui.text_input("search", edit entry.typed) {
      if app.search_for(entry.typed) { is_done = true } else { entry.unmatched = entry.typed }
    }

    if entry.unmatched is some(text) {
      ui.label("Nothing matches \"{text}\".", style: Style { color: :red })
    }

    if ui.is_pressed(:escape) { is_done = true }
  })

  is_done
}

// Returns true when the user has fixed or freed the scale, or given up.
fn scale_dialog(edit app: App, edit entry: ScaleEntry) -> Bool {
  whose = match entry.target {
    :selected => "this series"
    :matches => if app.search.is_empty() { "every series" } else { "every match" }
  }

  var is_done = false
  ui.dialog("scale", "Scale of {whose} (empty frees)", () => {
    if ui.text_input("scale", edit entry.typed) {
      {
        app.set_scale(
          entry.target,
          if entry.typed.is_blank() { none } else { Bounds.parse(entry.typed) },
        )
        is_done = true
      } catch refusal {
        entry.refusal = refusal
      }
    }

    if entry.refusal is some(refusal) { ui.text(refusal.message, style: Style { color: :red }) }
    if ui.is_pressed(:escape) { is_done = true }
  })

  is_done
}
