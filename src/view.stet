// What the screen shows, and what each key does.
import extra/term_ui as ui
import extra/tui { Key, Style }
import ./app { Action, App }
import ./plot
import ./prompt { Prompt }
import ./stack

pub data State {
  app: App,
  warnings: List<Text> = [],  // They take the place of the hints, until a key is pressed.
  dialog: Dialog = :closed,
  plots: Frozen<stack.Plots>? = none,
}

pub type Dialog = closed | help | prompt(Prompt)

pub const hints = "? help  q quit  ←→ pan  +- zoom  ↑↓ series  ,.<> move cursor  Tab other cursor"

const key_help: List<(Text, Text)> = [
  ("← →  h l", "pan"),
  ("PgUp PgDn", "pan by a screen"),
  ("Home End", "go to the start or the end"),
  ("+ -", "zoom around the active cursor"),
  ("0  z", "show everything, or zoom to the cursors"),
  ("↑ ↓  k j", "select a series"),
  ("Enter", "show it alone, or show them all again"),
  ("/", "search for series by name"),
  ("y", "fix the selected series' scale, or free it"),
  ("Y", "do that for all series, or a search's matches"),
  ("Tab  a b", "choose the active cursor"),
  (", .  < >", "move it by a step, or by ten"),
  ("[ ]", "move it to the previous or the next sample"),
  ("m  t", "move it to the middle, or to a time you type"),
  ("e", "put the cursors at the edges of the screen"),
  (plot.gap_mark, "marks missing data"),
  (plot.reset_mark, "marks a counter's reset"),
  (plot.gap_and_reset_mark, "marks a reset and missing data together"),
  (
    "{plot.above_mark} {plot.below_mark} {plot.above_and_below_mark}",
    "mark a line above its scale, below it, or both",
  ),
]

table action_for(key: Key) -> Action? {
  :left or :char('h')      => :view(:pan(:back))
  :right or :char('l')     => :view(:pan(:forward))
  :page_up                 => :view(:page(:back))
  :page_down               => :view(:page(:forward))
  :home                    => :view(:go_to_end(:back))
  :end                     => :view(:go_to_end(:forward))
  :char('+') or :char('=') => :view(:zoom_in)
  :char('-')               => :view(:zoom_out)
  :char('0')               => :view(:show_all)
  :up or :char('k')        => :view(:select(:back))
  :down or :char('j')      => :view(:select(:forward))
  :enter                   => :view(:toggle_alone)
  :char('z')               => :view(:show_cursors)
  :char('a')               => :cursor(:pick(:a))
  :char('b')               => :cursor(:pick(:b))
  :tab                     => :cursor(:pick_other)
  :char(',')               => :cursor(:step(:back))
  :char('.')               => :cursor(:step(:forward))
  :char('<')               => :cursor(:leap(:back))
  :char('>')               => :cursor(:leap(:forward))
  :char('[')               => :cursor(:to_sample(:back))
  :char(']')               => :cursor(:to_sample(:forward))
  :char('m')               => :cursor(:to_middle)
  :char('e')               => :cursor(:to_edges)
  else                     => none
}

// This runs several times for each key, so the plots and the readings are kept until they change.
pub fn show(edit state: State) {
  ui.canvas((edit frame) => stack.draw(edit frame, edit state.app, edit state.plots))
  bottom_row(state.warnings)

  ui.intercept_keys(event => {
    if event is :key(_, _) { state.warnings.clear() }
    false  // The key still does its job.
  })

  if ui.is_pressed(:char('q')) { ui.quit() }
  if ui.is_pressed(:char('?')) { state.dialog = :help }
  if ui.is_pressed(:char('/')) { state.dialog = :prompt(Prompt.new(:search, state.app)) }
  if ui.is_pressed(:char('y')) {
    state.dialog = :prompt(Prompt.new(:scale(:selected), state.app))
  }

  if ui.is_pressed(:char('Y')) {
    state.dialog = :prompt(Prompt.new(:scale(:matches), state.app))
  }

  if ui.is_pressed(:char('t')) { state.dialog = :prompt(Prompt.new(:time, state.app)) }

  ui.on_event(event => {
    :key(key, :plain) = event else return false
    state.app.apply(action_for(key) else return false)
    true
  })

  is_done = match edit state.dialog {
    :closed => false
    :help => help_dialog()
    :prompt(open) => open.show(edit state.app)
  }

  if is_done { state.dialog = :closed }
}

// On a narrow screen, the first warning is cut short to leave room for the count.
fn bottom_row(warnings: [Text]) {
  first = warnings.first() else return ui.label(hints, style: Style { dim: true })
  style = Style { color: :yellow, bold: true }
  ui.row(gap: 1, () => {
    ui.label(first, style, width: :fill)
    if warnings.size > 1 { ui.label("({warnings.size.with_commas()} warnings)", style) }
  })
}

// Returns true when the user closes it.
fn help_dialog() -> Bool {
  var is_done = false
  ui.dialog("help", "Keys (Esc closes this)", width: :fixed(62), () => {
    for (keys, meaning) in key_help {
      ui.row(() => {
        ui.label(keys, style: Style { bold: true }, width: :fixed(12))
        ui.label(meaning)
      })
    }

    if ui.is_pressed(:escape) or ui.is_pressed(:char('?')) or ui.is_pressed(:char('q')) {
      is_done = true
    }
  })

  is_done
}
