// The whole screen: the plots, the bottom row and any dialog. It carries out the keys too.
import extra/term_ui as ui
import extra/tui { Style }
import ./app { App }
import ./keys { Command }
import ./plot_cache { Plots }
import ./prompt { Prompt }
import ./stack

pub data State {
  app: App,
  warnings: List<Text> = [],  // They take the place of the hints, until a key is pressed.
  dialog: Dialog = :closed,
  plots: Frozen<Plots>? = none,
}

pub type Dialog = closed | help | prompt(Prompt)

// This runs several times for each key, so the plots and the readings are kept until they change.
pub fn show(edit state: State) {
  ui.canvas((edit frame) => stack.draw(edit frame, edit state.app, edit state.plots))
  bottom_row(state.warnings)

  ui.intercept_keys(event => {
    if event is :key(_, _) { state.warnings.clear() }
    false  // The key still does its job.
  })

  ui.on_event(event => {
    :key(key, :plain) = event else return false
    state.obey(keys.command_for(key) else return false)
    true
  })

  is_done = match edit state.dialog {
    :closed => false
    :help => help_dialog()
    :prompt(open) => open.show(edit state.app)
  }

  if is_done { state.dialog = :closed }
}

fn State.obey(edit self, command: Command) {
  match command {
    :view(action) => @app.apply(:view(action))
    :cursor(action) => @app.apply(:cursor(action))
    :ask(purpose) => @dialog = :prompt(Prompt.new(purpose, @app))
    :help => @dialog = :help
    :quit => ui.quit()
  }
}

// On a narrow screen, the first warning is cut short to leave room for the count.
fn bottom_row(warnings: [Text]) {
  first = warnings.first() else return ui.label(keys.hints, style: Style { dim: true })
  style = Style { color: :yellow, bold: true }
  ui.row(gap: 1, () => {
    ui.label(first, style, width: :fill)
    if warnings.size > 1 { ui.label("({warnings.size.with_commas()} warnings)", style) }
  })
}

// Returns true when the user closes it.
fn help_dialog() -> Bool {
  var is_done = false
  ui.dialog("help", "Keys (Esc closes this)", width: :fixed(62), () => {
    for (shown, meaning) in keys.help {
      ui.row(() => {
        ui.label(shown, style: Style { bold: true }, width: :fixed(12))
        ui.label(meaning)
      })
    }

    if ui.is_pressed(:escape) or ui.is_pressed(:char('?')) or ui.is_pressed(:char('q')) {
      is_done = true
    }
  })

  is_done
}
