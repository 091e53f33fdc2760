// What the screen shows, and what each key does.
import extra/term_ui as ui
import extra/tui { Key, Style }
import ./app { Action, App }
import ./stack

const hints = "←→ pan  +- zoom  ↑↓ series  q quit"

table action_for(key: Key) -> Action? {
  :left or :char('h')      => :pan(:back)
  :right or :char('l')     => :pan(:forward)
  :page_up                 => :page(:back)
  :page_down               => :page(:forward)
  :home                    => :go_to_end(:back)
  :end                     => :go_to_end(:forward)
  :char('+') or :char('=') => :zoom_in
  :char('-')               => :zoom_out
  :char('0')               => :show_all
  :up or :char('k')        => :select(:back)
  :down or :char('j')      => :select(:forward)
  :enter                   => :toggle_alone
  else                     => none
}

// This runs several times for each key, so whatever reads the samples is inside a canvas, which is
// only drawn once.
pub fn show(edit app: App) {
  ui.canvas((edit frame) => stack.draw(edit frame, app))
  ui.label(hints, style: Style { dim: true })

  if ui.is_pressed(:char('q')) { ui.quit() }
  ui.on_event(event => {
    :key(key, :plain) = event else return false
    app.apply(action_for(key) else return false)
    true
  })
}
