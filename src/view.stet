// What the screen shows, and what each key does.
import extra/term_ui as ui
import extra/tui { Key, Style }
import ./app { Action, App }
import ./stack

const hints = "←→ pan  +- zoom  ,.<> move cursor  Tab other cursor  ↑↓ series  q quit"

table action_for(key: Key) -> Action? {
  :left or :char('h')      => :view(:pan(:back))
  :right or :char('l')     => :view(:pan(:forward))
  :page_up                 => :view(:page(:back))
  :page_down               => :view(:page(:forward))
  :home                    => :view(:go_to_end(:back))
  :end                     => :view(:go_to_end(:forward))
  :char('+') or :char('=') => :view(:zoom_in)
  :char('-')               => :view(:zoom_out)
  :char('0')               => :view(:show_all)
  :up or :char('k')        => :view(:select(:back))
  :down or :char('j')      => :view(:select(:forward))
  :enter                   => :view(:toggle_alone)
  :char('z')               => :view(:show_cursors)
  :char('a')               => :cursor(:pick(:a))
  :char('b')               => :cursor(:pick(:b))
  :tab                     => :cursor(:pick_other)
  :char(',')               => :cursor(:step(:back))
  :char('.')               => :cursor(:step(:forward))
  :char('<')               => :cursor(:leap(:back))
  :char('>')               => :cursor(:leap(:forward))
  :char('[')               => :cursor(:to_sample(:back))
  :char(']')               => :cursor(:to_sample(:forward))
  :char('m')               => :cursor(:to_middle)
  :char('e')               => :cursor(:to_edges)
  else                     => none
}

// This runs several times for each key, so whatever reads the samples is inside a canvas, which is
// only drawn once.
pub fn show(edit app: App) {
  ui.canvas((edit frame) => stack.draw(edit frame, app))
  ui.label(hints, style: Style { dim: true })

  if ui.is_pressed(:char('q')) { ui.quit() }
  ui.on_event(event => {
    :key(key, :plain) = event else return false
    app.apply(action_for(key) else return false)
    true
  })
}
