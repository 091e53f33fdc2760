// What each key does, and how the screen describes it.
import extra/tui { Key }
import ./app { CursorAction, ViewAction }
import ./plot
import ./prompt { Purpose }

pub type Command = view(ViewAction) | cursor(CursorAction) | ask(Purpose) | help | quit

// These are all of the keys, but for those that a dialog handles while it's open.
pub table command_for(key: Key) -> Command? {
  :left or :char('h')      => :view(:pan(:back))
  :right or :char('l')     => :view(:pan(:forward))
  :page_up                 => :view(:page(:back))
  :page_down               => :view(:page(:forward))
  :home                    => :view(:go_to_end(:back))
  :end                     => :view(:go_to_end(:forward))
  :char('+') or :char('=') => :view(:zoom_in)
  :char('-')               => :view(:zoom_out)
  :char('0')               => :view(:show_all)
  :up or :char('k')        => :view(:select(:back))
  :down or :char('j')      => :view(:select(:forward))
  :enter                   => :view(:toggle_alone)
  :char('z')               => :view(:show_cursors)
  :char('a')               => :cursor(:pick(:a))
  :char('b')               => :cursor(:pick(:b))
  :tab                     => :cursor(:pick_other)
  :char(',')               => :cursor(:step(:back))
  :char('.')               => :cursor(:step(:forward))
  :char('<')               => :cursor(:leap(:back))
  :char('>')               => :cursor(:leap(:forward))
  :char('[')               => :cursor(:to_sample(:back))
  :char(']')               => :cursor(:to_sample(:forward))
  :char('m')               => :cursor(:to_middle)
  :char('e')               => :cursor(:to_edges)
  :char('t')               => :ask(:time)
  :char('/')               => :ask(:search)
  :char('y')               => :ask(:scale(:selected))
  :char('Y')               => :ask(:scale(:matches))
  :char('?')               => :help
  :char('q')               => :quit
  else                     => none
}

pub const hints = "? help  q quit  ←→ pan  +- zoom  ↑↓ series  ,.<> move cursor  Tab other cursor"

pub const help: List<(Text, Text)> = [
  ("← →  h l", "pan"),
  ("PgUp PgDn", "pan by a screen"),
  ("Home End", "go to the start or the end"),
  ("+ -", "zoom around the active cursor"),
  ("0  z", "show everything, or zoom to the cursors"),
  ("↑ ↓  k j", "select a series"),
  ("Enter", "show it alone, or show them all again"),
  ("/", "search for series by name"),
  ("y", "fix the selected series' scale, or free it"),
  ("Y", "do that for all series, or a search's matches"),
  ("Tab  a b", "choose the active cursor"),
  (", .  < >", "move it by a step, or by ten"),
  ("[ ]", "move it to the previous or the next sample"),
  ("m  t", "move it to the middle, or to a time you type"),
  ("e", "put the cursors at the edges of the screen"),
  (plot.gap_mark, "marks missing data"),
  (plot.reset_mark, "marks a counter's reset"),
  (plot.gap_and_reset_mark, "marks a reset and missing data together"),
  (
    "{plot.above_mark} {plot.below_mark} {plot.above_and_below_mark}",
    "mark a line above its scale, below it, or both",
  ),
]
