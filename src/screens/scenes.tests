// The screens that several of these files start from, and their helpers.
import ../app { Cursor }
import ../screen { Screen }
import ../series { Series }

// Shows all of one series, with the cursors at these seconds.
pub fn screen_between(one: Series, a: Int, b: Int, active: Cursor = :a) -> Text {
  var screen = Screen.of([one], (80, 20))
  screen.put_cursors(a, b)
  screen.after(active.name)
}
