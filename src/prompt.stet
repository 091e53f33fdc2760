// The dialog that asks for a line of text. It stays open, with the reason, if that's refused.
import extra/term_ui as ui
import extra/tui { Style }
import ./app { App, Target }
import ./scale { Bounds }
import ./times

pub type Purpose = time | search | scale(Target)

// `refusal` is why the text that was last entered couldn't be used.
pub type Prompt { purpose: Purpose, typed: Text, refusal: Text? = none }

pub fn Prompt.new(purpose: Purpose, app: App) -> Prompt {
  typed = match purpose {
    :time => times.in_full(app.moment_of(app.active))
    :search | :scale(_) => ""
  }

  Prompt { purpose, typed }
}

// Returns true when the text has been used, or the user has given up.
pub fn Prompt.show(edit self, edit app: App) -> Bool {
  var is_done = false
  (name, title) = name_and_title(@purpose, app)
  ui.dialog(name, title, () => {
    if ui.text_input(name, edit @typed) {
      is_done = true
      submit(edit app, @purpose, @typed) catch refused {
        (is_done, @refusal) = (false, refused.reason)
      }
    }

    if @refusal is some(reason) { show_refusal(@purpose, reason) }
    if ui.is_pressed(:escape) { is_done = true }
  })

  is_done
}

fn name_and_title(purpose: Purpose, app: App) -> (Text, Text) {
  match purpose {
    :time => ("time", "Move cursor {app.active.label} to (UTC)")
    :search => ("search", "Search (empty shows all)")
    :scale(target) => ("scale", "Scale of {whose_scale(target, app)} (empty frees)")
  }
}

fn whose_scale(target: Target, app: App) -> Text {
  match target {
    :selected => "this series"
    :matches => if app.search.is_empty() { "every series" } else { "every match" }
  }
}

// A scale's reason wraps, since it's too long for the narrowest screen. A search's is cut to one
// row, since it repeats whatever was typed.
fn show_refusal(purpose: Purpose, reason: Str) {
  style = Style { color: :red }
  match purpose {
    :scale(_) => ui.text(reason, style)
    :time | :search => ui.label(reason, style)
  }
}

data Refused { reason: Text }

// Does what the text asks. If it's refused, nothing has changed.
fn submit(edit app: App, purpose: Purpose, typed: Str) {
  match purpose {
    :time => {
      at = typed_time(app, typed.trim())
        else fail Refused { reason: "Write it like 2026-03-04 12:30." }
      app.move_cursor(at)
    }
    :search => if not app.search_for(typed) {
      fail Refused { reason: "Nothing matches \"{typed}\"." }
    }
    :scale(target) => app.set_scale(target, typed_bounds(typed))
  }
}

// A number is only a Unix time if the file has that time, so 1230 doesn't send a cursor to 1970.
fn typed_time(app: App, text: Str) -> Moment? {
  if times.parse(text, :unix_times) is some(at)
      and app.first_sample_at <= at <= app.last_sample_at {
    return at
  }

  times.parse(text, :dates)
}

// Blank text frees the scale.
fn typed_bounds(text: Str) -> Bounds? {
  if text.is_blank() { return none }
  Bounds.parse(text) catch bad { fail Refused { reason: bad.message } }
}
