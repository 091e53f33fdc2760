// Words the top row: the span of time on the screen, any search, and which series are shown.
import extra/tui
import ./app { App }
import ./times

// The screen has `count` series, and the first of them is the one at the position `top`.
pub fn text(app: App, top: Size, count: Size, width: Size) -> Text {
  span = "{times.rough_range(app.window.start, app.window.end)} UTC"
  first = app.matches.count(index => index <= top)
  page = if count > 1 { "{first}–{first + count - 1}" } else { "{first}" }
  is_paged = count < app.matches.size
  whole = if not app.search.is_empty() {
    search_heading(app, span, if is_paged { ", series {page}" } else { "" }, width)
  } else if is_paged {
    "{span}   series {page} of {app.matches.size}"
  } else {
    span
  }

  tui.truncate(whole, width)
}

// A narrow screen still has to say that series are hidden, so there the search comes first.
fn search_heading(app: App, span: Str, page: Str, width: Size) -> Text {
  count = "{app.matches.size} of {app.series.value.size} match{page}"
  for heading in ["{span}   search \"{app.search}\": {count}", "{span}   search: {count}"] {
    if tui.display_width(heading) <= width { return heading }
  }

  "search: {count}   {span}"
}
