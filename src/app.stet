// What the user is looking at, and what she can do. This knows nothing about the screen's size.
import ./measure { Readings }
import ./scale { Bounds }
import ./series { Series }
import ./time_axis
import ./window { Window }

pub table Direction | sign: Int {
  back              | -1
  forward           | 1
}

pub table Cursor | label: Str {
  a              | "A"
  b              | "B"
}

pub type Action = view(ViewAction) | cursor(CursorAction)

// These change what's on the screen, and never what's measured.
pub type ViewAction =
  | pan(Direction)
  | page(Direction)
  | go_to_end(Direction)
  | zoom_in
  | zoom_out
  | show_all
  | show_cursors
  | select(Direction)
  | toggle_alone

pub type CursorAction =
  | pick(Cursor)
  | pick_other
  | step(Direction)
  | leap(Direction)
  | to_sample(Direction)
  | to_middle
  | to_edges

// Which series a scale is for.
pub type Target = selected | matches

// The series are shared, since the interface copies the App for each key. A cursor is a moment and
// not a column, so it means the same at every zoom.
pub type App {
  pub readonly series: Frozen<List<Series>>,
  // the times of the first and the last sample of all, which bound the cursors
  pub readonly first_sample_at: Moment,
  pub readonly last_sample_at: Moment,
  pub readonly window: Window,
  pub readonly search: Text = "",
  pub readonly matches: List<Size>,  // the positions of the series that the search lets through
  pub readonly selected: Size = 0,
  pub readonly is_alone: Bool = false,  // whether the selected series has the screen to itself
  pub readonly scales: List<Bounds?>,   // each series' scale, if the user has fixed it
  pub readonly a: Moment,
  pub readonly b: Moment,
  pub readonly active: Cursor = :a,  // the one that the keys move
  // each series' readings, if they've been asked for since a cursor moved
  measured: List<Readings?>,
}
  claim @selected < @series.value.size and @measured.size == @series.value.size
  claim @scales.size == @series.value.size
  claim every i, kept in @measured {
    if kept is some(known) { identical(known, measure.between(@series.value[i], @a, @b)) }
  }
  claim are_matches(@matches, @series.value, @search) and @matches.has(@selected)
  // No cursor is ever before the first sample or after the last.
  claim is_among_samples(@a, @series.value) and is_among_samples(@b, @series.value)
  claim is_among_samples(@first_sample_at, @series.value)
    and is_among_samples(@last_sample_at, @series.value)

spec fn is_among_samples(at: Moment, all: [Series]) -> Bool {
  (any one in all {
    any sample in one.samples { sample.at <= at }
  })
    and any one in all {
      any sample in one.samples { at <= sample.at }
    }
}

spec fn is_match(one: Series, text: Str) -> Bool {
  one.name.lower_ascii().contains(text.lower_ascii())
}

// These are the positions of all the series that match and no others, in order.
spec fn are_matches(found: [Size], all: [Series], text: Str) -> Bool {
  (every index in found { index < all.size and is_match(all[index], text) })
    and (every index in 0..all.size {
      if is_match(all[index], text) { found.has(index) }
    })
    and every i in 0..found.size {
      every j in 0..i { found[j] < found[i] }
    }
}

const pans_per_window = 8
const most_steps_per_window = 120
const steps_per_leap = 10

// At least one of the series must have a sample.
pub fn App.new(take all: List<Series>) -> App {
  require not all.is_empty()

  claim every fixed in result.scales { fixed is none }

  first_sample_at =
    all.filter_map(one => one.samples.first()?.at).min() else panic("there's a sample")
  last_sample_at =
    all.filter_map(one => one.samples.last()?.at).max() else panic("there's a sample")
  window = Window.new(first_sample_at, last_sample_at)
  third = window.span() / 3
  a = nearest(
    (window.start + third).round_down(cursor_step(window)),
    first_sample_at,
    last_sample_at,
  )
  b = nearest((window.end - third).round_up(cursor_step(window)), first_sample_at, last_sample_at)
  matches = matching(all, "")
  prove appears_at(all[0].name.lower_ascii(), "".lower_ascii(), 0)
  App {
    scales: List.filled(all.size, none),
    measured: List.filled(all.size, none),
    series: Frozen.of(all),
    first_sample_at,
    last_sample_at,
    window,
    matches,
    a,
    b,
  }
}

fn matching(all: [Series], text: Str) -> List<Size> {
  claim are_matches(result, all, text)

  wanted = text.lower_ascii()
  var found = List<Size>()
  for i, one in all {
    if one.name.lower_ascii().contains(wanted) { found.push(i) }
  }

  found
}

// Shows only the series whose names contain the text. If none does, it returns false.
pub fn App.search_for(edit self, text: Str) -> Bool {
  claim result == any one in @series.value { is_match(one, text) }
  claim if result { @search == text } else { identical(self, old self) }
  claim if result {
    @selected
      == if is_match(@series.value[old @selected], text) { old @selected } else { @matches[0] }
  }

  // A search never moves the view or a cursor, and changes no reading or fixed scale.
  claim identical(self, App { ..old self, search: @search, matches: @matches, selected: @selected })

  found = matching(@series.value, text)
  if found.is_empty() { return false }
  if not found.has(@selected) { @selected = found[0] }
  (@search, @matches) = (text, found)
  true
}

// With no bounds, it gives the scales back to the plotter.
pub fn App.set_scale(edit self, target: Target, bounds: Bounds?) {
  claim every i, one in @series.value {
    is_meant = match target {
      :selected => i == @selected
      :matches => @search.is_empty() or is_match(one, @search)
    }

    identical(@scales[i], if is_meant { bounds } else { (old @scales)[i] })
  }

  // It moves neither the view nor a cursor, and changes no reading.
  claim identical(self, App { ..old self, scales: @scales })

  prove if @search.is_empty() {
    every one in @series.value { is_match(one, @search) }
  }

  match target {
    :selected => @scales[@selected] = bounds
    :matches => for done, index in @matches {
      invariant every i, fixed in @scales {
        identical(fixed, if @matches[..done].has(i) { bounds } else { (old @scales)[i] })
      }

      @scales[index] = bounds
    }
  }
}

// The selected series' position among the matches.
pub fn App.selected_match(self) -> Size {
  @matches.find(@selected) else panic("the selected series matches")
}

// A cursor stops at multiples of this, so it lands on round times.
fn cursor_step(window: Window) -> Duration {
  time_axis.round_length(window.span() / most_steps_per_window)
}

pub fn App.moment_of(self, cursor: Cursor) -> Moment {
  match cursor {
    :a => @a
    :b => @b
  }
}

pub fn App.selected_series(self) -> read Series { @series.value[@selected] }

pub fn App.readings(edit self, index: Size) -> Readings {
  require index < @series.value.size

  // The readings depend on the samples and the cursors, and on nothing else.
  claim identical(result, measure.between(@series.value[index], @a, @b))
  claim identical(self, App { ..old self, measured: @measured })

  if @measured[index] is some(known) { return known }
  readings = measure.between(@series.value[index], @a, @b)
  @measured[index] = readings
  readings
}

pub fn App.apply(edit self, action: Action) {
  // Nothing changes the samples or a fixed scale, and no pan or zoom moves a cursor.
  claim identical(@series, old @series) and identical(@scales, old @scales)
  claim if action is :view(_) { @a == old @a and @b == old @b }

  match action {
    :view(change) => @change_view(change)
    :cursor(change) => @change_cursor(change)
  }
}

fn App.change_view(edit self, action: ViewAction) {
  span = @window.span()
  match action {
    :pan(direction) => @window = @window.panned(span / pans_per_window * direction.sign)
    :page(direction) => @window = @window.panned(span * direction.sign)
    :go_to_end(:back) => @window = @window.at_start()
    :go_to_end(:forward) => @window = @window.at_end()
    :zoom_in => @window = @window.zoomed(span / 2, @zoom_anchor())
    :zoom_out => @window = @window.zoomed(span * 2, @zoom_anchor())
    :show_all => @window = @window.whole()
    :show_cursors => {
      border = (@b - @a).abs() / 10
      @window = @window.showing(min(@a, @b) - border, max(@a, @b) + border)
    }
    :select(direction) =>
      @selected = @matches[(@selected_match() + direction.sign).clamp(0, @matches.size - 1)]
    :toggle_alone => @is_alone = not @is_alone
  }
}

fn App.zoom_anchor(self) -> Moment {
  at = @moment_of(@active)
  if @window.has(at) { at } else { @window.middle() }
}

fn App.change_cursor(edit self, action: CursorAction) {
  at = @moment_of(@active)
  step = cursor_step(@window)
  match action {
    :pick(cursor) => @active = cursor
    :pick_other => @active = if @active is :a { :b } else { :a }
    :step(direction) => @move_cursor(stepped(at, step, direction, 1))
    :leap(direction) => @move_cursor(stepped(at, step, direction, steps_per_leap))
    :to_sample(direction) => @move_cursor(next_sample(@selected_series(), at, direction) else at)
    :to_middle => @move_cursor(@window.middle().round_down(step))
    :to_edges => @set_cursors(@window.start, @window.end)
  }
}

fn stepped(at: Moment, step: Duration, direction: Direction, count: Int) -> Moment {
  require step > 0s

  match direction {
    :back => at.round_up(step) - step * count
    :forward => at.round_down(step) + step * count
  }
}

fn next_sample(one: Series, at: Moment, direction: Direction) -> Moment? {
  index = match direction {
    :back => one.count_before(at) - 1
    :forward => one.count_through(at)
  }

  one.samples.get(index)?.at
}

// Moves the active cursor, which stops at the ends of the data. The window follows it.
pub fn App.move_cursor(edit self, to: Moment) {
  claim identical(@scales, old @scales)

  match @active {
    :a => @set_cursors(to, @b)
    :b => @set_cursors(@a, to)
  }

  @window = @window.revealing(@moment_of(@active))
}

fn App.set_cursors(edit self, a: Moment, b: Moment) {
  (@a, @b) =
    (nearest(a, @first_sample_at, @last_sample_at), nearest(b, @first_sample_at, @last_sample_at))
  @measured = List.filled(@measured.size, none)
}

// Returns the moment between `from` and `to` that's nearest to `at`.
fn nearest(at: Moment, from: Moment, to: Moment) -> Moment { min(max(at, from), to) }
