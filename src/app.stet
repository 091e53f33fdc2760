// What the user is looking at, and what she can do. This knows nothing about the screen's size.
import ./series { Series }
import ./window { Window }

pub type Direction = back | forward

pub type Action =
  | pan(Direction)
  | page(Direction)
  | go_to_end(Direction)
  | zoom_in
  | zoom_out
  | show_all
  | select(Direction)
  | toggle_alone

// The series are shared, since the interface copies the App for each key.
pub type App {
  pub readonly series: Frozen<List<Series>>,
  pub readonly window: Window,
  pub readonly selected: Size = 0,
  pub readonly is_alone: Bool = false,  // whether the selected series has the screen to itself
}
  claim @selected < @series.value.size

// A pan moves by the window's span over this.
const pans_per_window = 8

// At least one of the series must have a sample.
pub fn App.new(take all: List<Series>) -> App {
  require not all.is_empty()

  earliest = all.filter_map(one => one.samples.first()?.at).min() else panic("there's a sample")
  latest = all.filter_map(one => one.samples.last()?.at).max() else panic("there's a sample")
  App { series: Frozen.of(all), window: Window.new(earliest, latest) }
}

fn Direction.sign(self) -> Int {
  if self is :back { -1 } else { 1 }
}

pub fn App.apply(edit self, action: Action) {
  span = @window.span()
  match action {
    :pan(direction) => @window = @window.panned(span / pans_per_window * direction.sign())
    :page(direction) => @window = @window.panned(span * direction.sign())
    :go_to_end(:back) => @window = @window.revealing(@window.earliest)
    :go_to_end(:forward) => @window = @window.revealing(@window.latest)
    :zoom_in => @window = @window.zoomed(span / 2, @window.middle())
    :zoom_out => @window = @window.zoomed(span * 2, @window.middle())
    :show_all => @window = @window.showing(@window.earliest, @window.latest)
    :select(direction) =>
      @selected = (@selected + direction.sign()).clamp(0, @series.value.size - 1)
    :toggle_alone => @is_alone = not @is_alone
  }
}
