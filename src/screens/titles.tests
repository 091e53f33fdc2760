// The name and the readings above each plot.
import random
import ../fixtures { pick, series_of }
import ../readout
import ../screen { Screen }
import ../series { Kind }

test "a terabyte disk has all of its readings on 80 columns" {
  disk = series_of(:gauge, [(0, 3_900_787_030_016.0), (60, 3_500_787_030_016.0)], "disk_free_bytes")
  screen = Screen.of([disk], (80, 24)).after("e")
  expect screen.contains("change -400,000,000,000  peak 3,900,787,030,016  avg 3,700,787,030,016")
}

test "series whose names only differ at the end can be told apart" {
  names = [200, 500].map(code => `http_requests_total{job="api",code="` + "{code}\"}")
  all = names.map(name => series_of(:counter, [(0, 0.0), (60, 6977.0)], name))
  screen = Screen.of(all, (80, 24)).after("e")
  expect names.all(name => screen.contains(name))
}

test "a tab in a name doesn't overwrite a reading" {
  one = series_of(:counter, [(0, 0.0)], "a".repeat(39) + "\t")
  expect Screen.of([one], (69, 10)).after("").contains("change –  peak –  avg –")
}

fn without_spaces(text: Str) -> Text { text.words().list().join("") }

const name_parts: List<Text> = ["a", "disk_free", " ", "\t", "\n", "温度", `{code="200",`, "é-"]

// This is at most `width` columns wide.
fn any_name(edit rng: random.Rng, width: Int) -> Text {
  var name = "n"
  for _ in 0..rng.below(width) {
    longer = name + pick(edit rng, name_parts)
    if longer.size <= width { name = longer }
  }

  name
}

test "a title is whole wherever there's room, and never has part of a reading" (seed: u64) {
  var rng = random.new(seed)
  (width, height) = (rng.between(40, 130), pick(edit rng, [10, 11, 12, 24, 24, 30]))
  all = List.filled_by(pick(edit rng, [1, 3]), _ => {
    size = pick(edit rng, [1e-9, 1.0, 1e6, 4e12, 9e14])
    points = [0, 1, 2].map(at => (at, size * rng.float()))
    series_of(pick(edit rng, Kind.all), points, any_name(edit rng, pick(edit rng, [8, 30, 120])))
  })

  var screen = Screen.of(all, (width, height))
  has_room = height >= 24 and (all.size == 1 or width >= 80)
  fitted = screen.panels_after("e")
  fixed = screen.panels_after("Y0 1\r")
  for i, panel in fitted {
    name = all[i].name + if all[i].kind is :counter { "/s" } else { "" }
    readings = readout.summary(all[i], screen.state.app.readings(i))
    shown = without_spaces(panel.title)
    if has_room { expect shown == without_spaces(name + readings.join("")) }

    (shown_name, _) = shown.cut_text("change")
    expect shown_name == without_spaces(name) or shown_name.trim_suffix("/s").ends_with("…")
    expect [0, 1, 2, 3].any(n => shown == shown_name + without_spaces(readings[..n].join("")))

    if fixed[i].title.contains("fixed scale") {
      expect without_spaces(fixed[i].title)
        == without_spaces(name + "fixed scale" + readings.join(""))
    } else {
      expect fixed[i].title == panel.title and not (height >= 24 and all.size == 1)
    }
  }
}
