// Writes made-up exports, in all the ways that they may be spelled.
import random { Rng }
import zone
import ./fixtures { pick }

// Writes a number of microseconds exactly, in a unit that leaves this many places after the point.
fn unix_time(micros: Int, places: Int) -> Text {
  (size, unit) = (micros.abs(), 10.pow(places))
  digits = "{size / unit}.{(size % unit).zero_pad(places)}".without_trailing_zeros()
  if micros < 0 { "-{digits}" } else { digits }
}

pub fn any_spelling(edit rng: Rng, at: Moment) -> Text {
  iso = "%Y-%m-%dT%H:%M:%S%.f"
  var spellings: List<Text> = [
    unix_time(at.micros(), 6),
    zone.format(iso, at).replace("T", " "),
    zone.format(iso, at) + "Z",
    zone.format(iso, at + 5h + 30m) + "+05:30",
    zone.format(iso, at - 8h) + "-0800",
  ]

  if at.micros().abs() >= 100_000_000_000_000 { spellings.push(unix_time(at.micros(), 3)) }
  pick(edit rng, spellings)
}

pub fn any_missing_mark(edit rng: Rng) -> Text {
  pick(edit rng, ["", " ", "-", "NaN", "null", "NA", "N/A"])
}

// Writes the rows with any separator, quoting, padding and line ends.
pub fn any_csv(edit rng: Rng, rows: [List<Text>]) -> Text {
  separator = pick(edit rng, [",", ";", "\t", "|"])
  line_end = pick(edit rng, ["\n", "\r\n"])
  var lines = List<Text>()
  for row in rows {
    cells = row.map(cell => {
      padded = if not cell.is_empty() and rng.chance(0.1) { " {cell} " } else { cell }
      needs_quotes = cell.has('"') or cell.contains(separator)
      if needs_quotes or rng.chance(0.1) { "\"{padded.replace(`"`, `""`)}\"" } else { padded }
    })

    lines.push(cells.join(separator))
  }

  pick(edit rng, ["", "\u{feff}"]) + lines.join(line_end) + pick(edit rng, ["", line_end])
}
