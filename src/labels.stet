// Writes the numbers beside a plot. A label is never rounded.

// `row` counts up from the bottom.
pub data Label { row: Int, text: Text }

// A row that stands for `digits` times ten to the power `exponent`.
pub data Level { row: Int, digits: Int, exponent: Int }

pub fn Level.of(row: Int, height: F64) -> Level {
  (digits, exponent) = height.decimal_digits() else panic("the height is finite")
  Level { row, digits, exponent }
}

// Labels of this size are easier to read as they are than with a suffix.
const short_label = 5

// Gives them all one suffix, and one number of places.
pub fn alike(levels: [Level]) -> List<Label> {
  nonzero = levels.filter(level => level.digits != 0)
  magnitude = nonzero.map(level => level.magnitude()).max() else 0
  last_place = nonzero.map(level => level.exponent).min() else 0
  plain = levels.map(level => level.label(0, last_place))
  scaled = levels.map(level => level.label(magnitude.floor_div(3) * 3, last_place))
  unless_longer(plain, scaled)
}

// Numbers as far apart as 1e-9 and 1e40 wouldn't fit on the screen if they were written alike.
pub fn short(levels: [Level]) -> List<Label> {
  unless_longer(alike(levels), levels.flat_map(level => alike([level])))
}

fn unless_longer(take preferred: List<Label>, take other: List<Label>) -> List<Label> {
  if width(preferred) <= max(width(other), short_label) { preferred } else { other }
}

pub fn width(labels: [Label]) -> Size { labels.map(label => label.text.size).max() else 0 }

// The power of ten of its first digit.
fn Level.magnitude(self) -> Int { "{@digits.abs()}".size - 1 + @exponent }

// Writes it in units of ten to the power `unit`, down to the digit for the power `last_place`.
fn Level.label(self, unit: Int, last_place: Int) -> Label {
  if @digits == 0 { return Label { row: @row, text: "0" } }
  sign = if @digits < 0 { "-" } else { "" }
  digits = "{@digits.abs()}{"0".repeat(@exponent - last_place)}"
  Label { row: @row, text: sign + decimal(digits, last_place - unit) + suffix(unit) }
}

// Writes `digits` times ten to the power `exponent`, exactly.
fn decimal(digits: Str, exponent: Int) -> Text {
  if exponent >= 0 { return "{digits}{"0".repeat(exponent)}" }
  padded = digits.pad_start(1 - exponent, '0')
  point = padded.size + exponent
  "{padded[..point]}.{padded[point..]}"
}

fn suffix(power: Int) -> Text {
  match power {
    0 => ""
    3 => "k"
    6 => "M"
    9 => "G"
    12 => "T"
    else => "e{power}"
  }
}
