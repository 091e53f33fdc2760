// Writes readings for people.

const significant_digits = 6

// Rounds to six digits, but keeps all of those before the point, so that a count is exact. A very
// large or small number has an exponent.
pub fn rounded(number: F64) -> Text {
  require number.is_finite()

  if number == 0.0 { return "0" }
  sign = if number < 0.0 { "-" } else { "" }
  size = number.abs()
  (mantissa, power) = scientific(size)
  if not (-4 <= power < 15) { return "{sign}{mantissa}e{power}" }
  places = max(significant_digits - 1 - power, 0)
  sign + size.to_fixed(places).without_trailing_zeros().with_commas()
}

// Returns a positive number as a mantissa from 1 to 9.99999, and a power of ten.
fn scientific(number: F64) -> (Text, Int) {
  (digits, exponent) = number.decimal_digits() else panic("the number is finite")
  dropped = max("{digits}".size - significant_digits, 0)
  unit = 10.pow(dropped)
  kept = "{(digits + unit / 2) / unit}"
  ("{kept[..1]}.{kept[1..]}0".without_trailing_zeros(), exponent + dropped + kept.size - 1)
}

pub fn signed(number: F64) -> Text {
  require number.is_finite()

  if number > 0.0 { "+{rounded(number)}" } else { rounded(number) }
}

const time_units: List<(Duration, Text)> = [(24h, "d"), (1h, "h"), (1m, "m")]

// Writes a length of time exactly, as in 2d 5m 1.5s.
pub fn duration(length: Duration) -> Text {
  require length >= 0s

  var parts = List<Text>(), rest = length
  for (unit, letter) in time_units {
    if rest >= unit { parts.push("{rest / unit}{letter}") }
    rest = rest % unit
  }

  if rest > 0s or parts.is_empty() { parts.push("{rest}") }
  parts.join(" ")
}
