// Reads and writes times. They're all shown in UTC.
import time
import zone

// As seconds, this would be in the year 5138. As milliseconds, it's in 1973.
const first_unix_ms = 1e11

// What a time that's just a number means. Only its surroundings can tell, since 20260304 is both a
// date and a count of seconds.
pub type Numbers = unix_times | dates

// A time as it was written. It's local if it has no offset, and isn't a Unix time.
pub data Stamp { at: Moment, is_local: Bool = false }

pub fn parse(text: Str, numbers: Numbers = :unix_times) -> Moment? { stamp(text, numbers)?.at }

// Reads an ISO 8601 time, which is in UTC unless it has an offset, or a number. A Unix time is in
// seconds or milliseconds.
pub fn stamp(text: Str, numbers: Numbers) -> Stamp? {
  found = try match (text.to_float(), numbers) {
    (none, _) => from_iso(text)
    (some(number), :unix_times) => Stamp { at: try from_unix(text, number) }
    (some(_), :dates) => from_digits(text)
  }

  if time.min_millis <= found.at.ms() <= time.max_millis { found } else { none }
}

// The numbers among these times are dates if most of them can be, so one slip doesn't change that.
pub fn guess_numbers(cells: [Text]) -> Numbers {
  numbers = cells.filter(cell => cell.to_float() is not none)
  dates = numbers.count(number => from_digits(number) is not none)
  if 2 * dates > numbers.size { :dates } else { :unix_times }
}

// Reads a date from 1900 to 2099, which may be followed by a time of day. One with just an hour is
// left out, since it has ten digits, as today's Unix times do.
fn from_digits(text: Str) -> Stamp? {
  if not (text.starts_with("19") or text.starts_with("20")) { return none }
  pattern = match text.size {
    8 => "%Y%m%d"
    12 => "%Y%m%d%H%M"
    14 => "%Y%m%d%H%M%S"
    else => return none
  }

  utc_by_default(try zone.parse(pattern, text))
}

fn from_unix(text: Str, number: F64) -> Moment? {
  (units, part) = whole_and_fraction(text) else (number.trunc(), number - number.trunc())
  micros_per_unit = if units.abs() < first_unix_ms { 1_000_000 } else { 1000 }

  // The fraction is scaled by itself, since the whole product may not fit a float exactly.
  whole = try (try units.to_int()).checked_mul(micros_per_unit)
  fraction = try (part * F64(micros_per_unit)).round().to_int()
  Moment.checked_from_micros(try whole.checked_add(fraction))
}

// Reads the two sides of a decimal point separately, since one float has too few digits for a
// microsecond after the year 2242. Returns none if a side is missing, or there's an exponent.
fn whole_and_fraction(text: Str) -> (F64, F64)? {
  point = try text.find('.')
  if text.has('e') or text.has('E') { return none }
  fraction = try text[point..].to_float()
  (try text[..point].to_float(), if text.starts_with("-") { -fraction } else { fraction })
}

fn from_iso(text: Str) -> Stamp? {
  if time.parse(text) is some(at) { return Stamp { at } }
  utc_by_default(try zone.parse_iso8601(text))
}

fn utc_by_default(take parsed: zone.ParsedTime) -> Stamp? {
  is_local = parsed.offset is none
  if is_local { parsed.offset = 0 }
  Stamp { at: try parsed.moment(), is_local }
}

// Writes a time exactly, in a form that `parse` reads back.
pub fn in_full(at: Moment) -> Text { zone.format("%Y-%m-%d %H:%M:%S%.f", at) }

// Writes a span of time, without the digits that are too small to matter or a repeated date.
pub fn rough_range(from: Moment, to: Moment) -> Text {
  clock = if to - from >= 1h { "%R" } else if to - from >= 1m { "%T" } else { "%T%.3f" }
  full = "%F {clock}"
  is_one_day = time.date(from) == time.date(to)
  "{zone.format(full, from)} – {zone.format(if is_one_day { clock } else { full }, to)}"
}
