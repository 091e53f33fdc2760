fn reads_as(text: Str) -> Text {
  if parse(text) is some(at) { in_full(at) } else { "refused" }
}

test "an ISO time is in UTC unless it has an offset" {
  expect reads_as("2026-03-04T05:06:07Z") == "2026-03-04 05:06:07"
  expect reads_as("2026-03-04T05:06:07.25+02:00") == "2026-03-04 03:06:07.250"
  expect reads_as("2026-03-04 05:06:07.000123") == "2026-03-04 05:06:07.000123"
  expect reads_as("2026-03-04 05:06") == "2026-03-04 05:06:00"
  expect reads_as("2026-03-04") == "2026-03-04 00:00:00"
}

test "a number is a Unix time, in milliseconds if it's too large for seconds" {
  expect reads_as("1772600767") == "2026-03-04 05:06:07"
  expect reads_as("1772600767.000123") == "2026-03-04 05:06:07.000123"
  expect reads_as("1772600767250") == "2026-03-04 05:06:07.250"
  expect reads_as("-0.5") == "1969-12-31 23:59:59.500"
}

test "a Unix time keeps its microseconds in any year" {
  expect reads_as("9000000000.000001") == "2255-03-14 16:00:00.000001"
  expect reads_as("-62000000000.001") == "0005-04-19 09:46:39.999"
  expect reads_as("99999999999.999999") == "5138-11-16 09:46:39.999999"
  expect reads_as("253402300799999.999") == "9999-12-31 23:59:59.999999"
}

test "a Unix time may have an exponent, or digits on just one side of its point" {
  expect reads_as(each("1.7726007675e9", "1.7726007675E12")) == "2026-03-04 05:06:07.500"
  expect reads_as("5.") == "1970-01-01 00:00:05" and reads_as("-.5") == "1969-12-31 23:59:59.500"
}

test "anything else is refused" {
  expect parse(each("", "noon", "2026-02-30", "1772600767000000", "1e300", "-99999999999")) is none
}

test "a time that's written reads back the same" (at: Moment) {
  if time.min_millis <= at.ms() <= time.max_millis { expect parse(in_full(at)) == at }
}

test "a range has the digits that suit its length" {
  from = Moment.from_ms(1_772_600_767_250)
  expect rough_range(from, from + 48h) == "2026-03-04 05:06 – 2026-03-06 05:06"
  expect rough_range(from, from + 5m) == "2026-03-04 05:06:07 – 05:11:07"
  expect rough_range(from, from + 2s) == "2026-03-04 05:06:07.250 – 05:06:09.250"
}
