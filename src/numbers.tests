test "a reading has six digits, and no noise from floats" {
  expect [21.3 - 20.1, -1234.5678, 0.00012345678, 999.9999, -0.0].map(x => rounded(x))
    == ["1.2", "-1,234.57", "0.000123457", "1,000", "0"]
}

test "a large count keeps all of its digits" {
  expect rounded(123_456_789_012_300.0) == "123,456,789,012,300"
}

test "a very large or small reading has an exponent" {
  expect [1e15, -1.23456789e40, 9.999999e20, 2.5e-7, 5e-324].map(x => rounded(x))
    == ["1e15", "-1.23457e40", "1e21", "2.5e-7", "5e-324"]
}

test "any reading is written to within six digits" (number: F64) {
  if not (number.abs() < 1e300) { return }
  shown = rounded(number).replace(",", "").to_float() else panic("it's a number")
  expect (shown - number).abs() <= number.abs() * 5.1e-6
}

test "a change has its sign" {
  expect [2.0, 0.0, -2.0].map(x => signed(x)) == ["+2", "0", "-2"]
}

test "a length of time is exact" {
  expect [0s, 250ms, 90s, 48h + 5m + 1500ms, 1h + 1us].map(length => duration(length))
    == ["0s", "250ms", "1m 30s", "2d 5m 1.5s", "1h 0.001ms"]
}
