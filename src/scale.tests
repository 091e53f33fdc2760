import ./readback { label_value }
import ./series { Value }

fn label_text(low: F64, high: F64, rows: Rows) -> Text {
  Scale.fitted(low, high, rows).labels().map(label => label.text).join(" ")
}

test "labels are round numbers" {
  expect label_text(18.2, 25.9, 4) == "20 25"
  expect label_text(-3.0, 12.0, 12) == "-5 0 5 10"
  expect label_text(0.0, 0.37, 9) == "0 0.1 0.2 0.3 0.4"
}

test "long labels are shortened" {
  expect label_text(0.0, 3e6, 4) == "0 1M 2M 3M"
  expect label_text(0.0, 3e-9, 4) == "0 1e-9 2e-9 3e-9"
  expect label_text(0.0, 3e40, 4) == "0 10e39 20e39 30e39"
}

test "a small range on a large value keeps its digits" {
  expect label_text(101_325.0, 101_328.0, 4) == "101325 101326 101327 101328"
}

test "a level line has a scale" {
  expect label_text(0.0, 0.0, 3) == "0 0.5 1.0"
  expect label_text(20.0, 20.0, 3) == "19 20 21"
}

fn check_scale(low: F64, high: F64, rows: Rows) {
  scale = Scale.fitted(low, high, rows)
  expect 0.0 <= scale.position(low) and scale.position(high) < F64(rows)
  expect scale.labels().size >= if rows < 6 { 2 } else { 3 }
  for label in scale.labels() {
    expect (scale.position(label_value(label.text)) - F64(label.row) - 0.5).abs() < 0.05
    if low >= 0.0 { expect not label.text.starts_with("-") }
  }
}

type ScreenRows = Int where 2 <= it <= 100

test "any range fits, and each label is true of its row" (a: Value, b: Value, rows: ScreenRows) {
  check_scale(min(a, b), max(a, b), rows)
}

test "so does a range at the limits of a float" {
  low = each(0.0, 5e-324, -1e-279, 1e-279, 0.1, -7.0, 1e15, -1e50, 1e56)
  check_scale(low, low + low.abs() * each(0.0, 2e-16, 2e-12, 1.0, 2.0), each(2, 3, 7, 60))
}

test "so does one that ends on the edge of a row" { check_scale(-0.05, 0.49999999999999994, 9) }

test "a range fills a good part of the height" (a: i16, b: i16, rows: ScreenRows) {
  if a == b or rows < 4 { return }
  scale = Scale.fitted(F64(min(a, b)), F64(max(a, b)), rows)
  expect (scale.position(F64(a)) - scale.position(F64(b))).abs() >= F64(rows) * 0.3
}

test "bounds are two numbers, written as a file's values are" {
  expect Bounds.parse(each("-50 150", "-50   1.5e2", " -50.0\t+150 "))
    == Bounds { low: -50.0, high: 150.0 }
}

test "any other text is refused, with the reason" {
  expect Bounds.parse(
    each("7", "0 50 100", "0 high", "0 NaN", "- 1", "0 inf", "0,100", "0 1k")
  ) fails :not_two_numbers
  expect Bounds.parse(each("0 2e50", "-2e50 0")) fails :too_large
  expect Bounds.parse(each("5 5", "100 0", "-0 0")) fails :out_of_order
  expect Bounds.parse(
    each("1 1.0000000000009", "-4000000000003 -4e12", "0 9e-281", "0 5e-324")
  ) fails :too_close
}

fn fixed_labels(text: Str) -> Text {
  Scale.fixed(Bounds.parse(text), 7).labels().map(label => label.text).join(" ")
}

test "a fixed scale is labelled in the same style" {
  expect ["0 100", "-50 1.5e2", "0.5 1", "0 2e6", "2e4 1e5", "5e5 2e6", "-0 3e-9"].map(
    text => fixed_labels(text)
  ) == ["0 100", "-50 150", "0.5 1.0", "0 2M", "20k 100k", "0.5M 2.0M", "0 3e-9"]
}

test "its labels keep every digit, right up to the limits" {
  expect fixed_labels("1 1.000000000002") == "1.000000000000 1.000000000002"
  expect fixed_labels("4e12 4000000000005") == "4000000000000 4000000000005"
  expect fixed_labels("0 1e-280") == "0 100e-282"
  expect fixed_labels("-1e50 1e50") == "-100e48 100e48"
}

test "labels of very different sizes each have their own suffix" {
  expect fixed_labels("1 1e9") == "1 1G"
  expect fixed_labels("5e-324 1e50") == "5e-324 100e48"
}

test "any bounds are exactly in the middle of the end rows, with labels that fit" (
  a: Value,
  b: Value,
  rows: ScreenRows,
) {
  (low, high) = (min(a, b), max(a, b))
  if high - low < max(1e-280, max(a.abs(), b.abs()) * 1e-12) {
    expect Bounds.parse("{low} {high}") fails :too_close | :out_of_order
    return
  }

  scale = Scale.fixed(Bounds.parse("{low} {high}"), rows)
  expect scale.position(low) == 0.5 and scale.position(high) == F64(rows) - 0.5
  expect scale.labels().map(label => (label.row, label_value(label.text)))
    == [(0, low), (rows - 1, high)]
  expect labels.width(scale.labels()) <= 24
}
