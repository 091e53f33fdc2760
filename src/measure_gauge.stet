// A gauge's change and its peak.
part of measure

// Returns the first and the last point at which a gauge is known. They're at `from` and `to`,
// except that one which has no data gives way to the nearest sample between them.
fn known_ends(gauge: Series, from: Moment, to: Moment) -> (Point, Point)? {
  require from <= to

  claim if result is some((first, _)) { not first.height.is_nan() }
  claim if result is some((first, last)) {
    is_on_gauge(first, gauge, from, to) and is_on_gauge(last, gauge, from, to)
  }

  claim if is_blank(gauge, from, to) { result is none }

  inside = gauge.samples[gauge.count_before(from)..gauge.count_through(to)]
  first = point_at(gauge, from) else inside.first().map(s => Point { at: s.at, height: s.value })
  last = point_at(gauge, to) else inside.last().map(s => Point { at: s.at, height: s.value })
  (try first, try last)
}

fn point_at(one: Series, at: Moment) -> Point? { Point { at, height: try height_at(one, at) } }

fn gauge_change(gauge: Series, from: Moment, to: Moment) -> F64? {
  require from <= to

  claim if gauge.kind is :gauge { is_sample_difference(result, gauge, from, to) }

  (first, last) = try known_ends(gauge, from, to)
  if first.at >= last.at { return none }
  rise(gauge, first, last)
}

fn gauge_peak(gauge: Series, from: Moment, to: Moment) -> Point? {
  require from <= to

  claim if is_blank(gauge, from, to) { result is none }
  claim if result is some(peak) { is_nearly_on_gauge(peak, gauge, from, to) }
  claim every sample in gauge.samples {
    if from <= sample.at <= to { result is some(peak) and sample.value <= peak.height }
  }

  (first, last) = try known_ends(gauge, from, to)
  var peak = first
  for i in gauge.count_before(from)..gauge.count_through(to) {
    invariant not peak.height.is_nan()

    // No sample that has been passed is above the peak.
    invariant every j in 0..i {
      if from <= gauge.samples[j].at { gauge.samples[j].value <= peak.height }
    }

    sample = gauge.samples[i]
    if sample.value > peak.height { peak = Point { at: sample.at, height: sample.value } }
  }

  // A cursor on a slope may differ only by rounding from the highest sample, or the other cursor.
  highest = if last.height > peak.height { last } else { peak }
  earliest = [first, peak].first_where(point => rise(gauge, point, highest) == 0.0) else highest
  Point { at: earliest.at, height: highest.height }
}
