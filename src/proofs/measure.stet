// Lemmas about how floats round, for the proofs about the readings.
part of measure

proof fn adding_loses_nothing(total: F64, count: F64, share: F64) {
  require total >= 0.0, 0.0 <= count <= 1e50, share > 0.0, share.is_finite()

  claim total + count * share >= total
  claim if share == 1.0 { total + count * share >= count }

  prove count * share >= 0.0
  prove if share == 1.0 { count * share == count }
}
