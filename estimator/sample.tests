fn sample_of(amounts: [F64]) -> Sample {
  var sample = Sample.empty()
  for amount in amounts { sample = sample.merged(Sample.single(amount)) }
  sample
}

test "merging agrees with the textbook formulas" (left: List<u16>, right: List<u16>) {
  merged = sample_of(left.map(n => F64(n))).merged(sample_of(right.map(n => F64(n))))
  both = (left + right).map(n => F64(n))
  expect merged.count == both.size
  if both.size < 2 { return }

  mean = both.sum() / F64(both.size)
  variance = both.sum(amount => (amount - mean) * (amount - mean)) / F64(both.size - 1)
  expect merged.mean.is_near(mean, 1e-6) and merged.deviation().is_near(variance.sqrt(), 1e-6)
}

test "equal amounts have no deviation, but a single one isn't trusted" {
  expect sample_of([0.1, 0.1, 0.1]).deviation() == 0.0
  expect sample_of([7.0]).deviation() == 7.0
}

test "a deviation doesn't overflow where its square would" {
  expect (sample_of([1e300, 2e300, 3e300]).deviation() / 1e300).is_near(1.0, 1e-12)
}

const extremes = [0.0, 5e-324, 1.0, F64.max_value(), F64.infinity()]

test "extreme amounts never give NaN" {
  sample = sample_of([each(extremes), each(extremes), each(extremes)])
  expect sample.mean >= 0.0 and sample.deviation() >= 0.0
}
