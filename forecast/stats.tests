test "pooling gives the mean and the variance of all the values together" {
  var sample = Stats.empty()
  for value in [0.0, 0.5] { sample.add(value) }

  // These are 0.5 and 1, so the four values are 0, 0.5, 0.5 and 1.
  pooled = sample.pooled_with(Shape(0.75, 0.0625), 2.0)
  expect pooled.mean == 0.5 and pooled.variance().is_near(0.125, 1e-12)
}

fn stats_of(values: [F64]) -> TrimmableStats {
  var stats = TrimmableStats.empty()
  for value in values { stats.add(value) }
  stats
}

type Tenths = Int where 0 <= it <= 10

test "just the two lowest and two highest values are left out, if they're far from what's expected" (
  tenths: List<Tenths>,
) {
  values = tenths.map(tenth => F64(tenth) / 10.0)
  var plain = Stats.empty()
  for at, value in values.sorted_by(value => value) {
    if 2 <= at < values.size - 2 or 0.25 < value < 0.75 { plain.add(value) }
  }

  usual = stats_of(values).usual_for(Shape(0.5, 0.01))
  expect usual.count == plain.count and (usual.mean - plain.mean).abs() < 1e-12
  expect (usual.variance() - plain.variance()).abs() < 1e-12
}

test "with nothing expected, a value stops being unusual once it has come six times" {
  (times, kept) = each((1, 0), (2, 0), (3, 1), (5, 3), (6, 6), (50, 50))
  usual = stats_of(List.filled(1_000, 0.0) + List.filled(times, 1.0)).without_outliers()
  expect usual.count == F64(1_000 + kept)
}

test "a huge value that's left out leaves no trace in the variance of tiny ones" {
  tiny = List.filled_by(100, at => F64(at % 2) * 2e-15)
  expect (stats_of([1.0] + tiny).without_outliers().variance() / 1e-30).is_near(1.0, 1e-9)
}
