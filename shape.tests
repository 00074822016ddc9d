test "pooling gives the mean and the variance of all the values together" {
  var sample = Sample.empty()
  for value in [0.0, 0.5] { sample.add(value) }

  // These are 0.5 and 1, so the four values are 0, 0.5, 0.5 and 1.
  pooled = sample.pooled_with(Shape(0.75, 0.0625), 2.0)
  expect pooled.mean == 0.5 and pooled.variance().is_near(0.125, 1e-12)
}
