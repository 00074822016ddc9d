// Running statistics of values that come one at a time, which take the same room however many come.

import ../shape { Shape }

// The count, mean and variance of some values, kept by Welford's method.
pub type Stats {
  pub readonly count: F64 = 0.0,
  pub readonly mean: F64 = 0.0,
  // The sum of the squared distances from the mean.
  squares: F64 = 0.0,
}

pub fn Stats.empty() -> Stats { Stats {} }

pub fn Stats.add(edit self, value: F64) {
  step = value - @mean
  @count += 1.0
  @mean += step / @count
  @squares += step * (value - @mean)
}

pub fn Stats.variance(self) -> F64 {
  if @count == 0.0 { 0.0 } else { @squares / @count }
}

pub fn Stats.sum_of_squares(self) -> F64 { @squares + @count * @mean * @mean }

// The shape of these values together with `count` values of another shape.
pub fn Stats.pooled_with(self, other: Shape, count: F64) -> Shape {
  all = @count + count
  between = (@mean - other.mean).powi(2) * @count * count / all
  Shape(
    (@mean * @count + other.mean * count) / all,
    (@squares + other.variance() * count + between) / all,
  )
}

// This many of the lowest values can be left out, and as many of the highest. With only one, two
// early votes among blank ballots would still call for a full count.
const most_left_out = 2

// A value is unusual if it's more than this many standard deviations from the expected mean.
const deviations_to_stand_out = 2.5

// Stats that can be had for all the values, or with the few most unusual ones left out.
pub type TrimmableStats {
  pub readonly all: Stats = Stats {},
  // The lowest and the highest values, in order.
  ends: List<F64> = [],
  // The others. Taking a huge value back out of `all` would leave nothing but rounding errors.
  middle: Stats = Stats {},
}

pub fn TrimmableStats.empty() -> TrimmableStats { TrimmableStats {} }

pub fn TrimmableStats.add(edit self, value: F64) {
  @all.add(value)
  @ends.insert(@ends.partition_point(end => end < value), value)
  if @ends.size > 2 * most_left_out { @middle.add(@ends.remove(most_left_out)) }
}

// Leaves out those at either end that are unusual for the shape that was expected.
pub fn TrimmableStats.usual_for(self, expected: Shape) -> Stats {
  @trimmed_to(expected.mean, deviations_to_stand_out * expected.variance().sqrt())
}

// Leaves out those at either end that stand far from the others. That's any which varies over a
// quarter as much as the whole middle, so a value that has come six times is never left out.
pub fn TrimmableStats.without_outliers(self) -> Stats {
  @trimmed_to(@middle.mean, (@middle.squares / 4.0).sqrt())
}

// The middle values, and those at the ends that are within `reach` of `mean`.
fn TrimmableStats.trimmed_to(self, mean: F64, reach: F64) -> Stats {
  if @ends.all(end => (end - mean).abs() <= reach) { return @all }
  var kept = @middle
  for end in @ends {
    if (end - mean).abs() <= reach { kept.add(end) }
  }

  kept
}
