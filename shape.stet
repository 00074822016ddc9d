// A rough description of the records' values, which guides the bets and the forecast. A wrong one
// costs work, but can't add risk.

import ./claims { Figures, Target }

// Values are scaled so that the worst is 0 and the best is 1.
pub data Shape {
  mean: F64,
  // The variance, as a share of the most that this mean allows. It's 0 if all the values are the
  // same, and 1 if each is either the worst or the best.
  width: F64,
}

pub fn Shape.new(mean: F64, variance: F64) -> Shape {
  widest = mean * (1.0 - mean)
  Shape { mean, width: if variance < widest { variance / widest } else { 1.0 } }
}

// The shape that the records have if these figures are right.
pub fn Shape.from_figures(target: Target, figures: Figures) -> Shape {
  span = F64(target.span())
  mean = min((figures.reported - F64(target.worst())).abs() / span, 1.0)  // Rounding may pass 1.
  spread = figures.spread else return Shape { mean, width: 1.0 }
  Shape(mean, (spread / span).powi(2))
}

// Of all the values that have this shape, the hardest to bet on are a mix of 0 and one other
// value. This is that other value.
pub fn Shape.peak(self) -> F64 { @mean + @width * (1.0 - @mean) }

pub fn Shape.variance(self) -> F64 { @width * @mean * (1.0 - @mean) }

// A summary of the scaled values that have been scored, kept by Welford's method.
pub type Sample {
  pub readonly count: F64 = 0.0,
  pub readonly mean: F64 = 0.0,
  // The sum of the squared distances from the mean.
  squares: F64 = 0.0,
}

pub fn Sample.empty() -> Sample { Sample {} }

pub fn Sample.add(edit self, value: F64) {
  step = value - @mean
  @count += 1.0
  @mean += step / @count
  @squares += step * (value - @mean)
}

pub fn Sample.variance(self) -> F64 {
  if @count == 0.0 { 0.0 } else { @squares / @count }
}

pub fn Sample.sum_of_squares(self) -> F64 { @squares + @count * @mean * @mean }

// The shape of this sample together with `count` values of another shape.
pub fn Sample.pooled_with(self, other: Shape, count: F64) -> Shape {
  all = @count + count
  between = (@mean - other.mean).powi(2) * @count * count / all
  Shape(
    (@mean * @count + other.mean * count) / all,
    (@squares + other.variance() * count + between) / all,
  )
}

// This many of the lowest values can be left out, and as many of the highest. With only one, two
// early votes among blank ballots would still call for a full count.
const most_left_out = 2

// A value is unusual if it's more than this many standard deviations from the expected mean.
const deviations_to_stand_out = 2.5

// A Sample that can leave out its few most unusual values.
pub type Summary {
  pub readonly all: Sample = Sample {},
  // The lowest and the highest values, in order.
  ends: List<F64> = [],
  // The others. Taking a huge value back out of `all` would leave nothing but rounding errors.
  middle: Sample = Sample {},
}

pub fn Summary.empty() -> Summary { Summary {} }

pub fn Summary.add(edit self, value: F64) {
  @all.add(value)
  @ends.insert(@ends.partition_point(end => end < value), value)
  if @ends.size > 2 * most_left_out { @middle.add(@ends.remove(most_left_out)) }
}

// Leaves out those at either end that are unusual. If no shape was expected, that's any which
// varies over a quarter as much as the whole middle, so a value that has come six times is never
// left out.
pub fn Summary.usual(self, expected: Shape? = none) -> Sample {
  (mean, reach) = match expected {
    some(shape) => (shape.mean, deviations_to_stand_out * shape.variance().sqrt())
    none => (@middle.mean, (@middle.squares / 4.0).sqrt())
  }

  if @ends.all(end => (end - mean).abs() <= reach) { return @all }
  var kept = @middle
  for end in @ends {
    if (end - mean).abs() <= reach { kept.add(end) }
  }

  kept
}
