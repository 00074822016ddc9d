// A rough description of the records' values, which guides the bets and the forecast. A wrong one
// costs work, but can't add risk.

import ./claims { Figures, Target }

// Values are scaled so that the worst is 0 and the best is 1.
pub data Shape {
  mean: F64,
  // The variance, as a share of the most that this mean allows. It's 0 if all the values are the
  // same, and 1 if each is either the worst or the best.
  width: F64,
}

pub fn Shape.new(mean: F64, variance: F64) -> Shape {
  widest = mean * (1.0 - mean)
  Shape { mean, width: if variance < widest { variance / widest } else { 1.0 } }
}

// The shape that the records have if these figures are right.
pub fn Shape.from_figures(target: Target, figures: Figures) -> Shape {
  span = F64(target.span())
  mean = min((figures.reported - F64(target.worst())).abs() / span, 1.0)  // Rounding may pass 1.
  spread = figures.spread else return Shape { mean, width: 1.0 }
  Shape(mean, (spread / span).powi(2))
}

// Of all the values that have this shape, the hardest to bet on are a mix of 0 and one other
// value. This is that other value.
pub fn Shape.peak(self) -> F64 { @mean + @width * (1.0 - @mean) }

pub fn Shape.variance(self) -> F64 { @width * @mean * (1.0 - @mean) }
