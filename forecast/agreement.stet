// How well the scored findings agree with a list that's being bet on, to guide the forecast.

import ../claims { Target }
import ../handicap { Par }
import ../shape { Shape }
import ./stats { Stats, TrimmableStats }

pub type Agreement {
  pub readonly par: Par,
  // The shape that the records have if the list is right.
  pub readonly listed: Shape,
  // What's on file for the records that have been scored, on a Shape's scale.
  pub readonly on_file: TrimmableStats,
  // Each finding less what's on file, on the same scale.
  pub readonly errors: TrimmableStats,
  // The same, as a share of what the bets on the list expected of that record. It's -1 if they lose
  // their whole stake, and is kept to 1 so that a rare windfall doesn't look like a wide spread.
  pub readonly shares: Stats,
}

pub fn Agreement.new(target: Target, par: Par) -> Agreement {
  var values = Stats.empty()
  for record in 0..target.records {
    values.add(F64(target.points_on_file(record)) / F64(target.span()))
  }

  listed = Shape(values.mean, values.variance())
  Agreement {
    par,
    listed,
    on_file: TrimmableStats.empty(),
    errors: TrimmableStats.empty(),
    shares: Stats.empty(),
  }
}

pub fn Agreement.add(edit self, points: i128, on_file: i128, span: i128) {
  require 0 <= points, 0 <= on_file

  error = F64(points - on_file)
  @on_file.add(F64(on_file) / F64(span))
  @errors.add(error / F64(span))
  @shares.add(min(error / F64(max(on_file, @par)), 1.0))
}
