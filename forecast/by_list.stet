// Reads a list's errors, for what the records are like when that list is the guide.

import ../evidence { Evidence }
import ../shape { Shape }
import ./agreement { Agreement }
import ./stance { Stance }
import ./stats { Stats }

// A list that's being bet on is the guide until it's plainly wrong, even on a hopeful reading, and
// its errors vary more than the values themselves.
pub fn guide(evidence: Evidence) -> Agreement? {
  agreement = try evidence.observed.agreement
  is_wrong = agreement.shares.sum_of_squares() > Stance.hopeful.unlucky_mismatches

  // Against one value on file, the errors vary just as much as the values, so comparing them would
  // only compare their rounding.
  if not is_wrong or agreement.on_file.without_outliers().variance() == 0.0 { return agreement }
  values = evidence.observed.values.without_outliers()
  if agreement.errors.without_outliers().variance() > values.variance() { none } else { agreement }
}

// The list's shape, put right for the errors that were found, and for those to come.
pub fn whole_shape(evidence: Evidence, agreement: Agreement, stance: Stance) -> Shape {
  error = unseen_error(agreement.errors.without_outliers(), stance)
  errors = agreement.errors.all.mean * F64(evidence.scored) + error * F64(evidence.score.left)
  mean = (agreement.listed.mean + errors / F64(evidence.target.records)).clamp(0.0, 1.0)
  values = evidence.observed.values.without_outliers()
  Shape(mean, max(agreement.listed.variance(), values.variance()))
}

// What the unseen records will give the bets on the list, on a scale where par is a half. The
// unlucky mismatches aren't expected to go on. Nor are gains that `error` doesn't count on, or good
// news would look like a wide spread.
pub fn shape_against_list(agreement: Agreement, stance: Stance) -> Shape {
  shares = agreement.shares
  error = unseen_error(shares, stance)
  good_luck = max(shares.mean - error, 0.0) * shares.count
  squares =
    (shares.sum_of_squares() - stance.unlucky_mismatches - good_luck) / max(shares.count, 1.0)
  Shape((1.0 + error) / 2.0, max(squares - error * error, 0.0) / 4.0)
}

// The list's average error in the unseen records. It's 0 until the findings contradict that.
fn unseen_error(errors: Stats, stance: Stance) -> F64 {
  noise = stance.standard_errors * noise_in(errors)
  match stance {
    :likely if errors.mean.abs() <= noise => 0.0
    :likely => errors.mean * (1.0 - (noise / errors.mean).powi(2))
    :hopeful => min(errors.mean + noise, 0.0)
  }
}

// The standard error of the errors' mean. It's measured from 0, so that a lone mismatch is just one
// standard error, however early it comes.
fn noise_in(errors: Stats) -> F64 { errors.sum_of_squares().sqrt() / max(errors.count, 1.0) }
