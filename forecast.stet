// Forecasts how many more records a claim needs. Nothing here can confirm one.

import ./evidence { Evidence }
import ./score { Score }
import ./shape { Shape }

// The reported average is believed until the findings are this many standard errors from it.
const errors_to_doubt = 2.5

// Sampling isn't given up while the findings are within this many of a figure that would justify
// it.
const errors_to_give_up = 3.0

// How many more findings are likely to be scored before an open claim is settled, either way.
pub fn records_needed(evidence: Evidence) -> Size {
  require evidence.score.left >= 1

  claim 1 <= result <= evidence.score.left

  records_needed_if(evidence, likely_shape(evidence))
}

// Whether sampling would take at least this share of the records that haven't been inspected, even
// with the benefit of the doubt. A full count is costly, so a run of bad luck mustn't start one.
pub fn is_better_counted(evidence: Evidence, count_cost: F64) -> Bool {
  require evidence.score.left >= 1

  claim if result {
    count_cost * F64(evidence.target.records - evidence.inspected)
      <= F64(evidence.work_to_score(records_needed(evidence)))
  }

  limit = count_cost * F64(evidence.target.records - evidence.inspected)
  F64(evidence.work_to_score(records_needed(evidence))) >= limit
    and F64(evidence.work_to_score(records_needed_if(evidence, hopeful_shape(evidence)))) >= limit
}

// As near to the report as the findings allow. If it gave no spread, the values vary no more than
// those that have been seen.
fn hopeful_shape(evidence: Evidence) -> Shape {
  reach = evidence.sample.mean + errors_to_give_up * standard_error(evidence)
  mean = min(Shape.reported(evidence.target).mean, reach)
  if evidence.target.stated.spread is not none { return Shape { ..pooled_shape(evidence), mean } }

  // Whole numbers have to vary a little, if their mean isn't one.
  span = F64(evidence.target.span())
  fraction = (mean * span).floor_mod(1.0)
  Shape(mean, max(evidence.sample.variance(), fraction * (1.0 - fraction) / span.powi(2)))
}

// A close margin is lost in the noise of a small sample, so going by the findings alone would make
// the forecast swing wildly. It moves from the report toward them as they contradict it.
fn likely_shape(evidence: Evidence) -> Shape {
  reported = Shape.reported(evidence.target)
  seen = evidence.sample.mean
  surprise = (reported.mean - seen).abs()
  noise = errors_to_doubt * standard_error(evidence)
  trust = if surprise <= noise { 1.0 } else { (noise / surprise).powi(2) }
  Shape { mean: seen + trust * (reported.mean - seen), width: pooled_shape(evidence).width }
}

// The report counts for a few records, so that a few alike don't look like certainty. It counts for
// fewer if its spread was only assumed.
fn pooled_shape(evidence: Evidence) -> Shape {
  weight = if evidence.target.stated.spread is none { 2.0 } else { 10.0 }
  evidence.sample.pooled_with(Shape.reported(evidence.target), weight)
}

// How far the findings' mean is likely to be from that of all the records.
fn standard_error(evidence: Evidence) -> F64 {
  if evidence.scored == 0 { return F64.infinity() }

  // Findings understate the variance until a rare value has turned up, so the report has a say.
  pooled = pooled_shape(evidence)
  var reported = Shape.reported(evidence.target)
  if evidence.target.stated.spread is none { reported.width = pooled.width }
  variance = max(pooled.variance(), reported.variance())
  unseen_share = F64(evidence.score.left) / F64(evidence.target.records)
  (variance / F64(evidence.scored) * unseen_share).sqrt()
}

// How many more findings it would take if the records, seen and unseen, had this shape.
fn records_needed_if(evidence: Evidence, whole: Shape) -> Size {
  require evidence.score.left >= 1

  claim 1 <= result <= evidence.score.left

  score = evidence.score
  span = evidence.target.span()

  // The unseen records have to make up the difference, as far as their bounds allow.
  owed = (whole.mean - evidence.sample.mean) * F64(evidence.scored) / F64(score.left)
  rest = Shape { ..whole, mean: (whole.mean + owed).clamp(0.0, 1.0) }

  // The score's path is bisected, up to where the claim would be settled outright anyway.
  var too_few = 0, enough = records_to_settle_outright(score, span, rest.mean)
  even = F64(score.slack) / F64(span * score.left)
  if not (0.0 < even < rest.mean) { return enough }
  while enough - too_few > 1 {
    middle = too_few + (enough - too_few) / 2
    if projected_score(score, even, rest, middle) >= score.goal {
      enough = middle
    } else {
      too_few = middle
    }
  }

  enough
}

fn records_to_settle_outright(score: Score, span: i128, mean: F64) -> Size {
  require score.left >= 1, 0 < span < 1 << 64

  claim 1 <= result <= score.left

  // A claim is proved by earning more than the slack, and sunk by dropping more than is spare.
  spare = span * score.left - score.slack - 1
  to_prove = F64(score.slack + 1) / (F64(span) * mean)
  to_sink = F64(spare + 1) / (F64(span) * (1.0 - mean))
  min(to_prove, to_sink).ceil().to_int_clamped(1, score.left)
}

// What the score would be after `count` more records of this shape, with ordinary luck. `even` is
// the mean at which the next bet is fair.
fn projected_score(score: Score, even: F64, rest: Shape, count: Int) -> F64 {
  // As good records are taken out, the odds on the others improve. This is their average.
  taken = F64(count) / F64(score.left)
  average_even = rest.mean + (rest.mean - even) * (-taken).log1p() / taken
  if average_even <= 0.0 { return F64.infinity() }

  payout = rest.peak() / average_even
  wins = F64(count) * rest.mean / rest.peak()
  losses = F64(count) - wins
  score.purses.sum(purse => {
    (purse.money.ln() + wins * purse.growth(payout).ln() + losses * purse.growth(0.0).ln()).exp()
  })
}
