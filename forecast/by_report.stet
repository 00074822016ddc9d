// Reads the findings, for what the records are like when the reported figures are the guide.

import ../evidence { Evidence }
import ../shape { Shape }
import ./stance { Stance }
import ./stats { Stats }

// The report counts for this many records, so that a few alike don't look like certainty. It counts
// for fewer if its spread was only assumed.
const weight_with_spread = 10.0
const weight_without_spread = 2.0

// The shape of all the records, seen and unseen.
pub fn whole_shape(evidence: Evidence, stance: Stance) -> Shape {
  if evidence.current_figures().spread is none {
    shape_without_spread(evidence, stance)
  } else {
    shape_with_spread(evidence, stance)
  }
}

// A spread says which findings are unusual. Early ones can't show how rare a value is, so a lone
// unusual one is taken to be the only one.
fn shape_with_spread(evidence: Evidence, stance: Stance) -> Shape {
  expected = evidence.expected_shape()
  sample = evidence.observed.values.usual_for(expected)
  pooled = sample.pooled_with(expected, weight_with_spread)

  // Findings understate the variance until a rare value has turned up, so the report has a say.
  variance = max(pooled.variance(), expected.variance())
  Shape { ..pooled, mean: whole_mean(evidence, expected.mean, sample, variance, stance) }
}

// With no spread, the widest is assumed at first, and the findings soon take its place. Nothing
// says that an unusual one is rare, so the likely reading counts them all. The hopeful one leaves
// out any that stand far from the others, and has the values vary no more than those that remain.
fn shape_without_spread(evidence: Evidence, stance: Stance) -> Shape {
  expected = evidence.expected_shape()
  sample = match stance {
    :likely => evidence.observed.values.all
    :hopeful => evidence.observed.values.without_outliers()
  }

  // The report's say in the variance is only through its mean.
  pooled = sample.pooled_with(expected, weight_without_spread)
  variance = max(pooled.variance(), Shape { ..pooled, mean: expected.mean }.variance())
  mean = whole_mean(evidence, expected.mean, sample, variance, stance)
  match stance {
    :likely => Shape { ..pooled, mean }
    :hopeful => Shape(mean, max(sample.variance(), least_variance(mean, evidence.target.span())))
  }
}

// The mean of all the records, if the unseen ones are like the sample and have this variance.
//
// A close margin is lost in the noise of a small sample, so going by the findings alone would make
// the forecast swing wildly. The likely mean moves from the report toward them as they contradict
// it. The hopeful one is as near to the report as they allow.
fn whole_mean(
  evidence: Evidence,
  expected: F64,
  sample: Stats,
  variance: F64,
  stance: Stance,
) -> F64 {
  // A finding that's left out of the sample is still one of the records.
  scored_share = F64(evidence.scored) / F64(evidence.target.records)
  seen = sample.mean + (evidence.observed.values.all.mean - sample.mean) * scored_share
  noise = stance.standard_errors * standard_error(evidence, sample, variance)
  match stance {
    :likely => {
      surprise = (expected - seen).abs()
      trust = if surprise <= noise { 1.0 } else { (noise / surprise).powi(2) }
      seen + trust * (expected - seen)
    }
    :hopeful => min(expected, seen + noise)
  }
}

// How far the sample's mean is likely to be from that of all the records.
fn standard_error(evidence: Evidence, sample: Stats, variance: F64) -> F64 {
  if sample.count == 0.0 { return F64.infinity() }
  unseen_share = F64(evidence.score.left) / F64(evidence.target.records)
  (variance / sample.count * unseen_share).sqrt()
}

// Whole numbers have to vary a little, if their mean isn't one.
fn least_variance(mean: F64, span: i128) -> F64 {
  fraction = (mean * F64(span)).floor_mod(1.0)
  fraction * (1.0 - fraction) / F64(span).powi(2)
}
