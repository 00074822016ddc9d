// Forecasts how many more records a claim needs. Nothing here can confirm one.

import ./agreement { Agreement }
import ./evidence { Evidence }
import ./forecast/course { Course }
import ./score { ListBets, Score, total, trust_in_list }
import ./shape { Sample, Shape }

// The reported average is believed until the findings are this many standard errors from it.
const errors_to_doubt = 2.5

// Sampling isn't given up while the findings are within this many of a figure that would justify
// it.
const errors_to_give_up = 3.0

// It takes this many mismatches in one direction to be that far from a list.
const most_bad_luck = errors_to_give_up * errors_to_give_up

// What the records are taken to be like.
data Outlook {
  // Their values, seen and unseen.
  whole: Shape,
  // What the unseen ones will give the bets on a list, on a scale where par is a half. It's none if
  // those bets aren't counted on.
  against_list: Shape? = none,
}

// How many more findings are likely to be scored before an open claim is settled, either way.
pub fn records_needed(evidence: Evidence) -> Size {
  require evidence.score.left >= 1

  claim 1 <= result <= evidence.score.left

  records_needed_if(evidence, likely_outlook(evidence))
}

// Whether sampling would take at least this share of the records that haven't been inspected, even
// with the benefit of the doubt. A full count is costly, so a run of bad luck mustn't start one.
pub fn is_better_counted(evidence: Evidence, count_cost: F64) -> Bool {
  require evidence.score.left >= 1

  claim if result {
    count_cost * F64(evidence.target.records - evidence.inspected)
      <= F64(evidence.work_to_score(records_needed(evidence)))
  }

  limit = count_cost * F64(evidence.target.records - evidence.inspected)
  likely = likely_outlook(evidence)
  if not (F64(evidence.work_to_score(records_needed_if(evidence, likely))) >= limit) {
    return false
  }

  hopeful = hopeful_outlook(evidence)
  hopeful == likely or F64(evidence.work_to_score(records_needed_if(evidence, hopeful))) >= limit
}

fn likely_outlook(evidence: Evidence) -> Outlook {
  agreement = guiding_list(evidence) else return Outlook { whole: likely_shape(evidence) }
  Outlook {
    whole: listed_shape(evidence, agreement, likely_error(agreement.errors.usual())),
    against_list: shape_against_list(agreement.shares, likely_error(agreement.shares), 1.0),
  }
}

fn hopeful_outlook(evidence: Evidence) -> Outlook {
  agreement = guiding_list(evidence) else return Outlook { whole: hopeful_shape(evidence) }
  Outlook {
    whole: listed_shape(evidence, agreement, hopeful_error(agreement.errors.usual())),
    against_list: shape_against_list(
      agreement.shares,
      hopeful_error(agreement.shares),
      most_bad_luck,
    ),
  }
}

// A list that's being bet on is the guide, in place of the report, until it's plainly wrong and its
// errors vary more than the values themselves.
fn guiding_list(evidence: Evidence) -> Agreement? {
  agreement = try evidence.agreement
  is_wrong = agreement.shares.sum_of_squares() > most_bad_luck

  // Against one value on file, the errors vary just as much as the values, so comparing them would
  // only compare their rounding.
  if not is_wrong or agreement.on_file.usual().variance() == 0.0 { return agreement }
  if agreement.errors.usual().variance() > evidence.values.usual().variance() {
    none
  } else {
    agreement
  }
}

// The list's average error in the unseen records. It's 0 until the findings contradict that.
fn likely_error(errors: Sample) -> F64 {
  noise = errors_to_doubt * noise_in(errors)
  if errors.mean.abs() <= noise { 0.0 } else { errors.mean * (1.0 - (noise / errors.mean).powi(2)) }
}

fn hopeful_error(errors: Sample) -> F64 {
  min(errors.mean + errors_to_give_up * noise_in(errors), 0.0)
}

// The standard error of the errors' mean. It's measured from 0, so that a lone mismatch is just one
// standard error, however early it comes.
fn noise_in(errors: Sample) -> F64 { errors.sum_of_squares().sqrt() / max(errors.count, 1.0) }

// The list's shape, put right for the errors that were found, and for this one in each other
// record.
fn listed_shape(evidence: Evidence, agreement: Agreement, error: F64) -> Shape {
  errors = agreement.errors.all.mean * F64(evidence.scored) + error * F64(evidence.score.left)
  mean = (agreement.listed.mean + errors / F64(evidence.target.records)).clamp(0.0, 1.0)
  Shape(mean, max(agreement.listed.variance(), evidence.values.usual().variance()))
}

// This many of the worst mismatches are put down to bad luck, and aren't expected to go on. Nor are
// gains that `error` doesn't count on, or good news would look like a wide spread.
fn shape_against_list(shares: Sample, error: F64, bad_luck: F64) -> Shape {
  good_luck = max(shares.mean - error, 0.0) * shares.count
  squares = (shares.sum_of_squares() - bad_luck - good_luck) / max(shares.count, 1.0)
  Shape((1.0 + error) / 2.0, max(squares - error * error, 0.0) / 4.0)
}

// As near to the report as the findings allow. If it gave no spread, the values vary no more than
// those that have been seen.
fn hopeful_shape(evidence: Evidence) -> Shape {
  sample = usual_values(evidence)
  reach =
    mean_if_rest_are_like(evidence, sample) + errors_to_give_up * standard_error(evidence, sample)
  mean = min(evidence.reported().mean, reach)
  if evidence.figures().spread is not none {
    return Shape { ..pooled_shape(evidence, sample), mean }
  }

  // Whole numbers have to vary a little, if their mean isn't one.
  span = F64(evidence.target.span())
  fraction = (mean * span).floor_mod(1.0)
  Shape(mean, max(sample.variance(), fraction * (1.0 - fraction) / span.powi(2)))
}

// A close margin is lost in the noise of a small sample, so going by the findings alone would make
// the forecast swing wildly. It moves from the report toward them as they contradict it. With no
// spread, nothing says that an unusual finding is rare, so they all count.
fn likely_shape(evidence: Evidence) -> Shape {
  reported = evidence.reported()
  sample = if evidence.figures().spread is none {
    evidence.values.all
  } else {
    usual_values(evidence)
  }

  seen = mean_if_rest_are_like(evidence, sample)
  surprise = (reported.mean - seen).abs()
  noise = errors_to_doubt * standard_error(evidence, sample)
  trust = if surprise <= noise { 1.0 } else { (noise / surprise).powi(2) }
  Shape { mean: seen + trust * (reported.mean - seen), width: pooled_shape(evidence, sample).width }
}

// The findings that the unseen records are taken to be like. Early findings can't show how rare a
// value is, so a lone unusual one is taken to be the only one.
fn usual_values(evidence: Evidence) -> Sample {
  evidence.values.usual(evidence.figures().spread.map(_ => evidence.reported()))
}

// The mean of all the records. A finding that's left out of the sample is still one of them.
fn mean_if_rest_are_like(evidence: Evidence, sample: Sample) -> F64 {
  scored_share = F64(evidence.scored) / F64(evidence.target.records)
  sample.mean + (evidence.values.all.mean - sample.mean) * scored_share
}

// The report counts for a few records, so that a few alike don't look like certainty. It counts for
// fewer if its spread was only assumed.
fn pooled_shape(evidence: Evidence, sample: Sample) -> Shape {
  weight = if evidence.figures().spread is none { 2.0 } else { 10.0 }
  sample.pooled_with(evidence.reported(), weight)
}

// How far the sample's mean is likely to be from that of all the records.
fn standard_error(evidence: Evidence, sample: Sample) -> F64 {
  if sample.count == 0.0 { return F64.infinity() }

  // Findings understate the variance until a rare value has turned up, so the report has a say.
  pooled = pooled_shape(evidence, sample)
  var reported = evidence.reported()
  if evidence.figures().spread is none { reported.width = pooled.width }
  variance = max(pooled.variance(), reported.variance())
  unseen_share = F64(evidence.score.left) / F64(evidence.target.records)
  (variance / sample.count * unseen_share).sqrt()
}

// How many more findings it would take if the records were like this. That's until the score
// reaches its goal or the claim is settled outright, whichever comes first.
fn records_needed_if(evidence: Evidence, outlook: Outlook) -> Size {
  require evidence.score.left >= 1

  claim 1 <= result <= evidence.score.left

  score = evidence.score
  rest = unseen_shape(evidence, outlook.whole)
  outright = records_to_settle_outright(score, evidence.target.span(), rest.mean)
  plain = Course.plain(evidence, rest) else return outright
  bets = score.on_list else return plain.records_to_reach(score.goal, outright)

  // Either set of purses may take the score to its goal, while the other holds its ground.
  by_list = records_by_list_bets(score, bets, outlook.against_list, outright)
  records_by_plain_bets(score, plain, by_list)
}

// The unseen records have to make up the difference from the whole, as far as their bounds allow.
fn unseen_shape(evidence: Evidence, whole: Shape) -> Shape {
  owed = (whole.mean - evidence.values.all.mean) * F64(evidence.scored) / F64(evidence.score.left)
  Shape { ..whole, mean: (whole.mean + owed).clamp(0.0, 1.0) }
}

fn records_to_settle_outright(score: Score, span: i128, mean: F64) -> Size {
  require score.left >= 1, 0 < span < 1 << 64

  claim 1 <= result <= score.left

  // A claim is proved by earning more than the slack, and sunk by dropping more than is spare.
  spare = span * score.left - score.slack - 1
  to_prove = F64(score.slack + 1) / (F64(span) * mean)
  to_sink = F64(spare + 1) / (F64(span) * (1.0 - mean))
  min(to_prove, to_sink).ceil().to_int_clamped(1, score.left)
}

// How soon the bets on a list would make up what the score lacks, if that's within `most` records.
fn records_by_list_bets(score: Score, bets: ListBets, against_list: Shape?, most: Size) -> Size {
  require most >= 1

  claim 1 <= result <= most

  rest = against_list else return most
  goal = total(bets.purses) + (score.goal - score.value) / trust_in_list
  Course.on_list(bets, score.left, rest).records_to_reach(goal, most)
}

// The same for the plain bets beside them. They're seldom the quicker, so one try usually saves a
// search.
fn records_by_plain_bets(score: Score, plain: Course, most: Size) -> Size {
  require most >= 1

  claim 1 <= result <= most

  goal = total(score.purses) + (score.goal - score.value) / (1.0 - trust_in_list)
  if most > 1 and plain.reaches(goal, most - 1) { plain.records_to_reach(goal, most) } else { most }
}
