// Forecasts how many more records a claim needs. Nothing here can confirm one.
//
// First the findings are read, beside the claim's list or else its report, for what the records are
// like. Then the bets are played forward on such records. Each of those has a module in forecast/.

import ./evidence { Evidence }
import ./forecast/by_list
import ./forecast/by_report
import ./forecast/course { Course }
import ./forecast/stance { Stance }
import ./score { ListBets, Score, total, trust_in_list }
import ./shape { Shape }

// What the records are taken to be like.
data Outlook {
  // Their values, seen and unseen.
  whole: Shape,
  // What the unseen ones will give the bets on a list, on a scale where par is a half. It's none if
  // those bets aren't counted on.
  against_list: Shape? = none,
}

// How many more findings are likely to be scored before an open claim is settled, either way.
pub fn records_needed(evidence: Evidence) -> Size {
  require evidence.score.left >= 1

  claim 1 <= result <= evidence.score.left

  records_needed_if(evidence, outlook_from(evidence, :likely))
}

// Whether sampling would take at least this share of the records that haven't been inspected, even
// with the benefit of the doubt. A full count is costly, so a run of bad luck mustn't start one.
pub fn is_better_counted(evidence: Evidence, count_cost: F64) -> Bool {
  require evidence.score.left >= 1

  claim if result {
    count_cost * F64(evidence.target.records - evidence.findings.inspected)
      <= F64(evidence.work_to_score(records_needed(evidence)))
  }

  limit = count_cost * F64(evidence.target.records - evidence.findings.inspected)
  likely = outlook_from(evidence, :likely)
  if not (F64(evidence.work_to_score(records_needed_if(evidence, likely))) >= limit) {
    return false
  }

  hopeful = outlook_from(evidence, :hopeful)
  hopeful == likely or F64(evidence.work_to_score(records_needed_if(evidence, hopeful))) >= limit
}

// A list that's being bet on is the guide, for as long as it's any use. Otherwise the report is.
fn outlook_from(evidence: Evidence, stance: Stance) -> Outlook {
  agreement = by_list.guide(evidence)
    else return Outlook { whole: by_report.whole_shape(evidence, stance) }

  Outlook {
    whole: by_list.whole_shape(evidence, agreement, stance),
    against_list: by_list.shape_against_list(agreement, stance),
  }
}

// How many more findings it would take if the records were like this. That's until the score
// reaches its goal or the claim is settled outright, whichever comes first.
fn records_needed_if(evidence: Evidence, outlook: Outlook) -> Size {
  require evidence.score.left >= 1

  claim 1 <= result <= evidence.score.left

  score = evidence.score
  rest = unseen_shape(evidence, outlook.whole)
  outright = records_to_settle_outright(score, evidence.target.span(), rest.mean)
  plain = Course.plain(evidence, rest) else return outright
  bets = score.on_list else return plain.records_to_reach(score.goal, outright)

  // Either set of purses may take the score to its goal, while the other holds its ground.
  so_far = records_by_list_bets(score, bets, outlook.against_list, outright)
  records_by_plain_bets(score, plain, so_far)
}

// The unseen records have to make up the difference from the whole, as far as their bounds allow.
fn unseen_shape(evidence: Evidence, whole: Shape) -> Shape {
  owed = (whole.mean - evidence.observed.values.all.mean) * F64(evidence.scored)
    / F64(evidence.score.left)
  Shape { ..whole, mean: (whole.mean + owed).clamp(0.0, 1.0) }
}

fn records_to_settle_outright(score: Score, span: i128, mean: F64) -> Size {
  require score.left >= 1, 0 < span < 1 << 64

  claim 1 <= result <= score.left

  // A claim is proved by earning more than the slack, and sunk by dropping more than is spare.
  spare = span * score.left - score.slack - 1
  to_prove = F64(score.slack + 1) / (F64(span) * mean)
  to_sink = F64(spare + 1) / (F64(span) * (1.0 - mean))
  min(to_prove, to_sink).ceil().to_int_clamped(1, score.left)
}

// How soon the bets on a list would make up what the score lacks, if that's within `most` records.
fn records_by_list_bets(score: Score, bets: ListBets, against_list: Shape?, most: Size) -> Size {
  require most >= 1

  claim 1 <= result <= most

  rest = against_list else return most
  goal = total(bets.purses) + (score.goal - score.value) / trust_in_list
  Course.on_list(bets, score.left, rest).records_to_reach(goal, most)
}

// The same for the plain bets beside them. They're seldom the quicker, so one try usually saves a
// search.
fn records_by_plain_bets(score: Score, plain: Course, most: Size) -> Size {
  require most >= 1

  claim 1 <= result <= most

  goal = total(score.purses) + (score.goal - score.value) / (1.0 - trust_in_list)
  if most > 1 and plain.reaches(goal, most - 1) { plain.records_to_reach(goal, most) } else { most }
}
