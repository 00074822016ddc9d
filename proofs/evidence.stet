// Proves that a standing is right, that it rests on the findings alone, and that the odds are fair.

part of evidence

// Whether the records could really have these values, starting with the drawn ones in draw order. A
// missing record may have any value.
pub spec fn could_be(evidence: Evidence, truth: [Int]) -> Bool {
  stated = evidence.target.planned
  truth.size == evidence.target.records
    and (every value in truth { stated.low <= value <= stated.high })
    and every turn, finding in evidence.findings.by_turn {
      if finding is :value(value) { truth[turn] == value }
    }
}

// What's settled outright is right.
pub proof fn settles_rightly(evidence: Evidence, truth: [Int]) {
  require could_be(evidence, truth)

  spec is_true = claims.is_true(evidence.target.planned, truth.sum(), truth.size)

  claim if evidence.standing() is :proved { is_true }
  claim if evidence.standing() is :refuted { not is_true }

  claims.points_decide(evidence.target, truth)
  findings_bound_truth(evidence.target, evidence.findings.by_turn, truth)
}

// A claim is settled as soon as it can be. It's proved if it holds with the worst value in place of
// every unseen one, and refuted if it fails with the best. It has too many missing if it takes a
// missing record to save it. Broken bounds outrank all three.
pub proof fn settles_promptly(evidence: Evidence) {
  require evidence.standing() is not :bounds_broken

  spec stated = evidence.target.planned
  spec wants_high = stated.average is :above | :at_least
  spec best = if wants_high { stated.high } else { stated.low }
  spec worst = if wants_high { stated.low } else { stated.high }

  claim (evidence.standing() is :proved) == is_true_with(evidence, worst, worst)
  claim (evidence.standing() is :refuted) == not is_true_with(evidence, best, best)
  claim (evidence.standing() is :too_many_missing)
    == (is_true_with(evidence, best, best) and not is_true_with(evidence, best, worst))

  filling_decides(evidence, worst, worst)
  filling_decides(evidence, best, best)
  filling_decides(evidence, best, worst)
}

// Whether the claim is true if the uninspected records all have one value, and the missing another.
pub spec fn is_true_with(evidence: Evidence, uninspected: Int, missing: Int) -> Bool {
  records = evidence.target.records
  drawn = evidence.findings.by_turn.sum(finding => filled(finding, uninspected, missing))
  undrawn = (records - evidence.findings.by_turn.size) * uninspected
  claims.is_true(evidence.target.planned, drawn + undrawn, records)
}

spec fn filled(finding: Finding, uninspected: Int, missing: Int) -> Int {
  match finding {
    :awaited => uninspected
    :missing => missing
    :value(value) => value
  }
}

proof fn filling_decides(evidence: Evidence, uninspected: Int, missing: Int) {
  require not evidence.has_broken_bounds

  spec target = evidence.target

  claim is_true_with(evidence, uninspected, missing)
    == (evidence.points
        + (target.records - evidence.findings.inspected) * claims.points_of(
          target.planned,
          uninspected,
          1,
        )
        + evidence.findings.missing * claims.points_of(target.planned, missing, 1)
      >= target.needed)

  filling_adds_up(target, evidence.findings.by_turn, uninspected, missing)
  claims.total_decides(
    target,
    evidence.findings.by_turn.sum(finding => filled(finding, uninspected, missing))
      + (target.records - evidence.findings.by_turn.size) * uninspected,
  )
}

proof fn filling_adds_up(target: Target, findings: [Finding], uninspected: Int, missing: Int) {
  require every finding in findings { not breaks_bounds(target, finding) }

  spec total = findings.sum(finding => filled(finding, uninspected, missing))
  spec awaited = findings.size - findings.count(finding => finding is not :awaited)

  claim claims.points_of(target.planned, total, findings.size)
    == findings.sum(finding => earned(target, finding))
      + awaited * claims.points_of(target.planned, uninspected, 1)
      + findings.count(finding => finding is :missing) * claims.points_of(
        target.planned,
        missing,
        1,
      )

  if findings.size > 0 {
    filling_adds_up(target, findings[..findings.size - 1], uninspected, missing)
  }
}

// Whether the same revisions were made before each of the first one's draws. That's so of any two
// that were never revised.
pub spec fn revised_alike(a: Evidence, b: Evidence) -> Bool {
  every turn in 0..a.findings.by_turn.size { identical(a.revisions.at(turn), b.revisions.at(turn)) }
}

// It makes no difference in what order the findings came back, or how they were batched.
pub proof fn findings_decide(a: Evidence, b: Evidence) {
  require identical(a.target, b.target), identical(a.score.goal, b.score.goal)
  require a.findings.by_turn == b.findings.by_turn,
    a.target.planned.recorded is none or a.drawn == b.drawn
  require revised_alike(a, b)

  claim identical(a.score.value, b.score.value) and a.standing() == b.standing()

  prove identical(a.score.revised, b.score.revised)
}

// A list changes nothing but the score, and that only if it's bet on.
pub proof fn list_only_scores(listed: Evidence, bare: Evidence) {
  require identical(bare.target.planned, Claim { ..listed.target.planned, recorded: none })
  require listed.target.records == bare.target.records,
    listed.findings.by_turn == bare.findings.by_turn
  require identical(listed.score.goal, bare.score.goal), revised_alike(listed, bare)

  claim listed.standing() == bare.standing()
    or (listed.standing() is :open | :confirmed_by_score
      and bare.standing() is :open | :confirmed_by_score)
  claim if listed.score.on_list is none {
    identical(listed.score.value, bare.score.value) and listed.standing() == bare.standing()
  }

  prove every finding in bare.findings.by_turn {
    earned(listed.target, finding) == earned(bare.target, finding)
      and breaks_bounds(listed.target, finding) == breaks_bounds(bare.target, finding)
  }

  if listed.score.on_list is none { score.unused_list_is_ignored(listed.score, bare.score) }
}

// The odds never favor a false claim: the records that haven't been scored, one of which is next,
// really do hold no more than the slack.
pub proof fn odds_are_fair(evidence: Evidence, truth: [Int]) {
  require could_be(evidence, truth)
  require not claims.is_true(evidence.target.planned, truth.sum(), truth.size)

  spec rest = truth[evidence.scored..]

  claim rest.size == evidence.score.left
  claim rest.sum(value => evidence.target.points(value)) <= evidence.score.slack

  claims.points_decide(evidence.target, truth)
  findings_bound_truth(
    evidence.target,
    evidence.findings.by_turn[..evidence.scored],
    truth[..evidence.scored],
  )
}

// The true points are at least those that were seen, and at most a span more for each unseen value.
proof fn findings_bound_truth(target: Target, findings: [Finding], truth: [Int]) {
  require findings.size <= truth.size
  require every value in truth { target.allows(value) }
  require every turn, finding in findings {
    if finding is :value(value) { truth[turn] == value }
  }

  spec seen = findings.sum(finding => earned(target, finding))
  spec unseen = truth.size
    - findings.count(finding => finding is not :awaited)
    + findings.count(finding => finding is :missing)

  claim seen <= truth.sum(value => target.points(value)) <= seen + unseen * target.span()

  if truth.size > 0 {
    last = truth.size - 1
    findings_bound_truth(target, findings[..min(findings.size, last)], truth[..last])
  }
}
