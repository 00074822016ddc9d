// What's proved of a Check over several calls, or of two Checks, and the terms and lemmas that
// confident.stet's claims use. None of this is run.

part of confident

// No record is drawn twice, and none is made up.
pub proof fn draws_are_distinct(check: Check) {
  claim every turn, record in check.drawn() {
    0 <= record < check.deck.size and every earlier in 0..turn { check.drawn()[earlier] != record }
  }
}

// Two checks of one plan that hold the same findings stand the same, however they got there, if
// they were revised alike before their last draw.
pub proof fn order_makes_no_difference(a: Check, b: Check) {
  require identical(a.plan, b.plan)
  require every at, one in a.evidence { one.findings.by_turn == b.evidence[at].findings.by_turn }
  require every at, one in a.evidence { revised_alike(one, b.evidence[at]) }

  claim a.drawn() == b.drawn() by { prove a.deck.hashes == b.deck.hashes }
  claim every at, status in a.statuses() { identical(status, b.statuses()[at]) } by {
    evidence.findings_decide(a.evidence[at], b.evidence[at])
  }
}

// Revising a claim in mid-check and straight back leaves the check just as it was, so no answer can
// differ, then or later.
internal fn undoing_leaves_no_trace(before: Check, at: Int, detour: Figures) -> ProofOnly<Bool> {
  require 0 <= at < before.evidence.size, not before.drawn().is_empty()

  claim if succeeds { result }

  var check = copy before
  figures = before.evidence[at].current_figures()
  check.revise(at, detour.reported, detour.spread)
  check.revise(at, figures.reported, figures.spread)
  proof_only(identical(check, before))
}

// A claim's status rests on its own findings and revisions alone, whatever other claims are checked
// with it, and whatever their values do to their bounds. If it has a list, it matters whose
// findings they are.
pub proof fn claims_stand_alone(a: Check, in_a: Int, b: Check, in_b: Int) {
  require 0 <= in_a < a.plan.claims.size, 0 <= in_b < b.plan.claims.size
  require identical(a.plan.claims[in_a], b.plan.claims[in_b])
  require a.plan.records == b.plan.records, identical(a.plan.risk, b.plan.risk)
  require a.evidence[in_a].findings.by_turn == b.evidence[in_b].findings.by_turn
  require revised_alike(a.evidence[in_a], b.evidence[in_b])
  require a.plan.claims[in_a].recorded is none or a.drawn() == b.drawn()

  claim identical(a.statuses()[in_a], b.statuses()[in_b])

  evidence.findings_decide(a.evidence[in_a], b.evidence[in_b])
}

// Compares a claim that has a list with the same claim and findings without one.
pub proof fn list_settles_nothing(listed: Check, bare: Check, at: Int) {
  require 0 <= at < listed.plan.claims.size, at < bare.plan.claims.size
  require identical(bare.plan.claims[at], Claim { ..listed.plan.claims[at], recorded: none })
  require listed.plan.records == bare.plan.records, identical(listed.plan.risk, bare.plan.risk)
  require listed.evidence[at].findings.by_turn == bare.evidence[at].findings.by_turn
  require revised_alike(listed.evidence[at], bare.evidence[at])

  spec stated = listed.plan.claims[at]

  // The list can only make the difference between being open and being confirmed by score.
  claim listed.statuses()[at].standing == bare.statuses()[at].standing
    or (listed.statuses()[at].standing is :open | :confirmed_by_score
      and bare.statuses()[at].standing is :open | :confirmed_by_score)

  // A list that the claim is false of makes no difference to its status at all.
  claim if stated.recorded is some(list) and not claims.is_true(stated, list.sum(), list.size) {
    identical(listed.statuses()[at], bare.statuses()[at])
  }

  evidence.list_only_scores(listed.evidence[at], bare.evidence[at])
}

proof fn open_claim_has_a_record(check: Check) {
  require check.evidence.any(one => one.standing() is :open)

  claim check.undrawn() > 0 or check.evidence.any(one => one.findings.by_turn.has(:awaited))
}

// What one open claim weighs against a full count is no more than the whole check would.
proof fn forecast_is_enough_for(check: Check, at: Int) {
  require 0 <= at < check.evidence.size, check.evidence[at].standing() is :open

  spec one = check.evidence[at]

  claim check.undrawn() + check.awaited().size == one.target.records - one.findings.inspected
  claim F64(one.work_to_score(records_needed(one))) <= F64(check.forecast().to_inspect)
}

// Whether the forecast is enough work for each of these claims that's open.
spec fn covers(work: Forecast, all: [Evidence]) -> Bool {
  every one in all {
    if one.standing() is :open { one.work_to_score(records_needed(one)) <= work.to_inspect }
  }
}

// Whether these findings are for a drawn record, are one for each claim, and are its first or a
// repeat.
spec fn Check.can_accept(self, record: Int, findings: [Finding]) -> Bool {
  turn = @deck.turn_of(record) else return false
  findings.size == @evidence.size
    and ((every one in @evidence { one.findings.by_turn[turn] is :awaited })
      or every at, one in @evidence { one.findings.by_turn[turn] == findings[at] })
}

// Whether the claim has these figures. Before the first draw they go in the plan, and the claim
// starts again from that. Otherwise they're bet on from the next draw.
spec fn has_revised(before: Check, after: Check, at: Int, figures: Figures) -> Bool {
  if not (0 <= at < before.evidence.size == after.evidence.size) { return false }
  one = after.evidence[at]
  stated = Claim { ..before.plan.claims[at], reported: figures.reported, spread: figures.spread }
  one.current_figures() == figures
    and if before.drawn().is_empty() {
      identical(after.plan, Plan {
        ..before.plan,
        claims: before.plan.claims.with_item_at(at, stated),
      }) and one.revisions.made.is_empty()
    } else {
      identical(after.plan, before.plan)
    }
}

// Whether each claim has been given its finding, at the record's turn, and no other has changed.
spec fn has_accepted(before: Check, after: Check, record: Int, findings: [Finding]) -> Bool {
  turn = before.deck.turn_of(record) else return false
  identical(after.deck, before.deck)
    and identical(after.risk, before.risk)
    and after.evidence.size == before.evidence.size
    and findings.size == before.evidence.size
    and every at, one in before.evidence {
      identical(after.evidence[at].target, one.target)
        and after.evidence[at].findings.by_turn
          == one.findings.by_turn.with_item_at(turn, findings[at])
    }
}

spec fn same_revisions(before: Evidence, after: Evidence) -> Bool {
  identical(after.revisions, before.revisions)
}

// Whether every finding that had come back is still there.
spec fn keeps(before: [Finding], after: [Finding]) -> Bool {
  before.size <= after.size
    and every turn, finding in before { finding is :awaited or after[turn] == finding }
}
