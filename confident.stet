// Draws records one at a time to confirm claims about their average, and says when the evidence
// meets a chosen risk limit. README.md has an example to start from.

pub module

// A check holds hours of work by hand, so no plan, finding or order of calls may crash it.
must not panic

import ./claims { Figures, Target }
import ./deck { Deck }
import ./discrepancy { due, entries_at, is_noted }
import ./evidence { Evidence, revised_alike }
import ./findings { Finding, awaited_alike, records_awaited }
import ./forecast { is_better_counted, records_needed }
import ./score { Risk }

part proofs/confident

pub type Claim = claims.Claim
pub type Comparison = claims.Comparison
pub type Discrepancy = discrepancy.Discrepancy
pub type Flaw = claims.Flaw
pub type Standing = evidence.Standing

// All that has to be decided before the first record is drawn.
pub data Plan {
  // How many records there should be, counting any that are lost. They're numbered from 0.
  records: Int,
  claims: List<Claim>,
  // The most that you'll accept as the chance of confirming a claim that's false, such as 0.05.
  risk: F64,
  // Decides the draw order. Choose it once, at random, after the records have been numbered.
  seed: Text,
  // The work for each record in a full count, as a share of the work for one that's drawn. It
  // decides when to advise counting everything, and is more than 0 and at most 1.
  count_cost: F64 = 0.5,
}

pub type PlanError =
  | record_count
  | no_claims
  | bad_risk
  | no_seed
  | bad_count_cost
  | bad_claim(name: Text, flaw: Flaw)

PlanError is Shown {
  fn text(self) -> Text {
    match self {
      :record_count => "there must be from 1 to 2^56 records"
      :no_claims => "there must be at least one claim"
      :bad_risk => "the risk must be more than 0 and less than 1"
      :no_seed => "the seed can't be blank"
      :bad_count_cost => "count_cost must be more than 0 and at most 1"
      :bad_claim(name, flaw) => "in the claim \"{name}\", {flaw}"
    }
  }
}

// Why a finding was refused. The first number in each case is the record's.
pub type FindingError =
  | not_drawn(Int)
  | value_count(record: Int, expected: Int)
  | out_of_bounds(record: Int, name: Text)
  | conflict(Int)

FindingError is Shown {
  fn text(self) -> Text {
    match self {
      :not_drawn(record) => "record {record} hasn't been drawn"
      :value_count(record, expected) =>
        "record {record} needs {expected.with_noun("value", "values")}, one for each claim"
      :out_of_bounds(record, name) => "record {record} is outside the bounds of \"{name}\": "
        + "look again, and use report_verified if the value is real"
      :conflict(record) => "record {record} already has a different finding"
    }
  }
}

// Why a revision was refused. The flaw is `:reported` or `:spread`.
pub type RevisionError = no_such_claim(Int) | bad_claim(name: Text, flaw: Flaw)

RevisionError is Shown {
  fn text(self) -> Text {
    match self {
      :no_such_claim(at) => "there's no claim {at} in the plan, whose claims count from 0"
      :bad_claim(name, flaw) => "in the claim \"{name}\", {flaw}"
    }
  }
}

// How one claim stands.
pub data Status {
  name: Text,
  standing: Standing,
  // Starts at 1, and grows when the findings favor the claim. It stops once it reaches 1 / risk.
  score: F64,
}

// What to do next.
pub type Advice =
  // Stop: every claim is confirmed.
  | stop_confirmed
  // Stop: every claim is settled, and at least one isn't confirmed. `statuses` says which, and why.
  | stop_unconfirmed
  // Inspect the records that are awaited, or draw more.
  | keep_going
  // Sampling looks like more work than a full count. Draw all the rest, and report them in any
  // order. It's just as safe to go on sampling instead.
  | count_everything

// The work that's likely to be left, if sampling goes on until every claim is settled.
pub data Forecast {
  // Records to inspect, including any that have been drawn and are still awaited.
  to_inspect: Size,
  // How many of those haven't been drawn yet.
  to_draw: Size,
}

// A check that's under way. It has one Evidence for each claim, in the plan's order.
pub type Check {
  plan: ProofOnly<Plan>,
  deck: Deck,
  evidence: List<Evidence>,
  risk: Risk,
  count_cost: F64,
  // The turns that have a discrepancy, in the order that their findings came back. With these,
  // asking for the discrepancies doesn't take a pass over the findings.
  mismatched: List<Int>,
}
  // A check keeps to the whole of the plan that it started with, but for figures that are revised
  // before the first draw.
  claim every method except [revise] { identical(@plan, old @plan) }
  claim @deck.size == @plan.records and @deck.seed == @plan.seed
  claim identical(@risk, @plan.risk) and identical(@count_cost, @plan.count_cost)
  claim @evidence.size == @plan.claims.size and @evidence.size >= 1
  claim every at, one in @evidence { identical(one.target.planned, @plan.claims[at]) }
  claim every one in @evidence {
    one.target.records == @deck.size and one.findings.by_turn.size == @deck.drawn.size
  }
  claim every one in @evidence { one.drawn == @deck.drawn }
  claim every one in @evidence { identical(one.score.goal, 1.0 / @risk) }
  // No call changes the figures that a record is bet on by, once it's drawn and may have been seen.
  claim every method {
    every at, one in old @evidence { revised_alike(one, @evidence[at]) }
  }
  // Only a revision changes a claim's figures.
  claim every method except [revise] {
    every at, one in old @evidence { same_revisions(one, @evidence[at]) }
  }
  // No call takes back a draw or replaces a finding, which would give a false claim a second
  // chance.
  claim every method {
    (old @deck.drawn).is_prefix_of(@deck.drawn) and every at, one in old @evidence {
      keeps(one.findings.by_turn, @evidence[at].findings.by_turn)
    }
  }
  // No claim is confirmed while the check holds a value that's outside its bounds.
  claim every one in @evidence {
    every finding in one.findings.by_turn {
      if finding is :value(value) and one.standing().is_confirmed() {
        one.target.planned.low <= value <= one.target.planned.high
      }
    }
  }
  // A record's finding comes back for all of the claims at once.
  claim every one in @evidence {
    every turn, finding in one.findings.by_turn {
      (finding is :awaited) == (@evidence[0].findings.by_turn[turn] is :awaited)
    }
  }
  // Each turn with a discrepancy is noted, and none is noted twice.
  claim every one in @evidence { is_noted(one, @mismatched) }
  claim every turn in @mismatched {
    0 <= turn < @deck.drawn.size
      and @evidence[0].findings.by_turn[turn] is not :awaited
      and @mismatched.count_of(turn) == 1
  }

pub fn Check.new(plan: Plan) -> Check fails PlanError {
  claim terminates
  claim succeeds
    == (1 <= plan.records <= 1 << 56
      and plan.claims.size >= 1
      and (every stated in plan.claims { claims.makes_sense(stated) })
      and (every stated in plan.claims { claims.list_fits(stated, plan.records) })
      and 0.0 < plan.risk < 1.0
      and (1.0 / plan.risk).is_finite()
      and not plan.seed.is_blank()
      and 0.0 < plan.count_cost <= 1.0)
  claim if succeeds { identical(result.plan, plan) and result.drawn().is_empty() }
  claim if succeeds {
    every one in result.evidence { one.revisions.made.is_empty() }
  }

  records = Size.of(plan.records) else fail :record_count
  if records == 0 { fail :record_count }
  if plan.claims.is_empty() { fail :no_claims }
  risk = Risk.of(plan.risk) else fail :bad_risk
  if not (0.0 < plan.count_cost <= 1.0) { fail :bad_count_cost }

  // A seed that was left blank would give an order that anyone could have known in advance.
  if plan.seed.is_blank() { fail :no_seed }

  // A list is judged by its claim's bounds, so the other flaws come first.
  for stated in plan.claims {
    claims.check_all_but_list(stated) catch flaw { fail :bad_claim(stated.name, flaw) }
  }

  var all = List<Evidence>()
  for stated in plan.claims {
    target = Target(stated, records) catch flaw { fail :bad_claim(stated.name, flaw) }
    all.push(Evidence(target, risk))
  }

  Check {
    plan: proof_only(plan),
    deck: Deck(records, plan.seed),
    evidence: all,
    risk,
    count_cost: plan.count_cost,
    mismatched: [],
  }
}

// Draws the next `count` records, or all that are left if there are fewer, and returns their
// numbers. The order is the same however the draws are split into batches.
pub fn Check.draw(edit self, count: Size) -> List<Int> {
  claim terminates
  claim result.size == min(count, (old self).undrawn())
  claim @drawn() == (old self).drawn() + result
  claim identical(@risk, old @risk) and @evidence.size == old @evidence.size
  claim every at, one in old @evidence {
    identical(@evidence[at].target, one.target)
      and identical(@evidence[at].score, one.score)
      and one.findings.by_turn.is_prefix_of(@evidence[at].findings.by_turn)
      and every finding in @evidence[at].findings.by_turn[one.findings.by_turn.size..] {
        finding is :awaited
      }
  }

  var batch = List<Int>()
  for _ in 0..min(count, @undrawn()) {
    record = @deck.draw()
    batch.push(record)
    for edit one in @evidence { one.await_next(record) }
  }

  batch
}

// Gives what a drawn record holds: one value for each claim, in the plan's order. Findings may come
// back in any order, and repeating one does no harm. A value that's out of bounds is refused, as it
// may be a slip. If it's real, give it to `report_verified`.
pub fn Check.report(edit self, record: Int, values: [Int]) fails FindingError {
  spec findings = values.map(value => Finding.value(value))

  claim terminates
  claim succeeds
    == ((old self).can_accept(record, findings)
      and every at, stated in @plan.claims { stated.low <= values[at] <= stated.high })
  claim if succeeds {
    has_accepted(old self, self, record, findings)
  } else {
    identical(self, old self)
  }

  if values.size != @evidence.size { fail :value_count(record, @evidence.size) }
  for at, one in @evidence {
    if not one.target.allows(values[at]) { fail :out_of_bounds(record, one.target.planned.name) }
  }

  @accept(record, values.map(value => Finding.value(value)))
}

// Gives a finding that has been looked at again. It's like `report`, but accepts any values. Each
// claim whose value is out of bounds is `:bounds_broken` at once, and for good.
pub fn Check.report_verified(edit self, record: Int, values: [Int]) fails FindingError {
  spec findings = values.map(value => Finding.value(value))

  claim terminates
  claim succeeds == (old self).can_accept(record, findings)
  claim if succeeds {
    has_accepted(old self, self, record, findings)
  } else {
    identical(self, old self)
  }

  // A real finding is never turned away, however bad it is.
  claim if (old self).awaited().has(record) and values.size == @plan.claims.size { succeeds }

  // A value that the plan ruled out never ends in a pass.
  claim if succeeds {
    every at, stated in @plan.claims {
      if not (stated.low <= values[at] <= stated.high) {
        not @statuses()[at].standing.is_confirmed() and @advice() is not :stop_confirmed
      }
    }
  }

  if values.size != @evidence.size { fail :value_count(record, @evidence.size) }
  @accept(record, values.map(value => Finding.value(value)))
}

// Says that a drawn record can't be found or read. It counts as each claim's worst value.
pub fn Check.report_missing(edit self, record: Int) fails FindingError {
  spec findings = (old @evidence).map(_ => Finding.missing)

  claim terminates
  claim succeeds == (old self).can_accept(record, findings)
  claim if succeeds {
    has_accepted(old self, self, record, findings)
  } else {
    identical(self, old self)
  }

  @accept(record, @evidence.map(_ => Finding.missing))
}

fn Check.accept(edit self, record: Int, findings: [Finding]) fails FindingError {
  require findings.size == @evidence.size
  proved require every finding in findings { finding is not :awaited }

  claim succeeds == (old self).can_accept(record, findings)
  claim if succeeds {
    has_accepted(old self, self, record, findings)
  } else {
    identical(self, old self)
  }

  turn = @deck.turn_of(record) else fail :not_drawn(record)
  if @evidence.all(one => one.findings.by_turn[turn] is :awaited) {
    add_to_each(edit @evidence, turn, findings, @deck.drawn)
    if not entries_at(@evidence, turn, record).is_empty() { @mismatched.push(turn) }
    return
  }

  // If a finding could be replaced, someone could look again at just the ones that they disliked.
  for at, one in @evidence {
    if one.findings.by_turn[turn] != findings[at] { fail :conflict(record) }
  }
}

fn add_to_each(edit all: List<Evidence>, turn: Int, findings: [Finding], drawn: [Int]) {
  proved require findings.size == all.size
  proved require every one in all { one.drawn == drawn }
  proved require every at, one in all {
    0 <= turn < one.findings.by_turn.size
      and one.findings.by_turn[turn] is :awaited
      and findings[at] is not :awaited
  }

  claim all.size == old all.size
  claim every at, one in old all {
    identical(all[at].target, one.target)
      and identical(all[at].score.goal, one.score.goal)
      and same_revisions(one, all[at])
      and all[at].drawn == drawn
      and all[at].findings.by_turn == one.findings.by_turn.with_item_at(turn, findings[at])
  }

  for at, edit one in all { one.add(turn, findings[at], drawn) }
}

// Replaces both figures of the claim that's at this place in the plan, from 0. Its score so far is
// kept. The forecast and the advice go by the new figures at once, and the bets from the next draw.
pub fn Check.revise(edit self, at: Int, reported: F64, spread: F64? = none) fails RevisionError {
  claim terminates
  claim (fails :no_such_claim(_)) == not (0 <= at < @plan.claims.size)
  claim succeeds
    == (0 <= at < @plan.claims.size
      and claims.makes_sense(Claim { ..(old @plan).claims[at], reported, spread }))
  claim if fails or (old @evidence)[at].current_figures() == (Figures { reported, spread }) {
    identical(self, old self)
  } else {
    has_revised(old self, self, at, Figures { reported, spread })
  }

  // Nothing that's been drawn, found or concluded changes, and nor does any other claim.
  claim identical(@deck, old @deck) and @evidence.size == old @evidence.size
  claim every place, before in old @evidence {
    @evidence[place].findings.by_turn == before.findings.by_turn
      and (place == at or identical(@evidence[place], before))
  }

  claim every place, status in (old self).statuses() { identical(@statuses()[place], status) }
  claim @discrepancies() == (old self).discrepancies() by {
    discrepancy.figures_are_ignored(@evidence, old @evidence, @drawn())
  }

  one = @evidence.get(at) else fail :no_such_claim(at)
  figures = Figures { reported, spread }
  figures.check_for(one.target.planned) catch flaw {
    fail :bad_claim(one.target.planned.name, flaw)
  }

  if figures == one.current_figures() { return }
  if not @deck.drawn.is_empty() { return @evidence[at].revise(figures) }

  // Nothing has been bet yet, so the plan itself can change.
  stated = Claim { ..one.target.planned, reported, spread }
  target = Target(stated, @deck.size) catch flaw { fail :bad_claim(stated.name, flaw) }
  @evidence[at] = Evidence(target, @risk)
  @plan = proof_only(Plan { ..@plan, claims: @plan.claims.with_item_at(at, stated) })
}

// The records that have been drawn, in order.
pub fn Check.drawn(self) -> [Int] { @deck.drawn }

// How many records are left to draw.
pub fn Check.undrawn(self) -> Size { @deck.size - @deck.drawn.size }

// The records that have been drawn but not reported, in draw order.
pub fn Check.awaited(self) -> List<Int> {
  claim terminates
  claim every one in @evidence { result == records_awaited(@drawn(), one.findings.by_turn) }

  records = @evidence[0].findings.awaited_among(@drawn())
  prove every one in @evidence { records == records_awaited(@drawn(), one.findings.by_turn) } by {
    awaited_alike(@drawn(), one.findings.by_turn, @evidence[0].findings.by_turn)
  }

  records
}

// Each finding that differs from its claim's list, in draw order, and in the plan's order within a
// record. That includes findings that aren't scored yet, and those of settled claims.
pub fn Check.discrepancies(self) -> List<Discrepancy> {
  claim terminates
  claim result == due(@evidence, @drawn())

  discrepancy.entries_in(@evidence, @deck.drawn, @mismatched.sorted())
}

// How each claim stands, in the plan's order.
pub fn Check.statuses(self) -> List<Status> {
  claim terminates
  claim result.size == @evidence.size
  claim every at, status in result {
    status.name == @plan.claims[at].name
      and status.standing == @evidence[at].standing()
      and identical(status.score, @evidence[at].score.value)
  }

  // A claim's bounds are broken exactly when one of its own values is outside them.
  claim every at, stated in @plan.claims {
    (result[at].standing is :bounds_broken) == @evidence[at].findings.by_turn.any(
      finding => finding is :value(value) and not (stated.low <= value <= stated.high)
    )
  }

  claim every status in result {
    if status.standing is :confirmed_by_score { status.score >= 1.0 / @risk }
  }

  @evidence.map(one => Status {
    name: one.target.planned.name,
    standing: one.standing(),
    score: one.score.value,
  })
}

// Says whether to stop, go on or count everything. It can be asked at any time, as often as you
// like.
pub fn Check.advice(self) -> Advice {
  claim terminates
  claim (result is :stop_confirmed)
    == @evidence.all(one => one.standing() is :confirmed_by_score | :proved)
  claim (result is :keep_going | :count_everything) == @evidence.any(one => one.standing() is :open)

  // Nobody is told to go on when there's nothing left to do.
  claim if result is :keep_going | :count_everything {
    @undrawn() > 0 or @evidence.any(one => one.findings.by_turn.has(:awaited))
  }

  // Nobody is sent to a full count that's more work than the forecast.
  claim if result is :count_everything {
    @count_cost * F64(@undrawn() + @awaited().size) <= F64(@forecast().to_inspect)
  }

  if @evidence.all(one => one.standing().is_confirmed()) { return :stop_confirmed }
  if @evidence.all(one => one.standing() is not :open) { return :stop_unconfirmed }
  proof open_claim_has_a_record(self)
  for at, one in @evidence {
    if one.standing() is :open and is_better_counted(one, @count_cost) {
      proof forecast_is_enough_for(self, at)
      return :count_everything
    }
  }

  :keep_going
}

// Forecasts from the lists or the reported figures at first, and then from the findings as they
// contradict those. It's a typical amount and not a limit: luck can easily halve it or double it.
pub fn Check.forecast(self) -> Forecast {
  claim terminates
  claim result.to_draw <= @undrawn() and result.to_draw <= result.to_inspect
  claim (result.to_inspect == 0) == @evidence.all(one => one.standing() is not :open)
  claim covers(result, @evidence)

  // Nobody is told to wait for findings that aren't awaited.
  claim result.to_inspect - result.to_draw <= @awaited().size

  var most = Forecast { to_inspect: 0, to_draw: 0 }
  for at, one in @evidence {
    invariant (most.to_inspect == 0) == @evidence[..at].all(done => done.standing() is not :open)
    invariant covers(most, @evidence[..at])
    invariant most.to_inspect - most.to_draw <= @awaited().size

    if one.standing() is not :open { continue }
    needed = records_needed(one)
    to_inspect = one.work_to_score(needed)
    if to_inspect > most.to_inspect {
      most = Forecast {
        to_inspect,
        to_draw: max(one.scored + needed - one.findings.by_turn.size, 0),
      }
    }
  }

  most
}
