// Revising a claim's figures during a check: what's accepted, what stays as it was, and the bets.

import confident { Check, Claim, Forecast, Plan, RevisionError }
import ./samples { ada_has, ballot, fill, grams, share, tally }
import ./steps { check_of, inspect, revise_to, standing }

fn is_alike(a: Check, b: Check) -> Bool {
  a.statuses() == b.statuses() and a.forecast() == b.forecast() and a.advice() == b.advice()
}

// Samples until the claim is confirmed, expecting the two checks to give the same answers all the
// way. It returns how many records that took in all.
fn finish_alike(take a: Check, take b: Check, value_of: fn(Int) -> Int) -> Int {
  expect is_alike(a, b)
  while standing(a) is :open {
    inspect(edit a, 1, value_of)
    inspect(edit b, 1, value_of)
    expect is_alike(a, b)
  }

  expect a.advice() == :stop_confirmed
  a.drawn().size
}

// A right tally of 5,500 in 10,000, after this many findings.
fn ada_leads(findings: Size) -> Check {
  var check = check_of(tally(5_500, 10_000), 10_000, 1)
  inspect(edit check, findings, record => ballot(record, 5_500))
  check
}

test "revising before the first draw is the same as planning with those figures" {
  var check = check_of(tally(5_000, 10_000), 10_000, 1)
  expect check.advice() == :count_everything
  revise_to(edit check, tally(5_500, 10_000))
  expect check.advice() == :keep_going and check.forecast().to_inspect == 607
  expect finish_alike(check, ada_leads(0), record => ballot(record, 5_500)) == 854
}

test "a claim that's revised before the first draw keeps its list" {
  right = ada_has(5_100, 10_000)
  var check = check_of(Claim { ..tally(5_500, 10_000), recorded: right.recorded }, 10_000, 1)
  revise_to(edit check, right)
  expect finish_alike(check, check_of(right, 10_000, 1), record => ballot(record, 5_100)) == 348
}

test "a revision replaces the spread, even with none" {
  unrevised = check_of(fill(none), 100_000, 1)
  var check = copy unrevised
  expect check.forecast().to_inspect == 11_378
  check.revise(0, 505.0, 6.0)
  expect check.forecast().to_inspect == 344
  check.revise(0, 505.0)
  expect check.forecast().to_inspect == 11_378
  expect finish_alike(check, unrevised, grams) == 651
}

test "the figures that a claim already has change nothing" {
  var check = ada_leads(0), unrevised = ada_leads(0)
  while check.advice() is :keep_going {
    inspect(edit check, 1, record => ballot(record, 5_500))
    inspect(edit unrevised, 1, record => ballot(record, 5_500))
    revise_to(edit check, tally(5_500, 10_000))
    expect is_alike(check, unrevised)
  }

  expect check.advice() == :stop_confirmed and check.drawn().size == 854
}

test "a settled claim can be revised, and stays as it is" {
  var confirmed = ada_leads(854)
  revise_to(edit confirmed, tally(4_500, 10_000))
  expect standing(confirmed) == :confirmed_by_score
  expect (confirmed.statuses()[0].score - 20.32).abs() < 0.005
  expect confirmed.forecast().to_inspect == 0 and confirmed.advice() == :stop_confirmed
  inspect(edit confirmed, 10, _ => -1)
  expect confirmed.statuses() == ada_leads(854).statuses()

  var broken = ada_leads(0)
  broken.report_verified(broken.draw(1)[0], [2])
  revise_to(edit broken, tally(6_000, 10_000))
  expect standing(broken) == :bounds_broken
}

test "a bad revision is refused, and changes nothing" {
  findings = each(0, 100)
  var check = ada_leads(findings)
  for at in [-1, 1, Int.min_value(), Int.max_value()] {
    for reported in [0.2, 2.0] { expect check.revise(at, reported) fails :no_such_claim(at) }
  }

  for reported in [1.5, -1.5, F64.nan()] {
    expect check.revise(0, reported) fails :bad_claim("Ada", :reported)
    expect check.revise(0, reported, -1.0) fails :bad_claim("Ada", :reported)
  }

  for spread in [-1.0, F64.nan(), F64.infinity()] {
    expect check.revise(0, 0.2, spread) fails :bad_claim("Ada", :spread)
  }

  expect finish_alike(check, ada_leads(findings), record => ballot(record, 5_500)) == 854
}

test "a revision can go right up to either bound, with no spread at all" {
  var check = ada_leads(each(0, 100))
  expect check.revise(0, each(1.0, -1.0), 0.0) succeeds
}

test "a revision is judged by its own claim's bounds, and refused under its name" {
  var check =
    Check(Plan { records: 100, claims: [tally(55, 100), fill(none)], risk: 0.05, seed: "1" })
  _ = check.draw(each(0, 1))
  expect check.revise(1, 510.0) succeeds
  expect check.revise(0, 510.0) fails :bad_claim("Ada", :reported)
  expect check.revise(1, -0.5) fails :bad_claim("fill", :reported)
  expect "{RevisionError.bad_claim("fill", :reported)}"
    == `in the claim "fill", the reported average must be from low to high`
  expect "{RevisionError.no_such_claim(2)}"
    == "there's no claim 2 in the plan, whose claims count from 0"
}

test "a revision keeps the score so far, and the bets then follow it" {
  (typed, real) = each((505_000, 550_000), (600_000, 520_000))
  var check = check_of(tally(typed, 1_000_000), 1_000_000, 1)
  inspect(edit check, 50, record => ballot(record, real))
  var unrevised = copy check
  revise_to(edit check, tally(real, 1_000_000))
  expect check.statuses() == unrevised.statuses() and standing(check) == :open

  // A bigger lead calls for a bolder bet, which wins more.
  inspect(edit check, 1, _ => 1)
  inspect(edit unrevised, 1, _ => 1)
  expect (check.statuses()[0].score > unrevised.statuses()[0].score) == (real > typed)
}

test "a revision that's undone before the next draw costs nothing" {
  var check = ada_leads(100)
  revise_to(edit check, tally(9_000, 10_000))
  revise_to(edit check, tally(5_500, 10_000))
  expect finish_alike(check, ada_leads(100), record => ballot(record, 5_500)) == 854
}

test "revising one claim leaves another alone, even under the same name" {
  stated = tally(5_500, 10_000)
  var both = Check(Plan { records: 10_000, claims: [stated, stated], risk: 0.05, seed: "1" })
  var alone = ada_leads(0)
  while both.statuses().any(status => status.standing is :open) {
    if both.drawn().size == 100 { revise_to(edit both, tally(7_000, 10_000), at: 1) }
    record = both.draw(1)[0]
    both.report(record, [ballot(record, 5_500), ballot(record, 5_500)])
    inspect(edit alone, 1, drawn => ballot(drawn, 5_500))
    expect both.statuses()[0] == alone.statuses()[0]
    expect (both.statuses()[1] == alone.statuses()[0]) == (both.drawn().size <= 100)
  }
}

test "a revision doesn't change the bets on records that are already drawn" {
  var check = ada_leads(0)
  batch = check.draw(100)
  for record in batch[50..] { check.report(record, [ballot(record, 5_500)]) }
  revise_to(edit check, tally(9_000, 10_000))
  for record in batch[..50] { check.report(record, [ballot(record, 5_500)]) }
  expect check.statuses() == ada_leads(100).statuses()

  var prompt = ada_leads(100)
  revise_to(edit prompt, tally(9_000, 10_000))
  expect finish_alike(check, prompt, record => ballot(record, 5_500)) > 854
}

test "a revision that's undone changes nothing, even if an earlier one isn't scored yet" {
  var plain = check_of(tally(6_000, 10_000), 10_000, 1)
  _ = plain.draw(10)
  revise_to(edit plain, tally(5_170, 10_000))
  _ = plain.draw(3_884)

  var check = copy plain
  revise_to(edit check, tally(5_300, 10_000))
  revise_to(edit check, tally(5_170, 10_000))
  expect check.forecast() == Forecast { to_inspect: 3_894, to_draw: 0 }
  expect check.advice() == :keep_going
  for record in plain.awaited() {
    check.report(record, [ballot(record, 5_170)])
    plain.report(record, [ballot(record, 5_170)])
    expect is_alike(check, plain)
  }

  expect finish_alike(check, plain, record => ballot(record, 5_170)) == 4_161
}

// Some draws, then some findings in draw order, and perhaps a revision to Ada's share. After
// that, there may be a detour through other shares.
type Percent = Int where 51 <= it <= 70
data Round { draws: u8, findings: u8, percent: Percent?, detour: List<Percent> }
type Rounds = List<Round> where it.size <= 8

fn play(edit check: Check, round: Round) {
  _ = check.draw(round.draws)
  for record in check.awaited().first_items(round.findings / 2) {
    check.report(record, [ballot(record, 530_000)])
  }

  if round.percent is some(percent) { revise_to(edit check, share(percent)) }
}

test "any revisions that are undone before the next draw change no answer, then or later" (
  planned: Percent,
  rounds: Rounds,
) {
  var plain = check_of(share(planned), 1_000_000), check = copy plain, current = planned
  for round in rounds {
    play(edit plain, round)
    play(edit check, round)
    expect is_alike(check, plain)

    current = round.percent else current
    for percent in round.detour + [current] { revise_to(edit check, share(percent)) }
    expect is_alike(check, plain)
  }
}
