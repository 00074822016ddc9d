// Claims that have a list of the values that are on file.

import confident { Check, Claim, Comparison, Plan, PlanError }
import ./samples { ada_has, ballot, invoice, invoices }
import ./steps { check_of, inspect, settle, standing }

test "a list needs a value for each record, within the claim's bounds" {
  recorded = each(
    List<Int>(),
    List.filled(9, 1),
    List.filled(11, 1),
    List.filled(9, 1) + [2],
    [-2] + List.filled(9, 1),
  )

  expect check_of(Claim.outnumbers("Ada", 7, 3, 10, recorded), 10) fails :bad_claim(
    "Ada",
    :recorded,
  )
  expect check_of(ada_has(7, 10), 10) succeeds
  expect "{PlanError.bad_claim("Ada", :recorded)}"
    == `in the claim "Ada", the recorded list must have one value for each record, each from low to high`
}

test "any other flaw in a plan comes before a bad list" {
  short = ada_has(7, 9)
  plan = Plan { records: 10, claims: [short], risk: 0.05, seed: "1" }
  expect Check(Plan { ..plan, seed: "" }) fails :no_seed
  expect check_of(Claim { ..short, low: 1 }, 10) fails :bad_claim("Ada", :bounds)
  expect check_of(Claim { ..short, spread: -1.0 }, 10) fails :bad_claim("Ada", :spread)
  later = Claim { ..ada_has(7, 10), name: "later", per: 0 }
  expect Check(Plan { ..plan, claims: [short, later] }) fails :bad_claim("later", :per)
}

test "findings that agree with the list take work that depends on the margin, and not the spread" {
  var ballots = check_of(ada_has(51_000, 100_000), 100_000, each(1..4))
  var amounts = check_of(invoices(), 50_000, 1)
  expect 300 <= settle(edit ballots, record => ballot(record, 51_000)) <= 400
  expect 300 <= settle(edit amounts, invoice) <= 400
  expect standing(ballots) == :confirmed_by_score and standing(amounts) == :confirmed_by_score
}

test "a lost ballot costs nothing if it's on file for the rival, and otherwise counts for him" {
  (seed, first, recorded) = each((1, 738_906, -1), (4, 495_593, 1))
  var lost = check_of(ada_has(510_000, 1_000_000), 1_000_000, seed)
  expect lost.draw(1) == [first]
  var found = copy lost
  lost.report_missing(first)
  found.report(first, [-1])
  expect lost.discrepancies().map(one => (one.record, one.recorded)) == [(first, recorded)]
  expect lost.discrepancies()[0].found is none
  while standing(lost) is :open {
    inspect(edit lost, 1, record => ballot(record, 510_000))
    inspect(edit found, 1, record => ballot(record, 510_000))
    expect lost.statuses() == found.statuses()
  }

  expect standing(lost) == :confirmed_by_score
  expect lost.drawn().size <= if recorded == -1 { 400 } else { 1_200 }
}

test "a list that the claim is false of changes nothing but the discrepancies" {
  bare = Claim.outnumbers("Ada", 5_500, 4_500, 10_000)
  var plain = check_of(bare, 10_000, 1)
  var tied = check_of(Claim { ..bare, recorded: ada_has(5_000, 10_000).recorded }, 10_000, 1)
  while plain.advice() is :keep_going {
    expect tied.forecast() == plain.forecast() and tied.advice() == :keep_going
    inspect(edit plain, 1, record => ballot(record, 5_500))
    inspect(edit tied, 1, record => ballot(record, 5_500))
    expect tied.statuses() == plain.statuses()
  }

  expect tied.advice() == :stop_confirmed and plain.discrepancies().is_empty()
  expect tied.discrepancies().map(one => one.record)
    == tied.drawn().filter(record => 5_000 <= record < 5_500)
}

test "a ballot that hasn't been inspected doesn't count as what's on file" {
  var check = check_of(ada_has(7, 10), 10, 1)
  order = check.draw(10)
  expect order[0] == 6
  for record in order {
    if record != 6 and record != 4 { check.report(record, [ballot(record, 7)]) }
  }

  expect standing(check) == :open and check.statuses()[0].score == 1.0
  var for_ada = copy check, for_bo = copy check
  for_ada.report(4, [1])
  expect standing(for_ada) == :proved
  for record in [4, 6] { for_bo.report(record, [-1]) }
  expect standing(for_bo) == :refuted
  check.report_missing(4)
  expect standing(check) == :open
  check.report_missing(6)
  expect standing(check) == :too_many_missing
}

test "the widest bounds take a list of both, and a finding of either against the other" {
  (least, most) = (Int.min_value(), Int.max_value())
  (average, best, worst) = each((Comparison.above, most, least), (Comparison.below, least, most))
  stated = Claim {
    name: "wide",
    low: least,
    high: most,
    average,
    threshold: 0,
    reported: 0.0,
    recorded: List.filled_by(100, record => if record < 60 { best } else { worst }),
  }

  var check = check_of(stated, 100, 1)
  for record in check.draw(100) {
    check.report(record, [if record < 60 { worst } else { best }])
    expect check.statuses()[0].score.is_finite() and check.statuses()[0].score > 0.0
    expect (check.forecast().to_inspect > 0) == (check.advice() is :keep_going | :count_everything)
  }

  expect standing(check) == :refuted and check.discrepancies().size == 100
  expect check.discrepancies().all(one => one.found == -1 - one.recorded)
}
