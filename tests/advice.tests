import confident { Advice, Check, Claim, Plan }
import ./samples { at_most_one_percent, fill, grams, race, vote }
import ./steps { check_of, follow, inspect, standing }

test "a true result is confirmed from a small sample, despite runs of bad luck" {
  for seed in 0..40 {
    var check = check_of(race(57), 1_000_000, seed)
    expect follow(edit check, 5, record => vote(record, 57)) == :stop_confirmed
    expect check.drawn().size < 3_000
  }
}

test "a true claim is still confirmed if the report overstated it" {
  var check = check_of(race(90), 1_000_000, each(0..5))
  expect follow(edit check, 5, record => vote(record, 60)) == :stop_confirmed
}

test "a wrong winner soon leads to a full count, which refutes the claim" {
  var check = check_of(race(60), 5_000)
  expect follow(edit check, 5, record => vote(record, 40)) == :count_everything
  expect check.drawn().size < 500

  // A full count goes through the records as they're stored.
  for record in check.draw(check.undrawn()).sorted() { check.report(record, [vote(record, 40)]) }
  expect check.advice() == :stop_unconfirmed and standing(check) == :refuted
}

test "a reported tie, loss or sliver of a lead is counted from the start" {
  stated = Claim.outnumbers("", each(5_000, 4_000, 5_001), 5_000, 10_001)
  expect check_of(stated, 10_001).advice() == :count_everything
}

test "the cheaper a full count is, the sooner it's advised" {
  plan = Plan { records: 10_000, claims: [race(52)], risk: 0.05, seed: "1" }
  expect plan.count_cost == 0.5
  expect 2_000 < Check(plan).forecast().to_inspect < 5_000
  expect Check(plan).advice() == :keep_going
  expect Check(Plan { ..plan, count_cost: 0.2 }).advice() == :count_everything
}

test "a full count is weighed against the records that are left" {
  var check = check_of(race(50), 1_000)
  for turn, record in check.draw(800) { check.report(record, [turn % 2 * 2 - 1]) }
  expect check.forecast().to_inspect <= 200 and check.advice() == :count_everything
}

test "a full count is never advised while the forecast is less work" {
  var check = Check(Plan { records: 5_000, claims: [race(50)], risk: 1e-12, seed: "1" })
  while check.advice() is :keep_going | :count_everything {
    if check.advice() is :count_everything {
      expect 2 * check.forecast().to_inspect >= check.undrawn()
    }

    inspect(edit check, 1, record => vote(record, 75))
  }

  expect check.advice() == :stop_confirmed
}

test "one late finding doesn't start a full count, when the rest of the sample is back" {
  var check = check_of(race(55), 1_000, 3)
  expect check.advice() == :keep_going
  inspect(edit check, 100, record => vote(record, 55))
  batch = check.draw(500)
  for record in batch[1..] { check.report(record, [vote(record, 55)]) }
  expect check.forecast().to_inspect == 1 and check.undrawn() == 400
  expect check.advice() == :keep_going

  check.report(batch[0], [vote(batch[0], 55)])
  expect check.advice() == :stop_confirmed
}

type Percent = Int where 50 <= it <= 65
type Turn = Int where 1 <= it <= 400

// The first record stays awaited. With nothing scored, the forecast is the hopeful reading too.
test "a full count is advised just when it's less work than the forecast, whatever is back" (
  percent: Percent,
  back: (Turn, Turn),
) {
  count_cost = each(0.1, 0.5, 0.9)
  var check =
    Check(Plan { records: 400, claims: [race(percent)], risk: 0.05, seed: "1", count_cost })
  (first, end) = (min(back.0, back.1), max(back.0, back.1))
  for turn, record in check.draw(end)[first..] { check.report(record, [turn % 2 * 2 - 1]) }
  full_count = count_cost * F64(400 - (end - first))
  expect (check.advice() is :count_everything) == (full_count <= F64(check.forecast().to_inspect))
}

test "one claim that sampling won't settle is enough for a full count" {
  claims = each([race(50), race(90)], [race(90), race(50)])
  expect Check(Plan { records: 9_000, claims, risk: 0.05, seed: "1" }).advice() == :count_everything
}

test "leaving out the spread doesn't force a full count" {
  var check = check_of(fill(none), 5_000)
  expect check.forecast().to_inspect > 2_500
  expect follow(edit check, 5, grams) == :stop_confirmed and check.drawn().size < 1_000
}

test "a claim that a small sample can refute isn't sent to a full count" {
  var check = check_of(at_most_one_percent(0.001), 5_000)
  expect follow(edit check, 5, record => Int(record % 2 == 0)) == :stop_unconfirmed
  expect check.drawn().size < 200
}

test "the other claims are still checked after one has failed" {
  never_faulty = Claim { ..at_most_one_percent(0.0), threshold: 0 }
  var check =
    Check(Plan { records: 9_000, claims: [never_faulty, race(90)], risk: 0.05, seed: "1" })
  check.report(check.draw(1)[0], [1, 1])
  expect check.advice() == :keep_going
  for record in check.draw(10) { check.report(record, [0, 1]) }
  expect check.advice() == :stop_unconfirmed
  expect check.statuses().map(status => status.standing) == [:refuted, :confirmed_by_score]
}

test "a claim that its bounds settle needs no records" {
  expect check_of(Claim { ..fill(none), threshold: 0 }, 100).advice() == :stop_confirmed
  expect check_of(Claim { ..fill(none), threshold: 601 }, 100).advice() == :stop_unconfirmed
}

test "one record decides a check of one record" {
  (value, advice) = each((1, Advice.stop_confirmed), (0, Advice.stop_unconfirmed))
  var check = check_of(race(100), 1)
  inspect(edit check, 1, _ => value)
  expect check.advice() == advice
}
