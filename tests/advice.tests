// The advice to stop, keep going or count everything.

import confident { Advice, Check, Claim, Plan }
import ./expectations { keep_going, work_if_right }
import ./samples {
  ada_has, amounts, at_most_one_percent, ballot, ballot_or_blank, fill, grams, invoice, loose_fill,
  race, tally, vote,
}
import ./steps { check_of, follow, inspect, revise_to, standing, without_list }

// --- When the reported figures are the guide

test "a true result is confirmed from a small sample, despite runs of bad luck" {
  for seed in 0..40 {
    var check = check_of(race(57), 1_000_000, seed)
    expect follow(edit check, 5, record => vote(record, 57)) == :stop_confirmed
    expect check.drawn().size < 3_000
  }
}

test "a true claim is still confirmed if the report overstated it" {
  var check = check_of(race(90), 1_000_000, each(0..5))
  expect follow(edit check, 5, record => vote(record, 60)) == :stop_confirmed
}

test "a wrong winner soon leads to a full count, which refutes the claim" {
  var check = check_of(race(60), 5_000)
  expect follow(edit check, 5, record => vote(record, 40)) == :count_everything
  expect check.drawn().size < 500

  // A full count goes through the records as they're stored.
  for record in check.draw(check.undrawn()).sorted() { check.report(record, [vote(record, 40)]) }
  expect check.advice() == :stop_unconfirmed and standing(check) == :refuted
}

test "a reported tie, loss or sliver of a lead is counted from the start" {
  stated = Claim.outnumbers("", each(5_000, 4_000, 5_001), 5_000, 10_001)
  expect check_of(stated, 10_001).advice() == :count_everything
}

test "the cheaper a full count is, the sooner it's advised" {
  plan = Plan { records: 10_000, claims: [race(52)], risk: 0.05, seed: "1" }
  expect plan.count_cost == 0.5
  expect 2_000 < Check(plan).forecast().to_inspect < 5_000
  expect Check(plan).advice() == :keep_going
  expect Check(Plan { ..plan, count_cost: 0.2 }).advice() == :count_everything
}

test "a full count is weighed against the records that are left" {
  var check = check_of(race(50), 1_000)
  for turn, record in check.draw(800) { check.report(record, [turn % 2 * 2 - 1]) }
  expect check.forecast().to_inspect <= 200 and check.advice() == :count_everything
}

test "a full count is never advised while the forecast is less work" {
  var check = Check(Plan { records: 5_000, claims: [race(50)], risk: 1e-12, seed: "1" })
  while check.advice() is :keep_going | :count_everything {
    if check.advice() is :count_everything {
      expect 2 * check.forecast().to_inspect >= check.undrawn()
    }

    inspect(edit check, 1, record => vote(record, 75))
  }

  expect check.advice() == :stop_confirmed
}

test "one late finding doesn't start a full count, when the rest of the sample is back" {
  var check = check_of(race(55), 1_000, 3)
  expect check.advice() == :keep_going
  inspect(edit check, 100, record => vote(record, 55))
  batch = check.draw(500)
  for record in batch[1..] { check.report(record, [vote(record, 55)]) }
  expect check.forecast().to_inspect == 1 and check.undrawn() == 400
  expect check.advice() == :keep_going

  check.report(batch[0], [vote(batch[0], 55)])
  expect check.advice() == :stop_confirmed
}

type Percent = Int where 50 <= it <= 65
type Turn = Int where 1 <= it <= 400

// The first record stays awaited. With nothing scored, the forecast is the hopeful reading too.
test "a full count is advised just when it's less work than the forecast, whatever is back" (
  percent: Percent,
  back: (Turn, Turn),
) {
  count_cost = each(0.1, 0.5, 0.9)
  var check =
    Check(Plan { records: 400, claims: [race(percent)], risk: 0.05, seed: "1", count_cost })
  (first, end) = (min(back.0, back.1), max(back.0, back.1))
  for turn, record in check.draw(end)[first..] { check.report(record, [turn % 2 * 2 - 1]) }
  full_count = count_cost * F64(400 - (end - first))
  expect (check.advice() is :count_everything) == (full_count <= F64(check.forecast().to_inspect))
}

test "one claim that sampling won't settle is enough for a full count" {
  claims = each([race(50), race(90)], [race(90), race(50)])
  expect Check(Plan { records: 9_000, claims, risk: 0.05, seed: "1" }).advice() == :count_everything
}

test "leaving out the spread doesn't force a full count" {
  var check = check_of(fill(none), 5_000)
  expect check.forecast().to_inspect > 2_500
  expect follow(edit check, 5, grams) == :stop_confirmed and check.drawn().size < 1_000
}

test "a claim that a small sample can refute isn't sent to a full count" {
  var check = check_of(at_most_one_percent(0.001), 5_000)
  expect follow(edit check, 5, record => Int(record % 2 == 0)) == :stop_unconfirmed
  expect check.drawn().size < 200
}

test "the other claims are still checked after one has failed" {
  never_faulty = Claim { ..at_most_one_percent(0.0), threshold: 0 }
  var check =
    Check(Plan { records: 9_000, claims: [never_faulty, race(90)], risk: 0.05, seed: "1" })
  check.report(check.draw(1)[0], [1, 1])
  expect check.advice() == :keep_going
  for record in check.draw(10) { check.report(record, [0, 1]) }
  expect check.advice() == :stop_unconfirmed
  expect check.statuses().map(status => status.standing) == [:refuted, :confirmed_by_score]
}

test "a claim that its bounds settle needs no records" {
  expect check_of(Claim { ..fill(none), threshold: 0 }, 100).advice() == :stop_confirmed
  expect check_of(Claim { ..fill(none), threshold: 601 }, 100).advice() == :stop_unconfirmed
}

test "one record decides a check of one record" {
  (value, advice) = each((1, Advice.stop_confirmed), (0, Advice.stop_unconfirmed))
  var check = check_of(race(100), 1)
  inspect(edit check, 1, _ => value)
  expect check.advice() == advice
}

// --- With a list

test "a right list saves a close race from a full count" {
  stated = ada_has(50_100, 100_000)
  expect work_if_right(stated) <= 4_000
  expect without_list(stated, 100_000).advice() == :count_everything
}

test "a list that hides a wrong winner soon leads to a full count" {
  var check = check_of(ada_has(51_000, 100_000), 100_000, each(1..=5))
  expect follow(edit check, 1, record => ballot(record, 48_000)) == :count_everything
  expect check.drawn().size < 1_500 and check.forecast().to_inspect > 50_000
}

test "a list that's only noise doesn't delay the full count of a false claim" {
  stated = amounts(490, 495.0, List.filled_by(100_000, record => invoice(record)))
  var check = check_of(stated, 100_000, 1), plain = without_list(stated, 100_000)
  expect follow(edit check, 1, record => 475 + record % 21) == :count_everything
  expect follow(edit plain, 1, record => 475 + record % 21) == :count_everything
  expect check.drawn().size <= plain.drawn().size
}

// --- After an unusual finding

test "an early vote for the winner doesn't call for a full count" {
  check = check_of(Claim.outnumbers("Ada", 300, 100, 100_000), 100_000, 13)
  forecasts = keep_going(check, record => ballot_or_blank(record, 300, 100))
  expect 1_500 <= forecasts[14] <= 12_000 and forecasts.size == 2_922
}

test "an early lost record doesn't call for a full count" {
  found: Int? = each(none, some(0))
  check = check_of(Claim { ..fill(6.0), threshold: 504 }, 100_000, 1)
  forecasts = keep_going(check, record => if record == 77_367 { found } else { grams(record) })
  expect 2_000 <= forecasts[10] <= 6_500 and forecasts.size == 3_216
}

fn with_heavy_packet(record: Int) -> Int {
  if record == 15_882 { 2_000 } else { grams(record) }
}

test "an early large value doesn't call for a full count" {
  forecasts = keep_going(check_of(loose_fill(12.0), 20_000, 1), record => with_heavy_packet(record))
  expect 100 <= forecasts[10] <= 500 and forecasts.size == 229
}

test "an early large value doesn't call for a full count if there's no spread either" {
  forecasts = keep_going(check_of(loose_fill(none), 20_000, 1), record => with_heavy_packet(record))
  expect forecasts.size == 526
}

// One packet that may weigh anything or be lost, and the turn at which it's drawn.
type Weight = Int where 0 <= it <= 10_000
type EarlyTurn = Int where 0 <= it <= 60
data Odd { weight: Weight?, turn: EarlyTurn, seed: u8 }

// What's on file: nothing, the true weights, those but for the odd packet, or the reported average.
type Filed = nothing | all_right | right_but_for_it | the_average

const packets = 10_000

fn Odd.record(self) -> Int {
  var check = check_of(fill(none), packets, @seed)
  check.draw(@turn + 1)[@turn]
}

fn Odd.list(self, filed: Filed) -> List<Int>? {
  record = @record()
  var list = List.filled_by(packets, other => grams(other))
  match filed {
    :nothing => return none
    :all_right => list[record] = @weight else 0
    :right_but_for_it => {}
    :the_average => list = List.filled(packets, 505)
  }

  list
}

test "whatever one packet holds, a quick check keeps going, and a spread keeps its forecast near" (
  odd: Odd,
  filed: Filed,
  has_spread: Bool,
) {
  stated = Claim { ..loose_fill(if has_spread { 6.0 } else { none }), recorded: odd.list(filed) }
  record = odd.record()
  forecasts = keep_going(check_of(stated, packets, odd.seed), drawn => {
    if drawn == record { odd.weight.map(weight => Int(weight)) } else { some(grams(drawn)) }
  })

  // That was well under the work of a full count, so it was right to keep going.
  expect forecasts.size < packets / 4
  if has_spread and forecasts.get(odd.turn + 1) is some(forecast) {
    left = forecasts.size - odd.turn - 1
    expect (forecast - left).abs() <= left / 2 + 100
  }
}

test "whatever one packet holds, it doesn't put off the full count of a false claim" (
  odd: Odd,
  filed: Filed,
) {
  var check = check_of(Claim { ..loose_fill(6.0), recorded: odd.list(filed) }, packets, odd.seed)
  record = odd.record()
  while check.advice() is :keep_going {
    inspect(edit check, 1, drawn => {
      if drawn == record { odd.weight.map(weight => Int(weight)) } else { some(grams(drawn) - 10) }
    })
  }

  // A heavy enough packet can get it confirmed, as the risk allows.
  expect check.advice() is :count_everything | :stop_confirmed and check.drawn().size <= 300
}

type Votes = Int where 100 <= it <= 400

test "one vote among blank ballots doesn't call for a full count, whenever it comes" (
  bo: Votes,
  turn: EarlyTurn,
  is_for_ada: Bool,
) {
  stated = Claim.outnumbers("Ada", bo + 200, bo, 100_000)
  first = check_of(stated, 100_000).forecast().to_inspect
  for spread in [stated.spread, none] {
    var check = check_of(Claim { ..stated, spread }, 100_000)
    inspect(edit check, turn, _ => 0)
    inspect(edit check, 1, _ => if is_for_ada { 1 } else { -1 })
    expect check.advice() == :keep_going
    expect spread is none or check.forecast().to_inspect <= first + first / 4
  }
}

test "two early lost packets are put down to bad luck, but a third is believed" {
  var check = check_of(Claim { ..fill(each(some(6.0), none)), threshold: 504 }, 100_000, 1)
  inspect(edit check, 10, grams)
  for advice in [Advice.keep_going, :keep_going, :count_everything] {
    inspect(edit check, 1, _ => none)
    expect check.advice() == advice
  }
}

// Without that record's own 5,000,000 they'd average 100, and the claim would be false.
test "a large value that's taken to be the only one still counts toward the average" {
  stated = Claim { ..fill(6.0), high: 5_000_000, threshold: 130, reported: 150.0 }
  var check = Check(Plan { records: 100_000, claims: [stated], risk: 1e-20, seed: "1" })
  inspect(edit check, 1, _ => 5_000_000)
  expect keep_going(check, _ => 100).size < 300
}

// --- After a revision

test "the advice goes by the new figures at once" {
  var check = check_of(tally(5_000, 10_000), 10_000, 1)
  inspect(edit check, 50, record => ballot(record, 5_500))
  expect check.advice() == :count_everything
  revise_to(edit check, tally(5_500, 10_000))
  expect check.advice() == :keep_going
  revise_to(edit check, tally(4_900, 10_000))
  expect check.advice() == :count_everything
}
