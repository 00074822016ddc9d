// The forecast and the advice after a finding that's unlike the others.

import confident { Advice, Check, Claim, Plan }
import ./expectations { keep_going }
import ./samples { ballot_or_blank, fill, grams, loose_fill }
import ./steps { check_of, inspect }

test "an early vote for the winner doesn't call for a full count" {
  check = check_of(Claim.outnumbers("Ada", 300, 100, 100_000), 100_000, 13)
  forecasts = keep_going(check, record => ballot_or_blank(record, 300, 100))
  expect 1_500 <= forecasts[14] <= 12_000 and forecasts.size == 2_922
}

test "an early lost record doesn't call for a full count" {
  found: Int? = each(none, some(0))
  check = check_of(Claim { ..fill(6.0), threshold: 504 }, 100_000, 1)
  forecasts = keep_going(check, record => if record == 77_367 { found } else { grams(record) })
  expect 2_000 <= forecasts[10] <= 6_500 and forecasts.size == 3_216
}

fn with_heavy_packet(record: Int) -> Int {
  if record == 15_882 { 2_000 } else { grams(record) }
}

test "an early large value doesn't call for a full count" {
  forecasts = keep_going(check_of(loose_fill(12.0), 20_000, 1), record => with_heavy_packet(record))
  expect 100 <= forecasts[10] <= 500 and forecasts.size == 229
}

test "an early large value doesn't call for a full count if there's no spread either" {
  forecasts = keep_going(check_of(loose_fill(none), 20_000, 1), record => with_heavy_packet(record))
  expect forecasts.size == 526
}

// One packet that may weigh anything or be lost, and the turn at which it's drawn.
type Weight = Int where 0 <= it <= 10_000
type Turn = Int where 0 <= it <= 60
data Odd { weight: Weight?, turn: Turn, seed: u8 }

// What's on file: nothing, the true weights, those but for the odd packet, or the reported average.
type Filed = nothing | all_right | right_but_for_it | the_average

const packets = 10_000

fn Odd.record(self) -> Int {
  var check = check_of(fill(none), packets, @seed)
  check.draw(@turn + 1)[@turn]
}

fn Odd.list(self, filed: Filed) -> List<Int>? {
  record = @record()
  var list = List.filled_by(packets, other => grams(other))
  match filed {
    :nothing => return none
    :all_right => list[record] = @weight else 0
    :right_but_for_it => {}
    :the_average => list = List.filled(packets, 505)
  }

  list
}

test "whatever one packet holds, a quick check keeps going, and a spread keeps its forecast near" (
  odd: Odd,
  filed: Filed,
  has_spread: Bool,
) {
  stated = Claim { ..loose_fill(if has_spread { 6.0 } else { none }), recorded: odd.list(filed) }
  record = odd.record()
  forecasts = keep_going(check_of(stated, packets, odd.seed), drawn => {
    if drawn == record { odd.weight.map(weight => Int(weight)) } else { some(grams(drawn)) }
  })

  // That was well under the work of a full count, so it was right to keep going.
  expect forecasts.size < packets / 4
  if has_spread and forecasts.get(odd.turn + 1) is some(forecast) {
    left = forecasts.size - odd.turn - 1
    expect (forecast - left).abs() <= left / 2 + 100
  }
}

test "whatever one packet holds, it doesn't put off the full count of a false claim" (
  odd: Odd,
  filed: Filed,
) {
  var check = check_of(Claim { ..loose_fill(6.0), recorded: odd.list(filed) }, packets, odd.seed)
  record = odd.record()
  while check.advice() is :keep_going {
    inspect(edit check, 1, drawn => {
      if drawn == record { odd.weight.map(weight => Int(weight)) } else { some(grams(drawn) - 10) }
    })
  }

  // A heavy enough packet can get it confirmed, as the risk allows.
  expect check.advice() is :count_everything | :stop_confirmed and check.drawn().size <= 300
}

type Votes = Int where 100 <= it <= 400

test "one vote among blank ballots doesn't call for a full count, whenever it comes" (
  bo: Votes,
  turn: Turn,
  is_for_ada: Bool,
) {
  stated = Claim.outnumbers("Ada", bo + 200, bo, 100_000)
  first = check_of(stated, 100_000).forecast().to_inspect
  for spread in [stated.spread, none] {
    var check = check_of(Claim { ..stated, spread }, 100_000)
    inspect(edit check, turn, _ => 0)
    inspect(edit check, 1, _ => if is_for_ada { 1 } else { -1 })
    expect check.advice() == :keep_going
    expect spread is none or check.forecast().to_inspect <= first + first / 4
  }
}

test "one lost packet doesn't hide that the rest weigh more than is on file" {
  recorded = List.filled_by(100_000, record => grams(record) - 5 + Int(record % 25 == 0))
  check = check_of(Claim { ..fill(6.0), recorded }, 100_000, 1)
  lost = (copy check).draw(20)[19]
  forecasts = keep_going(check, record => if record == lost { none } else { grams(record) })
  expect forecasts[0] > 30_000 and forecasts[20] < 2_000
}

test "two early lost packets are put down to bad luck, but a third is believed" {
  var check = check_of(Claim { ..fill(each(some(6.0), none)), threshold: 504 }, 100_000, 1)
  inspect(edit check, 10, grams)
  for advice in [Advice.keep_going, :keep_going, :count_everything] {
    inspect(edit check, 1, _ => none)
    expect check.advice() == advice
  }
}

// Without that record's own 5,000,000 they'd average 100, and the claim would be false.
test "a large value that's taken to be the only one still counts toward the average" {
  stated = Claim { ..fill(6.0), high: 5_000_000, threshold: 130, reported: 150.0 }
  var check = Check(Plan { records: 100_000, claims: [stated], risk: 1e-20, seed: "1" })
  inspect(edit check, 1, _ => 5_000_000)
  expect keep_going(check, _ => 100).size < 300
}

test "the forecast after one lost record, under each kind of guide" {
  (recorded, with_spread, with_none) = each(
    (none, 3_287, 22_111),
    (some(List.filled(100_000, 505)), 3_795, 3_790),
    (some(List.filled_by(100_000, record => grams(record))), 3_020, 3_014),
  )

  (spread, forecast) = each<(F64?, Int)>((6.0, with_spread), (none, with_none))
  var check = check_of(Claim { ..fill(spread), threshold: 504, recorded }, 100_000, 1)
  inspect(edit check, 200, record => if record == 77_367 { none } else { grams(record) })
  expect check.drawn()[9] == 77_367
  expect check.advice() == :keep_going and check.forecast().to_inspect == forecast
}
