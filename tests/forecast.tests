// The forecast of the work that's left.

import confident { Check, Claim, Comparison, Forecast, Plan, Standing }
import ./expectations { keep_going, work_if_right }
import ./samples {
  ada_has, amounts, at_most_one_percent, ballot, fill, grams, invoices, no_faults_on_file, race,
  share, tally, vote,
}
import ./steps { check_of, follow, inspect, revise_to, settle, standing, without_list }

// --- When the reported figures are the guide

// The work that 60 checks take on average, as a share of what was forecast at the start.
fn work_against_forecast(stated: Claim, records: Int, value_of: fn(Int) -> Int) -> F64 {
  var work = 0
  for seed in 0..60 {
    var check = check_of(stated, records, seed)
    work += settle(edit check, value_of)
  }

  F64(work) / 60.0 / F64(check_of(stated, records).forecast().to_inspect)
}

test "if the report is right, the first forecast is near the average work" {
  expect 0.75 < work_against_forecast(race(60), 100_000, record => vote(record, 60)) < 1.25
  expect 0.75 < work_against_forecast(race(55), 300, record => vote(record, 55)) < 1.25
  expect 0.75 < work_against_forecast(fill(6.0), 100_000, grams) < 1.25
  expect 0.75
    < work_against_forecast(at_most_one_percent(0.002), 10_000, record => Int(record < 20))
    < 1.25
}

// Wald's figure for the best possible test of a 60% share is ln(20) / 0.0201, or 149 records, and
// the classic sample that shows under 1% of faults by finding none has 299.
test "a right report costs little more than the best possible test" {
  expect 149 <= check_of(race(60), 1_000_000).forecast().to_inspect <= 170
  expect 299 <= check_of(at_most_one_percent(0.0), 1_000_000).forecast().to_inspect <= 330
}

test "with no luck involved, the forecast counts down to the last record" {
  var check = check_of(at_most_one_percent(0.0), 5_000)
  for left in reverse 1..=check.forecast().to_inspect {
    expect check.forecast() == Forecast { to_inspect: left, to_draw: left }
    inspect(edit check, 1, _ => 0)
  }

  expect check.statuses()[0].standing == :confirmed_by_score
  expect check.forecast() == Forecast { to_inspect: 0, to_draw: 0 }
}

test "awaited records are still to inspect, and early findings aren't" {
  var check = check_of(race(60), 100_000)
  needed = check.forecast().to_inspect
  batch = check.draw(30)
  for record in batch[20..25] { check.report(record, [1]) }
  for record in batch[25..] { check.report_missing(record) }
  expect check.forecast() == Forecast { to_inspect: needed - 10, to_draw: needed - 30 }
  _ = check.draw(1000)
  expect check.forecast() == Forecast { to_inspect: needed - 10, to_draw: 0 }
}

test "the claim that needs the most work sets the forecast" {
  var check =
    Check(Plan { records: 9_000, claims: [race(70), race(55), race(60)], risk: 0.05, seed: "1" })
  hardest = check_of(race(55), 9_000).forecast()
  expect check.forecast() == hardest
  _ = check.draw(9_000)
  expect check.forecast() == Forecast { ..hardest, to_draw: 0 }
}

// At this risk, no score gets there before the claim is settled outright.
fn strict_check(stated: Claim) -> Check {
  Check(Plan { records: 1_000, claims: [stated], risk: 1e-300, seed: "1" })
}

test "the forecast ends where a claim would be settled outright" {
  (value, needed, standing) = each((0, 990, Standing.proved), (1, 11, Standing.refuted))
  var check = strict_check(at_most_one_percent(F64(value)))
  expect check.forecast().to_inspect == needed
  inspect(edit check, needed - 1, _ => value)
  expect check.forecast().to_inspect == 1
  inspect(edit check, 1, _ => value)
  expect check.statuses()[0].standing == standing
}

test "early luck is taken out of the records that are left" {
  var check = strict_check(race(55))
  for turn, record in check.draw(100) { check.report(record, [vote(turn, 61)]) }

  // That leaves 489 of the 550 votes in 900 records, and 439.5 more would pass half of all 1,000.
  expect check.forecast().to_inspect == 809
}

test "the forecast doesn't depend on the values' unit" {
  unit = each(1 << 31, Int.max_value())
  records = each(5_000, 1 << 56)
  narrow = Claim { ..race(55), spread: none }
  wide = Claim { ..narrow, low: -unit, high: unit, reported: 0.1 * F64(unit) }
  expect check_of(wide, records).forecast() == check_of(narrow, records).forecast()
}

test "findings that contradict the report take over the forecast" {
  var check = check_of(race(70), 1_000_000)
  expect check.forecast().to_inspect < 50
  inspect(edit check, 2_000, record => vote(record, 45))
  expect check.forecast().to_inspect > 500_000
}

test "a rare value that hasn't turned up yet doesn't upset the forecast" {
  var check = check_of(Claim { ..at_most_one_percent(0.02), average: :above }, 1_000_000)
  first = check.forecast().to_inspect
  inspect(edit check, 100, _ => 0)
  expect first < check.forecast().to_inspect < 2 * first
}

test "a spread that wasn't given is learned from the findings" {
  var check = check_of(fill(none), 100_000)
  expect check.forecast().to_inspect > 10_000
  inspect(edit check, 200, grams)
  expect 300 < check.forecast().to_inspect < 1_000
}

type Fraction = Int where 0 <= it <= 4

test "any bounds, report and findings give a forecast" (
  records: Size,
  a: Int,
  b: Int,
  average: Comparison,
  threshold: Int,
  reported: Fraction,
  spread: F64?,
  findings: List<Fraction?>,
) {
  (low, high) = (min(a, b), max(a, b))
  if low == high or records == 0 { return }
  stated = Claim {
    name: "",
    low,
    high,
    average,
    threshold,
    reported: F64(between(low, high, reported)),
    spread: if spread is some(size) and size.is_finite() { size.abs() } else { none },
  }

  var check = check_of(stated, records)
  for turn, record in check.draw(findings.size) {
    if findings[turn] is some(part) {
      check.report(record, [between(low, high, part)])
    } else {
      check.report_missing(record)
    }

    status = check.statuses()[0]
    expect status.score.is_finite() and status.score >= 0.0
    expect (check.forecast().to_inspect > 0) == (status.standing is :open)
    expect (check.advice() is :keep_going | :count_everything) == (status.standing is :open)
    expect check.forecast().to_inspect <= records - turn - 1
  }
}

fn between(low: Int, high: Int, quarters: Int) -> Int {
  Int(low + (i128(high) - low) * quarters / 4)
}

// --- With a list

test "a right list confirms a lead of 51% from a few hundred ballots, as forecast" {
  stated = ada_has(510_000, 1_000_000)
  expect 250 <= work_if_right(stated) <= 400
  expect without_list(stated, 1_000_000).forecast().to_inspect == 15_954
}

test "a right ledger confirms an average, whatever was reported" {
  expect work_if_right(invoices()) <= 400
  expect without_list(invoices(), 50_000).forecast().to_inspect == 5_011
  misreported = Claim { ..invoices(), reported: each(0.0, 510.0, 900.0), spread: each(0.0, 500.0) }
  expect work_if_right(misreported) <= 400
}

test "one huge amount on file doesn't slow a check down" {
  stated = amounts(90, 110.0, [1_000_000] + List.filled(99_999, 100))
  var plain = without_list(stated, 100_000)
  expect follow(edit plain, 1, _ => 100) == :stop_confirmed and plain.drawn().size == 66
  expect work_if_right(stated) <= 66
}

test "a right list of values that never vary costs nothing" {
  stated = amounts(99, 100.0, List.filled(100_000, 100))
  var plain = without_list(Claim { ..stated, spread: 0.0 }, 100_000)
  expect follow(edit plain, 1, _ => 100) == :stop_confirmed
  expect work_if_right(Claim { ..stated, spread: 0.0 }) <= plain.drawn().size
}

test "a first ballot that's lost adds to the forecast, but doesn't call for a full count" {
  (count, out_of, seed, most) =
    each((510_000, 1_000_000, 4, 1_200), (50_100, 100_000, 1, 12_000), (99_000, 100_000, 1, 50))
  var check = check_of(ada_has(count, out_of), out_of, seed)
  before = check.forecast().to_inspect
  first = check.draw(1)[0]
  expect first < count
  check.report_missing(first)
  expect before < check.forecast().to_inspect < most
  expect follow(edit check, 1, record => ballot(record, count)) == :stop_confirmed
  expect check.drawn().size <= most
}

test "mismatches that favor the claim don't add to the forecast" {
  var check = check_of(ada_has(50_100, 100_000), 100_000, 1)
  first = check.forecast().to_inspect
  while check.advice() is :keep_going {
    expect check.forecast().to_inspect <= first
    inspect(edit check, 1, record => ballot(record, 55_000))
  }

  expect check.advice() == :stop_confirmed and check.drawn().size < 200
}

test "a list whose numbering was lost gives way to the report" {
  var check = check_of(ada_has(55_000, 100_000), 100_000, 1)
  first = check.forecast().to_inspect
  inspect(edit check, 100, record => vote(record, 55))
  expect 3 * first < check.forecast().to_inspect < 3_000
  expect follow(edit check, 1, record => vote(record, 55)) == :stop_confirmed
}

fn is_within_double(a: Int, b: Int) -> Bool { a < 2 * b and b < 2 * a }

test "with no faults on file, the check keeps going, and clean findings move the forecast little" {
  check = check_of(no_faults_on_file(20, 0.017, 20_000), 20_000, 1)
  forecasts = keep_going(check, record => Int(record < 340))
  expect forecasts.size == 6_702
  for turn, record in (copy check).draw(6_000) {
    expect record < 340 or is_within_double(forecasts[turn], forecasts[turn + 1])
  }
}

test "with every ballot on file for the winner, the forecast doesn't flip back and forth" {
  stated = Claim.outnumbers("Ada", 55_000, 45_000, 100_000, List.filled(100_000, 1))
  forecasts = keep_going(check_of(stated, 100_000, 1), record => ballot(record, 55_000))[35..38]
  expect forecasts.all(a => forecasts.all(b => is_within_double(a, b)))
}

type PerThousand = Int where 10 <= it <= 100
type Flagged = Int where 0 <= it <= 2

// A couple of the first records may be on file as faulty, whatever they really are.
test "at any fault rate, a clean finding that's on file as clean doesn't upset the forecast" (
  rate: PerThousand,
  flagged: Flagged,
  seed: u8,
) {
  stated = no_faults_on_file(rate + rate / 4, F64(rate) / 1_000.0, 10_000)
  var probe = check_of(stated, 10_000, seed), list = List.filled(10_000, 0)
  for record in probe.draw(flagged) { list[record] = 1 }

  var check = check_of(Claim { ..stated, recorded: copy list }, 10_000, seed)
  var before = check.forecast().to_inspect
  while before > 0 and check.drawn().size < 2_000 {
    record = check.draw(1)[0]
    is_faulty = record < 10 * rate
    check.report(record, [Int(is_faulty)])
    after = check.forecast().to_inspect

    // The last few forecasts have to halve, as they count down.
    if not is_faulty and list[record] == 0 { expect is_within_double(before + 20, after + 20) }
    before = after
  }
}

// --- After an unusual finding

test "the forecast after one lost record, under each kind of guide" {
  (recorded, with_spread, with_none) = each(
    (none, 3_287, 22_111),
    (some(List.filled(100_000, 505)), 3_795, 3_790),
    (some(List.filled_by(100_000, record => grams(record))), 3_020, 3_014),
  )

  (spread, forecast) = each<(F64?, Int)>((6.0, with_spread), (none, with_none))
  var check = check_of(Claim { ..fill(spread), threshold: 504, recorded }, 100_000, 1)
  inspect(edit check, 200, record => if record == 77_367 { none } else { grams(record) })
  expect check.drawn()[9] == 77_367
  expect check.advice() == :keep_going and check.forecast().to_inspect == forecast
}

test "one lost packet doesn't hide that the rest weigh more than is on file" {
  recorded = List.filled_by(100_000, record => grams(record) - 5 + Int(record % 25 == 0))
  check = check_of(Claim { ..fill(6.0), recorded }, 100_000, 1)
  lost = (copy check).draw(20)[19]
  forecasts = keep_going(check, record => if record == lost { none } else { grams(record) })
  expect forecasts[0] > 30_000 and forecasts[20] < 2_000
}

// --- After a revision

test "a tally that's corrected upward lowers the forecast" {
  var check = check_of(tally(505_000, 1_000_000), 1_000_000, 1)
  inspect(edit check, 50, record => ballot(record, 550_000))
  expect check.forecast().to_inspect == 58_548
  revise_to(edit check, tally(550_000, 1_000_000))
  expect (check.statuses()[0].score - 1.3263).abs() < 0.00005
  expect 500 <= check.forecast().to_inspect <= 1_000
}

test "a tally that's corrected downward raises the forecast" {
  var check = check_of(tally(600_000, 1_000_000), 1_000_000, 1)
  inspect(edit check, 50, record => ballot(record, 520_000))
  expect check.forecast().to_inspect == 111
  revise_to(edit check, tally(520_000, 1_000_000))
  expect 2_000 <= check.forecast().to_inspect <= 5_600
}

fn forecast_if_corrected_after(draws: Size) -> Int {
  var check = check_of(tally(505_000, 1_000_000), 1_000_000, 1)
  _ = check.draw(draws)
  revise_to(edit check, tally(550_000, 1_000_000))
  check.forecast().to_inspect
}

// A plan with the right tally has a forecast of about 650.
test "the forecast allows for the old bets on records that are already drawn" {
  expect 650 <= forecast_if_corrected_after(1) <= 700
  expect 800 <= forecast_if_corrected_after(300) <= 950
  expect 1_100 <= forecast_if_corrected_after(5_000) <= 1_500
}

test "revising by one vote hardly moves the forecast, even if an earlier revision isn't scored yet" {
  var check = check_of(tally(505_000, 1_000_000), 1_000_000, 1)
  _ = check.draw(50)
  revise_to(edit check, tally(550_000, 1_000_000))
  _ = check.draw(2_000)
  expect check.forecast().to_inspect == 707
  revise_to(edit check, tally(550_001, 1_000_000))
  expect 670 <= check.forecast().to_inspect <= 740
}

type Percent = Int where 51 <= it <= 70

test "whatever revisions are waiting to be scored, one more vote hardly moves the forecast" (
  planned: Percent,
  waiting: List<(u8, Percent)>,
  draws: u16,
) {
  var check = check_of(share(planned), 1_000_000), current = planned
  for (gap, percent) in waiting {
    _ = check.draw(Int(gap) + 1)
    revise_to(edit check, share(percent))
    current = percent
  }

  _ = check.draw(draws % 4_000)
  before = check.forecast().to_inspect
  revise_to(edit check, share(current, extra_votes: 1))
  expect (check.forecast().to_inspect - before).abs() <= before / 10 + 2
}

// The tally stays about 50.5% through this many revisions, 100 draws apart, and is then put right.
fn forecast_if_corrected_behind(revisions: Size) -> Int {
  var check = check_of(tally(505_000, 1_000_000), 1_000_000, 1)
  for count in 1..=revisions {
    _ = check.draw(100)
    revise_to(edit check, tally(505_000 + count, 1_000_000))
  }

  _ = check.draw(100)
  revise_to(edit check, tally(550_000, 1_000_000))
  check.forecast().to_inspect
}

test "the forecast follows three waiting revisions, and gives the third the latest figures" {
  [first, second, third, tenth] =
    [0, 1, 2, 9].map(count => forecast_if_corrected_behind(count)) else panic("there are four")
  expect 700 < first and first + 50 < second and second + 50 < third and third < 1_100
  expect tenth == third
}

test "a wild revision doesn't add to the forecast, if the check should be over before its turn" {
  var check = check_of(share(55), 1_000_000, 1)
  before = check.forecast().to_inspect
  for percent in [99, 55] {
    _ = check.draw(1_000)
    revise_to(edit check, share(percent))
  }

  expect check.forecast().to_inspect == before
}

// After 100 findings, each of four revisions waits behind 100 more draws.
fn forecasts_as_revisions_wait(recorded: List<Int>?) -> List<Forecast> {
  var check = check_of(Claim { ..tally(505_000, 1_000_000), recorded }, 1_000_000, 1)
  inspect(edit check, 100, record => ballot(record, 500_100))
  [520_000, 540_000, 530_000, 535_000].map(count => {
    _ = check.draw(100)
    revise_to(edit check, tally(count, 1_000_000))
    check.forecast()
  })
}

test "the forecast follows revisions that are waiting, after some findings are scored" {
  forecasts = forecasts_as_revisions_wait(none)
  expect forecasts.map(work => work.to_inspect) == [4_143, 1_134, 1_952, 1_460]
  expect forecasts.map(work => work.to_draw) == [4_043, 934, 1_652, 1_060]
}

test "waiting revisions don't move a forecast that a list guides" {
  forecasts = forecasts_as_revisions_wait(ada_has(500_100, 1_000_000).recorded)
  expect forecasts.map(work => work.to_inspect) == [34_839, 34_839, 34_839, 34_839]
}

test "a list that supports its claim still guides the forecast and the advice" {
  var check = check_of(ada_has(5_100, 10_000), 10_000, 1)
  inspect(edit check, 50, record => ballot(record, 5_100))
  before = check.forecast().to_inspect
  revise_to(edit check, tally(each(4_000, 5_000, 9_000), 10_000))
  expect (check.forecast().to_inspect - before).abs() <= 5
  expect follow(edit check, 1, record => ballot(record, 5_100)) == :stop_confirmed
  expect 340 <= check.drawn().size <= 360
}
