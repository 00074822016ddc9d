import confident { Check, Claim, Comparison, Forecast, Plan, Standing }
import ./samples { at_most_one_percent, fill, grams, race, vote }
import ./steps { check_of, inspect, settle, standing }

// The work that 60 checks take on average, as a share of what was forecast at the start.
fn work_against_forecast(stated: Claim, records: Int, value_of: fn(Int) -> Int) -> F64 {
  var work = 0
  for seed in 0..60 {
    var check = check_of(stated, records, seed)
    work += settle(edit check, value_of)
  }

  F64(work) / 60.0 / F64(check_of(stated, records).forecast().to_inspect)
}

test "if the report is right, the first forecast is near the average work" {
  expect 0.75 < work_against_forecast(race(60), 100_000, record => vote(record, 60)) < 1.25
  expect 0.75 < work_against_forecast(race(55), 300, record => vote(record, 55)) < 1.25
  expect 0.75 < work_against_forecast(fill(6.0), 100_000, grams) < 1.25
  expect 0.75
    < work_against_forecast(at_most_one_percent(0.002), 10_000, record => Int(record < 20))
    < 1.25
}

// Wald's figure for the best possible test of a 60% share is ln(20) / 0.0201, or 149 records, and
// the classic sample that shows under 1% of faults by finding none has 299.
test "a right report costs little more than the best possible test" {
  expect 149 <= check_of(race(60), 1_000_000).forecast().to_inspect <= 170
  expect 299 <= check_of(at_most_one_percent(0.0), 1_000_000).forecast().to_inspect <= 330
}

test "with no luck involved, the forecast counts down to the last record" {
  var check = check_of(at_most_one_percent(0.0), 5_000)
  for left in reverse 1..=check.forecast().to_inspect {
    expect check.forecast() == Forecast { to_inspect: left, to_draw: left }
    inspect(edit check, 1, _ => 0)
  }

  expect check.statuses()[0].standing == :confirmed_by_score
  expect check.forecast() == Forecast { to_inspect: 0, to_draw: 0 }
}

test "awaited records are still to inspect, and early findings aren't" {
  var check = check_of(race(60), 100_000)
  needed = check.forecast().to_inspect
  batch = check.draw(30)
  for record in batch[20..25] { check.report(record, [1]) }
  for record in batch[25..] { check.report_missing(record) }
  expect check.forecast() == Forecast { to_inspect: needed - 10, to_draw: needed - 30 }
  _ = check.draw(1000)
  expect check.forecast() == Forecast { to_inspect: needed - 10, to_draw: 0 }
}

test "the claim that needs the most work sets the forecast" {
  var check =
    Check(Plan { records: 9_000, claims: [race(70), race(55), race(60)], risk: 0.05, seed: "1" })
  hardest = check_of(race(55), 9_000).forecast()
  expect check.forecast() == hardest
  _ = check.draw(9_000)
  expect check.forecast() == Forecast { ..hardest, to_draw: 0 }
}

// At this risk, no score gets there before the claim is settled outright.
fn strict_check(stated: Claim) -> Check {
  Check(Plan { records: 1_000, claims: [stated], risk: 1e-300, seed: "1" })
}

test "the forecast ends where a claim would be settled outright" {
  (value, needed, standing) = each((0, 990, Standing.proved), (1, 11, Standing.refuted))
  var check = strict_check(at_most_one_percent(F64(value)))
  expect check.forecast().to_inspect == needed
  inspect(edit check, needed - 1, _ => value)
  expect check.forecast().to_inspect == 1
  inspect(edit check, 1, _ => value)
  expect check.statuses()[0].standing == standing
}

test "early luck is taken out of the records that are left" {
  var check = strict_check(race(55))
  for turn, record in check.draw(100) { check.report(record, [vote(turn, 61)]) }

  // That leaves 489 of the 550 votes in 900 records, and 439.5 more would pass half of all 1,000.
  expect check.forecast().to_inspect == 809
}

test "the forecast doesn't depend on the values' unit" {
  unit = each(1 << 31, Int.max_value())
  records = each(5_000, 1 << 56)
  narrow = Claim { ..race(55), spread: none }
  wide = Claim { ..narrow, low: -unit, high: unit, reported: 0.1 * F64(unit) }
  expect check_of(wide, records).forecast() == check_of(narrow, records).forecast()
}

test "findings that contradict the report take over the forecast" {
  var check = check_of(race(70), 1_000_000)
  expect check.forecast().to_inspect < 50
  inspect(edit check, 2_000, record => vote(record, 45))
  expect check.forecast().to_inspect > 500_000
}

test "a rare value that hasn't turned up yet doesn't upset the forecast" {
  var check = check_of(Claim { ..at_most_one_percent(0.02), average: :above }, 1_000_000)
  first = check.forecast().to_inspect
  inspect(edit check, 100, _ => 0)
  expect first < check.forecast().to_inspect < 2 * first
}

test "a spread that wasn't given is learned from the findings" {
  var check = check_of(fill(none), 100_000)
  expect check.forecast().to_inspect > 10_000
  inspect(edit check, 200, grams)
  expect 300 < check.forecast().to_inspect < 1_000
}

type Fraction = Int where 0 <= it <= 4

test "any bounds, report and findings give a forecast" (
  records: Size,
  a: Int,
  b: Int,
  average: Comparison,
  threshold: Int,
  reported: Fraction,
  spread: F64?,
  findings: List<Fraction?>,
) {
  (low, high) = (min(a, b), max(a, b))
  if low == high or records == 0 { return }
  stated = Claim {
    name: "",
    low,
    high,
    average,
    threshold,
    reported: F64(between(low, high, reported)),
    spread: if spread is some(size) and size.is_finite() { size.abs() } else { none },
  }

  var check = check_of(stated, records)
  for turn, record in check.draw(findings.size) {
    if findings[turn] is some(part) {
      check.report(record, [between(low, high, part)])
    } else {
      check.report_missing(record)
    }

    status = check.statuses()[0]
    expect status.score.is_finite() and status.score >= 0.0
    expect (check.forecast().to_inspect > 0) == (status.standing is :open)
    expect (check.advice() is :keep_going | :count_everything) == (status.standing is :open)
    expect check.forecast().to_inspect <= records - turn - 1
  }
}

fn between(low: Int, high: Int, quarters: Int) -> Int {
  Int(low + (i128(high) - low) * quarters / 4)
}
