// Values that really are outside their claim's bounds.

import confident { Check, Claim, Comparison, Forecast, Plan, Standing }
import ./steps { check_of, inspect }

const overcharge = Claim {
  name: "A",
  low: 0,
  high: 100,
  average: :at_most,
  threshold: 10,
  reported: 0.0,
}

const no_work = Forecast { to_inspect: 0, to_draw: 0 }

// With 1,000 records, the first three to be drawn are 906, 422 and 166.
fn start(claims: [Claim] = [overcharge], records: Int = 1_000) -> Check {
  Check(Plan { records, claims, risk: 0.05, seed: "1" })
}

fn standings(check: Check) -> List<Standing> { check.statuses().map(status => status.standing) }

fn report_the_rest(edit check: Check, values: [Int]) {
  for record in check.awaited() { check.report(record, values) }
}

test "a slip is refused with advice to look again, and can be put right" {
  var check = start()
  _ = check.draw(1_000)
  expect check.report(906, [1_000_000]) fails :out_of_bounds(906, "A")
  check.report(906, [1_000_000]) catch refusal {
    expect "{refusal}"
      == `record 906 is outside the bounds of "A": look again, and use report_verified if the value is real`
  }

  expect check.awaited().has(906) and standings(check) == [:open]
  expect check.statuses()[0].score == 1.0
  check.report(906, [50])
  report_the_rest(edit check, [0])
  expect standings(check) == [:proved] and check.advice() == :stop_confirmed
}

test "one invoice that's overcharged by a million stops the claim from being confirmed" {
  var check = start()
  _ = check.draw(1_000)
  var lost = copy check
  check.report_verified(906, [1_000_000])
  expect check.awaited().size == 999
  for _ in 0..2 {
    expect standings(check) == [:bounds_broken] and not standings(check)[0].is_confirmed()
    expect check.advice() == :stop_unconfirmed and check.forecast() == no_work
    report_the_rest(edit check, [0])
  }

  lost.report_missing(906)
  report_the_rest(edit lost, [0])
  expect check.statuses()[0].score == lost.statuses()[0].score
}

test "a real value that comes back last undoes a proof" {
  var last = start()
  order = last.draw(1_000)
  var first = copy last
  for record in order[1..] { last.report(record, [0]) }
  expect standings(last) == [:proved]
  last.report_verified(906, [1_000_000])

  first.report_verified(906, [1_000_000])
  report_the_rest(edit first, [0])
  expect standings(last) == [:bounds_broken] and last.statuses() == first.statuses()
}

// Confirmed by 50 zeros, with ten more records awaited. The last of those is 53.
fn confirmed_with_ten_awaited() -> Check {
  var check = start()
  inspect(edit check, 50, _ => 0)
  expect check.draw(10).last() == 53 and standings(check) == [:confirmed_by_score]
  check
}

test "a value beyond either bound breaks them at once, ahead of its turn" {
  var check = confirmed_with_ten_awaited()
  check.report_verified(53, [each(101, -1, Int.max_value(), Int.min_value())])
  expect standings(check) == [:bounds_broken] and check.advice() == :stop_unconfirmed
}

test "a verified value on a bound is an ordinary finding" {
  var check = confirmed_with_ten_awaited()
  value = each(100, 0)
  check.report_verified(53, [value])
  expect standings(check) == [:confirmed_by_score]
  expect check.report(53, [value]) succeeds
}

test "the other claims go on being checked" {
  faults = Claim { ..overcharge, name: "B", high: 1, per: 100 }
  var both = start([overcharge, faults]), alone = start([faults])
  expect both.draw(60) == alone.draw(60)
  both.report_verified(906, [101, 0])
  alone.report(906, [0])
  expect standings(both) == [:bounds_broken, :open] and both.advice() == :keep_going
  expect both.statuses()[1] == alone.statuses()[0] and both.forecast() == alone.forecast()

  report_the_rest(edit both, [0, 0])
  report_the_rest(edit alone, [0])
  expect standings(both) == [:bounds_broken, :confirmed_by_score]
  expect both.advice() == :stop_unconfirmed
  expect both.statuses()[1] == alone.statuses()[0] and both.forecast() == alone.forecast()
}

test "a claim with broken bounds no longer calls for a full count" {
  var check = start([Claim { ..overcharge, reported: 10.0 }, overcharge])
  _ = check.draw(1)
  expect check.advice() == :count_everything
  check.report_verified(906, [101, 0])
  expect check.advice() == :keep_going
}

test "a verified finding can be repeated, but not changed" {
  var check = start()
  _ = check.draw(1)
  check.report_verified(906, [1_000_000])
  before = check
  expect check.report_verified(906, [1_000_000]) succeeds
  expect check.report_verified(906, [999_999]) fails :conflict(906)
  expect check.report(906, [100]) fails :conflict(906)
  expect check.report_missing(906) fails :conflict(906)
  expect check.report(906, [1_000_000]) fails :out_of_bounds(906, "A")
  expect check.statuses() == before.statuses() and check.awaited().is_empty()
  expect check.report_verified(906, [1_000_000]) succeeds
}

test "a verified finding that's refused breaks nothing" {
  var check = start()
  expect check.draw(3) == [906, 422, 166]
  check.report(906, [0])
  check.report_missing(422)
  expect check.report_verified(906, [1_000_000]) fails :conflict(906)
  expect check.report_verified(422, [1_000_000]) fails :conflict(422)
  expect check.report_verified(0, [1_000_000]) fails :not_drawn(0)
  expect check.report_verified(166, [1_000_000, 0]) fails :value_count(166, 1)
  expect standings(check) == [:open] and check.awaited() == [166]
}

test "a refuted claim might be true after all, once its bounds are broken" {
  var check = start(records: 10)
  order = check.draw(10)
  for record in order[..2] { check.report(record, [100]) }
  expect standings(check) == [:refuted]
  check.report_verified(order[2], [-500])
  expect standings(check) == [:bounds_broken] and check.advice() == :stop_unconfirmed
}

test "no sample that finds an invoice overcharged by 5,000 ends in a pass" {
  var found = 0, passed = 0
  for seed in 0..200 {
    var check = check_of(overcharge, 10_000, seed)
    while check.advice() is :keep_going {
      record = check.draw(1)[0]
      check.report_verified(record, [if record % 50 == 0 { 5_000 } else { 0 }])
    }

    if check.drawn().any(record => record % 50 == 0) {
      found += 1
      if check.advice() is not :stop_unconfirmed { passed += 1 }
    }
  }

  expect found > 50
  expect passed == 0
}

type Small = Int where -1 <= it <= 2

// What a record really holds, and how late it's reported. Most values are near the bounds.
data Record { usual: Small, wild: Int, luck: u8, delay: u8 }
type Records = List<Record> where 1 <= it.size <= 30

fn Record.value(self) -> Int {
  if @luck % 16 == 1 { @wild } else { @usual }
}

fn claim_about(average: Comparison, threshold: Int) -> Claim {
  Claim { name: "", low: -1, high: 2, average, threshold, reported: 0.5 }
}

test "a claim is never confirmed once any real value has been found outside its bounds" (
  average: Comparison,
  threshold: Small,
  records: Records,
) {
  var check = check_of(claim_about(average, threshold), records.size), has_found_one = false
  for number in check.draw(records.size).sorted_by(number => records[number].delay) {
    value = records[number].value()
    check.report_verified(number, [value])
    if not (-1 <= value <= 2) { has_found_one = true }
    if has_found_one {
      expect not check.statuses()[0].standing.is_confirmed()
      expect check.advice() == :stop_unconfirmed
    }
  }
}

test "broken bounds score as a missing record, and leave another claim as if it were alone" (
  average: Comparison,
  threshold: Small,
  records: Records,
) {
  (breakable, other) = (claim_about(average, threshold), claim_about(:above, 0))
  var both = start([breakable, other], records.size)
  var lossy = start([breakable], records.size), alone = start([other], records.size)
  order = both.draw(records.size)
  expect lossy.draw(records.size) == order and alone.draw(records.size) == order
  for number in order.sorted_by(number => records[number].delay) {
    (value, usual) = (records[number].value(), records[number].usual)
    both.report_verified(number, [value, usual])
    if -1 <= value <= 2 { lossy.report(number, [value]) } else { lossy.report_missing(number) }
    alone.report(number, [usual])
    expect both.statuses()[0].score == lossy.statuses()[0].score
    expect both.statuses()[1] == alone.statuses()[0]
    if standings(both)[0] is :bounds_broken {
      expect both.forecast() == alone.forecast()
      expect both.advice()
        == if alone.advice() is :stop_confirmed { :stop_unconfirmed } else { alone.advice() }
    } else {
      expect both.statuses()[0] == lossy.statuses()[0]
    }
  }
}
