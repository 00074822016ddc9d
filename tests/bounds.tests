// Values that really are outside their claim's bounds.

import confident { Check, Claim, Comparison, Plan }
import ./samples { check_of }

const overcharge = Claim {
  name: "A",
  low: 0,
  high: 100,
  average: :at_most,
  threshold: 10,
  reported: 0.0,
}

test "one invoice that's overcharged by a million stops the claim from being confirmed" {
  var check = check_of(overcharge, 1_000, 1)
  for record in check.draw(1_000) {
    check.report_verified(record, [if record == 906 { 1_000_000 } else { 0 }])
  }

  expect not check.statuses()[0].standing.is_confirmed()
  expect check.advice() == :stop_unconfirmed
}

test "no sample that finds an invoice overcharged by 5,000 ends in a pass" {
  var found = 0, passed = 0
  for seed in 0..200 {
    var check = check_of(overcharge, 10_000, seed)
    while check.advice() is :keep_going {
      record = check.draw(1)[0]
      check.report_verified(record, [if record % 50 == 0 { 5_000 } else { 0 }])
    }

    if check.drawn().any(record => record % 50 == 0) {
      found += 1
      if check.advice() is not :stop_unconfirmed { passed += 1 }
    }
  }

  expect found > 50
  expect passed == 0
}

type Small = Int where -1 <= it <= 2

// What a record really holds, and how late it's reported. Most values are near the bounds.
data Record { usual: Small, wild: Int, luck: u8, delay: u8 }
type Records = List<Record> where 1 <= it.size <= 30

fn Record.value(self) -> Int {
  if @luck % 16 == 1 { @wild } else { @usual }
}

fn claim_about(average: Comparison, threshold: Int) -> Claim {
  Claim { name: "", low: -1, high: 2, average, threshold, reported: 0.5 }
}

test "a claim is never confirmed once any real value has been found outside its bounds" (
  average: Comparison,
  threshold: Small,
  records: Records,
) {
  var check = check_of(claim_about(average, threshold), records.size), has_found_one = false
  for number in check.draw(records.size).sorted_by(number => records[number].delay) {
    value = records[number].value()
    check.report_verified(number, [value])
    if not (-1 <= value <= 2) { has_found_one = true }
    if has_found_one {
      expect not check.statuses()[0].standing.is_confirmed()
      expect check.advice() == :stop_unconfirmed
    }
  }
}
