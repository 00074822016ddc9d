// Values that really are outside their claim's bounds.

import confident { Check, Claim, Plan }
import ./samples { check_of }

const overcharge = Claim {
  name: "A",
  low: 0,
  high: 100,
  average: :at_most,
  threshold: 10,
  reported: 0.0,
}

// The most that a caller can do with a value that's real.
fn report_real(edit check: Check, record: Int, values: [Int]) {
  check.report(record, values) catch :out_of_bounds(_, _) { check.report_missing(record) }
}

test "one invoice that's overcharged by a million stops the claim from being confirmed" {
  var check = check_of(overcharge, 1_000, 1)
  for record in check.draw(1_000) {
    report_real(edit check, record, [if record == 906 { 1_000_000 } else { 0 }])
  }

  expect not check.statuses()[0].standing.is_confirmed()
  expect check.advice() == :stop_unconfirmed
}

test "no sample that finds an invoice overcharged by 5,000 ends in a pass" {
  var found = 0, passed = 0
  for seed in 0..200 {
    var check = check_of(overcharge, 10_000, seed)
    while check.advice() is :keep_going {
      record = check.draw(1)[0]
      report_real(edit check, record, [if record % 50 == 0 { 5_000 } else { 0 }])
    }

    if check.drawn().any(record => record % 50 == 0) {
      found += 1
      if check.advice() is not :stop_unconfirmed { passed += 1 }
    }
  }

  expect found > 50
  expect passed == 0
}
