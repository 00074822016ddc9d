// The forecast and the advice for claims that have a list.

import confident { Check, Claim }
import ./expectations { keep_going }
import ./samples { ada_has, ballot, invoice, invoices, no_faults_on_file, vote }
import ./steps { check_of, follow, inspect }

// The work that it takes to confirm a claim whose list is right.
fn work_if_right(stated: Claim) -> Int {
  list = stated.recorded else panic("it has a list")
  var check = check_of(stated, list.size, 1)
  first = check.forecast().to_inspect
  expect follow(edit check, 1, record => list[record]) == :stop_confirmed
  expect check.discrepancies().is_empty()
  expect 4 * (first - check.drawn().size).abs() <= check.drawn().size
  check.drawn().size
}

fn without_list(stated: Claim, records: Int) -> Check {
  check_of(Claim { ..stated, recorded: none }, records, 1)
}

test "a right list confirms a lead of 51% from a few hundred ballots, as forecast" {
  stated = ada_has(510_000, 1_000_000)
  expect 250 <= work_if_right(stated) <= 400
  expect without_list(stated, 1_000_000).forecast().to_inspect == 15_954
}

test "a right list saves a close race from a full count" {
  stated = ada_has(50_100, 100_000)
  expect work_if_right(stated) <= 4_000
  expect without_list(stated, 100_000).advice() == :count_everything
}

test "a right ledger confirms an average, whatever was reported" {
  expect work_if_right(invoices()) <= 400
  expect without_list(invoices(), 50_000).forecast().to_inspect == 5_011
  misreported = Claim { ..invoices(), reported: each(0.0, 510.0, 900.0), spread: each(0.0, 500.0) }
  expect work_if_right(misreported) <= 400
}

fn amounts(at_least: Int, reported: F64, recorded: List<Int>) -> Claim {
  Claim {
    name: "",
    low: 0,
    high: 1_000_000,
    average: :at_least,
    threshold: at_least,
    reported,
    recorded,
  }
}

test "one huge amount on file doesn't slow a check down" {
  stated = amounts(90, 110.0, [1_000_000] + List.filled(99_999, 100))
  var plain = without_list(stated, 100_000)
  expect follow(edit plain, 1, _ => 100) == :stop_confirmed and plain.drawn().size == 66
  expect work_if_right(stated) <= 66
}

test "a right list of values that never vary costs nothing" {
  stated = amounts(99, 100.0, List.filled(100_000, 100))
  var plain = without_list(Claim { ..stated, spread: 0.0 }, 100_000)
  expect follow(edit plain, 1, _ => 100) == :stop_confirmed
  expect work_if_right(Claim { ..stated, spread: 0.0 }) <= plain.drawn().size
}

test "a first ballot that's lost adds to the forecast, but doesn't call for a full count" {
  (count, out_of, seed, most) =
    each((510_000, 1_000_000, 4, 1_200), (50_100, 100_000, 1, 12_000), (99_000, 100_000, 1, 50))
  var check = check_of(ada_has(count, out_of), out_of, seed)
  before = check.forecast().to_inspect
  first = check.draw(1)[0]
  expect first < count
  check.report_missing(first)
  expect before < check.forecast().to_inspect < most
  expect follow(edit check, 1, record => ballot(record, count)) == :stop_confirmed
  expect check.drawn().size <= most
}

test "mismatches that favor the claim don't add to the forecast" {
  var check = check_of(ada_has(50_100, 100_000), 100_000, 1)
  first = check.forecast().to_inspect
  while check.advice() is :keep_going {
    expect check.forecast().to_inspect <= first
    inspect(edit check, 1, record => ballot(record, 55_000))
  }

  expect check.advice() == :stop_confirmed and check.drawn().size < 200
}

test "a list that hides a wrong winner soon leads to a full count" {
  var check = check_of(ada_has(51_000, 100_000), 100_000, each(1..=5))
  expect follow(edit check, 1, record => ballot(record, 48_000)) == :count_everything
  expect check.drawn().size < 1_500 and check.forecast().to_inspect > 50_000
}

test "a list whose numbering was lost gives way to the report" {
  var check = check_of(ada_has(55_000, 100_000), 100_000, 1)
  first = check.forecast().to_inspect
  inspect(edit check, 100, record => vote(record, 55))
  expect 3 * first < check.forecast().to_inspect < 3_000
  expect follow(edit check, 1, record => vote(record, 55)) == :stop_confirmed
}

test "a list that's only noise doesn't delay the full count of a false claim" {
  stated = amounts(490, 495.0, List.filled_by(100_000, record => invoice(record)))
  var check = check_of(stated, 100_000, 1), plain = without_list(stated, 100_000)
  expect follow(edit check, 1, record => 475 + record % 21) == :count_everything
  expect follow(edit plain, 1, record => 475 + record % 21) == :count_everything
  expect check.drawn().size <= plain.drawn().size
}

fn is_within_double(a: Int, b: Int) -> Bool { a < 2 * b and b < 2 * a }

test "with no faults on file, the check keeps going, and clean findings move the forecast little" {
  check = check_of(no_faults_on_file(20, 0.017, 20_000), 20_000, 1)
  forecasts = keep_going(check, record => Int(record < 340))
  expect forecasts.size == 6_702
  for turn, record in (copy check).draw(6_000) {
    expect record < 340 or is_within_double(forecasts[turn], forecasts[turn + 1])
  }
}

test "with every ballot on file for the winner, the forecast doesn't flip back and forth" {
  stated = Claim.outnumbers("Ada", 55_000, 45_000, 100_000, List.filled(100_000, 1))
  forecasts = keep_going(check_of(stated, 100_000, 1), record => ballot(record, 55_000))[35..38]
  expect forecasts.all(a => forecasts.all(b => is_within_double(a, b)))
}

type PerThousand = Int where 10 <= it <= 100
type Flagged = Int where 0 <= it <= 2

// A couple of the first records may be on file as faulty, whatever they really are.
test "at any fault rate, a clean finding that's on file as clean doesn't upset the forecast" (
  rate: PerThousand,
  flagged: Flagged,
  seed: u8,
) {
  stated = no_faults_on_file(rate + rate / 4, F64(rate) / 1_000.0, 10_000)
  var probe = check_of(stated, 10_000, seed), list = List.filled(10_000, 0)
  for record in probe.draw(flagged) { list[record] = 1 }

  var check = check_of(Claim { ..stated, recorded: copy list }, 10_000, seed)
  var before = check.forecast().to_inspect
  while before > 0 and check.drawn().size < 2_000 {
    record = check.draw(1)[0]
    is_faulty = record < 10 * rate
    check.report(record, [Int(is_faulty)])
    after = check.forecast().to_inspect

    // The last few forecasts have to halve, as they count down.
    if not is_faulty and list[record] == 0 { expect is_within_double(before + 20, after + 20) }
    before = after
  }
}
