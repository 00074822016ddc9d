// Runs the largest checks, and asks how they stand as they go.

import confident { Check, Plan }
import ./time_limit { keep_up }
import ../tests/samples { ballot, tally }
import ../tests/steps { check_of, follow, standing }

// The last draw is reported first, so every finding has to wait for the very last one.
fn count_everything(records: Int) {
  var check = check_of(tally(records / 2 + 1, records), records)
  for record in reverse check.draw(records) {
    if check.statuses()[0].score != 1.0 { panic("a finding was scored early") }
    check.report(record, [if record % 2 == 0 { 1 } else { -1 }])
  }

  if check.advice() is not :stop_confirmed { panic("a lead of one vote wasn't confirmed") }
  Console.print("counted {records.with_commas()} records")
}

// A full count in the order that the records are stored, which shows its progress as it goes. The
// option leads by one until the last record, so its claim stays open.
fn show_progress(records: Int) {
  started = Clock.monotonic()
  var check = check_of(tally(1, 2), records)
  for done, record in check.draw(records).sorted() {
    if check.advice() is not :count_everything { panic("a tie wasn't counted") }
    if check.forecast().to_inspect != records - done { panic("the forecast didn't count down") }
    if standing(check) is not :open { panic("a tie was settled early") }
    check.report(record, [1 - record % 2 * 2])
    keep_up("showing progress", started)
  }

  Console.print("showed progress after each of {records.with_commas()} findings")
}

// Asks what's awaited after every draw, while the very first record is still being looked for.
fn ask_what_is_awaited(records: Int) {
  started = Clock.monotonic()
  var check = check_of(tally(1, 2), records)
  late = check.draw(1)[0]
  while check.undrawn() > 0 {
    next = check.draw(1)[0]
    if check.awaited() != [late, next] { panic("the wrong records were awaited") }
    check.report(next, [0])
    keep_up("asking what's awaited", started)
  }

  Console.print("asked what's awaited after each of {records.with_commas()} draws")
}

// Each finding breaks the second claim's bounds, until the last, which breaks the first's instead.
fn break_the_bounds(records: Int) {
  started = Clock.monotonic()
  tie = tally(1, 2)
  var check = Check(Plan { records, claims: [tie, tie], risk: 0.05, seed: "0" })
  order = check.draw(records)
  for record in reverse order[1..] {
    check.report_verified(record, [0, Int.max_value() - record])
    if check.statuses()[1].standing is not :bounds_broken { panic("the bounds weren't broken") }
    if check.advice() is not :count_everything { panic("the other claim wasn't counted") }
    keep_up("breaking the bounds", started)
  }

  check.report_verified(order[0], [Int.min_value(), 0])
  if check.statuses().any(status => status.standing is not :bounds_broken) {
    panic("the last value didn't leave both claims broken")
  }

  Console.print("took {records.with_commas()} findings that were out of bounds")
}

fn sample_the_most_records() {
  var check = check_of(tally(505, 1_000), 1 << 56)
  advice = follow(edit check, 100, record => ballot(record % 1_000, 505))
  if advice is not :stop_confirmed { panic("a lead of 1% wasn't confirmed") }
  Console.print("confirmed a lead of 1% among 2^56 records from {check.drawn().size.with_commas()}")
}

fn main() {
  count_everything(2_000_001)
  show_progress(1_000_000)
  ask_what_is_awaited(1_000_000)
  break_the_bounds(1_000_000)
  sample_the_most_records()
}
