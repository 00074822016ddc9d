// Runs checks that are too long for the ordinary tests.

import confident { Check, Claim, Plan }

fn start(records: Int, stated: Claim, seed: Int) -> Check {
  Check(Plan { records, claims: [stated], risk: 0.05, seed: "{seed}" })
}

// Samples up to 1,000 records, with real draws, and counts the runs that are ever confirmed.
fn false_confirmations(records: Int, stated: Claim, value_of: fn(Int) -> Int) -> Int {
  var confirmed = 0
  for seed in 0..2_000 {
    var check = start(records, stated, seed)
    while check.statuses()[0].standing is :open and check.drawn().size < 1_000 {
      record = check.draw(1)[0]
      check.report(record, [value_of(record)])
    }

    if check.statuses()[0].standing.is_confirmed() { confirmed += 1 }
  }

  confirmed
}

// A risk of 5% allows 100 in 2,000 runs, and chance adds up to three standard errors, or 29. Far
// fewer would mean that the bets had grown timid.
fn check_risk(name: Str, confirmed: Int) {
  Console.print("{name} was confirmed in {confirmed} of 2,000 runs")
  if not (50 <= confirmed <= 129) { panic("that isn't a risk of 5%") }
}

// The last draw is reported first, so every finding has to wait for the very last one.
fn count_everything(records: Int) {
  var check = start(records, Claim.outnumbers("one vote", records / 2 + 1, records / 2, records), 0)
  for record in reverse check.draw(records) {
    if check.statuses()[0].score != 1.0 { panic("a finding was scored early") }
    check.report(record, [if record % 2 == 0 { 1 } else { -1 }])
  }

  if check.advice() is not :stop_confirmed { panic("a lead of one vote wasn't confirmed") }
  Console.print("counted {records.with_commas()} records")
}

// These take a few seconds. They'd take many minutes if each call went through all the findings.
fn keep_up(name: Str, started: MonotonicTime) {
  if Clock.monotonic() - started > 60s { panic("{name} took over a minute") }
}

// A full count in the order that the records are stored, which shows its progress as it goes. The
// option leads by one until the last record, so its claim stays open.
fn show_progress(records: Int) {
  started = Clock.monotonic()
  var check = start(records, Claim.outnumbers("tie", 1, 1, 2), 0)
  for done, record in check.draw(records).sorted() {
    if check.advice() is not :count_everything { panic("a tie wasn't counted") }
    if check.forecast().to_inspect != records - done { panic("the forecast didn't count down") }
    if check.statuses()[0].standing is not :open { panic("a tie was settled early") }
    check.report(record, [1 - record % 2 * 2])
    keep_up("showing progress", started)
  }

  Console.print("showed progress after each of {records.with_commas()} findings")
}

// Asks what's awaited after every draw, while the very first record is still being looked for.
fn ask_what_is_awaited(records: Int) {
  started = Clock.monotonic()
  var check = start(records, Claim.outnumbers("tie", 1, 1, 2), 0)
  late = check.draw(1)[0]
  while check.undrawn() > 0 {
    next = check.draw(1)[0]
    if check.awaited() != [late, next] { panic("the wrong records were awaited") }
    check.report(next, [0])
    keep_up("asking what's awaited", started)
  }

  Console.print("asked what's awaited after each of {records.with_commas()} draws")
}

// Each finding breaks the second claim's bounds, until the last, which breaks the first's instead.
fn break_the_bounds(records: Int) {
  started = Clock.monotonic()
  tie = Claim.outnumbers("tie", 1, 1, 2)
  var check = Check(Plan { records, claims: [tie, tie], risk: 0.05, seed: "0" })
  order = check.draw(records)
  for record in reverse order[1..] {
    check.report_verified(record, [0, Int.max_value() - record])
    if check.statuses()[1].standing is not :bounds_broken { panic("the bounds weren't broken") }
    if check.advice() is not :count_everything { panic("the other claim wasn't counted") }
    keep_up("breaking the bounds", started)
  }

  check.report_verified(order[0], [Int.min_value(), 0])
  if check.statuses().any(status => status.standing is not :bounds_broken) {
    panic("the last value didn't leave both claims broken")
  }

  Console.print("took {records.with_commas()} findings that were out of bounds")
}

fn sample_the_most_records() {
  var check = start(1 << 56, Claim.outnumbers("one percent", 505, 495, 1_000), 0)
  while check.advice() is :keep_going {
    for record in check.draw(100) {
      check.report(record, [if record % 1_000 < 505 { 1 } else { -1 }])
    }
  }

  if check.advice() is not :stop_confirmed { panic("a lead of 1% wasn't confirmed") }
  Console.print("confirmed a lead of 1% among 2^56 records from {check.drawn().size.with_commas()}")
}

fn main() {
  tie = Claim.outnumbers("tie", 55, 45, 100)
  check_risk("a tie", false_confirmations(1_000, tie, record => record % 2 * 2 - 1))

  few = Claim {
    name: "few",
    low: 0,
    high: 9,
    average: :below,
    threshold: 9,
    per: 50,
    reported: 0.05,
  }

  check_risk("a rate at its limit", false_confirmations(1_000, few, record => if record < 20 {
    9
  } else {
    0
  }))

  widest = Int.max_value()
  wide_tie = Claim { ..tie, low: -widest, high: widest, reported: 0.2 * F64(widest), spread: none }
  check_risk(
    "a tie of the widest values among 2^56 records",
    false_confirmations(1 << 56, wide_tie, record => if record % 2 == 0 {
      widest
    } else {
      -widest
    }),
  )

  count_everything(2_000_001)
  show_progress(1_000_000)
  ask_what_is_awaited(1_000_000)
  break_the_bounds(1_000_000)
  sample_the_most_records()
}
