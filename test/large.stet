// Runs checks that are too long for the ordinary tests.

import confident { Check, Claim, Plan }

fn start(records: Int, stated: Claim, seed: Int) -> Check {
  Check(Plan { records, claims: [stated], risk: 0.05, seed: "{seed}" })
}

// Samples up to 1,000 records, with real draws, and counts the runs that are ever confirmed.
fn false_confirmations(records: Int, stated: Claim, value_of: fn(Int) -> Int) -> Int {
  var confirmed = 0
  for seed in 0..2_000 {
    var check = start(records, stated, seed)
    while check.statuses()[0].standing is :open and check.drawn().size < 1_000 {
      record = check.draw(1)[0]
      check.report(record, [value_of(record)])
    }

    if check.statuses()[0].standing.is_confirmed() { confirmed += 1 }
  }

  confirmed
}

// A risk of 5% allows 100 in 2,000 runs, and chance adds up to three standard errors, or 29. Far
// fewer would mean that the bets had grown timid.
fn check_risk(name: Str, confirmed: Int) {
  Console.print("{name} was confirmed in {confirmed} of 2,000 runs")
  if not (50 <= confirmed <= 129) { panic("that isn't a risk of 5%") }
}

// The last draw is reported first, so every finding has to wait for the very last one.
fn count_everything(records: Int) {
  var check = start(records, Claim.outnumbers("one vote", records / 2 + 1, records / 2, records), 0)
  for record in reverse check.draw(records) {
    if check.statuses()[0].score != 1.0 { panic("a finding was scored early") }
    check.report(record, [if record % 2 == 0 { 1 } else { -1 }])
  }

  if check.advice() is not :stop_confirmed { panic("a lead of one vote wasn't confirmed") }
  Console.print("counted {records.with_commas()} records")
}

fn sample_the_most_records() {
  var check = start(1 << 56, Claim.outnumbers("one percent", 505, 495, 1_000), 0)
  while check.advice() is :keep_going {
    for record in check.draw(100) {
      check.report(record, [if record % 1_000 < 505 { 1 } else { -1 }])
    }
  }

  if check.advice() is not :stop_confirmed { panic("a lead of 1% wasn't confirmed") }
  Console.print("confirmed a lead of 1% among 2^56 records from {check.drawn().size.with_commas()}")
}

fn main() {
  tie = Claim.outnumbers("tie", 55, 45, 100)
  check_risk("a tie", false_confirmations(1_000, tie, record => record % 2 * 2 - 1))

  few = Claim {
    name: "few",
    low: 0,
    high: 9,
    average: :below,
    threshold: 9,
    per: 50,
    reported: 0.05,
  }

  check_risk("a rate at its limit", false_confirmations(1_000, few, record => if record < 20 {
    9
  } else {
    0
  }))

  widest = Int.max_value()
  wide_tie = Claim { ..tie, low: -widest, high: widest, reported: 0.2 * F64(widest), spread: none }
  check_risk(
    "a tie of the widest values among 2^56 records",
    false_confirmations(1 << 56, wide_tie, record => if record % 2 == 0 {
      widest
    } else {
      -widest
    }),
  )

  count_everything(2_000_001)
  sample_the_most_records()
}
