// Runs checks with revisions that are too long for the ordinary tests.

import confident { Check, Claim, Plan }

fn start(records: Int, stated: Claim, seed: Int) -> Check {
  Check(Plan { records, claims: [stated], risk: 0.05, seed: "{seed}" })
}

fn ballot(record: Int, count: Int) -> Int {
  if record < count { 1 } else { -1 }
}

fn tally(count: Int, out_of: Int) -> Claim {
  Claim.outnumbers("Ada", count, out_of - count, out_of)
}

fn revise_to(edit check: Check, corrected: Claim) {
  check.revise(0, corrected.reported, corrected.spread)
}

// Checks a million ballots with 200 seeds, where Ada really has `real`. `tally_after` gives her
// reported count after so many findings.
fn check_work(name: Str, real: Int, most: Int, tally_after: fn(Int) -> Int) {
  var work = 0
  for seed in 1..=200 {
    var check = start(1_000_000, tally(tally_after(0), 1_000_000), seed)
    while check.statuses()[0].standing is :open {
      record = check.draw(1)[0]
      check.report(record, [ballot(record, real)])
      revise_to(edit check, tally(tally_after(check.drawn().size), 1_000_000))
    }

    if check.advice() is not :stop_confirmed { panic("a true claim wasn't confirmed") }
    work += check.drawn().size
  }

  Console.print("{name} took {work / 200} ballots on average")
  if work > most * 200 { panic("that's too many") }
}

// Each record is seen before it's reported, and the tally is revised to suit it. A risk of 5%
// allows 100 in 2,000 runs, and chance adds up to 29. Far fewer would mean that the bets had grown
// timid.
fn peek_at_a_tie() {
  var confirmed = 0
  for seed in 1..=2_000 {
    var check = start(10_000, tally(5_500, 10_000), seed)
    while check.statuses()[0].standing is :open and check.drawn().size < 1_000 {
      record = check.draw(1)[0]
      value = ballot(record, 5_000)
      revise_to(edit check, tally(if value == 1 { 6_000 } else { 5_400 }, 10_000))
      check.report(record, [value])
    }

    if check.statuses()[0].standing.is_confirmed() { confirmed += 1 }
  }

  Console.print(
    "a tie that's revised to suit each record was confirmed in {confirmed} of 2,000 runs"
  )
  if not (50 <= confirmed <= 129) { panic("that isn't a risk of 5%") }
}

// A lead of one vote, with a list. Each draw is followed by a revision and every question, and the
// first record comes back last, so that all the revisions have to wait for it.
fn revise_after_each_draw(records: Size) {
  started = Clock.monotonic()
  count = records / 2 + 1
  recorded = List.filled_by(records, record => ballot(record, count))
  var check = start(records, Claim { ..tally(count, records), recorded }, 1)
  late = check.draw(1)[0]
  while check.undrawn() > 0 {
    record = check.draw(1)[0]
    check.report(record, [ballot(record, count)])
    revise_to(edit check, tally(count + check.undrawn() % 3, records))
    is_open = check.statuses()[0].standing is :open
    if (check.advice() is :stop_confirmed) == is_open { panic("the advice was wrong") }
    if (check.forecast().to_inspect > 0) != is_open { panic("the forecast was wrong") }

    // This takes seconds. It would take hours if each call went through the list or the revisions.
    if Clock.monotonic() - started > 60s { panic("revising took over a minute") }
  }

  check.report(late, [ballot(late, count)])
  if check.statuses()[0].standing is not :proved { panic("a lead of one vote wasn't proved") }
  Console.print(
    "revised after each of {records.with_commas()} draws in {Clock.monotonic() - started}"
  )
}

fn main() {
  check_work("correcting upward", 550_000, 900, done => if done < 50 { 505_000 } else { 550_000 })
  check_work("correcting downward", 520_000, 5_600, done => if done < 50 {
    600_000
  } else {
    520_000
  })

  // A right tally that's left alone takes about 690.
  check_work("correcting a wild tally", 550_000, 1_250, done => if done < 100 {
    900_000
  } else {
    550_000
  })

  check_work("a right tally that keeps changing", 550_000, 800, done => 550_000 + done % 2)
  check_work("a wrong tally that keeps changing", 550_000, 1_800, done => 700_000 + done % 2)
  peek_at_a_tie()
  revise_after_each_draw(500_001)
}
