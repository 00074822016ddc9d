// Runs checks with revisions that are too long for the ordinary tests.

import ./time_limit { keep_up }
import ../tests/samples { ada_has, ballot, tally }
import ../tests/steps { check_of, inspect, revise_to, standing }

// Checks a million ballots with 200 seeds, where Ada really has `real`. `tally_after` gives her
// reported count after so many findings.
fn check_work(name: Str, real: Int, most: Int, tally_after: fn(Int) -> Int) {
  var work = 0
  for seed in 1..=200 {
    var check = check_of(tally(tally_after(0), 1_000_000), 1_000_000, seed)
    while standing(check) is :open {
      inspect(edit check, 1, record => ballot(record, real))
      revise_to(edit check, tally(tally_after(check.drawn().size), 1_000_000))
    }

    if check.advice() is not :stop_confirmed { panic("a true claim wasn't confirmed") }
    work += check.drawn().size
  }

  Console.print("{name} took {work / 200} ballots on average")
  if work > most * 200 { panic("that's too many") }
}

// A lead of one vote, with a list. Each draw is followed by a revision and every question, and the
// first record comes back last, so that all the revisions have to wait for it.
fn revise_after_each_draw(records: Size) {
  started = Clock.monotonic()
  count = records / 2 + 1
  var check = check_of(ada_has(count, records), records, 1)
  late = check.draw(1)[0]
  while check.undrawn() > 0 {
    inspect(edit check, 1, record => ballot(record, count))
    revise_to(edit check, tally(count + check.undrawn() % 3, records))
    is_open = standing(check) is :open
    if (check.advice() is :stop_confirmed) == is_open { panic("the advice was wrong") }
    if (check.forecast().to_inspect > 0) != is_open { panic("the forecast was wrong") }
    keep_up("revising", started)
  }

  check.report(late, [ballot(late, count)])
  if standing(check) is not :proved { panic("a lead of one vote wasn't proved") }
  Console.print(
    "revised after each of {records.with_commas()} draws in {Clock.monotonic() - started}"
  )
}

fn main() {
  check_work("correcting upward", 550_000, 900, done => if done < 50 { 505_000 } else { 550_000 })
  check_work("correcting downward", 520_000, 5_600, done => if done < 50 {
    600_000
  } else {
    520_000
  })

  // A right tally that's left alone takes about 690.
  check_work("correcting a wild tally", 550_000, 1_250, done => if done < 100 {
    900_000
  } else {
    550_000
  })

  check_work("a right tally that keeps changing", 550_000, 800, done => 550_000 + done % 2)
  check_work("a wrong tally that keeps changing", 550_000, 1_800, done => 700_000 + done % 2)
  revise_after_each_draw(500_001)
}
