// Runs checks with lists that are too long for the ordinary tests.

import confident { Check, Claim, Plan }

fn start(records: Int, stated: Claim, seed: Int) -> Check {
  Check(Plan { records, claims: [stated], risk: 0.05, seed: "{seed}" })
}

fn ballot(record: Int, count: Int) -> Int {
  if record < count { 1 } else { -1 }
}

// The tally and the list both give Ada the first `count` ballots.
fn ada_has(count: Int, out_of: Size) -> Claim {
  recorded = List.filled_by(out_of, record => ballot(record, count))
  Claim.outnumbers("Ada", count, out_of - count, out_of, recorded)
}

fn inspect_next(edit check: Check, value_of: fn(Int) -> Int?) {
  record = check.draw(1)[0]
  match value_of(record) {
    some(value) => check.report(record, [value])
    none => check.report_missing(record)
  }
}

fn make_a_few_mistakes() {
  stated = ada_has(510_000, 1_000_000)
  var confirmed = 0, work = 0
  for seed in 1..=200 {
    var check = start(1_000_000, stated, seed)
    while check.advice() is :keep_going {
      inspect_next(edit check, record => match record % 1_000 {
        0 => -1
        1 => none
        else => ballot(record, 510_000)
      })
    }

    if check.advice() is :stop_confirmed {
      confirmed += 1
      work += check.drawn().size
    }
  }

  if confirmed < 195 {
    panic("a few mistakes left only {confirmed} of 200 confirmed")
  }

  Console.print(
    "with a few mistakes, {confirmed} of 200 took {work / confirmed} ballots on average"
  )
  if work > 650 * confirmed { panic("that's too many") }
}

// A risk of 5% allows 100 in 2,000 runs, and chance adds up to 29. Far fewer would mean that the
// bets had grown timid.
fn hide_a_tie(tally: Int) {
  stated = Claim.outnumbers("Ada", tally, 10_000 - tally, 10_000, ada_has(5_100, 10_000).recorded)
  var confirmed = 0
  for seed in 1..=2_000 {
    var check = start(10_000, stated, seed)
    while check.statuses()[0].standing is :open and check.drawn().size < 1_000 {
      inspect_next(edit check, record => ballot(record, 5_000))
    }

    if check.statuses()[0].standing.is_confirmed() { confirmed += 1 }
  }

  Console.print("a tie that's reported as {tally} was confirmed in {confirmed} of 2,000 runs")
  if not (50 <= confirmed <= 129) { panic("that isn't a risk of 5%") }
}

fn lose_the_numbering() {
  stated = ada_has(55_000, 100_000)
  var work = 0
  for seed in 1..=200 {
    var check = start(100_000, stated, seed)
    while not check.statuses()[0].standing.is_confirmed() {
      inspect_next(edit check, record => ballot(record % 100, 55))
    }

    work += check.drawn().size
  }

  Console.print("with the numbering lost, it took {work / 200} ballots on average")
  if work > 3_000 * 200 { panic("that's too many") }
}

// A lead of one vote, with every question asked after each finding. One ballot for Bo is lost.
fn count_everything(records: Size, is_in_draw_order: Bool) {
  started = Clock.monotonic()
  count = records / 2 + 1
  var check = start(records, ada_has(count, records), 1)
  if check.advice() is not :count_everything { panic("a lead of one vote wasn't counted") }
  var order = check.draw(records), lost = 0
  if not is_in_draw_order { order.sort() }
  for record in order {
    if record == count {
      check.report_missing(record)
      lost += 1
    } else {
      check.report(record, [ballot(record, count)])
    }

    is_open = check.statuses()[0].standing is :open
    if (check.advice() is :stop_confirmed) == is_open { panic("the advice was wrong") }
    if (check.forecast().to_inspect > 0) != is_open { panic("the forecast was wrong") }
    if check.discrepancies().size != lost { panic("the discrepancies were wrong") }

    // This takes seconds. It would take hours if each call went through the list.
    if Clock.monotonic() - started > 60s { panic("a full count took over a minute") }
  }

  if check.statuses()[0].standing is not :proved { panic("a lead of one vote wasn't proved") }
  Console.print("counted {records.with_commas()} ballots in {Clock.monotonic() - started}")
}

// Each finding is the opposite of what's on file, and the bounds are the widest.
fn contradict_the_list(records: Size) {
  recorded = List.filled_by(records, record => Int.max_value() - record)
  stated = Claim {
    name: "wide",
    low: Int.min_value(),
    high: Int.max_value(),
    average: :above,
    threshold: 0,
    reported: 0.0,
    recorded,
  }

  var check = start(records, stated, 1)
  for record in check.draw(records).sorted() { check.report(record, [-1 - recorded[record]]) }
  if check.statuses()[0].standing is not :refuted { panic("a false list wasn't refuted") }
  if check.discrepancies().map(one => one.record) != check.drawn() { panic("some weren't listed") }
  Console.print("listed {records.with_commas()} discrepancies")
}

fn main() {
  make_a_few_mistakes()
  for tally in [5_100, 6_000] { hide_a_tie(tally) }
  lose_the_numbering()
  for is_in_draw_order in [true, false] { count_everything(2_000_001, is_in_draw_order) }
  contradict_the_list(1_000_000)
}
