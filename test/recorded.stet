// Runs checks with lists that are too long for the ordinary tests.

import confident { Claim }
import ./time_limit { keep_up }
import ../tests/samples { ada_has, ballot }
import ../tests/steps { check_of, follow, inspect, standing }

fn make_a_few_mistakes() {
  stated = ada_has(510_000, 1_000_000)
  var confirmed = 0, work = 0
  for seed in 1..=200 {
    var check = check_of(stated, 1_000_000, seed)
    advice = follow(edit check, 1, record => match record % 1_000 {
      0 => -1
      1 => none
      else => ballot(record, 510_000)
    })

    if advice is :stop_confirmed {
      confirmed += 1
      work += check.drawn().size
    }
  }

  if confirmed < 195 {
    panic("a few mistakes left only {confirmed} of 200 confirmed")
  }

  Console.print(
    "with a few mistakes, {confirmed} of 200 took {work / confirmed} ballots on average"
  )
  if work > 650 * confirmed { panic("that's too many") }
}

fn lose_the_numbering() {
  stated = ada_has(55_000, 100_000)
  var work = 0
  for seed in 1..=200 {
    var check = check_of(stated, 100_000, seed)
    while not standing(check).is_confirmed() {
      inspect(edit check, 1, record => ballot(record % 100, 55))
    }

    work += check.drawn().size
  }

  Console.print("with the numbering lost, it took {work / 200} ballots on average")
  if work > 3_000 * 200 { panic("that's too many") }
}

// A lead of one vote, with every question asked after each finding. One ballot for Bo is lost.
fn count_everything(records: Size, is_in_draw_order: Bool) {
  started = Clock.monotonic()
  count = records / 2 + 1
  var check = check_of(ada_has(count, records), records, 1)
  if check.advice() is not :count_everything { panic("a lead of one vote wasn't counted") }
  var order = check.draw(records), lost = 0
  if not is_in_draw_order { order.sort() }
  for record in order {
    if record == count {
      check.report_missing(record)
      lost += 1
    } else {
      check.report(record, [ballot(record, count)])
    }

    is_open = standing(check) is :open
    if (check.advice() is :stop_confirmed) == is_open { panic("the advice was wrong") }
    if (check.forecast().to_inspect > 0) != is_open { panic("the forecast was wrong") }
    if check.discrepancies().size != lost { panic("the discrepancies were wrong") }
    keep_up("a full count", started)
  }

  if standing(check) is not :proved { panic("a lead of one vote wasn't proved") }
  Console.print("counted {records.with_commas()} ballots in {Clock.monotonic() - started}")
}

// Each finding is the opposite of what's on file, and the bounds are the widest.
fn contradict_the_list(records: Size) {
  recorded = List.filled_by(records, record => Int.max_value() - record)
  stated = Claim {
    name: "wide",
    low: Int.min_value(),
    high: Int.max_value(),
    average: :above,
    threshold: 0,
    reported: 0.0,
    recorded,
  }

  var check = check_of(stated, records, 1)
  for record in check.draw(records).sorted() { check.report(record, [-1 - recorded[record]]) }
  if standing(check) is not :refuted { panic("a false list wasn't refuted") }
  if check.discrepancies().map(one => one.record) != check.drawn() { panic("some weren't listed") }
  Console.print("listed {records.with_commas()} discrepancies")
}

fn main() {
  make_a_few_mistakes()
  lose_the_numbering()
  for is_in_draw_order in [true, false] { count_everything(2_000_001, is_in_draw_order) }
  contradict_the_list(1_000_000)
}
