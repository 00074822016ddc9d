// Counts how often a claim that's only just false is confirmed, over many seeds.

import confident { Check, Claim }
import ../tests/samples { ada_has, ballot, race, tally }
import ../tests/steps { check_of, inspect, revise_to, standing }

// Samples up to 1,000 records with each of 2,000 seeds, where `inspect_one` draws and reports a
// record. A risk of 5% allows 100 runs to be confirmed, and chance adds up to three standard
// errors, or 29. Far fewer would mean that the bets had grown timid.
fn check_risk<E>(name: Str, stated: Claim, records: Int, inspect_one: fn(edit Check) fails E) {
  var confirmed = 0
  for seed in 1..=2_000 {
    var check = check_of(stated, records, seed)
    while standing(check) is :open and check.drawn().size < 1_000 { inspect_one(edit check) }
    if standing(check).is_confirmed() { confirmed += 1 }
  }

  Console.print("{name} was confirmed in {confirmed} of 2,000 runs")
  if not (50 <= confirmed <= 129) { panic("that isn't a risk of 5%") }
}

fn overstate_a_tie() {
  check_risk(
    "a tie",
    race(55),
    1_000,
    check => inspect(edit check, 1, record => record % 2 * 2 - 1),
  )
}

fn understate_a_rate() {
  few = Claim {
    name: "few",
    low: 0,
    high: 9,
    average: :below,
    threshold: 9,
    per: 50,
    reported: 0.05,
  }

  check_risk("a rate at its limit", few, 1_000, check => {
    inspect(edit check, 1, record => if record < 20 { 9 } else { 0 })
  })
}

fn overstate_the_widest_tie() {
  widest = Int.max_value()
  wide = Claim { ..race(55), low: -widest, high: widest, reported: 0.2 * F64(widest), spread: none }
  check_risk("a tie of the widest values among 2^56 records", wide, 1 << 56, check => {
    inspect(edit check, 1, record => if record % 2 == 0 { widest } else { -widest })
  })
}

fn hide_a_tie_in_a_list(count: Int) {
  stated = Claim { ..tally(count, 10_000), recorded: ada_has(5_100, 10_000).recorded }
  check_risk("a tie that's reported as {count}, with a list,", stated, 10_000, check => {
    inspect(edit check, 1, record => ballot(record, 5_000))
  })
}

// Each record is seen before it's reported, and the tally is revised to suit it.
fn peek_at_a_tie() {
  check_risk("a tie that's revised to suit each record", tally(5_500, 10_000), 10_000, check => {
    record = check.draw(1)[0]
    value = ballot(record, 5_000)
    revise_to(edit check, tally(if value == 1 { 6_000 } else { 5_400 }, 10_000))
    check.report(record, [value])
  })
}

fn main() {
  overstate_a_tie()
  understate_a_rate()
  overstate_the_widest_tie()
  for count in [5_100, 6_000] { hide_a_tie_in_a_list(count) }
  peek_at_a_tie()
}
