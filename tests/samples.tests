// Made-up records and plans that several tests use.

import confident { Check, Claim, Plan }

pub fn check_of(stated: Claim, records: Int, seed: Int = 0) -> Check {
  Check(Plan { records, claims: [stated], risk: 0.05, seed: "{seed}" })
}

// A race between two options, in which the first was reported to get this percentage.
pub fn race(percent: Int) -> Claim { Claim.outnumbers("race", percent, 100 - percent, 100) }

// The value of a record in a race that the first option really got this percentage of.
pub fn vote(record: Int, percent: Int) -> Int {
  if record % 100 < percent { 1 } else { -1 }
}

// The value of a ballot, if the first `count` are for Ada and the rest are for Bo.
pub fn ballot(record: Int, count: Int) -> Int {
  if record < count { 1 } else { -1 }
}

// The claim that Ada outnumbers Bo, from a tally and a list that both give her `count`.
pub fn ada_has(count: Int, out_of: Size) -> Claim {
  recorded = List.filled_by(out_of, record => ballot(record, count))
  Claim.outnumbers("Ada", count, out_of - count, out_of, recorded)
}

pub fn invoice(record: Int) -> Int { record % 1_001 }

// The claim that 50,000 invoices average at most 510, with each one's true amount on file.
pub fn invoices() -> Claim {
  Claim {
    name: "invoices",
    low: 0,
    high: 1_000,
    average: :at_most,
    threshold: 510,
    reported: 500.0,
    spread: 289.0,
    recorded: List.filled_by(50_000, record => invoice(record)),
  }
}

pub fn at_most_one_percent(reported: F64) -> Claim {
  Claim { name: "faults", low: 0, high: 1, average: :at_most, threshold: 1, per: 100, reported }
}

// Packets that were reported to hold 505 g on average, and should hold at least 500 g.
pub fn fill(spread: F64?) -> Claim {
  Claim {
    name: "fill",
    low: 0,
    high: 600,
    average: :at_least,
    threshold: 500,
    reported: 505.0,
    spread,
  }
}

// The claim that packets hold at least 500 g, where one could hold as much as 10 kg.
pub fn loose_fill(spread: F64?) -> Claim { Claim { ..fill(spread), high: 10_000 } }

pub fn grams(record: Int) -> Int { 495 + record % 21 }

pub fn inspect(edit check: Check, count: Size, value_of: fn(Int) -> Int) {
  for record in check.draw(count) { check.report(record, [value_of(record)]) }
}

// Inspects one more record, whose value is none if it's lost.
pub fn inspect_next(edit check: Check, value_of: fn(Int) -> Int?) {
  record = check.draw(1)[0]
  match value_of(record) {
    some(value) => check.report(record, [value])
    none => check.report_missing(record)
  }
}

// Expects the advice to be to keep going until the claim's score confirms it. It returns the
// forecast before each finding, so there's one for each record that this took.
pub fn keep_going(take check: Check, value_of: fn(Int) -> Int?) -> List<Int> {
  var forecasts = List<Int>()
  while check.advice() is :keep_going {
    forecasts.push(check.forecast().to_inspect)
    inspect_next(edit check, value_of)
  }

  expect check.advice() == :stop_confirmed and check.statuses()[0].standing == :confirmed_by_score
  forecasts
}

// The claim that Ada outnumbers Bo, from a tally that gives her `count`, with no list.
pub fn tally(count: Int, out_of: Int) -> Claim {
  Claim.outnumbers("Ada", count, out_of - count, out_of)
}

pub fn revise_to(edit check: Check, corrected: Claim, at: Int = 0) {
  check.revise(at, corrected.reported, corrected.spread)
}
