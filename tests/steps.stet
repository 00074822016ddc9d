// Steps in a check of one claim, for the tests here and the scripts in test/.

import confident { Advice, Check, Claim, Plan, Standing }

pub fn check_of(stated: Claim, records: Int, seed: Int = 0) -> Check {
  Check(Plan { records, claims: [stated], risk: 0.05, seed: "{seed}" })
}

pub fn standing(check: Check) -> Standing { check.statuses()[0].standing }

// Draws this many more records and reports each, as missing if its value is none.
pub fn inspect(edit check: Check, count: Size, value_of: fn(Int) -> Int?) {
  for record in check.draw(count) {
    match value_of(record) {
      some(value) => check.report(record, [value])
      none => check.report_missing(record)
    }
  }
}

// Inspects records in batches for as long as that's advised, and returns the advice that ends it.
pub fn follow(edit check: Check, batch: Size, value_of: fn(Int) -> Int?) -> Advice {
  while check.advice() is :keep_going { inspect(edit check, batch, value_of) }
  check.advice()
}

// Inspects records singly until the claim is settled, whatever the advice. It returns how many have
// then been drawn.
pub fn settle(edit check: Check, value_of: fn(Int) -> Int?) -> Int {
  while standing(check) is :open { inspect(edit check, 1, value_of) }
  check.drawn().size
}

pub fn revise_to(edit check: Check, corrected: Claim, at: Int = 0) {
  check.revise(at, corrected.reported, corrected.spread)
}

// A check of the claim with its list taken away.
pub fn without_list(stated: Claim, records: Int) -> Check {
  check_of(Claim { ..stated, recorded: none }, records, 1)
}
