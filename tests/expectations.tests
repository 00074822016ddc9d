// Steps that expect something on the way. A script can't import these, as they use `expect`.

import confident { Check, Claim }
import ./steps { check_of, follow, inspect, standing }

// Expects the advice to be to keep going until the claim's score confirms it. It returns the
// forecast before each finding, so there's one for each record that this took.
pub fn keep_going(take check: Check, value_of: fn(Int) -> Int?) -> List<Int> {
  var forecasts = List<Int>()
  while check.advice() is :keep_going {
    forecasts.push(check.forecast().to_inspect)
    inspect(edit check, 1, value_of)
  }

  expect check.advice() == :stop_confirmed and standing(check) == :confirmed_by_score
  forecasts
}

// The work that it takes to confirm a claim whose list is right, which is expected to be within a
// quarter of the first forecast.
pub fn work_if_right(stated: Claim) -> Int {
  list = stated.recorded else panic("it has a list")
  var check = check_of(stated, list.size, 1)
  first = check.forecast().to_inspect
  expect follow(edit check, 1, record => list[record]) == :stop_confirmed
  expect check.discrepancies().is_empty()
  expect 4 * (first - check.drawn().size).abs() <= check.drawn().size
  check.drawn().size
}
