// Steps that expect something on the way. A script can't import these, as they use `expect`.

import confident { Check }
import ./steps { inspect, standing }

// Expects the advice to be to keep going until the claim's score confirms it. It returns the
// forecast before each finding, so there's one for each record that this took.
pub fn keep_going(take check: Check, value_of: fn(Int) -> Int?) -> List<Int> {
  var forecasts = List<Int>()
  while check.advice() is :keep_going {
    forecasts.push(check.forecast().to_inspect)
    inspect(edit check, 1, value_of)
  }

  expect check.advice() == :stop_confirmed and standing(check) == :confirmed_by_score
  forecasts
}
