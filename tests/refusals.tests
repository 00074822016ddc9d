// Which refusal comes first when several things are wrong, and what it says.

import confident { Check, Claim, FindingError, Plan }
import ./samples { tally }

fn refusal_of(plan: Plan) -> Text {
  _ = Check(plan) catch refusal { return "{refusal}" }
  "accepted"
}

test "a plan's flaws are given one at a time, with its own before its claims'" {
  var plan = Plan { records: 0, claims: [], risk: 0.0, seed: "1", count_cost: 0.0 }
  expect refusal_of(plan) == "there must be from 1 to 2^56 records"
  plan.records = 10
  expect refusal_of(plan) == "there must be at least one claim"
  plan.claims.push(Claim {
    name: "A",
    low: 1,
    high: 1,
    average: :above,
    threshold: 0,
    per: 0,
    reported: 2.0,
    spread: -1.0,
  })

  expect refusal_of(plan) == "the risk must be more than 0 and less than 1"
  plan.risk = 0.05
  expect refusal_of(plan) == "count_cost must be more than 0 and at most 1"
  plan.count_cost = 0.5
  expect refusal_of(plan) == `in the claim "A", low must be less than high`
  plan.claims[0].low = 0
  expect refusal_of(plan) == `in the claim "A", per must be at least 1`
  plan.claims[0].per = 1
  expect refusal_of(plan) == `in the claim "A", the reported average must be from low to high`
  plan.claims[0].reported = 1.0
  expect refusal_of(plan) == `in the claim "A", the spread must be finite, and not negative`
}

// The text of the refusal that this report gives.
fn refusal_from(report: fn() fails FindingError) -> Text {
  report() catch refusal { return "{refusal}" }
  "accepted"
}

test "a finding is judged by its count of values, then their bounds, and then its record" {
  claims = ["A", "B"].map(name => Claim { ..tally(600, 1_000), name })
  var check = Check(Plan { records: 1_000, claims, risk: 0.05, seed: "1" })
  expect check.draw(1) == [906]
  expect refusal_from(() => check.report(5, [7])) == "record 5 needs 2 values, one for each claim"
  expect check.report(5, [1, 7]) fails :out_of_bounds(5, "B")
  expect refusal_from(() => check.report_verified(5, [1, 7])) == "record 5 hasn't been drawn"
  expect check.report(906, [1, 1]) succeeds
  expect refusal_from(() => check.report(906, [1, 0]))
    == "record 906 already has a different finding"
}
