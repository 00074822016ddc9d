// Claims that have a list of the values that are on file.

import confident { Check, Claim, Plan, PlanError }
import ./samples { ada_has, check_of }

test "a list needs a value for each record, within the claim's bounds" {
  recorded = each(
    List<Int>(),
    List.filled(9, 1),
    List.filled(11, 1),
    List.filled(9, 1) + [2],
    [-2] + List.filled(9, 1),
  )

  expect check_of(Claim.outnumbers("Ada", 7, 3, 10, recorded), 10) fails :bad_claim(
    "Ada",
    :recorded,
  )
  expect check_of(ada_has(7, 10), 10) succeeds
  expect "{PlanError.bad_claim("Ada", :recorded)}"
    == `in the claim "Ada", the recorded list must have one value for each record, each from low to high`
}

test "any other flaw in a plan comes before a bad list" {
  short = ada_has(7, 9)
  plan = Plan { records: 10, claims: [short], risk: 0.05, seed: "1" }
  expect Check(Plan { ..plan, seed: "" }) fails :no_seed
  expect check_of(Claim { ..short, low: 1 }, 10) fails :bad_claim("Ada", :bounds)
  expect check_of(Claim { ..short, spread: -1.0 }, 10) fails :bad_claim("Ada", :spread)
  later = Claim { ..ada_has(7, 10), name: "later", per: 0 }
  expect Check(Plan { ..plan, claims: [short, later] }) fails :bad_claim("later", :per)
}
