// Two claims that want opposite things: the first wants high values, and the second low ones.
fn plan_for(records: Int) -> Plan {
  few_faults = Claim {
    name: "few faults",
    low: 0,
    high: 3,
    average: :below,
    threshold: 1,
    reported: 0.2,
  }

  Plan {
    records,
    claims: [Claim.outnumbers("Ada wins", 6, 3, 10), few_faults],
    risk: 0.05,
    seed: "4 1 6 6 2",
  }
}

fn standings(check: Check) -> List<Standing> { check.statuses().map(status => status.standing) }

test "a plan that makes no sense is refused" {
  plan = plan_for(10)
  expect Check(Plan { ..plan, records: each(-1, 0, (1 << 56) + 1) }) fails :record_count
  expect Check(Plan { ..plan, claims: [] }) fails :no_claims
  expect Check(Plan { ..plan, risk: each(0.0, 1.0, -0.1, 5.0, F64.nan()) }) fails :bad_risk
  expect Check(Plan { ..plan, risk: 1e-310 }) fails :bad_risk  // No score could reach 1 / risk.
  expect Check(Plan { ..plan, count_cost: each(0.0, 1.1, F64.nan()) }) fails :bad_count_cost
  expect Check(Plan { ..plan, seed: each("", " ") }) fails :no_seed
  flawed = Claim { ..plan.claims[1], per: 0 }
  expect Check(Plan { ..plan, claims: [flawed] }) fails :bad_claim("few faults", :per)
  expect Check(Plan { ..plan, claims: plan.claims + [flawed] }) fails :bad_claim("few faults", :per)
}

test "batches don't change the order, and stop at the last record" {
  var whole = Check(plan_for(10)), split = Check(plan_for(10))
  order = whole.draw(99)
  expect order.sorted() == [0, 1, 2, 3, 4, 5, 6, 7, 8, 9]
  expect split.draw(3) + split.draw(0) + split.draw(6) == order[..9] and split.undrawn() == 1
  expect split.draw(5) == order[9..] and split.draw(1).is_empty() and split.drawn() == order
}

// This order was worked out from README.md's recipe, with Python's hashlib.
test "the draws come from the whole seed, just as it was given" {
  seed = " Würfel: " + "1 2 3 4 5 6 ".repeat(100) + "\n"
  var check = Check(Plan { ..plan_for(1_000_000), seed })
  expect check.draw(4) == [93_796, 229_241, 659_723, 5_968]
}

test "records are awaited until they're reported" {
  var check = Check(plan_for(10))
  batch = check.draw(4)
  check.report(batch[2], [1, 0])
  check.report_missing(batch[0])
  expect check.awaited() == [batch[1], batch[3]]
}

test "a bad finding is refused, and changes nothing" {
  var check = Check(plan_for(10))
  record = check.draw(1)[0]
  before = check
  other = each(-1, 10, (record + 1) % 10)
  expect check.report(other, [1, 0]) fails :not_drawn(other)
  expect check.report_missing(other) fails :not_drawn(other)
  expect check.report(record, [1]) fails :value_count(record, 2)
  expect check.report(record, [1, 0, 0]) fails :value_count(record, 2)
  expect check.report(record, [-2, 0]) fails :out_of_bounds(record, "Ada wins")
  expect check.report(record, [1, 4]) fails :out_of_bounds(record, "few faults")
  expect check.awaited() == [record] and check.statuses() == before.statuses()
}

test "a finding can be repeated, but not changed" {
  var check = Check(plan_for(4))
  [found, lost] = check.draw(2) else panic("two were drawn")
  for _ in 0..3 {
    check.report(found, [1, 0])
    check.report_missing(lost)
  }

  expect check.report(found, [1, 1]) fails :conflict(found)
  expect check.report_missing(found) fails :conflict(found)
  expect check.report(lost, [-1, 3]) fails :conflict(lost)
  expect standings(check) == [:open, :open]
}

test "a missing record is the worst value for each claim in its own way" {
  var check = Check(plan_for(3))
  batch = check.draw(3)
  check.report(batch[0], [1, 0])
  check.report(batch[1], [0, 0])
  check.report_missing(batch[2])
  expect standings(check) == [:too_many_missing, :too_many_missing]
}

test "a finding isn't scored until those drawn before it are back" {
  var check = Check(plan_for(1000))
  batch = check.draw(30)
  for record in batch[1..] { check.report(record, [1, 0]) }
  expect check.statuses().all(status => status.score == 1.0 and status.standing == :open)
  check.report(batch[0], [1, 0])
  expect check.statuses().all(status => status.score >= 20.0)
  expect standings(check) == [:confirmed_by_score, :confirmed_by_score]
}

test "a lucky score gives way to records that refute the claim" {
  var check = Check(plan_for(100))
  for record in check.draw(20) { check.report(record, [1, 0]) }
  expect standings(check) == [:confirmed_by_score, :confirmed_by_score]
  for record in check.draw(50) { check.report(record, [-1, 0]) }
  expect standings(check) == [:refuted, :proved]
}

test "each status has its own claim's name, standing and score" {
  plan = plan_for(1000)
  var both = Check(plan)
  var ada = Check(Plan { ..plan, claims: [plan.claims[0]] })
  var faults = Check(Plan { ..plan, claims: [plan.claims[1]] })
  for record in both.draw(20) { both.report(record, [1, 3]) }
  for record in ada.draw(20) { ada.report(record, [1]) }
  for record in faults.draw(20) { faults.report(record, [3]) }
  expect both.statuses().map(status => status.name) == ["Ada wins", "few faults"]
  expect standings(both) == [:confirmed_by_score, :open]
  expect both.statuses() == ada.statuses() + faults.statuses()
}

test "a check is picked up again from its plan and its findings" {
  var first = Check(plan_for(1000))
  batch = first.draw(5) + first.draw(4)
  for record in batch[..8] { first.report(record, [record % 2, 0]) }

  var again = Check(plan_for(1000))
  _ = again.draw(9)
  for record in batch[..8].sorted() { again.report(record, [record % 2, 0]) }
  expect again.statuses() == first.statuses() and again.forecast() == first.forecast()
  expect again.awaited() == [batch[8]] and again.draw(3) == first.draw(3)
}

test "errors say what to mend" {
  expect "{PlanError.bad_claim("fill", :bounds)}"
    == `in the claim "fill", low must be less than high`
  expect "{FindingError.value_count(7, 1)}" == "record 7 needs 1 value, one for each claim"
}
