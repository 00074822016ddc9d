import ../claims { Claim, Target }

// The likely share of a reported 600 votes of 1,000, once this many of 400 have been found for it.
fn likely_share(votes: Int) -> F64 {
  var found = Evidence(Target(Claim.outnumbers("", 600, 400, 1_000), 1_000), 0.05)
  order = List.filled_by(400, turn => turn)
  for turn in order {
    found.await_next(turn)
    found.add(turn, :value(if turn < votes { 1 } else { -1 }), order[..turn + 1])
  }

  whole_shape(found, :likely).mean
}

// One standard error is about sqrt(400 * 0.24 * 0.6), or 7.6 votes, and 240 are expected.
test "the report is believed until the findings are 2.5 standard errors from it" {
  expect likely_share(each(221, 240, 258)).is_near(0.6, 1e-12)
  expect 0.55 < likely_share(220) < 0.599
  expect 0.601 < likely_share(260) < 0.65
}
