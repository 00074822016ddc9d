import ./claims { Claim }

// The evidence that at most 1 in 5 records is faulty, after these findings.
fn after(findings: [Finding]) -> Evidence {
  stated = Claim {
    name: "",
    low: 0,
    high: 1,
    average: :at_most,
    threshold: 1,
    per: 5,
    reported: 0.0,
  }

  var evidence = Evidence(Target(stated, 5), 0.001)
  for turn, finding in findings {
    evidence.await_next(turn)
    if finding is not :awaited { evidence.add(turn, finding, [0, 1, 2, 3, 4][..turn + 1]) }
  }

  evidence
}

const sound: Finding = :value(0)
const faulty: Finding = :value(1)

test "a claim is proved as soon as the rest can't undo it" {
  expect after([sound, sound, sound]).standing() == :open
  expect after([sound, sound, sound, sound]).standing() == :proved
  expect after([sound, sound, sound, faulty]).standing() == :open
  expect after([:awaited, sound, sound, sound, sound]).standing() == :proved
}

test "a claim is refuted as soon as the rest can't save it" {
  expect after([faulty]).standing() == :open
  expect after([faulty, :awaited, faulty]).standing() == :refuted
}

test "missing records can sink a claim, but don't refute it" {
  expect after([:missing, sound, sound, sound]).standing() == :open
  expect after([:missing, sound, sound, sound, sound]).standing() == :proved
  expect after([:missing, faulty]).standing() == :too_many_missing
  expect after([:missing, faulty, faulty]).standing() == :refuted
}
