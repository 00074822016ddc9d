// Lemmas about the score.

part of score

proof fn worth_of_equal(purses: [Purse], money: F64) {
  require purses.size <= most_stakes, 0.001 <= money <= 1.0, F64(purses.size) * money <= 2.0
  require every purse in purses { purse.money == money }

  claim (worth(purses) - F64(purses.size) * money).abs() <= F64(purses.size) * 5e-15

  if purses.size > 0 { worth_of_equal(purses[..purses.size - 1], money) }
}

// A list that isn't bet on leaves the score as it would be with none.
pub proof fn unused_list_is_ignored(listed: Score, bare: Score) {
  require identical(bare.target.planned, Claim { ..listed.target.planned, recorded: none })
  require listed.target.records == bare.target.records, identical(listed.goal, bare.goal)
  require listed.on_list is none, listed.history == bare.history
  require identical(listed.revised, bare.revised)

  claim identical(listed.value, bare.value)

  on_file_is_ignored(
    at_start(bare.target),
    bare.goal,
    bare.history,
    listed.on_file,
    bare.on_file,
    bare.revised,
  )
}

proof fn on_file_is_ignored(
  start: Bettor,
  goal: F64,
  history: [i128],
  a: [i128],
  b: [i128],
  revised: [Shape?],
) {
  require start.on_list is none, a.size == history.size, b.size == history.size
  require revised.size == history.size

  claim identical(
    after_bets(start, goal, history, a, revised),
    after_bets(start, goal, history, b, revised),
  )
  claim after_bets(start, goal, history, a, revised).on_list is none

  last = history.size - 1
  if last >= 0 {
    on_file_is_ignored(start, goal, history[..last], a[..last], b[..last], revised[..last])
  }
}
