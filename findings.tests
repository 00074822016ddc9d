test "awaited findings are counted and listed across the edges of blocks" {
  records = 4 * block_size + 1
  late = [0, block_size - 1, block_size, 3 * block_size, records - 1]
  var findings = Findings.empty()
  order = List.filled_by(records, turn => turn)
  for turn in order {
    findings.await_next()
    if not late.has(turn) { findings.fill(turn, :value(0)) }
  }

  expect findings.awaited_among(order) == late
  for turns in 0..=records {
    expect findings.awaited_in_first(turns) == late.count(turn => turn < turns)
  }
}
