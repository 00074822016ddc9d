// One claim's findings in draw order, and which of them are still awaited.

// A value is kept as it was given, even if it's outside the bounds.
pub type Finding = awaited | missing | value(Int)

// The awaited findings are counted in blocks of this many turns, so that asking about them doesn't
// take a pass over what may be millions.
const block_size = 1024

pub type Findings {
  // One for each record that has been drawn.
  pub readonly by_turn: List<Finding> = [],
  // How many have come back, and how many of those were missing.
  pub readonly inspected: Size = 0,
  pub readonly missing: Size = 0,
  // How many haven't come back, in each block of turns.
  awaited_in_block: List<Int> = [],
}
  claim @inspected == @by_turn.count(finding => finding is not :awaited)
  claim @missing == @by_turn.count(finding => finding is :missing)
  claim @awaited_in_block.size == @by_turn.size.ceil_div(block_size)
  claim every block, count in @awaited_in_block {
    count == @by_turn[block * block_size..min((block + 1) * block_size, @by_turn.size)].count(
      finding => finding is :awaited
    )
  }

pub fn Findings.empty() -> Findings { Findings {} }

// Makes room for the finding of the record that has just been drawn.
pub fn Findings.await_next(edit self) {
  claim @by_turn == old @by_turn + [:awaited]

  if @by_turn.size % block_size == 0 { @awaited_in_block.push(0) }
  @awaited_in_block[@by_turn.size / block_size] += 1
  @by_turn.push(:awaited)
}

pub fn Findings.fill(edit self, turn: Int, finding: Finding) {
  require 0 <= turn < @by_turn.size, @by_turn[turn] is :awaited, finding is not :awaited

  claim @by_turn == (old @by_turn).with_item_at(turn, finding)

  @by_turn[turn] = finding
  @awaited_in_block[turn / block_size] -= 1
  @inspected += 1
  if finding is :missing { @missing += 1 }
}

// How many of the first `turns` findings are awaited.
pub fn Findings.awaited_in_first(self, turns: Size) -> Size {
  require turns <= @by_turn.size

  claim result == @by_turn[..turns].count(finding => finding is :awaited)

  blocks = turns / block_size
  var count = 0
  for block in 0..blocks {
    invariant count == @by_turn[..block * block_size].count(finding => finding is :awaited)

    count += @awaited_in_block[block]
  }

  count + @by_turn[blocks * block_size..turns].count(finding => finding is :awaited)
}

// Those of the drawn records whose findings are awaited, in draw order.
pub fn Findings.awaited_among(self, drawn: [Int]) -> List<Int> {
  require drawn.size == @by_turn.size

  claim result == records_awaited(drawn, @by_turn)

  var records = List<Int>()
  for block, count in @awaited_in_block {
    invariant records == records_awaited(drawn, @by_turn[..min(block * block_size, drawn.size)])

    start = block * block_size
    end = min(start + block_size, drawn.size)
    if count == 0 {
      proof none_awaited_after(drawn, @by_turn[..end], start)
      continue
    }

    for turn in start..end {
      invariant records == records_awaited(drawn, @by_turn[..turn])

      if @by_turn[turn] is :awaited { records.push(drawn[turn]) }
    }
  }

  records
}

// The drawn records whose findings haven't come back, in draw order.
pub spec fn records_awaited(drawn: [Int], findings: [Finding]) -> [Int] {
  claim if findings.size <= drawn.size {
    result.size == findings.size - findings.count(finding => finding is not :awaited)
  }

  claim every record in result {
    any turn, finding in findings { finding is :awaited and drawn.get(turn) == record }
  }

  if not (0 < findings.size <= drawn.size) { return [] }
  turn = findings.size - 1
  earlier = records_awaited(drawn, findings[..turn])
  if findings[turn] is :awaited { earlier + [drawn[turn]] } else { earlier }
}

proof fn none_awaited_after(drawn: [Int], findings: [Finding], start: Int) {
  require 0 <= start <= findings.size <= drawn.size
  require findings[start..].count(finding => finding is :awaited) == 0

  claim records_awaited(drawn, findings) == records_awaited(drawn, findings[..start])

  if findings.size > start {
    none_awaited_after(drawn, findings[..findings.size - 1], start)
  }
}

// What's awaited doesn't depend on the values of the other findings.
pub proof fn awaited_alike(drawn: [Int], a: [Finding], b: [Finding]) {
  require a.size == b.size,
    every turn, finding in a { (finding is :awaited) == (b[turn] is :awaited) }

  claim records_awaited(drawn, a) == records_awaited(drawn, b)

  if a.size > 0 { awaited_alike(drawn, a[..a.size - 1], b[..b.size - 1]) }
}
