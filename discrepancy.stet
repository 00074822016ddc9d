// Findings that differ from what's on file.

import ./claims { Claim }
import ./evidence { Evidence }
import ./findings { Finding }

// A finding that differs from its claim's list, in either direction.
pub data Discrepancy {
  record: Int,
  // The claim's name.
  name: Text,
  recorded: Int,
  // This is none if the record is missing.
  found: Int?,
}

// The entries for all the drawn records, given the turns that have any, in order.
pub fn entries_in(all: [Evidence], drawn: [Int], turns: [Int]) -> List<Discrepancy> {
  proved require all.size >= 1 and every one in all { one.drawn == drawn and is_noted(one, turns) }
  proved require every at, turn in turns {
    0 <= turn < drawn.size and every earlier in 0..at { turns[earlier] < turn }
  }

  claim result == due(all, drawn)

  var entries = List<Discrepancy>()
  spec var done = 0
  for at, turn in turns {
    invariant done == if at == 0 { 0 } else { turns[at - 1] + 1 }
    invariant entries == due(all, drawn[..done])

    proof none_due_after(all, drawn[..turn], done)
    entries.append(entries_at(all, turn, drawn[turn]))
    spec done = turn + 1
  }

  proof none_due_after(all, drawn, done)
  entries
}

// The entries for the record that was drawn at this turn, in the plan's order.
pub fn entries_at(all: [Evidence], turn: Int, record: Int) -> List<Discrepancy> {
  proved require every one in all {
    0 <= turn < one.findings.by_turn.size and 0 <= record < one.target.records
  }

  claim result == due_at(all, turn, record)

  var entries = List<Discrepancy>()
  for at, one in all {
    invariant entries == due_at(all[..at], turn, record)

    list = one.target.planned.recorded else continue
    found: Int? = match one.findings.by_turn[turn] {
      :awaited => continue
      :missing => none
      :value(value) => value
    }

    recorded = list[record]
    if found != recorded {
      entries.push(Discrepancy { record, name: one.target.planned.name, recorded, found })
    }
  }

  entries
}

// What an auditor has to report of these drawn records, in draw order.
pub spec fn due(all: [Evidence], drawn: [Int]) -> [Discrepancy] {
  record = drawn.last() else return []
  turn = drawn.size - 1
  due(all, drawn[..turn]) + due_at(all, turn, record)
}

pub spec fn due_at(all: [Evidence], turn: Int, record: Int) -> [Discrepancy] {
  claim (result.size > 0) == any one in all { differs_at(one, turn, record) }

  one = all.last() else return []
  finding = one.findings.by_turn.get(turn) else :awaited
  due_at(all[..all.size - 1], turn, record) + due_for(one.target.planned, record, finding)
}

spec fn due_for(stated: Claim, record: Int, finding: Finding) -> [Discrepancy] {
  recorded = stated.recorded?.get(record) else return []
  lost = Discrepancy { record, name: stated.name, recorded, found: none }
  match finding {
    :missing => [lost]
    :value(value) if value != recorded => [Discrepancy { ..lost, found: value }]
    else => []
  }
}

pub spec fn differs_at(one: Evidence, turn: Int, record: Int) -> Bool {
  recorded = one.target.planned.recorded?.get(record) else return false
  finding = one.findings.by_turn.get(turn) else :awaited
  finding is :missing or (finding is :value(value) and value != recorded)
}

// Whether these turns include each one at which the claim's finding differs from its list.
pub spec fn is_noted(one: Evidence, turns: [Int]) -> Bool {
  every turn, record in one.drawn {
    if differs_at(one, turn, record) { turns.has(turn) }
  }
}

proof fn none_due_after(all: [Evidence], drawn: [Int], start: Int) {
  require 0 <= start <= drawn.size
  require every one in all {
    every turn in start..drawn.size { not differs_at(one, turn, drawn[turn]) }
  }

  claim due(all, drawn) == due(all, drawn[..start])

  if drawn.size > start { none_due_after(all, drawn[..drawn.size - 1], start) }
}

// What's due rests on just the claims' names, lists and findings.
pub proof fn figures_are_ignored(a: [Evidence], b: [Evidence], drawn: [Int]) {
  require differ_alike(a, b)

  claim due(a, drawn) == due(b, drawn)

  if drawn.last() is some(record) {
    figures_are_ignored(a, b, drawn[..drawn.size - 1])
    figures_are_ignored_at(a, b, drawn.size - 1, record)
  }
}

proof fn figures_are_ignored_at(a: [Evidence], b: [Evidence], turn: Int, record: Int) {
  require differ_alike(a, b)

  claim due_at(a, turn, record) == due_at(b, turn, record)

  if a.size > 0 {
    figures_are_ignored_at(a[..a.size - 1], b[..b.size - 1], turn, record)
  }
}

spec fn differ_alike(a: [Evidence], b: [Evidence]) -> Bool {
  a.size == b.size and every at, one in a {
    one.target.planned.name == b[at].target.planned.name
      and one.target.planned.recorded == b[at].target.planned.recorded
      and one.findings.by_turn == b[at].findings.by_turn
  }
}
