// Findings that differ from what's on file.

import ./claims { Claim }
import ./evidence { Evidence, Finding }

// A finding that differs from its claim's list, in either direction.
pub data Discrepancy {
  record: Int,
  // The claim's name.
  name: Text,
  recorded: Int,
  // This is none if the record is missing.
  found: Int?,
}

// The entries for the record that was drawn at this turn, in the plan's order.
pub fn entries_at(all: [Evidence], turn: Int, record: Int) -> List<Discrepancy> {
  proved require every one in all {
    0 <= turn < one.findings.size and 0 <= record < one.target.records
  }

  claim result == due_at(all, turn, record)

  var entries = List<Discrepancy>()
  for at, one in all {
    invariant entries == due_at(all[..at], turn, record)

    list = one.target.stated.recorded else continue
    found: Int? = match one.findings[turn] {
      :awaited => continue
      :missing => none
      :value(value) => value
    }

    recorded = list[record]
    if found != recorded {
      entries.push(Discrepancy { record, name: one.target.stated.name, recorded, found })
    }
  }

  entries
}

// What an auditor has to report of these drawn records, in draw order.
pub spec fn due(all: [Evidence], drawn: [Int]) -> [Discrepancy] {
  record = drawn.last() else return []
  turn = drawn.size - 1
  due(all, drawn[..turn]) + due_at(all, turn, record)
}

pub spec fn due_at(all: [Evidence], turn: Int, record: Int) -> [Discrepancy] {
  one = all.last() else return []
  finding = one.findings.get(turn) else :awaited
  due_at(all[..all.size - 1], turn, record) + due_for(one.target.stated, record, finding)
}

spec fn due_for(stated: Claim, record: Int, finding: Finding) -> [Discrepancy] {
  recorded = stated.recorded?.get(record) else return []
  lost = Discrepancy { record, name: stated.name, recorded, found: none }
  match finding {
    :missing => [lost]
    :value(value) if value != recorded => [Discrepancy { ..lost, found: value }]
    else => []
  }
}
