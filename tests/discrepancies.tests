// The findings that differ from what's on file.

import confident { Check, Claim, Discrepancy, Plan }
import ./steps { standing }

fn entry(record: Int, name: Str, recorded: Int, found: Int?) -> Discrepancy {
  Discrepancy { record, name, recorded, found }
}

test "each mismatch is listed in draw order, though none is scored and one claim is settled" {
  a = Claim {
    name: "A",
    low: 0,
    high: 1_000,
    average: :at_most,
    threshold: 510,
    reported: 500.0,
    recorded: List.filled_by(1_000, record => record),
  }

  b = Claim {
    name: "B",
    low: 0,
    high: 1,
    average: :at_most,
    threshold: 10,
    per: 100,
    reported: 0.0,
  }

  c = Claim {
    ..b,
    name: "C",
    average: :at_least,
    threshold: 90,
    reported: 1.0,
    recorded: List.filled(1_000, 1),
  }

  var check = Check(Plan { records: 1_000, claims: [a, b, c], risk: 0.05, seed: "1" })
  expect check.draw(6) == [906, 422, 166, 769, 548, 89] and check.discrepancies().is_empty()
  check.report(89, [90, 1, 0])
  check.report_missing(166)
  check.report(422, [422, 1, 1])
  check.report_verified(769, [5_000, 0, 1])
  check.report(548, [500, 0, 1])
  check.report(89, [90, 1, 0])
  expect check.report(906, [1_001, 0, 0]) fails :out_of_bounds(906, "A")
  expect check.report(422, [0, 1, 1]) fails :conflict(422)
  expect standing(check) == :bounds_broken and check.awaited() == [906]
  expect check.discrepancies() == [
    entry(166, "A", 166, none),
    entry(166, "C", 1, none),
    entry(769, "A", 769, 5_000),
    entry(548, "A", 548, 500),
    entry(89, "A", 89, 90),
    entry(89, "C", 1, 0),
  ]
}

type OnFile = Int where 0 <= it <= 2
type Found = Int where -1 <= it <= 3

// A record's value on each of two lists, what it really holds, and how late it's reported.
data Record { first: OnFile, second: OnFile, found: Found?, delay: u8 }
type Records = List<Record> where 1 <= it.size <= 30

test "the discrepancies are those of a plain model, in whatever order the findings come back" (
  records: Records,
) {
  bare = Claim { name: "bare", low: 0, high: 2, average: :above, threshold: 1, reported: 1.5 }
  first = Claim { ..bare, name: "first", recorded: records.map(record => Int(record.first)) }
  second = Claim {
    ..bare,
    name: "second",
    average: :below,
    recorded: records.map(record => Int(record.second)),
  }

  var check =
    Check(Plan { records: records.size, claims: [first, bare, second], risk: 0.5, seed: "1" })
  order = check.draw(records.size)
  var seen = Set<Int>()
  for number in order.sorted_by(number => records[number].delay) + order {
    match records[number].found {
      some(value) => check.report_verified(number, [value, value, value])
      none => check.report_missing(number)
    }

    seen.add(number)
    var expected = List<Discrepancy>()
    for drawn in order.filter(drawn => seen.has(drawn)) {
      record = records[drawn]
      found = record.found.map(value => Int(value))
      expected.push(entry(drawn, "first", record.first, found))
      expected.push(entry(drawn, "second", record.second, found))
    }

    expect check.discrepancies() == expected.filter(one => one.found != one.recorded)
  }
}
