// Proves that the handicaps keep the bets on a list fair.

part of evidence

// The odds on a list never favor a false claim, whatever the list holds. `order` is all the
// records, starting with the drawn ones in draw order, and `truth` is their values.
pub proof fn odds_on_list_are_fair(evidence: Evidence, order: [Int], truth: [Int]) {
  require could_be(evidence, truth)
  require not claims.is_true(evidence.target.planned, truth.sum(), truth.size)
  require is_permutation(order, range_list(0, truth.size)), order.size == truth.size
  require evidence.drawn.is_prefix_of(order)

  spec target = evidence.target
  spec scored = evidence.scored

  claim if evidence.score.on_list is some(bets) {
    truth[scored..].sum(value => target.points(value))
        + order[scored..].sum(record => handicap_of(target, bets.par, record))
      <= bets.slack
  }

  odds_are_fair(evidence, truth)
  if evidence.score.on_list is some(bets) {
    permutation_sum(
      order,
      range_list(0, truth.size),
      record => handicap_of(target, bets.par, record),
    )
    handicaps_add_up(target, bets.par, truth.size)
    handicaps_were_taken(target, bets.par, evidence.drawn[..scored], evidence.score.on_file)
    prove order == evidence.drawn[..scored] + order[scored..]
  }
}

spec fn handicap_of(target: Target, par: Int, record: Int) -> Int {
  value = target.planned.recorded?.get(record) else return 0
  max(par - target.points(value), 0)
}

proof fn handicaps_add_up(target: Target, par: Int, count: Int) {
  require 0 <= count <= target.records

  claim if target.planned.recorded is some(list) {
    range_list(0, count).sum(record => handicap_of(target, par, record))
      == list[..count].sum(value => max(par - target.points(value), 0))
  }

  if count > 0 { handicaps_add_up(target, par, count - 1) }
}

proof fn handicaps_were_taken(target: Target, par: Int, records: [Int], on_file: [i128]) {
  require target.planned.recorded is not none, on_file.size == records.size
  require every at, record in records {
    0 <= record < target.records and on_file[at] == target.points_on_file(record)
  }

  claim records.sum(record => handicap_of(target, par, record))
    == on_file.sum(filed => max(par - filed, 0))

  last = records.size - 1
  if last >= 0 {
    handicaps_were_taken(target, par, records[..last], on_file[..last])
  }
}
