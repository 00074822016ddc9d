// A plain model of a Score, which score.stet is proved to match. It has constants of its own, and
// must never use the code's, or one slip would change both.

part of score

// The share of the money that the first revision deals out afresh.
const model_first_redeal = 0.75

// The shares of the score that come from the bets on a list, and from the plain bets beside them.
const model_list_share = 0.75
const model_plain_share = 0.25

const model_no_purse = Purse { stake: 0.0, money: 0.0 }

// Its whole numbers can't overflow.
pub spec data Bettor {
  purses: List<Purse>,
  deal: Deal,
  on_list: ListBettor?,
  value: F64,
  left: Int,
  slack: Int,
}

pub spec data ListBettor { par: Par, purses: List<Purse>, slack: Int }

spec fn as_model(on_list: ListBets?) -> ListBettor? {
  bets = on_list else return none
  ListBettor { par: bets.par, purses: bets.purses, slack: bets.slack }
}

pub spec fn Score.bettor(self) -> Bettor {
  Bettor {
    purses: @purses,
    deal: @deal,
    on_list: as_model(@on_list),
    value: @value,
    left: @left,
    slack: @slack,
  }
}

pub spec fn at_start(target: Target) -> Bettor {
  Bettor {
    purses: opening_purses(target),
    deal: opening_deal(target),
    on_list: as_model(opening_list_bets(target)),
    value: 1.0,
    left: target.records,
    slack: target.needed - 1,
  }
}

pub spec fn after_bets(
  start: Bettor,
  goal: F64,
  history: [i128],
  on_file: [i128],
  revised: [Shape?],
) -> Bettor {
  if not (0 < history.size == on_file.size and revised.size == history.size) { return start }
  last = history.size - 1
  earlier = after_bets(start, goal, history[..last], on_file[..last], revised[..last])
  before = after_revision(earlier, revised[last])
  after_list_bet(before, after_bet(before, goal, history[last]), goal, history[last], on_file[last])
}

// A revision only moves money among the first set of purses, and sets their stakes.
pub spec fn after_revision(before: Bettor, revised: Shape?) -> Bettor {
  expected = revised else return before
  if expected == before.deal.expected { return before }
  deal = before.deal.revised_to(expected)
  fresh = purses_for(expected, deal.even, deal.records)
  Bettor {
    ..before,
    deal,
    purses: mixed(before.purses, fresh, model_first_redeal / deal.times_revised),
  }
}

spec fn mixed(held: [Purse], fresh: [Purse], share: F64) -> List<Purse> {
  range_list(0, max(held.size, fresh.size)).map(at => Purse {
    stake: (fresh.get(at) else model_no_purse).stake,
    money: (1.0 - share) * (held.get(at) else model_no_purse).money
      + share * worth(held) * (fresh.get(at) else model_no_purse).money,
  })
}

// If the claim is false, the records that are left average at most slack / left points. So a stake
// that's paid back in proportion to that isn't expected to gain.
pub spec fn after_bet(before: Bettor, goal: F64, points: i128) -> Bettor {
  next = Bettor { ..before, left: before.left - 1, slack: before.slack - points }
  if before.slack <= 0 or before.value >= goal { return next }

  // These always fit, as a Score's do, but only a number that fits has a float.
  if not (0 <= before.left <= Int.max_value() and before.slack <= i128.max_value()) { return next }
  pays = F64(points) * F64(Int(before.left)) / F64(i128(before.slack))
  purses = before.purses.map(purse => Purse {
    stake: purse.stake,
    money: purse.money * (1.0 - purse.stake + purse.stake * pays),
  })

  Bettor { ..next, purses, value: worth(purses) }
}

// The bet on the list is the same, with the record's handicap added to its points.
pub spec fn after_list_bet(
  before: Bettor,
  plain: Bettor,
  goal: F64,
  points: i128,
  on_file: i128,
) -> Bettor {
  bets = before.on_list else return plain
  raised = points + max(bets.par - on_file, 0)
  if not (0 <= raised <= i128.max_value()) { return plain }
  next = after_bet(Bettor { ..before, purses: bets.purses, slack: bets.slack }, goal, raised)
  on_list = ListBettor { ..bets, purses: next.purses, slack: next.slack }
  if before.value >= goal { return Bettor { ..plain, on_list } }
  value = model_plain_share * worth(plain.purses) + model_list_share * worth(next.purses)
  Bettor { ..plain, on_list, value }
}

pub spec fn worth(purses: [Purse]) -> F64 {
  last = purses.last() else return 0.0
  worth(purses[..purses.size - 1]) + last.money
}
