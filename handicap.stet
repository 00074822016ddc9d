// Uses a claim's list to even the records out.
//
// Each record has a handicap, which brings the points that are on file for it up to a level called
// par. A finding that agrees with the list then comes to par or more, however much the values vary.
// The handicaps are fixed before the first draw, and are added to the slack too. So bets on points
// and handicaps together are as fair as bets on points alone, whatever the list holds.

import ./claims { Target }

pub type Par = i128 where 1 <= it < 1 << 64

pub fn handicap(par: Par, on_file: i128) -> i128 {
  require on_file >= 0

  max(par - on_file, 0)
}

// The handicaps of all the records.
pub fn total_handicap(target: Target, par: Par) -> i128 {
  claim 0 <= result <= target.records * (1 << 64)
  claim if target.planned.recorded is some(list) {
    result == list.sum(value => max(par - target.points(value), 0))
  }

  list = target.planned.recorded else return 0
  proof sum_bounds(list, value => handicap(par, target.points(value)), 0, 1 << 64)
  list.sum(value => handicap(par, target.points(value)))
}

// It's none if there's no list, the claim is false of the list, or the bounds alone prove it.
//
// A higher par makes each agreeing finding pay less, and a lower one wastes the margin that's on
// file above it. The best is the lowest at which the records up to par earn the needed points. So a
// few huge values don't slow down the rest.
pub fn par_for(target: Target) -> Par? {
  claim (result is not none)
    == (target.planned.recorded is some(list)
      and claims.is_true(target.planned, list.sum(), list.size)
      and target.needed >= 1)

  list = try target.planned.recorded
  proof claims.points_decide(target, list)
  var too_low: i128 = 0, enough = target.span()
  if not (1 <= target.needed <= points_up_to(target, list, enough)) { return none }
  while enough - too_low > 1 {
    middle = too_low + (enough - too_low) / 2
    if points_up_to(target, list, middle) >= target.needed {
      enough = middle
    } else {
      too_low = middle
    }
  }

  enough
}

// What the values earn, leaving out any that earns more than `most`.
fn points_up_to(target: Target, values: [Int], most: i128) -> i128 {
  claim if most == target.span() and values.all(value => target.allows(value)) {
    result == values.sum(value => target.points(value))
  }

  values.sum(value => if target.points(value) <= most { target.points(value) } else { 0 })
}
