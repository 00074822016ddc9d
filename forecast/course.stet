// Plays a set of purses forward, to see when it would reach a goal with ordinary luck.

import ../evidence { Evidence }
import ../score { Deal, ListBets, Purse, dealt_again, total }
import ../shape { Shape }

// The forecast follows this many of the revisions that are waiting to be scored.
const most_revisions = 3

// A set of purses, and the records that are left for it to bet on.
pub type Course {
  purses: [Purse],
  left: Size,
  // The mean at which the next bet is fair, and what the records that are left are like.
  even: F64,
  rest: Shape,
  redeals: List<Redeal>,
  // Whether a search may stop within a thousandth of its answer, which halves its time in a large
  // count. It may wherever asking would be slow: with two sets of purses, or several revisions.
  is_rough: Bool,
}

// A revision that the bets will follow after this many more records.
type Redeal { after: Size, deal: Deal }

// The purses that bet on the values alone. It's none if records like these give them no gain.
pub fn Course.plain(evidence: Evidence, rest: Shape) -> Course? {
  left = evidence.score.left
  even = F64(evidence.score.slack) / F64(evidence.target.span() * left)
  if not (0.0 < even < rest.mean) { return none }
  redeals = coming_redeals(evidence)
  is_rough = evidence.score.on_list is not none or redeals.size > 1
  Course { purses: evidence.score.purses, left, even, rest, redeals, is_rough }
}

// The purses that bet on a list, which no revision touches. On `rest`'s scale, par is a half.
pub fn Course.on_list(bets: ListBets, left: Size, rest: Shape) -> Course {
  even = F64(bets.slack) / F64(2 * bets.par * left)
  Course { purses: bets.purses, left, even, rest, redeals: [], is_rough: true }
}

// There may be a revision for each finding that's waiting to be scored, so only the first few are
// followed. The last of those is given the latest figures, to stand for all the rest.
fn coming_redeals(evidence: Evidence) -> List<Redeal> {
  var redeals = List<Redeal>(), deal = evidence.score.deal
  for at, revision in evidence.revisions.from(evidence.scored).first_items(most_revisions) {
    figures = if at == most_revisions - 1 { evidence.current_figures() } else { revision.figures }
    expected = Shape.from_figures(evidence.target, figures)
    if expected == deal.expected { continue }
    deal = deal.revised_to(expected)
    redeals.push(Redeal { after: revision.turn - evidence.scored, deal })
  }

  redeals
}

// Bisects the money's path, up to `most` records, where the claim would be settled anyway.
pub fn Course.records_to_reach(self, goal: F64, most: Size) -> Size {
  require most >= 1

  claim 1 <= result <= most

  var too_few = 0, enough = most
  while enough - too_few > 1 {
    if @is_rough and enough - too_few <= enough / 1_000 { break }
    middle = too_few + (enough - too_few) / 2
    if @reaches(goal, middle) { enough = middle } else { too_few = middle }
  }

  enough
}

// Whether the purses would reach the goal within `count` more records.
pub fn Course.reaches(self, goal: F64, count: Size) -> Bool {
  // As good records are taken out, the odds on the others improve. This is their average.
  taken = F64(count) / F64(@left)
  average_even = @rest.mean + (@rest.mean - @even) * (-taken).log1p() / taken
  if average_even <= 0.0 { return true }

  payout = @rest.peak() / average_even
  var purses = copy @purses, done: Size = 0, gain = 1.0
  for at, redeal in @redeals {
    if redeal.after >= count { break }
    @grow(edit purses, redeal.after - done, payout)
    done = redeal.after

    // A score that has reached its goal stays there, whatever later bets would have lost.
    if gain * total(purses) >= goal { return true }

    // The first revision is dealt from today's purses, and the gain until then is kept apart, which
    // ignores how the money shifts among them meanwhile. Nothing in the bets calls for that. A lone
    // revision was forecast this way before several could be, and this keeps those answers.
    if at == 0 {
      gain = total(purses) / total(@purses)
      purses = copy @purses
    }

    purses = dealt_again(purses, redeal.deal)
  }

  @grow(edit purses, count - done, payout)
  gain * total(purses) >= goal
}

// Gives the purses what they would hold after `count` records, if each win paid this much.
fn Course.grow(self, edit purses: List<Purse>, count: Int, payout: F64) {
  wins = F64(count) * @rest.mean / @rest.peak()
  losses = F64(count) - wins
  for edit purse in purses {
    purse.money =
      (purse.money.ln() + wins * purse.growth(payout).ln() + losses * purse.growth(0.0).ln()).exp()
  }
}
