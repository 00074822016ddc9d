// The betting score for one claim.
//
// A bettor starts with 1, and bets on each record at odds that would be fair if the claim were only
// just false. So if it is false, her money isn't expected to grow, and by Ville's inequality the
// chance that it ever reaches 1 / risk is at most the risk. This is the test of Waudby-Smith and
// Ramdas, "Estimating means of bounded random variables by betting", without replacement.
//
// How much to stake depends on the true margin, which nobody knows. So the money is split among
// purses that each stake their own fixed share, and the best of them soon holds most of it.
//
// When the reported figures are revised, the purse that follows them takes a new stake, and some of
// the money is dealt out afresh. Any stakes are fair, so long as they're set before the draw.
//
// If the claim is true of its list, most of the money goes to a second set of purses. Those bet in
// the same way, on each record's points plus its handicap, as handicap.stet explains.

import ./claims { Claim, Target, figures_of, most_points }
import ./handicap { Par, handicap, par_for, total_handicap }
import ./shape { Shape }

part proofs/bettor, proofs/score

// The share of the money that starts in the purse that suits the reported figure.
const trust_in_report = 0.75

// The share of the money that the first revision deals out afresh. The nth deals out an nth of
// this, or frequent revisions would keep taking money from the best purses to feed those that lose
// it.
const first_redeal = 0.75

// The share of the money that's bet on a list. The rest is bet as if there were none, so no list
// leaves the score below a quarter of what it would have been.
pub const trust_in_list = 0.75

// Every purse keeps something back, or one worst value would empty it for good.
const boldest_stake = 31.0 / 32.0

// The longest ladder that any claim needs. One point of slack, among 2^56 of the widest values,
// takes odds from 2^4 down to 2^-88.
const most_stakes = 93

pub type Risk = F64 where 0.0 < it < 1.0 and (1.0 / it).is_finite()

pub data Purse { stake: F64, money: F64 }

const no_purse = Purse { stake: 0.0, money: 0.0 }

// What the first set of purses was last dealt for, and how many revisions have led to that. `even`
// stays as it was at the start. If it followed the findings, a lost record could improve a stake.
pub data Deal { expected: Shape, even: F64, records: Size, times_revised: F64 }

// The bets on a list. Their slack is the Score's, plus the handicaps of the records that are left.
pub data ListBets { par: Par, purses: List<Purse>, slack: i128 }

pub type Score {
  // Each set of purses starts with 1.
  pub readonly purses: List<Purse>,
  pub readonly deal: Deal,
  pub readonly on_list: ListBets?,
  // The purses' total, or a blend of the two sets'. It stops changing once it has reached the goal.
  pub readonly value: F64,
  pub readonly goal: F64,
  // How many records haven't been scored, and the most points they can hold if the claim is false.
  pub readonly left: Size,
  pub readonly slack: i128,
  // The points of each record that has been scored, in order, and those that were on file for it.
  pub readonly history: ProofOnly<List<i128>>,
  pub readonly on_file: ProofOnly<List<i128>>,
  // What the claim was revised to just before each of those was drawn, if anything.
  pub readonly revised: ProofOnly<List<Shape?>>,
  pub readonly target: ProofOnly<Target>,
}
  claim @left * (1 << 64) - 2 * most_points <= @slack < most_points
  claim if @on_list is some(bets) {
    @left * (1 << 65) - 4 * most_points <= bets.slack < 2 * most_points
  }
  claim (@on_list is none) == (par_for(@target) is none)
  // The list's slack has the handicaps of just the records that haven't been scored.
  claim if @on_list is some(bets) {
    bets.slack
      == @slack
        + total_handicap(@target, bets.par)
        - @on_file.sum(filed => max(bets.par - filed, 0))
  }
  // The score is what the model's bets make of the history, and depends on nothing else.
  claim @on_file.size == @history.size and @revised.size == @history.size
  claim identical(@bettor(), after_bets(at_start(@target), @goal, @history, @on_file, @revised))

pub fn Score.new(target: Target, risk: Risk) -> Score {
  claim result.value == 1.0 and identical(result.goal, 1.0 / risk) and result.history.is_empty()
  claim result.left == target.records and result.slack == target.needed - 1
  claim identical(result.target, target)

  Score {
    purses: opening_purses(target),
    deal: opening_deal(target),
    on_list: opening_list_bets(target),
    value: 1.0,
    goal: 1.0 / risk,
    left: target.records,
    slack: target.needed - 1,
    history: proof_only([]),
    on_file: proof_only([]),
    revised: proof_only([]),
    target: proof_only(target),
  }
}

pub fn Score.has_crossed(self) -> Bool { @value >= @goal }

// Settles the bets on the next record, which has earned these points, and has those on file. If the
// claim was revised just before that record was drawn, `revised` is the shape of its new figures.
pub fn Score.add(edit self, points: i128, on_file: i128, revised: Shape? = none) {
  require @left >= 1, 0 <= points < 1 << 64, on_file >= 0

  claim @history == old @history + [points] and identical(@goal, old @goal)
  claim @on_file == old @on_file + [on_file] and identical(@target, old @target)
  claim identical(@revised, old @revised + [revised])
  claim @left == old @left - 1 and @slack == old @slack - points
  claim if (old self).has_crossed() { @has_crossed() }

  is_betting = not @has_crossed()
  if revised is some(expected) { follow_revision(edit @deal, edit @purses, expected) }
  if is_betting {
    bet(edit @purses, points, @left, @slack)
    if edit @on_list is some(bets) {
      bet(edit bets.purses, bets.raised(points, on_file), @left, bets.slack)
      @value = (1.0 - trust_in_list) * total(@purses) + trust_in_list * total(bets.purses)
    } else if @slack > 0 {
      @value = total(@purses)
    }
  }

  // Whether or not it was bet on, the record is taken out of those that are left.
  if edit @on_list is some(bets) { bets.slack -= bets.raised(points, on_file) }
  @left -= 1
  @slack -= points
  @history = proof_only(@history + [points])
  @on_file = proof_only(@on_file + [on_file])
  @revised = proof_only(@revised + [revised])
}

fn follow_revision(edit deal: Deal, edit purses: List<Purse>, expected: Shape) {
  if expected == deal.expected { return }
  deal = deal.revised_to(expected)
  purses = dealt_again(purses, deal)
}

// What a record earns for the bets on the list: its points, and its handicap.
fn ListBets.raised(self, points: i128, on_file: i128) -> i128 {
  require 0 <= points < 1 << 64, on_file >= 0

  points + handicap(@par, on_file)
}

// Settles one set of purses' bets on a record, which is one of `left` that hold at most `slack`
// points if the claim is false. With no slack there are no fair odds, and so no bet, but the next
// point that's earned proves the claim.
fn bet(edit purses: List<Purse>, points: i128, left: Size, slack: i128) {
  if slack > 0 { pay(edit purses, F64(points) * F64(left) / F64(slack)) }
}

fn pay(edit purses: List<Purse>, payout: F64) {
  for edit purse in purses { purse.money *= purse.growth(payout) }
}

pub fn total(purses: [Purse]) -> F64 {
  claim identical(result, worth(purses))

  var sum = 0.0
  for purse in purses { sum += purse.money }

  sum
}

// What the purse's money is multiplied by, if each unit that's staked pays this much back.
pub fn Purse.growth(self, payout: F64) -> F64 { 1.0 - @stake + @stake * payout }

fn opening_purses(target: Target) -> List<Purse> {
  // The bettor starts with 1, give or take rounding, and never stakes more than she has.
  claim (worth(result) - 1.0).abs() <= 1e-12
  claim every purse in result { purse.money > 0.0 and 0.0 <= purse.stake < 1.0 }

  deal = opening_deal(target)
  purses_for(deal.expected, deal.even, deal.records)
}

fn opening_deal(target: Target) -> Deal {
  Deal {
    expected: Shape.from_figures(target, figures_of(target.planned)),
    even: F64(target.needed - 1) / F64(target.span() * target.records),
    records: target.records,
    times_revised: 0.0,
  }
}

pub fn Deal.revised_to(self, expected: Shape) -> Deal {
  Deal { ..self, expected, times_revised: @times_revised + 1.0 }
}

// Each purse puts the same share of its money in a pot, which is dealt out as it would have been at
// the start. The ladder's stakes never change. The purse after them follows the report, and stakes
// nothing while that gives no reason to bet.
pub fn dealt_again(purses: [Purse], deal: Deal) -> List<Purse> {
  claim identical(
    result,
    mixed(
      purses,
      purses_for(deal.expected, deal.even, deal.records),
      model_first_redeal / deal.times_revised,
    ),
  )

  // Whatever the figures, she still never stakes more than she has.
  claim every purse in result { 0.0 <= purse.stake < 1.0 }

  fresh = purses_for(deal.expected, deal.even, deal.records)
  share = first_redeal / deal.times_revised
  pot = share * total(purses)
  List.filled_by(max(purses.size, fresh.size), at => {
    held = purses.get(at) else no_purse
    dealt = fresh.get(at) else no_purse
    Purse { stake: dealt.stake, money: (1.0 - share) * held.money + pot * dealt.money }
  })
}

// If the list is right, each record comes to par, which is 1 on this scale.
fn opening_list_bets(target: Target) -> ListBets? {
  claim (result is none) == (par_for(target) is none)
  claim if result is some(bets) {
    bets.slack == target.needed - 1 + total_handicap(target, bets.par)
  }

  // Like the first set of purses, these start with 1, and never stake more than they have.
  claim if result is some(bets) {
    (worth(bets.purses) - 1.0).abs() <= 1e-12
      and every purse in bets.purses { purse.money > 0.0 and 0.0 <= purse.stake < 1.0 }
  }

  claim if result is some(bets) { 0 <= bets.slack < 2 * most_points }

  par = try par_for(target)
  slack = target.needed - 1 + total_handicap(target, par)
  even = F64(slack) / F64(par * target.records)
  ListBets { par, purses: purses_for(Shape { mean: 1.0, width: 0.0 }, even, target.records), slack }
}

// `even` is the highest mean, on the Shape's scale, at which the claim is false.
fn purses_for(expected: Shape, even: F64, records: Size) -> List<Purse> {
  claim (worth(result) - 1.0).abs() <= 1e-12
  claim every purse in result { purse.money > 0.0 and 0.0 <= purse.stake < 1.0 }

  stakes = ladder(even, records)
  trusting = kelly_stake(expected, even) else return share_out(1.0, stakes)
  var purses = share_out(1.0 - trust_in_report, stakes)
  purses.push(Purse { stake: trusting, money: trust_in_report })
  purses
}

// By Kelly's rule, this stake grows fastest if the report is right. It's none if the report gives
// no reason to bet. The claim holds for any Shape at all, which is why a wrong one adds no risk.
fn kelly_stake(expected: Shape, even: F64) -> F64? {
  claim if result is some(stake) { 0.0 < stake < 1.0 }

  kelly = (expected.mean - even) / (expected.peak() - even)
  if expected.mean > even and kelly > 0.0 { min(kelly, boldest_stake) } else { none }
}

fn share_out(money: F64, stakes: [F64]) -> List<Purse> {
  proved require 0.1 <= money <= 1.0 and 1 <= stakes.size <= most_stakes

  claim (worth(result) - money).abs() <= 5e-13 and result.size == stakes.size
  claim every at, purse in result { identical(purse.stake, stakes[at]) and purse.money > 0.0 }

  each_gets = money / F64(stakes.size)
  purses = stakes.map(stake => Purse { stake, money: each_gets })
  proof worth_of_equal(purses, each_gets)
  purses
}

// Stakes for every size of margin. Each has half the odds of the one before, and they end where one
// would be too timid to get anywhere before the records ran out.
fn ladder(even: F64, records: Size) -> List<F64> {
  claim 1 <= result.size <= most_stakes and every stake in result { 0.0 <= stake < 1.0 }

  var stakes = List<F64>(), odds = 16.0
  for _ in 0..most_stakes {
    invariant 0.0 <= odds <= 16.0 and every stake in stakes { 0.0 <= stake < 1.0 }

    stakes.push(odds / (1.0 + odds))
    odds /= 2.0
    if not (0.0 < even <= odds * odds * F64(records) * (1.0 - even)) { break }
  }

  stakes
}
