// What the drawn records say about one claim.

import ./claims { Claim, Figures, Target, figures_of }
import ./findings { Finding, Findings }
import ./forecast/observed { Observed }
import ./revisions { Revisions }
import ./score { Risk, Score }
import ./shape { Shape }

part proofs/evidence, proofs/list_odds

pub type Standing =
  // More findings are needed.
  | open
  // Its score has reached 1 / risk.
  | confirmed_by_score
  // It's true, whatever the other records hold.
  | proved
  // It's false, whatever the other records hold, even the missing ones.
  | refuted
  // It may be true, but can't be while the missing records count as the worst value.
  | too_many_missing
  // A real value is outside its bounds, which every other standing relies on. This is final.
  | bounds_broken

pub fn Standing.is_confirmed(self) -> Bool { self is :confirmed_by_score | :proved }

pub type Evidence {
  pub readonly target: Target,
  pub readonly revisions: Revisions,
  pub readonly findings: Findings,
  pub readonly drawn: ProofOnly<List<Int>>,
  // What the findings that have come back have earned, and whether any is out of bounds.
  points: i128,
  has_broken_bounds: Bool,
  // These have been given the first `scored` findings. Later ones wait for those drawn before them.
  pub readonly score: Score,
  pub readonly observed: Observed,
  pub readonly scored: Size,
}
  claim @findings.by_turn.size <= @target.records
  claim @drawn.size == @findings.by_turn.size
    and every record in @drawn { 0 <= record < @target.records }
  claim @has_broken_bounds == @findings.by_turn.any(finding => breaks_bounds(@target, finding))
  claim @points == @findings.by_turn.sum(finding => earned(@target, finding))
  claim 0 <= @points <= @findings.inspected * (1 << 64)
  // Findings are scored in draw order, each once, up to the first that hasn't come back.
  claim @scored <= @findings.by_turn.size
    and every turn in 0..@scored { @findings.by_turn[turn] is not :awaited }
  claim @scored == @findings.by_turn.size or @findings.by_turn[@scored] is :awaited
  claim @score.history == @findings.by_turn[..@scored].map(finding => earned(@target, finding))
  claim @score.on_file == @drawn[..@scored].map(record => @target.points_on_file(record))
  // Each record is bet on by the revisions that were made before it was drawn.
  claim every turn, revised in @score.revised {
    identical(revised, revised_shape(@target, @revisions, turn))
  }
  claim every revision in @revisions.made { revision.turn <= @findings.by_turn.size }
  claim @revisions.all_change(figures_of(@target.planned))
  // The odds on the next record are set by just the ones before it.
  claim identical(@score.target, @target)
  claim @score.left == @target.records - @scored
  claim @score.slack == @target.needed - 1 - @score.history.sum()

pub fn Evidence.new(target: Target, risk: Risk) -> Evidence {
  claim identical(result.target, target) and result.findings.by_turn.is_empty()
  claim identical(result.score.goal, 1.0 / risk) and result.revisions.made.is_empty()
  claim identical(result.current_figures(), figures_of(target.planned))

  opening = Score(target, risk)
  Evidence {
    observed: Observed(target, opening.on_list?.par),
    revisions: Revisions.empty(),
    target,
    findings: Findings.empty(),
    drawn: proof_only([]),
    points: 0,
    has_broken_bounds: false,
    score: opening,
    scored: 0,
  }
}

// Makes room for the finding of the record that has just been drawn.
pub fn Evidence.await_next(edit self, record: Int) {
  require @findings.by_turn.size < @target.records, 0 <= record < @target.records

  claim @findings.by_turn == old @findings.by_turn + [:awaited] and identical(@target, old @target)
  claim @drawn == old @drawn + [record] and identical(@score, old @score)
  claim identical(@revisions, old @revisions)

  @findings.await_next()
  @drawn = proof_only(@drawn + [record])
}

pub fn Evidence.add(edit self, turn: Int, finding: Finding, drawn: [Int]) {
  require 0 <= turn < @findings.by_turn.size,
    @findings.by_turn[turn] is :awaited,
    finding is not :awaited
  proved require drawn == @drawn

  claim @findings.by_turn == (old @findings.by_turn).with_item_at(turn, finding)
    and @drawn == old @drawn
  claim identical(@target, old @target) and identical(@score.goal, old @score.goal)
  claim identical(@revisions, old @revisions)

  @findings.fill(turn, finding)
  if breaks_bounds(@target, finding) { @has_broken_bounds = true }
  @points += earned(@target, finding)

  while @scored < @findings.by_turn.size and @findings.by_turn[@scored] is not :awaited {
    points = earned(@target, @findings.by_turn[@scored])
    on_file = @target.points_on_file(drawn[@scored])
    @score.add(points, on_file, revised_shape(@target, @revisions, @scored))
    @observed.add(points, on_file, @target.span())
    @scored += 1
  }
}

// The bets change from the next draw. A record that's already drawn may have been seen, even if its
// finding isn't back, and a bet that was chosen to suit it wouldn't be fair.
pub fn Evidence.revise(edit self, figures: Figures) {
  claim identical(self, Evidence { ..old self, revisions: @revisions })
  claim revised_alike(self, old self)
    and (identical(@current_figures(), figures) or @current_figures() == figures)

  @revisions.revise(@findings.by_turn.size, figures, figures_of(@target.planned))
}

// The plan's figures, or those that the claim was last revised to.
pub fn Evidence.current_figures(self) -> Figures { @revisions.latest(figures_of(@target.planned)) }

// The shape that the records have if the current figures are right.
pub fn Evidence.expected_shape(self) -> Shape { Shape.from_figures(@target, @current_figures()) }

// How many records have to be inspected before `count` more are scored. A finding that came back
// early is work that's already done.
pub fn Evidence.work_to_score(self, count: Size) -> Size {
  require 1 <= count <= @score.left

  // The next finding to be scored is either awaited or not yet drawn.
  claim 1 <= result <= count

  end = @scored + count
  drawn = min(end, @findings.by_turn.size)
  @findings.awaited_in_first(drawn) + (end - drawn)
}

// Being settled outright takes no chances, so it uses every finding, however early it came back.
pub fn Evidence.standing(self) -> Standing {
  claim (result is :bounds_broken) == @has_broken_bounds
  claim (result is :proved) == (not @has_broken_bounds and @points >= @target.needed)
  claim if result is :confirmed_by_score { @score.value >= @score.goal }
  claim if @score.value >= @score.goal { result is not :open }

  // Once every record has been inspected, there's always an answer.
  claim if @findings.inspected == @target.records { result is not :open }

  if @has_broken_bounds { return :bounds_broken }
  most = @points + (@target.records - @findings.inspected) * @target.span()
  if @points >= @target.needed { return :proved }
  if most + @findings.missing * @target.span() < @target.needed { return :refuted }
  if most < @target.needed { return :too_many_missing }
  if @score.has_crossed() { :confirmed_by_score } else { :open }
}

fn revised_shape(target: Target, revisions: Revisions, turn: Int) -> Shape? {
  Shape.from_figures(target, try revisions.at(turn))
}

fn breaks_bounds(target: Target, finding: Finding) -> Bool {
  finding is :value(value) and not target.allows(value)
}

fn earned(target: Target, finding: Finding) -> i128 {
  // A missing record earns what the worst value does, which is never more than any other. So does a
  // value that's beyond either bound.
  claim if finding is :missing or breaks_bounds(target, finding) {
    result == min(target.points(target.planned.low), target.points(target.planned.high))
  }

  if finding is :value(value) and target.allows(value) { target.points(value) } else { 0 }
}
