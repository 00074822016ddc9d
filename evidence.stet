// What the drawn records say about one claim.

import ./agreement { Agreement }
import ./claims { Claim, Figures, Target, figures_of }
import ./revisions { Revisions }
import ./score { Risk, Score }
import ./shape { Shape, Summary }

// A value is kept as it was given, even if it's outside the bounds.
pub type Finding = awaited | missing | value(Int)

pub type Standing =
  // More findings are needed.
  | open
  // Its score has reached 1 / risk.
  | confirmed_by_score
  // It's true, whatever the other records hold.
  | proved
  // It's false, whatever the other records hold, even the missing ones.
  | refuted
  // It may be true, but can't be while the missing records count as the worst value.
  | too_many_missing
  // A real value is outside its bounds, which every other standing relies on. This is final.
  | bounds_broken

pub fn Standing.is_confirmed(self) -> Bool { self is :confirmed_by_score | :proved }

// The awaited findings are counted in blocks of this many turns, so that asking about them doesn't
// take a pass over what may be millions.
const block_size = 1024

pub type Evidence {
  pub readonly target: Target,
  pub readonly revisions: Revisions,
  // One for each record that has been drawn, in draw order.
  pub readonly findings: List<Finding>,
  pub readonly drawn: ProofOnly<List<Int>>,
  // How many have come back, how many of those were missing, and what the rest have earned.
  pub readonly inspected: Size,
  pub readonly missing: Size,
  points: i128,
  has_broken_bounds: Bool,
  // How many haven't come back, in each block of turns.
  awaited_in_block: List<Int>,
  // These have been given the first `scored` findings. Later ones wait for those drawn before them.
  pub readonly score: Score,
  pub readonly values: Summary,
  pub readonly agreement: Agreement?,
  pub readonly scored: Size,
}
  claim @findings.size <= @target.records
  claim @drawn.size == @findings.size and every record in @drawn { 0 <= record < @target.records }
  claim @has_broken_bounds == @findings.any(finding => breaks_bounds(@target, finding))
  claim @inspected == @findings.count(finding => finding is not :awaited)
  claim @missing == @findings.count(finding => finding is :missing)
  claim @points == @findings.sum(finding => earned(@target, finding))
  claim 0 <= @points <= @inspected * (1 << 64)
  claim @awaited_in_block.size == @findings.size.ceil_div(block_size)
  claim every block, count in @awaited_in_block {
    count == @findings[block * block_size..min((block + 1) * block_size, @findings.size)].count(
      finding => finding is :awaited
    )
  }
  // Findings are scored in draw order, each once, up to the first that hasn't come back.
  claim @scored <= @findings.size and every turn in 0..@scored { @findings[turn] is not :awaited }
  claim @scored == @findings.size or @findings[@scored] is :awaited
  claim @score.history == @findings[..@scored].map(finding => earned(@target, finding))
  claim @score.on_file == @drawn[..@scored].map(record => @target.points_on_file(record))
  // Each record is bet on by the revisions that were made before it was drawn.
  claim every turn, revised in @score.revised {
    identical(revised, revised_shape(@target, @revisions, turn))
  }
  claim every revision in @revisions.made { revision.turn <= @findings.size }
  claim identical(@revisions.planned, figures_of(@target.stated))
  // The odds on the next record are set by just the ones before it.
  claim identical(@score.target, @target)
  claim @score.left == @target.records - @scored
  claim @score.slack == @target.needed - 1 - @score.history.sum()

pub fn Evidence.new(target: Target, risk: Risk) -> Evidence {
  claim identical(result.target, target) and result.findings.is_empty()
  claim identical(result.score.goal, 1.0 / risk) and result.revisions.made.is_empty()
  claim identical(result.figures(), figures_of(target.stated))

  opening = Score(target, risk)
  Evidence {
    agreement: opening.on_list.map(bets => Agreement(target, bets.par)),
    revisions: Revisions(figures_of(target.stated)),
    target,
    findings: [],
    drawn: proof_only([]),
    inspected: 0,
    missing: 0,
    points: 0,
    has_broken_bounds: false,
    awaited_in_block: [],
    score: opening,
    values: Summary.empty(),
    scored: 0,
  }
}

// Makes room for the finding of the record that has just been drawn.
pub fn Evidence.await_next(edit self, record: Int) {
  require @findings.size < @target.records, 0 <= record < @target.records

  claim @findings == old @findings + [:awaited] and identical(@target, old @target)
  claim @drawn == old @drawn + [record] and identical(@score, old @score)
  claim identical(@revisions, old @revisions)

  if @findings.size % block_size == 0 { @awaited_in_block.push(0) }
  @awaited_in_block[@findings.size / block_size] += 1
  @findings.push(:awaited)
  @drawn = proof_only(@drawn + [record])
}

pub fn Evidence.add(edit self, turn: Int, finding: Finding, drawn: [Int]) {
  require 0 <= turn < @findings.size, @findings[turn] is :awaited, finding is not :awaited
  proved require drawn == @drawn

  claim @findings == (old @findings).with_item_at(turn, finding) and @drawn == old @drawn
  claim identical(@target, old @target) and identical(@score.goal, old @score.goal)
  claim identical(@revisions, old @revisions)

  @findings[turn] = finding
  @awaited_in_block[turn / block_size] -= 1
  @inspected += 1
  if finding is :missing { @missing += 1 }
  if breaks_bounds(@target, finding) { @has_broken_bounds = true }
  @points += earned(@target, finding)

  while @scored < @findings.size and @findings[@scored] is not :awaited {
    points = earned(@target, @findings[@scored])
    on_file = @target.points_on_file(drawn[@scored])
    @score.add(points, on_file, revised_shape(@target, @revisions, @scored))
    @values.add(F64(points) / F64(@target.span()))
    if edit @agreement is some(so_far) { so_far.add(points, on_file, @target.span()) }
    @scored += 1
  }
}

// The bets change from the next draw. A record that's already drawn may have been seen, even if its
// finding isn't back, and a bet that was chosen to suit it wouldn't be fair.
pub fn Evidence.revise(edit self, figures: Figures) {
  claim identical(self, Evidence { ..old self, revisions: @revisions })
  claim revised_alike(self, old self) and (identical(@figures(), figures) or @figures() == figures)

  @revisions.revise(@findings.size, figures)
}

// The target's figures, or those that it was last revised to.
pub fn Evidence.figures(self) -> Figures { @revisions.latest() }

// The shape that the records have if the latest figures are right.
pub fn Evidence.reported(self) -> Shape { Shape.reported(@target, @figures()) }

// How many records have to be inspected before `count` more are scored. A finding that came back
// early is work that's already done.
pub fn Evidence.work_to_score(self, count: Size) -> Size {
  require 1 <= count <= @score.left

  // The next finding to be scored is either awaited or not yet drawn.
  claim 1 <= result <= count

  end = @scored + count
  drawn = min(end, @findings.size)
  @awaited_in_first(drawn) + (end - drawn)
}

// How many of the first `turns` findings are awaited.
fn Evidence.awaited_in_first(self, turns: Size) -> Size {
  require turns <= @findings.size

  claim result == @findings[..turns].count(finding => finding is :awaited)

  blocks = turns / block_size
  var count = 0
  for block in 0..blocks {
    invariant count == @findings[..block * block_size].count(finding => finding is :awaited)

    count += @awaited_in_block[block]
  }

  count + @findings[blocks * block_size..turns].count(finding => finding is :awaited)
}

// Those of the drawn records whose findings are awaited, in draw order.
pub fn Evidence.awaited_among(self, drawn: [Int]) -> List<Int> {
  require drawn.size == @findings.size

  claim result == records_awaited(drawn, @findings)

  var records = List<Int>()
  for block, count in @awaited_in_block {
    invariant records == records_awaited(drawn, @findings[..min(block * block_size, drawn.size)])

    start = block * block_size
    end = min(start + block_size, drawn.size)
    if count == 0 {
      proof none_awaited_after(drawn, @findings[..end], start)
      continue
    }

    for turn in start..end {
      invariant records == records_awaited(drawn, @findings[..turn])

      if @findings[turn] is :awaited { records.push(drawn[turn]) }
    }
  }

  records
}

// Being settled outright takes no chances, so it uses every finding, however early it came back.
pub fn Evidence.standing(self) -> Standing {
  claim (result is :bounds_broken) == @has_broken_bounds
  claim (result is :proved) == (not @has_broken_bounds and @points >= @target.needed)
  claim if result is :confirmed_by_score { @score.value >= @score.goal }
  claim if @score.value >= @score.goal { result is not :open }

  // Once every record has been inspected, there's always an answer.
  claim if @inspected == @target.records { result is not :open }

  if @has_broken_bounds { return :bounds_broken }
  most = @points + (@target.records - @inspected) * @target.span()
  if @points >= @target.needed { return :proved }
  if most + @missing * @target.span() < @target.needed { return :refuted }
  if most < @target.needed { return :too_many_missing }
  if @score.has_crossed() { :confirmed_by_score } else { :open }
}

// The drawn records whose findings haven't come back, in draw order.
pub spec fn records_awaited(drawn: [Int], findings: [Finding]) -> [Int] {
  claim if findings.size <= drawn.size {
    result.size == findings.size - findings.count(finding => finding is not :awaited)
  }

  claim every record in result {
    any turn, finding in findings { finding is :awaited and drawn.get(turn) == record }
  }

  if not (0 < findings.size <= drawn.size) { return [] }
  turn = findings.size - 1
  earlier = records_awaited(drawn, findings[..turn])
  if findings[turn] is :awaited { earlier + [drawn[turn]] } else { earlier }
}

proof fn none_awaited_after(drawn: [Int], findings: [Finding], start: Int) {
  require 0 <= start <= findings.size <= drawn.size
  require findings[start..].count(finding => finding is :awaited) == 0

  claim records_awaited(drawn, findings) == records_awaited(drawn, findings[..start])

  if findings.size > start {
    none_awaited_after(drawn, findings[..findings.size - 1], start)
  }
}

// Whether the records could really have these values, starting with the drawn ones in draw order. A
// missing record may have any value.
pub spec fn could_be(evidence: Evidence, truth: [Int]) -> Bool {
  stated = evidence.target.stated
  truth.size == evidence.target.records
    and (every value in truth { stated.low <= value <= stated.high })
    and every turn, finding in evidence.findings {
      if finding is :value(value) { truth[turn] == value }
    }
}

// What's settled outright is right.
pub proof fn settles_rightly(evidence: Evidence, truth: [Int]) {
  require could_be(evidence, truth)

  spec is_true = claims.is_true(evidence.target.stated, truth.sum(), truth.size)

  claim if evidence.standing() is :proved { is_true }
  claim if evidence.standing() is :refuted { not is_true }

  claims.points_decide(evidence.target, truth)
  findings_bound_truth(evidence.target, evidence.findings, truth)
}

// A claim is settled as soon as it can be. It's proved if it holds with the worst value in place of
// every unseen one, and refuted if it fails with the best. It has too many missing if it takes a
// missing record to save it. Broken bounds outrank all three.
pub proof fn settles_promptly(evidence: Evidence) {
  require evidence.standing() is not :bounds_broken

  spec stated = evidence.target.stated
  spec wants_high = stated.average is :above | :at_least
  spec best = if wants_high { stated.high } else { stated.low }
  spec worst = if wants_high { stated.low } else { stated.high }

  claim (evidence.standing() is :proved) == is_true_with(evidence, worst, worst)
  claim (evidence.standing() is :refuted) == not is_true_with(evidence, best, best)
  claim (evidence.standing() is :too_many_missing)
    == (is_true_with(evidence, best, best) and not is_true_with(evidence, best, worst))

  filling_decides(evidence, worst, worst)
  filling_decides(evidence, best, best)
  filling_decides(evidence, best, worst)
}

// Whether the claim is true if the uninspected records all have one value, and the missing another.
pub spec fn is_true_with(evidence: Evidence, uninspected: Int, missing: Int) -> Bool {
  records = evidence.target.records
  drawn = evidence.findings.sum(finding => filled(finding, uninspected, missing))
  undrawn = (records - evidence.findings.size) * uninspected
  claims.is_true(evidence.target.stated, drawn + undrawn, records)
}

spec fn filled(finding: Finding, uninspected: Int, missing: Int) -> Int {
  match finding {
    :awaited => uninspected
    :missing => missing
    :value(value) => value
  }
}

proof fn filling_decides(evidence: Evidence, uninspected: Int, missing: Int) {
  require not evidence.has_broken_bounds

  spec target = evidence.target

  claim is_true_with(evidence, uninspected, missing)
    == (evidence.points
        + (target.records - evidence.inspected) * claims.points_of(target.stated, uninspected, 1)
        + evidence.missing * claims.points_of(target.stated, missing, 1)
      >= target.needed)

  filling_adds_up(target, evidence.findings, uninspected, missing)
  claims.total_decides(
    target,
    evidence.findings.sum(finding => filled(finding, uninspected, missing))
      + (target.records - evidence.findings.size) * uninspected,
  )
}

proof fn filling_adds_up(target: Target, findings: [Finding], uninspected: Int, missing: Int) {
  require every finding in findings { not breaks_bounds(target, finding) }

  spec total = findings.sum(finding => filled(finding, uninspected, missing))
  spec awaited = findings.size - findings.count(finding => finding is not :awaited)

  claim claims.points_of(target.stated, total, findings.size)
    == findings.sum(finding => earned(target, finding))
      + awaited * claims.points_of(target.stated, uninspected, 1)
      + findings.count(finding => finding is :missing) * claims.points_of(target.stated, missing, 1)

  if findings.size > 0 {
    filling_adds_up(target, findings[..findings.size - 1], uninspected, missing)
  }
}

// Whether the same revisions were made before each of the first one's draws. That's so of any two
// that were never revised.
pub spec fn revised_alike(a: Evidence, b: Evidence) -> Bool {
  every turn in 0..a.findings.size { identical(a.revisions.at(turn), b.revisions.at(turn)) }
}

// It makes no difference in what order the findings came back, or how they were batched.
pub proof fn findings_decide(a: Evidence, b: Evidence) {
  require identical(a.target, b.target), identical(a.score.goal, b.score.goal)
  require a.findings == b.findings, a.target.stated.recorded is none or a.drawn == b.drawn
  require revised_alike(a, b)

  claim identical(a.score.value, b.score.value) and a.standing() == b.standing()

  prove identical(a.score.revised, b.score.revised)
}

// A list changes nothing but the score, and that only if it's bet on.
pub proof fn list_only_scores(listed: Evidence, bare: Evidence) {
  require identical(bare.target.stated, Claim { ..listed.target.stated, recorded: none })
  require listed.target.records == bare.target.records, listed.findings == bare.findings
  require identical(listed.score.goal, bare.score.goal), revised_alike(listed, bare)

  claim listed.standing() == bare.standing()
    or (listed.standing() is :open | :confirmed_by_score
      and bare.standing() is :open | :confirmed_by_score)
  claim if listed.score.on_list is none {
    identical(listed.score.value, bare.score.value) and listed.standing() == bare.standing()
  }

  prove every finding in bare.findings {
    earned(listed.target, finding) == earned(bare.target, finding)
      and breaks_bounds(listed.target, finding) == breaks_bounds(bare.target, finding)
  }

  if listed.score.on_list is none { score.unused_list_is_ignored(listed.score, bare.score) }
}

// The odds never favor a false claim: the records that haven't been scored, one of which is next,
// really do hold no more than the slack.
pub proof fn odds_are_fair(evidence: Evidence, truth: [Int]) {
  require could_be(evidence, truth)
  require not claims.is_true(evidence.target.stated, truth.sum(), truth.size)

  spec rest = truth[evidence.scored..]

  claim rest.size == evidence.score.left
  claim rest.sum(value => evidence.target.points(value)) <= evidence.score.slack

  claims.points_decide(evidence.target, truth)
  findings_bound_truth(
    evidence.target,
    evidence.findings[..evidence.scored],
    truth[..evidence.scored],
  )
}

// Nor do the odds on a list, whatever it holds. `order` is all the records, starting with the drawn
// ones in draw order, and `truth` is their values.
pub proof fn odds_on_list_are_fair(evidence: Evidence, order: [Int], truth: [Int]) {
  require could_be(evidence, truth)
  require not claims.is_true(evidence.target.stated, truth.sum(), truth.size)
  require is_permutation(order, range_list(0, truth.size)), order.size == truth.size
  require evidence.drawn.is_prefix_of(order)

  spec target = evidence.target
  spec scored = evidence.scored

  claim if evidence.score.on_list is some(bets) {
    truth[scored..].sum(value => target.points(value))
        + order[scored..].sum(record => handicap_of(target, bets.par, record))
      <= bets.slack
  }

  odds_are_fair(evidence, truth)
  if evidence.score.on_list is some(bets) {
    permutation_sum(
      order,
      range_list(0, truth.size),
      record => handicap_of(target, bets.par, record),
    )
    handicaps_add_up(target, bets.par, truth.size)
    handicaps_were_taken(target, bets.par, evidence.drawn[..scored], evidence.score.on_file)
    prove order == evidence.drawn[..scored] + order[scored..]
  }
}

spec fn handicap_of(target: Target, par: Int, record: Int) -> Int {
  value = target.stated.recorded?.get(record) else return 0
  max(par - target.points(value), 0)
}

proof fn handicaps_add_up(target: Target, par: Int, count: Int) {
  require 0 <= count <= target.records

  claim if target.stated.recorded is some(list) {
    range_list(0, count).sum(record => handicap_of(target, par, record))
      == list[..count].sum(value => max(par - target.points(value), 0))
  }

  if count > 0 { handicaps_add_up(target, par, count - 1) }
}

proof fn handicaps_were_taken(target: Target, par: Int, records: [Int], on_file: [i128]) {
  require target.stated.recorded is not none, on_file.size == records.size
  require every at, record in records {
    0 <= record < target.records and on_file[at] == target.points_on_file(record)
  }

  claim records.sum(record => handicap_of(target, par, record))
    == on_file.sum(filed => max(par - filed, 0))

  last = records.size - 1
  if last >= 0 {
    handicaps_were_taken(target, par, records[..last], on_file[..last])
  }
}

// The true points are at least those that were seen, and at most a span more for each unseen value.
proof fn findings_bound_truth(target: Target, findings: [Finding], truth: [Int]) {
  require findings.size <= truth.size
  require every value in truth { target.allows(value) }
  require every turn, finding in findings {
    if finding is :value(value) { truth[turn] == value }
  }

  spec seen = findings.sum(finding => earned(target, finding))
  spec unseen = truth.size
    - findings.count(finding => finding is not :awaited)
    + findings.count(finding => finding is :missing)

  claim seen <= truth.sum(value => target.points(value)) <= seen + unseen * target.span()

  if truth.size > 0 {
    last = truth.size - 1
    findings_bound_truth(target, findings[..min(findings.size, last)], truth[..last])
  }
}

fn revised_shape(target: Target, revisions: Revisions, turn: Int) -> Shape? {
  Shape.reported(target, try revisions.at(turn))
}

fn breaks_bounds(target: Target, finding: Finding) -> Bool {
  finding is :value(value) and not target.allows(value)
}

fn earned(target: Target, finding: Finding) -> i128 {
  // A missing record earns what the worst value does, which is never more than any other. So does a
  // value that's beyond either bound.
  claim if finding is :missing or breaks_bounds(target, finding) {
    result == min(target.points(target.stated.low), target.points(target.stated.high))
  }

  if finding is :value(value) and target.allows(value) { target.points(value) } else { 0 }
}
