import ./claims { Claim, Comparison }

fn majority(records: Size, reported: F64) -> Target {
  Target(
    Claim { name: "", low: 0, high: 1, average: :above, threshold: 1, per: 2, reported },
    records,
  )
}

fn after(take score: Score, points: [Int]) -> Score {
  for earned in points { score.add(earned, 0) }
  score
}

test "the odds allow for the records that have been taken out" {
  // At most 5 of 10 are for a false claim. The draws pay 10/5, then 9/4, then nothing.
  start = Score { ..Score(majority(10, 0.7), 0.05), purses: [Purse { stake: 0.5, money: 1.0 }] }
  expect after(start, [1]).value == 1.5
  expect after(start, [1, 1]).value == 1.5 * 1.625
  expect after(start, [1, 1, 0]).value == 1.5 * 1.625 * 0.5
}

test "most of the money goes on the stake that suits the report" {
  expect Score(majority(1000, 0.6), 0.05).purses.last() is some(purse)
    and purse.stake.is_near(0.2, 1e-12)
    and purse.money == 0.75
}

test "even a report of no faults keeps something back for one" {
  expect after(Score(majority(1000, 1.0), 0.05), [0]).purses.all(purse => purse.money > 0.001)
}

test "a revision deals most of the money afresh, and the next one half as much" {
  var score = Score(majority(1000, 0.5), 0.05)
  rungs = score.purses.size
  score.deal = score.deal.revised_to(Shape { mean: 0.6, width: 1.0 })
  once = dealt_again(score.purses, score.deal)
  expect once.size == rungs + 1 and once[rungs].stake.is_near(0.2, 1e-12)
  expect once[rungs].money.is_near(0.75 * 0.75, 1e-12) and total(once).is_near(1.0, 1e-12)

  // A tie gives no reason to bet, so the money that stays in the last purse isn't staked.
  twice = dealt_again(once, score.deal.revised_to(Shape { mean: 0.5, width: 1.0 }))
  expect twice[rungs].stake == 0.0 and total(twice).is_near(1.0, 1e-12)
  expect twice[rungs].money.is_near(0.75 * 0.75 * (1.0 - 0.375), 1e-12)
  expect twice[..rungs].map(purse => purse.stake) == score.purses.map(purse => purse.stake)
}

test "a score that has crossed stays there" {
  crossed = after(Score(majority(1000, 0.9), 0.05), List.filled(10, 1))
  expect crossed.has_crossed() and after(crossed, List.filled(100, 0)).value == crossed.value
}

test "the longest ladder ends because its stakes are too timid, and isn't cut short" {
  records = 1 << 56
  even = 1.0 / (F64(u64.max_value()) * F64(records))
  stakes = ladder(even, records)
  last = stakes[stakes.size - 1]
  expect stakes.size == most_stakes
  expect (last / 2.0).powi(2) * F64(records) < even <= last.powi(2) * F64(records)
}

type Share = Int where 0 <= it <= 100

// The risk limit needs this of the purses, whatever the claim and the report.
test "the bettor starts with 1, and never stakes more than she has" (
  records: Size,
  a: Int,
  b: Int,
  average: Comparison,
  threshold: Int,
  per: u8,
  share: Share,
  spread: u8?,
) {
  (low, high) = (min(a, b), max(a, b))
  if low == high or records == 0 { return }
  reported = (F64(low) + (F64(high) - F64(low)) * F64(share) / 100.0).clamp(F64(low), F64(high))
  stated = Claim {
    name: "",
    low,
    high,
    average,
    threshold,
    per: Int(per) + 1,
    reported,
    spread: spread.map(n => F64(n)),
  }

  target = Target(stated, records)
  purses = Score(target, 0.05).purses
  expect purses.sum(purse => purse.money).is_near(1.0, 1e-12)
  expect purses.all(purse => purse.money > 0.0 and 0.0 < purse.stake < 1.0)

  // A report that supports the claim is always bet on.
  even = F64(target.needed - 1) / F64(target.span() * records)
  expect (purses[purses.size - 1].money == 0.75)
    == (Shape.from_figures(target, figures_of(stated)).mean > even)
}

type Points = Int where 0 <= it <= 4
type Records = List<Points> where 1 <= it.size <= 30

test "if the claim is false, no bet is expected to gain" (
  records: Records,
  share: Share,
  gap: Points,
) {
  // With no gap the claim misses by a single point, and every bet is exactly fair.
  stated = Claim {
    name: "",
    low: 0,
    high: 4,
    average: :above,
    threshold: records.sum() + gap,
    per: records.size,
    reported: F64(share) / 25.0,
  }

  var score = Score(Target(stated, records.size), 1e-9)
  for turn, points in records {
    expected = records[turn..].sum(next => after(score, [next]).value) / F64(records.size - turn)
    expect expected <= score.value * (1.0 + 1e-12)
    if gap == 0 { expect expected >= score.value * (1.0 - 1e-12) }
    score.add(points, 0)
  }
}

data Filed { points: Points, on_file: Points }
type FiledRecords = List<Filed> where 1 <= it.size <= 30

// The claim that these records' points, in units, add up to more than they do and `gap` besides.
fn overstated(records: [Filed], gap: Int, unit: Int, risk: F64) -> Score {
  stated = Claim {
    name: "",
    low: -2 * unit,
    high: 2 * unit,
    average: :above,
    threshold: (records.sum(record => record.points - 2) + gap) * unit,
    per: records.size,
    reported: F64(unit),
    recorded: records.map(record => (record.on_file - 2) * unit),
  }

  Score(Target(stated, records.size), risk)
}

fn after_filed(take score: Score, record: Filed, unit: Int) -> Score {
  score.add(record.points * unit, record.on_file * unit)
  score
}

test "if the claim is false, no bet is expected to gain, whatever the list holds" (
  records: FiledRecords,
) {
  gap = each(0, 1)
  unit = each(1, (1 << 56) + 1)
  var score = overstated(records, gap, unit, 1e-30)
  has_margin = records.sum(record => record.on_file - record.points) > gap
  expect (score.on_list is not none) == has_margin
  for turn, record in records {
    rest = records[turn..]
    expected = rest.sum(next => after_filed(score, next, unit).value) / F64(rest.size)
    expect expected <= score.value * (1.0 + 1e-12)
    if gap == 0 { expect expected >= score.value * (1.0 - 1e-12) }
    score = after_filed(score, record, unit)
  }
}

// The exact chance that the score ever reaches its goal, over every order of these records.
fn chance_of_crossing(score: Score, records: [Filed]) -> F64 {
  if score.has_crossed() { return 1.0 }
  var chance = 0.0
  for at, record in records {
    if records[..at].has(record) { continue }
    var rest = copy records
    _ = rest.remove(at)
    share = F64(records.count(other => other == record)) / F64(records.size)
    chance += share * chance_of_crossing(after_filed(score, record, 1), rest)
  }

  chance
}

fn some_filed(count: Size, points: Points, on_file: Points) -> List<Filed> {
  List.filled(count, Filed { points, on_file })
}

test "over every draw order, a list that hides a tie gets it confirmed within the risk" {
  records = each(
    some_filed(6, 4, 4) + some_filed(5, 0, 0) + some_filed(1, 0, 4),
    some_filed(6, 4, 4) + some_filed(6, 0, 4),
    some_filed(7, 1, 1) + some_filed(1, 4, 4) + some_filed(2, 0, 4) + some_filed(1, 3, 0),
  )

  risk = each(0.1, 0.5)
  expect 0.0 < chance_of_crossing(overstated(records, 0, 1, risk), records) <= risk
}

// The risk limit needs this of a revision, whatever has been won or lost, and whatever the figures.
test "dealing again makes no money, and leaves no purse in debt" (
  records: Size,
  steps: List<(Share, Share, Bool)>,
) {
  if records == 0 { return }
  var score = Score(majority(records, 0.6), 0.05)
  for (mean, width, is_won) in steps.first_items(50) {
    pay(edit score.purses, if is_won { 2.0 } else { 0.0 })
    before = total(score.purses)
    score.deal = score.deal.revised_to(Shape { mean: F64(mean) / 100.0, width: F64(width) / 100.0 })
    score.purses = dealt_again(score.purses, score.deal)
    expect (total(score.purses) / before).is_near(1.0, 1e-12)
    expect score.purses.all(purse => purse.money >= 0.0 and 0.0 <= purse.stake < 1.0)
  }
}
