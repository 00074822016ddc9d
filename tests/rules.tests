// The rules in NOTES.md, tried through the calls that a user has.

import confident { Check, Claim, Comparison, Plan, Standing }

type Value = Int where -1 <= it <= 2

// What a record holds, and what becomes of it: whether it's lost, how late it's reported, and what
// a scanner took it for, if not its value.
data Record { value: Value, luck: u8, delay: u8, misread: Value? }
type Records = List<Record> where 1 <= it.size <= 40

fn scanned(records: [Record]) -> List<Int>? {
  records.map(record => Int(record.misread else record.value))
}

fn Record.is_lost(self) -> Bool { @luck % 8 == 7 }

// A stretch of 3 takes a few records out of bounds, on either side. A 0 stays as it is.
fn Record.real(self, stretch: Int) -> Int {
  if @luck % 8 == 1 { @value * stretch } else { @value }
}

// A threshold or a reported average, in quarters.
type Quarters = Int where -4 <= it <= 8
data Statement { average: Comparison, threshold: Quarters, reported: Quarters }

// Values go from -1 to 2 of the unit.
fn start(
  statement: Statement,
  records: Int,
  risk: F64,
  unit: Int = 1,
  recorded: List<Int>? = none,
) -> Check {
  stated = Claim {
    name: "",
    low: -unit,
    high: 2 * unit,
    average: statement.average,
    threshold: statement.threshold * unit,
    per: 4,
    reported: F64(statement.reported) / 4.0 * F64(unit),
    recorded,
  }

  Check(Plan { records, claims: [stated], risk, seed: "dice" })
}

fn send(edit check: Check, number: Int, record: Record, stretch: Int = 1) {
  if record.is_lost() { return check.report_missing(number) }
  value = record.real(stretch)
  if -1 <= value <= 2 {
    check.report(number, [value])
  } else {
    check.report_verified(number, [value])
  }
}

fn Statement.holds(self, values: [Int]) -> Bool {
  excess = 4 * values.sum() - @threshold * values.size
  match @average {
    :above => excess > 0
    :at_least => excess >= 0
    :below => excess < 0
    :at_most => excess <= 0
  }
}

// The best and the worst value for the claim.
fn Statement.extremes(self) -> (Int, Int) {
  if @average is :above | :at_least { (2, -1) } else { (-1, 2) }
}

// Works out a standing from scratch, by filling in the values that haven't been seen.
fn plain_standing(
  statement: Statement,
  records: [Record],
  seen: Set<Int>,
  has_crossed: Bool,
  stretch: Int,
) -> Standing {
  if seen.any(number => not (-1 <= records[number].real(stretch) <= 2)) { return :bounds_broken }
  (best, worst) = statement.extremes()
  if statement.holds(filled(records, seen, worst, worst)) { return :proved }
  if not statement.holds(filled(records, seen, best, best)) { return :refuted }
  if not statement.holds(filled(records, seen, best, worst)) { return :too_many_missing }
  if has_crossed { :confirmed_by_score } else { :open }
}

fn filled(records: [Record], seen: Set<Int>, unseen: Int, lost: Int) -> List<Int> {
  List.filled_by(records.size, number => {
    if not seen.has(number) {
      unseen
    } else if records[number].is_lost() {
      lost
    } else {
      records[number].value
    }
  })
}

test "late findings give the same scores as prompt ones, and the standings of a plain model" (
  statement: Statement,
  records: Records,
) {
  stretch = each(1, 3)
  fresh = start(statement, records.size, 0.25, recorded: each(none, scanned(records)))
  var late = copy fresh, prompt = copy fresh
  order = late.draw(records.size)

  // scores[n] is the score after n records, if each is reported before the next is drawn.
  var scores: List<F64> = [1.0]
  for number in order {
    expect prompt.draw(1) == [number]
    send(edit prompt, number, records[number], stretch)
    scores.push(prompt.statuses()[0].score)
  }

  var seen = Set<Int>()
  for number in order.sorted_by(number => records[number].delay) {
    send(edit late, number, records[number], stretch)
    seen.add(number)
    score = scores[order.find_where(drawn => not seen.has(drawn)) else order.size]
    status = late.statuses()[0]
    expect status.score == score
    expect status.standing == plain_standing(statement, records, seen, score >= 4.0, stretch)
    expect late.awaited() == order.filter(drawn => not seen.has(drawn))

    // The forecast and the advice don't depend on the order either, or on repeats.
    var again = copy fresh
    for drawn in again.draw(records.size) + order {
      if seen.has(drawn) { send(edit again, drawn, records[drawn], stretch) }
    }

    expect late.forecast() == again.forecast() and late.advice() == again.advice()
  }
}

test "a missing record scores as the worst value, and never helps" (
  statement: Statement,
  records: Records,
) {
  var lossy = start(statement, records.size, 0.25, recorded: each(none, scanned(records)))
  order = lossy.draw(records.size)
  var worst = copy lossy, whole = copy lossy
  for number in order {
    record = records[number]
    send(edit lossy, number, record)
    worst.report(number, [if record.is_lost() { statement.extremes().1 } else { record.value }])
    whole.report(number, [record.value])
    expect lossy.statuses()[0].score == worst.statuses()[0].score
    expect lossy.forecast() == worst.forecast() and lossy.advice() == worst.advice()
    if lossy.statuses()[0].standing.is_confirmed() {
      expect whole.statuses()[0].standing.is_confirmed()
    }
  }
}

test "a list never leaves less than a quarter of the score, and a useless one changes nothing" (
  statement: Statement,
  records: Records,
) {
  recorded = scanned(records) else panic("there's always a list")
  var plain = start(statement, records.size, 1e-300)
  var listed = start(statement, records.size, 1e-300, recorded: recorded)
  _ = listed.draw(records.size)
  for number in plain.draw(records.size) {
    send(edit plain, number, records[number], 3)
    send(edit listed, number, records[number], 3)
    expect listed.statuses()[0].score >= plain.statuses()[0].score / 4.0
    expect listed.statuses()[0].standing == plain.statuses()[0].standing
    if not statement.holds(recorded) {
      expect listed.statuses() == plain.statuses()
      expect listed.forecast() == plain.forecast() and listed.advice() == plain.advice()
    }
  }
}

// The exact chance that the claim is ever confirmed, over every order of the undrawn records.
// counts[i] of those have the value i - 1, in units.
fn chance_of_confirming(take check: Check, counts: [Int], unit: Int = 1) -> F64 {
  standing = check.statuses()[0].standing
  if standing is not :open {
    return if standing.is_confirmed() { 1.0 } else { 0.0 }
  }

  number = check.draw(1)[0]
  var chance = 0.0
  for at, count in counts {
    if count == 0 { continue }
    var next = copy check, rest = copy counts
    next.report(number, [(at - 1) * unit])
    rest[at] -= 1
    chance += F64(count) / F64(counts.sum()) * chance_of_confirming(next, rest, unit)
  }

  chance
}

test "over every draw order, a claim that's only just false is confirmed within the risk" {
  (average, threshold, counts) = each(
    (Comparison.above, 2, [6, 0, 0, 6]),  // The average is exactly the threshold.
    (Comparison.above, 0, [4, 2, 2, 1]),
    (Comparison.below, 0, [8, 0, 0, 4]),
    (Comparison.at_least, 4, [3, 0, 1, 5]),   // The total is one short.
    (Comparison.at_most, -2, [10, 1, 0, 2]),  // The total is half a point over.
  )

  risk = each(0.1, 0.5)
  check = start(Statement { average, threshold, reported: each(-4, 0, 5, 8) }, counts.sum(), risk)
  expect chance_of_confirming(check, counts) <= risk
}

// A score that hardly moved would pass the last test too. These orders were counted separately, in
// exact fractions. They use half of the risk, since so few records make the score overshoot its
// goal.
test "bold bets on a tie win in 114 of its 924 orders, however wide the values are" {
  unit = each(1, 1 << 31, (1 << 53) + 1, widest_unit)
  check = start(Statement { average: :above, threshold: 2, reported: 6 }, 12, 0.25, unit)
  expect chance_of_confirming(check, [6, 0, 0, 6], unit).is_near(114.0 / 924.0, 1e-12)
}

const widest_unit = Int.max_value() / 2

test "bets on a claim that's only just false are fair, for any width and number of records" {
  (average, threshold, reported, mix) = each(
    (Comparison.above, 2, 6, [6, 0, 0, 6]),
    (Comparison.above, 0, 1, [4, 2, 2, 1]),
    (Comparison.below, 0, -3, [8, 0, 0, 4]),
  )

  unit = each(1, 1 << 31, (1 << 53) + 1, widest_unit)
  copies = each(20, 1 << 31, (1 << 56) / mix.sum())
  var counts = mix.map(count => count * copies)
  var check = start(Statement { average, threshold, reported }, counts.sum(), 1e-30, unit)
  for turn, number in check.draw(20) {
    var expected = 0.0
    for at, count in counts {
      var next = copy check
      next.report(number, [(at - 1) * unit])
      expected += F64(count) / F64(counts.sum()) * next.statuses()[0].score
    }

    before = check.statuses()[0].score
    expect (expected / before).is_near(1.0, 1e-12)

    // The findings are the least and the greatest value, and each of them moves the score.
    at = if turn % 3 == 0 { 0 } else { 3 }
    check.report(number, [(at - 1) * unit])
    counts[at] -= 1
    expect check.statuses()[0].score != before
  }
}

// Figures to revise to just before a draw. The spread is in quarters too.
data Correction { reported: Quarters, spread: u8? }
data Turn { record: Record, correction: Correction? }
type Turns = List<Turn> where 1 <= it.size <= 40

fn correct(edit check: Check, correction: Correction?, unit: Int = 1) {
  figures = correction else return
  quarter = F64(unit) / 4.0
  check.revise(0, F64(figures.reported) * quarter, figures.spread.map(n => F64(n % 8) * quarter))
}

test "a finding counts the same before or after a revision, which changes nothing at the time" (
  statement: Statement,
  turns: Turns,
) {
  records = turns.map(turn => turn.record)
  var prompt = start(statement, records.size, 0.25, recorded: each(none, scanned(records)))
  var late = copy prompt
  for at, turn in turns {
    before = copy late
    correct(edit late, turn.correction)
    expect late.statuses() == before.statuses() and late.discrepancies() == before.discrepancies()
    expect late.drawn() == before.drawn() and late.awaited() == before.awaited()

    correct(edit prompt, turn.correction)
    number = prompt.draw(1)[0]
    expect late.draw(1) == [number]
    send(edit prompt, number, records[number], 3)
    for drawn in late.awaited() {
      if Int(records[drawn].delay) % turns.size <= at { send(edit late, drawn, records[drawn], 3) }
    }

    if late.awaited().is_empty() {
      expect late.statuses() == prompt.statuses() and late.discrepancies() == prompt.discrepancies()
      expect late.forecast() == prompt.forecast() and late.advice() == prompt.advice()
    }
  }
}

test "whatever the revisions, a lost record never helps, and a list leaves a quarter of the score" (
  statement: Statement,
  turns: Turns,
) {
  records = turns.map(turn => turn.record)
  var lossy = start(statement, records.size, 1e-300), whole = copy lossy
  var listed = start(statement, records.size, 1e-300, recorded: scanned(records))
  for turn in turns {
    correct(edit lossy, turn.correction)
    correct(edit whole, turn.correction)
    correct(edit listed, turn.correction)
    number = lossy.draw(1)[0]
    expect whole.draw(1) == [number] and listed.draw(1) == [number]
    send(edit lossy, number, records[number])
    send(edit listed, number, records[number])
    whole.report(number, [records[number].value])
    expect listed.statuses()[0].score >= lossy.statuses()[0].score / 4.0

    // A claim that's proved is no longer bet on, so its score can fall behind.
    expect lossy.statuses()[0].score <= whole.statuses()[0].score
      or whole.statuses()[0].standing is :proved
  }
}

// The exact chance of confirming, for someone who picks the best figures before each draw, and
// again once they've seen the record but before they report it. Each record holds -1 or 2.
fn chance_with_revisions(check: Check, lows: Int, highs: Int) -> F64 {
  standing = check.statuses()[0].standing
  if standing is not :open {
    return if standing.is_confirmed() { 1.0 } else { 0.0 }
  }

  var best = 0.0
  for reported in [0.5, 2.0] {
    var drawn = copy check, chance = 0.0
    drawn.revise(0, reported)
    number = drawn.draw(1)[0]
    for (value, count) in [(-1, lows), (2, highs)] {
      if count == 0 { continue }
      var next = copy drawn
      next.revise(0, if value == 2 { 2.0 } else { 0.6 })
      next.report(number, [value])
      rest = if value == 2 { (lows, highs - 1) } else { (lows - 1, highs) }
      chance += F64(count) / F64(lows + highs) * chance_with_revisions(next, rest.0, rest.1)
    }

    best = max(best, chance)
  }

  best
}

test "over every draw order, revising to suit the records confirms a tie within the risk" {
  risk = each(0.2, 0.5)
  check = start(Statement { average: :above, threshold: 2, reported: 4 }, 8, risk)
  expect risk / 4.0 <= chance_with_revisions(check, 4, 4) <= risk
}

test "bets on a claim that's only just false stay fair through any revisions" (
  corrections: List<Correction?>,
) {
  unit = each(1, widest_unit)
  copies = each(20, (1 << 56) / 9)
  var counts = [4, 2, 2, 1].map(count => count * copies)
  var check =
    start(Statement { average: :above, threshold: 0, reported: 1 }, 9 * copies, 1e-30, unit)
  for turn, correction in corrections.first_items(20) {
    before = check.statuses()[0].score
    correct(edit check, correction, unit)
    number = check.draw(1)[0]
    var expected = 0.0
    for at, count in counts {
      var next = copy check
      next.report(number, [(at - 1) * unit])
      expected += F64(count) / F64(counts.sum()) * next.statuses()[0].score
    }

    expect (expected / before).is_near(1.0, 1e-12)
    check.report(number, [(turn % 4 - 1) * unit])
    counts[turn % 4] -= 1
  }
}
