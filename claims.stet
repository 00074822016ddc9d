// Claims about an average, and the exact arithmetic that says when one is true.

pub type Comparison = above | at_least | below | at_most

// A claim that the average of some value, over all the records, is on one side of a threshold.
pub data Claim {
  name: Text,
  // The least and the greatest value that any record could have, and not just a typical one.
  low: Int,
  high: Int,
  // "At most 2 per 100 records" is `average: :at_most, threshold: 2, per: 100`.
  average: Comparison,
  threshold: Int,
  per: Int = 1,
  // The average that was reported. It and `spread` guide the bets and the forecast, so if they're
  // wrong that costs work, but adds no risk.
  reported: F64,
  // The values' standard deviation, if it's known. Otherwise it's taken to be as wide as the bounds
  // allow, and so is one that's wider.
  spread: F64? = none,
  // The value that's on file for each record, in the records' order. Findings that agree with it
  // build the score. It's never trusted, so a wrong one adds no risk either.
  recorded: List<Int>? = none,
}

// The parts of a claim that can be revised during a check.
pub data Figures { reported: F64, spread: F64? }

// What's wrong with a claim.
pub type Flaw = bounds | per | reported | spread | tally | recorded

Flaw is Shown {
  fn text(self) -> Text {
    match self {
      :bounds => "low must be less than high"
      :per => "per must be at least 1"
      :reported => "the reported average must be from low to high"
      :spread => "the spread must be finite, and not negative"
      :tally => "the counts can't be negative, and must fit in a total of at least 1"
      :recorded => "the recorded list must have one value for each record, each from low to high"
    }
  }
}

// Claims that more records are for one option than for its rival, given the reported tally. A
// record's value is 1 if it's for the option, -1 if it's for the rival, and 0 for both or neither.
pub fn Claim.outnumbers(
  name: Str,
  count: Int,
  rival: Int,
  out_of: Int,
  take recorded: List<Int>? = none,
) -> Claim fails Flaw {
  claim fails == (count < 0 or rival < 0 or out_of < 1 or count + rival > out_of)
  claim if succeeds {
    result.name == name
      and result.per == 1
      and result.low == -1
      and result.high == 1
      and result.average == :above
      and result.threshold == 0
      and result.recorded == old recorded
  }

  if count < 0 or rival < 0 or out_of < 1 or count > out_of - rival { fail :tally }
  lead = F64(count - rival) / F64(out_of)
  variance = F64(count + rival) / F64(out_of) - lead * lead
  Claim {
    name,
    low: -1,
    high: 1,
    average: :above,
    threshold: 0,
    reported: lead,
    spread: variance.sqrt(),
    recorded,
  }
}

// What a claim means: whether it's true of this many records, if their values add up to `total`.
pub spec fn is_true(stated: Claim, total: Int, records: Int) -> Bool {
  match stated.average {
    :above => total * stated.per > stated.threshold * records
    :at_least => total * stated.per >= stated.threshold * records
    :below => total * stated.per < stated.threshold * records
    :at_most => total * stated.per <= stated.threshold * records
  }
}

// No total is further from 0, as there are at most 2^56 records, and values are under 2^64 apart.
pub const most_points: i128 = 1 << 121

// A claim about a given number of records, put in the one form that the rest of the package uses.
// A value earns a point for each step that it is from the worst one, so more is always better, and
// the claim is true if all the records together earn the `needed` points.
pub type Target {
  // The claim as the plan has it. A revision in mid-check doesn't change the figures in here.
  pub readonly planned: Claim,
  pub readonly records: Size,
  pub readonly needed: i128,
}
  claim @planned.low < @planned.high and @planned.per >= 1
  claim list_fits(@planned, @records)
  claim @needed == points_needed(@planned, @records)
  claim -most_points <= @needed <= most_points

pub spec fn makes_sense(stated: Claim) -> Bool {
  stated.low < stated.high
    and stated.per >= 1
    and F64(stated.low) <= stated.reported <= F64(stated.high)
    and if stated.spread is some(spread) { spread.is_finite() and spread >= 0.0 } else { true }
}

pub spec fn list_fits(stated: Claim, records: Int) -> Bool {
  list = stated.recorded else return true
  list.size == records and every value in list { stated.low <= value <= stated.high }
}

pub fn check_all_but_list(stated: Claim) fails Flaw {
  claim succeeds == makes_sense(stated)

  if stated.low >= stated.high { fail :bounds }
  if stated.per < 1 { fail :per }
  figures_of(stated).check_for(stated)
}

pub fn figures_of(stated: Claim) -> Figures {
  Figures { reported: stated.reported, spread: stated.spread }
}

// Looks for a flaw that the claim would have with these figures in place of its own.
pub fn Figures.check_for(self, stated: Claim) fails Flaw {
  if not (F64(stated.low) <= @reported <= F64(stated.high)) { fail :reported }
  if @spread is some(spread) and not (spread.is_finite() and spread >= 0.0) { fail :spread }
}

pub fn Target.new(stated: Claim, records: Size) -> Target fails Flaw {
  claim succeeds == (makes_sense(stated) and list_fits(stated, records))
  claim if succeeds {
    identical(result.planned, stated) and result.records == records
  }

  check_all_but_list(stated)
  if stated.recorded is some(list) {
    if list.size != records { fail :recorded }
    if not list.all(value => stated.low <= value <= stated.high) { fail :recorded }
  }

  Target { planned: stated, records, needed: points_needed(stated, records) }
}

// The points that the best value earns.
pub fn Target.span(self) -> i128 { i128(@planned.high) - @planned.low }

pub fn Target.worst(self) -> Int {
  if wants_high(@planned) { @planned.low } else { @planned.high }
}

pub fn Target.allows(self, value: Int) -> Bool { @planned.low <= value <= @planned.high }

pub fn Target.points(self, value: Int) -> i128 {
  if wants_high(@planned) { i128(value) - @planned.low } else { i128(@planned.high) - value }
}

// The points that the record would earn if the list were right, or 0 if there's no list.
pub fn Target.points_on_file(self, record: Int) -> i128 {
  require 0 <= record < @records

  claim 0 <= result <= @span()
  claim if @planned.recorded is some(list) { result == points_of(@planned, list[record], 1) }

  list = @planned.recorded else return 0
  @points(list[record])
}

// Counting points gives the same answer as comparing the average with the threshold.
pub proof fn points_decide(target: Target, values: [Int]) {
  require values.size == target.records

  claim is_true(target.planned, values.sum(), values.size)
    == (values.sum(value => target.points(value)) >= target.needed)

  points_add_up(target, values)
  total_decides(target, values.sum())
}

// The same, for any total of the values.
pub proof fn total_decides(target: Target, total: Int) {
  claim is_true(target.planned, total, target.records)
    == (points_of(target.planned, total, target.records) >= target.needed)
}

// The points that this many records earn, if their values add up to `total`.
pub spec fn points_of(stated: Claim, total: Int, records: Int) -> Int {
  if wants_high(stated) { total - stated.low * records } else { stated.high * records - total }
}

proof fn points_add_up(target: Target, values: [Int]) {
  claim values.sum(value => target.points(value))
    == points_of(target.planned, values.sum(), values.size)

  if values.size > 0 { points_add_up(target, values[..values.size - 1]) }
}

fn wants_high(stated: Claim) -> Bool { stated.average is :above | :at_least }

fn points_needed(stated: Claim, records: Size) -> i128 {
  require stated.per >= 1

  // The points that would put the average exactly on the threshold are `even` and a fraction.
  scaled = i128(stated.threshold) * records
  even = if wants_high(stated) {
    scaled.floor_div(stated.per) - i128(stated.low) * records
  } else {
    (-scaled).floor_div(stated.per) + i128(stated.high) * records
  }

  can_tie = scaled % stated.per == 0
  if can_tie and stated.average is :at_least | :at_most { even } else { even + 1 }
}
