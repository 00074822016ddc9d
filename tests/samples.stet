// Made-up records, and claims about them, for the tests here and the scripts in test/.

import confident { Claim }

// A race between two options, in which the first was reported to get this percentage.
pub fn race(percent: Int) -> Claim { Claim.outnumbers("race", percent, 100 - percent, 100) }

// The value of a record in a race that the first option really got this percentage of.
pub fn vote(record: Int, percent: Int) -> Int {
  if record % 100 < percent { 1 } else { -1 }
}

// The value of a ballot, if the first `count` are for Ada and the rest are for Bo.
pub fn ballot(record: Int, count: Int) -> Int {
  if record < count { 1 } else { -1 }
}

// The claim that Ada outnumbers Bo, from a tally that gives her `count` and him the rest.
pub fn tally(count: Int, out_of: Int) -> Claim {
  Claim.outnumbers("Ada", count, out_of - count, out_of)
}

// The same, with a list that agrees with the tally.
pub fn ada_has(count: Int, out_of: Size) -> Claim {
  recorded = List.filled_by(out_of, record => ballot(record, count))
  Claim { ..tally(count, out_of), recorded }
}

// A tally of a million that gives Ada this percentage.
pub fn share(percent: Int, extra_votes: Int = 0) -> Claim {
  tally(percent * 10_000 + extra_votes, 1_000_000)
}

// The value of a ballot, if the first are for Ada, the next are for Bo, and the rest are blank.
pub fn ballot_or_blank(record: Int, ada: Int, bo: Int) -> Int {
  if record < ada + bo { ballot(record, ada) } else { 0 }
}

pub fn invoice(record: Int) -> Int { record % 1_001 }

// The claim that 50,000 invoices average at most 510, with each one's true amount on file.
pub fn invoices() -> Claim {
  Claim {
    name: "invoices",
    low: 0,
    high: 1_000,
    average: :at_most,
    threshold: 510,
    reported: 500.0,
    spread: 289.0,
    recorded: List.filled_by(50_000, record => invoice(record)),
  }
}

pub fn at_most_one_percent(reported: F64) -> Claim {
  Claim { name: "faults", low: 0, high: 1, average: :at_most, threshold: 1, per: 100, reported }
}

// Packets that were reported to hold 505 g on average, and should hold at least 500 g.
pub fn fill(spread: F64?) -> Claim {
  Claim {
    name: "fill",
    low: 0,
    high: 600,
    average: :at_least,
    threshold: 500,
    reported: 505.0,
    spread,
  }
}

// The claim that packets hold at least 500 g, where one could hold as much as 10 kg.
pub fn loose_fill(spread: F64?) -> Claim { Claim { ..fill(spread), high: 10_000 } }

pub fn grams(record: Int) -> Int { 495 + record % 21 }

// The claim that at most this many in 1,000 records are faulty, with none on file as faulty.
pub fn no_faults_on_file(at_most: Int, reported: F64, records: Size) -> Claim {
  Claim {
    name: "",
    low: 0,
    high: 1,
    average: :at_most,
    threshold: at_most,
    per: 1_000,
    reported,
    recorded: List.filled(records, 0),
  }
}

// The claim that amounts of up to a million average at least so much, with a list.
pub fn amounts(at_least: Int, reported: F64, recorded: List<Int>) -> Claim {
  Claim {
    name: "",
    low: 0,
    high: 1_000_000,
    average: :at_least,
    threshold: at_least,
    reported,
    recorded,
  }
}
