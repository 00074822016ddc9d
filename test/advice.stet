// Follows the advice over many seeds, which takes too long for the ordinary tests.

import confident { Check, Claim, Plan }

// Inspects records in tens for as long as that's advised. For each check that's then told to count
// everything, it returns how many findings that took.
fn full_counts(stated: Claim, records: Int, seeds: Int, value_of: fn(Int) -> Int?) -> List<Int> {
  var told_after = List<Int>()
  for seed in 1..=seeds {
    var check = Check(Plan { records, claims: [copy stated], risk: 0.05, seed: "{seed}" })
    while check.advice() is :keep_going {
      for record in check.draw(10) {
        match value_of(record) {
          some(value) => check.report(record, [value])
          none => check.report_missing(record)
        }
      }
    }

    if check.advice() is :count_everything { told_after.push(check.drawn().size) }
  }

  told_after
}

fn seldom_counted(name: Str, stated: Claim, most: Int, value_of: fn(Int) -> Int?) {
  told = full_counts(stated, 100_000, 200, value_of).size
  Console.print("{name} was sent to a full count in {told} of 200 checks")
  if told > most { panic("that's too many") }
}

fn soon_counted(name: Str, stated: Claim, records: Int, most: Int, value_of: fn(Int) -> Int?) {
  told_after = full_counts(stated, records, 20, value_of)
  if told_after.size < 20 { panic("a check that needs a full count wasn't sent to one") }
  Console.print("{name} was sent to a full count after {told_after.sum() / 20} findings on average")
  if told_after.sum() > most * 20 { panic("that's too many") }
}

fn tally(ada: Int, bo: Int) -> Claim { Claim.outnumbers("Ada", ada, bo, 100_000) }

fn ballot(record: Int, ada: Int, bo: Int) -> Int {
  if record < ada { 1 } else if record < ada + bo { -1 } else { 0 }
}

fn packet(record: Int, lost_every: Int) -> Int? {
  if record % lost_every == 0 { none } else { 495 + record % 21 }
}

fn main() {
  close_fill = Claim {
    name: "fill",
    low: 0,
    high: 600,
    average: :at_least,
    threshold: 504,
    reported: 505.0,
    spread: 6.0,
  }

  loose_fill = Claim { ..close_fill, high: 10_000, threshold: 500, spread: 12.0 }
  no_faults_on_file = Claim {
    name: "faults",
    low: 0,
    high: 1,
    average: :at_most,
    threshold: 2,
    per: 100,
    reported: 0.017,
    recorded: List.filled(100_000, 0),
  }

  soon_counted("a wrong winner", tally(55_000, 45_000), 100_000, 900, record => {
    ballot(record, 45_000, 55_000)
  })

  soon_counted("an understated turnout", tally(600, 400), 100_000, 100, record => {
    ballot(record, 30_100, 29_900)
  })

  soon_counted("losing one packet in 20", close_fill, 100_000, 400, record => packet(record, 20))
  soon_counted("a short weight", loose_fill, 20_000, 100, record => 485 + record % 21)
  soon_counted("a fault rate of 3%", no_faults_on_file, 100_000, 2_500, record => {
    Int(record < 3_000)
  })

  seldom_counted("a tally of 300 to 100", tally(300, 100), 2, record => ballot(record, 300, 100))
  seldom_counted("a tally of 600 to 400", tally(600, 400), 4, record => ballot(record, 600, 400))
  seldom_counted("losing one packet in 2,000", close_fill, 1, record => packet(record, 2_000))
}
