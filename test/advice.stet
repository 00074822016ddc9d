// Follows the advice over many seeds, which takes too long for the ordinary tests.

import confident { Claim }
import ../tests/samples {
  ballot, ballot_or_blank, fill, grams, loose_fill, no_faults_on_file, tally,
}
import ../tests/steps { check_of, follow }

// Inspects records in tens for as long as that's advised. For each check that's then told to count
// everything, it returns how many findings that took.
fn full_counts(stated: Claim, records: Int, seeds: Int, value_of: fn(Int) -> Int?) -> List<Int> {
  var told_after = List<Int>()
  for seed in 1..=seeds {
    var check = check_of(stated, records, seed)
    if follow(edit check, 10, value_of) is :count_everything { told_after.push(check.drawn().size) }
  }

  told_after
}

fn seldom_counted(name: Str, stated: Claim, most: Int, value_of: fn(Int) -> Int?) {
  told = full_counts(stated, 100_000, 200, value_of).size
  Console.print("{name} was sent to a full count in {told} of 200 checks")
  if told > most { panic("that's too many") }
}

fn soon_counted(name: Str, stated: Claim, records: Int, most: Int, value_of: fn(Int) -> Int?) {
  told_after = full_counts(stated, records, 20, value_of)
  if told_after.size < 20 { panic("a check that needs a full count wasn't sent to one") }
  Console.print("{name} was sent to a full count after {told_after.sum() / 20} findings on average")
  if told_after.sum() > most * 20 { panic("that's too many") }
}

// A tally of 100,000 ballots, of which most are blank.
fn few_votes(ada: Int, bo: Int) -> Claim { Claim.outnumbers("Ada", ada, bo, 100_000) }

fn packet(record: Int, lost_every: Int) -> Int? {
  if record % lost_every == 0 { none } else { grams(record) }
}

fn main() {
  close_fill = Claim { ..fill(6.0), threshold: 504 }
  no_faults = no_faults_on_file(20, 0.017, 100_000)
  soon_counted("a wrong winner", tally(55_000, 100_000), 100_000, 900, record => {
    ballot(record, 45_000)
  })

  soon_counted("an understated turnout", few_votes(600, 400), 100_000, 100, record => {
    ballot_or_blank(record, 30_100, 29_900)
  })

  soon_counted("losing one packet in 20", close_fill, 100_000, 400, record => packet(record, 20))
  soon_counted("a short weight", loose_fill(12.0), 20_000, 100, record => grams(record) - 10)
  soon_counted("a fault rate of 3%", no_faults, 100_000, 2_500, record => Int(record < 3_000))

  for (ada, bo, most) in [(300, 100, 2), (600, 400, 4)] {
    seldom_counted("a tally of {ada} to {bo}", few_votes(ada, bo), most, record => {
      ballot_or_blank(record, ada, bo)
    })
  }

  seldom_counted("losing one packet in 2,000", close_fill, 1, record => packet(record, 2_000))
}
