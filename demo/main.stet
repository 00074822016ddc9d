// Checks a made-up election in rounds. It's run twice: once on ballots that match the reported
// tally, and once on ballots that show that the runner-up really won.

import confident { Check, Claim, Plan }

const ballots = 20_000

type Vote = ada | bo | cy | blank

// Stands in for a person who fetches a ballot and reads it. One in 200 has been lost.
fn read_ballot(number: Int, ada_votes: Int) -> Vote? {
  if number % 200 == 0 { return none }
  if number < ada_votes { return :ada }
  if number < 17_400 { return :bo }
  if number < 19_600 { :cy } else { :blank }
}

fn lead_over(rival: Vote, vote: Vote) -> Int { Int(vote == :ada) - Int(vote == rival) }

fn inspect(edit check: Check, batch: [Int], ada_votes: Int) {
  // Ballots are fetched in the order that they're stored, which isn't the order they were drawn in.
  for number in batch.sorted() {
    match read_ballot(number, ada_votes) {
      some(vote) => check.report(number, [lead_over(:bo, vote), lead_over(:cy, vote)])
      none => check.report_missing(number)
    }
  }

  Console.print("  After {check.drawn().size.with_commas()} ballots:")
  for status in check.statuses() {
    Console.print("    {status.name}: {status.standing.name}, score {status.score.to_fixed(2)}")
  }
}

fn check_election(ada_votes: Int) {
  var check = Check(Plan {
    records: ballots,
    claims: [
      Claim.outnumbers("Ada beats Bo", 9_800, 7_600, ballots),
      Claim.outnumbers("Ada beats Cy", 9_800, 2_200, ballots),
    ],
    risk: 0.05,
    // A real check rolls dice for this in public, once the ballots are numbered and locked away.
    seed: "71304 95528 06417 38290",
  })

  loop {
    match check.advice() {
      :keep_going => {
        count = check.forecast().to_draw
        Console.print("  About {count.with_commas()} more should settle it.")
        inspect(edit check, check.draw(count), ada_votes)
      }
      :count_everything => {
        Console.print("  Sampling won't settle this. Count everything.")
        inspect(edit check, check.draw(check.undrawn()), ada_votes)
      }
      :stop_confirmed => return Console.print("  Stop. Ada's win is confirmed.")
      :stop_unconfirmed => return Console.print("  Stop. Ada's win is not confirmed.")
    }
  }
}

fn main() {
  Console.print("If the reported tally is right:")
  check_election(9_800)
  Console.print("If Bo really won:")
  check_election(8_000)
}
