// Limits that README.md gives, with the answers that it gives at each.

import confident { Advice, Check, Claim, Plan }
import ./expectations { keep_going }
import ./samples { ballot, fill, grams, tally }
import ./steps { check_of, follow, inspect, settle, standing }

test "with a generous bound, a false claim is sampled for thousands of records unless it has a spread" {
  (spread, findings) = each((none, 8_106), (some(6.0), 11))
  var check = check_of(Claim { ..fill(spread), high: 1_000_000 }, 20_000, 1)
  expect follow(edit check, 1, record => grams(record) - 10) == :count_everything
  expect check.drawn().size == findings
}

// 20,000 amounts, of which one in 1,000 is the rare one.
fn with_rare(usual: Int, rare: Int) -> List<Int> {
  List.filled_by(20_000, record => if record % 1_000 == 0 { rare } else { usual })
}

test "even with a right list, rare large values add a great deal of work" {
  (usual, rare, first, work) = each((200, 200, 13, 13), (100, 100_100, 5_942, 5_937))
  real = with_rare(usual, rare)
  stated = Claim {
    name: "",
    low: 0,
    high: 200_000,
    average: :at_least,
    threshold: 150,
    reported: 200.0,
    recorded: copy real,
  }

  forecasts = keep_going(check_of(stated, 20_000, 1), record => real[record])
  expect forecasts[0] == first and forecasts.size == work
}

test "a rare, very good value can bring a needless full count" {
  (count_cost, advice) = each((0.5, Advice.keep_going), (0.1, Advice.count_everything))
  real = with_rare(100, 100_000)
  stated = Claim {
    name: "",
    low: 0,
    high: 100_000,
    average: :at_least,
    threshold: 90,
    reported: 199.9,
    spread: 3_158.0,
  }

  var check = Check(Plan { records: 20_000, claims: [stated], risk: 0.05, seed: "1", count_cost })
  expect check.forecast().to_inspect == 2_690 and check.advice() == advice
  expect settle(edit check, record => real[record]) == 64 and standing(check) == :confirmed_by_score
}

test "a claim stays confirmed though its batch goes against it, until it's settled outright" {
  var check = check_of(tally(60_000, 100_000), 100_000, 651)
  inspect(edit check, 5_000, record => ballot(record, 47_000))
  expect check.drawn().count(record => record < 47_000) == 2_342
  lucky = check.statuses()[0]
  expect lucky.standing == :confirmed_by_score and lucky.score.to_fixed(2) == "21.69"
  expect check.advice() == :stop_confirmed

  inspect(edit check, check.undrawn(), record => ballot(record, 47_000))
  expect standing(check) == :refuted and check.statuses()[0].score == lucky.score
  expect check.advice() == :stop_unconfirmed
}
