import ./claims { Claim }

fn at_least(total: Int, recorded: [Int]) -> Target {
  stated = Claim {
    name: "",
    low: 0,
    high: 1_000,
    average: :at_least,
    threshold: total,
    per: recorded.size,
    reported: 0.0,
    recorded: copy recorded,
  }

  Target(stated, recorded.size)
}

test "par is the lowest level whose records prove the claim" {
  list = [5, 900, 0, 7, 5]
  expect par_for(at_least(each(1, 10), list)) == 5
  expect par_for(at_least(each(11, 17), list)) == 7
  expect par_for(at_least(each(18, 917), list)) == 900
  expect par_for(at_least(each(0, 918), list)) is none
}

test "a handicap brings a record up to par, and takes nothing from one that's above it" {
  expect total_handicap(at_least(11, [5, 900, 0, 7, 5]), 7) == 2 + 0 + 7 + 0 + 2
}
