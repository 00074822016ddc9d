fn about(average: Comparison, threshold: Int, per: Int) -> Claim {
  Claim { name: "", low: -2, high: 3, average, threshold, per, reported: 0.0 }
}

test "points decide a claim as its average does" {
  for average in Comparison.all {
    for threshold in -7..=10 {
      for per in 1..=3 {
        target = Target(about(average, threshold, per), 2)
        for first in -2..=3 {
          for second in -2..=3 {
            excess = (first + second) * per - threshold * 2
            is_so = match average {
              :above => excess > 0
              :at_least => excess >= 0
              :below => excess < 0
              :at_most => excess <= 0
            }

            expect (target.points(first) + target.points(second) >= target.needed) == is_so
          }
        }
      }
    }
  }
}

test "a tie isn't outnumbering" {
  target = Target(Claim.outnumbers("", 6, 3, 10), 10)
  expect 5 * target.points(1) + 5 * target.points(-1) == target.needed - 1
}

test "a tally gives the reported average and spread" {
  stated = Claim.outnumbers("", 60, 20, 100)
  expect stated.reported == 0.4 and stated.spread is some(spread) and spread.is_near(0.8, 1e-12)
  expect Claim.outnumbers("", 7, 0, 7).spread == 0.0
}

test "any possible tally gives a claim that a plan accepts" (a: Size, b: Size, neither: Size) {
  scale = each(1, 41)
  out_of = (a + b + neither) * scale
  if out_of == 0 { return }
  expect Target(Claim.outnumbers("", a * scale, b * scale, out_of), 1) succeeds
}

test "an impossible tally is refused" {
  (count, rival, out_of) =
    each((-1, 0, 5), (0, -1, 5), (0, 0, 0), (3, 3, 5), (Int.max_value(), 1, 5))
  expect Claim.outnumbers("", count, rival, out_of) fails :tally
}

test "a claim that makes no sense is refused" {
  good = about(:above, 1, 2)
  expect Target(Claim { ..good, low: 3 }, 9) fails :bounds
  expect Target(Claim { ..good, per: each(0, -1) }, 9) fails :per
  expect Target(Claim { ..good, reported: each(-2.1, 3.1, F64.nan()) }, 9) fails :reported
  expect Target(Claim { ..good, spread: each(-1.0, F64.nan(), F64.infinity()) }, 9) fails :spread
}

test "the widest values and the most records don't overflow" {
  (low, high) = (Int.min_value(), Int.max_value())
  target = Target(Claim { ..about(:below, low, 1), low, high }, 1 << 56)
  expect target.needed == target.points(low) * (1 << 56) + 1
}
