// The forecast and the advice after a finding that's unlike the others.

import confident { Claim }
import ./samples { check_of, fill, grams, keep_going, loose_fill }

test "an early vote for the winner doesn't call for a full count" {
  check = check_of(Claim.outnumbers("Ada", 300, 100, 100_000), 100_000, 13)
  forecasts = keep_going(check, record => Int(record < 300) - Int(300 <= record < 400))
  expect 1_500 <= forecasts[14] <= 12_000 and forecasts.size == 2_922
}

test "an early lost record doesn't call for a full count" {
  found: Int? = each(none, some(0))
  check = check_of(Claim { ..fill(6.0), threshold: 504 }, 100_000, 1)
  forecasts = keep_going(check, record => if record == 77_367 { found } else { grams(record) })
  expect 2_000 <= forecasts[10] <= 6_500 and forecasts.size == 3_216
}

fn with_heavy_packet(record: Int) -> Int {
  if record == 15_882 { 2_000 } else { grams(record) }
}

test "an early large value doesn't call for a full count" {
  forecasts = keep_going(check_of(loose_fill(12.0), 20_000, 1), record => with_heavy_packet(record))
  expect 100 <= forecasts[10] <= 500 and forecasts.size == 229
}

test "an early large value doesn't call for a full count if there's no spread either" {
  forecasts = keep_going(check_of(loose_fill(none), 20_000, 1), record => with_heavy_packet(record))
  expect forecasts.size == 526
}
