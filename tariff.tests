// The fee jumps up after 1,000 riyals, and is waived from 3,000.
fn tiered() -> Tariff {
  Tariff {
    bands: [
      FeeBand { from: 1, to: 1000, flat: 10 },
      FeeBand { from: 1001, to: 2999, flat: 20, percent: 0.25 },
      FeeBand { from: 3000, to: 9000 },
    ],
    min_amount: 50,
    max_amount: 5000,
    rate: 36.5425,
    payout_step: 10,
    pickup_fee: 100,
    trip_cost: 350,
  }
}

test "a breakdown shows every deduction" {
  expect work_forward(tiered(), 1401) == Breakdown {
    amount: 1401,
    flat_fee: 20,
    percent_fee: 3.51,  // 3.5025, rounded up
    exchanged: 1377.49,
    rate: 36.5425,
    converted: 50_336.92,  // 50,336.928325, rounded down
    rounding: 6.92,
    payout: 50_330,
    pickup_fee: 100,
    trip_cost: 350,
    delivered: 49_880,
  }
}

test "one more riyal delivers less where the fee jumps" {
  expect work_forward(tiered(), 1000).delivered == 35_720
  expect work_forward(tiered(), 1001).delivered == 35_300
}

test "the limits include their own ends" {
  expect work_forward(tiered(), 49) fails :below_minimum
  expect work_forward(tiered(), 50).payout == 1460
  expect work_forward(tiered(), 5000).payout == 182_710
  expect work_forward(tiered(), 5001) fails :above_maximum

  capped = Tariff { ..tiered(), max_payout: 36_170 }
  expect work_forward(capped, 1000).payout == 36_170
  expect work_forward(capped, 1013) fails :payout_too_large
}

test "an amount between two bands is refused" {
  bands: List<FeeBand> = [FeeBand { from: 200, to: 300 }, FeeBand { from: 1, to: 100 }]
  expect work_forward(Tariff { ..tiered(), bands }, 150) fails :no_fee_band
}

test "an amount that the costs would use up is refused" {
  tariff = Tariff { ..tiered(), min_amount: 1 }
  expect work_forward(tariff, each(1, 10, 22)) fails :nothing_left
  expect work_forward(tariff, 23).delivered == 20
}

test "each transfer of a split has its own band, fees and rounding, and the trip is taken once" {
  expect work_forward(tiered(), 2566, 2) == Breakdown {
    amount: 5132,
    flat_fee: 40,
    percent_fee: 12.84,  // 6.415 each, rounded up
    exchanged: 5079.16,
    rate: 36.5425,
    converted: 185_605.20,
    rounding: 5.20,
    payout: 185_600,
    pickup_fee: 200,
    trip_cost: 350,
    delivered: 185_050,
  }
}

test "each transfer of a split has to meet the limits by itself" {
  capped = Tariff { ..tiered(), max_payout: 100_000 }
  expect work_forward(capped, 49, 2) fails :below_minimum
  expect work_forward(capped, 2566, 2).payout == 185_600
  expect work_forward(capped, 2800, 2) fails :payout_too_large
}

test "only the sum of a split has to leave something after the trip" {
  tariff = Tariff { ..tiered(), trip_cost: 2720 }
  expect work_forward(tariff, 50, each(1, 2)) fails :nothing_left
  expect work_forward(tariff, 50, 3).delivered == 1360
}

test "bands may touch, in any order, but not overlap" {
  low = FeeBand { from: 1, to: 100 }
  expect are_apart([FeeBand { from: 101, to: 200 }, low])
  expect not are_apart([low, FeeBand { from: 300, to: 400 }, FeeBand { from: 100, to: 200 }])
}

test "the smallest amount covers the fees, the rounding and the trip" {
  expect smallest_amount(tiered(), 49_880) == 1401
  expect smallest_amount(tiered(), 49_880.01) == 1402
}

test "the amount stays under a jump in the fee for as long as it can" {
  expect smallest_amount(tiered(), 35_720) == 1000
  expect smallest_amount(tiered(), 35_721) == 1013
}

test "the amount goes up to a threshold where the fee is waived" {
  expect smallest_amount(tiered(), 108_130) == 2999
  expect smallest_amount(tiered(), 108_131) == 3000
  expect work_forward(tiered(), 3000).delivered == 109_170
}

test "the provider's limits bound the amount" {
  expect smallest_amount(tiered(), 1) == 50
  expect smallest_amount(tiered(), 182_260) == 5000
  expect smallest_amount(tiered(), 182_261) is none
  expect smallest_amount(Tariff { ..tiered(), bands: [] }, 1) is none
}

test "a band whose payout is over the limit gives way to a dearer one that fits" {
  bands: List<FeeBand> = [FeeBand { from: 100, to: 199 }, FeeBand { from: 200, to: 300, flat: 150 }]
  tariff = Tariff { bands, min_amount: 1, max_amount: 300, rate: 10, max_payout: 600 }
  expect smallest_amount(tariff, 550) == 205
}

test "the largest and smallest numbers are worked exactly" {
  bands: List<FeeBand> = [FeeBand { from: 1, to: 10_000_000 }]
  tariff = Tariff { bands, min_amount: 1, max_amount: 10_000_000, rate: 1000 }
  expect smallest_amount(tariff, 10_000_000_000) == 10_000_000
  expect smallest_amount(Tariff { ..tariff, rate: 0.000001 }, 10) == 10_000_000
  expect smallest_amount(Tariff { ..tariff, rate: 0.000001 }, 10_000_000_000) is none
}

test "the transfers of a split share the need and the trip, and each pays its own pickup fee" {
  expect smallest_amount(tiered(), 185_050, 2) == 2566
  expect smallest_amount(tiered(), 185_050.01, 2) == 2567
  expect smallest_amount(tiered(), 1, 10) == 50
  expect smallest_amount(tiered(), 1_825_750, 10) == 5000
  expect smallest_amount(tiered(), 1_825_750.01, 10) is none
}

fn in_steps_of(amount_step: AmountStep) -> Tariff { Tariff { ..tiered(), amount_step } }

test "working forward refuses an amount that isn't a multiple of the step, and rounds nothing" {
  expect work_forward(in_steps_of(10), 1400) == work_forward(tiered(), 1400)
  expect work_forward(in_steps_of(10), each(1399, 1401)) fails :not_a_multiple
  expect work_forward(in_steps_of(10), 1405, 2) fails :not_a_multiple
}

test "the step is checked after the minimum and the maximum, and before the rest" {
  expect work_forward(in_steps_of(10), 49) fails :below_minimum
  expect work_forward(in_steps_of(10), 5001) fails :above_maximum

  bands: List<FeeBand> = [FeeBand { from: 1, to: 100, flat: 20 }]
  tariff = Tariff { bands, min_amount: 1, max_amount: 300, rate: 10, max_payout: 500 }
  expect work_forward(tariff, 101) fails :no_fee_band
  expect work_forward(tariff, 71) fails :payout_too_large
  expect work_forward(tariff, 11) fails :nothing_left
  expect work_forward(Tariff { ..tariff, amount_step: 10 }, each(101, 71, 11)) fails :not_a_multiple
}

test "the amount is rounded up to a multiple of the step, unless it's one already" {
  (step, amount) = each((1, 1401), (3, 1401), (10, 1410), (1000, 2000))
  expect smallest_amount(in_steps_of(step), 49_880) == amount
}

test "a minimum that isn't a multiple of the step is rounded up too" {
  expect smallest_amount(in_steps_of(20), 1) == 60
}

test "each transfer of a split is rounded up, and not their total" {
  expect smallest_amount(in_steps_of(4), 185_050, 2) == 2568
}

test "a multiple that a jump in the fee would leave short is passed over" {
  expect smallest_amount(tiered(), 35_720) == 1000
  expect work_forward(in_steps_of(15), 1005).delivered == 35_450
  expect smallest_amount(in_steps_of(15), 35_720) == 1020
}

test "a multiple that is between two bands is passed over" {
  bands: List<FeeBand> = [FeeBand { from: 1, to: 95 }, FeeBand { from: 121, to: 300 }]
  tariff = Tariff { bands, min_amount: 1, max_amount: 300, amount_step: 10, rate: 10 }
  expect smallest_amount(tariff, 900) == 90
  expect smallest_amount(tariff, 901) == 130
}

test "an amount is never rounded up past the maximum or the payout limit" {
  expect smallest_amount(in_steps_of(300), 174_950) == 4800
  expect smallest_amount(in_steps_of(300), 174_951) is none

  capped = Tariff { ..in_steps_of(50), max_payout: 100_000 }
  expect smallest_amount(capped, 99_050) == 2750
  expect smallest_amount(capped, 99_051) is none
}

test "a multiple whose payout is over the limit gives way to one in a dearer band" {
  bands: List<FeeBand> = [FeeBand { from: 1, to: 100 }, FeeBand { from: 101, to: 300, flat: 110 }]
  tariff = Tariff { bands, min_amount: 1, max_amount: 300, rate: 10, max_payout: 950 }
  expect smallest_amount(tariff, 850) == 85
  expect smallest_amount(Tariff { ..tariff, amount_step: 50 }, 850) == 200
}

test "the largest amount is quoted only if it's a multiple of the step" {
  bands: List<FeeBand> = [FeeBand { from: 1, to: 10_000_000 }]
  tariff = Tariff { bands, min_amount: 1, max_amount: 10_000_000, amount_step: 1000, rate: 1000 }
  expect smallest_amount(tariff, 9_999_999_000) == 10_000_000
  expect smallest_amount(Tariff { ..tariff, amount_step: 999 }, 9_999_999_000) is none
}

// Generated tariffs are small, so that trying every amount is quick and most needs can be met.
type Width = Int where 1 <= it <= 60
type SmallFee = Riyals where 0 <= it <= 30
type SmallRate = Rate where 30 <= it <= 45
type SmallSum = Rupees where 0 < it <= 100
type SmallNeed = Rupees where 0 < it <= 5000

data Piece { width: Width, is_gap: Bool, flat: SmallFee, percent: Percent }

test "the smallest amount is the first that works when each is tried in turn" (
  pieces: [Piece; 5],
  min_amount: Width,
  step: Width,
  rate: SmallRate,
  payout_step: SmallSum,
  trip_cost: SmallSum,
  max_payout: SmallNeed?,
  need: SmallNeed,
  split: TransferCount,
) {
  var bands = List<FeeBand>(), from = 1
  for piece in pieces {
    band = FeeBand { from, to: from + piece.width - 1, flat: piece.flat, percent: piece.percent }
    if not piece.is_gap { bands.insert(bands.size / 2, band) }
    from += piece.width
  }

  amount_step = each(1, step)
  tariff = Tariff {
    bands,
    min_amount,
    max_amount: 200,
    amount_step,
    rate,
    payout_step,
    max_payout,
    trip_cost,
  }

  count = each(1, split)
  var first: Amount? = none
  for amount in reverse 1..=300 {
    lines = work_forward(tariff, amount, count) catch _ { continue }
    if lines.delivered >= need { first = amount }
  }

  expect smallest_amount(tariff, need, count) == first
}
