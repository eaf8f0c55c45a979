// The fee jumps up after 1,000 riyals, and is waived from 3,000.
fn stepped() -> Tariff {
  Tariff {
    bands: [
      FeeBand { from: 1, to: 1000, flat: 10 },
      FeeBand { from: 1001, to: 2999, flat: 20, percent: 0.25 },
      FeeBand { from: 3000, to: 9000 },
    ],
    min_amount: 50,
    max_amount: 5000,
    rate: 36.5425,
    payout_step: 10,
    pickup_fee: 100,
    trip_cost: 350,
  }
}

test "a breakdown shows every deduction" {
  expect work_forward(stepped(), 1401) == Breakdown {
    amount: 1401,
    flat_fee: 20,
    percent_fee: 3.51,  // 3.5025, rounded up
    exchanged: 1377.49,
    rate: 36.5425,
    converted: 50_336.92,  // 50,336.928325, rounded down
    rounding: 6.92,
    payout: 50_330,
    pickup_fee: 100,
    trip_cost: 350,
    delivered: 49_880,
  }
}

test "one more riyal delivers less where the fee jumps" {
  expect work_forward(stepped(), 1000).delivered == 35_720
  expect work_forward(stepped(), 1001).delivered == 35_300
}

test "the limits include their own ends" {
  expect work_forward(stepped(), 49) fails :below_minimum
  expect work_forward(stepped(), 50).payout == 1460
  expect work_forward(stepped(), 5000).payout == 182_710
  expect work_forward(stepped(), 5001) fails :above_maximum

  capped = Tariff { ..stepped(), max_payout: 36_170 }
  expect work_forward(capped, 1000).payout == 36_170
  expect work_forward(capped, 1013) fails :payout_too_large
}

test "an amount between two bands is refused" {
  bands: List<FeeBand> = [FeeBand { from: 200, to: 300 }, FeeBand { from: 1, to: 100 }]
  expect work_forward(Tariff { ..stepped(), bands }, 150) fails :no_fee_band
}

test "an amount that the costs would use up is refused" {
  tariff = Tariff { ..stepped(), min_amount: 1 }
  expect work_forward(tariff, each(1, 10, 22)) fails :nothing_left
  expect work_forward(tariff, 23).delivered == 20
}

test "bands may touch, in any order, but not overlap" {
  low = FeeBand { from: 1, to: 100 }
  expect are_apart([FeeBand { from: 101, to: 200 }, low])
  expect not are_apart([low, FeeBand { from: 300, to: 400 }, FeeBand { from: 100, to: 200 }])
}
