// What a provider charges, and what that leaves of an amount.

import ./money { Amount, Cost, Fee, Percent, Rate, Riyals, Rupees, Sum }

// The fee for handing over any amount in `from..=to`. The percentage is of the whole amount.
pub data FeeBand { from: Amount, to: Amount, flat: Fee = 0, percent: Percent = 0 }
  where from <= to, "a fee band ends before it starts"

pub data Tariff {
  // These may be in any order. An amount that is in no band can't be sent.
  bands: List<FeeBand>,
  min_amount: Amount,
  max_amount: Amount,
  rate: Rate,

  // The payout is rounded down to a multiple of this, such as 10 if the agent has no coins.
  payout_step: Sum = 0.01,

  // The most that the agent may pay out for one transfer, if there is such a limit.
  max_payout: Sum? = none,

  // The family pays these two out of the payout.
  pickup_fee: Cost = 0,
  trip_cost: Cost = 0,
}
  where min_amount <= max_amount, "the minimum amount is above the maximum",
    are_apart(bands), "two fee bands overlap"

// An amount in two bands would have two fees.
fn are_apart(bands: [FeeBand]) -> Bool {
  every i in 0..bands.size {
    every j in 0..i { bands[i].to < bands[j].from or bands[j].to < bands[i].from }
  }
}

// Where the money goes, in the order that it goes there.
pub data Breakdown {
  amount: Amount,
  flat_fee: Riyals,

  // Rounded up to the dirham.
  percent_fee: Riyals,

  // The amount less both fees.
  exchanged: Riyals,
  rate: Rate,

  // What the exchanged riyals buy, rounded down to the paisa.
  converted: Rupees,

  // What is lost in rounding down to the payout step.
  rounding: Rupees,
  payout: Rupees,
  pickup_fee: Rupees,
  trip_cost: Rupees,

  // What the family has left when they get home.
  delivered: Rupees,
}

// Why an amount can't be sent.
pub type Refusal = below_minimum | above_maximum | no_fee_band | payout_too_large | nothing_left

// Works forward from an amount to what the family gets.
export fn work_forward(tariff: Tariff, amount: Amount) -> Breakdown fails Refusal {
  if amount < tariff.min_amount { fail :below_minimum }
  if amount > tariff.max_amount { fail :above_maximum }
  band = tariff.bands.first_where(each => each.from <= amount <= each.to) else fail :no_fee_band

  percent_fee = Riyals.units((amount * band.percent.units).ceil_div(100))
  exchanged = Riyals(amount) - band.flat - percent_fee
  if exchanged <= 0 { fail :nothing_left }

  converted = Rupees.units(exchanged.units * tariff.rate.units / 1_000_000)
  rounding = converted % tariff.payout_step
  payout = converted - rounding
  if tariff.max_payout is some(limit) and payout > limit { fail :payout_too_large }

  delivered = payout - tariff.pickup_fee - tariff.trip_cost
  if delivered <= 0 { fail :nothing_left }

  Breakdown {
    amount,
    flat_fee: band.flat,
    percent_fee,
    exchanged,
    rate: tariff.rate,
    converted,
    rounding,
    payout,
    pickup_fee: tariff.pickup_fee,
    trip_cost: tariff.trip_cost,
    delivered,
  }
}
