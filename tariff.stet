// What a provider charges, and what that leaves of an amount.

import ./money { Amount, AmountStep, Cost, Fee, Percent, Rate, Riyals, Rupees, Sum, TransferCount }

// The fee for handing over any amount in `from..=to`. The percentage is of the whole amount.
pub data FeeBand { from: Amount, to: Amount, flat: Fee = 0, percent: Percent = 0 } where from <= to

// An amount in two bands would have two fees. A host that breaks the rule is told this type's name.
pub type NonOverlappingBands = List<FeeBand> where are_apart(it)

pub data Tariff {
  // These may be in any order. An amount that is in no band can't be sent.
  bands: NonOverlappingBands,
  min_amount: Amount,
  max_amount: Amount,

  // Each amount is a multiple of this, such as 10 at a machine that takes only notes. The bands and
  // limits needn't be.
  amount_step: AmountStep = 1,
  rate: Rate,

  // The payout is rounded down to a multiple of this, such as 10 if the agent has no coins.
  payout_step: Sum = 0.01,

  // The most that the agent may pay out for one transfer, if there is such a limit.
  max_payout: Sum? = none,

  // The family pays these two out of the payout. The pickup fee is for each transfer. The trip's
  // cost is for both ways, and is paid once.
  pickup_fee: Cost = 0,
  trip_cost: Cost = 0,
} where min_amount <= max_amount

fn are_apart(bands: [FeeBand]) -> Bool {
  every i in 0..bands.size {
    every j in 0..i { bands[i].to < bands[j].from or bands[j].to < bands[i].from }
  }
}

spec fn covers(band: FeeBand, amount: Int) -> Bool { band.from <= amount <= band.to }

// Bands are refused just when some amount is in two of them.
pub proof fn only_overlaps_are_refused(bands: [FeeBand]) {
  claim are_apart(bands) == every i in 0..bands.size {
    every j in 0..i {
      every amount: Int { not (covers(bands[i], amount) and covers(bands[j], amount)) }
    }
  }

  // If two bands share any amount, they share the later of their first amounts.
  prove every i in 0..bands.size {
    every j in 0..i {
      first = max(bands[i].from, bands[j].from)
      bands[i].to < bands[j].from
        or bands[j].to < bands[i].from
        or (covers(bands[i], first) and covers(bands[j], first))
    }
  }
}

// Where one transfer's money goes, in the order that it goes there.
pub data Receipt {
  amount: Amount,
  flat_fee: Riyals,

  // Rounded up to the dirham.
  percent_fee: Riyals,

  // The amount less both fees.
  exchanged: Riyals,
  rate: Rate,

  // What the exchanged riyals buy, rounded down to the paisa.
  converted: Rupees,

  // What is lost in rounding down to the payout step.
  rounding: Rupees,
  payout: Rupees,
  pickup_fee: Rupees,
}

// The sums of the receipts for one or more equal transfers, with their rate and the one trip.
pub data Breakdown {
  // This may be more than one transfer can carry.
  amount: Int,
  flat_fee: Riyals,
  percent_fee: Riyals,
  exchanged: Riyals,
  rate: Rate,
  converted: Rupees,
  rounding: Rupees,
  payout: Rupees,
  pickup_fee: Rupees,
  trip_cost: Rupees,

  // What the family has left when they get home.
  delivered: Rupees,
}

// Why an amount can't be sent.
pub type Refusal =
  | below_minimum
  | above_maximum
  | not_a_multiple
  | no_fee_band
  | payout_too_large
  | nothing_left

// The payout in paisa for an amount in this band, written as one formula for the claims to use.
pub spec fn paid_out(tariff: Tariff, band: FeeBand, amount: Int) -> Int {
  dirhams = amount * (10_000 - band.percent.units) / 100 - band.flat.units
  paisa = max(dirhams, 0) * tariff.rate.units / 1_000_000
  paisa / tariff.payout_step.units * tariff.payout_step.units
}

// The provider accepts a transfer of this amount in this band.
spec fn accepts_in(tariff: Tariff, band: FeeBand, amount: Int) -> Bool {
  band.from <= amount <= band.to
    and tariff.min_amount <= amount <= tariff.max_amount
    and amount % tariff.amount_step == 0
    and not is_over_limit(tariff, paid_out(tariff, band, amount))
}

// It does, and `count` such transfers leave the family with at least `paisa`.
pub spec fn delivers_in(
  tariff: Tariff,
  band: FeeBand,
  amount: Int,
  count: Int,
  paisa: Int,
) -> Bool {
  collected = paid_out(tariff, band, amount) - tariff.pickup_fee.units
  accepts_in(tariff, band, amount) and count * collected - tariff.trip_cost.units >= paisa
}

pub spec fn delivers(tariff: Tariff, amount: Int, count: Int, paisa: Int) -> Bool {
  any band in tariff.bands { delivers_in(tariff, band, amount, count, paisa) }
}

// No money appears or goes missing between one line and the next, and no deduction is negative.
pub spec fn adds_up(lines: Receipt) -> Bool {
  lines.flat_fee.units + lines.percent_fee.units + lines.exchanged.units == lines.amount * 100
    and lines.converted.units == lines.exchanged.units * lines.rate.units / 1_000_000
    and lines.rounding.units + lines.payout.units == lines.converted.units
    and lines.flat_fee >= 0
    and lines.percent_fee >= 0
    and lines.rounding >= 0
    and lines.pickup_fee >= 0
}

// The provider accepts the receipt's amount, and each line is what this tariff says for it.
pub spec fn follows(lines: Receipt, tariff: Tariff) -> Bool {
  lines.rate == tariff.rate and lines.pickup_fee == tariff.pickup_fee and any band in tariff.bands {
    accepts_in(tariff, band, lines.amount)
      and lines.flat_fee == band.flat
      and lines.percent_fee.units == (lines.amount * band.percent.units + 99) / 100
      and lines.payout.units == paid_out(tariff, band, lines.amount)
  }
}

// Each line is the sum of `count` such receipts, apart from the rate and the one trip.
pub spec fn is_sum(sums: Breakdown, one: Receipt, count: Int, tariff: Tariff) -> Bool {
  sums.amount == count * one.amount
    and sums.flat_fee.units == count * one.flat_fee.units
    and sums.percent_fee.units == count * one.percent_fee.units
    and sums.exchanged.units == count * one.exchanged.units
    and sums.rate == one.rate
    and sums.converted.units == count * one.converted.units
    and sums.rounding.units == count * one.rounding.units
    and sums.payout.units == count * one.payout.units
    and sums.pickup_fee.units == count * one.pickup_fee.units
    and sums.trip_cost == tariff.trip_cost
    and sums.pickup_fee.units + sums.trip_cost.units + sums.delivered.units == sums.payout.units
}

// What each refusal tells the worker. No two of these hold at once.
spec fn explains(refusal: Refusal, tariff: Tariff, amount: Int, count: Int) -> Bool {
  is_in_range = tariff.min_amount <= amount <= tariff.max_amount
  is_allowed = is_in_range and amount % tariff.amount_step == 0
  match refusal {
    :below_minimum => amount < tariff.min_amount
    :above_maximum => amount > tariff.max_amount
    :not_a_multiple => is_in_range and amount % tariff.amount_step != 0
    :no_fee_band => is_allowed and every band in tariff.bands { not covers(band, amount) }
    :payout_too_large => is_allowed and any band in tariff.bands {
      covers(band, amount) and is_over_limit(tariff, paid_out(tariff, band, amount))
    }
    :nothing_left => is_allowed and any band in tariff.bands {
      payout = paid_out(tariff, band, amount)
      covers(band, amount)
        and not is_over_limit(tariff, payout)
        and count * (payout - tariff.pickup_fee.units) <= tariff.trip_cost.units
    }
  }
}

spec fn is_over_limit(tariff: Tariff, payout: Int) -> Bool {
  tariff.max_payout is some(limit) and payout > limit.units
}

// Works forward from `count` transfers of one amount to what the family gets.
export fn work_forward(tariff: Tariff, amount: Amount, count: TransferCount = 1) -> Breakdown
    fails Refusal {
  claim terminates
  claim succeeds == delivers(tariff, amount, count, 1)
  claim if succeeds {
    receipt(tariff, amount) returns one and is_sum(result, one, count, tariff)
  }

  claim if fails refusal { explains(refusal, tariff, amount, count) }

  one = receipt(tariff, amount)
  delivered = (one.payout - one.pickup_fee) * count - tariff.trip_cost
  if delivered <= 0 { fail :nothing_left }

  Breakdown {
    amount: amount * count,
    flat_fee: one.flat_fee * count,
    percent_fee: one.percent_fee * count,
    exchanged: one.exchanged * count,
    rate: one.rate,
    converted: one.converted * count,
    rounding: one.rounding * count,
    payout: one.payout * count,
    pickup_fee: one.pickup_fee * count,
    trip_cost: tariff.trip_cost,
    delivered,
  }
}

// Works out one transfer, which has to meet the provider's limits by itself.
pub fn receipt(tariff: Tariff, amount: Amount) -> Receipt fails Refusal {
  claim if succeeds {
    result.amount == amount and follows(result, tariff) and adds_up(result)
  }

  if amount < tariff.min_amount { fail :below_minimum }
  if amount > tariff.max_amount { fail :above_maximum }
  if amount % tariff.amount_step != 0 { fail :not_a_multiple }
  band = tariff.bands.first_where(each => each.from <= amount <= each.to) else fail :no_fee_band
  receipt_in_band(tariff, band, amount)
}

fn receipt_in_band(tariff: Tariff, band: FeeBand, amount: Amount) -> Receipt fails Refusal {
  percent_fee = Riyals.units((amount * band.percent.units).ceil_div(100))
  exchanged = Riyals(amount) - band.flat - percent_fee
  if exchanged <= 0 { fail :nothing_left }

  converted = Rupees.units(exchanged.units * tariff.rate.units / 1_000_000)
  rounding = converted % tariff.payout_step
  payout = converted - rounding
  if tariff.max_payout is some(limit) and payout > limit { fail :payout_too_large }

  Receipt {
    amount,
    flat_fee: band.flat,
    percent_fee,
    exchanged,
    rate: tariff.rate,
    converted,
    rounding,
    payout,
    pickup_fee: tariff.pickup_fee,
  }
}

// Works backward to the smallest amount of which `count` transfers leave the family with at least
// `need`. Returns none if the provider's limits allow no such amount.
//
// Handing over more can deliver less where a fee jumps, so a search over all amounts could miss the
// answer. Within one band it never does, so each band is solved by itself. That includes rounding
// up to the step, which could otherwise cross into a dearer band or past a limit.
pub fn smallest_amount(tariff: Tariff, need: Sum, count: TransferCount = 1) -> Amount? {
  claim if result is some(amount) { delivers(tariff, amount, count, need.units) }
  claim every other: Int {
    if delivers(tariff, other, count, need.units) { result is some(amount) and amount <= other }
  }

  var smallest: Amount? = none
  for band in tariff.bands {
    amount = smallest_in_band(tariff, band, need, count) else continue
    smallest = min(amount, smallest else amount)
  }

  smallest
}

fn smallest_in_band(tariff: Tariff, band: FeeBand, need: Sum, count: TransferCount) -> Amount? {
  claim if result is some(amount) { delivers_in(tariff, band, amount, count, need.units) }
  claim every other: Int {
    if delivers_in(tariff, band, other, count, need.units) {
      result is some(amount) and amount <= other
    }
  }

  // These undo the steps of `work_forward`, last first. Each rounds up where that rounds down.
  share = (need + tariff.trip_cost).units.ceil_div(count)
  payout = (share + tariff.pickup_fee.units).round_up(tariff.payout_step.units)
  exchanged = (payout * 1_000_000).ceil_div(tariff.rate.units)
  if exchanged > band.to * 100 { return none }
  enough = ((exchanged + band.flat.units) * 100).ceil_div(10_000 - band.percent.units)

  // The band, the provider's minimum or its step may force more than enough. Most providers have no
  // step, and are spared a division for each band.
  least = max(enough, max(band.from, tariff.min_amount))
  amount = if tariff.amount_step == 1 { least } else { least.round_up(tariff.amount_step) }

  // Rounding up passes over no multiple.
  prove every other: Int {
    if other >= least and other % tariff.amount_step == 0 { amount <= other }
  }

  if amount > min(band.to, tariff.max_amount) { return none }

  // If this amount's payout is over the limit, so is the rest of the band's.
  _ = receipt_in_band(tariff, band, amount) catch _ { return none }
  amount
}
