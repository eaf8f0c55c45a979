import ./calendar { Calendar }
import ./money { Fee, Rate }
import ./schedule { TransfersPerDay }
import ./tariff { FeeBand }

fn january(day: time.Day) -> Date { Date { year: 2027, month: 1, day } }

fn usual_request() -> Request { Request { need: 40_000, sent: january(7), due: january(10) } }

// It's always open, takes up to 2,000 riyals, and delivers `days` after the money is sent.
fn provider(flat: Fee, days: Size, rate: Rate = 40) -> Provider {
  bands: List<FeeBand> = [FeeBand { from: 1, to: 2000, flat }]
  Provider {
    tariff: Tariff { bands, min_amount: 1, max_amount: 2000, rate },
    schedule: Schedule {
      business_days: Calendar {},
      processing_days: days,
      pickup_days: Calendar {},
    },
  }
}

// A provider with Himal Express's fee, rate and payout step, and a trip to collect.
fn himal(processing_days: Size, trip_days: Size) -> Provider {
  offer = provider(15, processing_days, rate: 36.3)
  Provider {
    tariff: Tariff { ..offer.tariff, payout_step: 100 },
    schedule: Schedule { ..offer.schedule, trip_days },
  }
}

test "a quote is its amount worked forward, with the surplus and the arrival date" {
  offer = provider(12.5, 2)
  quote = compare(usual_request(), [offer]).quotes[0]
  expect quote.breakdown == work_forward(offer.tariff, 1013)
  expect quote.surplus == 20
  expect quote.timeline.arrives == january(9)
}

test "the due date itself is in time" {
  (days, days_late) = each((0, 0), (3, 0), (4, 1), (10, 7))
  expect compare(usual_request(), [provider(10, days)]).quotes[0].days_late == days_late
}

test "a due date that has passed still gets quotes, which are late" {
  request = Request { ..usual_request(), due: january(5) }
  expect compare(request, [provider(10, 0)]).quotes[0].days_late == 2
}

test "a provider that can't deliver is listed with the reason" {
  providers = [provider(1001, 0), provider(10, 0), provider(10, 3_000_000)]
  comparison = compare(usual_request(), providers)
  expect comparison.quotes.map(quote => quote.provider) == [1]
  expect comparison.unavailable == [
    Unavailable { provider: 0, reason: :beyond_limits },
    Unavailable { provider: 2, reason: :never_arrives },
  ]
}

expect compare(usual_request(), []) == Comparison { quotes: [], unavailable: [] }

fn ranking(providers: [Provider]) -> List<Size> {
  compare(usual_request(), providers).quotes.map(quote => quote.provider)
}

test "the cheapest quote that is in time is first, however cheap a late one is" {
  expect ranking([provider(0, 4), provider(900, 0), provider(20, 3)]) == [2, 1, 0]
}

test "among late quotes the least late is first, and then the cheapest" {
  expect ranking([provider(0, 9), provider(30, 4), provider(20, 4)]) == [2, 1, 0]
}

test "at the same price, more rupees win, then an earlier day, then the caller's order" {
  providers = [provider(10, 2), provider(10, 1), provider(10, 3, rate: 40.01), provider(10, 1)]
  expect ranking(providers) == [2, 1, 3, 0]
}

test "at the same price, the rupees at home decide and not the payout" {
  better_rate = provider(10, 0, rate: 40.03)
  far = Provider { ..better_rate, tariff: Tariff { ..better_rate.tariff, trip_cost: 25 } }
  quotes = compare(usual_request(), [far, provider(10, 0, rate: 40.01)]).quotes
  expect quotes.map(quote => (quote.provider, quote.breakdown.amount)) == [(1, 1010), (0, 1010)]
  expect quotes[0].breakdown.payout < quotes[1].breakdown.payout
}

test "at the same price and rupees, the day at home decides and not an earlier step" {
  quotes =
    compare(Request { ..usual_request(), due: january(11) }, [himal(0, 2), himal(3, 0)]).quotes
  expect quotes.map(quote => (quote.provider, quote.days_late)) == [(1, 0), (0, 0)]
  expect quotes[0].timeline.collected > quotes[1].timeline.collected
}

test "the family travels out while the transfer is processed, and collects once both are done" {
  (processing_days, trip_days, ready, collected, arrives, days_late) =
    each((0, 2, 7, 9, 11, 1), (2, 2, 9, 9, 11, 1), (2, 3, 9, 10, 13, 3))

  request = Request { ..usual_request(), need: 50_000 }
  quote = compare(request, [himal(processing_days, trip_days)]).quotes[0]
  expect quote.breakdown.amount == 1393 and quote.days_late == days_late
  expect quote.timeline == Timeline {
    accepted: january(7),
    ready: january(ready),
    collected: january(collected),
    arrives: january(arrives),
  }
}

test "the family sets out on the day of sending, even if the provider is closed then" {
  offer = himal(0, 2)
  business_days = Calendar { weekend: [:friday, :saturday] }
  closed = Provider { ..offer, schedule: Schedule { ..offer.schedule, business_days } }
  quote = compare(Request { need: 50_000, sent: january(8), due: january(10) }, [closed]).quotes[0]
  expect quote.breakdown.amount == 1393
  expect quote.timeline == Timeline {
    accepted: january(10),
    ready: january(10),
    collected: january(10),
    arrives: january(12),
  }
}

test "a date that is worked out may be later than any that can be supplied" {
  last = Date { year: 2069, month: 12, day: 31 }
  quote = compare(Request { need: 50_000, sent: last, due: last }, [himal(2, 0)]).quotes[0]
  expect quote.breakdown.amount == 1393 and quote.days_late == 2
  expect quote.timeline.arrives == Date { year: 2070, month: 1, day: 2 }
}

fn Provider.accepting(self, per_day: TransfersPerDay) -> Provider {
  Provider { ..self, schedule: Schedule { ..@schedule, transfers_per_day: per_day } }
}

fn at_most(max_transfers: TransferCount, need: Sum) -> Request {
  Request { ..usual_request(), need, max_transfers }
}

// Each quote's provider, its count of transfers and the amount of each.
fn splits(request: Request, providers: [Provider]) -> List<(Int, Int, Int)> {
  compare(request, providers).quotes
    .map(quote => (quote.provider, quote.transfers.size, quote.transfers[0].receipt.amount))
}

test "a split lists its transfers, and is accepted with the first and ready with the last" {
  offer = provider(10, 1).accepting(2)
  quote = compare(at_most(10, 200_000), [offer]).quotes[0]
  one = receipt(offer.tariff, 1677)
  expect quote.transfers == [
    Transfer { receipt: one, accepted: january(7), ready: january(8) },
    Transfer { receipt: one, accepted: january(7), ready: january(8) },
    Transfer { receipt: one, accepted: january(8), ready: january(9) },
  ]

  expect quote.breakdown == work_forward(offer.tariff, 1677, 3) and quote.surplus == 40
  expect quote.timeline == Timeline {
    accepted: january(7),
    ready: january(9),
    collected: january(9),
    arrives: january(9),
  }
}

test "a split has to be allowed by both the worker and the provider" {
  (most, offer) = each((2, provider(10, 0).accepting(5)), (10, provider(10, 0)))
  expect compare(at_most(most, 200_000), [offer]).unavailable[0].reason == :beyond_limits
}

test "at the same total, fewer transfers win" {
  expect splits(at_most(10, 40_000), [provider(0, 0).accepting(10)]) == [(0, 1, 1000)]
}

test "a cheaper split is passed over only if it would be more days late" {
  (due, count, amount) = each((10, 4, 250), (9, 2, 505), (8, 2, 505), (7, 1, 1050), (1, 1, 1050))
  bands: List<FeeBand> = [
    FeeBand { from: 1, to: 250 },
    FeeBand { from: 251, to: 600, flat: 5 },
    FeeBand { from: 601, to: 2000, flat: 50 },
  ]

  daily = provider(0, 0).accepting(1)
  offer = Provider { ..daily, tariff: Tariff { ..daily.tariff, bands } }
  request = Request { ..at_most(10, 40_000), due: january(due) }
  expect splits(request, [offer]) == [(0, count, amount)]
}

test "a provider never arrives if every split that delivers enough would be after the year 9999" {
  days = time.days_between(january(8), Date { year: 9999, month: 12, day: 31 })
  offer = provider(0, days).accepting(1)
  expect splits(at_most(3, 160_000), [offer]) == [(0, 2, 2000)]
  expect compare(at_most(3, 160_001), [offer]).unavailable[0].reason == :never_arrives
  expect compare(at_most(3, 240_001), [offer]).unavailable[0].reason == :beyond_limits
}
