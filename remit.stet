// Compares ways to get a set sum of rupees from Qatar to a family in Nepal by a certain day.

must not panic

part proofs/remit

import time { Date }
import ./calendar { SuppliedDate, counts_keep_order }
import ./money { Amount, Rupees, Sum, TransferCount }
import ./schedule {
  Schedule, Timeline, dates_are_fixed, is_collected, is_processed, keeps_to, timelines,
}
import ./tariff {
  Breakdown, Receipt, Tariff, adds_up, delivers, follows, is_sum, receipt, smallest_amount,
  work_forward,
}

// The family has to be home with `need` by the end of `due`. The worker can pay from `sent` on.
pub data Request {
  need: Sum,
  sent: SuppliedDate,
  due: SuppliedDate,
  max_transfers: TransferCount = 1,
}

// One way to send the money. A firm that has several, such as cash and a bank deposit, is listed
// once for each.
pub data Provider { tariff: Tariff, schedule: Schedule }

pub data Transfer { receipt: Receipt, accepted: Date, ready: Date }

pub data Quote {
  // The provider's position in the caller's list.
  provider: Size,

  // These are in order, and all have the same receipt.
  transfers: List<Transfer>,
  breakdown: Breakdown,

  // How much more than the need is delivered.
  surplus: Rupees,

  // This is accepted with the first transfer, and ready with the last.
  timeline: Timeline,

  // This is 0 if the money arrives in time.
  days_late: Int,
}

// Why a provider has no quote.
pub type Reason =
  // No allowed number of transfers within its bands and limits delivers enough.
  | beyond_limits
  // Some do, but none of those would arrive by the year 9999.
  | never_arrives

// Both the worker and the provider allow this many transfers.
spec fn allows(request: Request, provider: Provider, count: Int) -> Bool {
  count == 1
    or (1 < count <= request.max_transfers and provider.schedule.transfers_per_day is not none)
}

spec fn lateness(dates: Timeline, due: Date) -> Int {
  max(dates.arrives.day_number() - due.day_number(), 0)
}

// The quote is allowed and delivers the need, and each figure and date follows the provider's
// terms.
spec fn is_right(quote: Quote, request: Request, provider: Provider) -> Bool {
  count = quote.transfers.size
  if not allows(request, provider, count) { return false }
  first_transfer = quote.transfers[0]
  last_transfer = quote.transfers[count - 1]
  quote.breakdown.delivered >= request.need
    and follows(first_transfer.receipt, provider.tariff)
    and adds_up(first_transfer.receipt)
    and is_sum(quote.breakdown, first_transfer.receipt, count, provider.tariff)
    and quote.surplus.units == quote.breakdown.delivered.units - request.need.units
    and quote.timeline.accepted == first_transfer.accepted
    and quote.timeline.ready == last_transfer.ready
    and is_collected(quote.timeline, provider.schedule, request.sent)
    and quote.days_late == lateness(quote.timeline, request.due)
    and every transfers_ahead, transfer in quote.transfers {
      transfer.receipt == first_transfer.receipt
        and is_processed(
          transfer.accepted, transfer.ready, provider.schedule, request.sent, transfers_ahead,
        )
    }
}

// No allowed split that delivers the need would rank above the quote. One that ties on these three
// is the same split.
spec fn is_best(quote: Quote, request: Request, provider: Provider) -> Bool {
  every count: Int {
    if allows(request, provider, count) { is_unbeaten_by(count, quote, request, provider) }
  }
}

spec fn is_unbeaten_by(count: Int, quote: Quote, request: Request, provider: Provider) -> Bool {
  every amount: Int {
    every dates: Timeline {
      if delivers(provider.tariff, amount, count, request.need.units)
          and keeps_to(dates, provider.schedule, request.sent, count - 1) {
        (quote.days_late, quote.breakdown.amount, quote.transfers.size)
          <= (lateness(dates, request.due), count * amount, count)
      }
    }
  }
}

spec fn can_deliver(count: Int, request: Request, provider: Provider) -> Bool {
  allows(request, provider, count)
    and any amount: Int { delivers(provider.tariff, amount, count, request.need.units) }
}

// The provider really has no quote, and this is why.
spec fn is_true_reason(reason: Reason, request: Request, provider: Provider) -> Bool {
  match reason {
    :beyond_limits => every count: Int { not can_deliver(count, request, provider) }
    :never_arrives => (any count: Int { can_deliver(count, request, provider) })
      and every count: Int {
        if can_deliver(count, request, provider) {
          every dates: Timeline {
            not keeps_to(dates, provider.schedule, request.sent, count - 1)
          }
        }
      }
  }
}

// Takes the smallest amount for each allowed number of transfers, and keeps the one that ranks
// best.
fn best_quote(request: Request, provider: Provider, position: Size) -> Quote fails Reason {
  claim if succeeds {
    result.provider == position
      and is_right(result, request, provider)
      and is_best(result, request, provider)
  }

  claim if fails :beyond_limits { is_true_reason(:beyond_limits, request, provider) }
  claim if fails :never_arrives { is_true_reason(:never_arrives, request, provider) }

  most = if provider.schedule.transfers_per_day is none { 1 } else { request.max_transfers }

  // In both lists, the item for a count of transfers is at `count - 1`.
  amounts = List.filled_by(most, at => smallest_amount(provider.tariff, request.need, at + 1))
  if amounts.all(amount => amount is none) { fail :beyond_limits }

  dates = timelines(provider.schedule, request.sent, most)
  var best: Quote? = none
  for count in 1..dates.size + 1 {
    // The best so far is a true quote, and no count that has been tried beats it.
    invariant if best is some(quote) {
      quote.provider == position and is_right(quote, request, provider)
    }

    invariant every tried in 1..count {
      if best is some(quote) {
        is_unbeaten_by(tried, quote, request, provider)
      } else {
        not can_deliver(tried, request, provider)
      }
    }

    amount = amounts[count - 1] else continue
    quote = make_quote(request, provider, position, amount, dates[..count])
    prove is_unbeaten_by(count, quote, request, provider) by {
      dates_are_fixed(provider.schedule, request.sent, dates[count - 1], count - 1)
    }

    if best is some(other) and not ranks_above(quote, other) { continue }
    best = quote
  }

  best else fail :never_arrives
}

// Quotes one transfer of `amount` for each of `dates`.
fn make_quote(
  request: Request,
  provider: Provider,
  position: Size,
  amount: Amount,
  dates: [Timeline],
) -> Quote {
  proved require allows(request, provider, dates.size)
  proved require delivers(provider.tariff, amount, dates.size, request.need.units)
  proved require every transfers_ahead, each in dates {
    keeps_to(each, provider.schedule, request.sent, transfers_ahead)
  }

  claim result.provider == position and is_right(result, request, provider)
  claim result.transfers.size == dates.size and result.breakdown.amount == dates.size * amount
  claim result.days_late == lateness(dates[dates.size - 1], request.due)

  one = receipt(provider.tariff, amount) catch _ { panic("this amount can be sent") }
  breakdown = work_forward(provider.tariff, amount, dates.size) catch _ {
    panic("these deliver the need")
  }

  last_timeline = dates[dates.size - 1]
  Quote {
    provider: position,
    transfers: dates.map(each => Transfer {
      receipt: one,
      accepted: each.accepted,
      ready: each.ready,
    }),
    breakdown,
    surplus: breakdown.delivered - request.need,
    timeline: Timeline { ..last_timeline, accepted: dates[0].accepted },
    days_late: max(time.days_between(request.due, last_timeline.arrives), 0),
  }
}

// The whole order that README.md gives, as a key whose first part to differ decides. It's written
// from the dates and the rupees that a caller sees, and shares nothing with `ranks_above`.
spec fn rank(quote: Quote, due: Date) -> (Int, Int, Int, Int, Int, Int) {
  arrives = quote.timeline.arrives.day_number()
  late = lateness(quote.timeline, due)
  sums = quote.breakdown
  (late, sums.amount, quote.transfers.size, -sums.delivered.units, arrives, quote.provider)
}

// Quotes that are in time come first, cheapest first. Late ones follow, least late first. At the
// same price, fewer transfers win, then more rupees delivered, and then the sooner arrival.
fn ranks_above(a: Quote, b: Quote) -> Bool {
  if a.days_late != b.days_late { return a.days_late < b.days_late }
  if a.breakdown.amount != b.breakdown.amount { return a.breakdown.amount < b.breakdown.amount }
  if a.transfers.size != b.transfers.size { return a.transfers.size < b.transfers.size }
  if a.surplus != b.surplus { return a.surplus > b.surplus }
  a.timeline.arrives.day_number() < b.timeline.arrives.day_number()
}

pub data Unavailable { provider: Size, reason: Reason }

// Each provider is in one of these lists. The best quote is first.
pub data Comparison { quotes: List<Quote>, unavailable: List<Unavailable> }

// Ranks a quote from each provider that can deliver the need, and says why the others can't.
export fn compare(request: Request, providers: [Provider]) -> Comparison {
  claim terminates
  claim every quote in result.quotes {
    quote.provider < providers.size
      and is_right(quote, request, providers[quote.provider])
      and is_best(quote, request, providers[quote.provider])
  }

  claim every left_out in result.unavailable {
    left_out.provider < providers.size
      and is_true_reason(left_out.reason, request, providers[left_out.provider])
  }

  claim every position in 0..providers.size {
    result.quotes.count(quote => quote.provider == position)
        + result.unavailable.count(left_out => left_out.provider == position)
      == 1
  }

  // No two quotes have the same rank, so this leaves only one order.
  claim every below in 0..result.quotes.size {
    every above in 0..below {
      rank(result.quotes[above], request.due) < rank(result.quotes[below], request.due)
    }
  }

  var quotes = List<Quote>(), unavailable = List<Unavailable>()
  for position, provider in providers {
    invariant every each: Int {
      quotes.count(quote => quote.provider == each)
          + unavailable.count(left_out => left_out.provider == each)
        == if 0 <= each < position { 1 } else { 0 }
    }

    // The sort is stable, so quotes that tie stay in this order.
    invariant every below in 0..quotes.size {
      quotes[below].provider < position
        and every above in 0..below { quotes[above].provider < quotes[below].provider }
    }

    quote = best_quote(request, provider, position) catch reason {
      unavailable.push(Unavailable { provider: position, reason })
      continue
    }

    quotes.push(quote)
  }

  quotes.sort_with(ranks_above)
  Comparison { quotes, unavailable }
}
