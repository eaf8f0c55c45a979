// Compares ways to get a set sum of rupees from Qatar to a family in Nepal by a certain day.

must not panic

import time { Date }
import ./money { Rupees, Sum }
import ./schedule { Schedule, SuppliedDate, Timeline, keeps_to, timelines }
import ./tariff {
  Breakdown, Receipt, Tariff, adds_up, delivers, follows, is_sum, smallest_amount, work_forward,
}

// The family has to be home with `need` by the end of `due`. The worker can pay on `sent`.
pub data Request { need: Sum, sent: SuppliedDate, due: SuppliedDate }

// One way to send the money. A firm that has several, such as cash and a bank deposit, is listed
// once for each.
pub data Provider { tariff: Tariff, schedule: Schedule }

pub data Quote {
  // The provider's position in the caller's list.
  provider: Size,
  breakdown: Breakdown,

  // How much more than the need is delivered.
  surplus: Rupees,
  timeline: Timeline,

  // This is 0 if the money arrives in time.
  days_late: Int,
}

// Why a provider has no quote.
pub type Reason =
  // No amount within its bands and limits delivers enough.
  | beyond_limits
  // The money wouldn't arrive by the year 9999.
  | never_arrives

// All that a quote promises.
spec fn is_right(quote: Quote, request: Request, provider: Provider) -> Bool {
  lines = quote.breakdown
  lines.delivered >= request.need
    and (every less in 0..lines.amount {
      not delivers(provider.tariff, less, 1, request.need.units)
    })
    and (any one: Receipt {
      follows(one, provider.tariff) and adds_up(one) and is_sum(lines, one, 1, provider.tariff)
    })
    and quote.surplus.units == lines.delivered.units - request.need.units
    and keeps_to(quote.timeline, provider.schedule, request.sent, 0)
    and quote.days_late == max(quote.timeline.arrives.day_number() - request.due.day_number(), 0)
}

spec fn is_true(reason: Reason, request: Request, provider: Provider) -> Bool {
  match reason {
    :beyond_limits => every amount: Int {
      not delivers(provider.tariff, amount, 1, request.need.units)
    }
    :never_arrives => every dates: Timeline {
      not keeps_to(dates, provider.schedule, request.sent, 0)
    }
  }
}

fn make_quote(request: Request, provider: Provider, position: Size) -> Quote fails Reason {
  claim if succeeds {
    result.provider == position and is_right(result, request, provider)
  }

  claim if fails :beyond_limits { is_true(:beyond_limits, request, provider) }
  claim if fails :never_arrives { is_true(:never_arrives, request, provider) }

  amount = smallest_amount(provider.tariff, request.need) else fail :beyond_limits
  breakdown = work_forward(provider.tariff, amount) catch _ { panic("this amount can be sent") }
  dates = timelines(provider.schedule, request.sent, 1).first() else fail :never_arrives
  Quote {
    provider: position,
    breakdown,
    surplus: breakdown.delivered - request.need,
    timeline: dates,
    days_late: max(time.days_between(request.due, dates.arrives), 0),
  }
}

// The whole order that README.md gives, as a key whose first part to differ decides. It's written
// from the dates and the rupees that a caller sees, and shares nothing with `ranks_above`.
spec fn rank(quote: Quote, due: Date) -> (Int, Int, Int, Int, Int) {
  arrives = quote.timeline.arrives.day_number()
  lateness = max(arrives - due.day_number(), 0)
  (lateness, quote.breakdown.amount, -quote.breakdown.delivered.units, arrives, quote.provider)
}

// Quotes that are in time come first, cheapest first. Late ones follow, least late first. At the
// same price, the quote that delivers more wins, and then the one that arrives sooner.
fn ranks_above(a: Quote, b: Quote) -> Bool {
  if a.days_late != b.days_late { return a.days_late < b.days_late }
  if a.breakdown.amount != b.breakdown.amount { return a.breakdown.amount < b.breakdown.amount }
  if a.surplus != b.surplus { return a.surplus > b.surplus }
  a.timeline.arrives.day_number() < b.timeline.arrives.day_number()
}

pub data Unavailable { provider: Size, reason: Reason }

// Each provider is in one of these lists. The best quote is first.
pub data Comparison { quotes: List<Quote>, unavailable: List<Unavailable> }

// Ranks a quote from each provider that can deliver the need, and says why the others can't.
export fn compare(request: Request, providers: [Provider]) -> Comparison {
  claim terminates
  claim every quote in result.quotes {
    quote.provider < providers.size and is_right(quote, request, providers[quote.provider])
  }

  claim every left_out in result.unavailable {
    left_out.provider < providers.size
      and is_true(left_out.reason, request, providers[left_out.provider])
  }

  claim every position in 0..providers.size {
    result.quotes.count(quote => quote.provider == position)
        + result.unavailable.count(left_out => left_out.provider == position)
      == 1
  }

  // A late option is never above one that is in time, and nor is a dearer one.
  claim every below in 0..result.quotes.size {
    every above in 0..below {
      if result.quotes[below].timeline.arrives <= request.due {
        result.quotes[above].timeline.arrives <= request.due
          and result.quotes[above].breakdown.amount <= result.quotes[below].breakdown.amount
      }
    }
  }

  // No two quotes have the same rank, so this leaves only one order.
  claim every below in 0..result.quotes.size {
    every above in 0..below {
      rank(result.quotes[above], request.due) < rank(result.quotes[below], request.due)
    }
  }

  var quotes = List<Quote>(), unavailable = List<Unavailable>()
  for position, provider in providers {
    invariant every each: Int {
      quotes.count(quote => quote.provider == each)
          + unavailable.count(left_out => left_out.provider == each)
        == if 0 <= each < position { 1 } else { 0 }
    }

    // The sort is stable, so quotes that tie stay in this order.
    invariant every later in 0..quotes.size {
      quotes[later].provider < position
        and every earlier in 0..later { quotes[earlier].provider < quotes[later].provider }
    }

    quote = make_quote(request, provider, position) catch reason {
      unavailable.push(Unavailable { provider: position, reason })
      continue
    }

    quotes.push(quote)
  }

  quotes.sort_with(ranks_above)
  Comparison { quotes, unavailable }
}
