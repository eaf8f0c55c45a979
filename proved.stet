// Rules about more than one call, and about the harm that a quote must never do. Nothing runs
// these, and they are here to be proved.
//
// They are worded from the worker's side, and use none of the spec functions that the other
// modules' claims are written in, so that a slip in one of those can't hide here too. Only the
// lemmas that their proofs cite use them.

part proofs/proved

import time { Date }
import ./calendar { Calendar, is_open_on }
import ./money { Amount, Sum, TransferCount }
import ./remit { Provider, Request, Transfer, compare, transfers_are_in_date_order }
import ./schedule { Timeline, earlier_transfers_arrive }
import ./tariff { Receipt, Tariff, delivers, receipt, smallest_amount, work_forward }

// ---- SPEC.md's three rules ----

// 1. Each quote is the smallest whole amount that delivers at least the requested rupees through
// that provider. The first of these two says that it's enough, and the second that no less is.

// Adding up the listed transfers by hand gives the quote's total, and leaves the family with
// enough.
pub proof fn a_split_is_never_short(request: Request, providers: [Provider]) {
  claim every quote in compare(request, providers).quotes {
    tariff = providers[quote.provider].tariff
    cash = quote.transfers.sum(transfer => transfer.receipt.payout.units)
    costs = quote.transfers.size * tariff.pickup_fee.units + tariff.trip_cost.units
    quote.transfers.sum(transfer => transfer.receipt.amount) == quote.breakdown.amount
      and cash - costs == quote.breakdown.delivered.units
      and cash - costs >= request.need.units
  } by {
    equal_transfers_add_up(quote.transfers, quote.transfers[0].receipt)
  }
}

// A worker who tries amounts for himself never finds that he was overcharged, or wrongly turned
// away. If as many transfers as he was quoted, or fewer, leave the family with enough, he was
// quoted no more than their total. More transfers may be later, so `compare` itself has the claim
// on those.
pub proof fn no_better_amount_is_missed(
  request: Request,
  providers: [Provider],
  amount: Amount,
  count: TransferCount,
) {
  claim every quote in compare(request, providers).quotes {
    if count <= quote.transfers.size
        and work_forward(providers[quote.provider].tariff, amount, count) returns lines {
      lines.delivered < request.need or quote.breakdown.amount <= count * amount
    }
  } by {
    last = quote.transfers.size - 1
    dates = Timeline { ..quote.timeline, accepted: quote.transfers[last].accepted }
    if count - 1 <= last {
      earlier_transfers_arrive(
        providers[quote.provider].schedule,
        request.sent,
        dates,
        last,
        count - 1,
      )
    }
  }

  claim every left_out in compare(request, providers).unavailable {
    provider = providers[left_out.provider]
    is_allowed = count <= request.max_transfers
      and (count == 1 or provider.schedule.transfers_per_day is not none)
    if is_allowed and work_forward(provider.tariff, amount, count) returns lines {
      lines.delivered < request.need or left_out.reason is :never_arrives
    }
  }
}

// 2. Working a quote forward gives exactly the payout shown.

// Working any quote's transfers forward succeeds, and gives exactly the lines that were shown.
pub fn quotes_work_forward(request: Request, providers: [Provider]) -> Bool {
  claim never panics
  claim succeeds and result

  for quote in compare(request, providers).quotes {
    again = work_forward(
      providers[quote.provider].tariff,
      quote.transfers[0].receipt.amount,
      quote.transfers.size,
    )
    if again != quote.breakdown { return false }
    for transfer in quote.transfers {
      if receipt(providers[quote.provider].tariff, transfer.receipt.amount) != transfer.receipt {
        return false
      }
    }
  }

  true
}

// 3. An option that arrives late never ranks above one that arrives in time.

// Whatever is above a quote that is in time is in time too, and is no dearer. `compare` claims the
// whole order, which covers this, but this is in the brief's own words.
pub proof fn late_never_ranks_above_in_time(request: Request, providers: [Provider]) {
  spec quotes = compare(request, providers).quotes
  claim every below in 0..quotes.size {
    every above in 0..below {
      if quotes[below].timeline.arrives <= request.due {
        quotes[above].timeline.arrives <= request.due
          and quotes[above].breakdown.amount <= quotes[below].breakdown.amount
      }
    }
  }
}

// ---- Money ----

// The worker is never turned away at the counter, or asked to make more transfers than he allowed.
pub proof fn no_transfer_is_turned_away(request: Request, providers: [Provider]) {
  claim every quote in compare(request, providers).quotes {
    tariff = providers[quote.provider].tariff
    every transfer in quote.transfers {
      amount = transfer.receipt.amount
      tariff.min_amount <= amount <= tariff.max_amount
        and amount % tariff.amount_step == 0
        and (any band in tariff.bands { band.from <= amount <= band.to })
        and if tariff.max_payout is some(limit) { transfer.receipt.payout <= limit }
    }
  }

  claim every quote in compare(request, providers).quotes {
    1 <= quote.transfers.size <= request.max_transfers
      and if providers[quote.provider].schedule.transfers_per_day is none {
        quote.transfers.size == 1
      }
  }

  // A day with too many transfers would have two that are this far apart in the list.
  claim every quote in compare(request, providers).quotes {
    every behind in 0..quote.transfers.size {
      every ahead in 0..behind {
        if providers[quote.provider].schedule.transfers_per_day is some(most)
            and behind - ahead >= most {
          quote.transfers[ahead].accepted < quote.transfers[behind].accepted
        }
      }
    }
  } by {
    transfers_are_in_date_order(quote, providers[quote.provider], request, ahead, behind)
  }
}

// The family is never promised rupees that the provider won't pay, and never loses more to a
// rounding than it has to.
pub proof fn rounding_is_fair(tariff: Tariff, amount: Amount) {
  // The percentage fee is never under its exact value, and is less than a dirham over.
  claim if receipt(tariff, amount) returns lines {
    every band in tariff.bands {
      if band.from <= amount <= band.to {
        lines.flat_fee == band.flat
          and 0 <= lines.percent_fee.units * 100 - amount * band.percent.units < 100
      }
    }
  }

  // The payout is whole steps. The riyals left after the fees buy it, but not one step more.
  claim if receipt(tariff, amount) returns lines {
    dirhams = amount * 100 - lines.flat_fee.units - lines.percent_fee.units
    step = tariff.payout_step.units
    lines.payout.units % step == 0
      and lines.payout.units * 1_000_000 <= dirhams * tariff.rate.units
      and dirhams * tariff.rate.units < (lines.payout.units + step) * 1_000_000
  }
}

// ---- Steps ----

// A step takes nothing from the worker. An amount that is a multiple of it has the lines that it
// would have with no step.
pub proof fn a_step_costs_nothing(tariff: Tariff, amount: Amount, count: TransferCount) {
  spec stepless = Tariff { ..tariff, amount_step: 1 }
  claim if amount % tariff.amount_step == 0
      and work_forward(stepless, amount, count) returns lines {
    work_forward(tariff, amount, count) returns same and same == lines
  }
}

// The amount is the one with no step, rounded up, whenever that can be sent and is enough.
pub proof fn the_next_multiple_is_used(
  tariff: Tariff,
  need: Sum,
  count: TransferCount,
  next: Amount,
) {
  spec stepless = Tariff { ..tariff, amount_step: 1 }
  claim if smallest_amount(stepless, need, count) is some(exact)
      and next == exact.round_up(tariff.amount_step)
      and work_forward(stepless, next, count) returns lines
      and lines.delivered >= need {
    smallest_amount(tariff, need, count) is some(amount) and amount == next
  } by {
    only_multiples_deliver(tariff, next, count, need)
    if smallest_amount(tariff, need, count) is some(found) {
      only_multiples_deliver(tariff, found, count, need)
      multiples_are_a_step_apart(found, next, tariff.amount_step)
    }
  }
}

// ---- Dates ----

// The dates shown for a whole quote are those of its first and last transfers, so the next two
// promises hold for them too.
pub proof fn a_quote_spans_its_transfers(request: Request, providers: [Provider]) {
  claim every quote in compare(request, providers).quotes {
    quote.timeline.accepted == quote.transfers[0].accepted
      and quote.timeline.ready == quote.transfers[quote.transfers.size - 1].ready
  }

  claim every quote in compare(request, providers).quotes {
    every at, transfer in quote.transfers { quote.timeline.accepted <= transfer.accepted }
  } by {
    transfers_are_in_date_order(quote, providers[quote.provider], request, 0, at)
  }
}

// Money is never accepted, ready or collected on a day when that office is closed.
pub proof fn nobody_is_sent_to_a_closed_office(request: Request, providers: [Provider]) {
  claim every quote in compare(request, providers).quotes {
    every transfer in quote.transfers {
      office = providers[quote.provider].schedule.business_days
      not is_closed(office, transfer.accepted) and not is_closed(office, transfer.ready)
    }
  } by {
    office = providers[quote.provider].schedule.business_days
    open_is_not_closed(office, transfer.accepted)
    open_is_not_closed(office, transfer.ready)
  }

  claim every quote in compare(request, providers).quotes {
    not is_closed(providers[quote.provider].schedule.pickup_days, quote.timeline.collected)
  }
}

// Each transfer is handed over on or after the day of sending, has its processing days, and is
// there when the family comes.
pub proof fn no_transfer_is_left_behind(request: Request, providers: [Provider]) {
  claim every quote in compare(request, providers).quotes {
    every at, transfer in quote.transfers {
      processing_days = providers[quote.provider].schedule.processing_days
      request.sent <= transfer.accepted
        and transfer.accepted.day_number() + processing_days <= transfer.ready.day_number()
        and transfer.ready <= quote.timeline.collected
    }
  } by {
    provider = providers[quote.provider]
    transfers_are_in_date_order(quote, provider, request, at, quote.transfers.size - 1)
  }
}

// The family has time for both legs of the trip, however quickly the money is ready.
pub proof fn the_family_can_make_the_trip(request: Request, providers: [Provider]) {
  claim every quote in compare(request, providers).quotes {
    trip_days = providers[quote.provider].schedule.trip_days
    quote.timeline.collected.day_number() - request.sent.day_number() >= trip_days
      and quote.timeline.arrives.day_number() - quote.timeline.collected.day_number() == trip_days
  }
}

// Nobody is told that money is in time when it isn't, or late when it isn't.
pub proof fn in_time_means_by_the_due_date(request: Request, providers: [Provider]) {
  claim every quote in compare(request, providers).quotes {
    (quote.days_late == 0) == (quote.timeline.arrives <= request.due)
  }
}

// No quote rests on a date that may have been meant in Bikram Sambat, where 2070 began in 2013, or
// in the Hijri calendar, where 2000 is centuries away.
pub proof fn no_quote_is_from_another_calendar(request: Request, providers: [Provider]) {
  claim every quote in compare(request, providers).quotes {
    schedule = providers[quote.provider].schedule
    2000 <= request.sent.year < 2070
      and 2000 <= request.due.year < 2070
      and (every holiday in schedule.business_days.holidays { 2000 <= holiday.year < 2070 })
      and every holiday in schedule.pickup_days.holidays { 2000 <= holiday.year < 2070 }
  }
}

// This names each weekday's number again, since the code and `is_open_on` share Weekday's table.
spec fn is_closed(calendar: Calendar, date: Date) -> Bool {
  calendar.holidays.any(holiday => holiday == date) or any day in calendar.weekend {
    date.weekday() == match day {
      :monday => 1
      :tuesday => 2
      :wednesday => 3
      :thursday => 4
      :friday => 5
      :saturday => 6
      :sunday => 7
    }
  }
}
