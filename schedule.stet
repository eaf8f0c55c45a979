// When a transfer is accepted, ready, collected and brought home.

part proofs/schedule

import time { Date, DayNumber }
import ./calendar { Calendar, counts_add, is_open_day_after, shorter_searches_end_sooner }
import ./money { TransferCount }

pub type TransfersPerDay = Int where 1 <= it <= 100

pub data Schedule {
  // The days on which the provider accepts transfers and works on them.
  business_days: Calendar,

  // The business days that a transfer takes. With 0, it is ready on the day that it's accepted.
  processing_days: Size = 0,

  // The days on which the family can collect.
  pickup_days: Calendar,

  // The days that the trip to the pickup point takes each way, whether or not anything is open.
  trip_days: Size = 0,

  // How many transfers it accepts from one sender in a business day. With none, it's never split.
  transfers_per_day: TransfersPerDay? = none,
}

pub data Timeline { accepted: Date, ready: Date, collected: Date, arrives: Date }

// Follows `count` transfers that are sent from `sent` on, in order. Each timeline has the family
// collect as if that transfer were the last, so one list serves for every smaller count too. It
// stops short at the first that wouldn't arrive by the year 9999.
pub fn timelines(schedule: Schedule, sent: Date, count: TransferCount) -> List<Timeline> {
  claim result.size <= count
  claim every transfers_ahead, dates in result { keeps_to(dates, schedule, sent, transfers_ahead) }
  claim every transfers_ahead in result.size..count {
    every dates: Timeline { not keeps_to(dates, schedule, sent, transfers_ahead) }
  } by {
    if keeps_to(dates, schedule, sent, transfers_ahead) {
      earlier_transfers_arrive(schedule, sent, dates, transfers_ahead, result.size)
    }
  }

  first = first_timeline(schedule, sent) else return []
  var all: List<Timeline> = [first]
  for transfers_ahead in 1..count {
    invariant all.size == transfers_ahead

    // Each timeline so far is right for a transfer with that many ahead of it.
    invariant every at, dates in all { keeps_to(dates, schedule, sent, at) }

    next = next_timeline(schedule, sent, all[transfers_ahead - 1], transfers_ahead) else return all
    all.push(next)
  }

  all
}

fn first_timeline(schedule: Schedule, sent: Date) -> Timeline? {
  claim if result is some(dates) { keeps_to(dates, schedule, sent, 0) }
  claim if result is none {
    every dates: Timeline { not keeps_to(dates, schedule, sent, 0) }
  }

  accepted = try schedule.business_days.open_day(sent.day_number())
  ready = try schedule.business_days.open_day(accepted, skipped: schedule.processing_days)
  collect(schedule, sent, accepted, ready)
}

// Follows a transfer that has others ahead of it, the last of which is `previous`.
fn next_timeline(
  schedule: Schedule,
  sent: Date,
  previous: Timeline,
  transfers_ahead: TransferCount,
) -> Timeline? {
  proved require keeps_to(previous, schedule, sent, transfers_ahead - 1)
  claim if result is some(dates) { keeps_to(dates, schedule, sent, transfers_ahead) }
  claim if result is none {
    every dates: Timeline { not keeps_to(dates, schedule, sent, transfers_ahead) }
  }

  if transfers_ahead % (schedule.transfers_per_day else 1) != 0 { return previous }

  // That day is full, so both steps move on by one business day. Counting the processing days again
  // would give the same answer, but there can be millions of them.
  proof both_steps_move_on(schedule, sent, previous, transfers_ahead)
  accepted = try schedule.business_days.open_day(previous.accepted.day_number(), skipped: 1)
  ready = try schedule.business_days.open_day(previous.ready.day_number(), skipped: 1)
  collect(schedule, sent, accepted, ready)
}

// Adds the family's steps to the provider's. Returns none if they wouldn't be home by the year
// 9999.
fn collect(schedule: Schedule, sent: Date, accepted: DayNumber, ready: DayNumber) -> Timeline? {
  // The family sets out on the day of sending, so they travel while the transfer is processed.
  reached = try DayNumber.of(sent.day_number() + schedule.trip_days)
  collected = try schedule.pickup_days.open_day(max(ready, reached))
  arrives = try DayNumber.of(collected + schedule.trip_days)
  Timeline {
    accepted: Date.from_day_number(accepted),
    ready: Date.from_day_number(ready),
    collected: Date.from_day_number(collected),
    arrives: Date.from_day_number(arrives),
  }
}

// The terms that the claims above are written in.

// Each step is on the first day that the schedule allows it, with that many transfers ahead.
pub spec fn keeps_to(
  dates: Timeline,
  schedule: Schedule,
  sent: Date,
  transfers_ahead: Int,
) -> Bool {
  is_processed(dates.accepted, dates.ready, schedule, sent, transfers_ahead)
    and is_collected(dates, schedule, sent)
}

// The provider accepts a transfer once those ahead of it have filled as many business days as they
// can, and has it ready its processing days after that.
pub spec fn is_processed(
  accepted: Date,
  ready: Date,
  schedule: Schedule,
  sent: Date,
  transfers_ahead: Int,
) -> Bool {
  office = schedule.business_days
  filled = transfers_ahead / (schedule.transfers_per_day else 1)
  is_open_day_after(office, sent.day_number(), filled, accepted.day_number())
    and is_open_day_after(
      office,
      accepted.day_number(),
      schedule.processing_days,
      ready.day_number(),
    )
}

// The family collects on the first day that they can, and then makes the trip home.
pub spec fn is_collected(dates: Timeline, schedule: Schedule, sent: Date) -> Bool {
  collected = dates.collected.day_number()
  reached = sent.day_number() + schedule.trip_days
  is_open_day_after(schedule.pickup_days, max(dates.ready.day_number(), reached), 0, collected)
    and dates.arrives.day_number() == collected + schedule.trip_days
}
