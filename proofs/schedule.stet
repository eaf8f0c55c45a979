// Lemmas about timelines. None of this runs.

part of schedule

// The schedule leaves no choice of dates.
pub proof fn dates_are_fixed(
  schedule: Schedule,
  sent: Date,
  dates: Timeline,
  transfers_ahead: Size,
) {
  require keeps_to(dates, schedule, sent, transfers_ahead)
  claim every other: Timeline {
    if keeps_to(other, schedule, sent, transfers_ahead) { other == dates }
  }

  office = schedule.business_days
  accepted = dates.accepted.day_number()
  ready = dates.ready.day_number()
  reached = sent.day_number() + schedule.trip_days
  prove office.open_day(sent.day_number(), transfers_ahead / (schedule.transfers_per_day else 1))
    == accepted
  prove office.open_day(accepted, schedule.processing_days) == ready
  prove schedule.pickup_days.open_day(max(ready, reached)) == dates.collected.day_number()
}

// If a transfer arrives, so does one that has fewer before it, and no later.
pub proof fn earlier_transfers_arrive(
  schedule: Schedule,
  sent: Date,
  dates: Timeline,
  transfers_ahead: Int,
  fewer_ahead: Size,
) {
  require fewer_ahead <= transfers_ahead, keeps_to(dates, schedule, sent, transfers_ahead)
  claim any sooner: Timeline {
    keeps_to(sooner, schedule, sent, fewer_ahead) and sooner.arrives <= dates.arrives
  }

  office = schedule.business_days
  per_day = schedule.transfers_per_day else 1
  start = sent.day_number()
  shorter_searches_end_sooner(
    office,
    start,
    fewer_ahead / per_day,
    start,
    transfers_ahead / per_day,
    dates.accepted.day_number(),
  )
  accepted = office.open_day(start, fewer_ahead / per_day) else return

  days = schedule.processing_days
  shorter_searches_end_sooner(
    office,
    accepted,
    days,
    dates.accepted.day_number(),
    days,
    dates.ready.day_number(),
  )
  ready = office.open_day(accepted, days) else return

  reached = start + schedule.trip_days
  could_collect = max(dates.ready.day_number(), reached)
  shorter_searches_end_sooner(
    schedule.pickup_days,
    max(ready, reached),
    0,
    could_collect,
    0,
    dates.collected.day_number(),
  )
  sooner = collect(schedule, sent, accepted, ready) else return
  prove keeps_to(sooner, schedule, sent, fewer_ahead) and sooner.arrives <= dates.arrives
}

// Once a day is full, the next transfer is accepted and ready one business day after the previous.
proof fn both_steps_move_on(
  schedule: Schedule,
  sent: Date,
  previous: Timeline,
  transfers_ahead: TransferCount,
) {
  spec office = schedule.business_days
  spec per_day = schedule.transfers_per_day else 1
  spec days = schedule.processing_days
  spec accepted = previous.accepted.day_number()
  spec ready = previous.ready.day_number()

  require keeps_to(previous, schedule, sent, transfers_ahead - 1), transfers_ahead % per_day == 0

  claim every dates: Timeline {
    is_processed(dates.accepted, dates.ready, schedule, sent, transfers_ahead)
      == (is_open_day_after(office, accepted, 1, dates.accepted.day_number())
        and is_open_day_after(office, ready, 1, dates.ready.day_number()))
  } by {
    counts_add(
      office,
      sent.day_number(),
      (transfers_ahead - 1) / per_day,
      accepted,
      1,
      dates.accepted.day_number(),
    )
    counts_add(office, accepted, 1, dates.accepted.day_number(), days, dates.ready.day_number())
    counts_add(office, accepted, days, ready, 1, dates.ready.day_number())
  }
}
