// When a transfer is accepted, ready, collected and brought home.

import time { Date, DayNumber }
import ./money { TransferCount }

// The numbers are those of `Date.weekday`.
pub table Weekday | number: Int {
  monday          | 1
  tuesday         | 2
  wednesday       | 3
  thursday        | 4
  friday          | 5
  saturday        | 6
  sunday          | 7
}

// Qatar also uses the Hijri calendar, which is nearly six centuries behind. Taken as Gregorian, a
// day of sending in it would put every quote in time.
export const first_accepted_year = 2000

// Nepal's own calendar, Bikram Sambat, is about 57 years ahead. Taken as Gregorian, a due date in
// it would put every quote in time, and a holiday would close nothing.
export const first_refused_year = 2070

// A date that comes from the caller. One that is worked out from it may be later.
pub type SuppliedDate = Date where first_accepted_year <= it.year < first_refused_year

// The days on which an office is closed. The lists may be in any order, and may have repeats.
pub data Calendar { weekend: List<Weekday> = [], holidays: List<SuppliedDate> = [] }
  where Weekday.all.any(day => not weekend.has(day))

fn Calendar.is_open(self, day: DayNumber) -> Bool {
  claim result == is_open_on(self, day)

  // `has` would need this to be a SuppliedDate, and it may be too late for one.
  date = Date.from_day_number(day)
  not @weekend.any(closed => closed.number == date.weekday())
    and not @holidays.any(holiday => holiday == date)
}

// Day 0, which is 1970-01-01, was a Thursday.
pub spec fn is_open_on(calendar: Calendar, day: Int) -> Bool {
  (every closed in calendar.weekend { closed.number != (day + 3).floor_mod(7) + 1 })
    and every holiday in calendar.holidays { holiday.day_number() != day }
}

// How many of the days in `from..to` are open.
pub spec fn open_days(calendar: Calendar, from: Int, to: Int) -> Int {
  decreases max(to - from, 0)
  claim 0 <= result <= max(to - from, 0)

  if to <= from { return 0 }
  open_days(calendar, from, to - 1) + if is_open_on(calendar, to - 1) { 1 } else { 0 }
}

// No two open days have the same count before them, so a count picks out one day.
proof fn open_days_grow(calendar: Calendar, from: Int, day: Int, later: Int) {
  decreases max(later - day, 0)
  claim if from <= day < later and is_open_on(calendar, day) {
    open_days(calendar, from, day) < open_days(calendar, from, later)
  }

  if day < later { open_days_grow(calendar, from, day, later - 1) }
}

// `day` is open, and there are just `skipped` open days from `from` until it.
pub spec fn is_open_day_after(calendar: Calendar, from: Int, skipped: Int, day: Int) -> Bool {
  from <= day and is_open_on(calendar, day) and open_days(calendar, from, day) == skipped
}

// Counting on from an open day is the same as counting further from the start.
proof fn counts_add(calendar: Calendar, from: Int, skipped: Int, middle: Int, more: Int, day: Int) {
  claim if more >= 0 and is_open_day_after(calendar, from, skipped, middle) {
    is_open_day_after(calendar, middle, more, day)
      == is_open_day_after(calendar, from, skipped + more, day)
  }
}

// Starting no earlier and skipping no fewer never finds an earlier day.
pub proof fn counts_keep_order(
  calendar: Calendar,
  from: Int,
  day: Int,
  later_from: Int,
  later_day: Int,
) {
  claim if from <= later_from <= later_day < day and is_open_on(calendar, later_day) {
    open_days(calendar, later_from, later_day) < open_days(calendar, from, day)
  }
}

// The day number of 9999-12-31, after which there are no Dates.
const last_day = 2_932_896

// Returns the first open day on or after `from`, once `skipped` open days have gone by.
fn Calendar.open_day(self, from: DayNumber, skipped: Size = 0) -> DayNumber? {
  claim if result is some(day) { is_open_day_after(self, from, skipped, day) }
  claim every day: DayNumber {
    if is_open_day_after(self, from, skipped, day) { result == day }
  } by {
    // A day before the one returned has too few open days behind it, and a later one too many.
    open_days_grow(self, from, day, result else last_day + 1)
  }

  claim if result is none { open_days(self, from, last_day + 1) <= skipped }

  var seen = 0
  for day in from..last_day + 1 {
    // The count never passes `skipped`, so the day that we stop at is the first that fits.
    invariant seen == open_days(self, from, day) and seen <= skipped

    if not @is_open(day) { continue }
    if seen == skipped { return day }
    seen += 1
  }

  none
}

// If a search finds `day`, one that starts no later and skips no more finds that day or an earlier
// one.
proof fn shorter_searches_end_sooner(
  calendar: Calendar,
  from: DayNumber,
  skipped: Size,
  later: Int,
  more: Int,
  day: DayNumber,
) {
  require from <= later, skipped <= more, is_open_day_after(calendar, later, more, day)
  claim calendar.open_day(from, skipped) is some(found) and found <= day
}

pub type TransfersPerDay = Int where 1 <= it <= 100

pub data Schedule {
  // The days on which the provider accepts transfers and works on them.
  business_days: Calendar,

  // The business days that a transfer takes. With 0, it is ready on the day that it's accepted.
  processing_days: Size = 0,

  // The days on which the family can collect.
  pickup_days: Calendar,

  // The days that the trip to the pickup point takes each way, whether or not anything is open.
  trip_days: Size = 0,

  // How many transfers it accepts from one sender in a business day. With none, it's never split.
  transfers_per_day: TransfersPerDay? = none,
}

pub data Timeline { accepted: Date, ready: Date, collected: Date, arrives: Date }

// The provider accepts a transfer once the `earlier` ones have filled as many business days as they
// can, and has it ready its processing days after that.
pub spec fn is_processed(
  accepted: Date,
  ready: Date,
  schedule: Schedule,
  sent: Date,
  earlier: Int,
) -> Bool {
  office = schedule.business_days
  filled = earlier / (schedule.transfers_per_day else 1)
  is_open_day_after(office, sent.day_number(), filled, accepted.day_number())
    and is_open_day_after(
      office,
      accepted.day_number(),
      schedule.processing_days,
      ready.day_number(),
    )
}

// The family collects on the first day that they can, and then makes the trip home.
pub spec fn is_collected(dates: Timeline, schedule: Schedule, sent: Date) -> Bool {
  collected = dates.collected.day_number()
  reached = sent.day_number() + schedule.trip_days
  is_open_day_after(schedule.pickup_days, max(dates.ready.day_number(), reached), 0, collected)
    and dates.arrives.day_number() == collected + schedule.trip_days
}

// Each step is on the first day that the schedule allows it, if `earlier` transfers go first.
pub spec fn keeps_to(dates: Timeline, schedule: Schedule, sent: Date, earlier: Int) -> Bool {
  is_processed(dates.accepted, dates.ready, schedule, sent, earlier)
    and is_collected(dates, schedule, sent)
}

// The schedule leaves no choice of dates.
pub proof fn dates_are_fixed(schedule: Schedule, sent: Date, dates: Timeline, earlier: Size) {
  require keeps_to(dates, schedule, sent, earlier)
  claim every other: Timeline {
    if keeps_to(other, schedule, sent, earlier) { other == dates }
  }

  office = schedule.business_days
  accepted = dates.accepted.day_number()
  ready = dates.ready.day_number()
  reached = sent.day_number() + schedule.trip_days
  prove office.open_day(sent.day_number(), earlier / (schedule.transfers_per_day else 1))
    == accepted
  prove office.open_day(accepted, schedule.processing_days) == ready
  prove schedule.pickup_days.open_day(max(ready, reached)) == dates.collected.day_number()
}

// If a transfer arrives, so does one that has fewer before it, and no later.
pub proof fn earlier_transfers_arrive(
  schedule: Schedule,
  sent: Date,
  dates: Timeline,
  earlier: Int,
  fewer: Size,
) {
  require fewer <= earlier, keeps_to(dates, schedule, sent, earlier)
  claim any sooner: Timeline {
    keeps_to(sooner, schedule, sent, fewer) and sooner.arrives <= dates.arrives
  }

  office = schedule.business_days
  per_day = schedule.transfers_per_day else 1
  start = sent.day_number()
  shorter_searches_end_sooner(
    office,
    start,
    fewer / per_day,
    start,
    earlier / per_day,
    dates.accepted.day_number(),
  )
  accepted = office.open_day(start, fewer / per_day) else return

  days = schedule.processing_days
  shorter_searches_end_sooner(
    office,
    accepted,
    days,
    dates.accepted.day_number(),
    days,
    dates.ready.day_number(),
  )
  ready = office.open_day(accepted, days) else return

  reached = start + schedule.trip_days
  later = max(dates.ready.day_number(), reached)
  shorter_searches_end_sooner(
    schedule.pickup_days,
    max(ready, reached),
    0,
    later,
    0,
    dates.collected.day_number(),
  )
  sooner = collect(schedule, sent, accepted, ready) else return
  prove keeps_to(sooner, schedule, sent, fewer) and sooner.arrives <= dates.arrives
}

// Follows `count` transfers that are sent from `sent` on, in order. Each timeline has the family
// collect as if that transfer were the last, so one list serves for every smaller count too. It
// stops short at the first that wouldn't arrive by the year 9999.
pub fn timelines(schedule: Schedule, sent: Date, count: TransferCount) -> List<Timeline> {
  claim result.size <= count
  claim every earlier, dates in result { keeps_to(dates, schedule, sent, earlier) }
  claim every earlier in result.size..count {
    every dates: Timeline { not keeps_to(dates, schedule, sent, earlier) }
  } by {
    if keeps_to(dates, schedule, sent, earlier) {
      earlier_transfers_arrive(schedule, sent, dates, earlier, result.size)
    }
  }

  first = first_timeline(schedule, sent) else return []
  var all: List<Timeline> = [first]
  for earlier in 1..count {
    invariant all.size == earlier

    // Each timeline so far is right for a transfer with that many ahead of it.
    invariant every at, dates in all { keeps_to(dates, schedule, sent, at) }

    next = next_timeline(schedule, sent, all[earlier - 1], earlier) else return all
    all.push(next)
  }

  all
}

fn first_timeline(schedule: Schedule, sent: Date) -> Timeline? {
  claim if result is some(dates) { keeps_to(dates, schedule, sent, 0) }
  claim if result is none {
    every dates: Timeline { not keeps_to(dates, schedule, sent, 0) }
  }

  accepted = try schedule.business_days.open_day(sent.day_number())
  ready = try schedule.business_days.open_day(accepted, skipped: schedule.processing_days)
  collect(schedule, sent, accepted, ready)
}

// Follows the transfer that has `earlier` others before it, the last of which is `previous`.
fn next_timeline(
  schedule: Schedule,
  sent: Date,
  previous: Timeline,
  earlier: TransferCount,
) -> Timeline? {
  proved require keeps_to(previous, schedule, sent, earlier - 1)
  claim if result is some(dates) { keeps_to(dates, schedule, sent, earlier) }
  claim if result is none {
    every dates: Timeline { not keeps_to(dates, schedule, sent, earlier) }
  }

  if earlier % (schedule.transfers_per_day else 1) != 0 { return previous }

  // That day is full, so both steps move on by one business day. Counting the processing days again
  // would give the same answer, but there can be millions of them.
  proof both_steps_move_on(schedule, sent, previous, earlier)
  accepted = try schedule.business_days.open_day(previous.accepted.day_number(), skipped: 1)
  ready = try schedule.business_days.open_day(previous.ready.day_number(), skipped: 1)
  collect(schedule, sent, accepted, ready)
}

proof fn both_steps_move_on(
  schedule: Schedule,
  sent: Date,
  previous: Timeline,
  earlier: TransferCount,
) {
  spec office = schedule.business_days
  spec per_day = schedule.transfers_per_day else 1
  spec days = schedule.processing_days
  spec accepted = previous.accepted.day_number()
  spec ready = previous.ready.day_number()

  require keeps_to(previous, schedule, sent, earlier - 1), earlier % per_day == 0

  claim every dates: Timeline {
    is_processed(dates.accepted, dates.ready, schedule, sent, earlier)
      == (is_open_day_after(office, accepted, 1, dates.accepted.day_number())
        and is_open_day_after(office, ready, 1, dates.ready.day_number()))
  } by {
    counts_add(
      office,
      sent.day_number(),
      (earlier - 1) / per_day,
      accepted,
      1,
      dates.accepted.day_number(),
    )
    counts_add(office, accepted, 1, dates.accepted.day_number(), days, dates.ready.day_number())
    counts_add(office, accepted, days, ready, 1, dates.ready.day_number())
  }
}

// Adds the family's steps to the provider's. Returns none if they wouldn't be home by the year
// 9999.
fn collect(schedule: Schedule, sent: Date, accepted: DayNumber, ready: DayNumber) -> Timeline? {
  // The family sets out on the day of sending, so they travel while the transfer is processed.
  reached = try DayNumber.of(sent.day_number() + schedule.trip_days)
  collected = try schedule.pickup_days.open_day(max(ready, reached))
  arrives = try DayNumber.of(collected + schedule.trip_days)
  Timeline {
    accepted: Date.from_day_number(accepted),
    ready: Date.from_day_number(ready),
    collected: Date.from_day_number(collected),
    arrives: Date.from_day_number(arrives),
  }
}
