// The days on which an office is open, and the dates that a caller may supply.

part proofs/calendar

import time { Date, DayNumber }

// The numbers are those of `Date.weekday`.
pub table Weekday | number: Int {
  monday          | 1
  tuesday         | 2
  wednesday       | 3
  thursday        | 4
  friday          | 5
  saturday        | 6
  sunday          | 7
}

// Qatar also uses the Hijri calendar, which is nearly six centuries behind. Taken as Gregorian, a
// day of sending in it would put every quote in time.
export const first_accepted_year = 2000

// Nepal's own calendar, Bikram Sambat, is about 57 years ahead. Taken as Gregorian, a due date in
// it would put every quote in time, and a holiday would close nothing.
export const first_refused_year = 2070

// A date that comes from the caller. One that is worked out from it may be later.
pub type SuppliedDate = Date where first_accepted_year <= it.year < first_refused_year

// The days on which an office is closed. The lists may be in any order, and may have repeats.
pub data Calendar { weekend: List<Weekday> = [], holidays: List<SuppliedDate> = [] }
  where Weekday.all.any(day => not weekend.has(day))

fn Calendar.is_open(self, day: DayNumber) -> Bool {
  claim result == is_open_on(self, day)

  // `has` would need this to be a SuppliedDate, and it may be too late for one.
  date = Date.from_day_number(day)
  not @weekend.any(closed => closed.number == date.weekday())
    and not @holidays.any(holiday => holiday == date)
}

// The day number of 9999-12-31, after which there are no Dates.
const last_day = 2_932_896

// Returns the first open day on or after `from`, once `skipped` open days have gone by.
pub fn Calendar.open_day(self, from: DayNumber, skipped: Size = 0) -> DayNumber? {
  claim if result is some(day) { is_open_day_after(self, from, skipped, day) }
  claim every day: DayNumber {
    if is_open_day_after(self, from, skipped, day) { result == day }
  } by {
    // A day before the one returned has too few open days behind it, and a later one too many.
    open_days_grow(self, from, day, result else last_day + 1)
  }

  claim if result is none { open_days(self, from, last_day + 1) <= skipped }

  var seen = 0
  for day in from..last_day + 1 {
    // The count never passes `skipped`, so the day that we stop at is the first that fits.
    invariant seen == open_days(self, from, day) and seen <= skipped

    if not @is_open(day) { continue }
    if seen == skipped { return day }
    seen += 1
  }

  none
}

// The terms that the claims above are written in.

// Day 0, which is 1970-01-01, was a Thursday.
pub spec fn is_open_on(calendar: Calendar, day: Int) -> Bool {
  (every closed in calendar.weekend { closed.number != (day + 3).floor_mod(7) + 1 })
    and every holiday in calendar.holidays { holiday.day_number() != day }
}

// How many of the days in `from..to` are open.
pub spec fn open_days(calendar: Calendar, from: Int, to: Int) -> Int {
  decreases max(to - from, 0)
  claim 0 <= result <= max(to - from, 0)

  if to <= from { return 0 }
  open_days(calendar, from, to - 1) + if is_open_on(calendar, to - 1) { 1 } else { 0 }
}

// `day` is open, and there are just `skipped` open days from `from` until it.
pub spec fn is_open_day_after(calendar: Calendar, from: Int, skipped: Int, day: Int) -> Bool {
  from <= day and is_open_on(calendar, day) and open_days(calendar, from, day) == skipped
}
