// Lemmas about counting open days. None of this runs.

part of calendar

// No two open days have the same count before them, so a count picks out one day.
proof fn open_days_grow(calendar: Calendar, from: Int, day: Int, later_day: Int) {
  decreases max(later_day - day, 0)
  claim if from <= day < later_day and is_open_on(calendar, day) {
    open_days(calendar, from, day) < open_days(calendar, from, later_day)
  }

  if day < later_day { open_days_grow(calendar, from, day, later_day - 1) }
}

// Counting on from an open day is the same as counting further from the start.
pub proof fn counts_add(
  calendar: Calendar,
  from: Int,
  skipped: Int,
  middle: Int,
  more: Int,
  day: Int,
) {
  claim if more >= 0 and is_open_day_after(calendar, from, skipped, middle) {
    is_open_day_after(calendar, middle, more, day)
      == is_open_day_after(calendar, from, skipped + more, day)
  }
}

// Starting no earlier and skipping no fewer never finds an earlier day.
pub proof fn counts_keep_order(
  calendar: Calendar,
  from: Int,
  day: Int,
  later_from: Int,
  later_day: Int,
) {
  claim if from <= later_from <= later_day < day and is_open_on(calendar, later_day) {
    open_days(calendar, later_from, later_day) < open_days(calendar, from, day)
  }
}

// If a search finds `day`, one that starts no later and skips no more finds that day or an earlier
// one.
pub proof fn shorter_searches_end_sooner(
  calendar: Calendar,
  from: DayNumber,
  skipped: Size,
  later_from: Int,
  more: Int,
  day: DayNumber,
) {
  require from <= later_from, skipped <= more, is_open_day_after(calendar, later_from, more, day)
  claim calendar.open_day(from, skipped) is some(found) and found <= day
}
