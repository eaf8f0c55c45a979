package remit

// #include "lib/remit.h"
import "C"

import (
	"fmt"
	"strings"
	"time"
)

// Date is a Gregorian day with no time or zone. It's written as 2027-01-31. Compare refuses one before
// 2000, which may be Hijri. It also refuses one in 2070 or later, which may be in Bikram Sambat, though
// the dates that it works out can be that late.
type Date struct {
	Year  int
	Month time.Month
	Day   int
}

func ParseDate(text string) (Date, error) {
	if t, err := time.Parse(time.DateOnly, text); err == nil {
		return Date{t.Year(), t.Month(), t.Day()}, nil
	}
	// Other calendars have days that Go can't read, such as 1448-02-30 and 2083-03-32.
	if year, ok := guessYear(text); ok {
		if err := wrongCalendar(text, year); err != nil {
			return Date{}, err
		}
	}
	return Date{}, fmt.Errorf("%q isn't a date such as 2027-01-31", text)
}

// guessYear reads the number before the first hyphen. A year has at least four digits, so 08-01-2027
// has none.
func guessYear(text string) (year int, ok bool) {
	_, err := fmt.Sscanf(text, "%d-", &year)
	return year, err == nil && strings.Index(text, "-") >= 4
}

// wrongCalendar explains why the library refuses a date in this year. It returns nil for a year that
// is accepted.
func wrongCalendar[Written Date | string](date Written, year int) error {
	switch {
	case year < C.remit_first_accepted_year:
		return fmt.Errorf("%q is refused: dates must be Gregorian and from %d on, and not in the Hijri calendar",
			date, C.remit_first_accepted_year)
	case year >= C.remit_first_refused_year:
		return fmt.Errorf("%q is refused: dates must be Gregorian and before %d, and not in Bikram Sambat",
			date, C.remit_first_refused_year)
	}
	return nil
}

func (d Date) String() string { return fmt.Sprintf("%04d-%02d-%02d", d.Year, d.Month, d.Day) }

func (d Date) MarshalText() ([]byte, error) { return []byte(d.String()), nil }

func (d *Date) UnmarshalText(text []byte) (err error) {
	*d, err = ParseDate(string(text))
	return err
}

// Calendar lists the days on which an office is closed, in any order. It has to open on at least one
// day of the week.
type Calendar struct {
	Weekend  []time.Weekday
	Holidays []Date
}

// Schedule says how long a transfer takes.
type Schedule struct {
	BusinessDays   Calendar // When the provider accepts transfers and works on them.
	ProcessingDays int64    // In business days. With 0, it's ready on the day that it's accepted.
	PickupDays     Calendar // When the family can collect.
	TripDays       int64    // The days that the trip to the pickup point takes, each way.

	// How many transfers the provider accepts from one sender in a business day, from 1 to 100. With 0,
	// it's never split.
	TransfersPerDay int
}

// Timeline has the day of each step. The family is home with the money on Arrives.
type Timeline struct{ Accepted, Ready, Collected, Arrives Date }

func (c *call) schedule(s Schedule) C.remit_Schedule {
	return C.remit_Schedule{
		business_days:     c.calendar(s.BusinessDays),
		processing_days:   C.int64_t(s.ProcessingDays),
		pickup_days:       c.calendar(s.PickupDays),
		trip_days:         C.int64_t(s.TripDays),
		transfers_per_day: C.remit_IntOrNone{is_some: s.TransfersPerDay != 0, value: C.int64_t(s.TransfersPerDay)},
	}
}

func (c *call) calendar(calendar Calendar) (lent C.remit_Calendar) {
	lent.weekend.data, lent.weekend.size = lend(c, calendar.Weekend, cWeekday)
	lent.holidays.data, lent.holidays.size = lend(c, calendar.Holidays, cDate)
	return lent
}

var weekdays = [...]C.remit_Weekday{
	time.Monday:    C.remit_Weekday_monday,
	time.Tuesday:   C.remit_Weekday_tuesday,
	time.Wednesday: C.remit_Weekday_wednesday,
	time.Thursday:  C.remit_Weekday_thursday,
	time.Friday:    C.remit_Weekday_friday,
	time.Saturday:  C.remit_Weekday_saturday,
	time.Sunday:    C.remit_Weekday_sunday,
}

// checkWeekdays refuses a weekday that doesn't exist, since the library can't be given one. If there
// are several, it gives the last.
func (s Schedule) checkWeekdays() (last error) {
	for _, weekend := range [][]time.Weekday{s.BusinessDays.Weekend, s.PickupDays.Weekend} {
		for _, day := range weekend {
			if day < time.Sunday || day > time.Saturday {
				last = fmt.Errorf("%d isn't a valid Weekday", day)
			}
		}
	}
	return last
}

// cWeekday needs a day that has passed checkWeekdays.
func cWeekday(day time.Weekday) C.remit_Weekday { return weekdays[day] }

func cDate(d Date) C.remit_Date {
	return C.remit_Date{year: C.int64_t(d.Year), month: C.int64_t(d.Month), day: C.int64_t(d.Day)}
}

func goDate(d C.remit_Date) Date { return Date{int(d.year), time.Month(d.month), int(d.day)} }

func goTimeline(t C.remit_Timeline) Timeline {
	return Timeline{
		Accepted:  goDate(t.accepted),
		Ready:     goDate(t.ready),
		Collected: goDate(t.collected),
		Arrives:   goDate(t.arrives),
	}
}
