package remit

// #include "lib/remit.h"
import "C"

import (
	"fmt"
	"strings"
	"time"
)

// Date is a Gregorian day with no time or zone. It's written as 2027-01-31. Compare refuses one before
// 2000, which may be Hijri. It also refuses one in 2070 or later, which may be in Bikram Sambat, though
// the dates that it works out can be that late.
type Date struct {
	Year  int
	Month time.Month
	Day   int
}

func ParseDate(text string) (Date, error) {
	t, err := time.Parse(time.DateOnly, text)
	if err != nil {
		// Other calendars have days that Go can't read, such as 1448-02-30 and 2083-03-32. A year has at
		// least four digits, so 08-01-2027 isn't taken for one of those.
		var year int
		_, err := fmt.Sscanf(text, "%d-", &year)
		if err == nil && strings.Index(text, "-") >= 4 && isRefusedYear(year) {
			return Date{}, wrongCalendar(text, year)
		}
		return Date{}, fmt.Errorf("%q isn't a date such as 2027-01-31", text)
	}
	return Date{t.Year(), t.Month(), t.Day()}, nil
}

func isRefusedYear(year int) bool {
	return year < C.remit_first_accepted_year || year >= C.remit_first_refused_year
}

// wrongCalendar explains why a date in a refused year is refused.
func wrongCalendar(date string, year int) error {
	if year < C.remit_first_accepted_year {
		return fmt.Errorf("%q is refused: dates must be Gregorian and from %d on, and not in the Hijri calendar",
			date, C.remit_first_accepted_year)
	}
	return fmt.Errorf("%q is refused: dates must be Gregorian and before %d, and not in Bikram Sambat",
		date, C.remit_first_refused_year)
}

func (d Date) String() string { return fmt.Sprintf("%04d-%02d-%02d", d.Year, d.Month, d.Day) }

func (d Date) MarshalText() ([]byte, error) { return []byte(d.String()), nil }

func (d *Date) UnmarshalText(text []byte) (err error) {
	*d, err = ParseDate(string(text))
	return err
}

// Calendar lists the days on which an office is closed, in any order. It has to open on at least one
// day of the week.
type Calendar struct {
	Weekend  []time.Weekday
	Holidays []Date
}

// Schedule says how long a transfer takes.
type Schedule struct {
	BusinessDays   Calendar // When the provider accepts transfers and works on them.
	ProcessingDays int64    // In business days. With 0, it's ready on the day that it's accepted.
	PickupDays     Calendar // When the family can collect.
	TripDays       int64    // The days that the trip to the pickup point takes, each way.

	// How many transfers the provider accepts from one sender in a business day, from 1 to 100. With 0,
	// it's never split.
	TransfersPerDay int
}

// Timeline has the day of each step. The family is home with the money on Arrives.
type Timeline struct{ Accepted, Ready, Collected, Arrives Date }

func (c *call) schedule(s Schedule) C.remit_Schedule {
	return C.remit_Schedule{
		business_days:     c.calendar(s.BusinessDays),
		processing_days:   C.int64_t(s.ProcessingDays),
		pickup_days:       c.calendar(s.PickupDays),
		trip_days:         C.int64_t(s.TripDays),
		transfers_per_day: C.remit_IntOrNone{is_some: s.TransfersPerDay != 0, value: C.int64_t(s.TransfersPerDay)},
	}
}

func (c *call) calendar(calendar Calendar) (lent C.remit_Calendar) {
	lent.weekend.data, lent.weekend.size = lend(c, calendar.Weekend, c.weekday)
	lent.holidays.data, lent.holidays.size = lend(c, calendar.Holidays, c.date)
	return lent
}

var weekdays = map[time.Weekday]C.remit_Weekday{
	time.Monday:    C.remit_Weekday_monday,
	time.Tuesday:   C.remit_Weekday_tuesday,
	time.Wednesday: C.remit_Weekday_wednesday,
	time.Thursday:  C.remit_Weekday_thursday,
	time.Friday:    C.remit_Weekday_friday,
	time.Saturday:  C.remit_Weekday_saturday,
	time.Sunday:    C.remit_Weekday_sunday,
}

func (c *call) weekday(day time.Weekday) C.remit_Weekday {
	converted, ok := weekdays[day]
	if !ok {
		c.invalid = fmt.Errorf("%d isn't a valid Weekday", day)
	}
	return converted
}

func (c *call) date(d Date) C.remit_Date {
	if isRefusedYear(d.Year) {
		c.reason = wrongCalendar(d.String(), d.Year)
	}
	return C.remit_Date{year: C.int64_t(d.Year), month: C.int64_t(d.Month), day: C.int64_t(d.Day)}
}

func goDate(d C.remit_Date) Date { return Date{int(d.year), time.Month(d.month), int(d.day)} }

func goTimeline(t C.remit_Timeline) Timeline {
	return Timeline{
		Accepted:  goDate(t.accepted),
		Ready:     goDate(t.ready),
		Collected: goDate(t.collected),
		Arrives:   goDate(t.arrives),
	}
}
