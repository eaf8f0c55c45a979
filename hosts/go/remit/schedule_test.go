package remit

import (
	"testing"
	"time"
)

func TestAHolidayOfTheProvidersOwnCanMakeAQuoteLate(t *testing.T) {
	schedule := Schedule{ProcessingDays: 4}
	if quote := quoteFor(schedule); quote.Arrives != january(12) || quote.DaysLate != 0 {
		t.Errorf("with no holiday, got %+v", quote)
	}
	schedule.BusinessDays.Holidays = []Date{january(10)}
	if quote := quoteFor(schedule); quote.Arrives != january(13) || quote.DaysLate != 1 {
		t.Errorf("with a holiday, got %+v", quote)
	}
}

// Each office is closed for one unbroken run of days, so any holiday that is lost on the way to the
// library opens it early.
func TestEveryHolidayOfBothCalendarsCounts(t *testing.T) {
	// These are out of order. No count below is a multiple of 7, so every day is there once.
	run := func(first Date, count int) (calendar Calendar) {
		for i := range count {
			calendar.Holidays = append(calendar.Holidays, first.plus((i*7+2)%count))
		}
		return calendar
	}
	for _, count := range []int{1, 2, 3, 10, 1200} {
		opens := january(8).plus(count)
		collected := opens.plus(count)
		schedule := Schedule{BusinessDays: run(january(8), count), PickupDays: run(opens, count)}
		if got := quoteFor(schedule).Timeline; got != (Timeline{opens, opens, collected, collected}) {
			t.Errorf("%d holidays: got %+v", count, got)
		}
	}
}

func TestEveryWeekendDayOfBothCalendarsCounts(t *testing.T) {
	// The provider opens only on Thursdays, and the pickup point on Wednesdays. Repeats are allowed.
	schedule := Schedule{
		BusinessDays:   Calendar{Weekend: []time.Weekday{5, 5, 0, 0, 2, 2, 6, 1, 3}},
		ProcessingDays: 1,
		PickupDays:     Calendar{Weekend: []time.Weekday{2, 1, 0, 6, 5, 4}},
	}
	if got := quoteFor(schedule).Timeline; got != (Timeline{january(14), january(21), january(27), january(27)}) {
		t.Errorf("got %+v", got)
	}
}

func TestACheaperQuoteIsLateIfTheFamilyCannotGetThereAndBack(t *testing.T) {
	request, all := sample(t)
	all[corniche].Tariff.Rate = must(ParseRate("37.5"))
	all[corniche].Schedule.TripDays = 2
	expectQuotes(t, request, all,
		"Himal: 1 of 1393 = 1393, accepted [7], ready [9], collected 10, home 10 with 50000.00, 0 late",
		// They get there on Saturday the 9th, when it's closed.
		"Corniche: 1 of 1369 = 1369, accepted [7], ready [7], collected 10, home 12 with 50000.00, 2 late",
		"Dhow: 1 of 1369 = 1369, accepted [7], ready [11], collected 12, home 13 with 50004.00, 3 late",
		beyondLimits("Pocket"))
}

func TestEachWeekdayClosesItsOwnDay(t *testing.T) {
	for day := 10; day <= 16; day++ {
		closed := time.Date(2027, time.January, day, 0, 0, 0, 0, time.UTC).Weekday()
		schedule := Schedule{PickupDays: Calendar{Weekend: []time.Weekday{closed}}}
		request := fridayRequest()
		request.Sent = january(day)
		quote := must(Compare(request, []Provider{{"", tieredTariff(), schedule}})).Quotes[0]
		if quote.Arrives != january(day+1) {
			t.Errorf("%v: got %v", closed, quote.Arrives)
		}
	}
}
