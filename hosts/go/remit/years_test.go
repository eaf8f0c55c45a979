package remit

import (
	"math/rand/v2"
	"reflect"
	"testing"
	"time"
)

// This file tests that a supplied date has to be from 2000 to 2069, and how a refusal is explained.

func explainsHijri(err error) bool {
	return mentions(err, "dates must be Gregorian and from 2000 on", "Hijri")
}

func explainsBikramSambat(err error) bool {
	return mentions(err, "dates must be Gregorian and before 2070", "Bikram Sambat")
}

func TestARequestInARefusedYearIsInvalid(t *testing.T) {
	request, all := sample(t)
	for _, c := range []struct {
		sent, due   Date
		isExplained func(error) bool
	}{
		{Date{1448, 7, 29}, january(10), explainsHijri},
		{Date{1448, 2, 30}, january(10), explainsHijri},
		{Date{1999, 12, 31}, january(10), explainsHijri},
		{january(7), Date{1448, 8, 2}, explainsHijri},
		{january(7), Date{2083, 9, 26}, explainsBikramSambat},
		{january(7), Date{2070, 1, 1}, explainsBikramSambat},
		{Date{2083, 9, 23}, january(10), explainsBikramSambat},
		{Date{2083, 9, 23}, Date{2083, 9, 26}, explainsBikramSambat},
	} {
		request.Sent, request.Due = c.sent, c.due
		for _, listed := range [][]Provider{all, nil} {
			if got, err := Compare(request, listed); !c.isExplained(err) || !blamesRequest(err) || got.Quotes != nil {
				t.Errorf("%+v with %d providers: got %d quotes, and %v", request, len(listed), len(got.Quotes), err)
			}
		}
	}
}

func TestAHolidayInARefusedYearMakesItsProviderInvalid(t *testing.T) {
	request, all := sample(t)
	want := must(Compare(request, all))
	schedule := &all[himal].Schedule
	for _, calendar := range []*Calendar{&schedule.PickupDays, &schedule.BusinessDays} {
		for holiday, isExplained := range map[string]func(error) bool{
			"0027-01-10": explainsHijri,
			"1999-12-31": explainsHijri,
			"2083-09-26": explainsBikramSambat,
		} {
			calendar.Holidays = []Date{must(ParseDate(holiday))}
			if got, err := Compare(request, all); !isExplained(err) || !blamesProvider(err, all, himal) || got.Quotes != nil {
				t.Errorf("%s: got %d quotes, and %v", holiday, len(got.Quotes), err)
			}
		}
		for _, accepted := range []Date{{2000, 1, 1}, {2069, 12, 31}} {
			calendar.Holidays = []Date{accepted}
			if got, err := Compare(request, all); err != nil || !reflect.DeepEqual(got, want) {
				t.Errorf("%v: got %+v, %v", accepted, got, err)
			}
		}
	}

	// This is the day that 0027-01-10 and 2083-09-26 were meant for, and it makes the quote late.
	schedule.PickupDays.Holidays = []Date{january(10)}
	expectQuotes(t, request, all,
		"Corniche: 1 of 1405 = 1405, accepted [7], ready [7], collected 7, home 7 with 50030.00, 0 late",
		"Himal: 1 of 1393 = 1393, accepted [7], ready [9], collected 11, home 11 with 50000.00, 1 late",
		"Dhow: 1 of 1369 = 1369, accepted [7], ready [11], collected 12, home 13 with 50004.00, 3 late",
		beyondLimits("Pocket"))
}

func TestMoneyCanBeSentOnTheFirstDayOf2000(t *testing.T) {
	request, all := sample(t)
	request.Sent, request.Due = Date{2000, 1, 1}, Date{2000, 1, 4}
	expectQuotes(t, request, all,
		"Himal: 1 of 1393 = 1393, accepted [2000-01-01], ready [2000-01-03], collected 2000-01-03, home 2000-01-03 with 50000.00, 0 late",
		"Corniche: 1 of 1405 = 1405, accepted [2000-01-01], ready [2000-01-01], collected 2000-01-02, home 2000-01-02 with 50030.00, 0 late",
		"Dhow: 1 of 1369 = 1369, accepted [2000-01-02], ready [2000-01-04], collected 2000-01-04, home 2000-01-05 with 50004.00, 1 late",
		beyondLimits("Pocket"))
}

// A month in Bikram Sambat has up to 32 days, and the second Hijri month can have 30, so not all of their
// dates exist in the Gregorian calendar. Those need the same explanation as the rest.
func TestADateIsRefusedForItsYearJustOutside2000To2069WhereverItIs(t *testing.T) {
	for seed := range uint64(4000) {
		r := rand.New(rand.NewPCG(seed, 0))
		request, all := randomMarket(r)
		dates, owners := []*Date{&request.Sent, &request.Due}, map[*Date]int{}
		for i, provider := range all {
			for _, holidays := range [][]Date{provider.Schedule.BusinessDays.Holidays, provider.Schedule.PickupDays.Holidays} {
				for at := range holidays {
					dates, owners[&holidays[at]] = append(dates, &holidays[at]), i
				}
			}
		}
		date := oneOf(r, dates...)
		year := oneOf(r, r.IntN(2000), 1448, 1999, 2000, 2000+r.IntN(70), 2069, 2070, 2083, 2070+r.IntN(9000))
		*date = Date{year, time.Month(1 + r.IntN(12)), oneOf(r, 1, 1+r.IntN(28), 29+r.IntN(4))}
		isTooEarly, isTooLate, exists := year < 2000, year >= 2070, date.plus(0) == *date
		isExplained := func(err error) bool {
			return explainsHijri(err) == isTooEarly && explainsBikramSambat(err) == isTooLate
		}

		_, err := Compare(request, all)
		if !isExplained(err) || (err == nil) != (exists && !isTooEarly && !isTooLate) {
			t.Fatalf("seed %d: got %v for %v", seed, err, date)
		}
		owner, isHoliday := owners[date]
		if err != nil && (isHoliday && !blamesProvider(err, all, owner) || !isHoliday && !blamesRequest(err)) {
			t.Fatalf("seed %d: %v was blamed on the wrong part: %v", seed, date, err)
		}
		if _, err := ParseDate(date.String()); err != nil && !isExplained(err) {
			t.Fatalf("seed %d: got %v in reading %v", seed, err, date)
		}
	}
}
