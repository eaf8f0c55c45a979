package remit

import (
	"reflect"
	"testing"
)

func TestACheaperQuoteIsLateIfTheFamilyCannotGetThereAndBack(t *testing.T) {
	request, all := sample(t)
	all[corniche].Tariff.Rate = must(ParseRate("37.5"))
	all[corniche].Schedule.TripDays = 2
	expectQuotes(t, request, all,
		"Himal: 1 of 1393 = 1393, accepted [7], ready [9], collected 10, home 10 with 50000.00, 0 late",
		// They get there on Saturday the 9th, when it's closed.
		"Corniche: 1 of 1369 = 1369, accepted [7], ready [7], collected 10, home 12 with 50000.00, 2 late",
		"Dhow: 1 of 1369 = 1369, accepted [7], ready [11], collected 12, home 13 with 50004.00, 3 late",
		beyondLimits("Pocket"))
}

func explainsHijri(err error) bool {
	return mentions(err, "dates must be Gregorian and from 2000 on", "Hijri")
}

func explainsBikramSambat(err error) bool {
	return mentions(err, "dates must be Gregorian and before 2070", "Bikram Sambat")
}

func TestARequestInARefusedYearIsInvalid(t *testing.T) {
	request, all := sample(t)
	for _, c := range []struct {
		sent, due   Date
		isExplained func(error) bool
	}{
		{Date{1448, 7, 29}, january(10), explainsHijri},
		{Date{1448, 2, 30}, january(10), explainsHijri},
		{Date{1999, 12, 31}, january(10), explainsHijri},
		{january(7), Date{1448, 8, 2}, explainsHijri},
		{january(7), Date{2083, 9, 26}, explainsBikramSambat},
		{january(7), Date{2070, 1, 1}, explainsBikramSambat},
		{Date{2083, 9, 23}, january(10), explainsBikramSambat},
		{Date{2083, 9, 23}, Date{2083, 9, 26}, explainsBikramSambat},
	} {
		request.Sent, request.Due = c.sent, c.due
		for _, listed := range [][]Provider{all, nil} {
			if got, err := Compare(request, listed); !c.isExplained(err) || !blamesRequest(err) || got.Quotes != nil {
				t.Errorf("%+v with %d providers: got %d quotes, and %v", request, len(listed), len(got.Quotes), err)
			}
		}
	}
}

func TestAHolidayInARefusedYearMakesItsProviderInvalid(t *testing.T) {
	request, all := sample(t)
	want := must(Compare(request, all))
	schedule := &all[himal].Schedule
	for _, calendar := range []*Calendar{&schedule.PickupDays, &schedule.BusinessDays} {
		for holiday, isExplained := range map[string]func(error) bool{
			"0027-01-10": explainsHijri,
			"1999-12-31": explainsHijri,
			"2083-09-26": explainsBikramSambat,
		} {
			calendar.Holidays = []Date{must(ParseDate(holiday))}
			if got, err := Compare(request, all); !isExplained(err) || !blamesProvider(err, all, himal) || got.Quotes != nil {
				t.Errorf("%s: got %d quotes, and %v", holiday, len(got.Quotes), err)
			}
		}
		for _, accepted := range []Date{{2000, 1, 1}, {2069, 12, 31}} {
			calendar.Holidays = []Date{accepted}
			if got, err := Compare(request, all); err != nil || !reflect.DeepEqual(got, want) {
				t.Errorf("%v: got %+v, %v", accepted, got, err)
			}
		}
	}

	// This is the day that 0027-01-10 and 2083-09-26 were meant for, and it makes the quote late.
	schedule.PickupDays.Holidays = []Date{january(10)}
	expectQuotes(t, request, all,
		"Corniche: 1 of 1405 = 1405, accepted [7], ready [7], collected 7, home 7 with 50030.00, 0 late",
		"Himal: 1 of 1393 = 1393, accepted [7], ready [9], collected 11, home 11 with 50000.00, 1 late",
		"Dhow: 1 of 1369 = 1369, accepted [7], ready [11], collected 12, home 13 with 50004.00, 3 late",
		beyondLimits("Pocket"))
}

func TestMoneyCanBeSentOnTheFirstDayOf2000(t *testing.T) {
	request, all := sample(t)
	request.Sent, request.Due = Date{2000, 1, 1}, Date{2000, 1, 4}
	expectQuotes(t, request, all,
		"Himal: 1 of 1393 = 1393, accepted [2000-01-01], ready [2000-01-03], collected 2000-01-03, home 2000-01-03 with 50000.00, 0 late",
		"Corniche: 1 of 1405 = 1405, accepted [2000-01-01], ready [2000-01-01], collected 2000-01-02, home 2000-01-02 with 50030.00, 0 late",
		"Dhow: 1 of 1369 = 1369, accepted [2000-01-02], ready [2000-01-04], collected 2000-01-04, home 2000-01-05 with 50004.00, 1 late",
		beyondLimits("Pocket"))
}
