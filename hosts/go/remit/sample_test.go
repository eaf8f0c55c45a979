package remit

import (
	"encoding/json"
	"os"
	"reflect"
	"slices"
	"strings"
	"testing"
)

// The positions of the sample providers.
const corniche, dhow, himal, pocket = 0, 1, 2, 3

// sample returns the request and the providers that README.md tries. They are sent on a Thursday.
func sample(t *testing.T) (Request, []Provider) {
	var all []Provider
	if err := json.Unmarshal(must(os.ReadFile("../providers.json")), &all); err != nil {
		t.Fatal(err)
	}
	return Request{Need: rupees("50000"), Sent: january(7), Due: january(10)}, all
}

func TestACheaperQuoteIsLateIfTheFamilyCannotGetThereAndBack(t *testing.T) {
	request, all := sample(t)
	all[corniche].Tariff.Rate = must(ParseRate("37.5"))
	all[corniche].Schedule.TripDays = 2

	type summary struct {
		provider int
		amount   int64
		dates    Timeline
		daysLate int
	}
	want := []summary{
		{himal, 1393, Timeline{january(7), january(9), january(10), january(10)}, 0},
		// They get there on Saturday the 9th, when it's closed.
		{corniche, 1369, Timeline{january(7), january(7), january(10), january(12)}, 2},
		{dhow, 1369, Timeline{january(7), january(11), january(12), january(13)}, 3},
	}
	var got []summary
	for _, q := range must(Compare(request, all)).Quotes {
		got = append(got, summary{q.Provider, q.Amount, q.Timeline, q.DaysLate})
	}
	if !slices.Equal(got, want) {
		t.Errorf("got %+v", got)
	}
}

func explainsTheCalendar(err error) bool {
	return err != nil && strings.Contains(err.Error(), "dates must be Gregorian and before 2070") &&
		strings.Contains(err.Error(), "Bikram Sambat")
}

func TestARequestInBikramSambatIsRefused(t *testing.T) {
	request, all := sample(t)
	for _, c := range []struct{ sent, due Date }{
		{january(7), Date{2083, 9, 26}},
		{january(7), Date{2070, 1, 1}},
		{Date{2083, 9, 23}, january(10)},
		{Date{2083, 9, 23}, Date{2083, 9, 26}},
	} {
		request.Sent, request.Due = c.sent, c.due
		for _, listed := range [][]Provider{all, nil} {
			got, err := Compare(request, listed)
			if !explainsTheCalendar(err) || !blamesRequest(err) || got.Quotes != nil {
				t.Errorf("%v with %d providers: got %d quotes, and %v", c, len(listed), len(got.Quotes), err)
			}
		}
	}
}

func TestAHolidayInBikramSambatMakesItsProviderInvalid(t *testing.T) {
	request, all := sample(t)
	schedule := &all[himal].Schedule
	for _, calendar := range []*Calendar{&schedule.PickupDays, &schedule.BusinessDays} {
		calendar.Holidays = []Date{{2083, 9, 26}}
		_, err := Compare(request, all)
		if !explainsTheCalendar(err) || !blamesProvider(err, all, himal) {
			t.Errorf("got %v", err)
		}

		calendar.Holidays = []Date{{2069, 12, 31}}
		if got, err := Compare(request, all); err != nil || len(got.Quotes) != 3 {
			t.Errorf("got %+v, %v", got, err)
		}
	}
}

func explainsHijri(err error) bool {
	return err != nil && strings.Contains(err.Error(), "dates must be Gregorian and from 2000 on") &&
		strings.Contains(err.Error(), "Hijri")
}

func TestARequestBefore2000IsRefused(t *testing.T) {
	request, all := sample(t)
	for _, c := range []struct{ sent, due Date }{
		{Date{1448, 7, 29}, january(10)},
		{Date{1448, 2, 30}, january(10)},
		{Date{1999, 12, 31}, january(10)},
		{january(7), Date{1448, 8, 2}},
	} {
		request.Sent, request.Due = c.sent, c.due
		for _, listed := range [][]Provider{all, nil} {
			got, err := Compare(request, listed)
			if !explainsHijri(err) || !blamesRequest(err) || got.Quotes != nil {
				t.Errorf("%v with %d providers: got %d quotes, and %v", c, len(listed), len(got.Quotes), err)
			}
		}
	}
}

// An arrival is a quote's provider, the day that the money is home, and the days that it's late.
type arrival struct {
	provider int
	day      Date
	daysLate int
}

func arrivals(request Request, providers []Provider) (all []arrival) {
	for _, q := range must(Compare(request, providers)).Quotes {
		all = append(all, arrival{q.Provider, q.Arrives, q.DaysLate})
	}
	return all
}

func TestMoneyCanBeSentOnTheFirstDayOf2000(t *testing.T) {
	request, all := sample(t)
	request.Sent, request.Due = Date{2000, 1, 1}, Date{2000, 1, 4}
	want := []arrival{{himal, Date{2000, 1, 3}, 0}, {corniche, Date{2000, 1, 2}, 0}, {dhow, Date{2000, 1, 5}, 1}}
	if got := arrivals(request, all); !slices.Equal(got, want) {
		t.Errorf("got %v", got)
	}
}

func TestAHolidayBefore2000MakesItsProviderInvalid(t *testing.T) {
	request, all := sample(t)
	want := must(Compare(request, all))
	schedule := &all[himal].Schedule
	for _, calendar := range []*Calendar{&schedule.PickupDays, &schedule.BusinessDays} {
		for _, holiday := range []string{"0027-01-10", "1999-12-31"} {
			calendar.Holidays = []Date{must(ParseDate(holiday))}
			got, err := Compare(request, all)
			if !explainsHijri(err) || !blamesProvider(err, all, himal) || got.Quotes != nil {
				t.Errorf("%s: got %d quotes, and %v", holiday, len(got.Quotes), err)
			}
		}

		calendar.Holidays = []Date{{2000, 1, 1}}
		if got, err := Compare(request, all); err != nil || !reflect.DeepEqual(got, want) {
			t.Errorf("got %+v, %v", got, err)
		}
	}

	schedule.PickupDays.Holidays = []Date{january(10)}
	if got := arrivals(request, all); got[1] != (arrival{himal, january(11), 1}) {
		t.Errorf("with the holiday that was meant, got %v", got)
	}
}
