package remit

import (
	"strings"
	"testing"
	"time"
)

// This file tests whom an error blames, and which mistake it gives when there are several.

func TestAnInvalidProviderIsFoundAnywhereAndCanBeLeftOut(t *testing.T) {
	for at := range mixedProviders() {
		for _, weekend := range [][]time.Weekday{{-1, time.Friday}, {6, 5, 4, 3, 2, 1, 0}} {
			all := mixedProviders()
			all[at].Schedule.BusinessDays.Weekend = weekend
			if _, err := Compare(fridayRequest(), all); !blamesProvider(err, all, at) {
				t.Fatalf("%v in provider %d: got %v", weekend, at, err)
			}
			rest := must(Compare(fridayRequest(), append(all[:at], all[at+1:]...)))
			if len(rest.Quotes)+len(rest.Unavailable) != len(all)-1 {
				t.Errorf("without provider %d: got %+v", at, rest)
			}
		}
	}
}

func TestTheRequestIsBlamedFirstAndThenTheFirstInvalidProvider(t *testing.T) {
	request, all := sample(t)
	all[dhow].Tariff.Rate = Rate{}
	all[himal].Schedule.PickupDays.Holidays = []Date{{2083, 9, 26}}
	if _, err := Compare(request, all); !blamesProvider(err, all, dhow) || !mentions(err, "valid Rate") {
		t.Errorf("got %v", err)
	}

	rest := []Provider{all[corniche], all[himal], all[pocket]}
	if _, err := Compare(request, rest); !blamesProvider(err, rest, 1) || !explainsBikramSambat(err) {
		t.Errorf("without Dhow Bank, got %v", err)
	}

	request.Need = Rupees{}
	if _, err := Compare(request, all); !blamesRequest(err) || !mentions(err, "valid Sum") {
		t.Errorf("with no need, got %v", err)
	}
}

// Each mistake is added to those before it, and takes over the error.
func TestAProvidersLastBadWeekdayIsGivenFirstAndThenItsLastRefusedYear(t *testing.T) {
	const hijri = " is refused: dates must be Gregorian and from 2000 on, and not in the Hijri calendar"
	const bikramSambat = " is refused: dates must be Gregorian and before 2070, and not in Bikram Sambat"
	request, all := sample(t)
	business, pickup := &all[himal].Schedule.BusinessDays, &all[himal].Schedule.PickupDays
	for _, c := range []struct {
		spoil  func()
		ending string
	}{
		{func() { all[himal].Tariff.Rate = Rate{} }, "valid Rate (where 0 < it <= 1000)"},
		{func() { business.Holidays = []Date{{1448, 7, 29}} }, `"1448-07-29"` + hijri},
		{func() { pickup.Holidays = []Date{{1448, 8, 2}, january(11)} }, `"1448-08-02"` + hijri},
		{func() { pickup.Holidays = append(pickup.Holidays, Date{2083, 9, 26}) }, `"2083-09-26"` + bikramSambat},
		{func() { business.Weekend = []time.Weekday{-1} }, "-1 isn't a valid Weekday"},
		{func() { pickup.Weekend = []time.Weekday{8, time.Saturday} }, "8 isn't a valid Weekday"},
		{func() { pickup.Weekend = append(pickup.Weekend, 7) }, "7 isn't a valid Weekday"},
	} {
		c.spoil()
		if _, err := Compare(request, all); !blamesProvider(err, all, himal) || !strings.HasSuffix(err.Error(), c.ending) {
			t.Errorf("got %v, which should end with %s", err, c.ending)
		}
	}
}

func TestARequestsRefusedDueDateIsGivenBeforeItsOtherMistakes(t *testing.T) {
	request, all := sample(t)
	request.Sent, request.Due = Date{1448, 7, 29}, Date{2083, 9, 26}
	for _, request.Need = range []Rupees{request.Need, {}} {
		if _, err := Compare(request, all); !blamesRequest(err) || !mentions(err, `"2083-09-26"`) || !explainsBikramSambat(err) {
			t.Errorf("%+v: got %v", request, err)
		}
	}
}
