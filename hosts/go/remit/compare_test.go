package remit

import (
	"reflect"
	"testing"
	"time"
)

func TestEveryPartOfAComparisonComesBack(t *testing.T) {
	want := Comparison{
		Quotes: []Quote{{
			Provider:  2,
			Breakdown: must(WorkForward(mixedProviders()[2].Tariff, 1447)),
			Surplus:   rupees("35"),
			Timeline:  Timeline{january(8), january(8), january(8), january(8)},
			Transfers: []Transfer{transferOf(mixedProviders()[2].Tariff, 1447, january(8), january(8))},
		}, {
			Provider:  0,
			Breakdown: must(WorkForward(tieredTariff(), 1401)),
			Surplus:   rupees("5"),
			Timeline:  Timeline{january(10), january(12), january(13), january(14)},
			DaysLate:  2,
			Transfers: []Transfer{transferOf(tieredTariff(), 1401, january(10), january(12))},
		}},
		Unavailable: []Unavailable{{1, BeyondLimits}, {3, NeverArrives}},
	}
	if got := must(Compare(fridayRequest(), mixedProviders())); !reflect.DeepEqual(got, want) {
		t.Errorf("got %+v", got)
	}
}

func TestAnInvalidProviderIsFoundAnywhereAndCanBeLeftOut(t *testing.T) {
	for at := range mixedProviders() {
		for _, weekend := range [][]time.Weekday{{-1, time.Friday}, {6, 5, 4, 3, 2, 1, 0}} {
			all := mixedProviders()
			all[at].Schedule.BusinessDays.Weekend = weekend
			if _, err := Compare(fridayRequest(), all); !blamesProvider(err, all, at) {
				t.Fatalf("%v in provider %d: got %v", weekend, at, err)
			}
			rest := must(Compare(fridayRequest(), append(all[:at], all[at+1:]...)))
			if len(rest.Quotes)+len(rest.Unavailable) != len(all)-1 {
				t.Errorf("without provider %d: got %+v", at, rest)
			}
		}
	}
}
