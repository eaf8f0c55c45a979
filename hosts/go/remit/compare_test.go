package remit

import (
	"reflect"
	"testing"
)

func TestEveryPartOfAComparisonComesBack(t *testing.T) {
	want := Comparison{
		Quotes: []Quote{{
			Provider:  2,
			Breakdown: must(WorkForward(mixedProviders()[2].Tariff, 1447)),
			Surplus:   rupees("35"),
			Timeline:  Timeline{january(8), january(8), january(8), january(8)},
			Transfers: []Transfer{transferOf(mixedProviders()[2].Tariff, 1447, january(8), january(8))},
		}, {
			Provider:  0,
			Breakdown: must(WorkForward(tieredTariff(), 1401)),
			Surplus:   rupees("5"),
			Timeline:  Timeline{january(10), january(12), january(13), january(14)},
			DaysLate:  2,
			Transfers: []Transfer{transferOf(tieredTariff(), 1401, january(10), january(12))},
		}},
		Unavailable: []Unavailable{{1, BeyondLimits}, {3, NeverArrives}},
	}
	if got := must(Compare(fridayRequest(), mixedProviders())); !reflect.DeepEqual(got, want) {
		t.Errorf("got %+v", got)
	}
}

func TestATinyNeedThatIsOverdueIsQuotedAtEachMinimumAndLeastLateFirst(t *testing.T) {
	_, all := sample(t)
	request := Request{Need: rupees("0.01"), Sent: january(7), Due: january(6)}
	expectQuotes(t, request, all,
		"Pocket: 1 of 10 = 10, accepted [7], ready [7], collected 7, home 7 with 364.32, 1 late",
		"Corniche: 1 of 50 = 50, accepted [7], ready [7], collected 7, home 7 with 1010.00, 1 late",
		"Himal: 1 of 20 = 20, accepted [7], ready [9], collected 10, home 10 with 100.00, 4 late",
		"Dhow: 1 of 100 = 100, accepted [7], ready [11], collected 12, home 13 with 2924.00, 7 late")
	for i, want := range []string{"364.31", "1009.99", "99.99", "2923.99"} {
		if got := must(Compare(request, all)).Quotes[i].Surplus; got != rupees(want) {
			t.Errorf("quote %d is %v over", i, got)
		}
	}
}
