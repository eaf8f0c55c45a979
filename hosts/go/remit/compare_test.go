package remit

import (
	"reflect"
	"sync"
	"testing"
	"time"
)

func TestEveryPartOfAComparisonComesBack(t *testing.T) {
	want := Comparison{
		Quotes: []Quote{{
			Provider:  2,
			Breakdown: must(WorkForward(mixedProviders()[2].Tariff, 1447)),
			Surplus:   rupees("35"),
			Timeline:  Timeline{january(8), january(8), january(8), january(8)},
			Transfers: []Transfer{transferOf(mixedProviders()[2].Tariff, 1447, january(8), january(8))},
		}, {
			Provider:  0,
			Breakdown: must(WorkForward(tieredTariff(), 1401)),
			Surplus:   rupees("5"),
			Timeline:  Timeline{january(10), january(12), january(13), january(14)},
			DaysLate:  2,
			Transfers: []Transfer{transferOf(tieredTariff(), 1401, january(10), january(12))},
		}},
		Unavailable: []Unavailable{{1, BeyondLimits}, {3, NeverArrives}},
	}
	if got := must(Compare(fridayRequest(), mixedProviders())); !reflect.DeepEqual(got, want) {
		t.Errorf("got %+v", got)
	}
}

func TestEachWeekdayClosesItsOwnDay(t *testing.T) {
	for day := 10; day <= 16; day++ {
		closed := time.Date(2027, time.January, day, 0, 0, 0, 0, time.UTC).Weekday()
		schedule := Schedule{PickupDays: Calendar{Weekend: []time.Weekday{closed}}}
		request := fridayRequest()
		request.Sent = january(day)
		quote := must(Compare(request, []Provider{{"", tieredTariff(), schedule}})).Quotes[0]
		if quote.Arrives != january(day+1) {
			t.Errorf("%v: got %v", closed, quote.Arrives)
		}
	}
}

func TestAnInvalidProviderIsNamed(t *testing.T) {
	for want, spoil := range map[string]func(*Provider){
		"valid Rate":     func(p *Provider) { p.Tariff.Rate = Rate{} },
		"valid Size":     func(p *Provider) { p.Schedule.ProcessingDays = -1 },
		"valid Date":     func(p *Provider) { p.Schedule.PickupDays.Holidays = []Date{{2027, 2, 29}} },
		"Weekday":        func(p *Provider) { p.Schedule.PickupDays.Weekend = []time.Weekday{7} },
		"valid Calendar": func(p *Provider) { p.Schedule.PickupDays.Weekend = []time.Weekday{0, 1, 2, 3, 4, 5, 6} },
	} {
		all := mixedProviders()
		spoil(&all[2])
		if _, err := Compare(fridayRequest(), all); !blamesProvider(err, all, 2) || !mentions(err, want) {
			t.Errorf("%s: got %v", want, err)
		}
	}
}

func TestAnInvalidRequestIsAnError(t *testing.T) {
	for _, request := range []Request{
		{Sent: january(8), Due: january(12)},
		{Need: rupees("10000000000.01"), Sent: january(8), Due: january(12)},
		{Need: rupees("100"), Sent: january(8)},
	} {
		if _, err := Compare(request, mixedProviders()); !blamesRequest(err) {
			t.Errorf("%+v: got %v", request, err)
		}
	}
}

// Callers who all ask the same thing would get the right answer even if it were someone else's.
func TestEachCallerGetsItsOwnAnswerAndItsOwnError(t *testing.T) {
	spoilers := []func(*Provider){
		func(p *Provider) { p.Tariff.Rate = Rate{} },
		func(p *Provider) { p.Tariff.MinAmount = 5001 },
		func(p *Provider) { p.Schedule.TripDays = -1 },
		func(p *Provider) { p.Schedule.PickupDays.Weekend = []time.Weekday{7} },
	}
	start := make(chan struct{})
	var callers sync.WaitGroup
	for i := range 16 {
		request, valid, invalid := fridayRequest(), mixedProviders()[:3], mixedProviders()
		request.Need.units += int64(i) * 10_000
		valid[0].Schedule.BusinessDays.Holidays = []Date{january(8 + i)}
		request.MaxTransfers, valid[1].Schedule.TransfersPerDay = i%5, 1+i%2
		spoilers[i%len(spoilers)](&invalid[i/len(spoilers)])
		want := plainCompare(request, valid)
		best := want.Quotes[0]
		_, wantErr := Compare(request, invalid)

		callers.Add(1)
		go func() {
			defer callers.Done()
			<-start
			for range 200 {
				// The answer has to outlast the calls that follow it.
				got, err := Compare(request, valid)
				if _, err := Compare(request, invalid); err == nil || err.Error() != wantErr.Error() {
					t.Errorf("caller %d: got %v, want %v", i, err, wantErr)
				}
				if got, err := WorkForwardSplit(valid[best.Provider].Tariff, best.Transfers[0].Amount, len(best.Transfers)); err != nil || got != best.Breakdown {
					t.Errorf("caller %d: got %+v, %v", i, got, err)
				}
				if err != nil || !reflect.DeepEqual(got, want) {
					t.Errorf("caller %d: got %+v, %v", i, got, err)
				}
			}
		}()
	}
	close(start)
	callers.Wait()
}
