package remit

import (
	"reflect"
	"runtime"
	"sync"
	"testing"
	"time"
)

// The library keeps why a call stopped in its thread. A caller is rarely put aside just before it reads
// that, so this makes each one wait there, while the others stop for reasons of their own.
func TestACallerThatIsDelayedStillGetsItsOwnError(t *testing.T) {
	const stopped = 1 // Any status but RETURNED.
	var callers sync.WaitGroup
	for i := range 16 {
		tariff, amount := unlimitedTariff(), int64(0)
		if i%2 == 0 {
			tariff.Rate, amount = Rate{}, 1000
		}
		callers.Add(1)
		go func() {
			defer callers.Done()
			for range 20 {
				// One call inside another is safe only while there are more places than callers.
				c := begin()
				_, want := WorkForward(tariff, amount)
				time.Sleep(time.Millisecond)
				got := c.check(stopped)
				c.end()
				if got.Error() != want.Error() {
					t.Errorf("caller %d: got %v, want %v", i, got, want)
					return
				}
			}
		}()
	}
	callers.Wait()
}

func TestASlowCallOnEveryCoreDoesNotHoldUpAnother(t *testing.T) {
	for range runtime.NumCPU() {
		slow := begin()
		defer slow.end()
	}
	answered := make(chan error, 1)
	go func() {
		_, err := Compare(fridayRequest(), mixedProviders())
		answered <- err
	}()
	select {
	case err := <-answered:
		if err != nil {
			t.Error(err)
		}
	case <-time.After(30 * time.Second):
		t.Error("it waited for the slow calls to end")
	}
}

// Callers who all ask the same thing would get the right answer even if it were someone else's.
func TestEachCallerGetsItsOwnAnswerAndItsOwnError(t *testing.T) {
	spoilers := []func(*Provider){
		func(p *Provider) { p.Tariff.Rate = Rate{} },
		func(p *Provider) { p.Tariff.MinAmount = 5001 },
		func(p *Provider) { p.Schedule.TripDays = -1 },
		func(p *Provider) { p.Schedule.PickupDays.Weekend = []time.Weekday{7} },
	}
	start := make(chan struct{})
	var callers sync.WaitGroup
	for i := range 16 {
		request, valid, invalid := fridayRequest(), mixedProviders()[:3], mixedProviders()
		request.Need.units += int64(i) * 10_000
		valid[0].Schedule.BusinessDays.Holidays = []Date{january(8 + i)}
		request.MaxTransfers, valid[1].Schedule.TransfersPerDay = i%5, 1+i%2
		spoilers[i%len(spoilers)](&invalid[i/len(spoilers)])
		want := plainCompare(request, valid)
		best := want.Quotes[0]
		_, wantErr := Compare(request, invalid)

		callers.Add(1)
		go func() {
			defer callers.Done()
			<-start
			for range 200 {
				// The answer has to outlast the calls that follow it.
				got, err := Compare(request, valid)
				if _, err := Compare(request, invalid); err == nil || err.Error() != wantErr.Error() {
					t.Errorf("caller %d: got %v, want %v", i, err, wantErr)
				}
				if got, err := WorkForwardSplit(valid[best.Provider].Tariff, best.Transfers[0].Amount, len(best.Transfers)); err != nil || got != best.Breakdown {
					t.Errorf("caller %d: got %+v, %v", i, got, err)
				}
				if err != nil || !reflect.DeepEqual(got, want) {
					t.Errorf("caller %d: got %+v, %v", i, got, err)
				}
			}
		}()
	}
	close(start)
	callers.Wait()
}
