package remit

import (
	"runtime"
	"sync"
	"testing"
	"time"
)

// The library keeps why a call stopped in its thread. A caller is rarely put aside just before it reads
// that, so this makes each one wait there, while the others stop for reasons of their own.
func TestACallerThatIsDelayedStillGetsItsOwnError(t *testing.T) {
	const stopped = 1 // Any status but RETURNED.
	var callers sync.WaitGroup
	for i := range 16 {
		tariff, amount := unlimitedTariff(), int64(0)
		if i%2 == 0 {
			tariff.Rate, amount = Rate{}, 1000
		}
		callers.Add(1)
		go func() {
			defer callers.Done()
			for range 20 {
				// One call inside another is safe only while there are more places than callers.
				c := begin()
				_, want := WorkForward(tariff, amount)
				time.Sleep(time.Millisecond)
				got := c.check(stopped)
				c.end()
				if got.Error() != want.Error() {
					t.Errorf("caller %d: got %v, want %v", i, got, want)
					return
				}
			}
		}()
	}
	callers.Wait()
}

func TestASlowCallOnEveryCoreDoesNotHoldUpAnother(t *testing.T) {
	for range runtime.NumCPU() {
		slow := begin()
		defer slow.end()
	}
	answered := make(chan error, 1)
	go func() {
		_, err := Compare(fridayRequest(), mixedProviders())
		answered <- err
	}()
	select {
	case err := <-answered:
		if err != nil {
			t.Error(err)
		}
	case <-time.After(30 * time.Second):
		t.Error("it waited for the slow calls to end")
	}
}
