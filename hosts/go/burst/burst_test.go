// These tests have a package to themselves so that they get a new process. Go ends one that has too
// many threads, and that would take every other test's result with it.
package burst

import (
	"fmt"
	"runtime"
	"runtime/pprof"
	"slices"
	"strings"
	"sync"
	"testing"

	"remit/internal/sample"
	"remit/remit"
)

func fiftyProviders() []remit.Provider { return slices.Repeat(sample.Providers(), 13)[:50] }

// The process's threads may depend on the machine, but not on the number of callers.
var mostThreads = 50 + 3*max(runtime.NumCPU(), runtime.GOMAXPROCS(0))

// burst releases the callers together, and each takes its calls from the list in turn. Every call has
// to end as it does alone, both then and afterward, and the threads have to stay few.
func burst(t *testing.T, callers, callsEach int, calls ...sample.Call) {
	var alone []sample.Outcome
	for _, call := range calls {
		alone = append(alone, call())
	}
	var firstFailure sync.Once
	try := func(which int) {
		if got := calls[which](); !got.Equals(alone[which]) {
			firstFailure.Do(func() { t.Errorf("call %d: got %+v\nalone, it's %+v", which, got, alone[which]) })
		}
	}

	start := make(chan struct{})
	var running sync.WaitGroup
	for caller := range callers {
		running.Add(1)
		go func() {
			defer running.Done()
			<-start
			for i := range callsEach {
				try((caller + i) % len(calls))
			}
		}()
	}
	close(start)
	running.Wait()

	for which := range calls {
		try(which)
	}

	// Go keeps the threads that it starts, so this is the most that there have been.
	if threads := pprof.Lookup("threadcreate").Count(); threads > mostThreads {
		t.Errorf("%d callers left %d threads", callers, threads)
	}
}

// A call that lost its place for good would leave the later ones waiting, so this has each way to end.
func TestThreadsStayFewHoweverACallEnds(t *testing.T) {
	// With only one band, working forward is often over before the callers can pile up.
	tariff := sample.Providers()[sample.Himal].Tariff
	tariff.Bands = nil
	for from := int64(1); from < 5000; from += 20 {
		tariff.Bands = append(tariff.Bands, remit.FeeBand{From: from, To: from + 19})
	}

	for _, ending := range sample.Endings(tariff) {
		t.Run(ending.Name, func(t *testing.T) {
			if err := ending.Call().Err; (err != nil) != ending.Fails {
				t.Fatalf("alone, got %v", err)
			}
			burst(t, 2000, 10, ending.Call)
		})
	}
}

func TestEachOfTwentyThousandCallersGetsItsComparisons(t *testing.T) {
	comparison := sample.Compare(sample.Request(), fiftyProviders())
	if first := comparison().Comparison.Quotes[0]; first.Provider != sample.Himal || first.Amount != 1393 {
		t.Fatalf("alone, got %+v", first)
	}
	burst(t, 20_000, 10, comparison)
}

func TestEachOfTwentyThousandCallersGetsItsOwnAnswersAndErrors(t *testing.T) {
	request, all := sample.Request(), fiftyProviders()
	noRate, tooMany := slices.Clone(all), request
	noRate[sample.Himal].Tariff.Rate, tooMany.MaxTransfers = remit.Rate{}, 11
	calls := []sample.Call{
		sample.Compare(request, all),
		sample.WorkForward(all[sample.Himal].Tariff, 1393),
		sample.WorkForward(all[sample.Himal].Tariff, 15),
		sample.Compare(request, noRate),
		sample.Compare(tooMany, all),
	}
	for i, want := range []string{"<nil>", "<nil>", string(remit.BelowMinimum), "Himal Express", "invalid request"} {
		if err := calls[i]().Err; !strings.Contains(fmt.Sprint(err), want) {
			t.Fatalf("call %d alone: got %v", i, err)
		}
	}
	burst(t, 20_000, 10, calls...)
}
