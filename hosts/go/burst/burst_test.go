// These tests have a package to themselves so that they get a new process. Go ends one that has too
// many threads, and that would take every other test's result with it.
package burst

import (
	"encoding/json"
	"fmt"
	"os"
	"reflect"
	"runtime"
	"runtime/pprof"
	"slices"
	"strings"
	"sync"
	"testing"
	"time"

	"remit/remit"
)

const himal = 2 // Its position among the sample providers.

func must[T any](value T, err error) T {
	if err != nil {
		panic(err)
	}
	return value
}

// market returns README.md's request, and 50 providers that repeat the sample's four.
func market() (remit.Request, []remit.Provider) {
	var sample []remit.Provider
	must(0, json.Unmarshal(must(os.ReadFile("../providers.json")), &sample))
	return remit.Request{
		Need: must(remit.ParseRupees("50000")),
		Sent: must(remit.ParseDate("2027-01-07")),
		Due:  must(remit.ParseDate("2027-01-10")),
	}, slices.Repeat(sample, 13)[:50]
}

// An outcome is all that a caller gets from one call.
type outcome struct {
	comparison remit.Comparison
	breakdown  remit.Breakdown
	err        error
}

// reflect.DeepEqual on the quotes would take longer than the call that made them.
func (a outcome) equals(b outcome) bool {
	sameQuote := func(a, b remit.Quote) bool {
		return a.Provider == b.Provider && a.Breakdown == b.Breakdown && a.Surplus == b.Surplus &&
			a.Timeline == b.Timeline && a.DaysLate == b.DaysLate && slices.Equal(a.Transfers, b.Transfers)
	}
	return slices.EqualFunc(a.comparison.Quotes, b.comparison.Quotes, sameQuote) &&
		slices.Equal(a.comparison.Unavailable, b.comparison.Unavailable) &&
		a.breakdown == b.breakdown && reflect.DeepEqual(a.err, b.err)
}

type call func() outcome

func compare(request remit.Request, providers []remit.Provider) call {
	return func() outcome {
		comparison, err := remit.Compare(request, providers)
		return outcome{comparison: comparison, err: err}
	}
}

func workForward(tariff remit.Tariff, amount int64) call {
	return func() outcome {
		breakdown, err := remit.WorkForward(tariff, amount)
		return outcome{breakdown: breakdown, err: err}
	}
}

func workForwardSplit(tariff remit.Tariff, amount int64, count int) call {
	return func() outcome {
		breakdown, err := remit.WorkForwardSplit(tariff, amount, count)
		return outcome{breakdown: breakdown, err: err}
	}
}

// The process's threads may depend on the machine, but not on the number of callers.
var mostThreads = 50 + 3*max(runtime.NumCPU(), runtime.GOMAXPROCS(0))

// burst releases the callers together, and each takes its calls from the list in turn. Every call has
// to end as it does alone, both then and afterward, and the threads have to stay few.
func burst(t *testing.T, callers, callsEach int, calls ...call) {
	var alone []outcome
	for _, call := range calls {
		alone = append(alone, call())
	}
	var firstFailure sync.Once
	try := func(which int) {
		if got := calls[which](); !got.equals(alone[which]) {
			firstFailure.Do(func() { t.Errorf("call %d: got %+v\nalone, it's %+v", which, got, alone[which]) })
		}
	}

	start := make(chan struct{})
	var running sync.WaitGroup
	for caller := range callers {
		running.Add(1)
		go func() {
			defer running.Done()
			<-start
			for i := range callsEach {
				try((caller + i) % len(calls))
			}
		}()
	}
	close(start)
	running.Wait()

	for which := range calls {
		try(which)
	}

	// Go keeps the threads that it starts, so this is the most that there have been.
	if threads := pprof.Lookup("threadcreate").Count(); threads > mostThreads {
		t.Errorf("%d callers left %d threads", callers, threads)
	}
}

// A call that lost its place for good would leave the later ones waiting, so this has each way to end.
func TestThreadsStayFewHoweverACallEnds(t *testing.T) {
	request, all := market()
	all = all[:4]
	split, tooLate := request, request
	split.Need, split.MaxTransfers = must(remit.ParseRupees("185000")), 10
	tooLate.Due.Year = 2083
	noRate, noSuchWeekday := slices.Clone(all), slices.Clone(all)
	noRate[himal].Tariff.Rate = remit.Rate{}
	noSuchWeekday[himal].Schedule.PickupDays.Weekend = []time.Weekday{7}

	// With only one band, working forward is often over before the callers can pile up.
	tariff := all[himal].Tariff
	tariff.Bands = nil
	for from := int64(1); from < 5000; from += 20 {
		tariff.Bands = append(tariff.Bands, remit.FeeBand{From: from, To: from + 19})
	}

	for name, call := range map[string]call{
		"a comparison":                        compare(request, all),
		"a comparison of splits":              compare(split, all),
		"an invalid request":                  compare(tooLate, all),
		"a provider that the library refuses": compare(request, noRate),
		"a provider that Go can't convert":    compare(request, noSuchWeekday),
		"an amount worked forward":            workForward(tariff, 1393),
		"a split worked forward":              workForwardSplit(tariff, 2564, 2),
		"an amount that can't be sent":        workForward(tariff, 15),
		"an invalid amount":                   workForward(tariff, 0),
	} {
		t.Run(name, func(t *testing.T) { burst(t, 2000, 10, call) })
	}
}

func TestEachOfTwentyThousandCallersGetsItsComparisons(t *testing.T) {
	comparison := compare(market())
	if first := comparison().comparison.Quotes[0]; first.Provider != himal || first.Amount != 1393 {
		t.Fatalf("alone, got %+v", first)
	}
	burst(t, 20_000, 10, comparison)
}

func TestEachOfTwentyThousandCallersGetsItsOwnAnswersAndErrors(t *testing.T) {
	request, all := market()
	noRate, tooMany := slices.Clone(all), request
	noRate[himal].Tariff.Rate, tooMany.MaxTransfers = remit.Rate{}, 11
	calls := []call{
		compare(request, all),
		workForward(all[himal].Tariff, 1393),
		workForward(all[himal].Tariff, 15),
		compare(request, noRate),
		compare(tooMany, all),
	}
	for i, want := range []string{"<nil>", "<nil>", string(remit.BelowMinimum), "Himal Express", "invalid request"} {
		if err := calls[i]().err; !strings.Contains(fmt.Sprint(err), want) {
			t.Fatalf("call %d alone: got %v", i, err)
		}
	}
	burst(t, 20_000, 10, calls...)
}
