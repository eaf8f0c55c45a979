// These tests have a package to themselves so that they get a new process. Go ends one that has too
// many threads, and that would take every other test's result with it.
package burst

import (
	"encoding/json"
	"fmt"
	"os"
	"reflect"
	"slices"
	"strings"
	"sync"
	"testing"

	"remit/remit"
)

const himal = 2 // Its position among the sample providers.

func must[T any](value T, err error) T {
	if err != nil {
		panic(err)
	}
	return value
}

// market returns README.md's request, and 50 providers that repeat the sample's four.
func market() (remit.Request, []remit.Provider) {
	var sample []remit.Provider
	must(0, json.Unmarshal(must(os.ReadFile("../providers.json")), &sample))
	return remit.Request{
		Need: must(remit.ParseRupees("50000")),
		Sent: must(remit.ParseDate("2027-01-07")),
		Due:  must(remit.ParseDate("2027-01-10")),
	}, slices.Repeat(sample, 13)[:50]
}

// An outcome is all that a caller gets from one call.
type outcome struct {
	comparison remit.Comparison
	breakdown  remit.Breakdown
	err        error
}

// reflect.DeepEqual on the quotes would take longer than the call that made them.
func (a outcome) equals(b outcome) bool {
	sameQuote := func(a, b remit.Quote) bool {
		return a.Provider == b.Provider && a.Breakdown == b.Breakdown && a.Surplus == b.Surplus &&
			a.Timeline == b.Timeline && a.DaysLate == b.DaysLate && slices.Equal(a.Transfers, b.Transfers)
	}
	return slices.EqualFunc(a.comparison.Quotes, b.comparison.Quotes, sameQuote) &&
		slices.Equal(a.comparison.Unavailable, b.comparison.Unavailable) &&
		a.breakdown == b.breakdown && reflect.DeepEqual(a.err, b.err)
}

type call func() outcome

func compare(request remit.Request, providers []remit.Provider) call {
	return func() outcome {
		comparison, err := remit.Compare(request, providers)
		return outcome{comparison: comparison, err: err}
	}
}

func workForward(tariff remit.Tariff, amount int64) call {
	return func() outcome {
		breakdown, err := remit.WorkForward(tariff, amount)
		return outcome{breakdown: breakdown, err: err}
	}
}

// burst releases the callers together, and each takes its calls from the list in turn. Every call has
// to end as it does alone, both then and afterward.
func burst(t *testing.T, callers, callsEach int, calls ...call) {
	var alone []outcome
	for _, call := range calls {
		alone = append(alone, call())
	}
	var firstFailure sync.Once
	try := func(which int) {
		if got := calls[which](); !got.equals(alone[which]) {
			firstFailure.Do(func() { t.Errorf("call %d: got %+v\nalone, it's %+v", which, got, alone[which]) })
		}
	}

	start := make(chan struct{})
	var running sync.WaitGroup
	for caller := range callers {
		running.Add(1)
		go func() {
			defer running.Done()
			<-start
			for i := range callsEach {
				try((caller + i) % len(calls))
			}
		}()
	}
	close(start)
	running.Wait()

	for which := range calls {
		try(which)
	}
}

func TestEachOfTwentyThousandCallersGetsItsComparisons(t *testing.T) {
	comparison := compare(market())
	if first := comparison().comparison.Quotes[0]; first.Provider != himal || first.Amount != 1393 {
		t.Fatalf("alone, got %+v", first)
	}
	burst(t, 20_000, 10, comparison)
}

func TestEachOfTwentyThousandCallersGetsItsOwnAnswersAndErrors(t *testing.T) {
	request, all := market()
	noRate, tooMany := slices.Clone(all), request
	noRate[himal].Tariff.Rate, tooMany.MaxTransfers = remit.Rate{}, 11
	calls := []call{
		compare(request, all),
		workForward(all[himal].Tariff, 1393),
		workForward(all[himal].Tariff, 15),
		compare(request, noRate),
		compare(tooMany, all),
	}
	for i, want := range []string{"<nil>", "<nil>", string(remit.BelowMinimum), "Himal Express", "invalid request"} {
		if err := calls[i]().err; !strings.Contains(fmt.Sprint(err), want) {
			t.Fatalf("call %d alone: got %v", i, err)
		}
	}
	burst(t, 20_000, 10, calls...)
}
