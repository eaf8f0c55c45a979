// These tests have a package to themselves so that they get a new process. In one that had run larger
// tests, a leak could fill the memory that those had freed, and go unseen.
package memory

import (
	"encoding/json"
	"fmt"
	"os"
	"runtime"
	"runtime/debug"
	"slices"
	"testing"
	"time"

	"remit/remit"
)

const (
	calls = 100_000

	// The runtime's own ups and downs stay under 2 MB. The smallest thing that a call has to free, the
	// record of its heap, would add 14 MB.
	mostGrowth = 4_000_000
)

func must[T any](value T, err error) T {
	if err != nil {
		panic(err)
	}
	return value
}

// resident returns the bytes that the process holds. Go's own statistics leave out C's memory.
func resident() int {
	debug.FreeOSMemory()
	var reserved, pages int
	must(fmt.Sscan(string(must(os.ReadFile("/proc/self/statm"))), &reserved, &pages))
	return pages * os.Getpagesize()
}

func TestMemoryStaysLevelHoweverACallEnds(t *testing.T) {
	if runtime.GOOS != "linux" {
		t.Skip("this reads the memory in use from Linux's /proc")
	}
	var sample []remit.Provider
	if err := json.Unmarshal(must(os.ReadFile("../providers.json")), &sample); err != nil {
		t.Fatal(err)
	}
	request := remit.Request{
		Need: must(remit.ParseRupees("50000")),
		Sent: must(remit.ParseDate("2027-01-07")),
		Due:  must(remit.ParseDate("2027-01-10")),
	}
	split := request
	split.Need, split.MaxTransfers = must(remit.ParseRupees("185000")), 10
	tooLate := request
	tooLate.Due = must(remit.ParseDate("2083-09-26"))
	noRate, noSuchWeekday := slices.Clone(sample), slices.Clone(sample)
	noRate[1].Tariff.Rate = remit.Rate{}
	noSuchWeekday[1].Schedule.PickupDays.Weekend = []time.Weekday{7}

	compare := func(request remit.Request, providers []remit.Provider) func() error {
		return func() error { _, err := remit.Compare(request, providers); return err }
	}
	workForward := func(amount int64) func() error {
		return func() error { _, err := remit.WorkForward(sample[0].Tariff, amount); return err }
	}
	for _, c := range []struct {
		name  string
		call  func() error
		fails bool
	}{
		{"a comparison", compare(request, sample), false},
		{"a comparison of splits", compare(split, sample), false},
		{"an invalid request", compare(tooLate, sample), true},
		{"a provider that the library refuses", compare(request, noRate), true},
		{"a provider that Go can't convert", compare(request, noSuchWeekday), true},
		{"an amount worked forward", workForward(1000), false},
		{"an amount that can't be sent", workForward(1), true},
		{"an invalid amount", workForward(0), true},
	} {
		repeat := func(count int) {
			for range count {
				if err := c.call(); (err != nil) != c.fails {
					t.Fatalf("%s: got %v", c.name, err)
				}
			}
		}
		repeat(calls / 10) // The first calls start threads, and grow Go's heap to its working size.
		before := resident()
		repeat(calls)
		if growth := resident() - before; growth > mostGrowth {
			t.Fatalf("%s: memory grew by %d bytes over %d calls", c.name, growth, calls)
		}
	}
}
