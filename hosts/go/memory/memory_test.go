// These tests have a package to themselves so that they get a new process. In one that had run larger
// tests, a leak could fill the memory that those had freed, and go unseen.
package memory

import (
	"fmt"
	"os"
	"runtime"
	"runtime/debug"
	"testing"

	"remit/internal/sample"
)

const (
	calls = 100_000

	// The runtime's own ups and downs stay under 2 MB. The smallest thing that a call has to free, the
	// record of its heap, would add 14 MB.
	mostGrowth = 4_000_000
)

// resident returns the bytes that the process holds. Go's own statistics leave out C's memory.
func resident(t *testing.T) int {
	debug.FreeOSMemory()
	statm, err := os.ReadFile("/proc/self/statm")
	if err != nil {
		t.Fatal(err)
	}
	var reserved, pages int
	if _, err := fmt.Sscan(string(statm), &reserved, &pages); err != nil {
		t.Fatal(err)
	}
	return pages * os.Getpagesize()
}

func TestMemoryStaysLevelHoweverACallEnds(t *testing.T) {
	if runtime.GOOS != "linux" {
		t.Skip("this reads the memory in use from Linux's /proc")
	}
	for _, ending := range sample.Endings(sample.Providers()[sample.Corniche].Tariff) {
		repeat := func(count int) {
			for range count {
				if err := ending.Call().Err; (err != nil) != ending.Fails {
					t.Fatalf("%s: got %v", ending.Name, err)
				}
			}
		}
		repeat(calls / 10) // The first calls start threads, and grow Go's heap to its working size.
		before := resident(t)
		repeat(calls)
		if growth := resident(t) - before; growth > mostGrowth {
			t.Fatalf("%s: memory grew by %d bytes over %d calls", ending.Name, growth, calls)
		}
	}
}
