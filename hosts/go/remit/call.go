// Package remit compares ways to get a set sum of rupees from Qatar to a family in Nepal by a
// certain day. It only carries values to and from the Stet library, which makes every decision.
//
// Any number of goroutines may call it at once. When many do, they wait their turn.
package remit

// #cgo LDFLAGS: ${SRCDIR}/lib/libremit.a
// #include <stdlib.h>
// #include "lib/remit.h"
import "C"

import (
	"embed"
	"errors"
	"runtime"
	"unsafe"
)

// Go overlooks the files in lib unless they are embedded. This makes its cache notice each new build,
// and `go mod vendor` copy them. The linker leaves the unused copy out of the program.
//
//go:embed lib
var _ embed.FS

// A call holds what one call of the library needs. Its results last until end.
type call struct {
	heap *C.remit_Heap
	pins runtime.Pinner
}

// Each call holds a thread, and Go ends a process that has too many. So a call needs a place in this
// channel, and other callers wait without a thread. There are more places than cores, so that a few
// slow calls don't hold up the rest.
var running = make(chan struct{}, max(32, 2*runtime.NumCPU()))

// begin waits for a place. Don't begin another call before this one ends, or both could wait forever.
func begin() *call {
	running <- struct{}{}
	// The reason why a call stopped belongs to the thread.
	runtime.LockOSThread()
	// The library keeps pointers to its heap, so that has to be in C's memory.
	return &call{heap: (*C.remit_Heap)(C.calloc(1, C.sizeof_remit_Heap))}
}

func (c *call) end() {
	C.remit_free_heap(c.heap)
	C.free(unsafe.Pointer(c.heap))
	c.pins.Unpin()
	runtime.UnlockOSThread()
	<-running
}

// check returns an error if the library stopped the call, as it does for a value that breaks a rule.
func (c *call) check(status C.remit_TryStatus) error {
	if status == C.remit_RETURNED {
		return nil
	}
	return errors.New(C.GoString(C.remit_stopped()))
}

// lend converts a list for the library to read during this call.
func lend[From, To any](c *call, items []From, convert func(From) To) (*To, C.size_t) {
	if len(items) == 0 {
		return nil, 0
	}
	converted := make([]To, len(items))
	for i, item := range items {
		converted[i] = convert(item)
	}
	c.pins.Pin(&converted[0])
	return &converted[0], C.size_t(len(converted))
}
