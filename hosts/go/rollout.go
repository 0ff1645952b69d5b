// Package rollout simulates an update's way across laptops that sleep, travel and postpone
// restarts. It only converts values for the Stet library, which has all of the rules. Any number of
// goroutines may call it at once.
package rollout

// #cgo LDFLAGS: ${SRCDIR}/lib/librollout.a -lm
// #include <stdlib.h>
// #include "lib/rollout.h"
import "C"

import (
	"embed"
	"errors"
	"fmt"
	"runtime"
	"unsafe"
)

// Go looks into a subfolder only for files that are embedded. So this makes its cache notice a new
// build of the library, and makes `go mod vendor` copy it. The linker leaves the unused copy out.
//
//go:embed lib
var _ embed.FS

// DefaultMemoryLimit is the most bytes that the library takes for one call. RunWithin can change it.
// Go's own copies of the scenario and the outcome come on top of that.
const DefaultMemoryLimit = 2 << 30

// ErrOutOfMemory is the error of a call that needed more memory than its limit, or than there was.
var ErrOutOfMemory = errors.New("rollout: out of memory")

// A Problem is the reason that a scenario was refused.
type Problem struct {
	Field   string // a path such as "policy.team.pilots[1].healthy_percent"
	Message string
}

func (p *Problem) Error() string { return "rollout: " + p.Field + " " + p.Message }

// Validate returns a *Problem if one of the scenario's fields is wrong.
func Validate(s Scenario) error {
	if err := checkEncodable(s); err != nil {
		return err
	}
	return validateInLibrary(s)
}

func validateInLibrary(s Scenario) error {
	return withHeap(s, DefaultMemoryLimit, func(heap *C.rollout_Heap, input *C.rollout_Scenario) error {
		var result C.rollout_NothingOrProblem
		if status := C.rollout_try_validate(heap, input, &result); status != C.rollout_RETURNED {
			return whyStopped(status, heap)
		}
		if result.kind == C.rollout_NothingOrProblem_failed {
			return decodeProblem((*C.rollout_Problem)(unsafe.Pointer(&result.anon0)))
		}
		return nil
	})
}

// Run simulates a rollout, or refuses the scenario as Validate would. The same scenario always gives
// the same outcome.
func Run(s Scenario) (*Outcome, error) { return RunWithin(s, DefaultMemoryLimit) }

// RunWithin is Run with another limit on the library's memory, in bytes. With 0 there's no limit.
func RunWithin(s Scenario, memoryLimit uint64) (outcome *Outcome, err error) {
	if err := checkEncodable(s); err != nil {
		return nil, err
	}
	err = withHeap(s, memoryLimit, func(heap *C.rollout_Heap, input *C.rollout_Scenario) error {
		var result C.rollout_OutcomeOrProblem
		if status := C.rollout_try_run(heap, input, &result); status != C.rollout_RETURNED {
			return whyStopped(status, heap)
		}
		if result.kind == C.rollout_OutcomeOrProblem_failed {
			return decodeProblem((*C.rollout_Problem)(unsafe.Pointer(&result.anon0)))
		}
		outcome = decodeOutcome((*C.rollout_Outcome)(unsafe.Pointer(&result.anon0)))
		return nil
	})
	return outcome, err
}

// withHeap gives call a heap of its own, and then frees all that the library put there.
func withHeap(s Scenario, limit uint64, call func(*C.rollout_Heap, *C.rollout_Scenario) error) error {
	// The reason that a call stopped is kept by its thread.
	runtime.LockOSThread()
	defer runtime.UnlockOSThread()

	heap := (*C.rollout_Heap)(C.calloc(1, C.sizeof_rollout_Heap))
	if heap == nil {
		return ErrOutOfMemory
	}
	defer C.free(unsafe.Pointer(heap))
	defer C.rollout_free_heap(heap)
	heap.limit = C.size_t(limit)

	var e encoder
	defer e.Unpin()
	return call(heap, e.scenario(s))
}

func whyStopped(status C.rollout_TryStatus, heap *C.rollout_Heap) error {
	if status == C.rollout_OUT_OF_MEMORY {
		return fmt.Errorf("%w, with a memory limit of %d bytes", ErrOutOfMemory, heap.limit)
	}
	return fmt.Errorf("rollout: the library stopped: %s", C.GoString(C.rollout_stopped()))
}

func decodeProblem(p *C.rollout_Problem) *Problem {
	return &Problem{Field: decodeText(p.field), Message: decodeText(p.message)}
}

func decodeText(t C.rollout_Text) string {
	return string(unsafe.Slice((*byte)(unsafe.Pointer(t.data)), t.size))
}
