// Package guesser works out the delimiter, quoting, header row and column types of an uploaded
// table, and says which guesses the data couldn't settle. README.md says how to build lib/.
package guesser

// #cgo CFLAGS: -I${SRCDIR}/lib
// #cgo LDFLAGS: ${SRCDIR}/lib/libguesser.a
// #include <stdlib.h>
// #include <guesser.h>
import "C"

import (
	_ "embed"
	"errors"
	"fmt"
	"runtime"
	"unsafe"
)

// Go's build cache ignores an archive in LDFLAGS, but notices when an embedded file changes.
//
//go:embed lib/libguesser.a
var _ string

var (
	ErrWorkbook    = errors.New("guesser: the file is a workbook or a zip archive, and not text")
	ErrBinary      = errors.New("guesser: the file isn't text")
	ErrOutOfMemory = errors.New("guesser: the file needs more memory than it may have")
)

// Guess reads one file. It keeps no reference to data, and any number of goroutines may call it.
func Guess(data []byte) (*Table, error) { return GuessWithin(data, 0) }

// GuessWithin is like Guess, but gives up with ErrOutOfMemory if the library would need more than
// maxBytes of memory. That doesn't count the Table that's returned. Zero means no limit.
func GuessWithin(data []byte, maxBytes uint) (*Table, error) {
	return GuessWithAnswers(data, maxBytes, Answers{})
}

// GuessWithAnswers is like GuessWithin, but obeys the answers, and guesses the rest in their light.
// If one can't be obeyed, the error is an *AnswerError.
func GuessWithAnswers(data []byte, maxBytes uint, answers Answers) (*Table, error) {
	var encoder encoder
	given, columns := encoder.wholeFile(answers), encoder.columns(answers.Columns)
	if encoder.err != nil {
		return nil, encoder.err
	}

	// The message of a call that stopped is kept with its thread.
	runtime.LockOSThread()
	defer runtime.UnlockOSThread()

	// Freeing the heap frees the result too. It can't be in Go's memory, since C points to it.
	heap := (*C.guesser_Heap)(C.calloc(1, C.sizeof_guesser_Heap))
	if heap == nil {
		return nil, ErrOutOfMemory
	}
	defer C.free(unsafe.Pointer(heap))
	defer C.guesser_free_heap(heap)
	heap.limit = C.size_t(maxBytes)

	list := C.guesser_IntColumnAnswersTupleList{data: unsafe.SliceData(columns), size: C.size_t(len(columns))}
	if err := whyStopped(C.guesser_try_MapIntColumnAnswers_of(heap, list, &given.columns)); err != nil {
		return nil, err
	}

	input := C.guesser_Bytes{data: (*C.uint8_t)(unsafe.SliceData(data)), size: C.size_t(len(data))}
	var result C.guesser_TableOrNotTextOrRefusal
	if err := whyStopped(C.guesser_try_guess_with_answers(heap, input, &given, &result)); err != nil {
		return nil, err
	}

	payload := unsafe.Pointer(&result.anon0)
	if result.kind == C.guesser_TableOrNotTextOrRefusal_ok {
		return toTable((*C.guesser_Table)(payload)), nil
	}
	return nil, toError((*C.guesser_NotTextOrRefusal)(payload))
}

// whyStopped is nil for a call that returned.
func whyStopped(status C.guesser_TryStatus) error {
	switch status {
	case C.guesser_RETURNED:
		return nil
	case C.guesser_OUT_OF_MEMORY:
		return ErrOutOfMemory
	}
	return fmt.Errorf("guesser: internal error: %s", C.GoString(C.guesser_stopped()))
}
