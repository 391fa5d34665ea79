package smallcounts

// #include "lib/smallcounts.h"
import "C"

import (
	"errors"
	"fmt"
)

// These report a malformed call. Test for them with errors.Is.
var (
	ErrRaggedRows    = errors.New("the table's rows differ in length")
	ErrMaskShape     = errors.New("the mask doesn't have the table's shape")
	ErrNegativeCount = errors.New("a count is negative")
	ErrTotalTooLarge = errors.New("the table's total doesn't fit in an int64")
)

// ErrStopped means that the library couldn't finish the call: a Mark wasn't one of the three,
// memory ran out, or one of its own checks found a bug.
var ErrStopped = errors.New("the call was stopped")

func inputError(failure *C.smallcounts_InputError) error {
	switch failure.kind {
	case C.smallcounts_InputError_ragged_rows:
		return ErrRaggedRows
	case C.smallcounts_InputError_wrong_mask_shape:
		return ErrMaskShape
	case C.smallcounts_InputError_negative_count:
		cell := member[C.smallcounts_Cell](failure.anon0[:])
		return fmt.Errorf("row %d, column %d: %w", cell.row, cell.column, ErrNegativeCount)
	case C.smallcounts_InputError_total_too_large:
		return ErrTotalTooLarge
	}
	panic(fmt.Sprintf("smallcounts: unknown input error %d", failure.kind))
}
