package smallcounts

// #include "lib/smallcounts.h"
import "C"

import (
	"errors"
	"fmt"
)

// These report a malformed call. Test for them with errors.Is.
var (
	ErrRaggedRows      = errors.New("the table's rows differ in length")
	ErrMaskShape       = errors.New("the mask doesn't have the table's shape")
	ErrMaskRowsOverlap = errors.New("the mask's rows share memory")
	ErrNegativeCount   = errors.New("a count is negative")
	ErrTotalTooLarge   = errors.New("the table's total doesn't fit in an int64")
	ErrThreshold       = errors.New("the threshold is below 1")
	ErrWidth           = errors.New("the width is below 1")
	ErrNoSuchColumn    = errors.New("the table has no such column")
)

// ErrStopped means that the library couldn't finish the call: a Mark wasn't one of the four,
// memory ran out, or one of its own checks found a bug.
var ErrStopped = errors.New("the call was stopped")

// A Refusal names a cell that has to be hidden, and that no mask can protect. Its message leaves
// out the count, since it may end up in a log.
type Refusal struct {
	Row, Column int
	Reason      Reason
}

func (r *Refusal) Error() string { return r.explain(r.position()) }

func (r *Refusal) position() string { return fmt.Sprintf("row %d, column %d", r.Row, r.Column) }

func (r *Refusal) explain(cellName string) string {
	return fmt.Sprintf("can't protect %s: %v", cellName, r.Reason)
}

// A WidthRefusal is a Refusal from ProtectToWidth. errors.As finds either type in it.
type WidthRefusal struct {
	Refusal
	// GreatestWidth is the most that this table, threshold and mask would be accepted at, or 0 if
	// they never would.
	GreatestWidth int64
}

func (r *WidthRefusal) Error() string { return r.Explain(r.position()) }

// Explain returns the error's message, with the caller's own name for the cell.
func (r *WidthRefusal) Explain(cellName string) string {
	message := r.Refusal.explain(cellName)
	if r.GreatestWidth == 0 {
		return message
	}
	return fmt.Sprintf("%s (the greatest width is %d)", message, r.GreatestWidth)
}

func (r *WidthRefusal) Unwrap() error { return &r.Refusal }

// A Reason says why a cell can't be protected.
type Reason uint8

const (
	// AlreadyPublic means that the cell's count is small, but it's marked as Public.
	AlreadyPublic Reason = C.smallcounts_Reason_already_public
	// NeedsPublicCell means that it could be protected, but only by hiding a Public cell.
	NeedsPublicCell Reason = C.smallcounts_Reason_needs_public_cell
	// RevealedByTotals means that the totals would give it away even if every cell were hidden.
	RevealedByTotals Reason = C.smallcounts_Reason_revealed_by_totals
)

func (r Reason) String() string {
	switch r {
	case AlreadyPublic:
		return "it's already public"
	case NeedsPublicCell:
		return "a public cell would have to be hidden"
	case RevealedByTotals:
		return "the totals alone reveal it"
	}
	return fmt.Sprintf("Reason(%d)", uint8(r))
}

func protectError(failure *C.smallcounts_InputErrorOrWidthRefusal) error {
	if failure.kind == C.smallcounts_InputErrorOrWidthRefusal_InputError {
		return inputError(member[C.smallcounts_InputError](failure.anon0[:]))
	}
	refused := member[C.smallcounts_WidthRefusal](failure.anon0[:])
	cell, reason := refused.refusal.cell, Reason(refused.refusal.reason)
	return &WidthRefusal{Refusal{int(cell.row), int(cell.column), reason}, int64(refused.greatest_width)}
}

func inputError(failure *C.smallcounts_InputError) error {
	switch failure.kind {
	case C.smallcounts_InputError_ragged_rows:
		return ErrRaggedRows
	case C.smallcounts_InputError_wrong_mask_shape:
		return ErrMaskShape
	case C.smallcounts_InputError_negative_count:
		cell := member[C.smallcounts_Cell](failure.anon0[:])
		return fmt.Errorf("row %d, column %d: %w", cell.row, cell.column, ErrNegativeCount)
	case C.smallcounts_InputError_total_too_large:
		return ErrTotalTooLarge
	case C.smallcounts_InputError_threshold_below_one:
		return ErrThreshold
	case C.smallcounts_InputError_width_below_one:
		return ErrWidth
	case C.smallcounts_InputError_no_such_column:
		return ErrNoSuchColumn
	}
	panic(fmt.Sprintf("smallcounts: unknown input error %d", failure.kind))
}
