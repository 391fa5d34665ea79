// Package smallcounts hides the small counts in a two-way table, and enough other cells that the
// published row and column totals can't reveal them.
//
// Tables and masks are slices of rows, without their totals. Rows and columns are numbered from 0.
// The package keeps no state, so any number of goroutines may call it at once.
package smallcounts

// #cgo LDFLAGS: ${SRCDIR}/lib/libsmallcounts.a
// #include <stdlib.h>
// #include "lib/smallcounts.h"
import "C"

import (
	"embed"
	"errors"
	"fmt"
	"runtime"
	"unsafe"
)

// Go only knows of the files in lib because they're embedded. That makes `go mod vendor` copy them,
// and the build cache notice when they change. The linker leaves this unused copy out.
//
//go:embed lib
var _ embed.FS

// A Mark is what a mask says of one cell.
type Mark uint8

const (
	// Shown cells are to be published, but could still be hidden. It's the zero value.
	Shown Mark = C.smallcounts_Mark_shown
	// Hidden cells are left out of what's published.
	Hidden Mark = C.smallcounts_Mark_hidden
	// Public cells are known already, so hiding one would keep nothing from a reader.
	Public Mark = C.smallcounts_Mark_public
	// Sensitive cells are hidden, and need the same care as a small count. They keep this mark.
	Sensitive Mark = C.smallcounts_Mark_sensitive
)

// Hides reports whether a cell with this mark has to be left out of what's published.
func (m Mark) Hides() bool { return m == Hidden || m == Sensitive }

// A Range is the least and the most that a cell could be. Both ends are included.
type Range struct{ Low, High int64 }

// A Cell is a place in a table.
type Cell struct{ Row, Column int }

// NewMask returns a mask of the table's shape in which every cell is Shown.
func NewMask(counts [][]int64) [][]Mark {
	mask := make([][]Mark, len(counts))
	for i, row := range counts {
		mask[i] = make([]Mark, len(row))
	}
	return mask
}

// Protect hides each nonzero count below the threshold, and marks enough other cells as Hidden
// that every hidden cell has at least two possible values. It returns each cell's range.
//
// After an error the mask is untouched, and the table isn't safe to publish with it. The error is
// a *Refusal if no mask could protect the table.
func Protect(counts [][]int64, threshold int64, mask [][]Mark) ([][]Range, error) {
	ranges, _, err := ProtectToWidth(counts, threshold, 1, mask)
	var refused *WidthRefusal
	if errors.As(err, &refused) {
		return nil, &refused.Refusal
	}
	return ranges, err
}

// ProtectToWidth does all that Protect does, and also widens the range of each guarded cell, which
// is one that's small or Sensitive. A range's width is High - Low. A guarded cell gets the width
// that's asked for, or else the most that the totals allow, and is then listed in short, in reading
// order.
//
// After an error the mask is untouched, and the table isn't safe to publish with it. The error is
// a *WidthRefusal if no mask could protect the table to this width.
func ProtectToWidth(counts [][]int64, threshold, width int64, mask [][]Mark) (ranges [][]Range, short []Cell, err error) {
	// Writing one row's marks over another's could show a small count again.
	if rowsOverlap(mask) {
		return nil, nil, ErrMaskRowsOverlap
	}

	call := beginCall()
	defer call.end()

	newMask := call.editableMask(mask)
	var result C.smallcounts_ProtectionOrInputErrorOrWidthRefusal
	status := C.smallcounts_try_protect_to_width(call.heap, call.counts(counts), C.int64_t(threshold),
		C.int64_t(width), &newMask, &result)
	if status != C.smallcounts_RETURNED {
		return nil, nil, call.stopped()
	}
	if result.kind != C.smallcounts_ProtectionOrInputErrorOrWidthRefusal_ok {
		return nil, nil, protectError(member[C.smallcounts_InputErrorOrWidthRefusal](result.anon0[:]))
	}

	copyMask(mask, &newMask)
	protection := member[C.smallcounts_Protection](result.anon0[:])
	for _, cell := range unsafe.Slice(protection.short_cells.data, protection.short_cells.size) {
		short = append(short, Cell{int(cell.row), int(cell.column)})
	}
	return copyRanges(&protection.ranges), short, nil
}

// PossibleRanges returns each cell's range, for a reader who has the totals and all the cells that
// aren't hidden. The mask needn't be a safe one.
func PossibleRanges(counts [][]int64, mask [][]Mark) ([][]Range, error) {
	call := beginCall()
	defer call.end()

	masks := call.markLists(mask)
	var result C.smallcounts_RangeListListOrInputError
	status := C.smallcounts_try_possible_ranges(call.heap, call.counts(counts),
		C.smallcounts_MarkListSlice{data: first(masks), size: size(masks)}, &result)
	if status != C.smallcounts_RETURNED {
		return nil, call.stopped()
	}
	if result.kind != C.smallcounts_RangeListListOrInputError_ok {
		return nil, inputError(member[C.smallcounts_InputError](result.anon0[:]))
	}
	return copyRanges(member[C.smallcounts_RangeListList](result.anon0[:])), nil
}

// OrderByColumn returns the row numbers in the order to print them, so that the column reads from
// largest to smallest. Rows that tie keep their order.
//
// A hidden cell goes by the low end of its range, since a row's place could give its count away.
// So protect the table first, and pass the mask that will be published.
func OrderByColumn(counts [][]int64, mask [][]Mark, column int) ([]int, error) {
	key := C.smallcounts_SortKey{kind: C.smallcounts_SortKey_column}
	*member[C.int64_t](key.anon0[:]) = C.int64_t(column)
	return rowOrder(counts, mask, key)
}

// OrderByTotal returns the row numbers from the largest total to the smallest. Rows that tie keep
// their order.
func OrderByTotal(counts [][]int64, mask [][]Mark) ([]int, error) {
	return rowOrder(counts, mask, C.smallcounts_SortKey{kind: C.smallcounts_SortKey_total})
}

func rowOrder(counts [][]int64, mask [][]Mark, key C.smallcounts_SortKey) ([]int, error) {
	call := beginCall()
	defer call.end()

	masks := call.markLists(mask)
	var result C.smallcounts_IntListOrInputError
	status := C.smallcounts_try_row_order(call.heap, call.counts(counts),
		C.smallcounts_MarkListSlice{data: first(masks), size: size(masks)}, &key, &result)
	if status != C.smallcounts_RETURNED {
		return nil, call.stopped()
	}
	if result.kind != C.smallcounts_IntListOrInputError_ok {
		return nil, inputError(member[C.smallcounts_InputError](result.anon0[:]))
	}

	rows := member[C.smallcounts_IntList](result.anon0[:])
	order := make([]int, rows.size)
	for place, row := range unsafe.Slice(rows.data, rows.size) {
		order[place] = int(row)
	}
	return order, nil
}

func rowsOverlap(mask [][]Mark) bool {
	// If two rows overlap, one of them begins inside the other.
	rowAt := make(map[*Mark]int, len(mask))
	for i, row := range mask {
		rowAt[first(row)] = i
	}
	for i, row := range mask {
		for j := range row {
			if other, isStart := rowAt[&row[j]]; isStart && other != i {
				return true
			}
		}
	}
	return false
}

// A call holds the memory of one call to the library: the rows that Go lends it, and the heap that
// its answer is in. Copy the answer out before the call ends.
type call struct {
	heap *C.smallcounts_Heap
	lent runtime.Pinner
}

func beginCall() *call {
	runtime.LockOSThread() // The reason for a stop is kept by the thread that made the call.
	return &call{heap: (*C.smallcounts_Heap)(C.calloc(1, C.sizeof_smallcounts_Heap))}
}

func (c *call) end() {
	C.smallcounts_free_heap(c.heap)
	C.free(unsafe.Pointer(c.heap))
	c.lent.Unpin()
	runtime.UnlockOSThread()
}

func (c *call) stopped() error {
	return fmt.Errorf("%w: %s", ErrStopped, C.GoString(C.smallcounts_stopped()))
}

func (c *call) counts(rows [][]int64) C.smallcounts_IntListSlice {
	lists := make([]C.smallcounts_IntList, len(rows))
	for i, row := range rows {
		c.lent.Pin(first(row))
		lists[i] = C.smallcounts_IntList{data: (*C.int64_t)(first(row)), size: size(row)}
	}
	return C.smallcounts_IntListSlice{data: first(lists), size: size(lists)}
}

func (c *call) markLists(rows [][]Mark) []C.smallcounts_MarkList {
	lists := make([]C.smallcounts_MarkList, len(rows))
	for i, row := range rows {
		c.lent.Pin(first(row))
		lists[i] = C.smallcounts_MarkList{data: (*C.smallcounts_Mark)(first(row)), size: size(row)}
	}
	return lists
}

// The library edits its own copy of a list that it's lent, and points the result at that.
func (c *call) editableMask(mask [][]Mark) C.smallcounts_MarkListList {
	masks := c.markLists(mask)
	c.lent.Pin(first(masks))
	return C.smallcounts_MarkListList{data: first(masks), size: size(masks)}
}

func copyMask(mask [][]Mark, rows *C.smallcounts_MarkListList) {
	for i, row := range unsafe.Slice(rows.data, rows.size) {
		copy(mask[i], unsafe.Slice((*Mark)(row.data), row.size))
	}
}

func copyRanges(rows *C.smallcounts_RangeListList) [][]Range {
	ranges := make([][]Range, rows.size)
	for i, row := range unsafe.Slice(rows.data, rows.size) {
		ranges[i] = make([]Range, row.size)
		for j, cell := range unsafe.Slice(row.data, row.size) {
			ranges[i][j] = Range{Low: int64(cell.low), High: int64(cell.high)}
		}
	}
	return ranges
}

// member reads a C union, which cgo presents as bytes, as one of its members.
func member[T any](union []byte) *T { return (*T)(unsafe.Pointer(&union[0])) }

func first[T any](items []T) *T {
	if len(items) == 0 {
		return nil
	}
	return &items[0]
}

func size[T any](items []T) C.size_t { return C.size_t(len(items)) }
