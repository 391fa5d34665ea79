package smallcounts

// This file links the library in, lends it Go's memory for one call, and copies its answer out.
// All code that touches its lists has to be in one file. If one file names such a type, and another
// only reaches it through a field or a call, cgo reports "inconsistent definitions".

// #cgo LDFLAGS: ${SRCDIR}/lib/libsmallcounts.a
// #include <stdlib.h>
// #include "lib/smallcounts.h"
import "C"

import (
	"embed"
	"fmt"
	"runtime"
	"unsafe"
)

// Go only knows of the files in lib because they're embedded. That makes `go mod vendor` copy them,
// and the build cache notice when they change. The linker leaves this unused copy out.
//
//go:embed lib
var _ embed.FS

// A call holds the memory of one call to the library: the rows that Go lends it, and the heap that
// its answer is in. Copy the answer out before the call ends.
type call struct {
	heap *C.smallcounts_Heap
	lent runtime.Pinner
}

func beginCall() *call {
	runtime.LockOSThread() // The reason for a stop is kept by the thread that made the call.
	return &call{heap: (*C.smallcounts_Heap)(C.calloc(1, C.sizeof_smallcounts_Heap))}
}

func (c *call) end() {
	C.smallcounts_free_heap(c.heap)
	C.free(unsafe.Pointer(c.heap))
	c.lent.Unpin()
	runtime.UnlockOSThread()
}

func (c *call) protectToWidth(counts [][]int64, threshold, width int64, mask [][]Mark) ([][]Range, []Cell, error) {
	newMask := c.lendMaskToEdit(mask)
	var result C.smallcounts_ProtectionOrInputErrorOrWidthRefusal
	status := C.smallcounts_try_protect_to_width(c.heap, c.lendCounts(counts), C.int64_t(threshold),
		C.int64_t(width), &newMask, &result)
	if status != C.smallcounts_RETURNED {
		return nil, nil, c.stopped()
	}
	if result.kind != C.smallcounts_ProtectionOrInputErrorOrWidthRefusal_ok {
		return nil, nil, protectError(member[C.smallcounts_InputErrorOrWidthRefusal](result.anon0[:]))
	}

	copyMask(mask, &newMask)
	protection := member[C.smallcounts_Protection](result.anon0[:])
	return copyRanges(&protection.ranges), copyCells(&protection.short_cells), nil
}

func (c *call) possibleRanges(counts [][]int64, mask [][]Mark) ([][]Range, error) {
	var result C.smallcounts_RangeListListOrInputError
	status := C.smallcounts_try_possible_ranges(c.heap, c.lendCounts(counts), c.lendMask(mask), &result)
	if status != C.smallcounts_RETURNED {
		return nil, c.stopped()
	}
	if result.kind != C.smallcounts_RangeListListOrInputError_ok {
		return nil, inputError(member[C.smallcounts_InputError](result.anon0[:]))
	}
	return copyRanges(member[C.smallcounts_RangeListList](result.anon0[:])), nil
}

func (c *call) rowOrder(counts [][]int64, mask [][]Mark, key C.smallcounts_SortKey) ([]int, error) {
	var result C.smallcounts_IntListOrInputError
	status := C.smallcounts_try_row_order(c.heap, c.lendCounts(counts), c.lendMask(mask), &key, &result)
	if status != C.smallcounts_RETURNED {
		return nil, c.stopped()
	}
	if result.kind != C.smallcounts_IntListOrInputError_ok {
		return nil, inputError(member[C.smallcounts_InputError](result.anon0[:]))
	}
	return copyOrder(member[C.smallcounts_IntList](result.anon0[:])), nil
}

func totalKey() C.smallcounts_SortKey {
	return C.smallcounts_SortKey{kind: C.smallcounts_SortKey_total}
}

func columnKey(column int) C.smallcounts_SortKey {
	key := C.smallcounts_SortKey{kind: C.smallcounts_SortKey_column}
	*member[C.int64_t](key.anon0[:]) = C.int64_t(column)
	return key
}

func (c *call) stopped() error {
	return fmt.Errorf("%w: %s", ErrStopped, C.GoString(C.smallcounts_stopped()))
}

func (c *call) lendCounts(rows [][]int64) C.smallcounts_IntListSlice {
	lists := make([]C.smallcounts_IntList, len(rows))
	for i, row := range rows {
		c.lent.Pin(first(row))
		lists[i] = C.smallcounts_IntList{data: (*C.int64_t)(first(row)), size: size(row)}
	}
	return C.smallcounts_IntListSlice{data: first(lists), size: size(lists)}
}

func (c *call) markLists(rows [][]Mark) []C.smallcounts_MarkList {
	lists := make([]C.smallcounts_MarkList, len(rows))
	for i, row := range rows {
		c.lent.Pin(first(row))
		lists[i] = C.smallcounts_MarkList{data: (*C.smallcounts_Mark)(first(row)), size: size(row)}
	}
	return lists
}

func (c *call) lendMask(mask [][]Mark) C.smallcounts_MarkListSlice {
	lists := c.markLists(mask)
	return C.smallcounts_MarkListSlice{data: first(lists), size: size(lists)}
}

// The library edits its own copy of a list that it's lent, and points the result at that.
func (c *call) lendMaskToEdit(mask [][]Mark) C.smallcounts_MarkListList {
	lists := c.markLists(mask)
	c.lent.Pin(first(lists))
	return C.smallcounts_MarkListList{data: first(lists), size: size(lists)}
}

func copyMask(mask [][]Mark, rows *C.smallcounts_MarkListList) {
	for i, row := range unsafe.Slice(rows.data, rows.size) {
		copy(mask[i], unsafe.Slice((*Mark)(row.data), row.size))
	}
}

func copyRanges(rows *C.smallcounts_RangeListList) [][]Range {
	ranges := make([][]Range, rows.size)
	for i, row := range unsafe.Slice(rows.data, rows.size) {
		ranges[i] = make([]Range, row.size)
		for j, cell := range unsafe.Slice(row.data, row.size) {
			ranges[i][j] = Range{Low: int64(cell.low), High: int64(cell.high)}
		}
	}
	return ranges
}

func copyCells(list *C.smallcounts_CellList) (cells []Cell) {
	for _, cell := range unsafe.Slice(list.data, list.size) {
		cells = append(cells, Cell{int(cell.row), int(cell.column)})
	}
	return cells
}

func copyOrder(rows *C.smallcounts_IntList) []int {
	order := make([]int, rows.size)
	for place, row := range unsafe.Slice(rows.data, rows.size) {
		order[place] = int(row)
	}
	return order
}

// member reads a C union, which cgo presents as bytes, as one of its members.
func member[T any](union []byte) *T { return (*T)(unsafe.Pointer(&union[0])) }

func first[T any](items []T) *T {
	if len(items) == 0 {
		return nil
	}
	return &items[0]
}

func size[T any](items []T) C.size_t { return C.size_t(len(items)) }
