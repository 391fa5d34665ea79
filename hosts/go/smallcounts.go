// Package smallcounts hides the small counts in a two-way table, and enough other cells that the
// published row and column totals can't reveal them.
//
// Tables and masks are slices of rows, without their totals. Rows and columns are numbered from 0.
// The package keeps no state, so any number of goroutines may call it at once.
package smallcounts

// #include "lib/smallcounts.h"
import "C"

import "errors"

// A Mark is what a mask says of one cell.
type Mark uint8

const (
	// Shown cells are to be published, but could still be hidden. It's the zero value.
	Shown Mark = C.smallcounts_Mark_shown
	// Hidden cells are left out of what's published.
	Hidden Mark = C.smallcounts_Mark_hidden
	// Public cells are known already, so hiding one would keep nothing from a reader.
	Public Mark = C.smallcounts_Mark_public
	// Sensitive cells are hidden, and are guarded like a small count. They keep this mark.
	Sensitive Mark = C.smallcounts_Mark_sensitive
)

// Hides reports whether a cell with this mark has to be left out of what's published.
func (m Mark) Hides() bool { return m == Hidden || m == Sensitive }

// A Range is the least and the most that a cell could be. Both ends are included.
type Range struct{ Low, High int64 }

// A Cell is a place in a table.
type Cell struct{ Row, Column int }

// NewMask returns a mask of the table's shape in which every cell is Shown.
func NewMask(counts [][]int64) [][]Mark {
	mask := make([][]Mark, len(counts))
	for i, row := range counts {
		mask[i] = make([]Mark, len(row))
	}
	return mask
}

// Protect hides each nonzero count below the threshold, and marks enough other cells as Hidden
// that every hidden cell has at least two possible values. It returns each cell's range.
//
// After an error the mask is untouched, and the table isn't safe to publish with it. The error is
// a *Refusal if no mask could protect the table.
func Protect(counts [][]int64, threshold int64, mask [][]Mark) ([][]Range, error) {
	ranges, _, err := ProtectToWidth(counts, threshold, 1, mask)
	var refused *WidthRefusal
	if errors.As(err, &refused) {
		return nil, &refused.Refusal
	}
	return ranges, err
}

// ProtectToWidth does all that Protect does, and also widens the range of each guarded cell, which
// is one that's small or Sensitive. A range's width is High - Low. A guarded cell gets the width
// that's asked for, or else the most that the totals allow, and is then listed in short, in reading
// order.
//
// After an error the mask is untouched, and the table isn't safe to publish with it. The error is
// a *WidthRefusal if no mask could protect the table to this width.
func ProtectToWidth(counts [][]int64, threshold, width int64, mask [][]Mark) (ranges [][]Range, short []Cell, err error) {
	// Writing one row's marks over another's could show a small count again.
	if rowsOverlap(mask) {
		return nil, nil, ErrMaskRowsOverlap
	}

	call := beginCall()
	defer call.end()
	return call.protectToWidth(counts, threshold, width, mask)
}

// PossibleRanges returns each cell's range, for a reader who has the totals and all the cells that
// aren't hidden. The mask needn't be a safe one.
func PossibleRanges(counts [][]int64, mask [][]Mark) ([][]Range, error) {
	call := beginCall()
	defer call.end()
	return call.possibleRanges(counts, mask)
}

// OrderByColumn returns the row numbers in the order to print them, so that the column reads from
// largest to smallest. Rows that tie keep their order.
//
// A hidden cell goes by the low end of its range, since a row's place could give its count away.
// So protect the table first, and pass the mask that will be published.
func OrderByColumn(counts [][]int64, mask [][]Mark, column int) ([]int, error) {
	call := beginCall()
	defer call.end()
	return call.rowOrder(counts, mask, columnKey(column))
}

// OrderByTotal returns the row numbers from the largest total to the smallest. Rows that tie keep
// their order.
func OrderByTotal(counts [][]int64, mask [][]Mark) ([]int, error) {
	call := beginCall()
	defer call.end()
	return call.rowOrder(counts, mask, totalKey())
}

func rowsOverlap(mask [][]Mark) bool {
	// If two rows overlap, one of them begins inside the other.
	rowAt := make(map[*Mark]int, len(mask))
	for i, row := range mask {
		rowAt[first(row)] = i
	}
	for i, row := range mask {
		for j := range row {
			if other, isStart := rowAt[&row[j]]; isStart && other != i {
				return true
			}
		}
	}
	return false
}
