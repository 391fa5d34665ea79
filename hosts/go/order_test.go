package smallcounts

import (
	"cmp"
	"math"
	"slices"
	"testing"

	"smallcounts/internal/invent"
)

func TestOrderingChangesNeitherTheCountsNorTheMask(t *testing.T) {
	counts := [][]int64{{2, 40, 10}, {600, 300, 80}, {12, 40, 11}, {30, 500, 25}}
	mask := maskOf("x.x ... x.x ...")

	order, err := OrderByColumn(counts, mask, 1)
	expectEqual(t, err, nil)
	expectEqual(t, order, []int{3, 1, 0, 2})

	order, err = OrderByTotal(counts, mask)
	expectEqual(t, err, nil)
	expectEqual(t, order, []int{1, 3, 2, 0})

	expectEqual(t, counts, [][]int64{{2, 40, 10}, {600, 300, 80}, {12, 40, 11}, {30, 500, 25}})
	expectEqual(t, mask, maskOf("x.x ... x.x ..."))
}

func TestAColumnThatTheTableLacksIsMalformed(t *testing.T) {
	for _, column := range []int{3, -1, math.MaxInt, math.MinInt} {
		order, err := OrderByColumn([][]int64{{7, 8, 9}}, maskOf("..."), column)
		expectEqual(t, err, ErrNoSuchColumn)
		expectEqual(t, order, nil)
	}
}

func TestATableWithNoRowsHasAnEmptyOrderAndNoColumns(t *testing.T) {
	order, err := OrderByTotal(nil, nil)
	expectEqual(t, err, nil)
	expectEqual(t, order, []int{})

	_, err = OrderByColumn(nil, nil, 0)
	expectEqual(t, err, ErrNoSuchColumn)
}

func TestAnIndependentReaderWorksOutTheOrderOfAStateAndANation(t *testing.T) {
	for _, counts := range [][][]int64{invent.Table(254, 101), invent.Table(3144, 18)} {
		mask := NewMask(counts)
		if _, err := Protect(counts, 10, mask); err != nil {
			t.Fatal(err)
		}

		ranges := readRanges(counts, mask)
		for column := range counts[0] {
			want := make([]int, len(counts))
			for row := range want {
				want[row] = row
			}
			slices.SortStableFunc(want, func(a, b int) int {
				return cmp.Compare(ranges[b][column].Low, ranges[a][column].Low)
			})

			order, err := OrderByColumn(counts, mask, column)
			expectEqual(t, err, nil)
			expectEqual(t, order, want)
		}
	}
}
