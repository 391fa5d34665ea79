package smallcounts

import (
	"errors"
	"math"
	"sync"
	"testing"

	"smallcounts/internal/invent"
)

func TestPossibleRanges(t *testing.T) {
	ranges, err := PossibleRanges([][]int64{{2, 9, 1 << 40}, {7, 8, 5}}, maskOf("xxx xxP"))
	expectEqual(t, err, nil)
	expectEqual(t, ranges, [][]Range{{{0, 9}, {2, 11}, {1 << 40, 1 << 40}}, {{0, 9}, {6, 15}, {5, 5}}})
}

func TestShownIsTheZeroMark(t *testing.T) {
	expectEqual(t, Shown, 0)
}

func TestEmptyTables(t *testing.T) {
	ranges, err := PossibleRanges(nil, nil)
	expectEqual(t, err, nil)
	expectEqual(t, ranges, [][]Range{})

	ranges, err = PossibleRanges([][]int64{nil, {}}, [][]Mark{{}, nil})
	expectEqual(t, err, nil)
	expectEqual(t, ranges, [][]Range{{}, {}})
}

func TestMalformedCalls(t *testing.T) {
	for _, test := range []struct {
		counts [][]int64
		mask   [][]Mark
		want   error
	}{
		{[][]int64{{1, 2}, {3}}, maskOf(".. ."), ErrRaggedRows},
		{[][]int64{{1, 2}}, nil, ErrMaskShape},
		{[][]int64{{1, -2}}, maskOf(".."), ErrNegativeCount},
		{[][]int64{{1, math.MaxInt64}}, maskOf(".."), ErrTotalTooLarge},
		{[][]int64{{1, 2}}, [][]Mark{{Shown, 4}}, ErrStopped},
	} {
		if _, err := PossibleRanges(test.counts, test.mask); !errors.Is(err, test.want) {
			t.Errorf("got %v, want %v", err, test.want)
		}
		if _, err := OrderByColumn(test.counts, test.mask, 0); !errors.Is(err, test.want) {
			t.Errorf("by column, got %v, want %v", err, test.want)
		}
		if _, err := OrderByTotal(test.counts, test.mask); !errors.Is(err, test.want) {
			t.Errorf("by total, got %v, want %v", err, test.want)
		}
	}
}

func TestANegativeCountIsLocated(t *testing.T) {
	_, err := PossibleRanges([][]int64{{1, 1, 1}, {1, 1, -1}}, maskOf("... ..."))
	expectEqual(t, err.Error(), "row 1, column 2: a count is negative")
}

func TestProtectEditsOnlyTheMask(t *testing.T) {
	counts := [][]int64{{2, 50, 10}, {60, 70, 80}, {12, 90, 11}}
	mask := maskOf("... .P. ...")
	ranges, err := Protect(counts, 5, mask)
	expectEqual(t, err, nil)
	expectEqual(t, mask, maskOf("x.x .P. x.x"))
	expectEqual(t, ranges[2], []Range{{2, 14}, {90, 90}, {9, 21}})
	expectEqual(t, counts, [][]int64{{2, 50, 10}, {60, 70, 80}, {12, 90, 11}})
}

func TestASensitiveCellIsHiddenAndKeepsItsMark(t *testing.T) {
	counts, mask := [][]int64{{7, 5, 6}, {20, 0, 0}}, maskOf("?.. ...")
	ranges, err := Protect(counts, 5, mask)
	expectEqual(t, err, nil)
	expectEqual(t, mask, maskOf("?x. xx."))
	expectEqual(t, ranges[0][0], Range{7, 12})

	audited, err := PossibleRanges(counts, mask)
	expectEqual(t, err, nil)
	expectEqual(t, audited, ranges)

	for mark, want := range map[Mark]bool{Shown: false, Hidden: true, Public: false, Sensitive: true} {
		expectEqual(t, mark.Hides(), want)
	}
}

func TestProtectAcceptsEmptyTables(t *testing.T) {
	for _, counts := range [][][]int64{nil, {nil, {}}} {
		ranges, err := Protect(counts, 5, NewMask(counts))
		expectEqual(t, err, nil)
		expectEqual(t, len(ranges), len(counts))
	}
}

func TestAnErrorLeavesTheMaskUntouched(t *testing.T) {
	for _, test := range []struct {
		counts    [][]int64
		threshold int64
		mask      string
		want      error
	}{
		{[][]int64{{1, 9, 9}, {9, 9, 2}}, 5, "... ..P", &Refusal{1, 2, AlreadyPublic}},
		{[][]int64{{1, 9, 9}, {9, 9, 2}}, 5, "..P ...", &Refusal{1, 2, NeedsPublicCell}},
		{[][]int64{{9, 2}}, 5, "..", &Refusal{0, 1, RevealedByTotals}},
		{[][]int64{{1, 9}, {9, 9}}, 0, ".. ..", ErrThreshold},
		{[][]int64{{1, 9}, {9, 9}}, 5, "..", ErrMaskShape},
	} {
		mask := maskOf(test.mask)
		ranges, err := Protect(test.counts, test.threshold, mask)
		expectEqual(t, err, test.want)
		expectEqual(t, ranges, nil)
		expectEqual(t, mask, maskOf(test.mask))
	}
}

func TestAnUnknownMarkLeavesTheMaskUntouched(t *testing.T) {
	mask := [][]Mark{{Shown, Shown}, {Shown, 7}}
	_, err := Protect([][]int64{{1, 9}, {9, 9}}, 5, mask)
	expectEqual(t, errors.Is(err, ErrStopped), true)
	expectEqual(t, mask, [][]Mark{{Shown, Shown}, {Shown, 7}})
}

func TestMaskRowsMayAdjoinButNotOverlap(t *testing.T) {
	counts, marks := [][]int64{{1, 9}, {9, 9}}, make([]Mark, 4)
	for _, mask := range [][][]Mark{{marks[:2], marks[:2]}, {marks[:2], marks[1:3]}, {marks[1:3], marks[:2]}} {
		_, err := Protect(counts, 5, mask)
		expectEqual(t, err, ErrMaskRowsOverlap)
		expectEqual(t, marks, maskOf("....")[0])
	}

	_, err := Protect(counts, 5, [][]Mark{marks[:2], marks[2:]})
	expectEqual(t, err, nil)
	expectEqual(t, marks, maskOf("xxxx")[0])
}

func TestOnlyCallsThatEditTheMaskMindIfItsRowsOverlap(t *testing.T) {
	counts, marks := [][]int64{{2, 9}, {7, 1}}, []Mark{Hidden, Hidden}
	mask := [][]Mark{marks, marks}

	_, err := Protect(counts, 5, mask)
	expectEqual(t, err, ErrMaskRowsOverlap)

	ranges, err := PossibleRanges(counts, mask)
	expectEqual(t, err, nil)
	expectEqual(t, ranges, [][]Range{{{1, 9}, {2, 10}}, {{0, 8}, {0, 8}}})

	order, err := OrderByColumn(counts, mask, 0)
	expectEqual(t, err, nil)
	expectEqual(t, order, []int{0, 1})
}

func TestGoroutinesMayShareATable(t *testing.T) {
	counts := invent.Table(40, 18)
	wantMask := NewMask(counts)
	wantRanges, _ := Protect(counts, 10, wantMask)

	var group sync.WaitGroup
	for range 16 {
		group.Add(1)
		go func() {
			defer group.Done()
			mask := NewMask(counts)
			ranges, err := Protect(counts, 10, mask)
			expectEqual(t, err, nil)
			expectEqual(t, mask, wantMask)
			expectEqual(t, ranges, wantRanges)
		}()
	}
	group.Wait()
}
