package smallcounts

import (
	"errors"
	"math"
	"testing"

	"smallcounts/internal/invent"
)

func TestProtectToWidth(t *testing.T) {
	for _, test := range []struct {
		width, high int64
		mask        string
		short       []Cell
	}{
		{7, 7, "x.x x.x", nil},
		{12, 12, "xxx xxx", nil},
		{math.MaxInt64, 12, "xxx xxx", []Cell{{1, 0}}},
	} {
		mask := maskOf("... ...")
		ranges, short, err := ProtectToWidth([][]int64{{20, 9, 9}, {1, 5, 6}}, 5, test.width, mask)
		expectEqual(t, err, nil)
		expectEqual(t, mask, maskOf(test.mask))
		expectEqual(t, ranges[1][0], Range{0, test.high})
		expectEqual(t, short, test.short)
	}
}

func TestAnErrorAtAWidthLeavesTheMaskUntouched(t *testing.T) {
	for _, test := range []struct {
		threshold, width int64
		mask             string
		want             error
	}{
		{5, 7, "... ..P", &WidthRefusal{Refusal{1, 0, NeedsPublicCell}, 6}},
		{7, 7, "... ..P", &WidthRefusal{Refusal{1, 2, AlreadyPublic}, 0}},
		{5, 0, "... ...", ErrWidth},
		{0, 7, "... ...", ErrThreshold},
		{5, 7, "...", ErrMaskShape},
	} {
		mask := maskOf(test.mask)
		ranges, short, err := ProtectToWidth([][]int64{{20, 9, 9}, {1, 5, 6}}, test.threshold, test.width, mask)
		expectEqual(t, err, test.want)
		expectEqual(t, ranges, nil)
		expectEqual(t, short, nil)
		expectEqual(t, mask, maskOf(test.mask))
	}
}

func TestProtectToWidthChecksTheMask(t *testing.T) {
	counts, marks := [][]int64{{1, 9}, {9, 9}}, make([]Mark, 2)
	_, _, err := ProtectToWidth(counts, 5, 7, [][]Mark{marks, marks})
	expectEqual(t, err, ErrMaskRowsOverlap)

	_, _, err = ProtectToWidth(counts, 5, 7, [][]Mark{marks, {Shown, 4}})
	expectEqual(t, errors.Is(err, ErrStopped), true)
	expectEqual(t, marks, []Mark{Shown, Shown})
}

func TestAWidthRefusalIsARefusalWithTheGreatestWidth(t *testing.T) {
	refusal := Refusal{1, 0, NeedsPublicCell}
	expectEqual(t, (&WidthRefusal{refusal, 0}).Error(), refusal.Error())
	expectEqual(t, (&WidthRefusal{refusal, 6}).Error(), refusal.Error()+" (the greatest width is 6)")

	var found *Refusal
	expectEqual(t, errors.As(&WidthRefusal{refusal, 6}, &found), true)
	expectEqual(t, found, &refusal)
}

func TestOnlyProtectToWidthGivesAWidthRefusal(t *testing.T) {
	const want = "can't protect row 0, column 1: the totals alone reveal it"
	counts := [][]int64{{9, 2}}
	var refusal *WidthRefusal

	_, err := Protect(counts, 5, NewMask(counts))
	expectEqual(t, err.Error(), want)
	expectEqual(t, errors.As(err, &refusal), false)

	_, _, err = ProtectToWidth(counts, 5, 1, NewMask(counts))
	expectEqual(t, err.Error(), want)
	expectEqual(t, errors.As(err, &refusal), true)
	expectEqual(t, refusal.GreatestWidth, 0)
}

// expectReaderConfirmsWidth checks the ranges, and that no cell is revealed or misses its goal.
func expectReaderConfirmsWidth(t *testing.T, counts [][]int64, width int64, mask [][]Mark, ranges [][]Range) {
	t.Helper()
	expectEqual(t, ranges, readRanges(counts, mask))
	expectEqual(t, revealsACell(counts, mask), false)
	expectEqual(t, missesAGoal(counts, mask, goalsOf(counts, width)), false)
}

func TestAStateAndANationReachAWidthOfTen(t *testing.T) {
	for _, counts := range [][][]int64{invent.Table(254, 101), invent.Table(3144, 18)} {
		mask := NewMask(counts)
		ranges := protectInTime(t, counts, 10, mask)
		expectReaderConfirmsWidth(t, counts, 10, mask, ranges)
	}
}

func TestHugeWidthsAndCountsLeaveASmallTableFast(t *testing.T) {
	counts := invent.Table(20, 18)
	for _, row := range counts {
		for j, count := range row {
			if count >= 10 {
				row[j] = count*1e11 + int64(j)
			}
		}
	}
	for _, width := range []int64{1e13, 1e14, math.MaxInt64} {
		mask := NewMask(counts)
		ranges := protectInTime(t, counts, width, mask)
		expectReaderConfirmsWidth(t, counts, width, mask, ranges)
	}
}

func TestNoCellOfAWidenedStateIsSpare(t *testing.T) {
	const width = 100
	counts, picture := invent.AwkwardTable(254, 101)
	before, mask := maskOf(picture), maskOf(picture)
	ranges := protectInTime(t, counts, width, mask)
	expectReaderConfirmsWidth(t, counts, width, mask, ranges)

	goals := goalsOf(counts, width)
	for i, row := range before {
		for j, mark := range row {
			if mark == Hidden {
				goals[Cell{i, j}] = 1
			}
		}
	}

	for i, row := range mask {
		for j, mark := range row {
			if _, hasGoal := goals[Cell{i, j}]; hasGoal || mark == before[i][j] {
				continue
			}
			row[j] = Shown
			if !missesAGoal(counts, mask, goals) {
				t.Fatalf("row %d, column %d didn't have to be hidden", i, j)
			}
			row[j] = Hidden
		}
	}
}
