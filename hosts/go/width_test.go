package smallcounts

import (
	"errors"
	"math"
	"testing"
)

func TestProtectToWidth(t *testing.T) {
	for _, test := range []struct {
		width, high int64
		mask        string
		short       []Cell
	}{
		{7, 7, "x.x x.x", nil},
		{12, 12, "xxx xxx", nil},
		{math.MaxInt64, 12, "xxx xxx", []Cell{{1, 0}}},
	} {
		mask := maskOf("... ...")
		ranges, short, err := ProtectToWidth([][]int64{{20, 9, 9}, {1, 5, 6}}, 5, test.width, mask)
		expectEqual(t, err, nil)
		expectEqual(t, mask, maskOf(test.mask))
		expectEqual(t, ranges[1][0], Range{0, test.high})
		expectEqual(t, short, test.short)
	}
}

func TestAnErrorAtAWidthLeavesTheMaskUntouched(t *testing.T) {
	for _, test := range []struct {
		threshold, width int64
		mask             string
		want             error
	}{
		{5, 7, "... ..P", &WidthRefusal{Refusal{1, 0, NeedsPublicCell}, 6}},
		{7, 7, "... ..P", &WidthRefusal{Refusal{1, 2, AlreadyPublic}, 0}},
		{5, 0, "... ...", ErrWidth},
		{0, 7, "... ...", ErrThreshold},
		{5, 7, "...", ErrMaskShape},
	} {
		mask := maskOf(test.mask)
		ranges, short, err := ProtectToWidth([][]int64{{20, 9, 9}, {1, 5, 6}}, test.threshold, test.width, mask)
		expectEqual(t, err, test.want)
		expectEqual(t, ranges, nil)
		expectEqual(t, short, nil)
		expectEqual(t, mask, maskOf(test.mask))
	}
}

func TestProtectToWidthChecksTheMask(t *testing.T) {
	counts, marks := [][]int64{{1, 9}, {9, 9}}, make([]Mark, 2)
	_, _, err := ProtectToWidth(counts, 5, 7, [][]Mark{marks, marks})
	expectEqual(t, err, ErrMaskRowsOverlap)

	_, _, err = ProtectToWidth(counts, 5, 7, [][]Mark{marks, {Shown, 4}})
	expectEqual(t, errors.Is(err, ErrStopped), true)
	expectEqual(t, marks, []Mark{Shown, Shown})
}

func TestAWidthRefusalIsARefusalWithTheGreatestWidth(t *testing.T) {
	refusal := Refusal{1, 0, NeedsPublicCell}
	expectEqual(t, (&WidthRefusal{refusal, 0}).Error(), refusal.Error())
	expectEqual(t, (&WidthRefusal{refusal, 6}).Error(), refusal.Error()+" (the greatest width is 6)")

	var found *Refusal
	expectEqual(t, errors.As(&WidthRefusal{refusal, 6}, &found), true)
	expectEqual(t, found, &refusal)
}
