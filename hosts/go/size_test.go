package smallcounts

import (
	"fmt"
	"math"
	"testing"

	"smallcounts/internal/invent"
)

func TestAnIndependentReaderChecksAState(t *testing.T) {
	const threshold = 10
	byYear, byGroup := invent.Table(254, 101), invent.Table(254, 18)
	awkward, picture := invent.AwkwardTable(254, 101)
	for _, test := range []struct {
		name   string
		counts [][]int64
		before [][]Mark
	}{
		{"by single year of age", byYear, NewMask(byYear)},
		{"by age group", byGroup, NewMask(byGroup)},
		{"with many public cells", awkward, maskOf(picture)},
	} {
		t.Run(test.name, func(t *testing.T) {
			mask := NewMask(test.counts)
			for i := range mask {
				copy(mask[i], test.before[i])
			}
			ranges, err := Protect(test.counts, threshold, mask)
			if err != nil {
				t.Fatal(err)
			}
			expectReaderConfirmsMask(t, test.counts, threshold, test.before, mask, ranges)
		})
	}
}

// expectReaderConfirmsMask checks the ranges, and that no cell is revealed and no added one is spare.
func expectReaderConfirmsMask(t *testing.T, counts [][]int64, threshold int64, before, mask [][]Mark, ranges [][]Range) {
	want, added := readRanges(counts, mask), 0
	for i, row := range counts {
		for j, count := range row {
			if ranges[i][j] != want[i][j] {
				t.Fatalf("row %d, column %d: got the range %v, want %v", i, j, ranges[i][j], want[i][j])
			}

			isRequired := 0 < count && count < threshold || before[i][j] == Hidden
			isAdded := !isRequired && before[i][j] == Shown && mask[i][j] == Hidden
			if !isRequired && !isAdded {
				expectEqual(t, mask[i][j], before[i][j])
				continue
			}
			expectEqual(t, mask[i][j], Hidden)
			if span := want[i][j]; span.Low == span.High || count < span.Low || span.High < count {
				t.Fatalf("row %d, column %d: a hidden %d has the range %v", i, j, count, span)
			}
			if isAdded {
				added++
				mask[i][j] = Shown
				if !revealsACell(counts, mask) {
					t.Fatalf("row %d, column %d didn't have to be hidden", i, j)
				}
				mask[i][j] = Hidden
			}
		}
	}
	if added == 0 {
		t.Error("the table needed no added cells, so it didn't test their choice")
	}
}

func TestLargeMasksHideFewMorePeopleThanAnyMaskMust(t *testing.T) {
	const threshold = 10
	for _, test := range []struct {
		counties, ages int
		percent        int64 // The spec sets no figure, so these are what was measured.
	}{{254, 18, 112}, {254, 101, 100}, {3144, 18, 100}} {
		counts := invent.Table(test.counties, test.ages)
		mask := NewMask(counts)
		if _, err := Protect(counts, threshold, mask); err != nil {
			t.Fatal(err)
		}

		// A row with just one small count has to hide another cell, at best its cheapest.
		var added, least int64
		for i, row := range counts {
			smallCells, cheapest := 0, int64(math.MaxInt64)
			for j, count := range row {
				if 0 < count && count < threshold {
					smallCells++
					continue
				}
				cheapest = min(cheapest, count)
				if mask[i][j] == Hidden {
					added += count
				}
			}
			if smallCells == 1 {
				least += cheapest
			}
		}
		if added < least || added*100 > least*test.percent {
			t.Errorf("%+v: the added cells hold %d people, and the bound is %d", test, added, least)
		}
	}
}

func BenchmarkProtect(b *testing.B) {
	for _, shape := range [][2]int{{254, 18}, {254, 101}, {3144, 18}, {3144, 101}} {
		counts := invent.Table(shape[0], shape[1])
		b.Run(fmt.Sprintf("%dx%d", shape[0], shape[1]), func(b *testing.B) {
			for range b.N {
				if _, err := Protect(counts, 10, NewMask(counts)); err != nil {
					b.Fatal(err)
				}
			}
		})
	}
}
