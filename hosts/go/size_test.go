package smallcounts

import (
	"fmt"
	"math"
	"testing"

	"smallcounts/internal/invent"
)

func TestLargeMasksHideFewMorePeopleThanAnyMaskMust(t *testing.T) {
	const threshold = 10
	for _, test := range []struct {
		counties, ages int
		percent        int64 // The spec sets no figure, so these are what was measured.
	}{{254, 18, 112}, {254, 101, 100}, {3144, 18, 100}} {
		counts := invent.Table(test.counties, test.ages)
		mask := NewMask(counts)
		if _, err := Protect(counts, threshold, mask); err != nil {
			t.Fatal(err)
		}

		// A row with just one small count has to hide another cell, at best its cheapest.
		var added, least int64
		for i, row := range counts {
			smallCells, cheapest := 0, int64(math.MaxInt64)
			for j, count := range row {
				if 0 < count && count < threshold {
					smallCells++
					continue
				}
				cheapest = min(cheapest, count)
				if mask[i][j] == Hidden {
					added += count
				}
			}
			if smallCells == 1 {
				least += cheapest
			}
		}
		if added < least || added*100 > least*test.percent {
			t.Errorf("%+v: the added cells hold %d people, and the bound is %d", test, added, least)
		}
	}
}

func BenchmarkProtect(b *testing.B) {
	for _, shape := range [][2]int{{254, 18}, {254, 101}, {3144, 18}, {3144, 101}} {
		counts := invent.Table(shape[0], shape[1])
		b.Run(fmt.Sprintf("%dx%d", shape[0], shape[1]), func(b *testing.B) {
			for range b.N {
				if _, err := Protect(counts, 10, NewMask(counts)); err != nil {
					b.Fatal(err)
				}
			}
		})
	}
}
