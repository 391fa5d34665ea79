package smallcounts

// An office may withhold whole counties, which hides far more cells than the small counts do.

import (
	"cmp"
	"fmt"
	"math/rand"
	"slices"
	"testing"

	"smallcounts/internal/invent"
)

func population(county []int64) (people int64) {
	for _, count := range county {
		people += count
	}
	return people
}

func withhold(counts [][]int64, mark Mark, isWithheld func(county int) bool) [][]Mark {
	mask := NewMask(counts)
	for i, row := range mask {
		if isWithheld(i) {
			for j := range row {
				row[j] = mark
			}
		}
	}
	return mask
}

func TestANationWhoseSmallCountiesAreWithheld(t *testing.T) {
	counts := invent.Table(3144, 101)
	for _, mark := range []Mark{Hidden, Sensitive} {
		mask := withhold(counts, mark, func(county int) bool { return population(counts[county]) < 20_000 })
		ranges := protectInTime(t, counts, 1, mask)
		expectEqual(t, auditInTime(t, counts, mask), ranges)

		var hidden, widths int64
		for i, row := range ranges {
			for j, span := range row {
				if mask[i][j].Hides() {
					hidden++
				}
				widths += span.High - span.Low
			}
		}
		expectEqual(t, hidden, 182_232)
		expectEqual(t, widths, 1_216_994_030)
	}
}

func TestANationIsQuickAndExactWhicheverCountiesAreWithheld(t *testing.T) {
	random := rand.New(rand.NewSource(1))
	nation, smallestFirst := invent.Table(3144, 101), invent.Table(3144, 101)
	slices.SortStableFunc(smallestFirst, func(a, b []int64) int { return cmp.Compare(population(a), population(b)) })
	share, first := random.Float64(), random.Intn(len(nation))

	for _, test := range []struct {
		name       string
		counts     [][]int64
		isWithheld func(county int) bool
	}{
		{"the small ones", nation, func(county int) bool { return population(nation[county]) < 20_000 }},
		{"every second", nation, func(county int) bool { return county%2 == 0 }},
		{"every tenth", nation, func(county int) bool { return county%10 == 0 }},
		{"a random share", nation, func(int) bool { return random.Float64() < share }},
		{"the largest in order of size", smallestFirst, func(county int) bool { return county >= first }},
	} {
		mark, width := []Mark{Hidden, Sensitive}[random.Intn(2)], []int64{1, 10}[random.Intn(2)]
		t.Run(fmt.Sprintf("%s, mark %d, width %d", test.name, mark, width), func(t *testing.T) {
			mask := withhold(test.counts, mark, test.isWithheld)
			ranges := protectInTime(t, test.counts, width, mask)
			expectEqual(t, auditInTime(t, test.counts, mask), ranges)

			// The independent reader is too slow to try every cell.
			r := newReader(test.counts, mask)
			for range 500 {
				if i, j := random.Intn(3144), random.Intn(101); mask[i][j].Hides() {
					expectEqual(t, ranges[i][j], r.rangeOf(i, j))
				}
			}
		})
	}
}
