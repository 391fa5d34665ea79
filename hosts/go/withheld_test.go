package smallcounts

// An office may withhold whole counties, which hides far more cells than the small counts do.

import (
	"testing"
	"time"
)

func population(county []int64) (people int64) {
	for _, count := range county {
		people += count
	}
	return people
}

func withhold(counts [][]int64, mark Mark, isWithheld func(county int) bool) [][]Mark {
	mask := NewMask(counts)
	for i, row := range mask {
		if isWithheld(i) {
			for j := range row {
				row[j] = mark
			}
		}
	}
	return mask
}

// withinTenSeconds doesn't wait for a slow call, which could take minutes.
func withinTenSeconds(t *testing.T, job string, call func() error) {
	t.Helper()
	done := make(chan error, 1)
	go func() { done <- call() }()
	select {
	case err := <-done:
		if err != nil {
			t.Fatal(err)
		}
	case <-time.After(10 * time.Second):
		t.Fatalf("%s took over ten seconds", job)
	}
}

// protectAndAuditInTime uses a threshold of 10.
func protectAndAuditInTime(t *testing.T, counts [][]int64, width int64, mask [][]Mark) [][]Range {
	t.Helper()
	var ranges, audited [][]Range
	withinTenSeconds(t, "protecting", func() (err error) {
		ranges, _, err = ProtectToWidth(counts, 10, width, mask)
		return err
	})
	withinTenSeconds(t, "the audit", func() (err error) {
		audited, err = PossibleRanges(counts, mask)
		return err
	})
	expectEqual(t, audited, ranges)
	return ranges
}

func TestANationWhoseSmallCountiesAreWithheld(t *testing.T) {
	counts := inventTable(3144, 101)
	for _, mark := range []Mark{Hidden, Sensitive} {
		mask := withhold(counts, mark, func(county int) bool { return population(counts[county]) < 20_000 })
		var hidden, widths int64
		for i, row := range protectAndAuditInTime(t, counts, 1, mask) {
			for j, span := range row {
				if mask[i][j].Hides() {
					hidden++
				}
				widths += span.High - span.Low
			}
		}
		expectEqual(t, hidden, 182_232)
		expectEqual(t, widths, 1_216_994_030)
	}
}
