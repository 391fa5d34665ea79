package smallcounts

import (
	"fmt"
	"reflect"
	"strings"
	"testing"
	"time"
)

// maskOf reads a mask such as "x.. .xP", with a word for each row.
func maskOf(picture string) [][]Mark {
	marks := map[rune]Mark{'.': Shown, 'x': Hidden, 'P': Public, '?': Sensitive}
	var mask [][]Mark
	for _, word := range strings.Fields(picture) {
		var row []Mark
		for _, letter := range word {
			row = append(row, marks[letter])
		}
		mask = append(mask, row)
	}
	return mask
}

func expectEqual[T any](t *testing.T, got, want T) {
	t.Helper()
	if !reflect.DeepEqual(got, want) {
		t.Errorf("got %v, want %v", got, want)
	}
}

// withinTenSeconds doesn't wait for a slow call, which could take minutes.
func withinTenSeconds(t *testing.T, job string, call func() error) {
	t.Helper()
	done := make(chan error, 1)
	go func() { done <- call() }()
	select {
	case err := <-done:
		if err != nil {
			t.Fatal(err)
		}
	case <-time.After(10 * time.Second):
		t.Fatalf("%s took over ten seconds", job)
	}
}

// protectInTime protects a table with a threshold of 10, within ten seconds.
func protectInTime(t *testing.T, counts [][]int64, width int64, mask [][]Mark) (ranges [][]Range) {
	t.Helper()
	withinTenSeconds(t, fmt.Sprintf("protecting %d by %d", len(counts), len(counts[0])), func() (err error) {
		ranges, _, err = ProtectToWidth(counts, 10, width, mask)
		return err
	})
	return ranges
}

// auditInTime calls PossibleRanges, which has ten seconds.
func auditInTime(t *testing.T, counts [][]int64, mask [][]Mark) (ranges [][]Range) {
	t.Helper()
	withinTenSeconds(t, "the audit", func() (err error) {
		ranges, err = PossibleRanges(counts, mask)
		return err
	})
	return ranges
}
