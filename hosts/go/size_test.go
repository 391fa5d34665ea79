package smallcounts

import (
	"fmt"
	"math"
	"math/rand"
	"os/exec"
	"strings"
	"sync"
	"testing"
)

// inventTable makes counties of very different sizes, each with fewer people at older ages.
func inventTable(counties, ages int) [][]int64 {
	random := rand.New(rand.NewSource(1))
	counts := make([][]int64, counties)
	for county := range counts {
		perAge := math.Exp(9.8+1.7*random.NormFloat64()) / float64(ages)
		for age := range ages {
			surviving := 1 / (1 + math.Exp(22*(float64(age)/float64(ages)-0.78)))
			mean := perAge * surviving
			count := max(0, math.Round(mean+math.Sqrt(mean)*random.NormFloat64()))
			counts[county] = append(counts[county], int64(count))
		}
	}
	return counts
}

func TestTheLargestStateBySingleYearOfAge(t *testing.T) {
	const threshold = 10
	counts := inventTable(254, 101)
	mask := NewMask(counts)
	ranges, err := Protect(counts, threshold, mask)
	if err != nil {
		t.Fatal(err)
	}

	for i, row := range counts {
		for j, count := range row {
			isSmall, isHidden, span := 0 < count && count < threshold, mask[i][j] == Hidden, ranges[i][j]
			if isSmall && !isHidden {
				t.Fatalf("row %d, column %d: %d is shown", i, j, count)
			}
			if count < span.Low || span.High < count || isHidden != (span.Low < span.High) {
				t.Fatalf("row %d, column %d: %d has the range %v", i, j, count, span)
			}
		}
	}
}

func TestLargeMasksHideFewMorePeopleThanAnyMaskMust(t *testing.T) {
	const threshold = 10
	for _, test := range []struct {
		counties, ages int
		percent        int64 // The spec sets no figure, so these are what was measured.
	}{{254, 18, 112}, {254, 101, 100}, {3144, 18, 100}} {
		counts := inventTable(test.counties, test.ages)
		mask := NewMask(counts)
		if _, err := Protect(counts, threshold, mask); err != nil {
			t.Fatal(err)
		}

		// A row with just one small count has to hide another cell, at best its cheapest.
		var added, least int64
		for i, row := range counts {
			smallCells, cheapest := 0, int64(math.MaxInt64)
			for j, count := range row {
				if 0 < count && count < threshold {
					smallCells++
					continue
				}
				cheapest = min(cheapest, count)
				if mask[i][j] == Hidden {
					added += count
				}
			}
			if smallCells == 1 {
				least += cheapest
			}
		}
		if added < least || added*100 > least*test.percent {
			t.Errorf("%+v: the added cells hold %d people, and the bound is %d", test, added, least)
		}
	}
}

func TestPublishNamesTheRowsOfOnesInASparseState(t *testing.T) {
	var file, messages strings.Builder
	file.WriteString("county" + strings.Repeat(",age", 101))
	for county, row := range inventTable(254, 101) {
		fmt.Fprint(&file, "\n", county)
		for _, count := range row {
			fmt.Fprint(&file, ",", count/100)
		}
	}

	command := exec.Command("go", "run", "./publish", "-threshold", "10", "-width", "10")
	command.Stdin, command.Stderr = strings.NewReader(file.String()), &messages
	if err := command.Run(); err != nil {
		t.Fatal(err, &messages)
	}
	expectEqual(t, strings.Count(messages.String(), "may guess the hidden cells of row "), 37)
	expectEqual(t, strings.Count(messages.String(), "may guess the hidden cells of column "), 0)
}

func TestGoroutinesMayShareATable(t *testing.T) {
	counts := inventTable(40, 18)
	wantMask := NewMask(counts)
	wantRanges, _ := Protect(counts, 10, wantMask)

	var group sync.WaitGroup
	for range 16 {
		group.Add(1)
		go func() {
			defer group.Done()
			mask := NewMask(counts)
			ranges, err := Protect(counts, 10, mask)
			expectEqual(t, err, nil)
			expectEqual(t, mask, wantMask)
			expectEqual(t, ranges, wantRanges)
		}()
	}
	group.Wait()
}

func BenchmarkProtect(b *testing.B) {
	for _, shape := range [][2]int{{254, 18}, {254, 101}, {3144, 18}, {3144, 101}} {
		counts := inventTable(shape[0], shape[1])
		b.Run(fmt.Sprintf("%dx%d", shape[0], shape[1]), func(b *testing.B) {
			for range b.N {
				if _, err := Protect(counts, 10, NewMask(counts)); err != nil {
					b.Fatal(err)
				}
			}
		})
	}
}
