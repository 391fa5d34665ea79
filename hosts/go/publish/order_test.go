package main

import (
	"fmt"
	"math/rand"
	"slices"
	"strings"
	"testing"
)

const fourCounties = "county,young,middle,old\nAsh,2,40,10\nElm,600,300,80\nFir,12,40,11\nOak,30,500,25\n"

func TestByAColumn(t *testing.T) {
	expectRun(t, fourCounties, "-by middle", `county,young,middle,old,total
Oak,30,500,25,555
Elm,600,300,80,980
Ash,x,40,x,52
Fir,x,40,x,63
total,644,880,126,1650
`, "", 0)
}

func TestByTotalWithRanges(t *testing.T) {
	expectRun(t, fourCounties, "-by total -ranges", `county,young,middle,old,total
Elm,600,300,80,980
Oak,30,500,25,555
Fir,2..14,40,9..21,63
Ash,0..12,40,0..12,52
total,644,880,126,1650
`, "", 0)
}

func TestCountsAreOrderedAsNumbersAndTiesStay(t *testing.T) {
	const input = "county,young,old\nAsh,9,5\nElm,0,5\nFir,100,5\nOak,10!,5\n"
	expectRun(t, input, "-by young",
		"county,young,old,total\nFir,100,5,105\nOak,10,5,15\nAsh,9,5,14\nElm,0,5,5\ntotal,119,20,139\n", "", 0)
	expectRun(t, input, "-by old",
		"county,young,old,total\nAsh,9,5,14\nElm,0,5,5\nFir,100,5,105\nOak,10,5,15\ntotal,119,20,139\n", "", 0)
}

func TestCellsAreHiddenInTheOrderOfTheFile(t *testing.T) {
	expectRun(t, "county,young,middle,old\nAsh,2,40,10\nElm,12,50,11\nFir,12,90,11\n", "-by total",
		"county,young,middle,old,total\nFir,12,90,11,113\nElm,x,50,x,73\nAsh,x,40,x,52\ntotal,26,180,32,238\n", "", 0)
}

func TestShortCellsAndRefusalsKeepTheOrderOfTheFile(t *testing.T) {
	expectRun(t, "county,young,old\nAsh,2,0\nOak,30?,40\n", "-width 5 -by total",
		"county,young,old,total\nOak,x,x,70\nAsh,x,x,2\ntotal,32,40,72\n",
		"publish: the totals keep Ash (young) narrower than was asked\n"+
			"publish: the totals keep Oak (young) narrower than was asked\n", 0)
	expectRun(t, "county,young,old\nAsh,2!,9\nOak,3!,40\n", "-by total", "",
		"publish: can't protect Ash (young): it's already public\n", 1)
}

func TestALabelHasToNameOneColumnOfCounts(t *testing.T) {
	for _, label := range []string{"Middle", "county", "", " middle", "Total"} {
		want := `publish: no column of counts is labeled "` + label + "\"\n"
		if got := runCommand(t, fourCounties, "-by", label); got != (outcome{"", want, 1}) {
			t.Errorf("%q: got %#v", label, got)
		}
	}
	expectRun(t, strings.Replace(fourCounties, "old", "middle", 1), "-by middle", "",
		"publish: more than one column is labeled \"middle\"\n", 1)
}

func TestABadLabelIsReportedAheadOfARefusal(t *testing.T) {
	expectRun(t, ",young,old\nAsh,9,2\n", "-by middle", "",
		"publish: no column of counts is labeled \"middle\"\n", 1)
}

func TestABadLabelIsReportedAheadOfABadThreshold(t *testing.T) {
	const input = "county,a,b,c\nAsh,1?,1?,1?\nElm,1,1,1\n"
	expectRun(t, input, "-threshold 0", "", "publish: the threshold is below 1\n", 1)
	expectRun(t, input, "-threshold 0 -by d", "", "publish: no column of counts is labeled \"d\"\n", 1)
}

func TestALabelMayBeEmptyOrTheSameAsTheCorner(t *testing.T) {
	expectRun(t, ",a,a,\nAsh,9,9,5\nOak,5,5,6\n", "-by=",
		",a,a,,total\nOak,5,5,6,16\nAsh,9,9,5,23\ntotal,14,14,11,39\n", "", 0)
}

func TestARowsPlaceDoesNotGiveAHiddenCountAway(t *testing.T) {
	// By the real counts, Oak would be below Elm only if Ash had 2.
	const want = ",young,old,total\nElm,30,50,80\nOak,x,x,70\nAsh,x,x,2\ntotal,62,90,152\n"
	expectRun(t, ",young,old\nAsh,2,0\nElm,30,50\nOak,30,40\n", "-by young", want, "", 0)
	expectRun(t, ",young,old\nAsh,1,1\nElm,30,50\nOak,31,39\n", "-by young", want, "", 0)
}

func TestHiddenCellsGoByTheLowEndsThatTheWidthGivesThem(t *testing.T) {
	const input = "county,a,b\nAsh,6?,1?\nElm,40?,3?\nOak,50,60\nFir,12?,0?\n"
	expectRun(t, input, "-width 4 -ranges -by a", `county,a,b,total
Oak,50,60,110
Elm,39..43,0..4,43
Fir,8..12,0..4,12
Ash,3..7,0..4,7
total,108,64,172
`, "", 0)

	// This width has to hide Oak too, and then the others tie.
	expectRun(t, input, "-width 5 -ranges -by a", `county,a,b,total
Oak,46..108,2..64,110
Ash,0..7,0..7,7
Elm,0..43,0..43,43
Fir,0..12,0..12,12
total,108,64,172
`, "", 0)
}

func TestALargeHiddenCountMayComeBelowASmallerOne(t *testing.T) {
	const input = "county,a,b\nAsh,2,9000\nElm,9000,9000\nFir,5!,5\n"
	const top, bottom = "county,a,b,total\n", "total,9007,18005,27012\n"
	const ash, elm, fir = "Ash,x,x,9002\n", "Elm,x,x,18000\n", "Fir,5,5,10\n"
	expectRun(t, input, "-by a", top+fir+ash+elm+bottom, "", 0)
	expectRun(t, input, "-by b", top+elm+fir+ash+bottom, "", 0)
	expectRun(t, input, "-ranges",
		top+"Ash,0..9002,0..9002,9002\nElm,0..9002,8998..18000,18000\n"+fir+bottom, "", 0)
}

func TestTheTotalMayBeAsLargeAsAnInt64AndNoLarger(t *testing.T) {
	const most = "9223372036854775807"
	expectRun(t, "county,a,b\nAsh,0,0\nElm,"+most+",0\n", "-by total",
		"county,a,b,total\nElm,"+most+",0,"+most+"\nAsh,0,0,0\ntotal,"+most+",0,"+most+"\n", "", 0)
	expectRun(t, "county,a,b\nAsh,0,5\nElm,"+most+",0\n", "-by total", "",
		"publish: the table's total doesn't fit in an int64\n", 1)
}

func TestOnlyTheOrderOfTheRowsChanges(t *testing.T) {
	random := rand.New(rand.NewSource(1))
	for range 2000 {
		records := drawRecords(random)
		file, label := fileOf(records, ",", "\n"), pick(random, "total", pick(random, records[0][1:]...))
		opts := options{threshold: 1 + random.Int63n(6), width: 1 + random.Int63n(12), showRanges: random.Intn(2) == 0}

		// All that a run says, with the counties in alphabetical order.
		alphabetized := func(by *string) string {
			opts.by = by
			output, warnings, err := callPublish(file, opts)
			lines := strings.Fields(output)
			if err == nil {
				slices.Sort(lines[1 : len(lines)-1])
			}
			return fmt.Sprint(lines, warnings, err)
		}
		if got, want := alphabetized(&label), alphabetized(nil); got != want {
			t.Fatalf("%q by %s: got %q, want %q", file, label, got, want)
		}
	}
}
