package main

import (
	"strings"
	"testing"
)

func TestPublishesTheSample(t *testing.T) {
	const want = `county,under 18,18 to 64,65 to 84,85 and over,total
Alder,5210,14880,3120,410,23620
Birch,840,2310,655,71,3876
Cedar,x,301,88,x,488
Dunes,x,41,17,x,60
Elk Flat,28,115,46,9,198
total,6176,17647,3926,493,28242
`
	expectRun(t, counties, "", want, "", 0)
}

func TestPrintsRanges(t *testing.T) {
	const want = "\nCedar,96..98,301,88,1..3,488\nDunes,0..2,41,17,0..2,60\n"
	if got := runCommand(t, counties, "-ranges"); !strings.Contains(got.output, want) || got.exitCode != 0 {
		t.Errorf("got %#v", got)
	}
}

func TestPrintsNothingAfterAnError(t *testing.T) {
	const noHeader = "expected a header with at least two columns, separated by commas"
	for _, test := range []struct{ input, want string }{
		{",young,old\nAsh,9,2\nOak,9!,9\n", "can't protect Ash (old): a public cell would have to be hidden"},
		{",young,old\nAsh,9,9\nOak,2!,9\n", "can't protect Oak (young): it's already public"},
		{",young,old\nAsh,9,2\n", "can't protect Ash (old): the totals alone reveal it"},
		{",young,old\nAsh,9,2.5\n", "Ash (old) isn't a count"},
		{",young,old\nAsh,9,-2\n", "row 0, column 1: a count is negative"},
		{",young,old\nAsh,9\n", "record on line 2: wrong number of fields"},
		{";young;old\nAsh;9;2\n", noHeader},
		{"", noHeader},
	} {
		expectRefused(t, test.input, test.want)
	}
}

func TestAHiddenZeroInAColumnOfZerosIsRefused(t *testing.T) {
	expectRefused(t, "county,a,b,c,d\nAsh,1,1,1,0?\nElm,4,3,4,0\n", "can't protect Ash (d): the totals alone reveal it")
}

func TestRowsAreNotPrintedAsLabels(t *testing.T) {
	const noRows = "expected rows of counts below the header, on lines that end in LF or CR LF"
	expectRefused(t, ",young,old\rAsh,9,2\rOak,9,9\r", noRows)
	expectRefused(t, ",young,old Ash,9,2 Oak,9,9\n", noRows)
	expectRefused(t, ",young,old\n\"Ash,9,2\nOak\",9,9\nElm,9,9\n",
		"a label has a line break and a comma, so look for a stray quote")
}

func TestTotalsAreNotTakenForCounts(t *testing.T) {
	// Printed as "Ash,x,0,x,4", this would give away the 2.
	expectRefused(t, ",young,old,Total\nAsh,2,0,2\nElm,3,0,3\nOak,50,60,110\n",
		`leave out "Total", since totals are added here`)
}

func TestTheThresholdIsNotLowered(t *testing.T) {
	got := runCommand(t, counties, "-ranges", "true", "-threshold", "10")
	if got.output != "" || got.exitCode != 2 {
		t.Errorf("after a stray argument, got %#v", got)
	}
	got = runCommand(t, counties, "-threshold", "010")
	if !strings.Contains(got.output, "46,x,198") || got.exitCode != 0 {
		t.Errorf("for a threshold of 010, got %#v", got)
	}
}
