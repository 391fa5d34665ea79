package main

import "testing"

func TestShortCellsAreNamedOnStandardError(t *testing.T) {
	expectRun(t, "county,young,old\nAsh,2,0\nOak,30?,40\n", "-width 5",
		"county,young,old,total\nAsh,x,x,2\nOak,x,x,70\ntotal,32,40,72\n",
		"publish: the totals keep Ash (young) narrower than was asked\n"+
			"publish: the totals keep Oak (young) narrower than was asked\n", 0)
}

func TestAShortCellTakesOneLineWhateverItsLabels(t *testing.T) {
	expectRun(t, ",young,\"85 and\nover\"\nAsh,0,2\nOak,30,40\n", "-width 5",
		",young,\"85 and\nover\",total\nAsh,x,x,2\nOak,x,x,70\ntotal,30,42,72\n",
		"publish: the totals keep Ash (85 and over) narrower than was asked\n", 0)
}

func TestASensitiveCountPrintsLikeAnyHiddenCell(t *testing.T) {
	const input = ",young,old\nAsh,9,8\nOak, 30? ,40\n"
	expectRun(t, input, "", ",young,old,total\nAsh,x,x,17\nOak,x,x,70\ntotal,39,48,87\n", "", 0)
	expectRun(t, input, "-ranges",
		",young,old,total\nAsh,0..17,0..17,17\nOak,22..39,31..48,70\ntotal,39,48,87\n", "", 0)
}

func TestACountTakesOneMark(t *testing.T) {
	for _, field := range []string{"30?!", "30!?", "30??", "?30", "?"} {
		expectRefused(t, ",young,old\nAsh,9,8\nOak,"+field+",40\n", "Oak (young) isn't a count")
	}
}

func TestARefusalGivesTheGreatestWidthUnlessItIsZero(t *testing.T) {
	expectRun(t, ",a,b,c\nAsh,1,5,6!\nOak,20,9,9\n", "-width 7", "",
		"publish: can't protect Ash (a): a public cell would have to be hidden (the greatest width is 6)\n", 1)
	expectRun(t, ",a,b,c\nAsh,1,5,6\n", "-width 7", "",
		"publish: can't protect Ash (a): the totals alone reveal it\n", 1)
}

func TestTheWidthIsDecimalAndAtLeastOne(t *testing.T) {
	// A width of 8 would leave the last column shown.
	const input = ",a,b,c\nAsh,1,7,8\nOak,20,9,9\n"
	expectRun(t, input, "-width 010", ",a,b,c,total\nAsh,x,x,x,16\nOak,x,x,x,38\ntotal,21,16,17,54\n", "", 0)
	expectRun(t, input, "-width 0", "", "publish: the width is below 1\n", 1)
	if got := runCommand(t, input, "-width", "0x10"); got.output != "" || got.exitCode != 2 {
		t.Errorf("for a width of 0x10, got %#v", got)
	}
}

func TestTheDefaultWidthIsOne(t *testing.T) {
	expectRun(t, ",a,b\nAsh,1,0\nOak,9,9\n", "", ",a,b,total\nAsh,x,x,1\nOak,x,x,18\ntotal,10,9,19\n", "", 0)
}

func TestAWideRangeNeedNotIncludeZero(t *testing.T) {
	expectRun(t, "county,a,b,c\nAsh,4,20,50\nOak,30,0,50\nElm,60,70,80\n", "-width 10 -ranges",
		"county,a,b,c,total\nAsh,4..24,0..20,50,74\nOak,10..30,0..20,50,80\nElm,60,70,80,210\ntotal,94,90,180,364\n", "", 0)
}
