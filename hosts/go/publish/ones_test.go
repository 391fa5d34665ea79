package main

import (
	"encoding/csv"
	"fmt"
	"io"
	"math/rand"
	"regexp"
	"strings"
	"testing"

	"smallcounts/internal/invent"
)

// guessLines gives the warnings for names such as "row Ash".
func guessLines(names ...string) (lines string) {
	for _, name := range names {
		lines += "publish: a reader may guess the hidden cells of " + name + "\n"
	}
	return lines
}

func TestARowOfOnesIsNamedUntilItsZeroIsHiddenToo(t *testing.T) {
	const input = "county,a,b,c,d\nAsh,1,1,1,0\nElm,4,3,4,20\nOak,30,40,50,60\n"
	const top, bottom = "county,a,b,c,d,total\n", "Oak,30,40,50,60,180\ntotal,35,44,55,80,214\n"
	expectRun(t, input, "", top+"Ash,x,x,x,0,3\nElm,x,x,x,20,31\n"+bottom, guessLines("row Ash"), 0)
	expectRun(t, input, "-width 3 -ranges",
		top+"Ash,0..3,0..3,0..3,0,3\nElm,2..5,1..4,2..5,20,31\n"+bottom, guessLines("row Ash"), 0)
	expectRun(t, strings.Replace(input, ",0\n", ",0?\n", 1), "",
		top+"Ash,x,x,x,x,3\nElm,x,x,x,x,31\n"+bottom, "", 0)
}

func TestRowsAreNamedBeforeColumnsInTheOrderOfTheFile(t *testing.T) {
	expectRun(t, "county,a,b,c,d\nAsh,1,1,1,10\nElm,1,2,3,20\nOak,1,1,1,30\n", "-by total",
		"county,a,b,c,d,total\nOak,x,x,x,30,33\nElm,x,x,x,20,26\nAsh,x,x,x,10,13\ntotal,3,4,5,60,72\n",
		guessLines("row Ash", "row Oak", "column a"), 0)
}

func TestRowsOfOnesAreNamedEvenIfNoCountIsSmall(t *testing.T) {
	expectRun(t, "county,a,b,c\nAsh,1?,1?,1?\nElm,1,1,1\n", "-threshold 1",
		"county,a,b,c,total\nAsh,x,x,x,3\nElm,x,x,x,3\ntotal,2,2,2,6\n", guessLines("row Ash", "row Elm"), 0)
}

func TestShortCellsAreNamedBeforeRowsOfOnes(t *testing.T) {
	expectRun(t, "county,a,b,c\nAsh,1,1,1\nElm,30,40,50\n", "-width 5",
		"county,a,b,c,total\nAsh,x,x,x,3\nElm,x,x,x,120\ntotal,31,41,51,123\n",
		"publish: the totals keep Ash (a) narrower than was asked\n"+
			"publish: the totals keep Ash (b) narrower than was asked\n"+
			"publish: the totals keep Ash (c) narrower than was asked\n"+guessLines("row Ash"), 0)
}

func TestTwoOnesAreNotNamedAndNorAreCellsThatOnlyAverageOne(t *testing.T) {
	expectRun(t, "county,a,b,c\nAsh,1,1,9\nElm,1,1,9\n", "",
		"county,a,b,c,total\nAsh,x,x,9,11\nElm,x,x,9,11\ntotal,2,2,18,22\n", "", 0)
	expectRun(t, "county,a,b,c\nAsh,0?,1,2\nElm,30,40,50\n", "",
		"county,a,b,c,total\nAsh,x,x,x,3\nElm,x,x,x,120\ntotal,30,41,52,123\n", "", 0)
}

func TestARowOrColumnOfOnesTakesOneLineWhateverItsLabel(t *testing.T) {
	messages := runCommand(t, ",\"85 and\nover\",b,c\n\"Ash\r\nFlat\",1,1,1\nElm,1,2,3\nOak,1,3,2\n").messages
	if want := guessLines("row Ash Flat", "column 85 and over"); messages != want {
		t.Errorf("got %q, want %q", messages, want)
	}
}

func TestARunThatPrintsNoTableNamesNoRowOfOnes(t *testing.T) {
	expectRun(t, ",a,b,c\nAsh,1?,1?,1?\n", "", "", "publish: can't protect Ash (a): the totals alone reveal it\n", 1)

	_, closed := io.Pipe()
	closed.Close()
	var warnings strings.Builder
	err := publish(strings.NewReader(",a,b,c\nAsh,1,1,1\nElm,9,9,9\n"), closed, &warnings, defaults)
	if err != io.ErrClosedPipe || warnings.Len() > 0 {
		t.Errorf("got %v and %q", err, &warnings)
	}
}

func TestPublishNamesTheRowsOfOnesInASparseState(t *testing.T) {
	var file strings.Builder
	file.WriteString("county" + strings.Repeat(",age", 101))
	for county, row := range invent.Table(254, 101) {
		fmt.Fprint(&file, "\n", county)
		for _, count := range row {
			fmt.Fprint(&file, ",", count/100)
		}
	}

	got := runCommand(t, file.String(), "-threshold", "10", "-width", "10")
	rows := strings.Count(got.messages, "may guess the hidden cells of row ")
	columns := strings.Count(got.messages, "may guess the hidden cells of column ")
	if got.exitCode != 0 || rows != 37 || columns != 0 {
		t.Errorf("got exit code %d, with %d rows and %d columns named", got.exitCode, rows, columns)
	}
}

// What's hidden is read back from the printed table, and what it holds from the file.
func TestJustTheRowsAndColumnsThatHideThreeOrMoreOnesAndNothingElseAreNamed(t *testing.T) {
	onlyOnes := regexp.MustCompile(`^(1\?? ){3,}$`)
	random, timesNamed := rand.New(rand.NewSource(1)), map[string]int{}
	for range 5000 {
		records := drawRecords(random)
		for _, record := range records[1:] {
			for j := range record[1:] {
				record[j+1] = pick(random, "1", "1", "1", "1", "1?", "1?", "0", "0?", "2", "30", "30?", "30!")
			}
		}
		file, opts := fileOf(records, ",", "\n"), options{threshold: 1 + random.Int63n(4), width: 1 + random.Int63n(4)}
		opts.by = []*string{nil, &records[0][1]}[random.Intn(2)]
		output, warnings, _ := callPublish(file, opts)

		published, err := csv.NewReader(strings.NewReader(output)).ReadAll()
		if err != nil {
			t.Fatal(err)
		}
		var names []string
		hidden := map[string]string{}
		for _, record := range records[1:] {
			names = append(names, "row "+record[0])
			for _, line := range published {
				for j, field := range line {
					if line[0] == record[0] && field == "x" {
						hidden["row "+record[0]] += record[j] + " "
						hidden["column "+records[0][j]] += record[j] + " "
					}
				}
			}
		}
		for _, label := range records[0][1:] {
			names = append(names, "column "+label)
		}

		want := ""
		for _, name := range names {
			if onlyOnes.MatchString(hidden[name]) {
				want += guessLines(name)
				timesNamed[name]++
			}
		}
		if before, isLast := strings.CutSuffix(warnings, want); !isLast || strings.Contains(before, "guess") {
			t.Fatalf("%q with %+v: got %q, want %q", file, opts, warnings, want)
		}
	}
	if len(timesNamed) != 8 {
		t.Errorf("some of the four rows and four columns were never named: %v", timesNamed)
	}
}
