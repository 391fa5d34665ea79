package main

// The library can only protect the table that it's given. These tests draw the ways in which this
// program could give it something other than what the user meant.

import (
	"encoding/csv"
	"fmt"
	"math/rand"
	"slices"
	"strings"
	"testing"
)

// Another seed may draw rows that are both run together and quoted, which look like a real label.
func TestAnOddFileIsReadAsItsTableOrRefused(t *testing.T) {
	random := rand.New(rand.NewSource(1))
	for range 20_000 {
		records := drawRecords(random)
		want, _, _ := callPublish(fileOf(records, ",", "\n"), defaults)

		// A quote before one field and another after one may or may not be a pair.
		for range random.Intn(3) {
			for _, format := range []string{`"%s`, `%s"`} {
				field := &records[random.Intn(len(records))][random.Intn(len(records[0]))]
				*field = fmt.Sprintf(format, *field)
			}
		}
		file, separator := "", pick(random, ",", ",", ",", ";", "\t", "|")
		split := random.Intn(len(records))
		for _, part := range [][][]string{records[:split], records[split:]} {
			file += fileOf(part, separator, pick(random, "\n", "\n", "\r\n", "\r", " ", "\u0085"))
		}

		if got, _, _ := callPublish(file, defaults); got != "" && got != want {
			t.Fatalf("%q: got %q, want %q or a refusal", file, got, want)
		}
	}
}

func TestAcceptsWhatASpreadsheetWrites(t *testing.T) {
	const file = "county,young,\"85 and\nover\"\r\n\"Ash, North\",9,\"2\"\r\nOak,9,9"
	const want = "county,young,\"85 and\nover\",total\n\"Ash, North\",x,x,11\nOak,x,x,18\ntotal,18,11,29\n"
	expectRun(t, file, "", want, "", 0)
}

func TestTotalsInAFileAreLeftOutOrRefused(t *testing.T) {
	random := rand.New(rand.NewSource(1))
	for range 2000 {
		plain := fileOf(drawRecords(random), ",", "\n")
		name := pick(random, "total", "Total", "TOTALS", " Total ", "Grand Total")
		unmasked, _, _ := callPublish(plain, options{threshold: 1, width: 1})
		totaled := strings.ReplaceAll(unmasked, "total", name)
		records, err := csv.NewReader(strings.NewReader(totaled)).ReadAll()
		if err != nil {
			t.Fatal(err)
		}

		// Keep the row of totals, the column or both, in any position.
		rows, columns, kept := len(records)-1, len(records[0])-1, pick(random, "row", "column", "both")
		row, column := 1+random.Intn(rows), 1+random.Intn(columns)
		records = moveOrDropLast(records, row, kept != "column")
		for i, record := range records {
			records[i] = moveOrDropLast(record, column, kept != "row")
		}

		file := fileOf(records, ",", "\n")
		want, _, _ := callPublish(plain, defaults)
		if got, _, _ := callPublish(file, defaults); got != "" && got != want {
			t.Fatalf("%q: got %q, want %q or a refusal", file, got, want)
		}
	}
}

func moveOrDropLast[T any](items []T, to int, isKept bool) []T {
	rest, last := items[:len(items)-1], items[len(items)-1]
	if !isKept {
		return rest
	}
	return slices.Insert(rest, to, last)
}

func TestALabelMayMentionATotal(t *testing.T) {
	const file = "Total,Total: young,Total: old\nAsh total,9,2\nOak total,9,9\n"
	const want = "Total,Total: young,Total: old,total\nAsh total,x,x,11\nOak total,x,x,18\ntotal,18,11,29\n"
	expectRun(t, file, "", want, "", 0)
}

func TestACommandLineIsObeyedInFullOrRefused(t *testing.T) {
	random := rand.New(rand.NewSource(1))
	for range 200 {
		threshold, showRanges := 1+random.Int63n(50), random.Intn(2) == 0
		format := pick(random, "-threshold ", "--threshold=") + pick(random, "%d", "%+d", "%03d")
		flags := []string{fmt.Sprintf(format, threshold), fmt.Sprint("-ranges=", showRanges)}
		if random.Intn(2) == 0 {
			slices.Reverse(flags)
		}

		want, _, _ := callPublish(counties, options{threshold: threshold, width: 1, showRanges: showRanges})
		wantCode := 0
		if random.Intn(2) == 0 {
			stray := pick(random, "true", "10", "counties.csv", "-", "–threshold 10", "-threshold ten")
			flags = slices.Insert(flags, random.Intn(3), stray)
			want, wantCode = "", 2
		}

		line := strings.Join(flags, " ")
		if got := runCommand(t, counties, strings.Fields(line)...); got.output != want || got.exitCode != wantCode {
			t.Fatalf("%q: got %#v, want exit code %d and %q", line, got, wantCode, want)
		}
	}
}
