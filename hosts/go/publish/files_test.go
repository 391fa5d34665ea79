package main

// The files that the tests give to publish.

import (
	_ "embed"
	"fmt"
	"math/rand"
	"strings"
)

//go:embed counties.csv
var counties string

// drawRecords makes a labeled table of 2 to 4 counties and ages, with many zeros and small counts.
func drawRecords(random *rand.Rand) [][]string {
	header := []string{"county", "young", "adult", "old", "oldest"}[:3+random.Intn(3)]
	records := [][]string{header}
	for _, county := range []string{"Ash", "Elm", "Fir", "Oak"}[:2+random.Intn(3)] {
		record := []string{county}
		for range header[1:] {
			record = append(record, fmt.Sprint(random.Intn(12)))
		}
		records = append(records, record)
	}
	return records
}

func pick(random *rand.Rand, choices ...string) string { return choices[random.Intn(len(choices))] }

// fileOf joins the fields as they are, without quoting any.
func fileOf(records [][]string, separator, lineEnd string) (file string) {
	for _, record := range records {
		file += strings.Join(record, separator) + lineEnd
	}
	return file
}
