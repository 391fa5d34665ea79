package main

import (
	"encoding/csv"
	"errors"
	"fmt"
	"io"
	"regexp"
	"slices"
	"strconv"
	"strings"

	"smallcounts"
)

func readTable(input io.Reader) (*table, error) {
	records, err := csv.NewReader(input).ReadAll()
	if err != nil {
		return nil, err
	}
	// A file with another separator would pass for one column of labels, and be printed in full.
	if len(records) == 0 || len(records[0]) < 2 {
		return nil, errors.New("expected a header with at least two columns, separated by commas")
	}
	// With other line ends, it would pass for one row of them.
	if len(records) < 2 {
		return nil, errors.New("expected rows of counts below the header, on lines that end in LF or CR LF")
	}

	t := &table{header: records[0]}
	for i, record := range records[1:] {
		t.rowLabels = append(t.rowLabels, record[0])
		counts, marks := make([]int64, len(record)-1), make([]smallcounts.Mark, len(record)-1)
		for j, field := range record[1:] {
			var digits string
			digits, marks[j] = cutMark(strings.TrimSpace(field))
			if counts[j], err = strconv.ParseInt(digits, 10, 64); err != nil {
				return nil, fmt.Errorf("%s isn't a count", t.cellName(i, j))
			}
		}
		t.counts, t.mask = append(t.counts, counts), append(t.mask, marks)
	}
	if err := t.checkLabels(); err != nil {
		return nil, err
	}
	return t, nil
}

func cutMark(field string) (string, smallcounts.Mark) {
	if digits, found := strings.CutSuffix(field, "!"); found {
		return digits, smallcounts.Public
	}
	if digits, found := strings.CutSuffix(field, "?"); found {
		return digits, smallcounts.Sensitive
	}
	return field, smallcounts.Shown
}

var lineBreak = regexp.MustCompile("[\n\v\f\r\u0085\u2028\u2029]")

var totalLabel = regexp.MustCompile(`(?i)^\s*(grand )?totals?\s*$`)

func (t *table) checkLabels() error {
	for i, label := range slices.Concat(t.header, t.rowLabels) {
		// The rows between two stray quotes become one label, which would be printed in full.
		if lineBreak.MatchString(label) && strings.Contains(label, ",") {
			return errors.New("a label has a line break and a comma, so look for a stray quote")
		}
		// A loop through the file's own totals would hide nothing, since ours give those away.
		if isCorner := i == 0; !isCorner && totalLabel.MatchString(label) {
			return fmt.Errorf("leave out %q, since totals are added here", label)
		}
	}
	return nil
}
