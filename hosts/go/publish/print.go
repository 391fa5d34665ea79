package main

import (
	"encoding/csv"
	"fmt"
	"io"
)

// print writes the table as CSV, with its totals, and with its rows in this order.
func (t *protectedTable) print(output io.Writer, order []int, showRanges bool) error {
	records := [][]string{append(t.header, "total")}
	for _, row := range order {
		records = append(records, t.rowRecord(row, showRanges))
	}
	return csv.NewWriter(output).WriteAll(append(records, t.totalsRecord()))
}

func (t *protectedTable) rowRecord(row int, showRanges bool) []string {
	record := []string{t.rowLabels[row]}
	for column, count := range t.counts[row] {
		switch {
		case !t.mask[row][column].Hides():
			record = append(record, fmt.Sprint(count))
		case showRanges:
			span := t.ranges[row][column]
			record = append(record, fmt.Sprintf("%d..%d", span.Low, span.High))
		default:
			record = append(record, "x")
		}
	}
	return append(record, fmt.Sprint(sum(t.counts[row])))
}

func (t *protectedTable) totalsRecord() []string {
	totals := make([]int64, len(t.header)-1)
	for _, row := range t.counts {
		for column, count := range row {
			totals[column] += count
		}
	}

	record := []string{"total"}
	for _, total := range totals {
		record = append(record, fmt.Sprint(total))
	}
	return append(record, fmt.Sprint(sum(totals)))
}

func sum(counts []int64) (total int64) {
	for _, count := range counts {
		total += count
	}
	return total
}
