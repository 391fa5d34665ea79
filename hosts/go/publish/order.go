package main

import (
	"fmt"
	"slices"

	"smallcounts"
)

// An ordering returns a protected table's row numbers, in the order to print them.
type ordering func(counts [][]int64, mask [][]smallcounts.Mark) ([]int, error)

// findOrdering returns the ordering that -by asks for.
func (t *table) findOrdering(by *string) (ordering, error) {
	if by == nil {
		return orderOfFile, nil
	}
	if *by == "total" {
		return smallcounts.OrderByTotal, nil
	}

	column, err := t.findColumn(*by)
	if err != nil {
		return nil, err
	}
	return func(counts [][]int64, mask [][]smallcounts.Mark) ([]int, error) {
		return smallcounts.OrderByColumn(counts, mask, column)
	}, nil
}

func (t *table) findColumn(label string) (int, error) {
	labels := t.header[1:]
	column := slices.Index(labels, label)
	if column < 0 {
		return 0, fmt.Errorf("no column of counts is labeled %q", label)
	}
	if slices.Contains(labels[column+1:], label) {
		return 0, fmt.Errorf("more than one column is labeled %q", label)
	}
	return column, nil
}

func orderOfFile(counts [][]int64, _ [][]smallcounts.Mark) ([]int, error) {
	order := make([]int, len(counts))
	for row := range order {
		order[row] = row
	}
	return order, nil
}
