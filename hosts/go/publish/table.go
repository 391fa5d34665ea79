package main

import (
	"errors"
	"fmt"

	"smallcounts"
)

// A table keeps its rows in the order of the file, since that affects which cells are hidden.
type table struct {
	header    []string
	rowLabels []string
	counts    [][]int64
	mask      [][]smallcounts.Mark
}

func (t *table) cellName(row, column int) string {
	return fmt.Sprintf("%s (%s)", t.rowLabels[row], t.header[column+1])
}

// A protectedTable is one whose mask is safe to publish.
type protectedTable struct {
	*table
	ranges [][]smallcounts.Range
	short  []smallcounts.Cell
}

// protect edits the table's mask. A refusal names its cell by the file's labels.
func (t *table) protect(threshold, width int64) (*protectedTable, error) {
	ranges, short, err := smallcounts.ProtectToWidth(t.counts, threshold, width, t.mask)
	var refusal *smallcounts.WidthRefusal
	if errors.As(err, &refusal) {
		return nil, errors.New(refusal.Explain(t.cellName(refusal.Row, refusal.Column)))
	}
	if err != nil {
		return nil, err
	}
	return &protectedTable{t, ranges, short}, nil
}
