package main

import (
	"fmt"
	"io"
	"slices"
)

// warn writes a line for each short cell, and then one for each row and column of 1s.
func (t *protectedTable) warn(warnings io.Writer) {
	for _, cell := range t.short {
		name := t.cellName(cell.Row, cell.Column)
		fmt.Fprintf(warnings, "publish: the totals keep %s narrower than was asked\n", onOneLine(name))
	}
	for _, name := range t.guessable() {
		fmt.Fprintf(warnings, "publish: a reader may guess the hidden cells of %s\n", onOneLine(name))
	}
}

func onOneLine(name string) string { return lineBreak.ReplaceAllString(name, " ") }

// guessable names the rows, and then the columns, that hide three or more 1s and nothing else. Zeros
// are seldom hidden, so a reader who finds as many hidden people as cells will put one in each.
func (t *protectedTable) guessable() (names []string) {
	inRow, inColumn := make([][]int64, len(t.counts)), make([][]int64, len(t.header)-1)
	for i, row := range t.counts {
		for j, count := range row {
			if t.mask[i][j].Hides() {
				inRow[i], inColumn[j] = append(inRow[i], count), append(inColumn[j], count)
			}
		}
	}

	for i, hidden := range inRow {
		if isGuessable(hidden) {
			names = append(names, "row "+t.rowLabels[i])
		}
	}
	for j, hidden := range inColumn {
		if isGuessable(hidden) {
			names = append(names, "column "+t.header[j+1])
		}
	}
	return names
}

func isGuessable(hidden []int64) bool {
	return len(hidden) >= 3 && slices.Min(hidden) == 1 && slices.Max(hidden) == 1
}
