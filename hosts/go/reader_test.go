package smallcounts

import (
	"math"
	"testing"
)

// A reader checks a published table with no help from the library, and by another method. The rows
// and then the columns are nodes, and room[a][b] is how many people a hidden cell lets flow from
// one to the other. Flow from a row to a column empties their cell, and flow the other way fills it.
type reader struct {
	height     int
	neighbors  [][]int
	room       [][]int64
	levels     []int
	triedLinks []int
}

func newReader(counts [][]int64, mask [][]Mark) *reader {
	nodes := len(counts) + len(counts[0])
	r := &reader{height: len(counts), neighbors: make([][]int, nodes), room: make([][]int64, nodes)}
	for node := range nodes {
		r.room[node] = make([]int64, nodes)
	}
	for row := range counts {
		for j, count := range counts[row] {
			if column := r.height + j; mask[row][j].Hides() {
				r.neighbors[row] = append(r.neighbors[row], column)
				r.neighbors[column] = append(r.neighbors[column], row)
				r.room[row][column], r.room[column][row] = count, math.MaxInt64/2
			}
		}
	}
	return r
}

// rangeOf leaves the reader with another table that fits what's published, which serves as well.
func (r *reader) rangeOf(row, j int) Range {
	column := r.height + j
	count := r.room[row][column]
	r.room[row][column], r.room[column][row] = 0, 0
	low := count - r.flow(column, row, count)
	high := low + r.flow(row, column, math.MaxInt64)
	r.room[row][column], r.room[column][row] = high, math.MaxInt64/2
	return Range{low, high}
}

// flow is Dinic's maximum flow, up to a limit.
func (r *reader) flow(from, to int, limit int64) (total int64) {
	for total < limit && r.findLevels(from, to) {
		r.triedLinks = make([]int, len(r.room))
		total += r.push(from, to, limit-total)
	}
	return total
}

func (r *reader) findLevels(from, to int) bool {
	r.levels = make([]int, len(r.room))
	r.levels[from] = 1
	for queue := []int{from}; len(queue) > 0 && r.levels[to] == 0; queue = queue[1:] {
		for _, next := range r.neighbors[queue[0]] {
			if r.levels[next] == 0 && r.room[queue[0]][next] > 0 {
				r.levels[next] = r.levels[queue[0]] + 1
				queue = append(queue, next)
			}
		}
	}
	return r.levels[to] > 0
}

func (r *reader) push(node, to int, limit int64) (total int64) {
	if node == to {
		return limit
	}
	for ; r.triedLinks[node] < len(r.neighbors[node]); r.triedLinks[node]++ {
		next := r.neighbors[node][r.triedLinks[node]]
		if r.levels[next] != r.levels[node]+1 || r.room[node][next] == 0 {
			continue
		}
		sent := r.push(next, to, min(limit-total, r.room[node][next]))
		r.room[node][next] -= sent
		r.room[next][node] += sent
		if total += sent; total == limit {
			break
		}
	}
	return total
}

func readRanges(counts [][]int64, mask [][]Mark) [][]Range {
	r := newReader(counts, mask)
	ranges := make([][]Range, len(counts))
	for i, row := range counts {
		for j, count := range row {
			span := Range{count, count}
			if mask[i][j].Hides() {
				span = r.rangeOf(i, j)
			}
			ranges[i] = append(ranges[i], span)
		}
	}
	return ranges
}

// revealsACell reports whether any hidden cell can move neither up nor down.
func revealsACell(counts [][]int64, mask [][]Mark) bool {
	r := newReader(counts, mask)
	for row := range counts {
		for _, column := range r.neighbors[row] {
			count, space := r.room[row][column], r.room[column][row]
			r.room[row][column], r.room[column][row] = 0, 0
			if !r.findLevels(row, column) && (count == 0 || !r.findLevels(column, row)) {
				return true
			}
			r.room[row][column], r.room[column][row] = count, space
		}
	}
	return false
}

// goalsOf gives each small count's goal for a threshold of 10. With every cell hidden, a cell can
// move by the least of its row, its column, the other rows and the other columns.
func goalsOf(counts [][]int64, width int64) map[Cell]int64 {
	rows, columns, total := make([]int64, len(counts)), make([]int64, len(counts[0])), int64(0)
	for i, row := range counts {
		for j, count := range row {
			rows[i], columns[j], total = rows[i]+count, columns[j]+count, total+count
		}
	}
	goals := map[Cell]int64{}
	for i, row := range counts {
		for j, count := range row {
			if 0 < count && count < 10 {
				goals[Cell{i, j}] = min(width, rows[i], columns[j], total-rows[i], total-columns[j])
			}
		}
	}
	return goals
}

func missesAGoal(counts [][]int64, mask [][]Mark, goals map[Cell]int64) bool {
	r := newReader(counts, mask)
	for cell, goal := range goals {
		if mask[cell.Row][cell.Column] != Hidden {
			return true
		}
		if span := r.rangeOf(cell.Row, cell.Column); span.High-span.Low < goal {
			return true
		}
	}
	return false
}

func TestTheReaderOnTablesWorkedByHand(t *testing.T) {
	counts := [][]int64{{2, 9}, {7, 8}}
	expectEqual(t, readRanges(counts, maskOf("xx xx")), [][]Range{{{0, 9}, {2, 11}}, {{0, 9}, {6, 15}}})
	expectEqual(t, readRanges(counts, maskOf("xx x.")), [][]Range{{{2, 2}, {9, 9}}, {{7, 7}, {8, 8}}})
	expectEqual(t, revealsACell(counts, maskOf("xx xx")), false)
	expectEqual(t, revealsACell(counts, maskOf("xx x.")), true)
	expectEqual(t, revealsACell([][]int64{{2, 0}, {7, 0}}, maskOf("xx xx")), true)
}
