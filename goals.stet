// Works out how wide each hidden cell's range has to be.

import ./grid { Cell, Mark, column_count, grand_total, is_well_formed, same_shape }
import ./reader { column_total, count_at, is_inside }

pub spec fn is_guarded(
  counts: [List<Int>],
  threshold: Int,
  mask: [List<Mark>],
  cell: Cell,
) -> Bool {
  is_inside(mask, cell)
    and (0 < count_at(counts, cell) < threshold or mask[cell.row][cell.column] is :sensitive)
}

pub spec fn goal_of(counts: [List<Int>], width: Int, cell: Cell) -> Int {
  min(width, full_width(counts, cell))
}

// The width that a cell would have if every cell were hidden. It could then hold at most the lesser
// of its two totals, and at least what they have to share (the Fréchet bounds).
pub spec fn full_width(counts: [List<Int>], cell: Cell) -> Int {
  opaque
  in_row = if cell.row < counts.size { counts[cell.row].sum() } else { 0 }
  in_column = column_total(counts, cell.column)
  min(in_row, in_column) - max(0, in_row + in_column - grand_total(counts))
}

// For each cell, the width that it needs if it's hidden. That's at least 1, which is two values.
pub fn needed_widths(
  counts: [List<Int>],
  threshold: Int,
  width: Int,
  mask: [List<Mark>],
) -> List<List<Int>> {
  proved require is_well_formed(counts, mask) and grand_total(counts) <= Int.max_value()
  claim never panics
  claim terminates
  claim same_shape(result, counts)
  claim every cell: Cell {
    if is_inside(counts, cell) {
      count_at(result, cell)
        == if is_guarded(counts, threshold, mask, cell) {
          max(1, goal_of(counts, width, cell))
        } else {
          1
        }
    }
  }

  row_totals = counts.map(row => row.sum())
  column_totals = List.filled_by(column_count(counts), column => counts.sum(row => row[column]))
  total = row_totals.sum()
  List.filled_by(counts.size, row => {
    List.filled_by(column_count(counts), column => {
      if not needs_care(counts[row][column], threshold, mask[row][column]) { return 1 }

      most = min(row_totals[row], column_totals[column])
      least = max(0, row_totals[row] - (total - column_totals[column]))
      max(1, min(width, most - least))
    })
  })
}

// Whether a cell is guarded.
pub fn needs_care(count: Int, threshold: Int, mark: Mark) -> Bool {
  0 < count < threshold or mark is :sensitive
}
