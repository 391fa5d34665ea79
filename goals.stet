// Works out how wide each hidden cell's range has to be.

part proofs/bounds

import ./grid { Cell, Mark, column_count, grand_total, is_well_formed, same_shape }
import ./links { Direction, Leg, is_at_limit }
import ./moves
import ./reader { column_total, count_at, has_width, is_consistent, is_inside }

pub spec fn is_guarded(
  counts: [List<Int>],
  threshold: Int,
  mask: [List<Mark>],
  cell: Cell,
) -> Bool {
  is_inside(mask, cell)
    and (0 < count_at(counts, cell) < threshold or mask[cell.row][cell.column] is :sensitive)
}

pub spec fn goal_of(counts: [List<Int>], width: Int, cell: Cell) -> Int {
  min(width, full_width(counts, cell))
}

// The width that a cell would have if every cell were hidden, by the Fréchet bounds.
pub spec fn full_width(counts: [List<Int>], cell: Cell) -> Int {
  opaque
  highest(counts, cell) - lowest(counts, cell)
}

// The formula gives just the width that a reader finds if every cell is hidden.
pub proof fn full_width_is_exact(counts: [List<Int>], mask: [List<Mark>], cell: Cell, width: Int) {
  require is_blank(counts, mask), is_inside(counts, cell)
  claim has_width(counts, mask, cell, width) == (width <= full_width(counts, cell))

  reaches_bound(counts, counts, mask, cell, :down)
  reaches_bound(counts, counts, mask, cell, :up)
  prove every other: List<List<Int>> {
    if is_consistent(other, counts, mask) {
      lowest(counts, cell) <= count_at(other, cell) <= highest(counts, cell)
    }
  } by {
    bounds_are_published(other, counts, mask, cell)
  }
}

spec fn highest(counts: [List<Int>], cell: Cell) -> Int {
  min(row_total(counts, cell.row), column_total(counts, cell.column))
}

// Those of a row's people who don't fit in the other columns have to be in this one.
spec fn lowest(counts: [List<Int>], cell: Cell) -> Int {
  max(0, row_total(counts, cell.row) - (grand_total(counts) - column_total(counts, cell.column)))
}

spec fn row_total(counts: [List<Int>], row: Size) -> Int {
  if row < counts.size { counts[row].sum() } else { 0 }
}

pub spec fn are_needed_widths(
  widths: [List<Int>],
  counts: [List<Int>],
  threshold: Int,
  width: Int,
  mask: [List<Mark>],
) -> Bool {
  same_shape(widths, counts) and every cell: Cell {
    if is_inside(counts, cell) {
      goal = if is_guarded(counts, threshold, mask, cell) {
        goal_of(counts, width, cell)
      } else {
        0
      }

      count_at(widths, cell) == max(1, goal)
    }
  }
}

// For each cell, the width that it needs if it's hidden. That's at least 1, which is two values.
pub fn needed_widths(
  counts: [List<Int>],
  threshold: Int,
  width: Int,
  mask: [List<Mark>],
) -> List<List<Int>> {
  proved require is_well_formed(counts, mask) and grand_total(counts) <= Int.max_value()
  claim never panics
  claim terminates
  claim are_needed_widths(result, counts, threshold, width, mask)

  proof totals_are_bounded(counts, mask)
  row_totals = counts.map(row => row.sum())
  column_totals = List.filled_by(column_count(counts), column => counts.sum(row => row[column]))
  prove every row, sum in row_totals {
    sum == counts[row].sum() and 0 <= sum <= grand_total(counts)
  }

  prove every column, sum in column_totals {
    sum == column_total(counts, column) and 0 <= sum <= grand_total(counts)
  }

  prove row_totals.sum() == grand_total(counts)
  total = row_totals.sum()
  List.filled_by(counts.size, row => {
    List.filled_by(column_count(counts), column => {
      if not is_guarded_count(counts[row][column], threshold, mask[row][column]) { return 1 }

      most = min(row_totals[row], column_totals[column])
      least = max(0, row_totals[row] - (total - column_totals[column]))
      max(1, min(width, most - least))
    })
  })
}

// Whether a cell with this count and mark is guarded. The claims have their own term, `is_guarded`.
pub fn is_guarded_count(count: Int, threshold: Int, mark: Mark) -> Bool {
  0 < count < threshold or mark is :sensitive
}
