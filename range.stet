// The least and the most that a cell could be, and what it means for those to be exact.

import ./grid { Cell, Mark, column_count_of, same_shape }
import ./reader { count_at, is_consistent, is_inside, is_possible }

// Both ends are included.
pub data Range { low: Int, high: Int }

pub fn Range.has_two_values(self) -> Bool { @low < @high }

// Whether a reader has to allow both ends and all between, and can rule out everything beyond them.
pub spec fn Range.is_exact(self, counts: [List<Int>], mask: [List<Mark>], cell: Cell) -> Bool {
  is_possible(counts, mask, cell, @low)
    and is_possible(counts, mask, cell, @high)
    and (every value in @low..@high { is_possible(counts, mask, cell, value) })
    and every other: List<List<Int>> {
      if is_consistent(other, counts, mask) { @low <= count_at(other, cell) <= @high }
    }
}

pub spec fn are_exact(all: [List<Range>], counts: [List<Int>], mask: [List<Mark>]) -> Bool {
  same_shape(all, counts) and every cell: Cell {
    if is_inside(all, cell) { all[cell.row][cell.column].is_exact(counts, mask, cell) }
  }
}

pub spec fn is_exact_row(
  in_row: [Range],
  counts: [List<Int>],
  mask: [List<Mark>],
  row: Size,
) -> Bool {
  in_row.size == column_count_of(counts) and every cell: Cell {
    if cell.row == row and cell.column < in_row.size {
      in_row[cell.column].is_exact(counts, mask, cell)
    }
  }
}
