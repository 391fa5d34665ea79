// What a reader can work out from a published table. The claims are stated in these terms, and none
// of this runs.

import ./grid { Cell, Mark, column_count_of, is_hidden, is_well_formed, same_shape }

pub spec fn count_in(counts: [List<Int>], row: Int, column: Int) -> Int {
  if 0 <= row < counts.size { counts[row].get(column) else 0 } else { 0 }
}

pub spec fn count_at(counts: [List<Int>], cell: Cell) -> Int {
  count_in(counts, cell.row, cell.column)
}

pub spec fn is_inside<T: Exact>(rows: [List<T>], cell: Cell) -> Bool {
  cell.row < rows.size and cell.column < rows[cell.row].size
}

pub spec fn column_total(counts: [List<Int>], column: Int) -> Int {
  counts.sum(row => row.get(column) else 0)
}

// Whether `other` could be the real table, for all that a reader knows.
pub spec fn is_consistent(other: [List<Int>], counts: [List<Int>], mask: [List<Mark>]) -> Bool {
  fits_rows(other, counts, mask) and every column in 0..column_count_of(counts) {
    column_total(other, column) == column_total(counts, column)
  }
}

// Whether `other` has no negative count, the same row totals as `counts`, and the same cells
// wherever they aren't hidden.
pub spec fn fits_rows(other: [List<Int>], counts: [List<Int>], mask: [List<Mark>]) -> Bool {
  is_well_formed(other, mask)
    and same_shape(other, counts)
    and (every row in 0..counts.size { other[row].sum() == counts[row].sum() })
    and every row in 0..counts.size {
      every column in 0..column_count_of(counts) {
        mask[row][column].hides() or other[row][column] == counts[row][column]
      }
    }
}

// Whether a reader has to allow that the cell holds this value.
pub spec fn is_possible(counts: [List<Int>], mask: [List<Mark>], cell: Cell, value: Int) -> Bool {
  opaque
  any other: List<List<Int>> {
    is_consistent(other, counts, mask) and count_at(other, cell) == value
  }
}

// Whether a reader has to allow for a value that isn't the cell's real one.
pub spec fn is_in_doubt(counts: [List<Int>], mask: [List<Mark>], cell: Cell) -> Bool {
  any other: List<List<Int>> {
    is_consistent(other, counts, mask) and count_at(other, cell) != count_at(counts, cell)
  }
}

pub spec fn is_safe(counts: [List<Int>], mask: [List<Mark>]) -> Bool {
  every cell: Cell {
    if is_hidden(mask, cell.row, cell.column) { is_in_doubt(counts, mask, cell) }
  }
}

// Whether a reader has to allow two values for the cell that are at least this far apart.
pub spec fn has_width(counts: [List<Int>], mask: [List<Mark>], cell: Cell, width: Int) -> Bool {
  opaque
  any low: List<List<Int>> {
    any high: List<List<Int>> {
      is_consistent(low, counts, mask)
        and is_consistent(high, counts, mask)
        and count_at(high, cell) - count_at(low, cell) >= width
    }
  }
}

pub spec fn hides_as_much(more_hidden: [List<Mark>], mask: [List<Mark>]) -> Bool {
  same_shape(mask, more_hidden) and every row in 0..mask.size {
    every column, mark in mask[row] {
      if mark.hides() { more_hidden[row][column].hides() }
    }
  }
}

// What's possible by one table that fits what's published is possible by the real one.
pub proof fn guess_allows_no_more(
  guess: [List<Int>],
  counts: [List<Int>],
  mask: [List<Mark>],
  cell: Cell,
) {
  require is_consistent(guess, counts, mask)
  claim every value: Int {
    if is_possible(guess, mask, cell, value) { is_possible(counts, mask, cell, value) }
  }
}

pub proof fn hiding_more_keeps_doubt(
  counts: [List<Int>],
  mask: [List<Mark>],
  more_hidden: [List<Mark>],
  cell: Cell,
) {
  require hides_as_much(more_hidden, mask)
  claim if is_in_doubt(counts, mask, cell) { is_in_doubt(counts, more_hidden, cell) }
}

pub proof fn hiding_more_keeps_width(
  counts: [List<Int>],
  mask: [List<Mark>],
  more_hidden: [List<Mark>],
  cell: Cell,
  width: Int,
) {
  require hides_as_much(more_hidden, mask)
  claim if has_width(counts, mask, cell, width) { has_width(counts, more_hidden, cell, width) }

  prove every other: List<List<Int>> {
    if is_consistent(other, counts, mask) { is_consistent(other, counts, more_hidden) }
  }
}

pub proof fn less_width_is_there_too(
  counts: [List<Int>],
  mask: [List<Mark>],
  cell: Cell,
  width: Int,
  less: Int,
) {
  about has_width(counts, mask, cell, width), has_width(counts, mask, cell, less)
  claim if less <= width and has_width(counts, mask, cell, width) {
    has_width(counts, mask, cell, less)
  }
}

pub proof fn width_leaves_doubt(counts: [List<Int>], mask: [List<Mark>], cell: Cell, width: Int) {
  about has_width(counts, mask, cell, width)
  claim if width >= 1 and has_width(counts, mask, cell, width) { is_in_doubt(counts, mask, cell) }
}

pub proof fn doubt_is_a_width(counts: [List<Int>], mask: [List<Mark>], cell: Cell) {
  require is_well_formed(counts, mask), is_in_doubt(counts, mask, cell)
  claim has_width(counts, mask, cell, 1)

  // The real table gives the other value.
  prove is_consistent(counts, counts, mask)
}
