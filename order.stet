// Puts a table's rows in order, going only by what's published. A row's place between two others
// would tell a reader about its hidden count, so the low end of that cell's range stands in for it.

part proofs/ranking

import ./audit
import ./grid { Cell, Mark, column_count_of, is_hidden, is_valid }
import ./reader { count_in, is_consistent }

// What the rows are ordered by.
pub type SortKey = total | column(Int)

pub spec fn SortKey.is_in(self, counts: [List<Int>]) -> Bool {
  if self is :column(column) { 0 <= column < column_count_of(counts) } else { true }
}

// A row's real total or count, whether or not it's hidden.
spec fn SortKey.size_of(self, counts: [List<Int>], row: Size) -> Int {
  match self {
    :total => if row < counts.size { counts[row].sum() } else { 0 }
    :column(column) => count_in(counts, row, column)
  }
}

// Whether the real counts would put one row above another.
pub spec fn SortKey.puts_above(self, counts: [List<Int>], upper: Size, lower: Size) -> Bool {
  lead = @size_of(counts, upper) - @size_of(counts, lower)
  lead > 0 or (lead == 0 and upper < lower)
}

pub spec fn SortKey.is_visible(self, mask: [List<Mark>], row: Size) -> Bool {
  not (self is :column(column) and is_hidden(mask, row, column))
}

pub spec fn has_each_row_once(rows: [Size], row_count: Int) -> Bool {
  rows.size == row_count and (every row in rows { row < row_count }) and every row: Size {
    if row < row_count { rows.has(row) }
  }
}

// Whether the rows go by their totals, or by the low ends of their ranges in the column.
pub spec fn is_right(rows: [Size], counts: [List<Int>], mask: [List<Mark>], key: SortKey) -> Bool {
  opaque
  any figures: List<Int> {
    are_figures(figures, counts, mask, key) and is_ranked(rows, figures)
  }
}

spec fn are_figures(figures: [Int], counts: [List<Int>], mask: [List<Mark>], key: SortKey) -> Bool {
  figures.size == counts.size and match key {
    :total => every row in 0..counts.size { figures[row] == counts[row].sum() }
    :column(column) => audit.are_low_ends(figures, counts, mask, column)
  }
}

spec fn is_ranked(rows: [Size], figures: [Int]) -> Bool {
  has_each_row_once(rows, figures.size)
    and rows.strictly_sorted((upper, lower) => outranks(figures, upper, lower))
}

spec fn outranks(figures: [Int], upper: Size, lower: Size) -> Bool {
  upper < figures.size
    and lower < figures.size
    and (figures[upper] > figures[lower] or (figures[upper] == figures[lower] and upper < lower))
}

pub fn rows_by(counts: [List<Int>], mask: [List<Mark>], key: SortKey) -> List<Size> {
  proved require is_valid(counts, mask) and key.is_in(counts)
  claim never panics
  claim terminates
  claim has_each_row_once(result, counts.size) and is_right(result, counts, mask, key)

  figures = match key {
    :total => counts.map(row => row.sum())
    :column(column) => audit.low_ends(counts, mask, column)
  }

  largest_first(figures)
}

// Returns the figures' positions. Those that tie stay in order.
fn largest_first(figures: [Int]) -> List<Size> {
  claim never panics
  claim is_ranked(result, figures)

  var rows: List<Size> = List.filled_by(figures.size, row => row)
  rows.sort_with((a, b) => figures[a] > figures[b])
  rows
}
