// Puts a table's rows in order, going only by what's published. A row's place between two others
// would tell a reader about its hidden count, so the low end of that cell's range stands in for it.

import ./audit
import ./grid { Mark, is_valid, width_of }

// What the rows are ordered by.
pub type SortKey = total | column(Int)

pub spec fn SortKey.is_in(self, counts: [List<Int>]) -> Bool {
  if self is :column(column) { 0 <= column < width_of(counts) } else { true }
}

pub fn rows_by(counts: [List<Int>], mask: [List<Mark>], key: SortKey) -> List<Size> {
  proved require is_valid(counts, mask) and key.is_in(counts)

  figures = match key {
    :total => counts.map(row => row.sum())
    :column(column) => audit.low_ends(counts, mask, column)
  }

  largest_first(figures)
}

// Returns the figures' positions. Those that tie stay in order.
fn largest_first(figures: [Int]) -> List<Size> {
  var rows: List<Size> = List.filled_by(figures.size, row => row)
  rows.sort_with((a, b) => figures[a] > figures[b])
  rows
}
