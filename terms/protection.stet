// The terms in which the exports say what a protected mask is. None of this runs.

part of smallcounts

// Whether every nonzero count below the threshold is hidden.
spec fn hides_small_counts(counts: [List<Int>], threshold: Int, mask: [List<Mark>]) -> Bool {
  same_shape(counts, mask) and every row in 0..counts.size {
    every column, count in counts[row] {
      if 0 < count < threshold { mask[row][column].hides() }
    }
  }
}

// Whether `mask` is the given one with enough more hidden to keep every rule.
spec fn protects(
  counts: [List<Int>],
  threshold: Int,
  width: Int,
  given: [List<Mark>],
  mask: [List<Mark>],
) -> Bool {
  only_hides_shown_cells(given, mask)
    and hides_small_counts(counts, threshold, mask)
    and is_safe(counts, mask)
    and every cell: Cell {
      if is_guarded(counts, threshold, given, cell) {
        has_width(counts, mask, cell, goal_of(counts, width, cell))
      }
    }
}

// Whether these are just the guarded cells that lack the width, in reading order.
spec fn are_short(
  cells: [Cell],
  counts: [List<Int>],
  threshold: Int,
  width: Int,
  mask: [List<Mark>],
) -> Bool {
  grid.is_in_reading_order(cells) and every cell: Cell {
    cells.has(cell)
      == (is_guarded(counts, threshold, mask, cell) and not has_width(counts, mask, cell, width))
  }
}
