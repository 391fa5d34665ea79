// The terms in which the exports say when a table is refused. None of this runs.
//
// There are three grounds, in this order: a cell is small and public, or unprotectable, or held
// back. A refusal names the first cell, in reading order, that has the first ground that applies.

part of smallcounts

// Whether it names the first small public count, or else the first cell that no mask can protect.
spec fn Refusal.is_right(self, counts: [List<Int>], threshold: Int, mask: [List<Mark>]) -> Bool {
  if @reason is :already_public {
    is_first_small_public(counts, threshold, mask, @cell)
  } else {
    (every other: Cell { not is_small_public(counts, threshold, mask, other) })
      and is_first_unprotectable(counts, threshold, mask, @cell)
      and (@reason is :needs_public_cell) == is_in_doubt(counts, all_hidden(mask), @cell)
  }
}

// Whether its count is small, but is marked as public.
spec fn is_small_public(
  counts: [List<Int>],
  threshold: Int,
  mask: [List<Mark>],
  cell: Cell,
) -> Bool {
  0 < count_at(counts, cell) < threshold
    and is_inside(mask, cell)
    and mask[cell.row][cell.column] is :public
}

// Whether it's small and public, and no earlier cell is.
spec fn is_first_small_public(
  counts: [List<Int>],
  threshold: Int,
  mask: [List<Mark>],
  cell: Cell,
) -> Bool {
  is_small_public(counts, threshold, mask, cell) and every earlier: Cell {
    if earlier.comes_before(cell) { not is_small_public(counts, threshold, mask, earlier) }
  }
}

// Whether its count is small, or the office has hidden it.
spec fn has_to_be_hidden(
  counts: [List<Int>],
  threshold: Int,
  mask: [List<Mark>],
  cell: Cell,
) -> Bool {
  0 < count_at(counts, cell) < threshold or is_hidden(mask, cell.row, cell.column)
}

// Whether it has to be hidden, and a reader could work it out whatever else was hidden.
spec fn is_unprotectable(
  counts: [List<Int>],
  threshold: Int,
  mask: [List<Mark>],
  cell: Cell,
) -> Bool {
  has_to_be_hidden(counts, threshold, mask, cell)
    and not is_in_doubt(counts, most_hidden(mask), cell)
}

// Whether it's unprotectable, and no earlier cell is.
spec fn is_first_unprotectable(
  counts: [List<Int>],
  threshold: Int,
  mask: [List<Mark>],
  cell: Cell,
) -> Bool {
  is_unprotectable(counts, threshold, mask, cell) and every earlier: Cell {
    if earlier.comes_before(cell) { not is_unprotectable(counts, threshold, mask, earlier) }
  }
}

// Whether it's guarded, and would miss its goal even with all but the public cells hidden.
spec fn is_held_back(
  counts: [List<Int>],
  threshold: Int,
  width: Int,
  mask: [List<Mark>],
  cell: Cell,
) -> Bool {
  is_guarded(counts, threshold, mask, cell)
    and not has_width(counts, most_hidden(mask), cell, goal_of(counts, width, cell))
}

// Whether it's held back, and no earlier cell is.
spec fn is_first_held_back(
  counts: [List<Int>],
  threshold: Int,
  width: Int,
  mask: [List<Mark>],
  cell: Cell,
) -> Bool {
  is_held_back(counts, threshold, width, mask, cell) and every earlier: Cell {
    if earlier.comes_before(cell) { not is_held_back(counts, threshold, width, mask, earlier) }
  }
}

// Whether no cell gives any of the three grounds for a refusal.
spec fn is_acceptable(counts: [List<Int>], threshold: Int, width: Int, mask: [List<Mark>]) -> Bool {
  every cell: Cell {
    not is_small_public(counts, threshold, mask, cell)
      and not is_unprotectable(counts, threshold, mask, cell)
      and not is_held_back(counts, threshold, width, mask, cell)
  }
}

// Whether the table is acceptable at each width from 1 to the greatest, and at no other.
spec fn is_acceptable_up_to(
  counts: [List<Int>],
  threshold: Int,
  greatest_width: Int,
  mask: [List<Mark>],
) -> Bool {
  every width: Int {
    if width >= 1 {
      is_acceptable(counts, threshold, width, mask) == (width <= greatest_width)
    }
  }
}

// The mask with every cell hidden, even the public ones, which `most_hidden` leaves as they are.
spec fn all_hidden(mask: [List<Mark>]) -> [List<Mark>] {
  mask.map(row => row.map(_ => Mark.hidden))
}
