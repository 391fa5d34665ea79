// Hides the small counts in a two-way table, and enough other cells that the published row and
// column totals can't reveal them.

pub module

import ./audit
import ./complement
import ./goals
import ./grid { grand_total, is_hidden, is_well_formed, only_hides_shown_cells, same_shape, widest }
import ./reader { count_at, is_in_doubt, is_inside, is_safe }

pub type Cell = grid.Cell
pub type Mark = grid.Mark
pub type InputError = grid.InputError
pub type Range = audit.Range

// A cell that has to be hidden, and that no mask can protect.
pub data Refusal { cell: Cell, reason: Reason }

pub type Reason =
  | already_public      // Its count is small, but it's marked as public.
  | needs_public_cell   // It could be protected, but only by hiding a cell that's public.
  | revealed_by_totals  // The totals would give it away even if every cell were hidden.

// Hides each nonzero count below the threshold, and enough other cells that every hidden cell has
// at least two possible values. Returns each cell's range. If it fails, the mask is untouched.
export fn protect(
  counts: [List<Int>],
  threshold: Int,
  edit mask: List<List<Mark>>,
) -> List<List<Range>> fails InputError | Refusal {
  claim never panics
  claim terminates
  claim if fails { mask == old mask }
  claim (fails InputError)
    == not (threshold >= 1
      and is_well_formed(counts, old mask)
      and grand_total(counts) <= Int.max_value())
  claim if fails InputError(fault) {
    if fault is :threshold_below_one {
      threshold < 1
    } else {
      grid.has_fault(counts, old mask, fault)
    }
  }

  claim if succeeds { only_hides_shown_cells(old mask, mask) }
  claim if succeeds { hides_small_counts(counts, threshold, mask) }
  claim if succeeds { is_safe(counts, mask) }
  claim if succeeds { audit.are_exact(result, counts, mask) }

  // No added cell can be spared, alone or with others.
  claim if succeeds {
    every narrower: List<List<Mark>> {
      if only_hides_shown_cells(old mask, narrower)
          and only_hides_shown_cells(narrower, mask)
          and hides_small_counts(counts, threshold, narrower)
          and is_safe(counts, narrower) {
        narrower == mask
      }
    }
  }

  // A table is refused only if no mask could protect it.
  claim if fails Refusal(_) {
    every wider: List<List<Mark>> {
      not (only_hides_shown_cells(old mask, wider)
        and hides_small_counts(counts, threshold, wider)
        and is_safe(counts, wider))
    }
  }

  // A refusal names the first small public count, or else the first cell that no mask can protect.
  claim if fails Refusal { cell, reason } {
    if reason is :already_public {
      is_first_small_public(counts, threshold, old mask, cell)
    } else {
      (every other: Cell { not is_small_public(counts, threshold, old mask, other) })
        and is_first_unprotectable(counts, threshold, old mask, cell)
        and (reason is :needs_public_cell) == is_in_doubt(counts, all_hidden(old mask), cell)
    }
  }

  // A threshold that was left at zero by mistake would publish every count.
  if threshold < 1 { fail InputError.threshold_below_one }
  grid.validate(counts, mask)

  required = with_small_counts_hidden(counts, threshold, mask)
  widths = goals.needed_widths(counts, threshold, 1, mask)
  proposed = complement.choose(counts, required, widths) catch stuck {
    proof grid.same_widest(mask, required)
    proof reader.no_wider_mask_helps(counts, mask, stuck.cell)
    fail Refusal { cell: stuck.cell, reason: why_exposed(counts, mask, stuck.cell) }
  }

  prove every narrower: List<List<Mark>> {
    if only_hides_shown_cells(mask, narrower) and hides_small_counts(counts, threshold, narrower) {
      only_hides_shown_cells(required, narrower)
    }
  } by {
    prove every row in 0..mask.size {
      every column in 0..mask[row].size {
        if required[row][column].hides() { narrower[row][column].hides() }
      }
    } by {
      prove has_to_be_hidden(counts, threshold, mask, Cell { row, column })
    }
  }

  ranges = audit.confirm_safe(counts, proposed)
  mask = proposed
  ranges
}

// For each cell, the least and the most that it could be, for a reader who has the totals and all
// the cells that aren't hidden. The mask needn't be a safe one.
export fn possible_ranges(counts: [List<Int>], mask: [List<Mark>]) -> List<List<Range>>
    fails InputError {
  claim never panics
  claim terminates
  claim succeeds == (is_well_formed(counts, mask) and grand_total(counts) <= Int.max_value())
  claim if fails InputError(fault) { grid.has_fault(counts, mask, fault) }
  claim if succeeds { audit.are_exact(result, counts, mask) }

  grid.validate(counts, mask)
  audit.ranges(counts, mask)
}

spec fn hides_small_counts(counts: [List<Int>], threshold: Int, mask: [List<Mark>]) -> Bool {
  same_shape(counts, mask) and every row in 0..counts.size {
    every column, count in counts[row] {
      if 0 < count < threshold { mask[row][column].hides() }
    }
  }
}

spec fn is_small_public(
  counts: [List<Int>],
  threshold: Int,
  mask: [List<Mark>],
  cell: Cell,
) -> Bool {
  0 < count_at(counts, cell) < threshold
    and is_inside(mask, cell)
    and mask[cell.row][cell.column] is :public
}

spec fn is_first_small_public(
  counts: [List<Int>],
  threshold: Int,
  mask: [List<Mark>],
  cell: Cell,
) -> Bool {
  is_small_public(counts, threshold, mask, cell) and every earlier: Cell {
    if earlier.comes_before(cell) { not is_small_public(counts, threshold, mask, earlier) }
  }
}

spec fn has_to_be_hidden(
  counts: [List<Int>],
  threshold: Int,
  mask: [List<Mark>],
  cell: Cell,
) -> Bool {
  0 < count_at(counts, cell) < threshold or is_hidden(mask, cell.row, cell.column)
}

// Whether it has to be hidden, and a reader could work it out whatever else was hidden.
spec fn is_unprotectable(
  counts: [List<Int>],
  threshold: Int,
  mask: [List<Mark>],
  cell: Cell,
) -> Bool {
  has_to_be_hidden(counts, threshold, mask, cell) and not is_in_doubt(counts, widest(mask), cell)
}

spec fn is_first_unprotectable(
  counts: [List<Int>],
  threshold: Int,
  mask: [List<Mark>],
  cell: Cell,
) -> Bool {
  is_unprotectable(counts, threshold, mask, cell) and every earlier: Cell {
    if earlier.comes_before(cell) { not is_unprotectable(counts, threshold, mask, earlier) }
  }
}

spec fn all_hidden(mask: [List<Mark>]) -> [List<Mark>] {
  mask.map(row => row.map(_ => Mark.hidden))
}

fn with_small_counts_hidden(
  counts: [List<Int>],
  threshold: Int,
  mask: [List<Mark>],
) -> List<List<Mark>> fails Refusal {
  proved require is_well_formed(counts, mask)
  claim if succeeds {
    only_hides_shown_cells(mask, result) and hides_small_counts(counts, threshold, result)
  }

  claim if succeeds {
    every cell: Cell {
      is_hidden(result, cell.row, cell.column) == has_to_be_hidden(counts, threshold, mask, cell)
        and not is_small_public(counts, threshold, mask, cell)
    }
  }

  claim if fails Refusal { cell, reason } {
    reason is :already_public and is_first_small_public(counts, threshold, mask, cell)
  }

  claim if fails {
    every wider: List<List<Mark>> {
      not (only_hides_shown_cells(mask, wider) and hides_small_counts(counts, threshold, wider))
    }
  }

  var marked = copy mask
  for row in 0..counts.size {
    for column, count in counts[row] {
      if count == 0 or count >= threshold { continue }

      match mask[row][column] {
        :shown => marked[row][column] = :hidden
        :hidden | :sensitive => {}
        :public => fail Refusal { cell: Cell { row, column }, reason: :already_public }
      }
    }
  }

  marked
}

// Explains a cell that has no loop, even with every cell hidden that may be.
fn why_exposed(counts: [List<Int>], mask: [List<Mark>], cell: Cell) -> Reason {
  proved require grid.is_valid(counts, mask) and is_inside(counts, cell)
  claim never panics
  claim result
    == if is_in_doubt(counts, all_hidden(mask), cell) {
      Reason.needs_public_cell
    } else {
      Reason.revealed_by_totals
    }

  blank = mask.map(row => row.map(_ => Mark.hidden))
  if audit.is_exposed(counts, blank, cell) { :revealed_by_totals } else { :needs_public_cell }
}
