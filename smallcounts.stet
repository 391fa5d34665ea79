// Hides the small counts in a two-way table, and enough other cells that the published row and
// column totals can't reveal them.

pub module

// The claims here are written in the terms of reader.stet and of these two parts.
part terms/protection, terms/refusal

part steps, proofs/rules

import ./added_cells
import ./audit
import ./goals { goal_of, is_guarded }
import ./grid {
  grand_total, is_hidden, is_well_formed, most_hidden, only_hides_shown_cells, same_shape,
}
import ./order
import ./range { are_exact }
import ./reader { count_at, has_width, is_consistent, is_in_doubt, is_inside, is_safe }

pub type Cell = grid.Cell
pub type Mark = grid.Mark
pub type InputError = grid.InputError
pub type Range = range.Range
pub type SortKey = order.SortKey

// A cell that has to be hidden, and that no mask can protect.
pub data Refusal { cell: Cell, reason: Reason }

pub type Reason =
  | already_public      // Its count is small, but it's marked as public.
  | needs_public_cell   // It could be protected, but only by hiding a cell that's public.
  | revealed_by_totals  // The totals would give it away even if every cell were hidden.

// `greatest_width` is the most that this table, threshold and mask would be accepted at, or 0 if
// they never would.
pub data WidthRefusal { refusal: Refusal, greatest_width: Int }

// The short cells are the guarded ones that are narrower than was asked, in reading order.
pub data Protection { ranges: List<List<Range>>, short_cells: List<Cell> }

// Hides each nonzero count below the threshold, and enough other cells that every hidden cell has
// at least two possible values. Returns each cell's range. If it fails, the mask is untouched.
export fn protect(
  counts: [List<Int>],
  threshold: Int,
  edit mask: List<List<Mark>>,
) -> List<List<Range>> fails InputError | Refusal {
  claim never panics
  claim terminates
  claim if fails { mask == old mask }
  claim (fails InputError)
    == not (threshold >= 1
      and is_well_formed(counts, old mask)
      and grand_total(counts) <= Int.max_value())
  claim if fails InputError(fault) {
    if fault is :threshold_below_one {
      threshold < 1
    } else {
      grid.has_fault(counts, old mask, fault)
    }
  }

  claim if succeeds { only_hides_shown_cells(old mask, mask) }
  claim if succeeds { hides_small_counts(counts, threshold, mask) }
  claim if succeeds { is_safe(counts, mask) }
  claim if succeeds { are_exact(result, counts, mask) }

  // No added cell can be spared, alone or with others.
  claim if succeeds {
    every less_hidden: List<List<Mark>> {
      if only_hides_shown_cells(old mask, less_hidden)
          and only_hides_shown_cells(less_hidden, mask)
          and hides_small_counts(counts, threshold, less_hidden)
          and is_safe(counts, less_hidden) {
        less_hidden == mask
      }
    }
  }

  // A table is refused only if no mask could protect it.
  claim if fails Refusal(_) {
    every more_hidden: List<List<Mark>> {
      not (only_hides_shown_cells(old mask, more_hidden)
        and hides_small_counts(counts, threshold, more_hidden)
        and is_safe(counts, more_hidden))
    }
  }

  claim if fails Refusal(refusal) { refusal.is_right(counts, threshold, old mask) }

  proof safe_mask_has_a_width_of_one(counts, threshold, mask)
  protection = protect_to_width(counts, threshold, 1, edit mask) catch WidthRefusal(refused) {
    fail refused.refusal
  }

  protection.ranges
}

// Does all that `protect` does, and also hides enough cells that each guarded one reaches its goal.
// A cell is guarded if it's small or sensitive. Its goal is a range of this width, or the widest
// that the totals allow if that's less.
export fn protect_to_width(
  counts: [List<Int>],
  threshold: Int,
  width: Int,
  edit mask: List<List<Mark>>,
) -> Protection fails InputError | WidthRefusal {
  claim never panics
  claim terminates
  claim if fails { mask == old mask }
  claim (fails InputError)
    == not (threshold >= 1
      and width >= 1
      and is_well_formed(counts, old mask)
      and grand_total(counts) <= Int.max_value())
  claim if fails InputError(fault) {
    match fault {
      :threshold_below_one => threshold < 1
      :width_below_one => width < 1
      else => grid.has_fault(counts, old mask, fault)
    }
  }

  claim if succeeds { protects(counts, threshold, width, old mask, mask) }
  claim if succeeds { are_exact(result.ranges, counts, mask) }
  claim if succeeds {
    are_short(result.short_cells, counts, threshold, width, mask)
  }

  // No added cell can be spared, alone or with others.
  claim if succeeds {
    every less_hidden: List<List<Mark>> {
      if protects(counts, threshold, width, old mask, less_hidden)
          and only_hides_shown_cells(less_hidden, mask) {
        less_hidden == mask
      }
    }
  }

  // A table is refused only if no mask could protect it.
  claim if fails WidthRefusal(_) {
    every more_hidden: List<List<Mark>> {
      not protects(counts, threshold, width, old mask, more_hidden)
    }
  }

  // The refusals of `protect` come first, and then the first cell whose goal needs a public one.
  claim if fails WidthRefusal { refusal, greatest_width } {
    if greatest_width == 0 {
      refusal.is_right(counts, threshold, old mask)
    } else {
      refusal.reason is :needs_public_cell
        and is_first_held_back(counts, threshold, width, old mask, refusal.cell)
    }
  }

  // A refused table would be accepted at each width up to the greatest, and at no other.
  claim if succeeds { is_acceptable(counts, threshold, width, old mask) }
  claim if fails WidthRefusal { greatest_width, .. } {
    0 <= greatest_width < width and is_acceptable_up_to(counts, threshold, greatest_width, old mask)
  }

  // A threshold that was left at zero by mistake would publish every count.
  if threshold < 1 { fail InputError.threshold_below_one }
  if width < 1 { fail InputError.width_below_one }
  grid.validate(counts, mask)

  required = with_small_counts_hidden(counts, threshold, mask) catch refusal {
    fail WidthRefusal { refusal, greatest_width: 0 }
  }

  widths = goals.needed_widths(counts, threshold, width, mask)
  spec job = Job { counts, threshold, width, given: mask, required, widths }
  proposed = added_cells.choose(counts, required, widths) catch stuck {
    proof stuck_job_is_refused(job, stuck)
    refusal = Refusal { cell: stuck.cell, reason: why_stuck(counts, mask, stuck.cell) }
    fail WidthRefusal { refusal, greatest_width: stuck.greatest_width }
  }

  proof chosen_mask_protects(job, proposed)
  ranges = audit.confirm_safe(counts, proposed)
  short_cells = find_short_cells(counts, threshold, width, proposed, ranges)
  mask = proposed
  Protection { ranges, short_cells }
}

// For each cell, the least and the most that it could be, for a reader who has the totals and all
// the cells that aren't hidden. The mask needn't be a safe one.
export fn possible_ranges(counts: [List<Int>], mask: [List<Mark>]) -> List<List<Range>>
    fails InputError {
  claim never panics
  claim terminates
  claim succeeds == (is_well_formed(counts, mask) and grand_total(counts) <= Int.max_value())
  claim if fails InputError(fault) { grid.has_fault(counts, mask, fault) }
  claim if succeeds { are_exact(result, counts, mask) }

  grid.validate(counts, mask)
  audit.ranges(counts, mask)
}

// The row numbers in the order to print them, from largest to smallest, with ties left as they
// came. A hidden cell goes by the low end of its range, so pass the mask that will be published.
export fn row_order(counts: [List<Int>], mask: [List<Mark>], key: SortKey) -> List<Size>
    fails InputError {
  spec is_auditable = is_well_formed(counts, mask) and grand_total(counts) <= Int.max_value()

  claim never panics
  claim terminates
  claim succeeds == (is_auditable and key.is_in(counts))
  claim if fails InputError(fault) {
    if is_auditable { fault is :no_such_column } else { grid.has_fault(counts, mask, fault) }
  }

  claim if succeeds { order.has_each_row_once(result, counts.size) }
  claim if succeeds { order.is_right(result, counts, mask, key) }

  // The figures that are printed read from largest to smallest.
  claim if succeeds {
    every place, lower in result {
      every upper in result[..place] {
        if key.is_visible(mask, upper) and key.is_visible(mask, lower) {
          key.puts_above(counts, upper, lower)
        }
      }
    }
  }

  // No row is above one that a reader knows should come first, even if their cells are hidden.
  claim if succeeds {
    every place, lower in result {
      every upper in result[..place] {
        any other: List<List<Int>> {
          is_consistent(other, counts, mask) and key.puts_above(other, upper, lower)
        }
      }
    }
  }

  grid.validate(counts, mask)
  if key is :column(column) and not (0 <= column < grid.column_count(counts)) {
    fail :no_such_column
  }

  rows = order.rows_by(counts, mask, key)
  proof order.agrees_with_counts(rows, counts, mask, key)
  rows
}

// An order tells a reader nothing new: every table that fits what's published has the same one.
pub proof fn order_reveals_nothing(
  counts: [List<Int>],
  other: [List<Int>],
  mask: [List<Mark>],
  key: SortKey,
) {
  require is_well_formed(counts, mask), is_consistent(other, counts, mask)
  claim (row_order(other, mask, key) catch _ { [] })
    == (row_order(counts, mask, key) catch _ { [] })

  rows = row_order(counts, mask, key) catch _ { [] }
  other_rows = row_order(other, mask, key) catch _ { [] }
  order.only_one_is_right(rows, other_rows, counts, other, mask, key)
}
