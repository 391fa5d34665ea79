// The steps that `protect_to_width` takes before and after the added cells are chosen.

part of smallcounts

// Hides each small count that's shown, or refuses the first that's public.
fn with_small_counts_hidden(
  counts: [List<Int>],
  threshold: Int,
  mask: [List<Mark>],
) -> List<List<Mark>> fails Refusal {
  proved require is_well_formed(counts, mask)
  claim if succeeds {
    only_hides_shown_cells(mask, result) and hides_small_counts(counts, threshold, result)
  }

  claim if succeeds {
    every cell: Cell {
      is_hidden(result, cell.row, cell.column) == has_to_be_hidden(counts, threshold, mask, cell)
        and not is_small_public(counts, threshold, mask, cell)
    }
  }

  claim if fails Refusal { cell, reason } {
    reason is :already_public and is_first_small_public(counts, threshold, mask, cell)
  }

  claim if fails {
    every more_hidden: List<List<Mark>> {
      not (only_hides_shown_cells(mask, more_hidden)
        and hides_small_counts(counts, threshold, more_hidden))
    }
  }

  var marked = copy mask
  for row in 0..counts.size {
    for column, count in counts[row] {
      if count == 0 or count >= threshold { continue }

      match mask[row][column] {
        :shown => marked[row][column] = :hidden
        :hidden | :sensitive => {}
        :public => fail Refusal { cell: Cell { row, column }, reason: :already_public }
      }
    }
  }

  marked
}

// The guarded cells whose ranges lack the width, in reading order.
fn find_short_cells(
  counts: [List<Int>],
  threshold: Int,
  width: Int,
  mask: [List<Mark>],
  ranges: [List<Range>],
) -> List<Cell> {
  proved require hides_small_counts(counts, threshold, mask) and are_exact(ranges, counts, mask)
  claim never panics
  claim are_short(result, counts, threshold, width, mask)

  prove every cell: Cell {
    if is_inside(ranges, cell) {
      range = ranges[cell.row][cell.column]
      0 <= range.low <= range.high
        and has_width(counts, mask, cell, width) == (width <= range.high - range.low)
    }
  }

  grid.hidden_cells(mask).filter((Cell { row, column }) => {
    goals.is_guarded_count(counts[row][column], threshold, mask[row][column])
      and ranges[row][column].high - ranges[row][column].low < width
  })
}

// Explains a cell that has too few loops, even with every cell hidden that may be.
fn why_stuck(counts: [List<Int>], mask: [List<Mark>], cell: Cell) -> Reason {
  proved require grid.is_valid(counts, mask) and is_inside(counts, cell)
  claim never panics
  claim result
    == if is_in_doubt(counts, all_hidden(mask), cell) {
      Reason.needs_public_cell
    } else {
      Reason.revealed_by_totals
    }

  blank = mask.map(row => row.map(_ => Mark.hidden))
  if audit.is_exposed(counts, blank, cell) { :revealed_by_totals } else { :needs_public_cell }
}
