// Why the widths that `choose` works with come to the same as the rules that the exports claim.

part of smallcounts

// A call of `protect_to_width`, with the mask and the widths that it passes to `choose`.
data Job {
  counts: List<List<Int>>,
  threshold: Int,
  width: Int,
  given: List<List<Mark>>,
  required: List<List<Mark>>,
  widths: List<List<Int>>,
}

spec fn Job.is_ready(self) -> Bool {
  @width >= 1
    and is_well_formed(@counts, @given)
    and only_hides_shown_cells(@given, @required)
    and hides_small_counts(@counts, @threshold, @required)
    and goals.are_needed_widths(@widths, @counts, @threshold, @width, @given)
    and every cell: Cell {
      is_hidden(@required, cell.row, cell.column)
          == has_to_be_hidden(@counts, @threshold, @given, cell)
        and not is_small_public(@counts, @threshold, @given, cell)
    }
}

spec fn Job.is_done_by(self, mask: [List<Mark>]) -> Bool {
  protects(@counts, @threshold, @width, @given, mask)
}

proof fn protection_gives_widths(job: Job, mask: [List<Mark>]) {
  require job.is_ready(), job.is_done_by(mask)
  claim only_hides_shown_cells(job.required, mask)
  claim added_cells.gives_widths(job.counts, job.required, job.widths, mask)

  prove every row in 0..mask.size {
    every column in 0..mask[row].size {
      if job.required[row][column].hides() { mask[row][column].hides() }
    }
  } by {
    cell = Cell { row, column }
    prove is_hidden(job.required, cell.row, cell.column)
    prove has_to_be_hidden(job.counts, job.threshold, job.given, cell)
  }

  prove every cell: Cell {
    if is_hidden(job.required, cell.row, cell.column) {
      has_width(job.counts, mask, cell, count_at(job.widths, cell))
    }
  } by {
    prove is_in_doubt(job.counts, mask, cell)
    reader.doubt_is_a_width(job.counts, mask, cell)
  }
}

proof fn protected_is_acceptable(
  counts: [List<Int>],
  threshold: Int,
  width: Int,
  given: [List<Mark>],
  mask: [List<Mark>],
) {
  require protects(counts, threshold, width, given, mask)
  claim is_acceptable(counts, threshold, width, given)

  prove every cell: Cell {
    not is_unprotectable(counts, threshold, given, cell)
      and not is_held_back(counts, threshold, width, given, cell)
  } by {
    reader.hiding_more_keeps_width(
      counts,
      mask,
      most_hidden(given),
      cell,
      goal_of(counts, width, cell),
    )
  }
}

proof fn narrow_cell_is_refused(job: Job, cell: Cell, greatest_width: Int) {
  require job.is_ready(),
    added_cells.is_first_too_narrow(job.counts, job.required, job.widths, cell)
  require added_cells.is_greatest_width(job.counts, job.required, job.widths, greatest_width)
  claim is_first_held_back(job.counts, job.threshold, job.width, job.given, cell)
  claim is_in_doubt(job.counts, all_hidden(job.given), cell)

  grid.same_most_hidden(job.given, job.required)
  reader.hiding_more_keeps_doubt(job.counts, most_hidden(job.given), all_hidden(job.given), cell)
}

proof fn acceptable_up_to(job: Job, greatest_width: Int, width: Int) {
  require job.is_ready(), width >= 1
  require added_cells.is_greatest_width(job.counts, job.required, job.widths, greatest_width)
  claim 1 <= greatest_width < job.width
  claim is_acceptable(job.counts, job.threshold, width, job.given) == (width <= greatest_width)

  grid.same_most_hidden(job.given, job.required)
}

proof fn safe_mask_has_a_width_of_one(counts: [List<Int>], threshold: Int, given: [List<Mark>]) {
  claim every mask: List<List<Mark>> {
    if is_well_formed(counts, given)
        and only_hides_shown_cells(given, mask)
        and hides_small_counts(counts, threshold, mask)
        and is_safe(counts, mask) {
      protects(counts, threshold, 1, given, mask)
    }
  } by {
    prove every cell: Cell {
      if is_guarded(counts, threshold, given, cell) {
        has_width(counts, mask, cell, goal_of(counts, 1, cell))
      }
    } by {
      prove is_in_doubt(counts, mask, cell)
      reader.doubt_is_a_width(counts, mask, cell)
    }
  }
}

proof fn stuck_job_is_refused(job: Job, stuck: added_cells.TooNarrow) {
  require job.is_ready(), stuck.is_right(job.counts, job.required, job.widths)
  claim if stuck.greatest_width == 0 {
    is_first_unprotectable(job.counts, job.threshold, job.given, stuck.cell)
  } else {
    is_first_held_back(job.counts, job.threshold, job.width, job.given, stuck.cell)
      and is_in_doubt(job.counts, all_hidden(job.given), stuck.cell)
  }

  claim 0 <= stuck.greatest_width < job.width
  claim is_acceptable_up_to(job.counts, job.threshold, stuck.greatest_width, job.given)
  claim every mask: List<List<Mark>> { not job.is_done_by(mask) }

  if stuck.greatest_width != 0 {
    narrow_cell_is_refused(job, stuck.cell, stuck.greatest_width)
    prove every width: Int {
      if width >= 1 {
        is_acceptable(job.counts, job.threshold, width, job.given)
          == (width <= stuck.greatest_width)
      }
    } by {
      acceptable_up_to(job, stuck.greatest_width, width)
    }
  }

  prove every mask: List<List<Mark>> { not job.is_done_by(mask) } by {
    if job.is_done_by(mask) {
      protected_is_acceptable(job.counts, job.threshold, job.width, job.given, mask)
    }
  }
}

proof fn chosen_mask_protects(job: Job, mask: [List<Mark>]) {
  require job.is_ready(), only_hides_shown_cells(job.required, mask), is_safe(job.counts, mask)
  require added_cells.gives_widths(job.counts, job.required, job.widths, mask)
  require added_cells.has_no_spare_cell(job.counts, job.required, job.widths, mask)
  claim job.is_done_by(mask) and is_acceptable(job.counts, job.threshold, job.width, job.given)
  claim every less_hidden: List<List<Mark>> {
    if job.is_done_by(less_hidden) and only_hides_shown_cells(less_hidden, mask) {
      less_hidden == mask
    }
  } by {
    protection_gives_widths(job, less_hidden)
  }

  protected_is_acceptable(job.counts, job.threshold, job.width, job.given, mask)
}
