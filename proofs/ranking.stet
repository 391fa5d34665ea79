// Why an order agrees with what a reader knows of the counts, and adds nothing to it.

part of order

pub proof fn agrees_with_counts(
  rows: [Size],
  counts: [List<Int>],
  mask: [List<Mark>],
  key: SortKey,
) {
  require is_valid(counts, mask), key.is_in(counts), is_right(rows, counts, mask, key)
  claim every place, lower in rows {
    every upper in rows[..place] { is_plausible(counts, mask, key, upper, lower) }
  }

  // The table in which the lower cell is at its least will do.
  prove every figures: List<Int> {
    every upper: Size {
      every lower: Size {
        if are_figures(figures, counts, mask, key) and outranks(figures, upper, lower) {
          is_plausible(counts, mask, key, upper, lower)
        }
      }
    }
  }
}

// Whether some table that fits what's published would put the rows this way up.
pub spec fn is_plausible(
  counts: [List<Int>],
  mask: [List<Mark>],
  key: SortKey,
  upper: Size,
  lower: Size,
) -> Bool {
  any other: List<List<Int>> {
    is_consistent(other, counts, mask) and key.puts_above(other, upper, lower)
  }
}

pub proof fn only_one_is_right(
  rows: [Size],
  other_rows: [Size],
  counts: [List<Int>],
  other: [List<Int>],
  mask: [List<Mark>],
  key: SortKey,
) {
  require grid.is_well_formed(counts, mask), is_consistent(other, counts, mask)
  claim if key.is_in(counts)
      and is_right(rows, counts, mask, key)
      and is_right(other_rows, other, mask, key) {
    rows == other_rows
  }

  prove every figures: List<Int> {
    every others: List<Int> {
      if key.is_in(counts)
          and are_figures(figures, counts, mask, key)
          and is_ranked(rows, figures)
          and are_figures(others, other, mask, key)
          and is_ranked(other_rows, others) {
        rows == other_rows
      }
    }
  } by {
    figures_are_published(figures, others, counts, other, mask, key)
    same_members_sorted(rows, other_rows, (upper, lower) => outranks(figures, upper, lower))
  }
}

proof fn figures_are_published(
  figures: [Int],
  others: [Int],
  counts: [List<Int>],
  other: [List<Int>],
  mask: [List<Mark>],
  key: SortKey,
) {
  require grid.is_well_formed(counts, mask), is_consistent(other, counts, mask), key.is_in(counts)
  require are_figures(figures, counts, mask, key), are_figures(others, other, mask, key)
  claim figures == others

  prove every third: List<List<Int>> {
    is_consistent(third, counts, mask) == is_consistent(third, other, mask)
  }

  if key is :column(column) {
    prove every row in 0..counts.size { figures[row] == others[row] } by {
      prove reader.is_possible(counts, mask, Cell { row, column }, figures[row])
    }
  }
}
