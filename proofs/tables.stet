// What a spread's two tables show about a cell's width.

part of spread

pub proof fn still_fits(spread: Spread, mask: [List<Mark>], more_hidden: [List<Mark>]) {
  require spread.fits(mask), reader.hides_as_much(more_hidden, mask)
  claim spread.fits(more_hidden)
}

pub proof fn gap_is_reached(spread: Spread, mask: [List<Mark>], cell: Cell, width: Int) {
  require spread.fits(mask), width <= spread.gap(cell)
  claim has_width(spread.counts, mask, cell, width)
}

pub proof fn stuck_gap_is_all(spread: Spread, mask: [List<Mark>], cell: Cell, width: Int) {
  require spread.fits(mask)
  claim if spread.is_stuck(mask, cell) and width > spread.gap(cell) {
    not has_width(spread.counts, mask, cell, width)
  }

  prove every other: List<List<Int>> {
    if is_consistent(other, spread.counts, mask) {
      is_consistent(other, spread.low, mask) and is_consistent(other, spread.high, mask)
    }
  }
}

pub proof fn no_gap_is_no_doubt(spread: Spread, mask: [List<Mark>], cell: Cell) {
  require spread.fits(mask), grid.is_well_formed(spread.counts, mask)
  claim if spread.is_stuck(mask, cell) and spread.gap(cell) == 0 {
    not reader.is_in_doubt(spread.counts, mask, cell)
  }

  prove is_consistent(spread.counts, spread.low, mask)
    and is_consistent(spread.counts, spread.high, mask)
}

pub proof fn moved_cells_are_enough(spread: Spread, mask: [List<Mark>], cell: Cell, width: Int) {
  require spread.fits(mask), width <= spread.gap(cell)
  claim are_enough(spread.moved, spread.counts, cell, width)

  prove every other: List<List<Mark>> {
    if same_shape(spread.counts, other)
        and (every each in spread.moved { is_hidden(other, each.row, each.column) }) {
      has_width(spread.counts, other, cell, width)
    }
  } by {
    consistent_if_hidden(spread.low, spread.counts, spread.moved, mask, other)
    consistent_if_hidden(spread.high, spread.counts, spread.moved, mask, other)
  }
}

proof fn consistent_if_hidden(
  guess: [List<Int>],
  counts: [List<Int>],
  moved: [Cell],
  mask: [List<Mark>],
  other: [List<Mark>],
) {
  require is_consistent(guess, counts, mask), differs_only_at(guess, counts, moved)
  require same_shape(counts, other), every each in moved { is_hidden(other, each.row, each.column) }
  claim is_consistent(guess, counts, other)

  prove every row in 0..counts.size {
    every column in 0..counts[row].size {
      is_hidden(other, row, column) or guess[row][column] == counts[row][column]
    }
  } by {
    cell = Cell { row, column }
    prove count_at(guess, cell) == count_at(counts, cell) or moved.has(cell)
  }
}

proof fn same_counts(guess: [List<Int>], counts: [List<Int>]) {
  require same_shape(guess, counts),
    every cell: Cell { count_at(guess, cell) == count_at(counts, cell) }
  claim guess == counts

  prove every row in 0..counts.size {
    every column in 0..counts[row].size { guess[row][column] == counts[row][column] }
  } by {
    prove count_at(guess, Cell { row, column }) == count_at(counts, Cell { row, column })
  }
}
