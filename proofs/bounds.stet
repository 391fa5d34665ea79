// Why `full_width` is right. The totals keep a cell between two bounds, and until it reaches one,
// there's a rectangle of cells that takes it further.

part of goals

spec fn is_blank(counts: [List<Int>], mask: [List<Mark>]) -> Bool {
  grid.is_valid(counts, mask) and every row in 0..mask.size {
    every column in 0..mask[row].size { grid.is_hidden(mask, row, column) }
  }
}

proof fn totals_are_bounded(counts: [List<Int>], mask: [List<Mark>]) {
  require is_well_formed(counts, mask)
  claim every row in counts { 0 <= row.sum() <= grand_total(counts) }
  claim every column in 0..grid.column_count_of(counts) {
    0 <= column_total(counts, column) <= grand_total(counts)
  }
}

proof fn bounds_are_published(
  other: [List<Int>],
  counts: [List<Int>],
  mask: [List<Mark>],
  cell: Cell,
) {
  require is_consistent(other, counts, mask), is_inside(counts, cell)
  claim lowest(other, cell) == lowest(counts, cell)
    and highest(other, cell) == highest(counts, cell)
  claim lowest(counts, cell) <= count_at(other, cell) <= highest(counts, cell)

  prove grand_total(other) == grand_total(counts)
}

proof fn rectangle_moves(
  counts: [List<Int>],
  mask: [List<Mark>],
  cell: Cell,
  far: Cell,
  direction: Direction,
) {
  require is_blank(counts, mask), is_inside(counts, cell), is_inside(counts, far)
  require far.row != cell.row, far.column != cell.column
  require if direction is :up {
    counts[far.row][cell.column] > 0 and counts[cell.row][far.column] > 0
  } else {
    count_at(counts, cell) > 0 and count_at(counts, far) > 0
  }

  claim not is_at_limit(counts, mask, cell, direction)

  legs = [
    Leg { row: far.row, entry: cell.column, exit: far.column },
    Leg { row: cell.row, entry: far.column, exit: cell.column },
  ]

  moves.loop_goes_further(legs, counts, mask, cell, direction)
}

proof fn rises_to_highest(counts: [List<Int>], mask: [List<Mark>], cell: Cell) {
  require is_blank(counts, mask), is_inside(counts, cell)
  claim if is_at_limit(counts, mask, cell, :up) { count_at(counts, cell) == highest(counts, cell) }

  prove every row in 0..counts.size {
    every column in 0..counts[row].size {
      if row != cell.row
          and column != cell.column
          and counts[row][cell.column] > 0
          and counts[cell.row][column] > 0 {
        not is_at_limit(counts, mask, cell, :up)
      }
    }
  } by {
    rectangle_moves(counts, mask, cell, Cell { row, column }, :up)
  }
}

proof fn falls_to_lowest(counts: [List<Int>], mask: [List<Mark>], cell: Cell) {
  require is_blank(counts, mask), is_inside(counts, cell)
  claim if is_at_limit(counts, mask, cell, :down) { count_at(counts, cell) == lowest(counts, cell) }

  prove every row in 0..counts.size {
    if row != cell.row and beside(counts[row], cell.column) > 0 and count_at(counts, cell) > 0 {
      not is_at_limit(counts, mask, cell, :down)
    }
  } by {
    prove every column in 0..counts[row].size {
      if column != cell.column and counts[row][column] > 0 {
        not is_at_limit(counts, mask, cell, :down)
      }
    } by {
      rectangle_moves(counts, mask, cell, Cell { row, column }, :down)
    }
  }
}

// The people in a row's other columns.
spec fn beside(row: [Int], column: Int) -> Int { row.sum() - (row.get(column) else 0) }

spec fn bound(counts: [List<Int>], cell: Cell, direction: Direction) -> Int {
  if direction is :up { highest(counts, cell) } else { lowest(counts, cell) }
}

proof fn reaches_bound(
  guess: [List<Int>],
  counts: [List<Int>],
  mask: [List<Mark>],
  cell: Cell,
  direction: Direction,
) {
  require is_blank(counts, mask), is_inside(counts, cell), is_consistent(guess, counts, mask)
  claim reader.is_possible(counts, mask, cell, bound(counts, cell, direction))
  decreases (bound(counts, cell, direction) - count_at(guess, cell)).abs()

  bounds_are_published(guess, counts, mask, cell)
  rises_to_highest(guess, mask, cell)
  falls_to_lowest(guess, mask, cell)
  prove every further: List<List<Int>> {
    if is_consistent(further, guess, mask)
        and direction.is_past(count_at(further, cell), count_at(guess, cell)) {
      reader.is_possible(counts, mask, cell, bound(counts, cell, direction))
    }
  } by {
    bounds_are_published(further, counts, mask, cell)
    reaches_bound(further, counts, mask, cell, direction)
  }
}
