// Why a cell with no loop can't move at all, however many cells change together.
//
// A failed search cuts the rows and columns into those that it reached and those that it didn't.
// Between two tables with the same totals, the changes to the cells that cross a cut cancel out. So
// if none of the others can give way, the cell that the search began with has to stay put.

part of links

// Whether the cell crosses this cut, and no other link that crosses it can make up for its move.
pub spec fn is_blocking_cut(
  counts: [List<Int>],
  mask: [List<Mark>],
  cell: Cell,
  direction: Direction,
  has_row: fn(Int) -> Bool,
  has_column: fn(Int) -> Bool,
) -> Bool {
  has_row(cell.row) and not has_column(cell.column) and every row in 0..counts.size {
    every column in 0..column_count_of(counts) {
      if has_row(row) != has_column(column) and (row != cell.row or column != cell.column) {
        not is_movable(
          counts,
          mask,
          row,
          column,
          if has_row(row) { direction.opposite() } else { direction },
        )
      }
    }
  }
}

pub proof fn cut_is_a_limit(
  counts: [List<Int>],
  mask: [List<Mark>],
  cell: Cell,
  direction: Direction,
  has_row: fn(Int) -> Bool,
  has_column: fn(Int) -> Bool,
) {
  require is_inside(counts, cell),
    is_blocking_cut(counts, mask, cell, direction, has_row, has_column)
  claim is_at_limit(counts, mask, cell, direction)

  prove every other: List<List<Int>> {
    if is_consistent(other, counts, mask) {
      change(other, counts, direction, cell.row, cell.column) <= 0
    }
  } by {
    if change(other, counts, direction, cell.row, cell.column) > 0 {
      changes_cancel(other, counts, mask, direction)
      prove every row in 0..counts.size {
        every column in 0..column_count_of(counts) {
          crossing(change(other, counts, direction, row, column), has_row(row), has_column(column))
            >= 0
        }
      }

      nothing_crosses_one_way(
        counts.size,
        column_count_of(counts),
        (row, column) => change(other, counts, direction, row, column),
        has_row,
        has_column,
        cell,
      )
    }
  }
}

// How far a cell has moved in this direction.
spec fn change(
  other: [List<Int>],
  counts: [List<Int>],
  direction: Direction,
  row: Int,
  column: Int,
) -> Int {
  rise = count_in(other, row, column) - count_in(counts, row, column)
  if direction is :up { rise } else { -rise }
}

// How much of a cell's change leaves a cut.
spec fn crossing(amount: Int, has_row: Bool, has_column: Bool) -> Int {
  only_if(has_row, amount) - only_if(has_column, amount)
}

spec fn only_if(condition: Bool, amount: Int) -> Int {
  if condition { amount } else { 0 }
}

proof fn changes_cancel(
  other: [List<Int>],
  counts: [List<Int>],
  mask: [List<Mark>],
  direction: Direction,
) {
  require is_consistent(other, counts, mask)
  claim every row in 0..counts.size {
    range_list(0, column_count_of(counts))
        .sum(column => change(other, counts, direction, row, column))
      == 0
  }

  claim every column in 0..column_count_of(counts) {
    range_list(0, counts.size).sum(row => change(other, counts, direction, row, column)) == 0
  }

  sums.totals_by_index(other)
  sums.totals_by_index(counts)
  (from, to) = if direction is :up { (counts, other) } else { (other, counts) }
  prove every row in 0..counts.size {
    range_list(0, column_count_of(counts))
        .sum(column => change(other, counts, direction, row, column))
      == 0
  } by {
    sums.sum_of_differences(
      column_count_of(counts),
      column => count_in(to, row, column),
      column => count_in(from, row, column),
      column => change(other, counts, direction, row, column),
    )
  }

  prove every column in 0..column_count_of(counts) {
    range_list(0, counts.size).sum(row => change(other, counts, direction, row, column)) == 0
  } by {
    sums.sum_of_differences(
      counts.size,
      row => count_in(to, row, column),
      row => count_in(from, row, column),
      row => change(other, counts, direction, row, column),
    )
  }
}

// If every row and column of amounts adds up to 0, and none enters a cut, then none leaves it.
proof fn nothing_crosses_one_way(
  row_count: Int,
  column_count: Int,
  amount: fn(Int, Int) -> Int,
  has_row: fn(Int) -> Bool,
  has_column: fn(Int) -> Bool,
  cell: Cell,
) {
  require cell.row < row_count, cell.column < column_count
  require every row in 0..row_count {
    range_list(0, column_count).sum(column => amount(row, column)) == 0
  }

  require every column in 0..column_count {
    range_list(0, row_count).sum(row => amount(row, column)) == 0
  }

  require every row in 0..row_count {
    every column in 0..column_count {
      crossing(amount(row, column), has_row(row), has_column(column)) >= 0
    }
  }

  claim crossing(amount(cell.row, cell.column), has_row(cell.row), has_column(cell.column)) == 0

  rows = range_list(0, row_count)
  columns = range_list(0, column_count)

  // The cut's columns add up to 0, even when they're added a row at a time.
  sum_by_rows_or_columns(
    rows,
    columns,
    (row, column) => only_if(has_column(column), amount(row, column)),
    row => inside_sum(column_count, amount, has_column, row),
    _ => 0,
  )
  prove rows.sum(row => inside_sum(column_count, amount, has_column, row)) == 0

  // No row adds to that sum, and any amount that leaves the cut takes away from it.
  prove every row in 0..row_count {
    inside_sum(column_count, amount, has_column, row)
      <= -crossing(amount(row, cell.column), has_row(row), has_column(cell.column))
  } by {
    sums.term_within_sum(
      column_count,
      column => crossing(amount(row, column), has_row(row), has_column(column)),
      cell.column,
    )
    prove columns.sum(column => only_if(has_row(row), amount(row, column))) == 0
    sums.sum_of_differences(
      column_count,
      column => only_if(has_row(row), amount(row, column)),
      column => only_if(has_column(column), amount(row, column)),
      column => crossing(amount(row, column), has_row(row), has_column(column)),
    )
  }

  sums.term_within_sum(
    row_count,
    row => -inside_sum(column_count, amount, has_column, row),
    cell.row,
  )
}

spec fn inside_sum(
  column_count: Int,
  amount: fn(Int, Int) -> Int,
  has_column: fn(Int) -> Bool,
  row: Int,
) -> Int {
  range_list(0, column_count).sum(column => only_if(has_column(column), amount(row, column)))
}
