// Why a leader's ranges give its twins'. By moving one person at a time around a rectangle, two
// twins can share out the people that they have in a column in any way that both have room for.

part of twins

proof fn follower_is_exact(
  counts: [List<Int>],
  mask: [List<Mark>],
  cell: Cell,
  leader: Size,
  lead: Range,
  range: Range,
) {
  spec total = hidden_total(counts, mask, cell.row)
  spec fewer = hidden_total(counts, mask, leader) - total

  require is_valid(counts, mask), can_lead(counts, mask, leader, cell.row)
  require lead.is_exact(counts, mask, Cell { ..cell, row: leader })
  require if is_hidden(mask, cell.row, cell.column) {
    range.low == max(lead.low - fewer, 0) and range.high == min(lead.high, total)
  } else {
    range.low == count_at(counts, cell) and range.high == range.low
  }

  claim range.is_exact(counts, mask, cell)

  if is_hidden(mask, cell.row, cell.column) {
    prove every other: List<List<Int>> {
      if is_consistent(other, counts, mask) { range.low <= count_at(other, cell) <= range.high }
    } by {
      stays_within(other, counts, mask, cell, leader, lead)
    }

    prove every value: Int {
      if range.low <= value <= range.high { is_possible(counts, mask, cell, value) }
    } by {
      can_follow(counts, mask, cell, leader, value, max(value, lead.low))
    }
  }
}

// If the cell were beyond these bounds, a trade would take the leader's outside its range.
proof fn stays_within(
  other: [List<Int>],
  counts: [List<Int>],
  mask: [List<Mark>],
  cell: Cell,
  leader: Size,
  lead: Range,
) {
  spec total = hidden_total(counts, mask, cell.row)
  spec fewer = hidden_total(counts, mask, leader) - total

  require is_valid(counts, mask), is_consistent(other, counts, mask)
  require is_hidden(mask, cell.row, cell.column), can_lead(counts, mask, leader, cell.row)
  require lead.is_exact(counts, mask, Cell { ..cell, row: leader })

  claim max(lead.low - fewer, 0) <= count_at(other, cell) <= min(lead.high, total)

  twin = Cell { ..cell, row: leader }
  is_within_total(other, counts, mask, cell)
  is_within_total(other, counts, mask, twin)
  if leader != cell.row {
    both = count_at(other, cell) + count_at(other, twin)
    can_trade(other, counts, mask, twin, cell, min(both, total + fewer))
    can_trade(other, counts, mask, twin, cell, max(both - total, 0))
  }
}

// The cell can be below the leader's by any number, up to how many fewer people its row hides.
proof fn can_follow(
  counts: [List<Int>],
  mask: [List<Mark>],
  cell: Cell,
  leader: Size,
  value: Int,
  lead_value: Int,
) {
  spec total = hidden_total(counts, mask, cell.row)
  spec fewer = hidden_total(counts, mask, leader) - total
  spec twin = Cell { ..cell, row: leader }

  require is_valid(counts, mask), is_possible(counts, mask, twin, lead_value)
  require is_hidden(mask, cell.row, cell.column), can_lead(counts, mask, leader, cell.row)
  require 0 <= value <= total, 0 <= lead_value - value <= fewer

  claim is_possible(counts, mask, cell, value)

  prove every other: List<List<Int>> {
    if leader != cell.row
        and is_consistent(other, counts, mask)
        and count_at(other, twin) == lead_value {
      is_possible(counts, mask, cell, value)
    }
  } by {
    is_within_total(other, counts, mask, cell)
    can_trade(other, counts, mask, cell, twin, value)
  }
}

// The cell can have any value that its row has room for, if the twin has room for what's left.
proof fn can_trade(
  guess: [List<Int>],
  counts: [List<Int>],
  mask: [List<Mark>],
  cell: Cell,
  twin: Cell,
  value: Int,
) {
  require is_valid(counts, mask),
    is_consistent(guess, counts, mask),
    are_twin_cells(mask, cell, twin)
  require 0 <= value <= hidden_total(counts, mask, cell.row)
  require 0
    <= count_at(guess, cell) + count_at(guess, twin) - value
    <= hidden_total(counts, mask, twin.row)
  claim is_possible(counts, mask, cell, value)
  decreases (value - count_at(guess, cell)).abs()

  if value != count_at(guess, cell) {
    (from, to) = if value > count_at(guess, cell) { (twin, cell) } else { (cell, twin) }
    can_pass_one(guess, counts, mask, from, to)
    prove every next: List<List<Int>> {
      if is_consistent(next, counts, mask) and passes_one(guess, next, from, to) {
        is_possible(counts, mask, cell, value)
      }
    } by {
      can_trade(next, counts, mask, cell, twin, value)
    }
  }
}

spec fn are_twin_cells(mask: [List<Mark>], cell: Cell, twin: Cell) -> Bool {
  cell.row != twin.row
    and cell.column == twin.column
    and is_hidden(mask, cell.row, cell.column)
    and are_twins(mask, cell.row, twin.row)
}

spec fn passes_one(before: [List<Int>], after: [List<Int>], from: Cell, to: Cell) -> Bool {
  count_at(after, from) == count_at(before, from) - 1
    and count_at(after, to) == count_at(before, to) + 1
}

// The row that gains a person has one in another hidden column, to give in return.
proof fn can_pass_one(
  guess: [List<Int>],
  counts: [List<Int>],
  mask: [List<Mark>],
  from: Cell,
  to: Cell,
) {
  require is_valid(counts, mask), is_consistent(guess, counts, mask), are_twin_cells(mask, from, to)
  require count_at(guess, from) > 0, count_at(guess, to) < hidden_total(counts, mask, to.row)
  claim any next: List<List<Int>> {
    is_consistent(next, counts, mask) and passes_one(guess, next, from, to)
  }

  total_is_published(guess, counts, mask, to.row)
  rest_is_elsewhere(guess, mask, to)
  prove every column in 0..column_count_of(guess) {
    if column != to.column and count_if_hidden(guess, mask, to.row, column) > 0 {
      any next: List<List<Int>> {
        is_consistent(next, counts, mask) and passes_one(guess, next, from, to)
      }
    }
  } by {
    next = moves.traded(guess, mask, from, to, column)
    prove is_consistent(next, counts, mask) and passes_one(guess, next, from, to)
  }
}

proof fn is_within_total(other: [List<Int>], counts: [List<Int>], mask: [List<Mark>], cell: Cell) {
  require is_valid(counts, mask), is_consistent(other, counts, mask)
  require is_hidden(mask, cell.row, cell.column)
  claim 0 <= count_at(other, cell) <= hidden_total(counts, mask, cell.row) <= counts[cell.row].sum()

  total_is_published(other, counts, mask, cell.row)
  rest_is_elsewhere(other, mask, cell)
}

proof fn rest_is_elsewhere(counts: [List<Int>], mask: [List<Mark>], cell: Cell) {
  require grid.is_well_formed(counts, mask), is_hidden(mask, cell.row, cell.column)
  claim 0 <= count_at(counts, cell) <= hidden_total(counts, mask, cell.row)
  claim count_at(counts, cell) == hidden_total(counts, mask, cell.row)
    or any column in 0..column_count_of(counts) {
      column != cell.column and count_if_hidden(counts, mask, cell.row, column) > 0
    }

  sums.term_within_sum(
    column_count_of(counts),
    column => count_if_hidden(counts, mask, cell.row, column),
    cell.column,
  )
}

proof fn total_is_published(
  other: [List<Int>],
  counts: [List<Int>],
  mask: [List<Mark>],
  row: Size,
) {
  require is_valid(counts, mask), is_consistent(other, counts, mask), row < counts.size
  claim hidden_total(other, mask, row) == hidden_total(counts, mask, row)

  rest_is_visible(counts, mask, row)
  rest_is_visible(other, mask, row)
  prove every column in 0..column_count_of(counts) {
    count_if_visible(other, mask, row, column) == count_if_visible(counts, mask, row, column)
  }
}

proof fn rest_is_visible(counts: [List<Int>], mask: [List<Mark>], row: Size) {
  require grid.is_well_formed(counts, mask), row < counts.size
  claim visible_total(counts, mask, row) == counts[row].sum() - hidden_total(counts, mask, row)
  claim visible_total(counts, mask, row) >= 0

  sums.totals_by_index(counts)
  sums.sum_of_differences(
    column_count_of(counts),
    column => count_in(counts, row, column),
    column => count_if_hidden(counts, mask, row, column),
    column => count_if_visible(counts, mask, row, column),
  )
}

spec fn visible_total(counts: [List<Int>], mask: [List<Mark>], row: Int) -> Int {
  range_list(0, column_count_of(counts)).sum(column => count_if_visible(counts, mask, row, column))
}

spec fn count_if_visible(counts: [List<Int>], mask: [List<Mark>], row: Int, column: Int) -> Int {
  if is_hidden(mask, row, column) { 0 } else { count_in(counts, row, column) }
}
