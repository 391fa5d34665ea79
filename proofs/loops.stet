// Why a cell on a loop can move: taking any number of people around the loop, up to its capacity,
// gives another table that a reader has to allow.

part of moves

pub proof fn loop_goes_further(
  legs: [Leg],
  counts: [List<Int>],
  mask: [List<Mark>],
  cell: Cell,
  direction: Direction,
) {
  require is_valid(counts, mask), is_loop(legs, cell), are_movable(legs, counts, mask, direction)
  claim not links.is_at_limit(counts, mask, cell, direction)

  other = shifted(counts, legs, direction.sign, mask, cell)
  prove is_consistent(other, counts, mask)
    and direction.is_past(count_at(other, cell), count_at(counts, cell))
}

// A loop that can raise its cell by some amount can raise it by any less.
proof fn smaller_moves_are_possible(
  counts: [List<Int>],
  mask: [List<Mark>],
  legs: [Leg],
  cell: Cell,
  amount: Int,
) {
  require is_valid(counts, mask), is_loop(legs, cell)
  require every leg in legs { has_room(counts, mask, leg, amount) }
  claim every value in count_at(counts, cell)..count_at(counts, cell) + amount {
    is_possible(counts, mask, cell, value)
  } by {
    other = shifted(counts, legs, value - count_at(counts, cell), mask, cell)
    prove is_consistent(other, counts, mask) and count_at(other, cell) == value
  }
}

// This lets a proof call `shift`. It never runs.
fn shifted(
  counts: [List<Int>],
  legs: [Leg],
  amount: Int,
  mask: [List<Mark>],
  cell: Cell,
) -> List<List<Int>> {
  proved require is_valid(counts, mask) and is_loop(legs, cell)
  proved require every leg in legs { has_room(counts, mask, leg, amount) }
  claim never panics
  claim terminates
  claim is_consistent(result, counts, mask)
  claim count_at(result, cell) == count_at(counts, cell) + amount

  var other = copy counts
  shift(edit other, legs, amount, proof_only(mask), proof_only(cell))
  other
}

// Passes one person between two cells of a column, and one back in another column. It never runs.
pub fn traded(
  counts: [List<Int>],
  mask: [List<Mark>],
  from: Cell,
  to: Cell,
  column: Size,
) -> List<List<Int>> {
  proved require is_valid(counts, mask)
  proved require from.row != to.row and from.column == to.column and column != to.column
  proved require is_movable(counts, mask, from.row, from.column, :down)
    and is_hidden(mask, from.row, column)
  proved require is_movable(counts, mask, to.row, column, :down)
    and is_hidden(mask, to.row, to.column)
  claim never panics
  claim terminates
  claim is_consistent(result, counts, mask)
  claim count_at(result, from) == count_at(counts, from) - 1
  claim count_at(result, to) == count_at(counts, to) + 1

  var other = copy counts
  move_along(
    edit other,
    Leg { row: from.row, entry: from.column, exit: column },
    1,
    proof_only(mask),
  )
  move_along(edit other, Leg { row: to.row, entry: column, exit: to.column }, 1, proof_only(mask))
  other
}
