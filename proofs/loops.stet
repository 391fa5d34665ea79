// Why a cell on a loop can move: taking any number of people around the loop, up to its capacity,
// gives another table that a reader has to allow.

part of audit

pub proof fn loop_goes_further(
  legs: [Leg],
  counts: [List<Int>],
  mask: [List<Mark>],
  cell: Cell,
  direction: Direction,
) {
  require is_valid(counts, mask), is_loop(legs, cell), are_movable(legs, counts, mask, direction)
  claim not links.is_at_limit(counts, mask, cell, direction)

  other = shifted(counts, legs, direction.sign, mask, cell)
  prove is_consistent(other, counts, mask)
    and direction.is_past(count_at(other, cell), count_at(counts, cell))
}

// A loop that can raise its cell by some amount can raise it by any less.
proof fn smaller_moves_are_possible(
  guess: [List<Int>],
  counts: [List<Int>],
  mask: [List<Mark>],
  legs: [Leg],
  cell: Cell,
  amount: Int,
) {
  require is_valid(counts, mask), is_consistent(guess, counts, mask), is_loop(legs, cell)
  require every leg in legs { has_room(guess, mask, leg, amount) }
  claim every value in count_at(guess, cell)..count_at(guess, cell) + amount {
    is_possible(counts, mask, cell, value)
  } by {
    other = shifted(guess, legs, value - count_at(guess, cell), mask, cell)
    prove is_consistent(other, counts, mask) and count_at(other, cell) == value
  }
}

// This lets a proof call `shift`. It never runs.
fn shifted(
  counts: [List<Int>],
  legs: [Leg],
  amount: Int,
  mask: [List<Mark>],
  cell: Cell,
) -> List<List<Int>> {
  proved require is_valid(counts, mask) and is_loop(legs, cell)
  proved require every leg in legs { has_room(counts, mask, leg, amount) }
  claim never panics
  claim terminates
  claim is_consistent(result, counts, mask)
  claim count_at(result, cell) == count_at(counts, cell) + amount

  var other = copy counts
  shift(edit other, legs, amount, proof_only(mask), proof_only(cell))
  other
}
