// Moves people around a loop of hidden cells, which gives another table that a reader has to allow.

part proofs/loops

import ./grid { Cell, Mark, column_count_of, is_hidden, is_valid, is_well_formed, totals_fit }
import ./links { Direction, Leg, are_movable, goes_through, is_loop, is_movable }
import ./reader { column_total, count_at, count_in, is_consistent, is_possible }

// Moves as many people around a loop as it has room for.
pub fn move_around(
  edit guess: List<List<Int>>,
  legs: [Leg],
  direction: Direction,
  mask: ProofOnly<List<List<Mark>>>,
  cell: ProofOnly<Cell>,
) {
  proved require is_valid(guess, mask) and is_loop(legs, cell)
  proved require are_movable(legs, guess, mask, direction)
  claim never panics
  claim is_consistent(guess, old guess, mask)
  claim direction.is_past(count_at(guess, cell), count_at(old guess, cell))
  claim differs_only_on(guess, old guess, legs)
  claim every value in count_at(old guess, cell)..count_at(guess, cell) {
    is_possible(old guess, mask, cell, value)
  }

  amount = direction.sign * capacity(guess, legs, direction, mask)
  proof smaller_moves_are_possible(guess, mask, legs, cell, amount)
  shift(edit guess, legs, amount, mask, cell)
}

pub spec fn differs_only_on(after: [List<Int>], before: [List<Int>], legs: [Leg]) -> Bool {
  every cell: Cell {
    count_at(after, cell) == count_at(before, cell) or goes_through(legs, cell)
  }
}

// How far a loop can move before one of its cells is empty.
fn capacity(
  guess: [List<Int>],
  legs: [Leg],
  direction: Direction,
  mask: ProofOnly<List<List<Mark>>>,
) -> Int {
  proved require is_well_formed(guess, mask)
    and legs.size > 0
    and are_movable(legs, guess, mask, direction)
  claim never panics
  claim result > 0
  claim every leg in legs { has_room(guess, mask, leg, direction.sign * result) }

  lowered = legs.map(leg => guess[leg.row][if direction is :up { leg.entry } else { leg.exit }])
  lowered.min() else panic("a loop has legs")
}

// Whether the amount can move from the leg's entry to its exit, unseen.
spec fn has_room(guess: [List<Int>], mask: [List<Mark>], leg: Leg, amount: Int) -> Bool {
  is_hidden(mask, leg.row, leg.entry)
    and is_hidden(mask, leg.row, leg.exit)
    and -count_in(guess, leg.row, leg.exit) <= amount <= count_in(guess, leg.row, leg.entry)
}

fn shift(
  edit guess: List<List<Int>>,
  legs: [Leg],
  amount: Int,
  mask: ProofOnly<List<List<Mark>>>,
  cell: ProofOnly<Cell>,
) {
  proved require is_well_formed(guess, mask) and totals_fit(guess) and is_loop(legs, cell)
  proved require every leg in legs { has_room(guess, mask, leg, amount) }
  claim never panics
  claim is_consistent(guess, old guess, mask)
  claim count_at(guess, cell) == count_at(old guess, cell) + amount
  claim differs_only_on(guess, old guess, legs)

  for at, leg in legs {
    invariant reader.fits_rows(guess, old guess, mask)
    invariant every later in at..legs.size {
      guess[legs[later].row] == (old guess)[legs[later].row]
    }

    invariant if at == legs.size { count_at(guess, cell) == count_at(old guess, cell) + amount }

    // Part way around, the first column is short by the amount, and the latest one has it.
    invariant every column in 0..column_count_of(guess) {
      latest = if at == 0 { legs[0].entry } else { legs[at - 1].exit }
      column_total(guess, column)
        == column_total(old guess, column) + gain(column, legs[0].entry, latest, amount)
    }

    move_along(edit guess, leg, amount, mask)
  }
}

fn move_along(
  edit guess: List<List<Int>>,
  leg: Leg,
  amount: Int,
  mask: ProofOnly<List<List<Mark>>>,
) {
  proved require is_well_formed(guess, mask) and totals_fit(guess)
  proved require leg.entry != leg.exit and has_room(guess, mask, leg, amount)
  claim never panics
  claim guess.size == (old guess).size
    and every row in 0..guess.size { row == leg.row or guess[row] == (old guess)[row] }
  claim count_in(guess, leg.row, leg.exit) == count_in(old guess, leg.row, leg.exit) + amount
  claim every column: Int {
    column == leg.entry
      or column == leg.exit
      or count_in(guess, leg.row, column) == count_in(old guess, leg.row, column)
  }

  claim reader.fits_rows(guess, old guess, mask)
  claim every column in 0..column_count_of(guess) {
    column_total(guess, column)
      == column_total(old guess, column) + gain(column, leg.entry, leg.exit, amount)
  }

  edit row = guess[leg.row]
  row[leg.entry] -= amount
  row[leg.exit] += amount
}

// What a column gains when an amount moves between two columns.
spec fn gain(column: Int, from: Int, to: Int, amount: Int) -> Int {
  (if column == to { amount } else { 0 }) - (if column == from { amount } else { 0 })
}
