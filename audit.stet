// Works out what a reader could: the least and the most that each cell can be.

part proofs/loops

import ./grid { Cell, Mark, is_hidden, is_valid, is_well_formed, same_shape, totals_fit, width_of }
import ./links { Direction, Leg, Links, are_movable, goes_through, is_loop, is_movable }
import ./reader { column_total, count_at, count_in, is_consistent, is_inside, is_possible }
import ./twins

// Both ends are included.
pub data Range { low: Int, high: Int }

pub fn Range.has_two_values(self) -> Bool { @low < @high }

// Whether a reader has to allow both ends and all between, and can rule out everything beyond them.
pub spec fn Range.is_exact(self, counts: [List<Int>], mask: [List<Mark>], cell: Cell) -> Bool {
  is_possible(counts, mask, cell, @low)
    and is_possible(counts, mask, cell, @high)
    and (every value in @low..@high { is_possible(counts, mask, cell, value) })
    and every other: List<List<Int>> {
      if is_consistent(other, counts, mask) { @low <= count_at(other, cell) <= @high }
    }
}

pub spec fn are_exact(all: [List<Range>], counts: [List<Int>], mask: [List<Mark>]) -> Bool {
  same_shape(all, counts) and every cell: Cell {
    if is_inside(all, cell) { all[cell.row][cell.column].is_exact(counts, mask, cell) }
  }
}

pub spec fn is_exact_row(
  in_row: [Range],
  counts: [List<Int>],
  mask: [List<Mark>],
  row: Size,
) -> Bool {
  in_row.size == width_of(counts) and every cell: Cell {
    if cell.row == row and cell.column < in_row.size {
      in_row[cell.column].is_exact(counts, mask, cell)
    }
  }
}

// Exploring a row is slow, so that's done for just one of those that hide the same columns.
pub fn ranges(counts: [List<Int>], mask: [List<Mark>]) -> List<List<Range>> {
  proved require is_valid(counts, mask)
  claim never panics
  claim terminates
  claim are_exact(result, counts, mask)

  links = Links.new(mask)

  // Any table that fits what's published gives the same ranges, so the guess is never reset.
  var guess = copy counts, explored = Map<Size, List<Range>>(), all = List<List<Range>>()
  for row, leader in twins.leaders(counts, mask) {
    invariant is_consistent(guess, counts, mask) and all.size == row
    invariant every done, in_row in explored { is_exact_row(in_row, counts, mask, done) }

    if not explored.has(leader) {
      explored[leader] = explore_row(edit guess, links, leader, proof_only(counts))
    }

    all.push(twins.follow(counts, mask, row, leader, explored[leader]))
  }

  all
}

// Whether a reader has to allow each row's value, and can rule out everything below it.
pub spec fn are_low_ends(
  lows: [Int],
  counts: [List<Int>],
  mask: [List<Mark>],
  column: Int,
) -> Bool {
  every cell: Cell {
    if cell.row < lows.size and cell.column == column {
      is_possible(counts, mask, cell, lows[cell.row]) and every other: List<List<Int>> {
        if is_consistent(other, counts, mask) { lows[cell.row] <= count_at(other, cell) }
      }
    }
  }
}

// The low end of each range in one column.
pub fn low_ends(counts: [List<Int>], mask: [List<Mark>], column: Size) -> List<Int> {
  proved require is_valid(counts, mask) and column < width_of(counts)
  claim never panics
  claim terminates
  claim result.size == counts.size and are_low_ends(result, counts, mask, column)

  links = Links.new(mask)
  var guess = copy counts, lows = List<Int>()
  for row in 0..counts.size {
    invariant lows.size == row and are_low_ends(lows, counts, mask, column)

    lows.push(push_to_limit(edit guess, links, Cell { row, column }, :down, proof_only(counts)))
  }

  lows
}

// Returns the ranges of a safe mask. Its last look at them is proved to find nothing, and is kept
// because it's nearly free, and a count that has been published can't be taken back.
pub fn confirm_safe(counts: [List<Int>], mask: [List<Mark>]) -> List<List<Range>> {
  proved require is_valid(counts, mask)
  proved require reader.is_safe(counts, mask)
  claim never panics
  claim terminates
  claim are_exact(result, counts, mask)

  all = ranges(counts, mask)
  prove every row in 0..all.size {
    every column in 0..all[row].size {
      if mask[row][column].hides() { all[row][column].has_two_values() }
    }
  } by {
    prove all[row][column].is_exact(counts, mask, Cell { row, column })
    prove reader.is_in_doubt(counts, mask, Cell { row, column })
  }

  if not leaves_doubt(mask, all) { panic("a hidden cell was left exposed") }

  all
}

fn leaves_doubt(mask: [List<Mark>], all: [List<Range>]) -> Bool {
  proved require same_shape(mask, all)
  claim every cell: Cell {
    if result and is_inside(all, cell) and is_hidden(mask, cell.row, cell.column) {
      all[cell.row][cell.column].has_two_values()
    }
  }

  every row in 0..all.size {
    every column, range in all[row] { not mask[row][column].hides() or range.has_two_values() }
  }
}

// Whether a reader could work out this cell's count.
pub fn is_exposed(counts: [List<Int>], mask: [List<Mark>], cell: Cell) -> Bool {
  proved require is_valid(counts, mask)
  proved require is_inside(counts, cell)
  claim never panics
  claim terminates
  claim result == not reader.is_in_doubt(counts, mask, cell)

  var guess = copy counts
  range = explore(edit guess, Links.new(mask), cell, proof_only(counts))

  not range.has_two_values()
}

fn explore_row(
  edit guess: List<List<Int>>,
  links: Links,
  row: Size,
  counts: ProofOnly<List<List<Int>>>,
) -> List<Range> {
  proved require is_valid(counts, links.mask) and row < counts.size
  proved require is_consistent(guess, counts, links.mask)
  claim never panics
  claim terminates
  claim is_consistent(guess, counts, links.mask)
  claim is_exact_row(result, counts, links.mask, row)

  var in_row = List<Range>()
  for column in 0..links.mask[row].size {
    in_row.push(explore(edit guess, links, Cell { row, column }, counts))
  }

  in_row
}

fn explore(
  edit guess: List<List<Int>>,
  links: Links,
  cell: Cell,
  counts: ProofOnly<List<List<Int>>>,
) -> Range {
  proved require is_valid(counts, links.mask) and is_inside(counts, cell)
  proved require is_consistent(guess, counts, links.mask)
  claim never panics
  claim terminates
  claim is_consistent(guess, counts, links.mask)
  claim result.is_exact(counts, links.mask, cell)

  low = push_to_limit(edit guess, links, cell, :down, counts)
  high = push_to_limit(edit guess, links, cell, :up, counts)
  Range { low, high }
}

// Moves people around loops until the cell can go no further, and returns its count then. This is
// Edmonds and Karp's maximum flow: since each loop is a shortest one, their number has a limit that
// doesn't depend on how large the counts are.
fn push_to_limit(
  edit guess: List<List<Int>>,
  links: Links,
  cell: Cell,
  direction: Direction,
  counts: ProofOnly<List<List<Int>>>,
) -> Int {
  proved require is_valid(counts, links.mask) and is_inside(counts, cell)
  proved require is_consistent(guess, counts, links.mask)
  claim never panics
  claim terminates
  claim is_consistent(guess, counts, links.mask)
  claim result == count_at(guess, cell) and is_possible(counts, links.mask, cell, result)
  claim every value in count_at(old guess, cell)..result {
    is_possible(counts, links.mask, cell, value)
  }

  claim every other: List<List<Int>> {
    if is_consistent(other, counts, links.mask) {
      not direction.is_past(count_at(other, cell), result)
    }
  }

  while links.find_loop(guess, cell, direction) is some(legs) {
    // Every guess along the way could be the real table, so the last one's count is possible.
    invariant is_consistent(guess, counts, links.mask)

    decreases if direction is :up {
      Int.max_value() - count_at(guess, cell)
    } else {
      count_at(guess, cell)
    }

    amount = direction.sign * capacity(guess, legs, direction, proof_only(links.mask))
    proof smaller_moves_are_possible(guess, counts, links.mask, legs, cell, amount)
    shift(edit guess, legs, amount, proof_only(links.mask), proof_only(cell))
  }

  guess[cell.row][cell.column]
}

// Moves as many people around a loop as it has room for.
pub fn move_around(
  edit guess: List<List<Int>>,
  legs: [Leg],
  direction: Direction,
  mask: ProofOnly<List<List<Mark>>>,
  cell: ProofOnly<Cell>,
) {
  proved require is_valid(guess, mask) and is_loop(legs, cell)
  proved require are_movable(legs, guess, mask, direction)
  claim never panics
  claim is_consistent(guess, old guess, mask)
  claim direction.is_past(count_at(guess, cell), count_at(old guess, cell))
  claim differs_only_on(guess, old guess, legs)

  amount = direction.sign * capacity(guess, legs, direction, mask)
  shift(edit guess, legs, amount, mask, cell)
}

pub spec fn differs_only_on(after: [List<Int>], before: [List<Int>], legs: [Leg]) -> Bool {
  every cell: Cell {
    count_at(after, cell) == count_at(before, cell) or goes_through(legs, cell)
  }
}

// How far a loop can move before one of its cells is empty.
fn capacity(
  guess: [List<Int>],
  legs: [Leg],
  direction: Direction,
  mask: ProofOnly<List<List<Mark>>>,
) -> Int {
  proved require is_well_formed(guess, mask)
    and legs.size > 0
    and are_movable(legs, guess, mask, direction)
  claim never panics
  claim result > 0
  claim every leg in legs { has_room(guess, mask, leg, direction.sign * result) }

  lowered = legs.map(leg => guess[leg.row][if direction is :up { leg.entry } else { leg.exit }])
  lowered.min() else panic("a loop has legs")
}

// Whether the amount can move from the leg's entry to its exit, unseen.
spec fn has_room(guess: [List<Int>], mask: [List<Mark>], leg: Leg, amount: Int) -> Bool {
  is_hidden(mask, leg.row, leg.entry)
    and is_hidden(mask, leg.row, leg.exit)
    and -count_in(guess, leg.row, leg.exit) <= amount <= count_in(guess, leg.row, leg.entry)
}

fn shift(
  edit guess: List<List<Int>>,
  legs: [Leg],
  amount: Int,
  mask: ProofOnly<List<List<Mark>>>,
  cell: ProofOnly<Cell>,
) {
  proved require is_well_formed(guess, mask) and totals_fit(guess) and is_loop(legs, cell)
  proved require every leg in legs { has_room(guess, mask, leg, amount) }
  claim never panics
  claim is_consistent(guess, old guess, mask)
  claim count_at(guess, cell) == count_at(old guess, cell) + amount
  claim differs_only_on(guess, old guess, legs)

  for at, leg in legs {
    invariant reader.fits_rows(guess, old guess, mask)
    invariant every later in at..legs.size {
      guess[legs[later].row] == (old guess)[legs[later].row]
    }

    invariant if at == legs.size { count_at(guess, cell) == count_at(old guess, cell) + amount }

    // Part way around, the first column is short by the amount, and the latest one has it.
    invariant every column in 0..width_of(guess) {
      latest = if at == 0 { legs[0].entry } else { legs[at - 1].exit }
      column_total(guess, column)
        == column_total(old guess, column) + gain(column, legs[0].entry, latest, amount)
    }

    move_along(edit guess, leg, amount, mask)
  }
}

fn move_along(
  edit guess: List<List<Int>>,
  leg: Leg,
  amount: Int,
  mask: ProofOnly<List<List<Mark>>>,
) {
  proved require is_well_formed(guess, mask) and totals_fit(guess)
  proved require leg.entry != leg.exit and has_room(guess, mask, leg, amount)
  claim never panics
  claim guess.size == (old guess).size
    and every row in 0..guess.size { row == leg.row or guess[row] == (old guess)[row] }
  claim count_in(guess, leg.row, leg.exit) == count_in(old guess, leg.row, leg.exit) + amount
  claim every column: Int {
    column == leg.entry
      or column == leg.exit
      or count_in(guess, leg.row, column) == count_in(old guess, leg.row, column)
  }

  claim reader.fits_rows(guess, old guess, mask)
  claim every column in 0..width_of(guess) {
    column_total(guess, column)
      == column_total(old guess, column) + gain(column, leg.entry, leg.exit, amount)
  }

  edit row = guess[leg.row]
  row[leg.entry] -= amount
  row[leg.exit] += amount
}

// What a column gains when an amount moves between two columns.
spec fn gain(column: Int, from: Int, to: Int, amount: Int) -> Int {
  (if column == to { amount } else { 0 }) - (if column == from { amount } else { 0 })
}
