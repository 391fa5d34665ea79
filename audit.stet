// Works out what a reader could: the least and the most that each cell can be.

import ./grid { Cell, Mark, column_count_of, is_hidden, is_valid, same_shape }
import ./links { Direction, Links }
import ./moves
import ./range { Range, are_exact, is_exact_row }
import ./reader { count_at, is_consistent, is_inside, is_possible }
import ./twins

// Exploring a row is slow, so that's done for just one of those that hide the same columns.
pub fn ranges(counts: [List<Int>], mask: [List<Mark>]) -> List<List<Range>> {
  proved require is_valid(counts, mask)
  claim never panics
  claim terminates
  claim are_exact(result, counts, mask)

  links = Links.new(mask)

  var guess = copy counts, explored = Map<Size, List<Range>>(), all = List<List<Range>>()
  for row, leader in twins.leaders(counts, mask) {
    // Any table that fits what's published gives the same ranges, so the guess is never reset.
    invariant is_consistent(guess, counts, mask) and all.size == row
    invariant every done, in_row in explored { is_exact_row(in_row, counts, mask, done) }

    if not explored.has(leader) {
      explored[leader] = explore_row(edit guess, links, leader, proof_only(counts))
    }

    all.push(twins.follow(counts, mask, row, leader, explored[leader]))
  }

  all
}

// Whether a reader has to allow each row's value, and can rule out everything below it.
pub spec fn are_low_ends(
  lows: [Int],
  counts: [List<Int>],
  mask: [List<Mark>],
  column: Int,
) -> Bool {
  every cell: Cell {
    if cell.row < lows.size and cell.column == column {
      is_possible(counts, mask, cell, lows[cell.row]) and every other: List<List<Int>> {
        if is_consistent(other, counts, mask) { lows[cell.row] <= count_at(other, cell) }
      }
    }
  }
}

// The low end of each range in one column.
pub fn low_ends(counts: [List<Int>], mask: [List<Mark>], column: Size) -> List<Int> {
  proved require is_valid(counts, mask) and column < column_count_of(counts)
  claim never panics
  claim terminates
  claim result.size == counts.size and are_low_ends(result, counts, mask, column)

  links = Links.new(mask)
  var guess = copy counts, lows = List<Int>()
  for row in 0..counts.size {
    invariant lows.size == row and are_low_ends(lows, counts, mask, column)

    lows.push(push_to_limit(edit guess, links, Cell { row, column }, :down, proof_only(counts)))
  }

  lows
}

// Returns the ranges of a safe mask. Its last look at them is proved to find nothing, and is kept
// because it's nearly free, and a count that has been published can't be taken back.
pub fn confirm_safe(counts: [List<Int>], mask: [List<Mark>]) -> List<List<Range>> {
  proved require is_valid(counts, mask)
  proved require reader.is_safe(counts, mask)
  claim never panics
  claim terminates
  claim are_exact(result, counts, mask)

  all = ranges(counts, mask)
  prove every row in 0..all.size {
    every column in 0..all[row].size {
      if mask[row][column].hides() { all[row][column].has_two_values() }
    }
  } by {
    prove all[row][column].is_exact(counts, mask, Cell { row, column })
    prove reader.is_in_doubt(counts, mask, Cell { row, column })
  }

  if not leaves_doubt(mask, all) { panic("a hidden cell was left exposed") }

  all
}

fn leaves_doubt(mask: [List<Mark>], all: [List<Range>]) -> Bool {
  proved require same_shape(mask, all)
  claim every cell: Cell {
    if result and is_inside(all, cell) and is_hidden(mask, cell.row, cell.column) {
      all[cell.row][cell.column].has_two_values()
    }
  }

  every row in 0..all.size {
    every column, range in all[row] { not mask[row][column].hides() or range.has_two_values() }
  }
}

// Whether a reader could work out this cell's count.
pub fn is_exposed(counts: [List<Int>], mask: [List<Mark>], cell: Cell) -> Bool {
  proved require is_valid(counts, mask)
  proved require is_inside(counts, cell)
  claim never panics
  claim terminates
  claim result == not reader.is_in_doubt(counts, mask, cell)

  var guess = copy counts
  range = explore(edit guess, Links.new(mask), cell, proof_only(counts))

  not range.has_two_values()
}

fn explore_row(
  edit guess: List<List<Int>>,
  links: Links,
  row: Size,
  counts: ProofOnly<List<List<Int>>>,
) -> List<Range> {
  proved require is_valid(counts, links.mask) and row < counts.size
  proved require is_consistent(guess, counts, links.mask)
  claim never panics
  claim terminates
  claim is_consistent(guess, counts, links.mask)
  claim is_exact_row(result, counts, links.mask, row)

  var in_row = List<Range>()
  for column in 0..links.mask[row].size {
    in_row.push(explore(edit guess, links, Cell { row, column }, counts))
  }

  in_row
}

fn explore(
  edit guess: List<List<Int>>,
  links: Links,
  cell: Cell,
  counts: ProofOnly<List<List<Int>>>,
) -> Range {
  proved require is_valid(counts, links.mask) and is_inside(counts, cell)
  proved require is_consistent(guess, counts, links.mask)
  claim never panics
  claim terminates
  claim is_consistent(guess, counts, links.mask)
  claim result.is_exact(counts, links.mask, cell)

  low = push_to_limit(edit guess, links, cell, :down, counts)
  high = push_to_limit(edit guess, links, cell, :up, counts)
  Range { low, high }
}

// Moves people around loops until the cell can go no further, and returns its count then. This is
// Edmonds and Karp's maximum flow: since each loop is a shortest one, their number has a limit that
// doesn't depend on how large the counts are.
fn push_to_limit(
  edit guess: List<List<Int>>,
  links: Links,
  cell: Cell,
  direction: Direction,
  counts: ProofOnly<List<List<Int>>>,
) -> Int {
  proved require is_valid(counts, links.mask) and is_inside(counts, cell)
  proved require is_consistent(guess, counts, links.mask)
  claim never panics
  claim terminates
  claim is_consistent(guess, counts, links.mask)
  claim result == count_at(guess, cell) and is_possible(counts, links.mask, cell, result)
  claim every value in count_at(old guess, cell)..result {
    is_possible(counts, links.mask, cell, value)
  }

  claim every other: List<List<Int>> {
    if is_consistent(other, counts, links.mask) {
      not direction.is_past(count_at(other, cell), result)
    }
  }

  while links.find_loop(guess, cell, direction) is some(legs) {
    // Every guess along the way could be the real table, so the last one's count is possible.
    invariant is_consistent(guess, counts, links.mask)

    decreases if direction is :up {
      Int.max_value() - count_at(guess, cell)
    } else {
      count_at(guess, cell)
    }

    proof reader.guess_allows_no_more(guess, counts, links.mask, cell)
    moves.move_around(edit guess, legs, direction, proof_only(links.mask), proof_only(cell))
  }

  guess[cell.row][cell.column]
}
