// Works out what a reader could: the least and the most that each cell can be.

import ./grid { Cell, Mark }
import ./links { Direction, Leg, Links }

// Both ends are included.
pub data Range { low: Int, high: Int }

pub fn Range.has_two_values(self) -> Bool { @low < @high }

pub fn ranges(counts: [List<Int>], mask: [List<Mark>]) -> List<List<Range>> {
  links = Links.new(mask)

  // Any table that fits what's published gives the same ranges, so the guess is never reset.
  var guess = copy counts, all = List<List<Range>>()
  for row in 0..counts.size {
    var in_row = List<Range>()
    for column in 0..counts[row].size {
      in_row.push(explore(edit guess, links, Cell { row, column }))
    }

    all.push(in_row)
  }

  all
}

pub fn range_of(counts: [List<Int>], mask: [List<Mark>], cell: Cell) -> Range {
  var guess = copy counts
  explore(edit guess, Links.new(mask), cell)
}

fn explore(edit guess: List<List<Int>>, links: Links, cell: Cell) -> Range {
  low = push_to_limit(edit guess, links, cell, :down)
  high = push_to_limit(edit guess, links, cell, :up)
  Range { low, high }
}

// Moves people around loops until the cell can go no further, and returns its count then. This is
// Edmonds and Karp's maximum flow: since each loop is a shortest one, their number has a limit that
// doesn't depend on how large the counts are.
fn push_to_limit(
  edit guess: List<List<Int>>,
  links: Links,
  cell: Cell,
  direction: Direction,
) -> Int {
  while links.find_loop(guess, cell, direction) is some(legs) {
    shift(edit guess, legs, direction.sign * capacity(guess, legs, direction))
  }

  guess[cell.row][cell.column]
}

// How far a loop can move before one of its cells is empty.
fn capacity(guess: [List<Int>], legs: [Leg], direction: Direction) -> Int {
  lowered = legs.map(leg => guess[leg.row][if direction is :up { leg.entry } else { leg.exit }])
  lowered.min() else panic("a loop has legs")
}

fn shift(edit guess: List<List<Int>>, legs: [Leg], amount: Int) {
  for leg in legs {
    guess[leg.row][leg.entry] -= amount
    guess[leg.row][leg.exit] += amount
  }
}
