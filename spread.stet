// Shows that a cell's range has some width, by two tables that a reader has to allow: one in which
// the cell is low, and one in which it's high.

part proofs/tables

import ./grid { Cell, Mark, is_hidden, is_valid, same_shape }
import ./links { Direction, Leg, Links, are_movable, cells_of, is_at_limit, is_loop }
import ./moves
import ./reader { count_at, has_width, is_consistent, is_inside }

pub type Spread {
  pub readonly counts: [List<Int>],
  pub readonly low: List<List<Int>>,
  pub readonly high: List<List<Int>>,
  // The cells of each loop that has been used. The width relies on these staying hidden.
  pub readonly moved: List<Cell>,
}
  claim same_shape(@low, @counts) and same_shape(@high, @counts)
  claim every cell in @moved { is_inside(@counts, cell) }
  claim differs_only_at(@low, @counts, @moved) and differs_only_at(@high, @counts, @moved)

spec fn differs_only_at(other: [List<Int>], counts: [List<Int>], cells: [Cell]) -> Bool {
  every cell: Cell {
    count_at(other, cell) == count_at(counts, cell) or cells.has(cell)
  }
}

// Whether a reader of this mask has to allow both tables.
pub spec fn Spread.fits(self, mask: [List<Mark>]) -> Bool {
  is_consistent(@low, @counts, mask)
    and is_consistent(@high, @counts, mask)
    and every cell in @moved { is_hidden(mask, cell.row, cell.column) }
}

pub spec fn Spread.can_move(self, legs: [Leg], mask: [List<Mark>], direction: Direction) -> Bool {
  if direction is :up {
    are_movable(legs, @high, mask, :up)
  } else {
    are_movable(legs, @low, mask, :down)
  }
}

pub spec fn Spread.is_stuck(self, mask: [List<Mark>], cell: Cell) -> Bool {
  is_at_limit(@low, mask, cell, :down) and is_at_limit(@high, mask, cell, :up)
}

// Whether any mask that hides these cells gives `cell` the width.
pub spec fn are_enough(cells: [Cell], counts: [List<Int>], cell: Cell, width: Int) -> Bool {
  opaque
  every mask: List<List<Mark>> {
    if same_shape(counts, mask)
        and (every each in cells { is_hidden(mask, each.row, each.column) }) {
      has_width(counts, mask, cell, width)
    }
  }
}

pub fn Spread.new(counts: [List<Int>]) -> Spread {
  proved require same_shape(counts, counts)

  Spread { counts, low: counts, high: counts, moved: [] }
}

pub spec fn Spread.gap(self, cell: Cell) -> Int { count_at(@high, cell) - count_at(@low, cell) }

pub fn Spread.width(self, cell: Cell) -> Int {
  proved require is_inside(@counts, cell)
    and count_at(@low, cell) >= 0
    and count_at(@high, cell) >= 0
  claim never panics
  claim result == @gap(cell)

  @high[cell.row][cell.column] - @low[cell.row][cell.column]
}

// Makes both tables the real one again, without the cost of copying it.
pub fn Spread.reset(edit self) {
  claim never panics
  claim @counts == old @counts and @low == @counts and @high == @counts and @moved.is_empty()

  for at, Cell { row, column } in @moved {
    invariant differs_only_at(@low, @counts, @moved[at..])
      and differs_only_at(@high, @counts, @moved[at..])

    @low[row][column] = @counts[row][column]
    @high[row][column] = @counts[row][column]
  }

  proof same_counts(@low, @counts)
  proof same_counts(@high, @counts)
  @moved.clear()
}

// Moves people around loops of hidden cells, until the cell has the width or can go no further. As
// in the audit, the number of loops doesn't depend on how large the counts or the width are.
pub fn Spread.widen(edit self, links: Links, cell: Cell, width: Int) {
  proved require is_valid(@counts, links.mask) and is_inside(@counts, cell) and @fits(links.mask)
  claim never panics
  claim terminates
  claim @counts == old @counts and @fits(links.mask) and @gap(cell) >= (old self).gap(cell)
  claim @gap(cell) >= width or @is_stuck(links.mask, cell)

  while @width(cell) < width and links.find_loop(@low, cell, :down) is some(legs) {
    decreases width - @gap(cell)

    @move_around(legs, :down, proof_only(links.mask), proof_only(cell))
  }

  while @width(cell) < width and links.find_loop(@high, cell, :up) is some(legs) {
    invariant @gap(cell) >= width or is_at_limit(@low, links.mask, cell, :down)
    decreases width - @gap(cell)

    @move_around(legs, :up, proof_only(links.mask), proof_only(cell))
  }
}

// Lowers the low table's cell, or raises the high one's, as far as this loop lets it.
pub fn Spread.move_around(
  edit self,
  legs: [Leg],
  direction: Direction,
  mask: ProofOnly<List<List<Mark>>>,
  cell: ProofOnly<Cell>,
) {
  proved require is_valid(@counts, mask) and @fits(mask) and is_loop(legs, cell)
  proved require @can_move(legs, mask, direction)
  claim never panics
  claim @counts == old @counts and @fits(mask) and @gap(cell) > (old self).gap(cell)
  claim if direction is :up { @low == old @low }

  match direction {
    :up => moves.move_around(edit @high, legs, direction, mask, cell)
    :down => moves.move_around(edit @low, legs, direction, mask, cell)
  }

  @moved.append(cells_of(legs))
}
