// Treats each hidden cell as a link between its row and its column, and finds loops of links.
//
// If a loop's cells are raised and lowered in turn, every total stays as it was, so a reader can't
// tell the new table from the old one:
//
//     2 +1    9 -1  | 11
//     7 -1    8 +1  | 15
//     ----    ----
//     9      17
//
// A zero can't be lowered, so a loop through one only works in one direction.

part proofs/cuts, proofs/search

import ./grid { Cell, Mark, column_count, column_count_of, is_hidden, same_shape }
import ./proofs/sums
import ./reader { count_at, count_in, is_consistent, is_inside }

pub table Direction | sign: Int {
  up                | 1
  down              | -1
}

pub fn Direction.opposite(self) -> Direction {
  if self is :up { :down } else { :up }
}

pub fn Direction.can_move(self, count: Int) -> Bool { self is :up or count > 0 }

pub spec fn Direction.is_past(self, count: Int, limit: Int) -> Bool {
  if self is :up { count > limit } else { count < limit }
}

// Whether no table that a reader has to allow takes the cell any further in this direction.
pub spec fn is_at_limit(
  counts: [List<Int>],
  mask: [List<Mark>],
  cell: Cell,
  direction: Direction,
) -> Bool {
  every other: List<List<Int>> {
    if is_consistent(other, counts, mask) {
      not direction.is_past(count_at(other, cell), count_at(counts, cell))
    }
  }
}

pub spec fn is_movable(
  counts: [List<Int>],
  mask: [List<Mark>],
  row: Int,
  column: Int,
  direction: Direction,
) -> Bool {
  is_hidden(mask, row, column) and (direction is :up or count_in(counts, row, column) > 0)
}

// The two cells that a loop has in one row. It comes in by the column `entry` and leaves by the
// column `exit`, which is the next leg's entry. All exits move one way, and all entries the other.
pub data Leg { row: Size, entry: Size, exit: Size }

// Whether the legs join up, and never come back to a row.
spec fn is_path(legs: [Leg]) -> Bool {
  (every leg in legs { leg.entry != leg.exit })
    and (every at in 1..legs.size { legs[at].entry == legs[at - 1].exit })
    and every later in 0..legs.size {
      every earlier in 0..later { legs[earlier].row != legs[later].row }
    }
}

// Whether the legs make a loop whose last exit is this cell.
pub spec fn is_loop(legs: [Leg], cell: Cell) -> Bool {
  is_path(legs)
    and legs.size > 0
    and legs[0].entry == cell.column
    and legs[legs.size - 1].row == cell.row
    and legs[legs.size - 1].exit == cell.column
}

// Whether every exit is hidden and can move in this direction, and every entry in the other.
pub spec fn are_movable(
  legs: [Leg],
  counts: [List<Int>],
  mask: [List<Mark>],
  direction: Direction,
) -> Bool {
  every leg in legs {
    is_movable(counts, mask, leg.row, leg.exit, direction)
      and is_movable(counts, mask, leg.row, leg.entry, direction.opposite())
  }
}

pub spec fn goes_through(legs: [Leg], cell: Cell) -> Bool {
  any leg in legs {
    leg.row == cell.row and (leg.entry == cell.column or leg.exit == cell.column)
  }
}

pub fn cells_of(legs: [Leg]) -> List<Cell> {
  claim never panics
  claim every cell: Cell { result.has(cell) == goes_through(legs, cell) }

  legs.flat_map(leg => [leg.entry, leg.exit].map(column => Cell { row: leg.row, column }))
}

// How a search that began at `start` has reached each row and each column, if it has.
pub type Trail {
  pub readonly start: Cell,
  pub readonly column_before: List<Size?>,
  pub readonly row_before: List<Size?>,
  depths: ProofOnly<List<Depth>>,
}
  claim @depths.size == @column_before.size
  claim @start.row < @column_before.size and @start.column < @row_before.size
  claim @column_before[@start.row] == @start.column and @row_before[@start.column] != @start.row
  claim every before in @row_before {
    if before is some(row) {
      row < @column_before.size and @column_before[row] is not none
    }
  }
  // Each step back is to a row that's less deep, so the way back has no circle.
  claim every row, before in @column_before {
    if row != @start.row and before is some(column) {
      column != @start.column
        and column < @row_before.size
        and @row_before[column] is some(parent)
        and 0 <= @depths[parent].value < @depths[row].value
    }
  }
  claim every depth in @depths { depth.value >= 0 }

spec data Depth { value: Int }

pub spec fn Trail.has_row(self, row: Int) -> Bool {
  0 <= row < @column_before.size and @column_before[row] is not none
}

pub spec fn Trail.has_column(self, column: Int) -> Bool {
  0 <= column < @row_before.size and @row_before[column] is not none
}

spec fn Trail.depth_before(self, column: Int) -> Int {
  if @has_column(column) and @row_before[column] is some(row) { @depths[row].value } else { 0 }
}

pub fn Trail.new(counts: [List<Int>], start: Cell) -> Trail {
  proved require start.row < counts.size and start.column < column_count_of(counts)

  var column_before: List<Size?> = List.filled(counts.size, none)
  column_before[start.row] = start.column
  Trail {
    start,
    column_before,
    row_before: List.filled(column_count(counts), none),
    depths: proof_only(counts.map(_ => Depth { value: 0 })),
  }
}

// A column may be reached again by a better way, until the search has gone on from it.
pub fn Trail.reach_column(edit self, column: Size, from_row: Size) {
  proved require column < @row_before.size and @has_row(from_row)
  proved require from_row != @start.row or column != @start.column
  proved require every row, before in @column_before { row == @start.row or before != column }
  claim never panics
  claim @start == old @start and @column_before == old @column_before
  claim @row_before == (old @row_before).with_item_at(column, from_row)

  @row_before[column] = from_row
}

// A row may be reached again by a better way, until the search has gone on from it.
pub fn Trail.reach_row(edit self, row: Size, from_column: Size) {
  proved require row < @column_before.size and @has_column(from_column)
  proved require row != @start.row and from_column != @start.column
  proved require every before in @row_before { before != row }
  claim never panics
  claim @start == old @start and @row_before == old @row_before
  claim @column_before == (old @column_before).with_item_at(row, from_column)

  spec depth = Depth { value: @depth_before(from_column) + 1 }
  @column_before[row] = from_column
  @depths = proof_only(@depths.with_item_at(row, depth))
}

// The loop that goes back along the trail, once that has reached the start's column.
pub fn Trail.to_loop(self) -> List<Leg> {
  proved require @has_column(@start.column)
  claim never panics
  claim terminates
  claim is_loop(result, @start)
  claim every leg in result { @has_leg(leg) }

  var legs = List<Leg>(), entry = @start.column
  loop {
    invariant @has_column(entry) and is_path(legs)
    invariant if legs.is_empty() {
      entry == @start.column
    } else {
      legs[0].entry == @start.column and legs[legs.size - 1].exit == entry
    }

    invariant every leg in legs {
      @has_leg(leg) and @depths[leg.row].value > @depth_before(entry)
    }

    decreases @depth_before(entry)

    row = @row_before[entry] else panic("the search reached this column")
    exit = @column_before[row] else panic("the search reached this row")
    legs.push(Leg { row, entry, exit })
    if row == @start.row { return legs }
    entry = exit
  }
}

pub spec fn Trail.has_leg(self, leg: Leg) -> Bool {
  leg.row < @column_before.size
    and leg.entry < @row_before.size
    and @column_before[leg.row] == leg.exit
    and @row_before[leg.entry] == leg.row
}

// A mask's hidden cells, listed by row and by column.
pub type Links {
  columns_of: List<List<Size>>,
  rows_of: List<List<Size>>,
  pub readonly mask: List<List<Mark>>,
}
  claim same_shape(@mask, @mask)
  claim @columns_of.size == @mask.size and @rows_of.size == column_count_of(@mask)
  claim are_below(@columns_of, column_count_of(@mask)) and are_below(@rows_of, @mask.size)
  claim every row in 0..@mask.size {
    every column in 0..@mask[row].size {
      if is_hidden(@mask, row, column) {
        lists(@columns_of, row, column) and lists(@rows_of, column, row)
      }
    }
  }

spec fn lists(links_of: [List<Size>], from: Int, to: Int) -> Bool {
  0 <= from < links_of.size and any each in links_of[from] { each == to }
}

spec fn are_below(links_of: [List<Size>], limit: Int) -> Bool {
  every links in links_of {
    every each in links { each < limit }
  }
}

pub fn Links.new(mask: [List<Mark>]) -> Links {
  proved require same_shape(mask, mask)
  claim never panics
  claim result.mask == mask

  var columns_of = List.filled(mask.size, List<Size>())
  var rows_of = List.filled(column_count(mask), List<Size>())
  for row in 0..mask.size {
    for column, mark in mask[row] {
      if mark.hides() {
        columns_of[row].push(column)
        rows_of[column].push(row)
      }
    }
  }

  Links { columns_of, rows_of, mask }
}

// Whether this cell has the new mark, and nothing else has changed.
pub spec fn is_remarked(before: [List<Mark>], after: [List<Mark>], cell: Cell, mark: Mark) -> Bool {
  same_shape(before, after) and every row in 0..before.size {
    every column in 0..before[row].size {
      after[row][column]
        == if row == cell.row and column == cell.column { mark } else { before[row][column] }
    }
  }
}

pub fn Links.hide(edit self, cell: Cell) {
  proved require is_inside(@mask, cell)
  claim never panics
  claim is_remarked(old @mask, @mask, cell, :hidden)

  @mask[cell.row][cell.column] = :hidden
  @columns_of[cell.row].push(cell.column)
  @rows_of[cell.column].push(cell.row)
}

pub fn Links.show(edit self, cell: Cell) {
  proved require is_inside(@mask, cell)
  claim never panics
  claim is_remarked(old @mask, @mask, cell, :shown)

  @mask[cell.row][cell.column] = :shown
  @columns_of[cell.row].retain(column => column != cell.column)
  @rows_of[cell.column].retain(row => row != cell.row)
}

// Returns a shortest loop of hidden cells that lets `cell` move in this direction, if there is one.
pub fn Links.find_loop(self, counts: [List<Int>], cell: Cell, direction: Direction) -> List<Leg>? {
  proved require same_shape(counts, @mask) and is_inside(counts, cell)
  claim never panics
  claim terminates
  claim if result is some(legs) {
    is_loop(legs, cell) and are_movable(legs, counts, @mask, direction)
  }

  claim if result is none { is_at_limit(counts, @mask, cell, direction) }

  opposite = direction.opposite()
  if not @can_move(counts, cell.row, cell.column, direction) { return none }

  // Without this test, a column with nothing left to give would cost a search of the whole table.
  can_close = @rows_of[cell.column].any(row => {
    row != cell.row and @can_move(counts, row, cell.column, opposite)
  })

  if not can_close {
    proof cut_is_a_limit(counts, @mask, cell, direction, _ => true, column => column != cell.column)
    return none
  }

  var trail = Trail.new(counts, cell), queue: List<Size> = [cell.row], done = 0
  while done < queue.size {
    // This becomes the cut that's used below, if the queue runs out.
    invariant trail.start == cell and @is_searching(counts, direction, trail, queue, done, none)
    decreases trail.rows_left() + queue.size - done

    spec rows_in_all = trail.rows_left() + queue.size
    row = queue[done]
    for columns_done, column in @columns_of[row] {
      invariant trail.start == cell and @is_searching(counts, direction, trail, queue, done, none)
      invariant trail.rows_left() + queue.size == rows_in_all and trail.has_row(row)
      invariant every seen in @columns_of[row][..columns_done] {
        if seen != cell.column and is_movable(counts, @mask, row, seen, opposite) {
          trail.has_column(seen)
        }
      }

      if column == cell.column or trail.row_before[column] is not none { continue }
      if not @can_move(counts, row, column, opposite) { continue }

      trail.reach_column(column, row)
      for rows_done, next in @rows_of[column] {
        invariant trail.start == cell
          and @is_searching(counts, direction, trail, queue, done, column)
        invariant trail.rows_left() + queue.size == rows_in_all
        invariant every seen in @rows_of[column][..rows_done] {
          if is_movable(counts, @mask, seen, column, direction) { trail.has_row(seen) }
        }

        if trail.column_before[next] is not none { continue }
        if not @can_move(counts, next, column, direction) { continue }

        trail.reach_row(next, column)
        if @can_move(counts, next, cell.column, opposite) {
          trail.reach_column(cell.column, next)
          return trail.to_loop()
        }

        queue.push(next)
      }
    }

    done += 1
  }

  proof cut_is_a_limit(
    counts,
    @mask,
    cell,
    direction,
    row => trail.has_row(row),
    column => trail.has_column(column),
  )
  none
}

fn Links.can_move(
  self,
  counts: [List<Int>],
  row: Size,
  column: Size,
  direction: Direction,
) -> Bool {
  @mask[row][column].hides() and direction.can_move(counts[row][column])
}
