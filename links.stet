// Treats each hidden cell as a link between its row and its column, and finds loops of links.
//
// If a loop's cells are raised and lowered in turn, every total stays as it was, so a reader can't
// tell the new table from the old one:
//
//     2 +1    9 -1  | 11
//     7 -1    8 +1  | 15
//     ----    ----
//     9      17
//
// A zero can't be lowered, so a loop through one only works in one direction.

part proofs/cuts, proofs/search

import ./grid { Cell, Mark, column_count, is_hidden, same_shape, width_of }
import ./reader { column_total, count_at, count_in, is_consistent, is_inside }

pub table Direction | sign: Int {
  up                | 1
  down              | -1
}

pub fn Direction.opposite(self) -> Direction {
  if self is :up { :down } else { :up }
}

pub fn Direction.can_move(self, count: Int) -> Bool { self is :up or count > 0 }

pub spec fn Direction.is_past(self, count: Int, limit: Int) -> Bool {
  if self is :up { count > limit } else { count < limit }
}

// Whether no table that a reader has to allow takes the cell any further in this direction.
pub spec fn is_at_limit(
  counts: [List<Int>],
  mask: [List<Mark>],
  cell: Cell,
  direction: Direction,
) -> Bool {
  every other: List<List<Int>> {
    if is_consistent(other, counts, mask) {
      not direction.is_past(count_at(other, cell), count_at(counts, cell))
    }
  }
}

spec fn is_movable(
  counts: [List<Int>],
  mask: [List<Mark>],
  row: Int,
  column: Int,
  direction: Direction,
) -> Bool {
  is_hidden(mask, row, column) and (direction is :up or count_in(counts, row, column) > 0)
}

// The two cells that a loop has in one row. It comes in by the column `entry` and leaves by the
// column `exit`, which is the next leg's entry. All exits move one way, and all entries the other.
pub data Leg { row: Size, entry: Size, exit: Size }

// Whether the legs join up, and have only hidden cells.
spec fn is_path(legs: [Leg], mask: [List<Mark>]) -> Bool {
  (every leg in legs {
    is_hidden(mask, leg.row, leg.entry) and is_hidden(mask, leg.row, leg.exit)
  }) and every at in 1..legs.size { legs[at].entry == legs[at - 1].exit }
}

pub spec fn is_loop(legs: [Leg], mask: [List<Mark>]) -> Bool {
  is_path(legs, mask) and legs.size > 0 and legs[0].entry == legs[legs.size - 1].exit
}

pub fn cells_of(legs: [Leg]) -> List<Cell> {
  legs.flat_map(leg => [leg.entry, leg.exit].map(column => Cell { row: leg.row, column }))
}

// How a search that began at `start` has reached each row and each column, if it has.
pub data Trail { start: Cell, column_before: List<Size?>, row_before: List<Size?> }

pub fn Trail.new(counts: [List<Int>], start: Cell) -> Trail {
  var column_before: List<Size?> = List.filled(counts.size, none)
  column_before[start.row] = start.column
  Trail { start, column_before, row_before: List.filled(column_count(counts), none) }
}

spec fn Trail.has_only_hidden_cells(self, mask: [List<Mark>]) -> Bool {
  (every row, before in @column_before {
    if before is some(column) { is_hidden(mask, row, column) }
  })
    and every column, before in @row_before {
      if before is some(row) { is_hidden(mask, row, column) }
    }
}

// The loop that goes from the start's column to `last_row`, and back along the trail. Its last exit
// is the start.
pub fn Trail.loop_from(self, last_row: Size) -> List<Leg> {
  claim every mask: List<List<Mark>> {
    if @has_only_hidden_cells(mask)
        and is_hidden(mask, last_row, @start.column)
        and is_hidden(mask, @start.row, @start.column) {
      is_loop(result, mask)
    }
  }

  var legs = List<Leg>(), row = last_row, entry = @start.column
  while row != @start.row {
    invariant if legs.is_empty() {
      entry == @start.column
    } else {
      legs[0].entry == @start.column and legs[legs.size - 1].exit == entry
    }

    invariant every mask: List<List<Mark>> {
      if @has_only_hidden_cells(mask) and is_hidden(mask, last_row, @start.column) {
        is_path(legs, mask) and is_hidden(mask, row, entry)
      }
    }

    exit = @column_before[row] else panic("the search reached this row")
    legs.push(Leg { row, entry, exit })
    row = @row_before[exit] else panic("the search reached this column")
    entry = exit
  }

  legs.push(Leg { row, entry, exit: @start.column })
  legs
}

// A mask's hidden cells, listed by row and by column.
pub type Links {
  columns_of: List<List<Size>>,
  rows_of: List<List<Size>>,
  pub readonly mask: List<List<Mark>>,
}
  claim every row in 0..@mask.size {
    every column in 0..@mask[row].size {
      if is_hidden(@mask, row, column) {
        lists(@columns_of, row, column) and lists(@rows_of, column, row)
      }
    }
  }

spec fn lists(links_of: [List<Size>], from: Int, to: Int) -> Bool {
  0 <= from < links_of.size and any each in links_of[from] { each == to }
}

pub fn Links.new(mask: [List<Mark>]) -> Links {
  var columns_of = List.filled(mask.size, List<Size>())
  var rows_of = List.filled(column_count(mask), List<Size>())
  for row in 0..mask.size {
    for column, mark in mask[row] {
      if mark is :hidden {
        columns_of[row].push(column)
        rows_of[column].push(row)
      }
    }
  }

  Links { columns_of, rows_of, mask }
}

pub fn Links.hide(edit self, cell: Cell) {
  @mask[cell.row][cell.column] = :hidden
  @columns_of[cell.row].push(cell.column)
  @rows_of[cell.column].push(cell.row)
}

pub fn Links.show(edit self, cell: Cell) {
  @mask[cell.row][cell.column] = :shown
  @columns_of[cell.row].retain(column => column != cell.column)
  @rows_of[cell.column].retain(row => row != cell.row)
}

// Returns a loop of hidden cells that lets `cell` move one way or the other, if there is one.
pub fn Links.any_loop(self, counts: [List<Int>], cell: Cell) -> List<Leg>? {
  @find_loop(counts, cell, :down) else @find_loop(counts, cell, :up)
}

// Returns a shortest loop of hidden cells that lets `cell` move in this direction, if there is one.
pub fn Links.find_loop(self, counts: [List<Int>], cell: Cell, direction: Direction) -> List<Leg>? {
  claim if result is some(legs) { is_loop(legs, @mask) }
  claim if result is none and same_shape(counts, @mask) {
    is_at_limit(counts, @mask, cell, direction)
  }

  opposite = direction.opposite()
  if not @can_move(counts, cell.row, cell.column, direction) { return none }

  // Without this test, a column with nothing left to give would cost a search of the whole table.
  can_close = @rows_of[cell.column].any(row => {
    row != cell.row and @can_move(counts, row, cell.column, opposite)
  })

  if not can_close {
    proof cut_is_a_limit(counts, @mask, cell, direction, _ => true, column => column != cell.column)
    return none
  }

  var trail = Trail.new(counts, cell), queue: List<Size> = [cell.row], done = 0
  while done < queue.size {
    // This becomes the cut that's used below, if the queue runs out.
    invariant trail.start == cell and @is_searching(counts, direction, trail, queue, done, none)

    row = queue[done]
    for columns_done, column in @columns_of[row] {
      invariant trail.start == cell and @is_searching(counts, direction, trail, queue, done, none)
      invariant every seen in @columns_of[row][..columns_done] {
        if seen != cell.column and is_movable(counts, @mask, row, seen, opposite) {
          trail.has_column(seen)
        }
      }

      if column == cell.column or trail.row_before[column] is not none { continue }
      if not @can_move(counts, row, column, opposite) { continue }

      trail.row_before[column] = row
      for rows_done, next in @rows_of[column] {
        invariant trail.start == cell
          and @is_searching(counts, direction, trail, queue, done, column)
        invariant every seen in @rows_of[column][..rows_done] {
          if is_movable(counts, @mask, seen, column, direction) { trail.has_row(seen) }
        }

        if trail.column_before[next] is not none { continue }
        if not @can_move(counts, next, column, direction) { continue }

        trail.column_before[next] = column
        if @can_move(counts, next, cell.column, opposite) { return trail.loop_from(next) }
        queue.push(next)
      }
    }

    done += 1
  }

  proof cut_is_a_limit(
    counts,
    @mask,
    cell,
    direction,
    row => trail.has_row(row),
    column => trail.has_column(column),
  )
  none
}

fn Links.can_move(
  self,
  counts: [List<Int>],
  row: Size,
  column: Size,
  direction: Direction,
) -> Bool {
  @mask[row][column] is :hidden and direction.can_move(counts[row][column])
}
