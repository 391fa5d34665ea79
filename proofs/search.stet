// What's true part way through `find_loop`. Once its queue is done, this makes a blocking cut.

part of links

spec fn Trail.rows_left(self) -> Int { @column_before.count(before => before is none) }

pub spec fn Trail.has_only_movable_cells(
  self,
  counts: [List<Int>],
  mask: [List<Mark>],
  direction: Direction,
) -> Bool {
  (every row, before in @column_before {
    if before is some(column) { is_movable(counts, mask, row, column, direction) }
  })
    and every column, before in @row_before {
      if before is some(row) { is_movable(counts, mask, row, column, direction.opposite()) }
    }
}

// The search has followed every usable link from the first `done` rows of its queue, and from each
// column that it has reached, apart from `busy_column`. None of its rows closes the loop.
spec fn Links.is_searching(
  self,
  counts: [List<Int>],
  direction: Direction,
  trail: Trail,
  queue: [Size],
  done: Int,
  busy_column: Size?,
) -> Bool {
  start = trail.start
  trail.column_before.size == counts.size
    and trail.row_before.size == column_count_of(counts)
    and trail.has_only_movable_cells(counts, @mask, direction)
    and (every row in queue { trail.has_row(row) })
    and not trail.has_column(start.column)
    and 0 <= done <= queue.size
    and (every row in 0..counts.size {
      if trail.has_row(row) {
        queue.has(row)
          and (row == start.row
            or not is_movable(counts, @mask, row, start.column, direction.opposite()))
      }
    })
    and (every at in 0..done {
      every column in 0..column_count_of(counts) {
        if column != start.column
            and is_movable(counts, @mask, queue[at], column, direction.opposite()) {
          trail.has_column(column)
        }
      }
    })
    and every column in 0..column_count_of(counts) {
      every row in 0..counts.size {
        if not (busy_column is some(busy) and busy == column)
            and trail.has_column(column)
            and is_movable(counts, @mask, row, column, direction) {
          trail.has_row(row)
        }
      }
    }
}
