// What's true part way through `cheapest_toward`. Once no line is waiting, this makes a blocking
// cut.

part of cheapest

spec fn Frontier.has_line(self, line: Line) -> Bool {
  match line {
    :row(row) => row < @rows.size
    :column(column) => column < @columns.size
  }
}

spec fn Frontier.has_seen(self, line: Line) -> Bool {
  match line {
    :row(row) => row < @rows.size and @rows[row] is not :unseen
    :column(column) => column < @columns.size and @columns[column] is not :unseen
  }
}

spec fn Frontier.has_visited(self, line: Line) -> Bool {
  match line {
    :row(row) => row < @rows.size and @rows[row] is :visited
    :column(column) => column < @columns.size and @columns[column] is :visited
  }
}

spec fn Frontier.visit_count(self) -> Int {
  @rows.count(progress => progress is :visited) + @columns.count(progress => progress is :visited)
}

// Whether this line's progress is all that has changed.
spec fn Frontier.is_update(self, before: Frontier, line: Line, progress: Progress) -> Bool {
  before.has_line(line) and match line {
    :row(row) => @rows == before.rows.with_item_at(row, progress) and @columns == before.columns
    :column(column) =>
      @rows == before.rows and @columns == before.columns.with_item_at(column, progress)
  }
}

// The trail has the lines that were seen, and each was reached from one that was visited. Every
// usable cell has been tried in each visited line, apart from `busy`.
spec fn Frontier.is_searching(
  self,
  counts: [List<Int>],
  mask: [List<Mark>],
  direction: Direction,
  trail: Trail,
  busy: Line?,
) -> Bool {
  start = trail.start
  @rows.size == counts.size
    and trail.column_before.size == counts.size
    and @columns.size == column_count_of(counts)
    and trail.row_before.size == column_count_of(counts)
    and trail.has_only_movable_cells(counts, mask, direction)
    and @columns[start.column] is not :visited
    and (every row, before in trail.column_before {
      (before is none) == (@rows[row] is :unseen)
        and if row != start.row and before is some(column) { @columns[column] is :visited }
    })
    and (every column, before in trail.row_before {
      (before is none) == (@columns[column] is :unseen)
        and if before is some(row) { @rows[row] is :visited and @rows[start.row] is :visited }
    })
    and (every row in 0..counts.size {
      every column in 0..column_count_of(counts) {
        if @rows[row] is :visited
            and not (busy is some(:row(each)) and each == row)
            and (row != start.row or column != start.column)
            and is_movable(counts, mask, row, column, direction.opposite()) {
          trail.has_column(column)
        }
      }
    })
    and every column in 0..column_count_of(counts) {
      every row in 0..counts.size {
        if @columns[column] is :visited
            and not (busy is some(:column(each)) and each == column)
            and is_movable(counts, mask, row, column, direction) {
          trail.has_row(row)
        }
      }
    }
}
