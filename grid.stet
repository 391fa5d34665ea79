// A table of counts and its mask, and the checks that make them well formed. Each is a list of
// rows, and rows and columns are numbered from 0.

pub data Cell { row: Size, column: Size }

// Reading order goes along each row in turn.
pub spec fn Cell.comes_before(self, other: Cell) -> Bool {
  @row < other.row or (@row == other.row and @column < other.column)
}

// What a mask says of one cell. A `shown` cell is to be published, but could still be hidden. A
// `public` one is known already, so hiding it would keep nothing from a reader. A `sensitive` one
// is hidden, and is guarded like a small count.
pub type Mark = shown | hidden | public | sensitive

pub fn Mark.hides(self) -> Bool { self is :hidden | :sensitive }

pub type InputError =
  | ragged_rows
  | wrong_mask_shape
  | negative_count(Cell)
  | total_too_large
  | threshold_below_one
  | width_below_one
  | no_such_column

// The claims' own term for what the code gets from `column_count`.
pub spec fn column_count_of<T: Exact>(rows: [List<T>]) -> Int {
  if rows.size == 0 { 0 } else { rows[0].size }
}

// Whether both are rectangles, with as many rows and columns as each other.
pub spec fn same_shape<A: Exact, B: Exact>(a: [List<A>], b: [List<B>]) -> Bool {
  a.size == b.size and column_count_of(a) == column_count_of(b) and every row in 0..a.size {
    a[row].size == column_count_of(a) and b[row].size == column_count_of(a)
  }
}

pub spec fn is_well_formed(counts: [List<Int>], mask: [List<Mark>]) -> Bool {
  same_shape(counts, mask) and every row in counts {
    every count in row { count >= 0 }
  }
}

pub spec fn is_hidden(mask: [List<Mark>], row: Int, column: Int) -> Bool {
  0 <= row < mask.size
    and 0 <= column < mask[row].size
    and mask[row][column] is :hidden | :sensitive
}

pub spec fn only_hides_shown_cells(before: [List<Mark>], after: [List<Mark>]) -> Bool {
  same_shape(before, after) and every row in 0..before.size {
    every column, mark in before[row] {
      after[row][column] == mark or (mark is :shown and after[row][column] is :hidden)
    }
  }
}

// The mask with every cell hidden that may be.
pub spec fn most_hidden(mask: [List<Mark>]) -> [List<Mark>] {
  opaque

  claim result.size == mask.size
    and every row in 0..mask.size { result[row].size == mask[row].size }
  claim every row in 0..mask.size {
    every column in 0..mask[row].size {
      result[row][column].hides() == (mask[row][column] is not :public)
    }
  }

  mask.map(row => row.map(mark => if mark is :public { mark } else { Mark.hidden }))
}

pub proof fn same_most_hidden(mask: [List<Mark>], more_hidden: [List<Mark>]) {
  require only_hides_shown_cells(mask, more_hidden)
  claim most_hidden(mask) == most_hidden(more_hidden)
}

pub spec fn grand_total(counts: [List<Int>]) -> Int { counts.sum(row => row.sum()) }

pub spec fn totals_fit(counts: [List<Int>]) -> Bool {
  every row in counts { row.sum() <= Int.max_value() }
}

// What the rest of the library relies on, once `validate` has passed.
pub spec fn is_valid(counts: [List<Int>], mask: [List<Mark>]) -> Bool {
  is_well_formed(counts, mask) and totals_fit(counts)
}

spec fn positive_sum(row: [Int]) -> Int { row.sum(count => max(count, 0)) }

// Whether the table or its mask really has this fault.
pub spec fn has_fault(counts: [List<Int>], mask: [List<Mark>], fault: InputError) -> Bool {
  match fault {
    :ragged_rows => any row in counts { row.size != counts[0].size }
    :wrong_mask_shape => same_shape(counts, counts) and not same_shape(counts, mask)
    :negative_count(Cell { row, column }) => {
      row < counts.size and column < counts[row].size and counts[row][column] < 0
    }
    :total_too_large => counts.sum(row => positive_sum(row)) > Int.max_value()
    :threshold_below_one | :width_below_one | :no_such_column => false
  }
}

// Once this has passed, no sum of a table's cells can overflow.
pub fn validate(counts: [List<Int>], mask: [List<Mark>]) fails InputError {
  claim succeeds == (is_well_formed(counts, mask) and grand_total(counts) <= Int.max_value())
  claim if succeeds { is_valid(counts, mask) }
  claim if fails InputError(fault) { has_fault(counts, mask, fault) }

  columns = column_count(counts)
  if counts.any(row => row.size != columns) { fail :ragged_rows }
  if mask.size != counts.size or mask.any(row => row.size != columns) { fail :wrong_mask_shape }

  var total = 0
  for row in 0..counts.size {
    invariant every done in 0..row {
      every count in counts[done] { count >= 0 }
    }

    for column, count in counts[row] {
      invariant total == grand_total(counts[..row]) + counts[row][..column].sum()
      invariant total
        == counts[..row].sum(done => positive_sum(done)) + positive_sum(counts[row][..column])
      invariant every done in 0..column { counts[row][done] >= 0 }

      if count < 0 { fail :negative_count(Cell { row, column }) }
      total = total.checked_add(count) else fail :total_too_large
    }
  }
}

pub fn column_count<T>(rows: [List<T>]) -> Size {
  if rows.is_empty() { 0 } else { rows[0].size }
}

pub fn hidden_cells(mask: [List<Mark>]) -> List<Cell> {
  claim every cell in result { is_hidden(mask, cell.row, cell.column) }
  claim every cell: Cell {
    if is_hidden(mask, cell.row, cell.column) { result.has(cell) }
  }

  claim is_in_reading_order(result)

  var cells = List<Cell>()
  for row, marks in mask {
    for column, mark in marks {
      invariant lists_hidden_before(cells, mask, Cell { row, column })

      if mark.hides() { cells.push(Cell { row, column }) }
    }
  }

  cells
}

pub spec fn is_in_reading_order(cells: [Cell]) -> Bool {
  every later in 0..cells.size {
    every earlier in 0..later { cells[earlier].comes_before(cells[later]) }
  }
}

spec fn lists_hidden_before(cells: [Cell], mask: [List<Mark>], next: Cell) -> Bool {
  is_in_reading_order(cells)
    and (every cell in cells { cell.comes_before(next) })
    and every cell: Cell {
      if cell.comes_before(next) and is_hidden(mask, cell.row, cell.column) { cells.has(cell) }
    }
}
