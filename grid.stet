// A table of counts and its mask, and the checks that make them well formed. Each is a list of
// rows, and rows and columns are numbered from 0.

pub data Cell { row: Size, column: Size }

// What a mask says of one cell. A `shown` cell is to be published, but could still be hidden. A
// `public` one is known already, so hiding it would keep nothing from a reader.
pub type Mark = shown | hidden | public

pub type InputError =
  | ragged_rows
  | wrong_mask_shape
  | negative_count(Cell)
  | total_too_large
  | threshold_below_one

// Once this has passed, no sum of a table's cells can overflow.
pub fn validate(counts: [List<Int>], mask: [List<Mark>]) fails InputError {
  width = column_count(counts)
  if counts.any(row => row.size != width) { fail :ragged_rows }
  if mask.size != counts.size or mask.any(row => row.size != width) { fail :wrong_mask_shape }

  var total = 0
  for row in 0..counts.size {
    for column, count in counts[row] {
      if count < 0 { fail :negative_count(Cell { row, column }) }
      total = total.checked_add(count) else fail :total_too_large
    }
  }
}

pub fn column_count<T>(rows: [List<T>]) -> Size {
  if rows.is_empty() { 0 } else { rows[0].size }
}

// In reading order.
pub fn hidden_cells(mask: [List<Mark>]) -> List<Cell> {
  var cells = List<Cell>()
  for row, marks in mask {
    for column, mark in marks {
      if mark is :hidden { cells.push(Cell { row, column }) }
    }
  }

  cells
}
