// A slow, plain reader, who tries every way to fill in the hidden cells. It knows nothing of loops.

import ./grid { Cell, Mark }

// For each cell, every value that's consistent with what's published, in ascending order.
pub fn possible_values(counts: [List<Int>], mask: [List<Mark>]) -> List<List<List<Int>>> {
  tables = consistent_tables(counts, mask)
  List.filled_by(counts.size, row => {
    List.filled_by(counts[row].size, column => {
      Set.of(tables.map(other => other[row][column])).keys().sorted()
    })
  })
}

pub fn consistent_tables(counts: [List<Int>], mask: [List<Mark>]) -> List<List<List<Int>>> {
  totals = column_totals(counts)
  var tables: List<List<List<Int>>> = [[]]
  for index, row in counts {
    choices = fillings(row, mask[index], row.sum())
    tables = tables.flat_map(above => choices.map(choice => above + [choice]))
    tables.retain(partial => is_within(column_totals(partial), totals))
  }

  tables.filter(other => column_totals(other) == totals)
}

// The ways to fill in a row so that it adds up to `total`.
fn fillings(row: [Int], marks: [Mark], total: Int) -> List<List<Int>> {
  var found = List<List<Int>>()
  if row.is_empty() {
    if total == 0 { found.push([]) }
    return found
  }

  for value in 0..=total {
    if marks[0] is :hidden | :sensitive or value == row[0] {
      for rest in fillings(row[1..], marks[1..], total - value) { found.push([value] + rest) }
    }
  }

  found
}

fn column_totals(rows: [List<Int>]) -> List<Int> {
  List.filled_by(rows[0].size, column => rows.sum(row => row[column]))
}

fn is_within(sums: [Int], totals: [Int]) -> Bool {
  every column, sum in sums { sum <= totals[column] }
}

// Every way to hide some more of the cells that are shown, including none of them.
pub fn masks_hiding_more(mask: [List<Mark>]) -> List<List<List<Mark>>> {
  var masks: List<List<List<Mark>>> = [copy mask]
  for row, marks in mask {
    for column, mark in marks {
      if mark is not :shown { continue }

      var with_cell = copy masks
      for edit more_hidden in with_cell { more_hidden[row][column] = :hidden }
      masks.append(with_cell)
    }
  }

  masks
}

// Each cell's highest value less its lowest.
pub fn widths(counts: [List<Int>], mask: [List<Mark>]) -> List<List<Int>> {
  possible_values(counts, mask).map(row => row.map(values => values[values.size - 1] - values[0]))
}

// In reading order.
pub fn guarded_cells(counts: [List<Int>], threshold: Int, mask: [List<Mark>]) -> List<Cell> {
  var cells = List<Cell>()
  for row, marks in mask {
    for column, mark in marks {
      count = counts[row][column]
      if mark is :sensitive or (count != 0 and count < threshold) {
        cells.push(Cell { row, column })
      }
    }
  }

  cells
}

// The figures' positions, found by counting down from the largest. None may be negative.
pub fn largest_first(figures: [Int]) -> List<Size> {
  var rows = List<Size>()
  for value in reverse 0..=figures.sum() {
    for row, figure in figures {
      if figure == value { rows.push(row) }
    }
  }

  rows
}
