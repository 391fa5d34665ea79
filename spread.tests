import ./model
import ./samples { Sample, at, mask_of, small_sample }

test "a spread uses no more loops than its width needs" {
  counts: List<List<Int>> = [[1, 5, 6], [20, 9, 9]]
  var spread = Spread.new(counts)
  spread.widen(Links.new(mask_of("xxx xxx")), at(0, 0), 6)
  expect spread.low == [[0, 6, 6], [21, 8, 9]] and spread.high == [[6, 0, 6], [15, 14, 9]]
  expect Set.of(spread.moved) == Set.of([at(0, 0), at(0, 1), at(1, 0), at(1, 1)])
}

test "a spread stops at the width that a reader finds, and a reset undoes it" (seed: u64) {
  Sample { counts, mask } = small_sample(seed, "xxxxx?.P")
  values = model.possible_values(counts, mask)
  var spread = Spread.new(counts)
  for cell in grid.hidden_cells(mask) {
    spread.widen(Links.new(mask), cell, Int.max_value())
    expect spread.width(cell) == values[cell.row][cell.column].size - 1

    spread.reset()
    expect spread.low == counts and spread.high == counts
  }
}
