import ./model
import ./samples { Sample, mask_of, small_sample }

test "only small and sensitive counts need the width" {
  counts: List<List<Int>> = [[4, 5, 0], [50, 50, 50], [50, 50, 50]]
  expect needed_widths(counts, 5, 7, mask_of("xxx ?x. ...")) == [[7, 1, 1], [7, 1, 1], [1, 1, 1]]
}

test "a county of two people needs no more than it can give" {
  expect needed_widths([[2, 0], [30, 40]], 5, 5, mask_of("x. ?P")) == [[2, 1], [2, 1]]
}

test "a row's and a column's totals may add up to more than an Int holds" {
  most = Int.max_value()
  expect needed_widths([[most - 6, 1], [2, 3]], 1, most, mask_of("?. ..")) == [[4, 1], [1, 1]]
}

test "a goal stops at the width that a reader finds with every cell hidden" (seed: u64) {
  Sample { counts, mask } = small_sample(seed, "?")
  width = each(2, Int.max_value())
  expect needed_widths(counts, 1, width, mask) == model.possible_values(counts, mask)
    .map(row => row.map(values => (values.size - 1).clamp(1, width)))
}
