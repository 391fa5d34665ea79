test "a table may be empty" {
  validate([], [])
  validate([[], []], [[], []])
}

test "every row has to be as long as the first" {
  expect validate([[1, 2], [3]], [[:shown, :shown], [:shown]]) fails :ragged_rows
  expect validate([[], [3]], [[], [:shown]]) fails :ragged_rows
}

test "the mask has to have the table's shape" {
  expect validate([[1, 2]], []) fails :wrong_mask_shape
  expect validate([[1, 2]], [[:shown]]) fails :wrong_mask_shape
  expect validate([[1, 2]], [[:shown], [:shown]]) fails :wrong_mask_shape
}

test "a negative count is refused, even if it's hidden" {
  expect validate([[1, -2]], [[:shown, each(Mark.all)]]) fails :negative_count(Cell {
    row: 0,
    column: 1,
  })
}

test "the grand total may be as large as an Int, and no larger" {
  validate([[Int.max_value() - 1], [1]], [[:shown], [:shown]])
  expect validate([[Int.max_value()], [1]], [[:shown], [:shown]]) fails :total_too_large
}
