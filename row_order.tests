// The tests of `row_order`.

import ./grid { InputError, Mark }
import ./model
import ./samples { Sample, at, mask_of, small_sample }
import ./smallcounts { SortKey, protect, row_order }

// The order of a table once it's protected, with a threshold of 5.
fn protected_order(counts: [List<Int>], key: SortKey) -> List<Size> {
  var mask = counts.map(row => row.map(_ => Mark.shown))
  _ = protect(counts, 5, edit mask)
  row_order(counts, mask, key)
}

const counties: List<List<Int>> = [[2, 40, 10], [600, 300, 80], [12, 40, 11], [30, 500, 25]]

test "rows go from largest to smallest, by a column or by their totals" {
  expect protected_order(counties, :column(1)) == [3, 1, 0, 2]
  expect protected_order(counties, :total) == [1, 3, 2, 0]
}

test "zeros and public counts are ordered like any others" {
  counts: List<List<Int>> = [[9, 5], [0, 5], [100, 5], [10, 5]]
  expect row_order(counts, mask_of(".. .. .. P."), :column(0)) == [2, 3, 0, 1]
  expect row_order(counts, mask_of(".. .. .. P."), :column(1)) == [0, 1, 2, 3]
}

test "rows that tie keep their order in a long table" {
  counts: List<List<Int>> = List.filled_by(100, row => [5 + row % 2])
  odd_then_even: List<Size> = List.filled_by(100, place => (2 * place + 1) % 101)
  expect protected_order(counts, each(SortKey.total, SortKey.column(0))) == odd_then_even
}

test "a row's place doesn't give its hidden count away" {
  // The last row's first cell is 30 to 32. By the real counts, it would be below the visible 30
  // only if the small count were 2.
  small = each(1, 2)
  counts: List<List<Int>> = [[small, 2 - small], [30, 50], [32 - small, 38 + small]]
  expect protected_order(counts, :column(0)) == [1, 2, 0]
}

test "a hidden cell that's known to be large is above a smaller visible one" {
  expect row_order([[2, 1], [50, 60], [900, 7]], mask_of("xx .. ?x"), :column(0)) == [2, 1, 0]
}

test "the largest total is ordered exactly" {
  half = Int.max_value() / 2
  expect protected_order([[half], [half + 1]], each(SortKey.total, SortKey.column(0))) == [1, 0]
}

test "a column that the table doesn't have is malformed" {
  column = each(3, -1, Int.max_value(), Int.min_value())
  expect protected_order(counties, :column(column)) fails InputError.no_such_column
}

test "an empty table has totals, but no columns" {
  expect row_order([], [], :total).is_empty()
  expect row_order([[], []], [[], []], :total) == [0, 1]
  expect row_order([], [], :column(0)) fails :no_such_column
}

test "a malformed table has no order, whatever it's ordered by" {
  key = each(SortKey.total, SortKey.column(0), SortKey.column(9))
  expect row_order([[1, 2], [3]], mask_of(".. ."), key) fails :ragged_rows
  expect row_order([[1, 2]], mask_of("."), key) fails :wrong_mask_shape
  expect row_order([[1, -2]], mask_of(".."), key) fails :negative_count(at(0, 1))
  expect row_order([[1, Int.max_value()]], mask_of(".."), key) fails :total_too_large
}

test "a reader who tries every table can work out the order, and rules none out by it" (seed: u64) {
  Sample { counts, mask } = small_sample(seed, "xxx??..P")
  tables = model.consistent_tables(counts, mask)
  by_total = model.largest_first(counts.map(row => row.sum()))
  for other in tables { expect row_order(other, mask, :total) == by_total }

  values = model.possible_values(counts, mask)
  for column in 0..counts[0].size {
    order = model.largest_first(values.map(row => row[column][0]))
    for other in tables { expect row_order(other, mask, :column(column)) == order }

    // It departs from the order of the real counts only if that would have ruled a table out.
    real_orders = tables.map(other => model.largest_first(other.map(row => row[column])))
    if Set.of(real_orders).size == 1 { expect order == real_orders[0] }
  }
}
