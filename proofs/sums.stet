// Facts about sums, which the proofs of cuts and of trades share.

import ../grid { column_count_of, same_shape }
import ../reader { column_total, count_in }

pub proof fn totals_by_index(counts: [List<Int>]) {
  require same_shape(counts, counts)
  claim every row in 0..counts.size {
    range_list(0, column_count_of(counts)).sum(column => count_in(counts, row, column))
      == counts[row].sum()
  }

  claim every column in 0..column_count_of(counts) {
    range_list(0, counts.size).sum(row => count_in(counts, row, column))
      == column_total(counts, column)
  }
}

pub proof fn term_within_sum(size: Int, term: fn(Int) -> Int, at: Int) {
  require 0 <= at < size, every index in 0..size { term(index) >= 0 }
  claim term(at) <= range_list(0, size).sum(term)
}

pub proof fn sum_of_differences(
  size: Int,
  a: fn(Int) -> Int,
  b: fn(Int) -> Int,
  difference: fn(Int) -> Int,
) {
  require every index in 0..size { difference(index) == a(index) - b(index) }
  claim range_list(0, size).sum(difference)
    == range_list(0, size).sum(a) - range_list(0, size).sum(b)
}
