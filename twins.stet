// Rows that hide the same columns are twins, as all the wholly hidden counties are. Twins can trade
// their hidden people freely, so the ranges of the one that hides the most give those of the rest.

part proofs/trades

import ./grid { Cell, Mark, column_count_of, is_hidden, is_valid }
import ./moves
import ./proofs/sums
import ./range { Range, is_exact_row }
import ./reader { count_at, count_in, is_consistent, is_possible }

// The number of people in a row's hidden cells.
spec fn hidden_total(counts: [List<Int>], mask: [List<Mark>], row: Int) -> Int {
  opaque
  range_list(0, column_count_of(counts)).sum(column => count_if_hidden(counts, mask, row, column))
}

spec fn count_if_hidden(counts: [List<Int>], mask: [List<Mark>], row: Int, column: Int) -> Int {
  if is_hidden(mask, row, column) { count_in(counts, row, column) } else { 0 }
}

spec fn are_twins(mask: [List<Mark>], row: Size, twin: Size) -> Bool {
  row < mask.size and twin < mask.size and every column in 0..column_count_of(mask) {
    is_hidden(mask, row, column) == is_hidden(mask, twin, column)
  }
}

// Whether `leader` is the row itself, or a twin that hides at least as many people.
pub spec fn can_lead(counts: [List<Int>], mask: [List<Mark>], leader: Size, row: Size) -> Bool {
  are_twins(mask, row, leader)
    and hidden_total(counts, mask, row) <= hidden_total(counts, mask, leader)
}

// For each row, the one that hides the most people of all those that hide the same columns.
pub fn leaders(counts: [List<Int>], mask: [List<Mark>]) -> List<Size> {
  proved require is_valid(counts, mask)
  claim never panics
  claim terminates
  claim result.size == counts.size
  claim every row, leader in result { can_lead(counts, mask, leader, row) }

  patterns = mask.map(marks => marks.map(mark => mark.hides()))
  totals = List.filled_by(counts.size, row => sum_hidden(counts, mask, row))
  largest_alike(patterns, totals)
}

// For each position, the first with the largest total among those that have the same pattern.
fn largest_alike(patterns: [List<Bool>], totals: [Int]) -> List<Size> {
  proved require totals.size == patterns.size
  claim never panics
  claim result.size == patterns.size
  claim every at, best in result {
    best < patterns.size and patterns[best] == patterns[at] and totals[best] >= totals[at]
  }

  var largest = Map<List<Bool>, Size>()
  for at, pattern in patterns {
    invariant every key, best in largest { best < at and patterns[best] == key }
    invariant every done in 0..at {
      largest.get(patterns[done]) is some(best) and totals[best] >= totals[done]
    }

    if largest.get(pattern) is some(best) and totals[best] >= totals[at] { continue }
    largest[pattern] = at
  }

  patterns.map(pattern => largest.get(pattern) else panic("every pattern was added"))
}

// Works out a row's ranges from its leader's.
pub fn follow(
  counts: [List<Int>],
  mask: [List<Mark>],
  row: Size,
  leader: Size,
  leader_ranges: [Range],
) -> List<Range> {
  proved require is_valid(counts, mask) and can_lead(counts, mask, leader, row)
  proved require is_exact_row(leader_ranges, counts, mask, leader)
  claim never panics
  claim terminates
  claim is_exact_row(result, counts, mask, row)

  total = sum_hidden(counts, mask, row)
  fewer = sum_hidden(counts, mask, leader) - total
  var ranges = List<Range>()
  for column, count in counts[row] {
    invariant ranges.size == column

    lead = leader_ranges[column]
    range = if mask[row][column].hides() {
      Range { low: max(lead.low, fewer) - fewer, high: min(lead.high, total) }
    } else {
      Range { low: count, high: count }
    }

    proof follower_is_exact(counts, mask, Cell { row, column }, leader, lead, range)
    ranges.push(range)
  }

  ranges
}

fn sum_hidden(counts: [List<Int>], mask: [List<Mark>], row: Size) -> Int {
  proved require is_valid(counts, mask) and row < counts.size
  claim never panics
  claim result == hidden_total(counts, mask, row) and result >= 0

  var total = 0
  for column, count in counts[row] {
    invariant 0 <= total <= counts[row][..column].sum()

    if mask[row][column].hides() { total += count }
  }

  total
}
