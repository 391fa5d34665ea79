import ./model
import ./samples { Sample, at, describe, mask_of, small_sample }

test "subtraction reveals a cell that's hidden alone" {
  expect describe(possible_ranges([[2, 9], [7, 8]], mask_of("x. .."))) == "2 9 / 7 8"
}

test "a loop's cells can move until one of them is empty" {
  expect describe(possible_ranges([[2, 9], [7, 8]], mask_of("xx xx"))) == "0-9 2-11 / 0-9 6-15"
}

test "two hidden cells in each row and column aren't always enough" {
  ranges = possible_ranges(List.filled(4, List.filled(4, 3)), mask_of("xx.. xxx. ..xx ..xx"))
  expect describe(ranges) == "0-6 0-6 3 3 / 0-6 0-6 3 3 / 3 3 0-6 0-6 / 3 3 0-6 0-6"
}

test "ranges are exact for the largest total" {
  most = Int.max_value() - 6
  ranges = possible_ranges([[most, 1], [2, 3]], mask_of("xx xx"))
  expect ranges[0][0] == Range { low: most - 3, high: most + 1 }
}

test "a malformed table has no ranges" {
  expect possible_ranges([[1, -1]], mask_of("xx")) fails :negative_count(at(0, 1))
}

test "a range holds just the values that a reader finds by trying every table" (seed: u64) {
  sample = small_sample(seed, each("xxxxxx.P", "xxx???.P"))
  ranges = possible_ranges(sample.counts, sample.mask)
  expect ranges.map(row => row.map(values_in)) == model.possible_values(sample.counts, sample.mask)
}

fn values_in(range: Range) -> List<Int> {
  List.filled_by(range.high - range.low + 1, offset => range.low + offset)
}

// The mask that `protect` makes of a picture, with a threshold of 5.
fn protected(counts: [List<Int>], picture: Str) -> List<List<Mark>> {
  var mask = mask_of(picture)
  _ = protect(counts, 5, edit mask)
  mask
}

test "a small count is hidden with the cheapest loop, and the ranges are reported" {
  var mask = mask_of("... ... ...")
  ranges = protect([[2, 50, 10], [60, 70, 80], [12, 90, 11]], 5, edit mask)
  expect mask == mask_of("x.x ... x.x")
  expect describe(ranges) == "0-12 50 0-12 / 60 70 80 / 2-14 90 9-21"
}

test "small means from 1 to just below the threshold" {
  expect protected([[each(1, 4), 9], [9, 9]], ".. ..") == mask_of("xx xx")
  expect protected([[each(0, 5), 9], [9, 9]], ".. ..") == mask_of(".. ..")
}

test "small counts that protect each other need no more" {
  expect protected([[1, 2, 9], [3, 4, 9], [9, 9, 9]], "... ... ...") == mask_of("xx. xx. ...")
}

test "a cell that the office hid is protected too" {
  expect protected([[each(0, 50), 9], [9, 9]], "x. ..") == mask_of("xx xx")
}

test "a sensitive cell is protected like a hidden one, and keeps its mark even if it's small" {
  expect protected([[each(0, 2, 50), 9], [9, 9]], "?. ..") == mask_of("?x xx")
  expect protected([[2, 9, 50], [9, 9, 50]], "..? ..?") == mask_of("x.? x.?")
}

test "zeros are hidden where a loop needs them" {
  expect protected([[2, 0], [0, 9]], ".. ..") == mask_of("xx xx")
}

test "a cell that only joins two loops gets a loop of its own" {
  counts: List<List<Int>> = [[1, 1, 9, 9], [1, 1, 1, 9], [9, 9, 1, 1], [6, 9, 1, 1]]
  expect protected(counts, ".... .... .... ....") == mask_of("xx.. xxx. ..xx x.xx")
}

test "if protection needs a public cell, the mask stays untouched" {
  // The first small count can be protected, and the second can't.
  var mask = mask_of("..P ..P PP.")
  expect protect([[1, 9, 9], [9, 9, 9], [9, 9, 2]], 5, edit mask) fails Refusal {
    cell: Cell { row: 2, column: 2 },
    reason: :needs_public_cell,
  }

  expect mask == mask_of("..P ..P PP.")
}

test "a small count that's public is refused" {
  expect protected([[9, 2], [9, 9]], ".P ..") fails Refusal {
    cell: Cell { row: 0, column: 1 },
    reason: :already_public,
  }
}

test "a cell that the totals give away is refused" {
  expect protected([[2, 9]], "..") fails Refusal { reason: :revealed_by_totals, .. }
  expect protected([[2], [9]], ". .") fails Refusal { reason: :revealed_by_totals, .. }
  expect protected([[2, 9], [0, 0]], ".. .P") fails Refusal { reason: :revealed_by_totals, .. }
  expect protected([[0, 0], [9, 9]], "x. ..") fails Refusal { reason: :revealed_by_totals, .. }
}

test "of several small public counts, a refusal names the first in reading order" {
  // The hidden cell comes before them all, and can't be protected either.
  counts: List<List<Int>> = [[9, 9, 9], [9, 2, 2], [2, 9, 9]]
  expect protected(counts, "xPP .PP P..") fails Refusal {
    cell: Cell { row: 1, column: 1 },
    reason: :already_public,
  }
}

test "of several cells with no loop, a refusal names the first in reading order" {
  // The first row can be protected. The last one's zero would be refused for another reason.
  counts: List<List<Int>> = [[2, 9, 9, 9], [9, 9, 2, 2], [9, 9, 9, 9], [0, 0, 0, 0]]
  expect protected(counts, "..PP PP.. ..PP x...") fails Refusal {
    cell: Cell { row: 1, column: 2 },
    reason: :needs_public_cell,
  }
}

test "a threshold has to be at least 1, which hides nothing" {
  var mask = mask_of(".. ..")
  expect protect([[1, 1], [1, 1]], each(0, -1), edit mask) fails InputError.threshold_below_one
  expect describe(protect([[1, 1], [1, 1]], 1, edit mask)) == "1 1 / 1 1"
}

test "an empty table needs no protection" { expect protected([], "").is_empty() }

test "protecting a protected mask changes nothing" (seed: u64) {
  Sample { counts, mask } = small_sample(seed, "..........xP")
  var once = copy mask
  ranges = protect(counts, 2, edit once) catch Refusal(_) { return }

  var twice = copy once
  expect protect(counts, 2, edit twice) == ranges
  expect twice == once
}

test "a reader who tries every table agrees with each mask and each refusal" (seed: u64) {
  // With many public cells, there are often several cells that a refusal could name.
  Sample { counts, mask } = small_sample(seed, each("..........xP", "...xxPP", "......x?P"))
  var after = copy mask
  ranges = protect(counts, 2, edit after) catch Refusal(refusal) {
    expect after == mask
    expect model_refusal(counts, mask) == refusal
    return
  }

  expect model_refusal(counts, mask) is none

  values = model.possible_values(counts, after)
  expect ranges.map(row => row.map(values_in)) == values
  for row, marks in after {
    for column, mark in marks {
      if counts[row][column] == 1 and mask[row][column] is not :sensitive { expect mark is :hidden }
      if mark is :hidden | :sensitive { expect values[row][column].size >= 2 }
      if mark != mask[row][column] { expect mask[row][column] is :shown and mark is :hidden }
    }
  }
}

// The refusal that NOTES.md asks for with a threshold of 2, if any.
fn model_refusal(counts: [List<Int>], mask: [List<Mark>]) -> Refusal? {
  var refusals = List<Refusal>()
  for row, marks in mask {
    for column, mark in marks {
      if counts[row][column] != 1 and mark is :shown | :public { continue }

      cell = at(row, column)
      if model_reason(counts, mask, cell) is some(reason) {
        refusals.push(Refusal { cell, reason })
      }
    }
  }

  refusals.first_where(refusal => refusal.reason is :already_public) else refusals.first()
}

// Why no mask can protect a cell, or none if one can.
fn model_reason(counts: [List<Int>], mask: [List<Mark>], cell: Cell) -> Reason? {
  if mask[cell.row][cell.column] is :public { return :already_public }

  most_hidden = model.masks_hiding_more(mask).last() else panic("the mask itself is one")
  if model.possible_values(counts, most_hidden)[cell.row][cell.column].size >= 2 { return none }

  blank = List.filled(counts.size, List.filled(counts[0].size, Mark.hidden))
  is_fixed = model.possible_values(counts, blank)[cell.row][cell.column].size == 1
  if is_fixed { :revealed_by_totals } else { :needs_public_cell }
}
