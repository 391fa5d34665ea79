import ./model
import ./samples { at, mask_of, small_sample }

fn describe(ranges: [List<Range>]) -> Text {
  ranges.map(row => row.map(describe_range).join(" ")).join(" / ")
}

fn describe_range(range: Range) -> Text {
  if range.low == range.high { "{range.low}" } else { "{range.low}-{range.high}" }
}

test "subtraction reveals a cell that's hidden alone" {
  expect describe(possible_ranges([[2, 9], [7, 8]], mask_of("x. .."))) == "2 9 / 7 8"
}

test "a loop's cells can move until one of them is empty" {
  expect describe(possible_ranges([[2, 9], [7, 8]], mask_of("xx xx"))) == "0-9 2-11 / 0-9 6-15"
}

test "two hidden cells in each row and column aren't always enough" {
  ranges = possible_ranges(List.filled(4, List.filled(4, 3)), mask_of("xx.. xxx. ..xx ..xx"))
  expect describe(ranges) == "0-6 0-6 3 3 / 0-6 0-6 3 3 / 3 3 0-6 0-6 / 3 3 0-6 0-6"
}

test "ranges are exact for the largest total" {
  most = Int.max_value() - 6
  ranges = possible_ranges([[most, 1], [2, 3]], mask_of("xx xx"))
  expect ranges[0][0] == Range { low: most - 3, high: most + 1 }
}

test "a malformed table has no ranges" {
  expect possible_ranges([[1, -1]], mask_of("xx")) fails :negative_count(at(0, 1))
}

test "a range holds just the values that a reader finds by trying every table" (seed: u64) {
  sample = small_sample(seed, "xxxxxx.P")
  ranges = possible_ranges(sample.counts, sample.mask)
  expect ranges.map(row => row.map(values_in)) == model.possible_values(sample.counts, sample.mask)
}

fn values_in(range: Range) -> List<Int> {
  List.filled_by(range.high - range.low + 1, offset => range.low + offset)
}
