import random
import ./audit
import ./model
import ./samples { Sample, describe, mask_of, small_sample }

test "a row's leader hides the same columns, and the most people in them" {
  counts: List<List<Int>> = [[1, 2, 90], [4, 5, 0], [7, 7, 7], [9, 0, 1], [8, 8, 8]]
  expect leaders(counts, mask_of("xx. ?xP xxx xx. x.x")) == [1, 1, 2, 1, 4]
}

test "a twin's ranges are its leader's, cut down to the people that it hides" {
  ranges = audit.ranges([[1, 1], [20, 2], [9, 0], [0, 0]], mask_of("xx xx xx xx"))
  expect describe(ranges) == "0-2 0-2 / 19-22 0-3 / 6-9 0-3 / 0 0"
}

test "twins have the ranges that a reader finds by trying every table" (seed: u64) {
  Sample { counts, mask: patterns } = small_sample(seed, "xxxx??.P")
  var rng = random.new(~seed)
  mask = patterns.map(_ => patterns[rng.below(min(patterns.size, 2))])
  expect audit.ranges(counts, mask)
    == model.possible_values(counts, mask)
      .map(row => row.map(values => Range { low: values[0], high: values[values.size - 1] }))
}
