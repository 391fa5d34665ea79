import ./audit
import ./links { cells_of }
import ./model
import ./samples { at, mask_of, small_sample }

// The mask once the cheapest loop through the top left cell is hidden.
fn with_loop(counts: [List<Int>], take mask: List<List<Mark>>) -> List<List<Mark>>? {
  found = try cheapest_loop(Spread.new(counts), mask, at(0, 0))
  for cell in cells_of(found.legs) { mask[cell.row][cell.column] = :hidden }
  mask
}

test "it picks the corners with the fewest people" {
  counts: List<List<Int>> = [[2, 50, 10], [60, 70, 80], [12, 90, 11]]
  expect with_loop(counts, mask_of("x.. ... ...")) == mask_of("x.x ... x.x")
}

test "cells that are hidden already are free" {
  counts: List<List<Int>> = [[2, 50, 10], [60, 30, 80], [12, 90, 11]]
  expect with_loop(counts, mask_of("xx. x.. ...")) == mask_of("xx. xx. ...")
}

test "a longer loop wins if it hides fewer people" {
  counts: List<List<Int>> = [[2, 6, 900], [900, 6, 6], [6, 900, 6]]
  expect with_loop(counts, mask_of("x.. ... ...")) == mask_of("xx. .xx x.x")
}

test "a tie goes to the loop with fewer cells" {
  counts: List<List<Int>> = [[2, 6, 900], [900, 6, 6], [6, 18, 6]]
  expect with_loop(counts, mask_of("x.. ... ...")) == mask_of("xx. ... xx.")
}

test "it goes around public cells, or finds nothing" {
  counts = List.filled(3, List.filled(3, 7))
  expect with_loop(counts, mask_of("x.P P.. .P.")) == mask_of("xxP Pxx xPx")
  expect with_loop(counts, mask_of("x.P P.. .PP")) is none
}

test "it passes over zeros that couldn't move" {
  expect with_loop([[2, 0, 40], [9, 0, 40]], mask_of("x.. ...")) == mask_of("x.x x.x")
}

test "one cell may hold nearly all of the largest total" {
  expect with_loop([[1, Int.max_value() - 3], [1, 1]], mask_of("x. ..")) == mask_of("xx xx")
}

test "no mask protects the cell at less cost" (seed: u64) {
  sample = small_sample(seed, "....xP")
  var mask = copy sample.mask
  mask[0][0] = :hidden

  costs = model.masks_hiding_more(mask)
    .filter(more_hidden => not audit.is_exposed(sample.counts, more_hidden, at(0, 0)))
    .map(more_hidden => hidden_cost(sample.counts, more_hidden))
  expect with_loop(sample.counts, mask).map(found => hidden_cost(sample.counts, found))
    == costs.min()
}

fn hidden_cost(counts: [List<Int>], mask: [List<Mark>]) -> (Int, Int) {
  cells = grid.hidden_cells(mask)
  (cells.sum(cell => counts[cell.row][cell.column]), cells.size)
}
