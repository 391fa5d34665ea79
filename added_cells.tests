import random
import ./audit
import ./samples { Sample, draw_sample, mask_of }

fn choose_for_two_values(counts: [List<Int>], mask: [List<Mark>]) -> List<List<Mark>> {
  choose(counts, mask, counts.map(row => row.map(_ => 1)))
}

test "a cell gets loops until it has its width, and keeps only those that it needs" {
  (width, picture) = each((6, "xx. xx."), (7, "x.x x.x"), (8, "xxx xxx"))
  expect choose([[1, 5, 6], [20, 9, 9]], mask_of("x.. ..."), [[width, 1, 1], [1, 1, 1]])
    == mask_of(picture)
}

test "the first cell that's too narrow is named, with the width of the narrowest" {
  counts: List<List<Int>> = [[1, 8], [2, 5], [3, 5], [40, 40]]
  expect choose(counts, mask_of("x. x. x. .."), [
    [10, 1],
    [10, 1],
    [10, 1],
    [1, 1],
  ]) fails TooNarrow { cell: Cell { row: 0, column: 0 }, greatest_width: 7 }
}

test "cells that a later loop makes unnecessary are given back" {
  // The 1's cheapest loop is the three 5s. But the 2 needs both 50s, which protect the 1 as well.
  counts: List<List<Int>> = [[1, 5, 50], [5, 5, 90], [50, 90, 2]]
  expect choose_for_two_values(counts, mask_of("x.. ... ..x")) == mask_of("x.x ... x.x")
}

test "the chosen cells are enough, and none of them can be spared" (seed: u64) {
  var rng = random.new(seed)
  Sample { counts, mask } = draw_sample(edit rng, 8, 7, 9, each("........xP", "....xPPPP"))
  more_hidden = choose_for_two_values(counts, mask) catch stuck {
    var most_hidden_mask = copy mask
    for edit row in most_hidden_mask {
      for edit mark in row {
        if mark is :shown { mark = :hidden }
      }
    }

    expect audit.is_exposed(counts, most_hidden_mask, stuck.cell)
    return
  }

  expect are_protected(counts, more_hidden, hidden_cells(more_hidden))

  for added in hidden_cells(more_hidden) {
    if mask[added.row][added.column] is :hidden { continue }

    var less_hidden = copy more_hidden
    less_hidden[added.row][added.column] = :shown
    expect not are_protected(counts, less_hidden, hidden_cells(mask))
  }
}

fn are_protected(counts: [List<Int>], mask: [List<Mark>], cells: [Cell]) -> Bool {
  ranges = audit.ranges(counts, mask)
  cells.all(cell => ranges[cell.row][cell.column].has_two_values())
}
