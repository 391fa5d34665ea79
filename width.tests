// Protecting a table to a width, first on tables worked by hand with a threshold of 5, and then
// against the slow model.

import random
import ./grid { Cell, InputError, Mark, hidden_cells }
import ./model
import ./samples { Sample, at, describe, draw_sample, mask_of, small_sample }
import ./smallcounts {
  Range, Reason, Refusal, WidthRefusal, possible_ranges, protect, protect_to_width,
}

data Answer { mask: List<List<Mark>>, ranges: List<List<Range>>, short_cells: List<Cell> }

fn accepted(counts: [List<Int>], picture: Str, width: Int) -> Answer {
  var mask = mask_of(picture)
  protection = protect_to_width(counts, 5, width, edit mask)
  Answer { mask, ranges: protection.ranges, short_cells: protection.short_cells }
}

// The cell, the reason and the greatest width.
fn refused(counts: [List<Int>], picture: Str, width: Int) -> (Cell, Reason, Int)? {
  var mask = mask_of(picture)
  _ = protect_to_width(counts, 5, width, edit mask) catch WidthRefusal { refusal, greatest_width } {
    expect mask == mask_of(picture)
    return (refusal.cell, refusal.reason, greatest_width)
  }

  none
}

const two_counties: List<List<Int>> = [[1, 5, 6], [20, 9, 9]]

test "one wide loop replaces a cheaper one that's too narrow" {
  answer = accepted(two_counties, "... ...", 7)
  expect answer.mask == mask_of("x.x x.x") and answer.short_cells.is_empty()
  expect answer.ranges[0][0] == Range { low: 0, high: 7 }
}

test "loops add up, and a cell is short once the totals allow no more" {
  width = each(8, 12, 13, Int.max_value())
  answer = accepted(two_counties, "... ...", width)
  expect answer.mask == mask_of("xxx xxx")
  expect answer.ranges[0][0] == Range { low: 0, high: 12 }
  if width <= 12 {
    expect answer.short_cells.is_empty()
  } else {
    expect answer.short_cells == [at(0, 0)]
  }
}

test "a width has to be at least 1" {
  var mask = mask_of("... ...")
  width = each(0, -1, Int.min_value())
  expect protect_to_width(two_counties, 5, width, edit mask) fails InputError.width_below_one
  expect mask == mask_of("... ...")
}

test "a width that needs a public cell is refused" {
  answer = accepted(two_counties, "..P ...", 6)
  expect answer.mask == mask_of("xxP xx.")
  expect answer.ranges[0][0] == Range { low: 0, high: 6 }
  expect refused(two_counties, "..P ...", 7) == (at(0, 0), :needs_public_cell, 6)
}

test "the greatest width is the table's, and not that of the cell that's named" {
  counts: List<List<Int>> = [[1, 8, 30], [2, 5, 30], [40, 40, 40]]
  expect refused(counts, "..P ..P ...", 10) == (at(0, 0), :needs_public_cell, 7)
  expect refused(counts, "..P ..P ...", 8) == (at(1, 0), :needs_public_cell, 7)

  answer = accepted(counts, "..P ..P ...", 7)
  expect answer.mask == mask_of("xxP xxP xx.")
  expect answer.ranges[0][0] == Range { low: 0, high: 9 }
  expect answer.ranges[1][0] == Range { low: 0, high: 7 }
}

test "a sensitive cell gets the width, and one that's only hidden doesn't" {
  counts: List<List<Int>> = [[7, 5, 6], [20, 0, 0]]
  sensitive = accepted(counts, "?.. ...", 7)
  expect sensitive.mask == mask_of("?xx xxx") and sensitive.short_cells.is_empty()
  expect describe(sensitive.ranges) == "7-18 0-5 0-6 / 9-20 0-5 0-6"
  expect possible_ranges(counts, sensitive.mask) == sensitive.ranges

  hidden = accepted(counts, "x.. ...", 7)
  expect hidden.mask == mask_of("xx. xx.") and hidden.short_cells.is_empty()
  expect hidden.ranges[0][0] == Range { low: 7, high: 12 }
}

test "a cell that its total limits is short and not refused, even beside a public cell" {
  answer = accepted([[2, 0, 0], [30, 40, 50]], each("..P ...", "xxP xx."), 5)
  expect answer.mask == mask_of("xxP xx.") and answer.short_cells == [at(0, 0)]
  expect describe(answer.ranges) == "0-2 0-2 0 / 30-32 38-40 50"
}

test "a table that no width suits is refused as it is without one" {
  expect refused([[1, 5, 6], [20, 9, 3]], "..P ..P", 7) == (at(1, 2), :already_public, 0)
  expect refused([[1, 5, 6]], "...", 7) == (at(0, 0), :revealed_by_totals, 0)

  // The 1 is too narrow, and comes first, but the hidden 9 has no loop at all.
  expect refused(two_counties, "..P ..x", 7) == (at(1, 2), :needs_public_cell, 0)
}

test "huge counts and widths take no more loops than small ones" {
  unit = 1_000_000_000_000_000
  answer = accepted([[1, 5 * unit, 6 * unit], [20 * unit, 9 * unit, 9 * unit]], "... ...", 6 * unit)
  expect answer.mask == mask_of("x.x x.x")
  expect answer.ranges[0][0] == Range { low: 0, high: 6_000_000_000_000_001 }
}

test "an empty table suits any width" {
  expect accepted([], "", 7) == Answer { mask: [], ranges: [], short_cells: [] }
}

test "a reader who tries every table agrees with each answer at a width" (seed: u64) {
  Sample { counts, mask } = small_sample(seed, each("..........x?", "......?P"))
  width = 2 + Int(seed % 5)
  var after = copy mask
  protection = protect_to_width(counts, 2, width, edit after) catch WidthRefusal(refusal) {
    expect after == mask
    expect model_refusal(counts, width, mask) == refusal
    return
  }

  expect model_refusal(counts, width, mask) is none
  expect model_protects(counts, width, after, hidden_cells(after))
  expect protection.ranges == possible_ranges(counts, after)

  widths = model.widths(counts, after)
  guarded = model.guarded_cells(counts, 2, mask)
  expect protection.short_cells == guarded.filter(cell => widths[cell.row][cell.column] < width)

  for row, marks in mask {
    for column, mark in marks {
      if after[row][column] == mark { continue }
      expect mark is :shown and after[row][column] is :hidden

      var less_hidden = copy after
      less_hidden[row][column] = :shown
      expect not model_protects(counts, width, less_hidden, guarded + hidden_cells(mask))
    }
  }
}

test "protecting the result again, at the same width or less, changes nothing" (seed: u64) {
  var rng = random.new(seed)
  Sample { counts, mask } = draw_sample(edit rng, 6, 5, 40, "..........x?")
  var once = copy mask
  protection = protect_to_width(counts, 5, 60, edit once) catch WidthRefusal(_) { return }

  var twice = copy once
  expect protect_to_width(counts, 5, each(1, 25, 60), edit twice).ranges == protection.ranges
  expect twice == once
}

test "a refused table is accepted at the greatest width, and not one above it" {
  var rng = random.new(1), refusals = 0
  for _ in 0..500 {
    Sample { counts, mask } = draw_sample(edit rng, 5, 4, 40, "..........x?PP")
    greatest = greatest_width(counts, Int.max_value(), mask) else continue
    expect greatest_width(counts, greatest + 1, mask) == greatest
    if greatest == 0 { continue }

    expect greatest_width(counts, greatest, mask) is none
    refusals += 1
  }

  expect refusals > 100
}

// None if the table is accepted.
fn greatest_width(counts: [List<Int>], width: Int, take mask: List<List<Mark>>) -> Int? {
  _ = protect_to_width(counts, 5, width, edit mask) catch WidthRefusal(refusal) {
    return refusal.greatest_width
  }

  none
}

// The rest is NOTES.md's rules for a threshold of 2, in terms of the slow model.

fn cells_under_goal(counts: [List<Int>], width: Int, mask: [List<Mark>]) -> List<Cell> {
  widths = model.widths(counts, mask)
  most = model.widths(counts, mask.map(row => row.map(_ => Mark.hidden)))
  model.guarded_cells(counts, 2, mask).filter(cell => {
    widths[cell.row][cell.column] < min(width, most[cell.row][cell.column])
  })
}

// Whether the guarded cells reach their goals, and these cells have two values.
fn model_protects(counts: [List<Int>], width: Int, mask: [List<Mark>], cells: [Cell]) -> Bool {
  widths = model.widths(counts, mask)
  cells.all(cell => widths[cell.row][cell.column] > 0)
    and cells_under_goal(counts, width, mask).is_empty()
}

fn model_refusal(counts: [List<Int>], width: Int, take mask: List<List<Mark>>) -> WidthRefusal? {
  _ = protect(counts, 2, edit mask) catch Refusal(refusal) {
    return WidthRefusal { refusal, greatest_width: 0 }
  }

  most_hidden = mask.map(row => row.map(mark => if mark is :shown { Mark.hidden } else { mark }))
  cell = try cells_under_goal(counts, width, most_hidden).first()
  var greatest = width - 1
  while not cells_under_goal(counts, greatest, most_hidden).is_empty() { greatest -= 1 }

  WidthRefusal { refusal: Refusal { cell, reason: :needs_public_cell }, greatest_width: greatest }
}
