// Protecting a table to a width, on tables worked by hand. The threshold is 5.

import ./grid { Cell, InputError, Mark }
import ./samples { at, describe, mask_of }
import ./smallcounts { Range, Reason, WidthRefusal, possible_ranges, protect_to_width }

data Answer { mask: List<List<Mark>>, ranges: List<List<Range>>, short_cells: List<Cell> }

fn accepted(counts: [List<Int>], picture: Str, width: Int) -> Answer {
  var mask = mask_of(picture)
  protection = protect_to_width(counts, 5, width, edit mask)
  Answer { mask, ranges: protection.ranges, short_cells: protection.short_cells }
}

// The cell, the reason and the greatest width.
fn refused(counts: [List<Int>], picture: Str, width: Int) -> (Cell, Reason, Int)? {
  var mask = mask_of(picture)
  _ = protect_to_width(counts, 5, width, edit mask) catch WidthRefusal { refusal, greatest_width } {
    expect mask == mask_of(picture)
    return (refusal.cell, refusal.reason, greatest_width)
  }

  none
}

const two_counties: List<List<Int>> = [[1, 5, 6], [20, 9, 9]]

test "one wide loop replaces a cheaper one that's too narrow" {
  answer = accepted(two_counties, "... ...", 7)
  expect answer.mask == mask_of("x.x x.x") and answer.short_cells.is_empty()
  expect answer.ranges[0][0] == Range { low: 0, high: 7 }
}

test "loops add up, and a cell is short once the totals allow no more" {
  width = each(8, 12, 13, Int.max_value())
  answer = accepted(two_counties, "... ...", width)
  expect answer.mask == mask_of("xxx xxx")
  expect answer.ranges[0][0] == Range { low: 0, high: 12 }
  if width <= 12 {
    expect answer.short_cells.is_empty()
  } else {
    expect answer.short_cells == [at(0, 0)]
  }
}

test "a width has to be at least 1" {
  var mask = mask_of("... ...")
  width = each(0, -1, Int.min_value())
  expect protect_to_width(two_counties, 5, width, edit mask) fails InputError.width_below_one
  expect mask == mask_of("... ...")
}

test "a width that needs a public cell is refused" {
  answer = accepted(two_counties, "..P ...", 6)
  expect answer.mask == mask_of("xxP xx.")
  expect answer.ranges[0][0] == Range { low: 0, high: 6 }
  expect refused(two_counties, "..P ...", 7) == (at(0, 0), :needs_public_cell, 6)
}

test "the greatest width is the table's, and not that of the cell that's named" {
  counts: List<List<Int>> = [[1, 8, 30], [2, 5, 30], [40, 40, 40]]
  expect refused(counts, "..P ..P ...", 10) == (at(0, 0), :needs_public_cell, 7)
  expect refused(counts, "..P ..P ...", 8) == (at(1, 0), :needs_public_cell, 7)

  answer = accepted(counts, "..P ..P ...", 7)
  expect answer.mask == mask_of("xxP xxP xx.")
  expect answer.ranges[0][0] == Range { low: 0, high: 9 }
  expect answer.ranges[1][0] == Range { low: 0, high: 7 }
}

test "a sensitive cell gets the width, and one that's only hidden doesn't" {
  counts: List<List<Int>> = [[7, 5, 6], [20, 0, 0]]
  sensitive = accepted(counts, "?.. ...", 7)
  expect sensitive.mask == mask_of("?xx xxx") and sensitive.short_cells.is_empty()
  expect describe(sensitive.ranges) == "7-18 0-5 0-6 / 9-20 0-5 0-6"
  expect possible_ranges(counts, sensitive.mask) == sensitive.ranges

  hidden = accepted(counts, "x.. ...", 7)
  expect hidden.mask == mask_of("xx. xx.") and hidden.short_cells.is_empty()
  expect hidden.ranges[0][0] == Range { low: 7, high: 12 }
}

test "a cell that its total limits is short and not refused, even beside a public cell" {
  answer = accepted([[2, 0, 0], [30, 40, 50]], each("..P ...", "xxP xx."), 5)
  expect answer.mask == mask_of("xxP xx.") and answer.short_cells == [at(0, 0)]
  expect describe(answer.ranges) == "0-2 0-2 0 / 30-32 38-40 50"
}

test "a table that no width suits is refused as it is without one" {
  expect refused([[1, 5, 6], [20, 9, 3]], "..P ..P", 7) == (at(1, 2), :already_public, 0)
  expect refused([[1, 5, 6]], "...", 7) == (at(0, 0), :revealed_by_totals, 0)

  // The 1 is too narrow, and comes first, but the hidden 9 has no loop at all.
  expect refused(two_counties, "..P ..x", 7) == (at(1, 2), :needs_public_cell, 0)
}

test "huge counts and widths take no more loops than small ones" {
  unit = 1_000_000_000_000_000
  answer = accepted([[1, 5 * unit, 6 * unit], [20 * unit, 9 * unit, 9 * unit]], "... ...", 6 * unit)
  expect answer.mask == mask_of("x.x x.x")
  expect answer.ranges[0][0] == Range { low: 0, high: 6_000_000_000_000_001 }
}

test "an empty table suits any width" {
  expect accepted([], "", 7) == Answer { mask: [], ranges: [], short_cells: [] }
}
