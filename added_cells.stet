// Chooses the added cells: those that are hidden only to protect others. Finding the cheapest set
// of them is NP-hard, so this closes the cheapest loops for one cell at a time, and then gives back
// the cells that later loops have made unnecessary.

part proofs/plan

import ./cheapest { cheapest_loop }
import ./grid {
  Cell, Mark, hidden_cells, is_hidden, is_valid, most_hidden, only_hides_shown_cells, same_shape,
}
import ./links { Leg, Links, cells_of, goes_through, is_remarked }
import ./reader { count_at, has_width, is_in_doubt, is_inside, is_safe }
import ./spread { Spread, are_enough }

// Names a cell that no mask gives the width that it needs. Every cell could be protected if none
// needed more than `greatest_width`. If that's 0, this is the first cell that has no loop at all.
pub data TooNarrow { cell: Cell, greatest_width: Int }

// Returns the mask with enough shown cells hidden that each of its hidden cells has the width that
// `widths` asks of it.
pub fn choose(counts: [List<Int>], mask: [List<Mark>], widths: [List<Int>]) -> List<List<Mark>>
    fails TooNarrow {
  proved require is_valid(counts, mask) and are_widths(widths, mask)
  claim never panics
  claim terminates
  claim if succeeds {
    only_hides_shown_cells(mask, result)
      and is_safe(counts, result)
      and gives_widths(counts, mask, widths, result)
  }

  claim if succeeds { has_no_spare_cell(counts, mask, widths, result) }
  claim if fails TooNarrow(stuck) { stuck.is_right(counts, mask, widths) }

  var plan = Plan {
    spread: Spread.new(counts),
    widths,
    links: Links.new(mask),
    dependents: Map(),
    given: proof_only(mask),
    supports: proof_only(SpecMap<Cell, List<Cell>>()),
  }

  // Hiding a cell never narrows a range, so no early choice can cause a later failure.
  cells = hidden_cells(mask)
  var stuck: Cell? = none, greatest_width = Int.max_value()
  for at, cell in cells {
    invariant plan.is_for(counts, mask, widths) and plan.hides_its_added_cells()
    invariant every done in cells[..at] {
      has_width(counts, most_hidden(mask), done, min(greatest_width, count_at(widths, done)))
    }

    invariant if stuck is some(first) {
      is_first_too_narrow(counts, mask, widths, first)
        and is_a_limit(counts, mask, widths, greatest_width)
    } else {
      greatest_width == Int.max_value() and every done in cells[..at] { plan.supports.has(done) }
    }

    // Once a cell is stuck, all that's left to learn is whether another is narrower still.
    needed = min(widths[cell.row][cell.column], greatest_width)
    reached = plan.close_loops(cell, needed)
    if reached == 0 { fail TooNarrow { cell, greatest_width: 0 } }
    if reached < needed {
      stuck = stuck else cell
      greatest_width = reached
    }

    if stuck is none {
      proof spread.moved_cells_are_enough(plan.spread, plan.links.mask, cell, needed)
      plan.record_loops(cell)
    }
  }

  if stuck is some(cell) { fail TooNarrow { cell, greatest_width } }

  dearest_first = plan.dependents.keys().sorted_by(added => -counts[added.row][added.column])
  for at, added in dearest_first {
    invariant plan.is_for(counts, mask, widths) and plan.hides_its_added_cells()
    invariant every later in at..dearest_first.size { plan.dependents.has(dearest_first[later]) }
    invariant every kept: Cell {
      if plan.dependents.has(kept) {
        dearest_first[at..].has(kept) or is_essential(counts, mask, widths, plan.links.mask, kept)
      }
    }

    plan.give_back_if_spare(added)
  }

  proof finished_plan_is_safe(plan)
  proof finished_plan_has_no_spare_cell(plan)
  plan.links.mask
}

spec fn are_widths(widths: [List<Int>], mask: [List<Mark>]) -> Bool {
  same_shape(widths, mask) and every cell: Cell {
    if is_inside(mask, cell) { count_at(widths, cell) >= 1 }
  }
}

// Whether `mask` gives each cell that's hidden in `given` the width that it needs.
pub spec fn gives_widths(
  counts: [List<Int>],
  given: [List<Mark>],
  widths: [List<Int>],
  mask: [List<Mark>],
) -> Bool {
  every cell: Cell {
    if is_hidden(given, cell.row, cell.column) {
      has_width(counts, mask, cell, count_at(widths, cell))
    }
  }
}

// Whether a cell would be too narrow if any one or more of those added to `given` were shown again.
pub spec fn has_no_spare_cell(
  counts: [List<Int>],
  given: [List<Mark>],
  widths: [List<Int>],
  mask: [List<Mark>],
) -> Bool {
  every less_hidden: List<List<Mark>> {
    if only_hides_shown_cells(given, less_hidden)
        and only_hides_shown_cells(less_hidden, mask)
        and gives_widths(counts, given, widths, less_hidden) {
      less_hidden == mask
    }
  }
}

pub spec fn TooNarrow.is_right(
  self,
  counts: [List<Int>],
  mask: [List<Mark>],
  widths: [List<Int>],
) -> Bool {
  if @greatest_width == 0 {
    is_first_exposed(counts, mask, @cell)
  } else {
    is_first_too_narrow(counts, mask, widths, @cell)
      and is_greatest_width(counts, mask, widths, @greatest_width)
  }
}

pub spec fn is_first_exposed(counts: [List<Int>], mask: [List<Mark>], cell: Cell) -> Bool {
  is_hidden(mask, cell.row, cell.column)
    and not is_in_doubt(counts, most_hidden(mask), cell)
    and every earlier: Cell {
      if earlier.comes_before(cell) and is_hidden(mask, earlier.row, earlier.column) {
        is_in_doubt(counts, most_hidden(mask), earlier)
      }
    }
}

// Whether it's hidden, and would lack its width whatever else was hidden.
spec fn is_too_narrow(
  counts: [List<Int>],
  mask: [List<Mark>],
  widths: [List<Int>],
  cell: Cell,
) -> Bool {
  is_hidden(mask, cell.row, cell.column)
    and not has_width(counts, most_hidden(mask), cell, count_at(widths, cell))
}

pub spec fn is_first_too_narrow(
  counts: [List<Int>],
  mask: [List<Mark>],
  widths: [List<Int>],
  cell: Cell,
) -> Bool {
  is_too_narrow(counts, mask, widths, cell) and every earlier: Cell {
    if earlier.comes_before(cell) { not is_too_narrow(counts, mask, widths, earlier) }
  }
}

pub spec fn is_greatest_width(
  counts: [List<Int>],
  mask: [List<Mark>],
  widths: [List<Int>],
  width: Int,
) -> Bool {
  is_a_limit(counts, mask, widths, width) and every cell: Cell {
    if is_hidden(mask, cell.row, cell.column) {
      has_width(counts, most_hidden(mask), cell, min(width, count_at(widths, cell)))
    }
  }
}

// Whether some hidden cell needs more than this width, and can't have it.
spec fn is_a_limit(
  counts: [List<Int>],
  mask: [List<Mark>],
  widths: [List<Int>],
  limit: Int,
) -> Bool {
  limit >= 1 and any cell: Cell {
    is_hidden(mask, cell.row, cell.column)
      and count_at(widths, cell) > limit
      and not has_width(counts, most_hidden(mask), cell, limit + 1)
  }
}

type Plan {
  // This is used for one cell after another.
  spread: Spread,
  widths: [List<Int>],
  links: Links,
  // Each added cell, with the cells whose loops have gone through it. Only those need
  // another look when it's given back.
  dependents: Map<Cell, Set<Cell>>,
  // The mask that the plan began with, and the cells on the latest loops of each of its hidden
  // ones.
  given: ProofOnly<List<List<Mark>>>,
  supports: ProofOnly<SpecMap<Cell, List<Cell>>>,
}
  claim is_valid(@spread.counts, @given) and only_hides_shown_cells(@given, @links.mask)
  claim are_widths(@widths, @given)
  claim every added: Cell {
    if @dependents.has(added) {
      is_inside(@given, added) and @given[added.row][added.column] is :shown
    }
  }
  claim every added: Cell {
    every cell: Cell {
      if @is_dependent(cell, added) { is_hidden(@given, cell.row, cell.column) }
    }
  }
  claim every cell: Cell {
    if @supports.has(cell) {
      are_enough(@supports[cell], @spread.counts, cell, count_at(@widths, cell))
    }
  }
  // A cell is a dependent of each added cell on its loops.
  claim every cell: Cell {
    every corner: Cell {
      if @relies_on(cell, corner) {
        is_hidden(@given, corner.row, corner.column) or @is_dependent(cell, corner)
      }
    }
  }

// Hides cells until this one has the width or no more would help, and returns the width that the
// spread has reached.
fn Plan.close_loops(edit self, cell: Cell, width: Int) -> Int {
  proved require @hides_its_added_cells() and is_hidden(@given, cell.row, cell.column)
  claim never panics
  claim terminates
  claim @has_inputs_of(old self)
    and @hides_its_added_cells()
    and identical(@supports, old @supports)
  claim @spread.fits(@links.mask) and result == @spread.gap(cell)
  claim result >= 0 and has_width(@spread.counts, most_hidden(@given), cell, result)
  claim result >= width or not has_width(@spread.counts, most_hidden(@given), cell, result + 1)
  claim result >= min(width, 1) or not is_in_doubt(@spread.counts, most_hidden(@given), cell)

  @spread.reset()
  @spread.widen(@links, cell, width)
  while @spread.width(cell) < width and cheapest_loop(@spread, @links.mask, cell) is some(found) {
    invariant @spread.fits(@links.mask) and @spread.gap(cell) >= 0
    decreases width - @spread.gap(cell)

    spec before = @links.mask
    @hide_loop(found.legs)
    proof spread.still_fits(@spread, before, @links.mask)
    @spread.move_around(found.legs, found.direction, proof_only(@links.mask), proof_only(cell))
    @spread.widen(@links, cell, width)
  }

  proof grid.same_most_hidden(@given, @links.mask)
  proof spread.still_fits(@spread, @links.mask, most_hidden(@given))
  proof spread.gap_is_reached(@spread, most_hidden(@given), cell, @spread.gap(cell))
  proof spread.stuck_gap_is_all(@spread, most_hidden(@given), cell, @spread.gap(cell) + 1)
  proof spread.no_gap_is_no_doubt(@spread, most_hidden(@given), cell)
  @spread.width(cell)
}

fn Plan.hide_loop(edit self, legs: [Leg]) {
  proved require @hides_its_added_cells() and hides_legs(most_hidden(@links.mask), legs)
  claim never panics
  claim @has_inputs_of(old self)
    and @hides_its_added_cells()
    and identical(@supports, old @supports)
  claim identical(@spread, old @spread)
  claim only_hides_shown_cells(old @links.mask, @links.mask) and hides_legs(@links.mask, legs)

  for at, leg in legs {
    invariant @has_inputs_of(old self)
      and @hides_its_added_cells()
      and identical(@supports, old @supports)
    invariant identical(@spread, old @spread)
    invariant only_hides_shown_cells(old @links.mask, @links.mask)
      and hides_legs(@links.mask, legs[..at])

    @hide_if_shown(Cell { row: leg.row, column: leg.entry })
    @hide_if_shown(Cell { row: leg.row, column: leg.exit })
  }
}

fn Plan.hide_if_shown(edit self, added: Cell) {
  proved require @hides_its_added_cells()
    and is_inside(@given, added)
    and @given[added.row][added.column] is not :public
  claim never panics
  claim @has_inputs_of(old self)
    and @hides_its_added_cells()
    and identical(@supports, old @supports)
  claim identical(@spread, old @spread)
  claim only_hides_shown_cells(old @links.mask, @links.mask)
    and is_hidden(@links.mask, added.row, added.column)

  if @links.mask[added.row][added.column] is not :shown { return }

  @links.hide(added)
  @dependents[added] = Set()
}

fn Plan.give_back_if_spare(edit self, added: Cell) {
  proved require @hides_its_added_cells() and @dependents.has(added)
  claim never panics
  claim terminates
  claim @has_inputs_of(old self) and @hides_its_added_cells() and @keeps_supports_of(old self)
  claim every other: Cell {
    other == added or @dependents.has(other) == (old @dependents).has(other)
  }

  claim if @dependents.has(added) { @is_essential(added) }
  claim every kept: Cell {
    if (old self).is_essential(kept) { @is_essential(kept) }
  }

  cells = @dependents.get(added)?.keys() else panic("it's an added cell")
  @links.show(added)
  spec without = @links.mask
  for at, cell in cells {
    invariant @has_inputs_of(old self) and @links.mask == without and @keeps_supports_of(old self)
    invariant every other: Cell { @dependents.has(other) == (old @dependents).has(other) }
    invariant every other: Cell {
      if @relies_on(other, added) { cells[at..].has(other) }
    }

    needed = @widths[cell.row][cell.column]
    @spread.reset()
    @spread.widen(@links, cell, needed)
    if @spread.width(cell) < needed {
      @links.hide(added)
      proof spread.stuck_gap_is_all(@spread, without, cell, needed)
      proof essential_if_narrow_without(
        @spread.counts, @given, @widths, @links.mask, without, added, cell,
      )
      prove @links.mask == old @links.mask
      return
    }

    proof spread.moved_cells_are_enough(@spread, without, cell, needed)
    @record_loops(cell)
  }

  _ = @dependents.swap_remove(added)
  proof still_essential(@spread.counts, @given, @widths, old @links.mask, @links.mask)
}

// Notes that the cell depends on the loops that the spread has used.
fn Plan.record_loops(edit self, cell: Cell) {
  proved require is_hidden(@given, cell.row, cell.column)
  proved require are_enough(@spread.moved, @spread.counts, cell, count_at(@widths, cell))
  proved require every corner in @spread.moved {
    is_hidden(@given, corner.row, corner.column) or @dependents.has(corner)
  }

  claim never panics
  claim @has_inputs_of(old self) and @links.mask == old @links.mask
  claim every other: Cell { @dependents.has(other) == (old @dependents).has(other) }
  claim identical(@supports, (old @supports).with_entry(cell, old @spread.moved))

  for at, corner in @spread.moved {
    invariant every other: Cell { @dependents.has(other) == (old @dependents).has(other) }
    invariant every done in @spread.moved[..at] {
      if @dependents.has(done) { @is_dependent(cell, done) }
    }

    if edit @dependents.get(corner) is some(cells) { cells.add(cell) }
  }

  @supports = proof_only(@supports.with_entry(cell, @spread.moved))
}
