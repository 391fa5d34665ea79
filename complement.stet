// Chooses the complementary cells: those that are hidden only to protect others. Finding the
// cheapest set of them is NP-hard, so this closes the cheapest loop for one cell at a time, and
// then gives back the cells that later loops have made unnecessary.

part proofs/plan

import ./audit
import ./cheapest { cheapest_loop }
import ./grid {
  Cell, Mark, hidden_cells, is_hidden, is_valid, only_hides_shown_cells, same_shape, widest,
}
import ./links { Leg, Links, cells_of, goes_through, is_loop_either_way, is_remarked }
import ./reader { gives_away, has_no_spare_cell, is_in_doubt, is_inside, is_safe }

// No loop that avoids the public cells goes through this one.
pub data NoLoop { cell: Cell }

// Returns the mask with enough shown cells hidden that every hidden cell is on a loop.
pub fn choose(counts: [List<Int>], mask: [List<Mark>]) -> List<List<Mark>> fails NoLoop {
  proved require is_valid(counts, mask)
  claim never panics
  claim terminates
  claim if succeeds {
    only_hides_shown_cells(mask, result) and is_safe(counts, result)
  }

  claim if succeeds { has_no_spare_cell(counts, mask, result) }
  claim if fails NoLoop { cell } {
    is_hidden(mask, cell.row, cell.column) and not is_in_doubt(counts, widest(mask), cell)
  }

  claim if fails NoLoop { cell } {
    every earlier: Cell {
      if earlier.comes_before(cell) and is_hidden(mask, earlier.row, earlier.column) {
        is_in_doubt(counts, widest(mask), earlier)
      }
    }
  }

  var plan = Plan {
    counts,
    links: Links.new(mask),
    dependents: Map(),
    given: proof_only(mask),
    loops: proof_only(SpecMap<Cell, List<Leg>>()),
  }

  // Hiding a cell never breaks a loop, so no early choice can cause a later failure.
  cells = hidden_cells(mask)
  for at, cell in cells {
    invariant plan.counts == counts and plan.given == mask and plan.hides_its_extras()
    invariant every done in cells[..at] {
      plan.loops.has(done) and is_in_doubt(counts, widest(mask), done)
    }

    plan.close_loop(cell)
    proof audit.loop_leaves_doubt(plan.loops[cell], counts, widest(mask), cell)
  }

  dearest_first = plan.dependents.keys().sorted_by(extra => -counts[extra.row][extra.column])
  for at, extra in dearest_first {
    invariant plan.counts == counts and plan.given == mask and plan.hides_its_extras()
    invariant every cell in cells { plan.loops.has(cell) }
    invariant every later in at..dearest_first.size { plan.dependents.has(dearest_first[later]) }
    invariant every kept: Cell {
      if plan.dependents.has(kept) {
        dearest_first[at..].has(kept) or is_needed(counts, mask, plan.links.mask, kept)
      }
    }

    plan.give_back_if_spare(extra)
  }

  proof finished_plan_is_safe(plan)
  proof finished_plan_has_no_spare_cell(plan)
  plan.links.mask
}

type Plan {
  counts: [List<Int>],
  links: Links,
  // Each complementary cell, with the cells whose loops have gone through it. Only those need
  // another look when it's given back.
  dependents: Map<Cell, Set<Cell>>,
  // The mask that the plan began with, and the latest loop of each of its hidden cells.
  given: ProofOnly<List<List<Mark>>>,
  loops: ProofOnly<SpecMap<Cell, List<Leg>>>,
}
  claim is_valid(@counts, @given) and only_hides_shown_cells(@given, @links.mask)
  claim every extra: Cell {
    if @dependents.has(extra) {
      is_inside(@given, extra) and @given[extra.row][extra.column] is :shown
    }
  }
  claim every extra: Cell {
    every cell: Cell {
      if @is_dependent(cell, extra) { is_hidden(@given, cell.row, cell.column) }
    }
  }
  claim every cell: Cell {
    if @loops.has(cell) {
      is_loop_either_way(@loops[cell], @counts, widest(@given), cell)
    }
  }
  // A cell is a dependent of each complementary cell on its loop.
  claim every cell: Cell {
    every corner: Cell {
      if @loops.has(cell) and goes_through(@loops[cell], corner) {
        is_hidden(@given, corner.row, corner.column) or @is_dependent(cell, corner)
      }
    }
  }

fn Plan.close_loop(edit self, cell: Cell) fails NoLoop {
  proved require @hides_its_extras() and is_hidden(@given, cell.row, cell.column)
  claim never panics
  claim terminates
  claim @counts == old @counts and @given == old @given and @hides_its_extras()
  claim if succeeds { @loops.has(cell) and @keeps_loops_of(old self) }
  claim if fails NoLoop(stuck) {
    stuck.cell == cell and not is_in_doubt(@counts, widest(@given), cell)
  }

  proof grid.same_widest(@given, @links.mask)
  found = @links.any_loop(@counts, cell) else cheapest_loop(@counts, @links.mask, cell)
  legs = found else fail NoLoop { cell }
  prove is_loop_either_way(legs, @counts, widest(@given), cell)
  corners = cells_of(legs)
  for at, corner in corners {
    invariant @counts == old @counts and @given == old @given and @hides_its_extras()
    invariant identical(@loops, old @loops)
    invariant every done in corners[..at] { is_hidden(@links.mask, done.row, done.column) }

    if @links.mask[corner.row][corner.column] is :shown { @add_extra(corner) }
  }

  @record_loop(cell, legs)
}

fn Plan.add_extra(edit self, extra: Cell) {
  proved require @hides_its_extras()
    and is_inside(@given, extra)
    and @links.mask[extra.row][extra.column] is :shown
  claim never panics
  claim @counts == old @counts and @given == old @given and @hides_its_extras()
  claim identical(@loops, old @loops) and is_remarked(old @links.mask, @links.mask, extra, :hidden)

  @links.hide(extra)
  @dependents[extra] = Set()
}

fn Plan.give_back_if_spare(edit self, extra: Cell) {
  proved require @hides_its_extras() and @dependents.has(extra)
  claim never panics
  claim terminates
  claim @counts == old @counts and @given == old @given and @hides_its_extras()
  claim @keeps_loops_of(old self)
  claim every other: Cell {
    other == extra or @dependents.has(other) == (old @dependents).has(other)
  }

  claim if @dependents.has(extra) { is_needed(@counts, @given, @links.mask, extra) }
  claim every kept: Cell {
    if is_needed(@counts, @given, old @links.mask, kept) {
      is_needed(@counts, @given, @links.mask, kept)
    }
  }

  cells = @dependents.get(extra)?.keys() else panic("it's a complementary cell")
  @links.show(extra)
  spec without = @links.mask
  for at, cell in cells {
    invariant @counts == old @counts and @given == old @given and @links.mask == without
    invariant @keeps_loops_of(old self)
    invariant every other: Cell { @dependents.has(other) == (old @dependents).has(other) }
    invariant every other: Cell {
      if @loops.has(other) and goes_through(@loops[other], extra) { cells[at..].has(other) }
    }

    legs = @links.any_loop(@counts, cell) else {
      @links.hide(extra)
      proof needed_if_exposed_without(@counts, @given, @links.mask, without, extra, cell)
      prove @links.mask == old @links.mask
      return
    }

    @record_loop(cell, legs)
  }

  _ = @dependents.swap_remove(extra)
  proof still_needed(@counts, @given, old @links.mask, @links.mask)
}

fn Plan.record_loop(edit self, cell: Cell, legs: [Leg]) {
  proved require is_hidden(@given, cell.row, cell.column)
  proved require is_loop_either_way(legs, @counts, widest(@given), cell)
  proved require every corner: Cell {
    if goes_through(legs, corner) {
      is_hidden(@given, corner.row, corner.column) or @dependents.has(corner)
    }
  }

  claim never panics
  claim @counts == old @counts and @given == old @given and @links.mask == old @links.mask
  claim every other: Cell { @dependents.has(other) == (old @dependents).has(other) }
  claim identical(@loops, (old @loops).with_entry(cell, legs))

  corners = cells_of(legs)
  for at, corner in corners {
    invariant every other: Cell { @dependents.has(other) == (old @dependents).has(other) }
    invariant every done in corners[..at] {
      if @dependents.has(done) { @is_dependent(cell, done) }
    }

    if edit @dependents.get(corner) is some(cells) { cells.add(cell) }
  }

  @loops = proof_only(@loops.with_entry(cell, legs))
}
