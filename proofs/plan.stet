// Why a finished plan leaves every hidden cell in doubt.
//
// Each cell that was hidden to begin with has a loop. Each complementary cell that's kept would
// give one of those away, so a reader can't know it either.

part of complement

spec fn Plan.is_dependent(self, cell: Cell, extra: Cell) -> Bool {
  @dependents.get(extra) is some(cells) and cells.has(cell)
}

// Whether the complementary cells are just the ones that the plan has hidden. That's false while
// one of them is being tried without.
spec fn Plan.hides_its_extras(self) -> Bool {
  every cell: Cell {
    @dependents.has(cell)
      == (is_hidden(@links.mask, cell.row, cell.column)
        and not is_hidden(@given, cell.row, cell.column))
  }
}

spec fn Plan.keeps_loops_of(self, before: Plan) -> Bool {
  every cell: Cell {
    if before.loops.has(cell) { @loops.has(cell) }
  }
}

spec fn Plan.is_finished(self) -> Bool {
  @hides_its_extras() and every cell: Cell {
    (if is_hidden(@given, cell.row, cell.column) { @loops.has(cell) })
      and if @dependents.has(cell) { is_needed(@counts, @given, @links.mask, cell) }
  }
}

// Whether showing this cell would expose one that's hidden in the given mask.
spec fn is_needed(
  counts: [List<Int>],
  given: [List<Mark>],
  mask: [List<Mark>],
  extra: Cell,
) -> Bool {
  opaque
  any cell: Cell {
    is_hidden(given, cell.row, cell.column) and gives_away(counts, mask, extra, cell)
  }
}

proof fn needed_if_exposed_without(
  counts: [List<Int>],
  given: [List<Mark>],
  mask: [List<Mark>],
  without: [List<Mark>],
  extra: Cell,
  cell: Cell,
) {
  require is_remarked(without, mask, extra, :hidden), is_hidden(given, cell.row, cell.column)
  require not is_in_doubt(counts, without, cell)
  claim is_needed(counts, given, mask, extra)
}

proof fn still_needed(
  counts: [List<Int>],
  given: [List<Mark>],
  mask: [List<Mark>],
  narrower: [List<Mark>],
) {
  require only_hides_shown_cells(narrower, mask)
  claim every extra: Cell {
    if is_needed(counts, given, mask, extra) { is_needed(counts, given, narrower, extra) }
  }
}

proof fn planned_cell_is_in_doubt(plan: Plan, cell: Cell) {
  require plan.hides_its_extras(), plan.loops.has(cell)
  claim is_in_doubt(plan.counts, plan.links.mask, cell)

  legs = plan.loops[cell]
  prove every leg in legs {
    is_hidden(plan.links.mask, leg.row, leg.entry) and is_hidden(plan.links.mask, leg.row, leg.exit)
  } by {
    // The plan has a note of both cells of each leg.
    prove goes_through(legs, Cell { row: leg.row, column: leg.entry })
    prove goes_through(legs, Cell { row: leg.row, column: leg.exit })
  }

  audit.loop_leaves_doubt(legs, plan.counts, plan.links.mask, cell)
}

proof fn finished_plan_is_safe(plan: Plan) {
  require plan.is_finished()
  claim is_safe(plan.counts, plan.links.mask)

  prove every cell: Cell {
    if is_hidden(plan.given, cell.row, cell.column) {
      is_in_doubt(plan.counts, plan.links.mask, cell)
    }
  } by {
    planned_cell_is_in_doubt(plan, cell)
  }
}

proof fn finished_plan_has_no_spare_cell(plan: Plan) {
  require plan.is_finished()
  claim has_no_spare_cell(plan.counts, plan.given, plan.links.mask)

  mask = plan.links.mask
  prove every narrower: List<List<Mark>> {
    if only_hides_shown_cells(plan.given, narrower)
        and only_hides_shown_cells(narrower, mask)
        and is_safe(plan.counts, narrower) {
      narrower == mask
    }
  } by {
    still_needed(plan.counts, plan.given, mask, narrower)
    prove every row in 0..mask.size {
      every column in 0..mask[row].size { narrower[row][column] == mask[row][column] }
    } by {
      needed_cell_is_hidden(plan.counts, plan.given, narrower, Cell { row, column })
    }
  }
}

proof fn needed_cell_is_hidden(
  counts: [List<Int>],
  given: [List<Mark>],
  mask: [List<Mark>],
  extra: Cell,
) {
  require only_hides_shown_cells(given, mask), is_safe(counts, mask)
  claim if is_needed(counts, given, mask, extra) { is_hidden(mask, extra.row, extra.column) }
}
