// Why a finished plan gives every cell its width, and leaves every hidden cell in doubt.
//
// Each cell that was hidden to begin with has enough loops. Learning an added cell that's
// kept would narrow one of those, so a reader can't know it already.

part of added_cells

spec fn Plan.is_dependent(self, cell: Cell, added: Cell) -> Bool {
  @dependents.get(added) is some(cells) and cells.has(cell)
}

// Whether the added cells are just the ones that the plan has hidden. That's false while
// one of them is being tried without.
spec fn Plan.hides_its_added_cells(self) -> Bool {
  every cell: Cell {
    @dependents.has(cell)
      == (is_hidden(@links.mask, cell.row, cell.column)
        and not is_hidden(@given, cell.row, cell.column))
  }
}

spec fn Plan.is_for(self, counts: [List<Int>], given: [List<Mark>], widths: [List<Int>]) -> Bool {
  @spread.counts == counts and @given == given and @widths == widths
}

spec fn Plan.has_inputs_of(self, before: Plan) -> Bool {
  @is_for(before.spread.counts, before.given, before.widths)
}

spec fn Plan.relies_on(self, cell: Cell, corner: Cell) -> Bool {
  @supports.has(cell) and @supports[cell].has(corner)
}

spec fn Plan.keeps_supports_of(self, before: Plan) -> Bool {
  every cell: Cell {
    if before.supports.has(cell) { @supports.has(cell) }
  }
}

spec fn Plan.is_essential(self, added: Cell) -> Bool {
  is_essential(@spread.counts, @given, @widths, @links.mask, added)
}

spec fn Plan.is_finished(self) -> Bool {
  @hides_its_added_cells() and every cell: Cell {
    (if is_hidden(@given, cell.row, cell.column) { @supports.has(cell) })
      and if @dependents.has(cell) { @is_essential(cell) }
  }
}

spec fn hides_legs(mask: [List<Mark>], legs: [Leg]) -> Bool {
  every leg in legs {
    is_hidden(mask, leg.row, leg.entry) and is_hidden(mask, leg.row, leg.exit)
  }
}

// Whether showing this cell, alone or with others, would leave one of the given mask's too narrow.
spec fn is_essential(
  counts: [List<Int>],
  given: [List<Mark>],
  widths: [List<Int>],
  mask: [List<Mark>],
  added: Cell,
) -> Bool {
  opaque
  any cell: Cell {
    is_hidden(given, cell.row, cell.column)
      and narrows(counts, mask, added, cell, count_at(widths, cell))
  }
}

// Whether a reader who learned one cell could narrow another to less than this width.
spec fn narrows(
  counts: [List<Int>],
  mask: [List<Mark>],
  learned: Cell,
  cell: Cell,
  width: Int,
) -> Bool {
  every low: List<List<Int>> {
    every high: List<List<Int>> {
      if agrees_at(low, counts, mask, learned) and agrees_at(high, counts, mask, learned) {
        count_at(high, cell) - count_at(low, cell) < width
      }
    }
  }
}

spec fn agrees_at(
  other: [List<Int>],
  counts: [List<Int>],
  mask: [List<Mark>],
  learned: Cell,
) -> Bool {
  opaque
  reader.is_consistent(other, counts, mask)
    and count_at(other, learned) == count_at(counts, learned)
}

proof fn essential_if_narrow_without(
  counts: [List<Int>],
  given: [List<Mark>],
  widths: [List<Int>],
  mask: [List<Mark>],
  without: [List<Mark>],
  added: Cell,
  cell: Cell,
) {
  require is_remarked(without, mask, added, :hidden), is_hidden(given, cell.row, cell.column)
  require not has_width(counts, without, cell, count_at(widths, cell))
  claim is_essential(counts, given, widths, mask, added)

  prove every other: List<List<Int>> {
    if agrees_at(other, counts, mask, added) { reader.is_consistent(other, counts, without) }
  }
}

proof fn still_essential(
  counts: [List<Int>],
  given: [List<Mark>],
  widths: [List<Int>],
  mask: [List<Mark>],
  less_hidden: [List<Mark>],
) {
  require only_hides_shown_cells(less_hidden, mask)
  claim every added: Cell {
    if is_essential(counts, given, widths, mask, added) {
      is_essential(counts, given, widths, less_hidden, added)
    }
  }
}

proof fn planned_cell_has_width(plan: Plan, cell: Cell) {
  require plan.hides_its_added_cells(), plan.supports.has(cell)
  claim has_width(plan.spread.counts, plan.links.mask, cell, count_at(plan.widths, cell))

  prove every corner in plan.supports[cell] {
    is_hidden(plan.links.mask, corner.row, corner.column)
  }
}

proof fn finished_plan_is_safe(plan: Plan) {
  require plan.is_finished()
  claim gives_widths(plan.spread.counts, plan.given, plan.widths, plan.links.mask)
  claim is_safe(plan.spread.counts, plan.links.mask)

  counts = plan.spread.counts
  mask = plan.links.mask
  prove every cell: Cell {
    if is_hidden(plan.given, cell.row, cell.column) {
      has_width(counts, mask, cell, count_at(plan.widths, cell))
    }
  } by {
    planned_cell_has_width(plan, cell)
  }

  prove every cell: Cell {
    if is_hidden(mask, cell.row, cell.column) { is_in_doubt(counts, mask, cell) }
  } by {
    essential_cell_is_in_doubt(counts, plan.given, plan.widths, mask, cell)
  }
}

proof fn finished_plan_has_no_spare_cell(plan: Plan) {
  require plan.is_finished()
  claim has_no_spare_cell(plan.spread.counts, plan.given, plan.widths, plan.links.mask)

  counts = plan.spread.counts
  mask = plan.links.mask
  prove every less_hidden: List<List<Mark>> {
    if only_hides_shown_cells(plan.given, less_hidden)
        and only_hides_shown_cells(less_hidden, mask)
        and gives_widths(counts, plan.given, plan.widths, less_hidden) {
      less_hidden == mask
    }
  } by {
    still_essential(counts, plan.given, plan.widths, mask, less_hidden)
    prove every row in 0..mask.size {
      every column in 0..mask[row].size { less_hidden[row][column] == mask[row][column] }
    } by {
      essential_cell_is_in_doubt(counts, plan.given, plan.widths, less_hidden, Cell { row, column })
    }
  }
}

proof fn essential_cell_is_in_doubt(
  counts: [List<Int>],
  given: [List<Mark>],
  widths: [List<Int>],
  mask: [List<Mark>],
  added: Cell,
) {
  require gives_widths(counts, given, widths, mask)
  claim if is_essential(counts, given, widths, mask, added) {
    is_in_doubt(counts, mask, added) and is_hidden(mask, added.row, added.column)
  }
}
