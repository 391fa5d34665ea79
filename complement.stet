// Chooses the complementary cells: those that are hidden only to protect others. Finding the
// cheapest set of them is NP-hard, so this closes the cheapest loop for one cell at a time, and
// then gives back the cells that later loops have made unnecessary.

import ./cheapest { cheapest_loop }
import ./grid { Cell, Mark, hidden_cells, is_hidden, is_well_formed, only_hides_shown_cells }
import ./links { Leg, Links, cells_of }
import ./reader { is_inside }

// No loop that avoids the public cells goes through this one.
pub data NoLoop { cell: Cell }

// Returns the shown cells to hide, so that every hidden cell is on a loop.
pub fn choose(counts: [List<Int>], mask: [List<Mark>]) -> List<Cell> fails NoLoop {
  proved require is_well_formed(counts, mask)
  claim if fails NoLoop { cell } { is_hidden(mask, cell.row, cell.column) }

  var plan = Plan { counts, links: Links.new(mask), dependents: Map() }

  // Hiding a cell never breaks a loop, so no early choice can cause a later failure.
  for cell in hidden_cells(mask) {
    invariant plan.counts == counts and only_hides_shown_cells(mask, plan.links.mask)

    plan.close_loop(cell)
  }

  dearest_first = plan.dependents.keys().sorted_by(extra => -counts[extra.row][extra.column])
  for extra in dearest_first { plan.give_back_if_spare(extra) }

  plan.dependents.keys()
}

type Plan {
  counts: [List<Int>],
  links: Links,
  // Each complementary cell, with the cells whose loops have gone through it. Only those need
  // another look when it's given back.
  dependents: Map<Cell, Set<Cell>>,
}
  claim is_well_formed(@counts, @links.mask)
  claim every _, cells in @dependents {
    every cell in cells { is_inside(@counts, cell) }
  }

fn Plan.close_loop(edit self, cell: Cell) fails NoLoop {
  proved require is_hidden(@links.mask, cell.row, cell.column)
  claim @counts == old @counts and only_hides_shown_cells(old @links.mask, @links.mask)
  claim if fails NoLoop(stuck) { stuck.cell == cell }

  found = @links.any_loop(@counts, cell) else cheapest_loop(@counts, @links.mask, cell)
  legs = found else fail NoLoop { cell }
  for corner in cells_of(legs) {
    if @links.mask[corner.row][corner.column] is :shown {
      @links.hide(corner)
      @dependents[corner] = Set()
    }
  }

  @record_loop(cell, legs)
}

fn Plan.give_back_if_spare(edit self, extra: Cell) {
  cells = @dependents.get(extra)?.keys() else panic("it's a complementary cell")
  @links.show(extra)
  for cell in cells {
    legs = @links.any_loop(@counts, cell) else {
      @links.hide(extra)
      return
    }

    @record_loop(cell, legs)
  }

  _ = @dependents.swap_remove(extra)
}

fn Plan.record_loop(edit self, cell: Cell, legs: [Leg]) {
  proved require is_inside(@counts, cell)

  for corner in cells_of(legs) {
    if edit @dependents.get(corner) is some(cells) { cells.add(cell) }
  }
}
