// Chooses the complementary cells: those that are hidden only to protect others. Finding the
// cheapest set of them is NP-hard, so this closes the cheapest loop for one cell at a time.

import ./cheapest { cheapest_loop }
import ./grid { Cell, Mark, hidden_cells }
import ./links { Links, cells_of }

// No loop that avoids the public cells goes through this one.
pub data NoLoop { cell: Cell }

// Returns the shown cells to hide, so that every hidden cell is on a loop. Hiding a cell never
// breaks a loop, so no early choice can cause a later failure.
pub fn choose(counts: [List<Int>], mask: [List<Mark>]) -> List<Cell> fails NoLoop {
  var links = Links.new(mask), added = List<Cell>()
  for cell in hidden_cells(mask) {
    if links.any_loop(counts, cell) is not none { continue }

    legs = cheapest_loop(counts, links.mask, cell) else fail NoLoop { cell }
    for corner in cells_of(legs) {
      if links.mask[corner.row][corner.column] is :shown {
        links.hide(corner)
        added.push(corner)
      }
    }
  }

  added
}
