// Hides the small counts in a two-way table, and enough other cells that the published row and
// column totals can't reveal them.

pub module

import ./audit
import ./grid

pub type Cell = grid.Cell
pub type Mark = grid.Mark
pub type InputError = grid.InputError
pub type Range = audit.Range

// For each cell, the least and the most that it could be, for a reader who has the totals and all
// the cells that aren't hidden. The mask needn't be a safe one.
export fn possible_ranges(counts: [List<Int>], mask: [List<Mark>]) -> List<List<Range>>
    fails InputError {
  grid.validate(counts, mask)
  audit.ranges(counts, mask)
}
