// Finds the loop through a cell that costs least to hide, by Dijkstra's algorithm.

import ./grid { Cell, Mark, column_count }
import ./links { Direction, Leg, Trail }

// What readers lose: the people in the cells that are newly hidden, and to break ties, the cells.
// The search also prices stepping back over the cell that it came by, which an Int might not hold.
data Cost { people: i128 = 0, cells: Int = 0 }

Cost is Ordered

data PricedLoop { legs: List<Leg>, cost: Cost }

// The loop lets `cell` move one way or the other, and has no public cell.
pub fn cheapest_loop(counts: [List<Int>], mask: [List<Mark>], cell: Cell) -> List<Leg>? {
  candidates = Direction.all.filter_map(direction => cheapest_toward(counts, mask, cell, direction))
  candidates.min_by(candidate => candidate.cost)?.legs
}

fn cheapest_toward(
  counts: [List<Int>],
  mask: [List<Mark>],
  cell: Cell,
  direction: Direction,
) -> PricedLoop? {
  if not direction.can_move(counts[cell.row][cell.column]) { return none }

  var trail = Trail.new(counts, cell), frontier = Frontier.new(counts)
  _ = frontier.offer(:row(cell.row), Cost {})
  while frontier.pop_cheapest() is some(Visit { line, cost }) {
    match line {
      :row(row) => for column, count in counts[row] {
        if row == cell.row and column == cell.column { continue }
        next = cost.with_cell(count, mask[row][column], direction.opposite()) else continue
        if frontier.offer(:column(column), next) { trail.row_before[column] = row }
      }
      :column(column) if column == cell.column => {
        last_row = trail.row_before[column] else panic("the search reached this column")
        return PricedLoop { legs: trail.loop_from(last_row), cost }
      }
      :column(column) => for row in 0..counts.size {
        next = cost.with_cell(counts[row][column], mask[row][column], direction) else continue
        if frontier.offer(:row(row), next) { trail.column_before[row] = column }
      }
    }
  }

  none
}

// The cost of a path with one more cell, or none if that cell can't move in this direction.
fn Cost.with_cell(self, count: Int, mark: Mark, direction: Direction) -> Cost? {
  if not direction.can_move(count) { return none }

  match mark {
    :hidden => self
    :shown => Cost { people: @people + count, cells: @cells + 1 }
    :public => none
  }
}

type Line = row(Size) | column(Size)

data Visit { line: Line, cost: Cost }

// A line that's waiting for its visit has the cost of the cheapest known path to it.
type Progress = unseen | waiting(Cost) | visited

type Frontier { queue: Heap<Visit>, rows: List<Progress>, columns: List<Progress> }

fn Frontier.new(counts: [List<Int>]) -> Frontier {
  Frontier {
    queue: Heap(),
    rows: List.filled(counts.size, :unseen),
    columns: List.filled(column_count(counts), :unseen),
  }
}

// Returns true if this is the cheapest path to the line so far.
fn Frontier.offer(edit self, line: Line, cost: Cost) -> Bool {
  match @progress(line) {
    :unseen => {}
    :waiting(best) => if best <= cost { return false }
    :visited => return false
  }

  @queue.push(Visit { line, cost }, is_cheaper)
  match line {
    :row(row) => @rows[row] = :waiting(cost)
    :column(column) => @columns[column] = :waiting(cost)
  }

  true
}

fn Frontier.pop_cheapest(edit self) -> Visit? {
  loop {
    visit = try @queue.pop(is_cheaper)

    // A line is queued again whenever a cheaper path to it is found.
    if @progress(visit.line) is :visited { continue }

    match visit.line {
      :row(row) => @rows[row] = :visited
      :column(column) => @columns[column] = :visited
    }

    return visit
  }
}

fn Frontier.progress(self, line: Line) -> Progress {
  match line {
    :row(row) => @rows[row]
    :column(column) => @columns[column]
  }
}

fn is_cheaper(a: Visit, b: Visit) -> Bool { a.cost < b.cost }
