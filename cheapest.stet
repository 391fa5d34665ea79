// Finds the loop through a cell that costs least to hide, by Dijkstra's algorithm.

part proofs/frontier

import ./grid { Cell, Mark, column_count, column_count_of, is_well_formed, most_hidden }
import ./links { Direction, Leg, Trail, are_movable, is_at_limit, is_loop, is_movable }
import ./reader { is_inside }
import ./spread { Spread }

// What readers lose: the people in the cells that are newly hidden, and to break ties, the cells.
// The search also prices stepping back over the cell that it came by, which an Int might not hold.
pub type Cost { people: i128 = 0, cells: Int = 0 }
  claim 0 <= @people <= @cells * Int.max_value()

Cost is Ordered

pub data PricedLoop { legs: List<Leg>, direction: Direction, cost: Cost }

// The loop lets `cell` go lower in the spread's low table or higher in its high one, and has no
// public cell.
pub fn cheapest_loop(spread: Spread, mask: [List<Mark>], cell: Cell) -> PricedLoop? {
  proved require spread.fits(mask) and is_inside(spread.counts, cell)
  proved require mask[cell.row][cell.column].hides()
  claim never panics
  claim terminates
  claim if result is some(found) {
    is_loop(found.legs, cell) and spread.can_move(found.legs, most_hidden(mask), found.direction)
  }

  claim if result is none { spread.is_stuck(most_hidden(mask), cell) }

  // A shown cell has never moved, so it costs the same in either table.
  up = cheapest_toward(spread.high, mask, cell, :up)
  down = cheapest_toward(spread.low, mask, cell, :down) else return up
  if up is some(found) and found.cost <= down.cost { found } else { down }
}

fn cheapest_toward(
  counts: [List<Int>],
  mask: [List<Mark>],
  cell: Cell,
  direction: Direction,
) -> PricedLoop? {
  proved require is_well_formed(counts, mask) and is_inside(counts, cell)
  proved require mask[cell.row][cell.column].hides()
  claim never panics
  claim terminates
  claim if result is some(found) {
    is_loop(found.legs, cell) and are_movable(found.legs, counts, most_hidden(mask), direction)
  }

  claim if result is none { is_at_limit(counts, most_hidden(mask), cell, direction) }

  if not direction.can_move(counts[cell.row][cell.column]) { return none }

  var trail = Trail.new(counts, cell), frontier = Frontier.new(counts)
  _ = frontier.offer(:row(cell.row), Cost {})
  while frontier.pop_cheapest() is some(Visit { line, cost }) {
    invariant trail.start == cell
      and frontier.is_searching(counts, most_hidden(mask), direction, trail, none)
    decreases counts.size + column_count_of(counts) - frontier.visit_count()

    spec visits = frontier.visit_count()
    match line {
      :row(row) => for column, count in counts[row] {
        invariant trail.start == cell
          and frontier.is_searching(counts, most_hidden(mask), direction, trail, line)
        invariant frontier.visit_count() == visits and frontier.rows[row] is :visited
        invariant every seen in 0..column {
          if (row != cell.row or seen != cell.column)
              and is_movable(counts, most_hidden(mask), row, seen, direction.opposite()) {
            trail.has_column(seen)
          }
        }

        if row == cell.row and column == cell.column { continue }
        next = cost.with_cell(count, mask[row][column], direction.opposite()) else continue
        if frontier.offer(:column(column), next) { trail.reach_column(column, row) }
      }
      :column(column) if column == cell.column => return PricedLoop {
        legs: trail.to_loop(),
        direction,
        cost,
      }
      :column(column) => for row in 0..counts.size {
        invariant trail.start == cell
          and frontier.is_searching(counts, most_hidden(mask), direction, trail, line)
        invariant frontier.visit_count() == visits and frontier.columns[column] is :visited
        invariant every seen in 0..row {
          if is_movable(counts, most_hidden(mask), seen, column, direction) { trail.has_row(seen) }
        }

        // Reading down a column is slow, so this doesn't wait for `offer` to turn the row away.
        if frontier.rows[row] is :visited { continue }

        next = cost.with_cell(counts[row][column], mask[row][column], direction) else continue
        if frontier.offer(:row(row), next) { trail.reach_row(row, column) }
      }
    }
  }

  proof links.cut_is_a_limit(
    counts,
    most_hidden(mask),
    cell,
    direction,
    row => trail.has_row(row),
    column => trail.has_column(column),
  )
  none
}

// The cost of a path with one more cell, or none if that cell can't move in this direction.
fn Cost.with_cell(self, count: Int, mark: Mark, direction: Direction) -> Cost? {
  proved require count >= 0 and @cells < Int.max_value()
  claim never panics

  if not direction.can_move(count) { return none }

  match mark {
    :hidden | :sensitive => self
    :shown => Cost { people: @people + count, cells: @cells + 1 }
    :public => none
  }
}

type Line = row(Size) | column(Size)

data Visit { line: Line, cost: Cost }

// A line that's waiting for its visit has the cost of the cheapest known path to it.
type Progress = unseen | waiting(Cost) | visited

type Frontier { queue: Heap<Visit>, rows: List<Progress>, columns: List<Progress> }
  // A path has at most one cell for each visit so far, so its cost can't overflow.
  claim every visit in @queue.items() {
    @has_seen(visit.line) and visit.cost.cells <= @visit_count()
  }
  // Every line that's waiting is in the queue.
  claim every row, progress in @rows {
    if progress is :waiting(_) {
      any visit in @queue.items() { visit.line is :row(each) and each == row }
    }
  }
  claim every column, progress in @columns {
    if progress is :waiting(_) {
      any visit in @queue.items() { visit.line is :column(each) and each == column }
    }
  }

fn Frontier.new(counts: [List<Int>]) -> Frontier {
  Frontier {
    queue: Heap(),
    rows: List.filled(counts.size, :unseen),
    columns: List.filled(column_count(counts), :unseen),
  }
}

// Returns true if this is the cheapest path to the line so far.
fn Frontier.offer(edit self, line: Line, cost: Cost) -> Bool {
  proved require @has_line(line) and cost.cells <= @visit_count()
  claim never panics
  claim terminates
  claim @visit_count() == (old self).visit_count()
  claim if result {
    not (old self).has_visited(line) and @is_update(old self, line, :waiting(cost))
  } else {
    @has_seen(line) and @rows == old @rows and @columns == old @columns
  }

  match @progress(line) {
    :unseen => {}
    :waiting(best) => if best <= cost { return false }
    :visited => return false
  }

  @queue.push(Visit { line, cost }, is_cheaper)
  match line {
    :row(row) => @rows[row] = :waiting(cost)
    :column(column) => @columns[column] = :waiting(cost)
  }

  true
}

fn Frontier.pop_cheapest(edit self) -> Visit? {
  claim never panics
  claim terminates
  claim if result is some(visit) {
    (old self).has_seen(visit.line)
      and not (old self).has_visited(visit.line)
      and @is_update(old self, visit.line, :visited)
      and @visit_count() == (old self).visit_count() + 1
      and visit.cost.cells < @visit_count()
  } else {
    @rows == old @rows
      and @columns == old @columns
      and (every progress in @rows { progress is not :waiting(_) })
      and every progress in @columns { progress is not :waiting(_) }
  }

  // A line is queued again whenever a cheaper path to it is found.
  while @queue.peek() is some(next) and @progress(next.line) is :visited {
    decreases @queue.size

    @queue.pop(is_cheaper)
  }

  visit = try @queue.pop(is_cheaper)
  match visit.line {
    :row(row) => @rows[row] = :visited
    :column(column) => @columns[column] = :visited
  }

  visit
}

fn Frontier.progress(self, line: Line) -> Progress {
  proved require @has_line(line)

  match line {
    :row(row) => @rows[row]
    :column(column) => @columns[column]
  }
}

fn is_cheaper(a: Visit, b: Visit) -> Bool { a.cost < b.cost }
