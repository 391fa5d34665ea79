// Holds the finished mask to what NOTES.md calls inexpensive. The model here lists every loop that
// a table has, and shares no search with the library.

import random
import ./grid { Cell, Mark }
import ./model
import ./samples { Sample, at, draw_sample, mask_of }
import ./smallcounts { Refusal, WidthRefusal, possible_ranges, protect, protect_to_width }

test "of two cells that can't both be spared, the dearer is given back" {
  // The loops hide the 5, 33, 38 and 14. Then either the 33 or the 14 can be shown again.
  var mask = mask_of("... ... ...")
  _ = protect([[5, 2, 39], [2, 33, 38], [2, 14, 2]], 5, edit mask)
  expect mask == mask_of("xx. x.x xxx")
}

test "a mask may be far dearer than the best, unless the office hides cheaper cells first" {
  var counts: List<List<Int>> = [[9000, 8000, 200, 30]]
  counts.grow_by(253, [500, 100, 0, 2])

  var mask = mask_of(".... ".repeat(254))
  _ = protect(counts, 5, edit mask)
  expect mask == mask_of("...." + " .x.x".repeat(253))

  mask = mask_of("..??" + " ..?.".repeat(253))
  ranges = protect(counts, 5, edit mask)
  expect mask == mask_of("..??" + " ..?x".repeat(253))
  expect ranges[1..].all(row => row[3].low == 0 and row[3].high == 2)
}

test "the mask is the one that a plain version of the rule gives" (seed: u64) {
  var rng = random.new(seed)
  for _ in 0..4 {
    Sample { counts, mask } = sample_without_ties(edit rng, 4, 4)
    expect protected_cells(counts, mask) == plain_choice(counts, mask)
  }
}

test "over many tables, the masks hide few more people than the cheapest possible" {
  var rng = random.new(1), chosen = 0, least = 0
  for _ in 0..200 {
    Sample { counts, mask } = draw_sample(edit rng, 3, 4, 99, "......xxxP")
    cells = protected_cells(counts, mask) else continue
    chosen += cost(counts, cells.difference(cells_marked(mask, :hidden))).0
    least += least_people(counts, mask) else panic("the library found a mask")
  }

  // The spec sets no figure. The rule comes to 3.4% more on these tables.
  expect least <= chosen and chosen * 100 <= least * 104
}

test "at greater widths too, the masks hide few more people than the cheapest possible" {
  // The spec sets no figures, so these are what was measured, rounded up.
  (width, overall_percent, worst_percent) = each((10, 104, 167), (50, 105, 167), (100, 103, 186))
  var rng = random.new(1), chosen = 0, least = 0
  for _ in 0..200 {
    Sample { counts, mask } = draw_sample(edit rng, 3, 4, 99, "............??xP")
    var after = copy mask
    _ = protect_to_width(counts, 10, width, edit after) catch WidthRefusal(_) { continue }
    people = added_people(counts, mask, after)
    fewest = least_people_at(counts, width, mask) else panic("the library found a mask")
    expect fewest <= people and people * 100 <= fewest * worst_percent
    chosen += people
    least += fewest
  }

  expect chosen * 100 <= least * overall_percent
}

// The fewest people that any mask adds, if it's to reach every goal with a threshold of 10.
fn least_people_at(counts: [List<Int>], width: Int, mask: [List<Mark>]) -> Int? {
  guarded = model.guarded_cells(counts, 10, mask)
  var required = copy mask
  for cell in guarded { required[cell.row][cell.column] = :hidden }

  most = audited_widths(counts, mask.map(row => row.map(_ => Mark.hidden)))
  for more_hidden in model.masks_hiding_more(required)
      .sorted_by(more_hidden => added_people(counts, mask, more_hidden)) {
    widths = audited_widths(counts, more_hidden)
    if grid.hidden_cells(more_hidden).all(cell => widths[cell.row][cell.column] > 0)
        and guarded.all(
          cell => widths[cell.row][cell.column] >= min(width, most[cell.row][cell.column])
        ) {
      return added_people(counts, mask, more_hidden)
    }
  }

  none
}

fn audited_widths(counts: [List<Int>], mask: [List<Mark>]) -> List<List<Int>> {
  possible_ranges(counts, mask).map(row => row.map(range => range.high - range.low))
}

// The people in the newly hidden cells, apart from the counts below 10.
fn added_people(counts: [List<Int>], before: [List<Mark>], after: [List<Mark>]) -> Int {
  grid.hidden_cells(after)
    .filter(cell => before[cell.row][cell.column] is :shown and counts[cell.row][cell.column] >= 10)
    .sum(cell => counts[cell.row][cell.column])
}

// The cells that are hidden once the office's own are protected, or none if that's refused.
fn protected_cells(counts: [List<Int>], take mask: List<List<Mark>>) -> Set<Cell>? {
  _ = protect(counts, 1, edit mask) catch Refusal(_) { return none }
  cells_marked(mask, :hidden)
}

// Gives each cell in reading order its cheapest loop, and then gives back what it can, dearest
// first.
fn plain_choice(counts: [List<Int>], mask: [List<Mark>]) -> Set<Cell>? {
  loops = all_loops(counts, mask)
  needed = cells_marked(mask, :hidden)
  var hidden = copy needed
  for cell in needed {
    candidates = loops.filter(cells => cells.has(cell)).map(cells => cells.union(hidden))
    hidden = try candidates.min_by(cells => cost(counts, cells))
  }

  added = hidden.difference(needed).keys().sorted_by(cell => counts[cell.row][cell.column])
  for cell in reverse added {
    fewer = hidden.difference(Set.of([cell]))
    if protects(loops, fewer, needed) { hidden = fewer }
  }

  hidden
}

// The fewest people that any safe mask hides, besides those in the office's own cells.
fn least_people(counts: [List<Int>], mask: [List<Mark>]) -> Int? {
  loops = all_loops(counts, mask)
  needed = cells_marked(mask, :hidden)
  model.masks_hiding_more(mask)
    .map(more_hidden => cells_marked(more_hidden, :hidden))
    .filter(hidden => protects(loops, hidden, needed))
    .map(hidden => cost(counts, hidden.difference(needed)).0)
    .min()
}

fn protects(loops: [Set<Cell>], hidden: Set<Cell>, needed: Set<Cell>) -> Bool {
  needed.all(cell => loops.any(cells => cells.has(cell) and hidden.has_all(cells)))
}

fn cost(counts: [List<Int>], cells: Set<Cell>) -> (Int, Int) {
  (cells.keys().sum(cell => counts[cell.row][cell.column]), cells.size)
}

// The cells of each way to move at most one person in every row, and keep the columns' totals.
fn all_loops(counts: [List<Int>], mask: [List<Mark>]) -> List<Set<Cell>> {
  var moves: List<Move> = [Move { from: [], to: [] }]
  for row, marks in mask {
    var longer = copy moves
    for from, from_mark in marks {
      for to, to_mark in marks {
        if from == to or counts[row][from] == 0 { continue }
        if from_mark is :public or to_mark is :public { continue }

        for move in moves {
          if move.from.any(cell => cell.column == from) { continue }
          if move.to.any(cell => cell.column == to) { continue }
          longer.push(Move { from: move.from + [at(row, from)], to: move.to + [at(row, to)] })
        }
      }
    }

    moves = longer
  }

  moves
    .filter(move => move.from.all(from => move.to.any(to => to.column == from.column)))
    .map(move => Set.of(move.from + move.to))
}

data Move { from: List<Cell>, to: List<Cell> }

// In reading order.
fn cells_marked(mask: [List<Mark>], wanted: Mark) -> Set<Cell> {
  var cells = Set<Cell>()
  for row, marks in mask {
    for column, mark in marks {
      if mark == wanted { cells.add(at(row, column)) }
    }
  }

  cells
}

// Each count but one zero has a low bit of its own, so no two sets of cells cost the same.
fn sample_without_ties(edit rng: random.Rng, row_count: Size, column_count: Size) -> Sample {
  var sample = draw_sample(edit rng, row_count, column_count, 20, "..........xxxxP")
  for row, edit counts in sample.counts {
    for column, edit count in counts {
      count = (count << (row_count * column_count)) + (1 << (row * column_count + column))
    }
  }

  sample.counts[rng.below(row_count)][rng.below(column_count)] = 0
  sample
}
