// Short ways to write the tables, masks and ranges that the tests use.

import random
import ./grid { Cell, Mark }
import ./range { Range }

pub fn at(row: Size, column: Size) -> Cell { Cell { row, column } }

// Reads a mask such as "x.. .xP", with a word for each row: x is hidden, . shown, P public and
// ? sensitive.
pub fn mask_of(picture: Str) -> List<List<Mark>> {
  picture.words().map(word => word.bytes.map(mark_of))
}

fn mark_of(letter: u8) -> Mark {
  match letter {
    '.' => :shown
    'x' => :hidden
    'P' => :public
    '?' => :sensitive
    else => panic("not a mark")
  }
}

pub fn describe(ranges: [List<Range>]) -> Text {
  ranges.map(row => row.map(describe_range).join(" ")).join(" / ")
}

fn describe_range(range: Range) -> Text {
  if range.low == range.high { "{range.low}" } else { "{range.low}-{range.high}" }
}

pub data Sample { counts: List<List<Int>>, mask: List<List<Mark>> }

// A table that's small enough for the model, with marks that are drawn from `letters`.
pub fn small_sample(seed: u64, letters: Str) -> Sample {
  var rng = random.new(seed)
  shapes = [(1, 3), (3, 1), (2, 2), (2, 4), (4, 2), (3, 3), (3, 3), (3, 4), (4, 3)]
  (row_count, column_count) = shapes[rng.below(shapes.size)]
  draw_sample(edit rng, row_count, column_count, 3, letters)
}

pub fn draw_sample(
  edit rng: random.Rng,
  row_count: Size,
  column_count: Size,
  max_count: Size,
  letters: Str,
) -> Sample {
  Sample {
    counts: List.filled_by(
      row_count,
      _ => List.filled_by(column_count, _ => Int(rng.below(max_count + 1))),
    ),
    mask: List.filled_by(row_count, _ => {
      List.filled_by(column_count, _ => mark_of(letters[rng.below(letters.size)]))
    }),
  }
}
