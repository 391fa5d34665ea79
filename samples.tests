// Short ways to write the tables and masks that the tests use.

import ./grid { Cell, Mark }

pub fn at(row: Size, column: Size) -> Cell { Cell { row, column } }

// Reads a mask such as "x.. .xP", with a word for each row: x is hidden, . shown and P public.
pub fn mask_of(picture: Str) -> List<List<Mark>> {
  picture.words().map(word => word.bytes.map(mark_of))
}

fn mark_of(letter: u8) -> Mark {
  match letter {
    '.' => :shown
    'x' => :hidden
    'P' => :public
    else => panic("not a mark")
  }
}
