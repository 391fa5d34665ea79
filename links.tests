import ./samples { at, mask_of }

test "four corners make a loop" {
  found = Links.new(mask_of("xx xx")).find_loop([[2, 9], [7, 8]], at(0, 0), each(Direction.all))
  expect found == [Leg { row: 1, entry: 0, exit: 1 }, Leg { row: 0, entry: 1, exit: 0 }]
}

test "three corners don't" {
  links = Links.new(mask_of(each("xx x.", "xx Px", "x. xx", ".x xx")))
  expect links.find_loop([[2, 9], [7, 8]], at(0, 0), each(Direction.all)) is none
}

test "a loop may have more than four cells" {
  links = Links.new(mask_of("xx. .xx x.x"))
  found = links.find_loop([[1, 1, 1], [1, 1, 1], [1, 1, 1]], at(0, 0), each(Direction.all))
  expect found?.size == 3
}

test "a zero is never lowered" {
  links = Links.new(mask_of("xx xx"))
  expect links.find_loop([[2, 0], [7, 8]], at(0, 0), :up) is none
  expect links.find_loop([[2, 0], [7, 8]], at(0, 0), :down) is not none
  expect links.find_loop([[2, 0], [7, 0]], at(0, 0), each(Direction.all)) is none
}

test "a cell that only joins two loops is on neither" {
  links = Links.new(mask_of("xx.. xxx. ..xx ..xx"))
  counts = List.filled(4, List.filled(4, 3))
  expect links.find_loop(counts, at(1, 2), each(Direction.all)) is none
}
