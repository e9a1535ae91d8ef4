fn range(first: Point, last: Point) -> Range { Range { first, last } }

test "ranges that touch or overlap are joined, and those with a gap aren't" {
  jumbled = [range(9, 9), range(4, 7), range(0, 3), range(5, 6)]
  expect merged(jumbled) == [range(0, 7), range(9, 9)]
  expect merged([]).is_empty()
}

test "a range includes both of its ends" {
  point = each(-3..12)
  expect contains([range(-1, 1), range(9, 9)], point) == [-1, 0, 1, 9].has(point)
}

expect "{range(-2, 5)}" == "-2..=5"
