test "an answer has only values that its raw type can hold" {
  wide = [Range { first: -1000, last: -100 }, Range { first: 200, last: 1000 }]
  expect "{Passing<i8>.within(wide)}" == "[-128..=-100]"
  expect "{Passing<u8>.within(wide)}" == "[200..=255]"
  expect Passing<u64>.within(wide[..1]).is_empty()
}

test "joining a list is the same as one union after another" (lists: List<List<(i8, u8)>>) {
  answers = lists.map(list => Passing<i8>.within(list.map(((first, size)) => Range {
    first,
    last: Int(first) + size % 8,
  })))

  var all = Passing<i8>.within([])
  for answer in answers { all = answer.union(all) }
  expect Passing<i8>.union_of(answers) == all
}

test "a float is looked up by its bits" {
  one = Passing<F32>.within([Range { first: 0x3f80_0000, last: 0x3f80_0000 }])
  expect one.has(1.0) and not one.has(-1.0) and not one.has(1.0000001)
}
