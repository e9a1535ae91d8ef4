test "an answer has only values that its raw type can hold" {
  wide = [Range { first: -1000, last: -100 }, Range { first: 200, last: 1000 }]
  expect "{Passing<i8>.within(wide)}" == "[-128..=-100]"
  expect "{Passing<u8>.within(wide)}" == "[200..=255]"
  expect Passing<u64>.within(wide[..1]).is_empty()
}

test "a float is looked up by its bits" {
  one = Passing<F32>.within([Range { first: 0x3f80_0000, last: 0x3f80_0000 }])
  expect one.has(1.0) and not one.has(-1.0) and not one.has(1.0000001)
}
