fn range(first: Point, last: Point) -> Range { Range { first, last } }

fn equal_to(format: Format, limit: F64) -> FloatSet {
  FloatSet.compared(format, limit, Relations { equal: true })
}

const landmarks = [
  -F64.infinity(),
  -1.0,
  -5e-324,
  -0.0,
  0.0,
  5e-324,
  1.0,
  F64.infinity(),
  F64.nan(),
]

test "a comparison's set has the floats that the operators accept" (accepted: Relations) {
  for limit in landmarks {
    set = FloatSet.compared(:f64, limit, accepted)
    for value in landmarks {
      passes = (accepted.less and value < limit)
        or (accepted.equal and value == limit)
        or (accepted.greater and value > limit)
        or (accepted.unordered and (value.is_nan() or limit.is_nan()))
      expect set.has(value) == passes
      expect ranges.contains(merged(set.bit_patterns()), value.bits()) == passes
    }
  }
}

test "an integer halfway between two floats belongs to the even one" {
  expect equal_to(:f16, 2050.0).integers() == [range(2050, 2050)]
  expect equal_to(:f16, 2052.0).integers() == [range(2051, 2053)]
  expect equal_to(:f16, -2052.0).integers() == [range(-2053, -2051)]
}

test "an integer can overflow to infinity" {
  expect equal_to(:f16, F64.infinity()).integers() == [range(65520, highest_point)]
  expect equal_to(:f16, -F64.infinity()).integers() == [range(lowest_point, -65520)]
}

test "no integer rounds to a fraction, or to a float that's beyond 64 bits" {
  expect equal_to(:f64, each(0.5, -5e-324, -1e19, 2e19, 1e300)).integers().is_empty()
}
