const infinity = F32.infinity()

test "a scaled, offset and narrowed reading passes just where the original code does" {
  too_hot = Chain<u16, F64>.new().multiply(0.1).add(-40.0).to_f32().passing(:greater(25.3))
  expect "{too_hot}" == "[654..=65535]"
  for raw in 0..=0xffff {
    expect too_hot.has(u16(raw)) == (F32(F64(raw) * 0.1 + -40.0) > 25.3)
  }
}

test "the boundary isn't where it is on paper" {
  // On paper 3 * 0.1 is 0.3, so the first reading above that would be 4.
  expect "{Chain<u8, F64>.new().multiply(0.1).passing(:greater(0.3))}" == "[3..=255]"
}

test "a negative multiplier turns the range around" {
  expect "{Chain<i8, F32>.new().multiply(-0.5).passing(:at_least(10.0))}" == "[-128..=-20]"
}

test "a test that nothing can pass has no ranges" {
  chain = Chain<F32, F32>.new()
  expect chain.passing(:greater(infinity)).is_empty()
  expect chain.passing(:equal(F32.nan())).is_empty()
  expect chain.multiply(0.0).passing(:greater(0.0)).is_empty()
  expect chain.to_f64().passing(:equal(0.1)).is_empty()
  expect Chain<u8, F32>.new().multiply(2.0).passing(:equal(7.0)).ranges == []
}

test "an even result keeps both of its ties, and an odd one neither" {
  chain = Chain<i32, F32>.new().add(16_777_216.0)
  expect "{chain.passing(:equal(16_777_220.0))}" == "[3..=5]"
  expect "{chain.passing(:equal(16_777_222.0))}" == "[6..=6]"
}

test "the ends of the 64-bit integers round like any others" {
  top = Chain<u64, F64>.new().passing(:equal(18_446_744_073_709_551_616.0))
  expect top.ranges == [Range { first: u64.max_value() - 1023, last: u64.max_value() }]
  bottom = Chain<Int, F64>.new().passing(:equal(-9_223_372_036_854_775_808.0))
  expect bottom.ranges == [Range { first: Int.min_value(), last: Int.min_value() + 512 }]
}

test "narrowing overflows half a step past the largest float" {
  overflows = Chain<F32, F32>.new().to_f16().to_f32().passing(:equal(infinity))
  expect overflows.ranges == [Range { first: F32(65520.0).bits(), last: infinity.bits() }]
}

test "narrowing twice differs from narrowing once" {
  raw = 1.0 + 1.0 / 2048.0 + 1e-12
  above_one = Test.greater(F16.from_f32(1.0))
  expect Chain<F64, F64>.new().to_f16().passing(above_one).has(raw)
  expect not Chain<F64, F64>.new().to_f32().to_f16().passing(above_one).has(raw)
}

test "a fused multiply-add rounds once" {
  chain = Chain<u8, F64>.new()
  expect "{chain.multiply(0.1).subtract(1.0).passing(:greater(0.0))}" == "[11..=255]"
  expect "{chain.mul_add(0.1, -1.0).passing(:greater(0.0))}" == "[10..=255]"
}

test "the smallest offset breaks a tie in a huge product" {
  // Three times this factor is exactly halfway between two floats.
  factor = (1.0 + F64.epsilon()).ldexp(1000)
  limit = Test.at_least(3.0 * factor)
  expect "{Chain<u8, F64>.new().mul_add(factor, 0.0).passing(limit)}" == "[3..=255]"
  expect "{Chain<u8, F64>.new().mul_add(factor, -5e-324).passing(limit)}" == "[4..=255]"
}

test "an undefined result passes only is_nan and not_equal" {
  chain = Chain<i8, F32>.new().multiply(infinity)
  expect "{chain.passing(:is_nan)}" == "[0..=0]"
  expect "{chain.passing(:at_most(infinity))}" == "[-128..=-1, 1..=127]"
  expect "{chain.passing(:not_equal(infinity))}" == "[-128..=0]"
  expect "{chain.subtract_from(infinity).passing(:is_nan)}" == "[0..=127]"
}

test "a raw float's ranges have every NaN's bits or none of them" {
  expect Chain<F32, F64>.new().negate().passing(:is_nan).ranges == [
    Range { first: 0x7f80_0001, last: 0x7fff_ffff },
    Range { first: 0xff80_0001, last: 0xffff_ffff },
  ]
}

test "dividing by ten differs from multiplying by a tenth" {
  expect "{Chain<u8, F64>.new().divide(10.0).passing(:equal(0.3))}" == "[3..=3]"
  expect Chain<u8, F64>.new().multiply(0.1).passing(:equal(0.3)).is_empty()
}

test "a division by zero goes by the zero's sign" {
  chain = Chain<i8, F32>.new()
  expect "{chain.divide(-0.0).passing(:equal(infinity))}" == "[-128..=-1]"
  expect "{chain.divide_into(1.0).passing(:greater(0.0))}" == "[0..=127]"
  expect "{chain.negate().divide_into(1.0).passing(:greater(0.0))}" == "[-128..=-1]"
  expect "{chain.negate().add(0.0).divide_into(1.0).passing(:greater(0.0))}" == "[-128..=0]"
  expect "{chain.subtract_from(5.0).divide_into(1.0).passing(:equal(infinity))}" == "[5..=5]"
}

test "a result that underflows keeps its sign" {
  vanished = Chain<i8, F64>.new().multiply(1e-300).to_f32()
  expect "{vanished.passing(:equal(0.0))}" == "[-128..=127]"
  expect "{vanished.divide_into(1.0).passing(:less(0.0))}" == "[-128..=-1]"
}

test "a square root is undefined below zero, but not at -0" {
  root = Chain<i8, F32>.new().negate().sqrt()
  expect "{root.passing(:is_nan)}" == "[1..=127]"
  expect "{root.passing(:at_most(3.0))}" == "[-9..=0]"
}

test "each absolute value can double the ranges" {
  near_fifty = Chain<i8, F32>.new().abs().subtract(50.0).abs().passing(:equal(2.0))
  expect "{near_fifty}" == "[-52..=-52, -48..=-48, 48..=48, 52..=52]"
}

test "two limits make a band" {
  chain = Chain<i16, F32>.new().multiply(0.25)
  inside = chain.passing(:at_least(-1.0)).intersection(chain.passing(:less(2.0)))
  outside = chain.passing(:less(-1.0)).union(chain.passing(:at_least(2.0)))
  expect "{inside}" == "[-4..=7]"
  expect "{outside}" == "[-32768..=-5, 8..=32767]"
  expect inside.complement() == outside and inside.intersection(outside).is_empty()
}

test "the complement of a comparison has the undefined results" {
  root = Chain<i8, F32>.new().sqrt()
  expect "{root.passing(:at_least(3.0))}" == "[9..=127]"
  expect "{root.passing(:less(3.0)).complement()}" == "[-128..=-1, 9..=127]"
}

test "combined answers keep the bits of every NaN, which `has` can't tell apart" {
  chain = Chain<F32, F32>.new()
  (numbers, nans) = (chain.passing(:at_most(infinity)), chain.passing(:is_nan))
  expect numbers.complement() == nans
  expect numbers.union(nans).ranges == [Range { first: 0, last: 0xffff_ffff }]
  expect chain.passing(:not_equal(1.0)).intersection(nans) == nans
}

test "rounding to the digits on display moves the boundary" {
  celsius = Chain<u16, F32>.new().multiply(0.01).subtract(40.0)
  displayed = celsius.multiply(10.0).round().divide(10.0)
  expect "{celsius.passing(:greater(25.3))}" == "[6531..=65535]"
  expect "{displayed.passing(:greater(25.3))}" == "[6536..=65535]"
  expect "{displayed.passing(:equal(30.7))}" == "[7065..=7074]"
}

test "each way of rounding has its own readings" {
  quarters = Chain<i8, F32>.new().divide(4.0)
  expect "{quarters.floor().passing(:equal(-2.0))}" == "[-8..=-5]"
  expect "{quarters.ceil().passing(:equal(-2.0))}" == "[-11..=-8]"
  expect "{quarters.trunc().passing(:equal(-2.0))}" == "[-11..=-8]"
  expect "{quarters.round().passing(:equal(-2.0))}" == "[-9..=-6]"
  expect "{quarters.round_half_even().passing(:equal(-2.0))}" == "[-10..=-6]"
}

test "a number that rounds to zero keeps its sign" {
  quarters = Chain<i8, F64>.new().divide(4.0)
  expect "{quarters.trunc().divide_into(1.0).passing(:equal(-F64.infinity()))}" == "[-3..=-1]"
  expect quarters.floor().divide_into(1.0).passing(:equal(-F64.infinity())).ranges == []
}

test "the last float below a half rounds to zero" {
  expect Chain<F64, F64>.new().round().passing(:equal(0.0)).ranges == [
    Range { first: 0, last: 0x3fdf_ffff_ffff_ffff },
    Range { first: 0x8000_0000_0000_0000, last: 0xbfdf_ffff_ffff_ffff },
  ]
}

test "the readings past a clamp pass or fail with its bound" {
  humidity = Chain<u16, F32>.new().multiply(125.0).divide(65536.0).subtract(6.0).clamp(0.0, 100.0)
  expect "{humidity.passing(:at_least(100.0))}" == "[55575..=65535]"
  expect "{humidity.passing(:equal(0.0))}" == "[0..=3145]"
  expect humidity.passing(:greater(100.0)).ranges == []
}

test "a clamp's low bound wins, and a NaN bound is ignored" {
  chain = Chain<u8, F32>.new()
  expect "{chain.clamp(20.0, 10.0).passing(:equal(20.0))}" == "[0..=255]"
  expect "{chain.clamp(F32.nan(), 10.0).passing(:equal(10.0))}" == "[10..=255]"
}

test "max keeps a NaN, and max_ignoring_nan replaces it" {
  root = Chain<i16, F32>.new().subtract(100.0).sqrt()
  expect "{root.max(0.0).passing(:less(2.0))}" == "[100..=103]"
  expect "{root.max(0.0).passing(:is_nan)}" == "[-32768..=99]"
  expect "{root.max_ignoring_nan(0.0).passing(:less(2.0))}" == "[-32768..=103]"
  expect root.max_ignoring_nan(0.0).passing(:is_nan).ranges == []
}

test "every raw NaN passes with the bound that replaces it" {
  (chain, one) = (Chain<F16, F16>.new(), F16.from_f32(1.0))
  expect chain.min(one).passing(:equal(one)).ranges == [Range { first: 0x3c00, last: 0x7c00 }]
  expect chain.min_ignoring_nan(one).passing(:equal(one)).ranges
    == [Range { first: 0x3c00, last: 0x7fff }, Range { first: 0xfc01, last: 0xffff }]
}

fn minus_zeros(chain: Chain<i8, F32>) -> Text {
  "{chain.divide_into(1.0).passing(:equal(-infinity))}"
}

test "only min and max replace one zero with the other" {
  chain = Chain<i8, F32>.new()
  expect minus_zeros(chain.min(-0.0)) == "[0..=127]"
  expect minus_zeros(chain.min_ignoring_nan(-0.0)) == "[1..=127]"
  expect minus_zeros(chain.clamp(-0.0, -0.0)) == "[-128..=-1, 1..=127]"
  expect minus_zeros(chain.negate().max(0.0)) == "[]"
  expect minus_zeros(chain.negate().max_ignoring_nan(0.0)) == "[0..=0]"
}

test "a signaling NaN is ignored like any other" {
  fives = Chain<F32, F32>.new().min_ignoring_nan(5.0).passing(:equal(5.0))
  expect fives.has(F32.from_bits(0x7f80_0001))
  expect fives.ranges.any(range => range.has(0x7f80_0001))
}

test "converting by way of F32 rounds twice" {
  limit = Test.greater(BF16.from_f32(16_777_216.0))
  expect "{Chain<u32, BF16>.new().passing(limit)}" == "[16842753..=4294967295]"
  expect "{Chain<u32, F32>.new().to_bf16().passing(limit)}" == "[16842754..=4294967295]"
}

test "a product of F16s overflows" {
  quadrupled = Chain<i16, F16>.new().multiply(F16.from_f32(4.0))
  expect "{quadrupled.passing(:equal(F16.from_f32(infinity)))}" == "[16380..=32767]"
}

test "a list is intersected by joining its complements" {
  chain = Chain<u8, F32>.new()
  tests: List<Test<F32>> = [:at_least(10.0), :less(200.0), :not_equal(50.0)]
  complements = tests.map(test => chain.passing(test).complement())
  expect "{Passing<u8>.union_of(complements).complement()}" == "[10..=49, 51..=199]"
  expect "{Passing<u8>.union_of([]).complement()}" == "[0..=255]"
}

test "screening tells the zeros apart, and puts a NaN in the complement" {
  large = Chain<F32, F32>.new().divide_into(1.0).passing(:at_least(2.0))
  readings: List<F32> = [F32.nan(), -0.0, 0.0, 0.5, infinity]
  expect large.screen(readings).list() == [2, 3]
  expect large.complement().screen(readings).list() == [0, 1, 4]
  expect large.screen([]).list() == [] and large.count([]) == 0
}
