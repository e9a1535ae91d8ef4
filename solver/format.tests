import half { BF16, F16 }

fn to_f64(number: Dyadic) -> F64 { F64(Int(number.significand)).ldexp(number.exponent) }

// Checks a boundary against the standard library's own rounding, on it and just to either side.
fn expect_boundary(format: Format, rank: Int, round: fn(F64) -> F64) {
  boundary = format.boundary_below(rank)
  tie = to_f64(boundary.value)
  expect format.rank(round(tie.nextafter(F64.infinity()))) == rank
  expect format.rank(round(tie.nextafter(-F64.infinity()))) == rank - 1
  expect format.rank(round(tie)) == if boundary.tie_rounds_up { rank } else { rank - 1 }
}

test "every boundary of the 16-bit formats is where rounding switches" {
  for rank in -0x7c00..=0x7c00 { expect_boundary(:f16, rank, x => F16.from_f64(x).to_f32()) }
  for rank in -0x7f80..=0x7f80 { expect_boundary(:bf16, rank, x => BF16.from_f64(x).to_f32()) }
}

test "F32's boundaries are right around every power of two" {
  for field in 0..255 {
    for fraction in [0, 1, 0x7f_fffe, 0x7f_ffff] {
      magnitude = (field << 23) + fraction
      expect_boundary(:f32, magnitude + 1, x => F32(x))
      expect_boundary(:f32, mirrored(magnitude), x => F32(x))
    }
  }
}

test "ranks are in the same order as the floats" (value: F64) {
  expected = if value.is_nan() { none } else { some(Int(i128(value.ordered_bits()) - (1 << 63))) }
  expect Format.f64.rank(value) == expected
}

test "a float's rank gives its bits, and its bits give its rank" (value: F64) {
  for float in [value, 0.0, -0.0, F64.infinity(), -F64.infinity()] {
    rank = Format.f64.rank(float) else continue
    expect Format.f64.bits_of_rank(rank) == float.bits()
    expect Format.f64.rank_of_bits(float.bits()) == rank
  }
}

expect Format.f32.rank(-0.0) == minus_zero_rank and Format.f32.rank(0.0) == plus_zero_rank

test "a number beyond either end of a format is rounded down to that end" {
  expect Format.f16.floor(exact(1e300)) == Floor { count: 0x7bff, is_exact: false }
  expect Format.f16.floor(exact(65504.0)) == Floor { count: 0x7bff, is_exact: true }
  expect Format.f16.floor(exact(1e-300)) == Floor { count: 0, is_exact: false }
}
