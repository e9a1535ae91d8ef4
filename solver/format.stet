// IEEE 754's binary formats, and the intervals of real numbers that round to each of their floats.
//
// A float's *magnitude* is its bits without the sign, so it counts up from zero to infinity. Its
// *rank* is its place among all the floats but NaN: +0 has rank 0, -0 has rank -1, and the others
// lie on either side in order. An interval of floats is therefore a range of ranks.

import ./dyadic { Dyadic, Floor }

pub table Format | exponent_bits: Int | fraction_bits: Int {
  f64            | 11                 | 52
  f32            | 8                  | 23
  f16            | 5                  | 10
  bf16           | 8                  | 7
}

// The real number at which rounding switches from one float to the next.
pub data Boundary { value: Dyadic, tie_rounds_up: Bool }

// The rank of the float with the other sign.
pub fn mirrored(rank: Int) -> Int { -1 - rank }

pub fn Format.sign_bit(self) -> u64 { u64(1) << (@exponent_bits + @fraction_bits) }

// The magnitude of infinity, which is also the highest rank.
pub fn Format.infinity(self) -> Int { ((1 << @exponent_bits) - 1) << @fraction_bits }

pub fn Format.lowest_rank(self) -> Int { mirrored(@infinity()) }

// The rank of a number that this format can hold, or none for a NaN.
pub fn Format.rank(self, value: F64) -> Int? {
  if value.is_nan() { return none }
  magnitude = if value.is_finite() { Int(@floor(exact(value.abs())).count) } else { @infinity() }
  if value.bits() < Format.f64.sign_bit() { magnitude } else { mirrored(magnitude) }
}

pub fn exact(value: F64) -> Dyadic {
  require value.is_finite()

  size = Format.f64.value(Int(value.abs().bits()))
  if value < 0.0 { size.negated() } else { size }
}

// The magnitude of the largest finite float that's no more than the number.
pub inline fn Format.floor(self, number: Dyadic) -> Floor {
  require number.significand >= 0

  if not number.is_positive() { return Floor { count: 0, is_exact: true } }
  if number.top_exponent() > @bias() { return Floor { count: @infinity() - 1, is_exact: false } }

  // A normal float's leading bit carries into the exponent field, which makes that field right.
  unit = max(number.top_exponent() - @fraction_bits, @subnormal_unit())
  number.floor(unit).plus((unit - @subnormal_unit()) << @fraction_bits)
}

// Where the numbers that round to this rank begin. A tie goes to the even magnitude. That one rule
// also covers overflow, since infinity's magnitude is even, and an exact zero, which becomes +0.
pub fn Format.boundary_below(self, rank: Int) -> Boundary {
  require @lowest_rank() < rank <= @infinity()

  if rank == 0 { return Boundary { value: dyadic.zero, tie_rounds_up: true } }
  if rank > 0 {
    return Boundary { value: @midpoint_after(rank - 1), tie_rounds_up: rank % 2 == 0 }
  }

  magnitude = mirrored(rank)
  Boundary { value: @midpoint_after(magnitude).negated(), tie_rounds_up: magnitude % 2 == 0 }
}

fn Format.midpoint_after(self, magnitude: Int) -> Dyadic {
  lower = @value(magnitude)
  Dyadic { significand: 2 * lower.significand + 1, exponent: lower.exponent - 1 }
}

// The value of a finite magnitude. Adding 1 to its significand gives the next float.
fn Format.value(self, magnitude: Int) -> Dyadic {
  doublings = max((magnitude >> @fraction_bits) - 1, 0)
  Dyadic {
    significand: magnitude - (doublings << @fraction_bits),
    exponent: @subnormal_unit() + doublings,
  }
}

fn Format.bias(self) -> Int { (1 << (@exponent_bits - 1)) - 1 }

// The smallest positive float is 2 to this power.
fn Format.subnormal_unit(self) -> Int { 1 - @bias() - @fraction_bits }
