// IEEE 754's binary formats, and the intervals of real numbers that round to each of their floats.
//
// A float's *magnitude* is its bits without the sign, so it counts up from zero to infinity. Its
// *rank* is its place among all the floats but NaN: +0 has rank 0, -0 has rank -1, and the others
// lie on either side in order. An interval of floats is therefore a range of ranks.

part proofs/format

import ./dyadic { Dyadic, Floor }
import ./ieee { highest_rank, is_rank, value_of }
import ./ranges { Point }
import ./scale { have_same_sign, is_past, weight }

pub table Format | exponent_bits: Int | fraction_bits: Int {
  f64            | 11                 | 52
  f32            | 8                  | 23
  f16            | 5                  | 10
  bf16           | 8                  | 7
}

// The real number at which rounding switches from one float to the next.
pub data Boundary { value: Dyadic, tie_rounds_up: Bool }

pub const minus_zero_rank = -1
pub const plus_zero_rank = 0

// The rank of the float with the other sign.
pub fn mirrored(rank: Int) -> Int { -1 - rank }

pub fn Format.sign_bit(self) -> u64 { u64(1) << (@exponent_bits + @fraction_bits) }

// The magnitude of infinity, which is also the highest rank.
pub fn Format.infinity(self) -> Int {
  claim result == highest_rank(self)

  ((1 << @exponent_bits) - 1) << @fraction_bits
}

pub fn Format.lowest_rank(self) -> Int { mirrored(@infinity()) }

// The bit pattern of the float with this rank. The negative floats' patterns come after the
// positive ones', and rise as their ranks fall.
pub fn Format.bits_of_rank(self, rank: Int) -> Point {
  if rank < 0 { i128(@sign_bit()) + mirrored(rank) } else { rank }
}

// The rank of the float with this bit pattern, which mustn't be a NaN's.
pub fn Format.rank_of_bits(self, bits: Point) -> Int {
  proved require 0 <= bits < 2 * @sign_bit()

  sign = @sign_bit()
  if bits < sign { Int(bits) } else { mirrored(Int(bits - sign)) }
}

// The rank of a number that this format can hold, or none for a NaN.
pub fn Format.rank(self, value: F64) -> Int? {
  claim (result is none) == value.is_nan()
  claim if result is some(rank) { is_rank(self, rank) }
  claim if ieee.holds(self, value) { ieee.value(self, result) == value_of(value) }

  proof ieee.kind_of(value)
  proof ieee.kind_of(value.abs())
  if value.is_nan() { return none }
  magnitude = if value.is_finite() { Int(@floor(exact(value.abs())).count) } else { @infinity() }
  prove every rank: Int {
    if is_rank(self, rank) and ieee.value(self, rank) == value_of(value) {
      ieee.magnitude(rank) == magnitude
    }
  } by {
    ieee.sizes_are_in_order(self, magnitude, ieee.magnitude(rank))
  }

  if value.bits() < Format.f64.sign_bit() { magnitude } else { mirrored(magnitude) }
}

pub fn exact(value: F64) -> Dyadic {
  require value.is_finite()
  claim result.is_short() and result.value() == value_of(value).units()

  size = Format.f64.value(Int(value.abs().bits()))
  if value < 0.0 { size.negated() } else { size }
}

// The count is the last finite magnitude that's no more than the number.
pub spec fn Format.is_floor(self, floor: Floor, number: Int) -> Bool {
  0 <= floor.count < highest_rank(self) and every magnitude in 0..highest_rank(self) {
    (ieee.size(self, magnitude) <= number) == (magnitude <= floor.count)
      and (ieee.size(self, magnitude) == number) == (magnitude == floor.count and floor.is_exact)
  }
}

// The magnitude of the largest finite float that's no more than the number.
pub inline fn Format.floor(self, number: Dyadic) -> Floor {
  require number.significand >= 0
  proved require number.is_long()
  claim @is_floor(result, number.value()) by {
    neighbors_make_a_floor(self, result, number.value())
  }

  proof ieee.sizes_at_the_ends(self)
  if not number.is_positive() { return Floor { count: 0, is_exact: true } }
  top = number.top_exponent()
  if top > @bias() {
    // The number is at least infinity's size.
    proof scale.weight_grows(1 << (@exponent_bits - 1), top)
    return Floor { count: @infinity() - 1, is_exact: false }
  }

  // A normal float's leading bit carries into the exponent field, which makes that field right.
  unit = max(top - @fraction_bits, @subnormal_unit())

  // Without this step, the proof takes a long search, which each user's release would repeat.
  prove @subnormal_unit() == ieee.subnormal_unit(self) and -1074 <= unit <= 1023
  proof fits_the_significand(self, number.value(), top, unit)
  steps = number.floor(unit)
  proof floor_on_grid(self, number.value(), top, unit, steps.count)
  steps.plus((unit - @subnormal_unit()) << @fraction_bits)
}

// The first rank that's above the number, or with `or_equal`, that isn't below it.
pub inline fn Format.first_rank_past(self, number: Dyadic, or_equal: Bool) -> Int {
  proved require number.is_long()
  claim -highest_rank(self) <= result <= highest_rank(self)
  claim every rank in -highest_rank(self)..highest_rank(self) {
    (rank >= result) == is_past(ieee.signed_size(self, rank), number.value(), or_equal)
  }

  prove every magnitude in 0..highest_rank(self) {
    have_same_sign(ieee.size(self, magnitude), magnitude)
  }

  if number.is_positive() { return Int(@floor(number).first_past(or_equal)) }
  if number.significand < 0 {
    return -Int(@floor(number.negated()).first_past(not or_equal))
  }

  if or_equal { minus_zero_rank } else { plus_zero_rank + 1 }
}

// Where the numbers that round to this rank begin. A tie goes to the even magnitude. That one rule
// also covers overflow, since infinity's magnitude is even, and an exact zero, which becomes +0.
pub fn Format.boundary_below(self, rank: Int) -> Boundary {
  require @lowest_rank() < rank <= @infinity()
  claim result.value.is_short() and result.value.value() == ieee.midpoint_below(self, rank)
  claim result.tie_rounds_up == (ieee.magnitude(rank) % 2 == 0)
  claim have_same_sign(result.value.significand, rank), rank != 0 or result.value == dyadic.zero

  if rank == plus_zero_rank { return Boundary { value: dyadic.zero, tie_rounds_up: true } }
  if rank > 0 {
    return Boundary { value: @midpoint_after(rank - 1), tie_rounds_up: rank % 2 == 0 }
  }

  magnitude = mirrored(rank)
  Boundary { value: @midpoint_after(magnitude).negated(), tie_rounds_up: magnitude % 2 == 0 }
}

fn Format.midpoint_after(self, magnitude: Int) -> Dyadic {
  proved require 0 <= magnitude < highest_rank(self)
  claim result.is_short() and result.significand > 0
  claim 2 * result.value() == ieee.size(self, magnitude) + ieee.size(self, magnitude + 1)

  lower = @value(magnitude)
  proof scale.weight_ratio(lower.exponent - 1, lower.exponent)
  Dyadic { significand: 2 * lower.significand + 1, exponent: lower.exponent - 1 }
}

// The value of a finite magnitude. Adding 1 to its significand gives the next float.
fn Format.value(self, magnitude: Int) -> Dyadic {
  proved require 0 <= magnitude < highest_rank(self)
  claim 0 <= result.significand < 1 << 53 and -1074 <= result.exponent <= 971
  claim result.value() == ieee.size(self, magnitude)
  claim result.value() + weight(result.exponent) == ieee.size(self, magnitude + 1)

  proof ieee.size_in_parts(self, magnitude)
  doublings = max((magnitude >> @fraction_bits) - 1, 0)
  Dyadic {
    significand: magnitude - (doublings << @fraction_bits),
    exponent: @subnormal_unit() + doublings,
  }
}

fn Format.bias(self) -> Int { (1 << (@exponent_bits - 1)) - 1 }

// The smallest positive float is 2 to this power.
fn Format.subnormal_unit(self) -> Int { 1 - @bias() - @fraction_bits }
