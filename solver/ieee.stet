// What IEEE 754 says a float operation gives, in exact arithmetic. The solver is proved against
// this model, and the model is tested against the processor. It shares nothing with the solver's
// code but the widths of each format's fields.
//
// A float is named by its rank (see format.stet), or by none if it's a NaN. Sizes are in
// scale.stet's units.

part proofs/ieee

import ./format { Format }
import ./scale { scaling_keeps_order, weight, weight_ratio }

// What a float stands for. Each Bool is true for a minus sign.
pub spec type Value = nan | infinite(Bool) | zero(Bool) | number(Int)

// An operation's result before it's rounded. A fraction's second number is above zero.
pub spec type Unrounded = nan | infinite(Bool) | zero(Bool) | fraction(Int, Int) | square_root(Int)

pub type Relation = less | equal | greater | unordered

// The ways of rounding to a whole number.
pub type Rounding = down | up | toward_zero | half_away | half_even

pub spec fn highest_rank(format: Format) -> Int {
  claim 0x7c00 <= result <= 0x7ff0_0000_0000_0000

  ((1 << format.exponent_bits) - 1) * (1 << format.fraction_bits)
}

pub spec fn is_rank(format: Format, rank: Int) -> Bool { magnitude(rank) <= highest_rank(format) }

pub spec fn is_float(format: Format, float: Int?) -> Bool { is_rank(format, float else 0) }

pub spec fn magnitude(rank: Int) -> Int {
  if rank < 0 { -1 - rank } else { rank }
}

pub spec fn from_bits(format: Format, bits: Int) -> Int? {
  sign = 1 << (format.exponent_bits + format.fraction_bits)
  rank = if bits < sign { bits } else { sign - 1 - bits }
  if is_rank(format, rank) { some(rank) } else { none }
}

// For infinity, this is the power of two after the largest float, which is how overflow is defined.
pub spec fn size(format: Format, magnitude: Int) -> Int {
  opaque

  leading_one = 1 << format.fraction_bits
  (exponent, fraction) = (magnitude / leading_one, magnitude % leading_one)
  bias = (1 << (format.exponent_bits - 1)) - 1
  if exponent == 0 {
    fraction * weight(1 - bias - format.fraction_bits)
  } else {
    (leading_one + fraction) * weight(exponent - bias - format.fraction_bits)
  }
}

pub spec fn signed_size(format: Format, rank: Int) -> Int {
  if rank < 0 { -size(format, magnitude(rank)) } else { size(format, rank) }
}

pub spec fn value(format: Format, float: Int?) -> Value {
  rank = float else return :nan
  if magnitude(rank) == 0 { return :zero(rank < 0) }
  if magnitude(rank) == highest_rank(format) { return :infinite(rank < 0) }
  :number(signed_size(format, rank))
}

pub spec fn value_of(float: F64) -> Value {
  opaque

  value(:f64, from_bits(:f64, float.bits()))
}

// The format has a float of exactly this value.
pub spec fn holds(format: Format, float: F64) -> Bool {
  float.is_nan() or any rank: Int {
    is_rank(format, rank) and value(format, rank) == value_of(float)
  }
}

pub spec fn Value.is_negative(self) -> Bool {
  match self {
    :nan => false
    :infinite(is_negative) | :zero(is_negative) => is_negative
    :number(units) => units < 0
  }
}

pub spec fn Value.units(self) -> Int {
  if self is :number(units) { units } else { 0 }
}

pub spec fn Value.negated(self) -> Value {
  match self {
    :nan => :nan
    :infinite(is_negative) => :infinite(not is_negative)
    :zero(is_negative) => :zero(not is_negative)
    :number(units) => :number(-units)
  }
}

pub spec fn relation(x: Value, y: Value) -> Relation {
  if x is :nan or y is :nan { return :unordered }
  if x == y { return :equal }
  if x is :infinite(is_negative) {
    return if is_negative { :less } else { :greater }
  }

  if y is :infinite(is_negative) {
    return if is_negative { :greater } else { :less }
  }

  if x.units() < y.units() { :less } else if x.units() > y.units() { :greater } else { :equal }
}

pub spec fn unchanged(x: Value) -> Unrounded {
  match x {
    :nan => :nan
    :infinite(is_negative) => :infinite(is_negative)
    :zero(is_negative) => :zero(is_negative)
    :number(units) => :fraction(units, 1)
  }
}

pub spec fn integer(number: Int) -> Unrounded { :fraction(number * weight(0), 1) }

pub spec fn mul_add(x: Value, y: Value, z: Value) -> Unrounded {
  if x is :nan or y is :nan or z is :nan { return :nan }

  is_negative = x.is_negative() != y.is_negative()
  has_zero = x is :zero(_) or y is :zero(_)
  if x is :infinite(_) or y is :infinite(_) {
    return if has_zero or z == :infinite(not is_negative) { :nan } else { :infinite(is_negative) }
  }

  if has_zero and z is :zero(_) { return :zero(is_negative and z.is_negative()) }
  if has_zero or z is :infinite(_) { return unchanged(z) }
  :fraction(x.units() * y.units() + z.units() * weight(0), weight(0))
}

pub spec fn divide(x: Value, y: Value) -> Unrounded {
  if x is :nan or y is :nan { return :nan }
  if (x is :zero(_) and y is :zero(_)) or (x is :infinite(_) and y is :infinite(_)) { return :nan }

  is_negative = x.is_negative() != y.is_negative()
  if x is :infinite(_) or y is :zero(_) { return :infinite(is_negative) }
  if x is :zero(_) or y is :infinite(_) { return :zero(is_negative) }
  if y.is_negative() {
    :fraction(-x.units() * weight(0), -y.units())
  } else {
    :fraction(x.units() * weight(0), y.units())
  }
}

pub spec fn sqrt(x: Value) -> Unrounded {
  if x.is_negative() and x is not :zero(_) { return :nan }
  if x is :number(units) { :square_root(units * weight(0)) } else { unchanged(x) }
}

pub spec fn abs(x: Value) -> Unrounded {
  unchanged(if x.is_negative() { x.negated() } else { x })
}

pub spec fn to_whole(rounding: Rounding, x: Value) -> Unrounded {
  :number(units) = x else return unchanged(x)
  whole = whole_number(rounding, units)
  if whole == 0 { :zero(x.is_negative()) } else { integer(whole) }
}

pub spec fn whole_number(rounding: Rounding, units: Int) -> Int {
  opaque

  one = weight(0)
  below = units.floor_div(one)
  rest = units - below * one
  goes_up = match rounding {
    :down => false
    :up => rest > 0
    :toward_zero => rest > 0 and units < 0
    :half_away => 2 * rest > one or (2 * rest == one and units > 0)
    :half_even => 2 * rest > one or (2 * rest == one and below % 2 != 0)
  }

  below + Int(goes_up)
}

// In these two, -0 is less than +0.
pub spec fn minimum(x: Value, y: Value) -> Value {
  match relation(x, y) {
    :less => x
    :equal => if x.is_negative() { x } else { y }
    :greater => y
    :unordered => :nan
  }
}

pub spec fn maximum(x: Value, y: Value) -> Value {
  match relation(x, y) {
    :less => y
    :equal => if x.is_negative() { y } else { x }
    :greater => x
    :unordered => :nan
  }
}

pub spec fn min_ignoring_nan(x: Value, y: Value) -> Value {
  if x is :nan or relation(x, y) is :greater { y } else { x }
}

pub spec fn max_ignoring_nan(x: Value, y: Value) -> Value {
  if x is :nan or relation(x, y) is :less { y } else { x }
}

pub spec fn clamp(x: Value, low: Value, high: Value) -> Value {
  lowered = if relation(x, high) is :greater { high } else { x }
  if relation(lowered, low) is :less { low } else { lowered }
}

// The float is the nearest to the result, or is the even one of the two nearest.
pub spec fn rounds_to(format: Format, exact: Unrounded, float: Int?) -> Bool {
  rank = float else return exact is :nan
  exact is not :nan and reaches(format, exact, rank) and not reaches(format, exact, rank + 1)
}

// The result rounds to this rank or a higher one.
pub spec fn reaches(format: Format, exact: Unrounded, rank: Int) -> Bool {
  if rank > highest_rank(format) { return false }
  if rank < -highest_rank(format) { return true }

  match exact {
    :nan => false
    :infinite(is_negative) => not is_negative
    :zero(is_negative) => rank < 0 or (rank == 0 and not is_negative)
    :fraction(_, _) | :square_root(_) => {
      side = exact.compared_to(midpoint_below(format, rank))
      side > 0 or (side == 0 and magnitude(rank) % 2 == 0)
    }
  }
}

pub spec fn midpoint_below(format: Format, rank: Int) -> Int {
  opaque

  (signed_size(format, rank - 1) + signed_size(format, rank)) / 2
}

// For a fraction or a root, this has the sign of its difference from the target.
pub spec fn Unrounded.compared_to(self, target: Int) -> Int {
  match self {
    :fraction(top, bottom) => top - target * bottom
    :square_root(square) => if target < 0 { 1 } else { square - target * target }
    else => 0
  }
}
