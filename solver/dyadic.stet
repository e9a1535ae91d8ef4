// Arithmetic on numbers of the form significand * 2^exponent, done with integers alone.
//
// Every finite float is such a number, and so is the midpoint of two neighboring floats. Those have
// at most 54 significant bits, and are called *short* here.
//
// A sum of two of them can have 2,000 bits, and a quotient can go on forever. Such a result is cut
// off, and its lowest bit is set if anything was lost, which is known as *rounding to odd*. That
// leaves it strictly between the same two even significands as the true value. So comparing it with
// any number of fewer bits gives the exact answer, and comparing is all that the solver does.

part proofs/dyadic

import ./scale {
  finest_exponent, have_same_sign, scaling_keeps_order, signed_by, weight, weight_grows,
  weight_product, weight_ratio,
}

const short_bits = 54

// A product of two short numbers has at most this many bits.
pub const product_bits = 2 * short_bits

// A dividend of this many bits leaves 62 or 63 in the quotient, which is more than any float has.
const long_bits = short_bits + 62

// A short number that's shifted this far still leaves room in long_bits for a carry.
const max_alignment = long_bits - short_bits - 1

// These limits on an exponent's size are only for the proofs, which need every exponent to be above
// scale.stet's `finest_exponent`. Each is a round number a little above the worst case.
//
// A short number's exponent goes as far as -1075, for half of the smallest F64.
const max_short_exponent = 1100

// `plus` first shifts its terms up to short_bits, which takes up to 54 from their exponents.
const max_term_exponent = 1200

// It then shifts the larger one by up to max_alignment, which takes up to 61 more.
const max_sum_exponent = 1300

// `over` shifts a sum by up to long_bits and a short divisor by up to short_bits, and subtracts
// their exponents. So a quotient's is within 1300 + 116 + 1100 + 54, and a product's is less.
const max_long_exponent = 2700

pub data Dyadic { significand: i128, exponent: Int }

pub const zero = Dyadic { significand: 0, exponent: 0 }

// The number, in scale.stet's units.
pub spec fn Dyadic.value(self) -> Int { @significand * weight(@exponent) }

pub spec fn Dyadic.fits(self, bits: Int, max_exponent: Int) -> Bool {
  require bits >= 0

  -(1 << bits) < @significand < 1 << bits and -max_exponent <= @exponent <= max_exponent
}

pub spec fn Dyadic.is_short(self) -> Bool { @fits(short_bits, max_short_exponent) }

pub spec fn Dyadic.is_sum(self) -> Bool { @fits(long_bits, max_sum_exponent) }

// Every number that the solver works out is within these limits.
pub spec fn Dyadic.is_long(self) -> Bool { @fits(long_bits, max_long_exponent) }

// The number is top / bottom, or else is that rounded to odd, with more than the given bits.
pub spec fn Dyadic.stands_for(self, top: Int, bottom: Int, bits: Int) -> Bool {
  require bits >= 0

  @value() * bottom == top
    or (@significand % 2 != 0
      and (@significand > 1 << bits or @significand < -(1 << bits))
      and (@value() - weight(@exponent)) * bottom < top < (@value() + weight(@exponent)) * bottom)
}

pub spec fn Dyadic.is_quotient(self, top: Int, bottom: Int) -> Bool {
  bottom != 0
    and @stands_for(signed_by(bottom, top) * weight(0), signed_by(bottom, bottom), short_bits)
}

pub fn Dyadic.is_positive(self) -> Bool { @significand > 0 }

pub fn Dyadic.negated(self) -> Dyadic {
  proved require @is_long()

  Dyadic { ..self, significand: -@significand }
}

// The power of two of the highest bit. For zero, it's one less than the exponent.
pub fn Dyadic.top_exponent(self) -> Int {
  spec size = max(@value(), -@value())

  proved require @is_long()
  claim if @significand != 0 {
    weight(result) <= size < weight(result + 1) and result >= @exponent
  }

  claim if @significand == 0 { result == @exponent - 1 }
  claim result < @exponent + 128

  width = bit_width(@significand)
  proof if @significand != 0 {
    weight_ratio(@exponent, @exponent + width - 1)
    weight_ratio(@exponent, @exponent + width)
  }

  @exponent + width - 1
}

// Multiplies two short numbers exactly.
pub fn Dyadic.times(self, other: Dyadic) -> Dyadic {
  proved require @is_short(), other.is_short()
  claim result.is_long()
  claim result.value() * weight(0) == @value() * other.value()

  proof weight_product(@exponent, other.exponent)
  Dyadic { significand: @significand * other.significand, exponent: @exponent + other.exponent }
}

// Adds two short numbers. The sum is exact, or else is rounded to odd at 114 bits or more. That's
// more than a product of two floats has, so the sum can still be divided by one float and compared
// with another.
pub inline fn Dyadic.plus(self, other: Dyadic) -> Dyadic {
  proved require @is_short(), other.is_short()
  claim result.is_sum()
  claim result.stands_for(@value() + other.value(), 1, product_bits)

  if @significand == 0 { return other }
  if other.significand == 0 { return self }

  (a, b) = (@shifted_to_width(short_bits), other.shifted_to_width(short_bits))
  (large, small) = if a.exponent >= b.exponent { (a, b) } else { (b, a) }
  large.plus_smaller(small)
}

inline fn Dyadic.plus_smaller(self, small: Dyadic) -> Dyadic {
  proved require @fits(short_bits, max_term_exponent), small.fits(short_bits, max_term_exponent)
  proved require not @fits(short_bits - 1, max_term_exponent), small.exponent <= @exponent
  claim result.is_sum()
  claim result.stands_for(@value() + small.value(), 1, product_bits)

  shift = min(@exponent - small.exponent, max_alignment)
  large = @shifted(shift)
  proof weight_grows(small.exponent, large.exponent)
  low = small.floor(large.exponent)
  prove -(1 << 115) < large.significand < 1 << 115
  prove -(1 << short_bits) <= low.count <= 1 << short_bits
  prove low.is_exact or shift == max_alignment
  rounded_to_odd(low.plus(large.significand), large.exponent)
}

// Divides a short number, or a sum of two, by a short number. The quotient is exact, or else is
// rounded to odd at 62 bits or more.
pub inline fn Dyadic.over(self, divisor: Dyadic) -> Dyadic {
  require divisor.significand != 0
  proved require @is_sum(), divisor.is_short()
  claim result.is_long()
  claim result.is_quotient(@value(), divisor.value())

  is_flipped = divisor.significand < 0
  size = u64(divisor.significand.abs())

  // Every offset and conversion divides by 1.
  if size.is_power_of_two() {
    exponent = @exponent - divisor.exponent - size.trailing_zeros()
    proof weight_ratio(divisor.exponent, divisor.exponent + size.trailing_zeros())
    proof weight_product(exponent, divisor.exponent + size.trailing_zeros())
    prove @significand * weight(exponent) * (size * weight(divisor.exponent))
      == @value() * weight(0)
    return Dyadic { significand: if is_flipped { -@significand } else { @significand }, exponent }
  }

  quotient = @abs().long_division(divisor.abs())
  if (@significand < 0) == is_flipped { quotient } else { quotient.negated() }
}

// The quotient fits in 64 bits, so one instruction finds it.
inline fn Dyadic.long_division(self, divisor: Dyadic) -> Dyadic {
  proved require @is_sum(), divisor.is_short(), @significand >= 0, divisor.significand > 0
  claim result.is_long()
  claim result.stands_for(@value() * weight(0), divisor.value(), short_bits)

  top = @shifted_to_width(long_bits)
  size = u64(divisor.significand)
  shift = short_bits - size.bit_width()
  proof shifts_to_width(size, size.bit_width(), short_bits)
  bottom = size << shift
  (quotient, remainder) = u64(top.significand >> 64).div_wide(u64.wrap(top.significand), bottom)
  odd = Dyadic {
    significand: quotient | u64(remainder != 0),
    exponent: top.exponent - divisor.exponent + shift,
  }

  prove odd.significand
    == if remainder != 0 and quotient % 2 == 0 { quotient + 1 } else { quotient }
  prove divisor.value() == bottom * weight(divisor.exponent - shift) by {
    weight_ratio(divisor.exponent - shift, divisor.exponent)
  }

  proof quotient_in_units(odd, top.significand, top.exponent, bottom, divisor.exponent - shift)
  odd
}

inline fn Dyadic.abs(self) -> Dyadic { Dyadic { ..self, significand: @significand.abs() } }

// How many whole steps of some grid a number is from zero, rounded down, and whether it's exactly
// on that step.
pub data Floor { count: i128, is_exact: Bool }

pub inline fn Floor.plus(self, steps: i128) -> Floor { Floor { ..self, count: @count + steps } }

// The first step that's above the number, or with `or_equal`, that isn't below it.
pub inline fn Floor.first_past(self, or_equal: Bool) -> i128 {
  if @is_exact and or_equal { @count } else { @count + 1 }
}

// Rounds down to a multiple of 2^unit.
pub fn Dyadic.floor(self, unit: Int) -> Floor {
  proved require @is_long(), -max_sum_exponent <= unit <= max_sum_exponent
  proved require @exponent <= unit or max(@value(), -@value()) <= (1 << 64) * weight(unit)
  claim result.count * weight(unit) <= @value() < (result.count + 1) * weight(unit)
  claim -(1 << long_bits) <= result.count <= 1 << long_bits
  claim result.is_exact == (result.count * weight(unit) == @value())

  if @significand == 0 { return Floor { count: 0, is_exact: true } }
  if @exponent >= unit {
    proof weight_ratio(unit, @exponent)
    proof if @exponent > unit {
      shift_fits(max(@significand, -@significand), @exponent - unit, weight(unit))
    }

    return Floor { count: @significand << (@exponent - unit), is_exact: true }
  }

  // A shift of 127 leaves just the sign, as any longer one would.
  shift = min(unit - @exponent, 127)
  count = @significand >> shift
  proof {
    spec step = 1 << (unit - @exponent)
    prove 0 < 1 << shift <= 1 << 127 by { cases shift }
    shifts_back(@significand, count, 1 << shift)
    prove step >= 1 << shift
    prove count * step <= @significand < (count + 1) * step
    prove (count * step == @significand) == (count * (1 << shift) == @significand)

    weight_ratio(@exponent, unit)
  }

  Floor { count, is_exact: count << shift == @significand }
}

fn rounded_to_odd(floor: Floor, exponent: Int) -> Dyadic {
  proved require -(1 << long_bits) <= floor.count <= 1 << long_bits
  claim result.significand == floor.count + Int(not floor.is_exact and floor.count % 2 == 0)

  Dyadic {
    significand: if floor.is_exact { floor.count } else { 2 * (floor.count >> 1) + 1 },
    exponent,
  }
}

// The same number, with its significand shifted up to the given width.
fn Dyadic.shifted_to_width(self, bits: Int) -> Dyadic {
  proved require 0 < bits <= long_bits, @fits(bits, max_sum_exponent)
  claim result.value() == @value() and @exponent - bits <= result.exponent <= @exponent
  claim have_same_sign(result.significand, @significand)
  claim @significand == 0 or has_width(max(result.significand, -result.significand), bits)

  width = bit_width(@significand)
  proof widens(@significand, width, bits)
  @shifted(bits - width)
}

inline fn Dyadic.shifted(self, shift: Int) -> Dyadic {
  proved require 0 <= shift <= long_bits, @exponent - shift >= finest_exponent
  proved require -(1 << long_bits) < @significand * (1 << shift) < 1 << long_bits
  claim result.value() == @value()

  proof weight_ratio(@exponent - shift, @exponent)
  Dyadic { significand: @significand << shift, exponent: @exponent - shift }
}

fn bit_width(number: i128) -> Int {
  proved require -(1 << long_bits) < number < 1 << long_bits
  claim if number == 0 { result == 0 } else { has_width(max(number, -number), result) }
  claim 0 <= result <= 128

  magnitude = number.abs()
  high = u64(magnitude >> 64)
  proof if high != 0 { shift_of_sum(64, high.bit_width() - 1) }

  if high == 0 { u64(magnitude).bit_width() } else { 64 + high.bit_width() }
}
