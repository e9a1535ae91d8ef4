part of dyadic

// A short number is on the same side of the quotient that `over` gives as of the true one.
pub proof fn quotient_compares(quotient: Dyadic, top: Int, bottom: Int, short: Dyadic) {
  require quotient.is_long(), short.is_short(), quotient.is_quotient(top, bottom)
  claim have_same_sign(
    short.value() - quotient.value(),
    signed_by(bottom, short.value() * bottom - top * weight(0)),
  )

  compares_alike(
    quotient,
    short_bits,
    signed_by(bottom, top) * weight(0),
    signed_by(bottom, bottom),
    short.significand,
    short.exponent,
  )
}

// A product of two is on the same side of the sum that `plus` gives as of the true one.
pub proof fn sum_compares(sum: Dyadic, total: Int, a: Dyadic, b: Dyadic) {
  spec product = a.value() * b.value()

  require sum.is_sum(), a.is_short(), b.is_short(), sum.stands_for(total, 1, product_bits)

  claim have_same_sign(product - sum.value() * weight(0), product - total * weight(0))

  spec (significand, exponent) = (a.significand * b.significand, a.exponent + b.exponent)
  weight_product(a.exponent, b.exponent)
  compares_alike(sum, product_bits, total, 1, significand, exponent)
}

// No number of so few bits lies between a rounded one and the fraction that it stands for.
proof fn compares_alike(
  rounded: Dyadic,
  bits: Int,
  top: Int,
  bottom: Int,
  significand: Int,
  exponent: Int,
) {
  require bits >= 0, bottom > 0, rounded.stands_for(top, bottom, bits)
  require -(1 << bits) <= significand <= 1 << bits
  require exponent >= finest_exponent, rounded.exponent >= finest_exponent
  claim have_same_sign(
    significand * weight(exponent) - rounded.value(),
    significand * weight(exponent) * bottom - top,
  )

  if rounded.value() * bottom != top {
    is_a_unit_away(rounded.significand, rounded.exponent, significand, exponent)
  }
}

// A shorter number is either on a coarser grid, and so an even count of units, or is smaller.
proof fn is_a_unit_away(odd: Int, unit: Int, significand: Int, exponent: Int) {
  require odd % 2 != 0, max(significand, -significand) < max(odd, -odd)
  require exponent >= finest_exponent, unit >= finest_exponent
  claim significand * weight(exponent) <= odd * weight(unit) - weight(unit)
    or significand * weight(exponent) >= odd * weight(unit) + weight(unit)

  if exponent > unit {
    weight_ratio(unit + 1, exponent)
    weight_ratio(unit, unit + 1)
    spec half = significand * (1 << (exponent - (unit + 1)))
    scaling_keeps_order(2 * half, odd - 1, weight(unit))
  }
}

spec fn has_width(size: Int, bits: Int) -> Bool { bits > 0 and 1 << (bits - 1) <= size < 1 << bits }

proof fn shifts_to_width(size: Int, width: Int, bits: Int) {
  require has_width(size, width), bits > 0, size < 1 << bits
  claim width <= bits and has_width(size * (1 << (bits - width)), bits)

  shift_of_sum(width - 1, bits - width)
}

proof fn widens(significand: Int, width: Int, bits: Int) {
  spec size = max(significand, -significand)
  spec wide = significand * (1 << max(bits - width, 0))

  require 0 < bits <= long_bits, size < 1 << bits
  require if significand == 0 { width == 0 } else { has_width(size, width) }

  claim 0 <= width <= bits, have_same_sign(wide, significand)
  claim significand == 0 or has_width(max(wide, -wide), bits)
  claim -(1 << long_bits) < wide < 1 << long_bits

  if significand != 0 {
    shifts_to_width(size, width, bits)
    prove 1 << bits <= 1 << long_bits
  }
}

proof fn quotient_in_units(
  odd: Dyadic,
  top: Int,
  top_exponent: Int,
  bottom: Int,
  bottom_exponent: Int,
) {
  require min(odd.exponent, min(top_exponent, bottom_exponent)) >= finest_exponent
  require odd.exponent == top_exponent - bottom_exponent
  require odd.significand * bottom == top
    or (odd.significand % 2 != 0
      and odd.significand > 1 << short_bits
      and (odd.significand - 1) * bottom < top < (odd.significand + 1) * bottom)
  claim odd.stands_for(
    top * weight(top_exponent) * weight(0),
    bottom * weight(bottom_exponent),
    short_bits,
  )

  weight_product(odd.exponent, bottom_exponent)
}

proof fn shift_fits(size: Int, shift: Int, unit: Int) {
  require size > 0, shift >= 0, unit > 0, size * (1 << shift) * unit <= (1 << 64) * unit
  claim shift <= 64, size * (1 << shift) <= 1 << 64

  if shift > 64 { shift_of_sum(65, shift - 65) }
}

proof fn shifts_back(number: Int, count: Int, step: Int) {
  require -(1 << long_bits) < number < (count + 1) * step, 0 < step <= 1 << 127
  claim count * step >= -(1 << 127)
}
