part of format

proof fn neighbors_make_a_floor(format: Format, floor: Floor, number: Int) {
  spec highest = highest_rank(format)

  require 0 <= floor.count < highest, ieee.size(format, floor.count) <= number
  require floor.count == highest - 1 or number < ieee.size(format, floor.count + 1)
  require floor.is_exact == (ieee.size(format, floor.count) == number)

  claim format.is_floor(floor, number)

  prove every magnitude in 0..highest {
    (ieee.size(format, magnitude) <= number) == (magnitude <= floor.count)
      and (ieee.size(format, magnitude) == number) == (magnitude == floor.count and floor.is_exact)
  } by {
    ieee.sizes_are_in_order(format, magnitude, floor.count)
    ieee.sizes_are_in_order(format, magnitude, floor.count + 1)
  }
}

// The number's highest bit is 2^top, and the floats around it are 2^unit apart.
spec fn is_spacing(format: Format, number: Int, top: Int, unit: Int) -> Bool {
  scale.finest_exponent <= top < 1 << (format.exponent_bits - 1)
    and weight(top) <= number < weight(top + 1)
    and unit == max(top - format.fraction_bits, ieee.subnormal_unit(format))
}

proof fn fits_the_significand(format: Format, number: Int, top: Int, unit: Int) {
  spec leading_one = 1 << format.fraction_bits

  require is_spacing(format, number, top, unit)

  claim number < 2 * leading_one * weight(unit), number < (1 << 64) * weight(unit)
  claim unit == ieee.subnormal_unit(format) or number >= leading_one * weight(unit)

  scale.weight_ratio(unit, unit + format.fraction_bits + 1)
}

proof fn floor_on_grid(format: Format, number: Int, top: Int, unit: Int, count: Int) {
  spec leading_one = 1 << format.fraction_bits
  spec doublings = unit - ieee.subnormal_unit(format)
  spec magnitude = doublings * leading_one + count

  require is_spacing(format, number, top, unit)
  require count * weight(unit) <= number < (count + 1) * weight(unit)

  claim 0 <= count <= magnitude < highest_rank(format)
  claim ieee.size(format, magnitude) == count * weight(unit)
  claim ieee.size(format, magnitude + 1) == (count + 1) * weight(unit)

  fits_the_significand(format, number, top, unit)
  ieee.size_on_grid(format, doublings, count + 1)
}
