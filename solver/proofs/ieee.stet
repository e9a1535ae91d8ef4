part of ieee

pub spec fn subnormal_unit(format: Format) -> Int {
  2 - (1 << (format.exponent_bits - 1)) - format.fraction_bits
}

// Between two powers of two, including both, the floats are evenly spaced.
pub proof fn size_on_grid(format: Format, doublings: Int, count: Int) {
  spec leading_one = 1 << format.fraction_bits

  require doublings >= 0, 0 <= count <= 2 * leading_one, doublings == 0 or count >= leading_one

  claim size(format, doublings * leading_one + count)
    == count * weight(subnormal_unit(format) + doublings)

  weight_ratio(subnormal_unit(format) + doublings, subnormal_unit(format) + doublings + 1)
}

pub spec fn doublings_in(format: Format, magnitude: Int) -> Int {
  max(magnitude / (1 << format.fraction_bits) - 1, 0)
}

// A float is a count of some power of two, and the next float is one more of them.
pub spec fn significand_of(format: Format, magnitude: Int) -> Int {
  opaque

  magnitude - doublings_in(format, magnitude) * (1 << format.fraction_bits)
}

pub spec fn exponent_of(format: Format, magnitude: Int) -> Int {
  opaque

  subnormal_unit(format) + doublings_in(format, magnitude)
}

pub proof fn size_in_parts(format: Format, magnitude: Int) {
  spec significand = significand_of(format, magnitude)
  spec exponent = exponent_of(format, magnitude)

  require 0 <= magnitude < highest_rank(format)

  claim 0 <= significand < 1 << 53, (significand == 0) == (magnitude == 0), -1074 <= exponent <= 971
  claim size(format, magnitude) == significand * weight(exponent)
  claim size(format, magnitude + 1) == size(format, magnitude) + weight(exponent)

  size_on_grid(format, doublings_in(format, magnitude), significand)
  size_on_grid(format, doublings_in(format, magnitude), significand + 1)
}

pub proof fn size_grows(format: Format, low: Int, high: Int) {
  require 0 <= low <= high <= highest_rank(format)
  decreases high - low
  claim size(format, high) - size(format, low) >= high - low

  if low < high {
    size_in_parts(format, low)
    size_grows(format, low + 1, high)
  }
}

pub proof fn sizes_are_in_order(format: Format, a: Int, b: Int) {
  require 0 <= a <= highest_rank(format), 0 <= b <= highest_rank(format)
  claim (size(format, a) < size(format, b)) == (a < b),
    (size(format, a) > size(format, b)) == (a > b)
  claim size(format, 0) == 0, size(format, a) >= a, size(format, b) >= b

  size_grows(format, 0, min(a, b))
  size_grows(format, min(a, b), max(a, b))
}

pub proof fn sizes_at_the_ends(format: Format) {
  spec highest = highest_rank(format)

  claim size(format, 0) == 0 and size(format, 1) > 0
  claim size(format, highest - 1) < size(format, highest)
  claim size(format, highest) == weight(1 << (format.exponent_bits - 1))
}

// A midpoint is between its two floats, and so on the same side of every other. Only the one
// between the two zeros is a float itself.
pub proof fn midpoint_splits(format: Format, rank: Int, other: Int) {
  spec midpoint = midpoint_below(format, rank)

  require -highest_rank(format) <= rank <= highest_rank(format), is_rank(format, other)

  claim (midpoint > 0) == (rank > 0), (midpoint < 0) == (rank < 0)
  claim if other >= rank {
    signed_size(format, other) >= midpoint
  } else {
    signed_size(format, other) <= midpoint
  }

  claim signed_size(format, other) != midpoint or (rank == 0 and magnitude(other) == 0)

  spec inner = min(magnitude(rank), magnitude(rank - 1))
  size_in_parts(format, inner)
  weight_ratio(exponent_of(format, inner) - 1, exponent_of(format, inner))
  sizes_are_in_order(format, inner, magnitude(other))
  sizes_are_in_order(format, inner + 1, magnitude(other))
}

pub spec fn Unrounded.is_valid(self) -> Bool {
  if self is :fraction(_, bottom) { bottom > 0 } else { true }
}

// A result reaches the rank that it rounds to and all those below, and no others.
pub proof fn reaches_up_to(format: Format, exact: Unrounded, rounded: Int, rank: Int) {
  require exact.is_valid(), reaches(format, exact, rounded), not reaches(format, exact, rounded + 1)
  claim reaches(format, exact, rank) == (rank <= rounded)

  if rank < rounded { reaches_lower(format, exact, rank, rounded) }
}

pub proof fn reaches_lower(format: Format, exact: Unrounded, low: Int, high: Int) {
  require exact.is_valid(), low <= high
  claim if reaches(format, exact, high) { reaches(format, exact, low) }

  if -highest_rank(format) <= low < high <= highest_rank(format) {
    midpoint_splits(format, low, low)
    midpoint_splits(format, high, low)
  }
}

pub proof fn a_float_rounds_to_itself(format: Format, rank: Int) {
  require is_rank(format, rank)
  claim rounds_to(format, unchanged(value(format, rank)), rank)

  if rank >= -highest_rank(format) { midpoint_splits(format, rank, rank) }
  if rank < highest_rank(format) { midpoint_splits(format, rank + 1, rank) }
}

pub proof fn ranks_are_in_order(format: Format, a: Int, b: Int) {
  require is_rank(format, a), is_rank(format, b)
  claim relation(value(format, a), value(format, b))
    == if a == b or magnitude(a) + magnitude(b) == 0 {
      :equal
    } else if a < b {
      :less
    } else {
      :greater
    }

  sizes_are_in_order(format, magnitude(a), magnitude(b))
}

// Rounding moves a number by less than 1, and never past zero.
pub proof fn whole_number_is_near(rounding: Rounding, units: Int) {
  spec rounded = whole_number(rounding, units) * weight(0)

  claim units - weight(0) < rounded < units + weight(0)
  claim units < 0 or rounded >= 0, units > 0 or rounded <= 0
}

pub proof fn whole_numbers_stay(rounding: Rounding, whole: Int) {
  claim whole_number(rounding, whole * weight(0)) == whole
}

// The model and the language agree about what kind of number an F64 is.
pub proof fn kind_of(float: F64) {
  spec meant = value_of(float)

  claim (meant is :nan) == float.is_nan()
  claim (meant is :zero(_)) == (float == 0.0)
  claim (meant is :zero(_) | :number(_)) == float.is_finite()
  claim meant.is_negative() == (float.bits() >= 1 << 63)
  claim if meant is :number(units) {
    units != 0 and (units < 0) == (float < 0.0) and (units > 0) == (float > 0.0)
  }

  claim if float.is_finite() {
    max(meant.units(), -meant.units()) == size(:f64, float.abs().bits())
  }
}

// The main claim supposes that formats hold their constants. These two show that for F64, and for
// the -0 that a product or a conversion adds.
pub proof fn f64_holds_them_all(float: F64) { claim holds(:f64, float) }

pub proof fn holds_special_values(format: Format, float: F64) {
  claim value_of(float) is :number(_) or holds(format, float)

  spec unsigned = if value_of(float) is :zero(_) { 0 } else { highest_rank(format) }
  spec rank = if value_of(float).is_negative() { -1 - unsigned } else { unsigned }
  prove value_of(float) is :nan | :number(_)
    or (is_rank(format, rank) and value(format, rank) == value_of(float))
}
