// Arithmetic on numbers of the form significand * 2^exponent, done with integers alone.
//
// Every finite float is such a number, and so is the midpoint of two neighboring floats. Those have
// at most 54 significant bits, and are called *short* here.
//
// A sum of two of them can have 2,000 bits, and a quotient can go on forever. Such a result is cut
// off, and its lowest bit is set if anything was lost, which is known as *rounding to odd*. That
// leaves it strictly between the same two even significands as the true value. So comparing it with
// any number of fewer bits gives the exact answer, and comparing is all that the solver does.

const short_bits = 54

// A dividend of this many bits leaves 62 or 63 in the quotient, which is more than any float has.
const long_bits = short_bits + 62

// A short number that's shifted this far still leaves room in long_bits for a carry.
const max_alignment = long_bits - short_bits - 1

pub data Dyadic { significand: i128, exponent: Int }

pub const zero = Dyadic { significand: 0, exponent: 0 }

pub fn Dyadic.is_positive(self) -> Bool { @significand > 0 }

pub fn Dyadic.negated(self) -> Dyadic { Dyadic { ..self, significand: -@significand } }

// The power of two of the highest bit. For zero, it's one less than the exponent.
pub fn Dyadic.top_exponent(self) -> Int { @exponent + bit_width(@significand) - 1 }

// Multiplies two short numbers exactly.
pub fn Dyadic.times(self, other: Dyadic) -> Dyadic {
  Dyadic { significand: @significand * other.significand, exponent: @exponent + other.exponent }
}

// Adds two short numbers. The sum is exact, or else is rounded to odd at 114 bits or more. That's
// more than a product of two floats has, so the sum can still be divided by one float and compared
// with another.
pub inline fn Dyadic.plus(self, other: Dyadic) -> Dyadic {
  if @significand == 0 { return other }
  if other.significand == 0 { return self }

  (a, b) = (@widened(short_bits), other.widened(short_bits))
  (large, small) = if a.exponent >= b.exponent { (a, b) } else { (b, a) }
  shift = min(large.exponent - small.exponent, max_alignment)
  exponent = large.exponent - shift
  rounded_to_odd(small.floor(exponent).plus(large.significand << shift), exponent)
}

// Divides a short number, or a sum of two, by a short number. The quotient is exact, or else is
// rounded to odd at 62 bits or more.
pub inline fn Dyadic.over(self, divisor: Dyadic) -> Dyadic {
  require divisor.significand != 0

  is_flipped = divisor.significand < 0
  size = u64(divisor.significand.abs())

  // Every offset and conversion divides by 1.
  if size.is_power_of_two() {
    exponent = @exponent - divisor.exponent - size.trailing_zeros()
    return Dyadic { significand: if is_flipped { -@significand } else { @significand }, exponent }
  }

  // The quotient fits in 64 bits, so one instruction finds it.
  top = Dyadic { ..self, significand: @significand.abs() }.widened(long_bits)
  shift = short_bits - size.bit_width()
  (quotient, remainder) =
    u64(top.significand >> 64).div_wide(u64.wrap(top.significand), size << shift)
  odd: i128 = quotient | u64(remainder != 0)
  Dyadic {
    significand: if (@significand < 0) == is_flipped { odd } else { -odd },
    exponent: top.exponent - divisor.exponent + shift,
  }
}

// How many whole steps of some grid a number is from zero, rounded down, and whether it's exactly
// on that step.
pub data Floor { count: i128, is_exact: Bool }

pub fn Floor.plus(self, steps: i128) -> Floor { Floor { ..self, count: @count + steps } }

// The first step that's above the number, or with `or_equal`, that isn't below it.
pub fn Floor.first_past(self, or_equal: Bool) -> i128 {
  if @is_exact and or_equal { @count } else { @count + 1 }
}

// Rounds down to a multiple of 2^unit. The caller sees to it that the count fits an i128.
pub fn Dyadic.floor(self, unit: Int) -> Floor {
  if @significand == 0 { return Floor { count: 0, is_exact: true } }
  if @exponent >= unit {
    return Floor { count: @significand << (@exponent - unit), is_exact: true }
  }

  // A shift of 127 leaves just the sign, as any longer one would.
  shift = min(unit - @exponent, 127)
  count = @significand >> shift
  Floor { count, is_exact: count << shift == @significand }
}

fn rounded_to_odd(floor: Floor, exponent: Int) -> Dyadic {
  Dyadic { significand: if floor.is_exact { floor.count } else { floor.count | 1 }, exponent }
}

// The same number, with its significand shifted up to the given width.
fn Dyadic.widened(self, bits: Int) -> Dyadic {
  shift = bits - bit_width(@significand)
  Dyadic { significand: @significand << shift, exponent: @exponent - shift }
}

fn bit_width(number: i128) -> Int {
  magnitude = number.abs()
  high = u64(magnitude >> 64)
  if high == 0 { u64(magnitude).bit_width() } else { 64 + high.bit_width() }
}
