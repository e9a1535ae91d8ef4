// Claims have integers of any size, but no fractions. So they measure each number in units of
// 2^finest_exponent, which is far less than anything that the solver works out.

pub const finest_exponent = -3000

// How many units there are in 2^exponent.
pub spec fn weight(exponent: Int) -> Int {
  opaque

  claim result > 0

  1 << max(exponent - finest_exponent, 0)
}

pub spec fn have_same_sign(a: Int, b: Int) -> Bool { (a > 0) == (b > 0) and (a < 0) == (b < 0) }

pub spec fn is_past(number: Int, limit: Int, or_equal: Bool) -> Bool {
  number > limit or (or_equal and number == limit)
}

pub spec fn signed_by(sign: Int, number: Int) -> Int {
  if sign < 0 { -number } else { number }
}

pub proof fn weight_ratio(low: Int, high: Int) {
  require finest_exponent <= low <= high
  claim weight(high) == (1 << (high - low)) * weight(low)
}

pub proof fn weight_grows(low: Int, high: Int) {
  require finest_exponent <= low <= high
  claim weight(low) <= weight(high)
}

pub proof fn weight_product(a: Int, b: Int) {
  require a >= finest_exponent, b >= finest_exponent, a + b >= finest_exponent
  claim weight(a) * weight(b) == weight(a + b) * weight(0)

  if a >= 0 { weight_ratio(0, a) } else { weight_ratio(a, 0) }
}

pub proof fn scaling_keeps_order(a: Int, b: Int, factor: Int) {
  require factor > 0
  claim have_same_sign(a - b, a * factor - b * factor)
}
