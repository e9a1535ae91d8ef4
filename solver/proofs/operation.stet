part of operation

pub spec fn Sign.applied(self, number: Int) -> Int {
  if self is :negative { -number } else { number }
}

pub spec fn Operation.offset(self) -> F64 {
  if self is :mul_add(_, offset) { offset } else { -0.0 }
}

// How the exact result of arithmetic changes as a finite input of this sign grows in size.
pub spec fn Operation.true_slope(self, sign: Sign) -> Slope {
  gradient = match self {
    :mul_add(factor, offset) => if value_of(offset) is :nan | :infinite(_) {
      0
    } else {
      sign.applied(value_of(factor).units())
    }
    :divide(divisor) => sign.applied(value_of(divisor).units())
    :divide_into(dividend) => -sign.applied(value_of(dividend).units())
    :sqrt => Int(sign is :positive)
    :abs => 1
    :to_whole(_) | :hold_to(_) => 0
  }

  if gradient > 0 { :rising } else if gradient < 0 { :falling } else { :flat }
}

// This is above zero if an input of this sign and size has gone past the target, in the direction
// of the slope, and is zero if it meets it. For a straight line, the size may be negative.
pub spec fn Operation.overshoot(self, sign: Sign, target: Int, size: Int) -> Int {
  match self {
    :mul_add(factor, offset) => {
      gradient = sign.applied(value_of(factor).units())
      signed_by(gradient, size * gradient - (target - value_of(offset).units()) * weight(0))
    }
    :divide(divisor) => size * weight(0) - target * sign.applied(value_of(divisor).units())
    :divide_into(dividend) =>
      signed_by(target, size * target - sign.applied(value_of(dividend).units()) * weight(0))
    :sqrt => size * weight(0) - if target > 0 { target * target } else { 0 }
    :abs => size - target
    :to_whole(_) | :hold_to(_) => 0
  }
}

// Comparing a float's size with the root says whether it has gone past the target.
pub spec fn Operation.has_root(self, sign: Sign, target: Int, root: Int) -> Bool {
  every size: Dyadic {
    if size.is_short() {
      have_same_sign(size.value() - root, @overshoot(sign, target, size.value()))
    }
  }
}

pub spec fn Operation.never_meets(self, sign: Sign, target: Int) -> Bool {
  self is :divide_into(dividend)
    and not have_same_sign(sign.applied(value_of(dividend).units()), target)
}

pub spec fn Operation.is_special(self, input: F64) -> Bool {
  @is_arithmetic()
    and (value_of(input) is :zero(_) | :infinite(_)
      or (input == 1.0 and @true_slope(:positive) is :flat)
      or (input == -1.0 and @true_slope(:negative) is :flat))
}

pub proof fn overshoot_decides(operation: Operation, sign: Sign, target: Int, size: Int) {
  spec exact = operation.applied(:number(sign.applied(size)))
  spec overshoot = operation.overshoot(sign, target, size)
  spec slope = operation.true_slope(sign)

  require slope is not :flat, size > 0 or operation.is_line()

  claim exact is :fraction(_, _) | :square_root(_)
  claim if operation.never_meets(sign, target) {
    have_same_sign(exact.compared_to(target), if slope is :rising { -1 } else { 1 })
  } else {
    have_same_sign(exact.compared_to(target), if slope is :rising { overshoot } else { -overshoot })
  }
}

pub proof fn flat_gives_one_result(operation: Operation, sign: Sign, size: Int) {
  require operation.is_arithmetic(), operation.true_slope(sign) is :flat, size > 0
  claim operation.applied(:number(sign.applied(size))) == operation.applied(value_of(sign.factor))
}

pub proof fn keeps_zeros(line: Operation, is_rising: Bool) {
  spec (of_minus, of_plus) = (line.applied(:zero(true)), line.applied(:zero(false)))

  require line.is_line(), line.true_slope(:positive) == if is_rising { :rising } else { :falling }
  require line.overshoot(:positive, 0, 0) == 0

  claim of_minus is :zero(_), of_plus is :zero(_)
  claim of_minus == :zero(is_rising) or of_plus == :zero(not is_rising)

  // The line meets 0 at 0, so its offset is a zero.
  if line is :mul_add(_, offset) {
    kind_of(offset)
    prove value_of(offset).units() == 0
    prove value_of(offset) is :zero(_)
  }
}

proof fn kinds_of_constants(operation: Operation) {
  claim match operation {
    :mul_add(factor, offset) => is_classed(factor) and is_classed(offset)
    :divide(constant) | :divide_into(constant) => is_classed(constant)
    else => true
  }
}

spec fn is_classed(constant: F64) -> Bool {
  meant = value_of(constant)
  (meant is :zero(_) | :number(_)) == constant.is_finite()
    and meant != :number(0)
    and (meant.units() > 0) == (constant.is_finite() and constant > 0.0)
    and (meant.units() < 0) == (constant.is_finite() and constant < 0.0)
}

proof fn solves_mul_add(
  factor: F64,
  offset: F64,
  sign: Sign,
  target: Int,
  rise: Dyadic,
  gradient: Dyadic,
  root: Dyadic,
) {
  spec line = Operation.mul_add(factor, offset)

  require gradient.is_short(), gradient.value() == sign.applied(value_of(factor).units())
  require rise.is_sum(), rise.stands_for(target - value_of(offset).units(), 1, dyadic.product_bits)
  require root.is_long(), root.is_quotient(rise.value(), gradient.value())

  claim line.has_root(sign, target, root.value())

  prove every size: Dyadic {
    if size.is_short() {
      have_same_sign(size.value() - root.value(), line.overshoot(sign, target, size.value()))
    }
  } by {
    dyadic.quotient_compares(root, rise.value(), gradient.value(), size)
    dyadic.sum_compares(rise, target - value_of(offset).units(), size, gradient)
  }
}

proof fn solves_divide_into(dividend: F64, sign: Sign, target: Int, root: Dyadic) {
  spec top = sign.applied(value_of(dividend).units())
  spec curve = Operation.divide_into(dividend)

  require root.is_long(), root.is_quotient(top, target)

  claim curve.has_root(sign, target, root.value())

  prove every size: Dyadic {
    if size.is_short() {
      have_same_sign(size.value() - root.value(), curve.overshoot(sign, target, size.value()))
    }
  } by {
    dyadic.quotient_compares(root, top, target, size)
  }
}

proof fn special_mul_add(x: F64, y: F64, z: F64) {
  spec sum = x * y + z

  require Operation.mul_add(y, z).is_special(x)

  claim ieee.mul_add(value_of(x), value_of(y), value_of(z)) == ieee.unchanged(value_of(sum))
  claim value_of(sum) is not :number(_) or identical(sum, z)

  kind_of(x)
  special_product(x, y)
  special_sum(x * y, z)
}

spec fn has_sign_bit(x: F64) -> Bool { x.bits() >= 1 << 63 }

proof fn special_product(x: F64, y: F64) {
  spec product = x * y

  claim product.is_nan()
    == (x.is_nan()
      or y.is_nan()
      or (x == 0.0 and not y.is_finite())
      or (y == 0.0 and not x.is_finite()))
  claim product.is_nan() or has_sign_bit(product) == (has_sign_bit(x) != has_sign_bit(y))
  claim if x == 0.0 or y == 0.0 { product == 0.0 or product.is_nan() }
  claim if product.is_finite() { x.is_finite() and y.is_finite() }
  claim if x == 1.0 or x == -1.0 { x.is_finite() and product.is_finite() == y.is_finite() }
}

proof fn special_sum(x: F64, y: F64) {
  spec sum = x + y

  claim sum.is_nan()
    == (x.is_nan()
      or y.is_nan()
      or (not x.is_finite() and not y.is_finite() and has_sign_bit(x) != has_sign_bit(y)))
  claim if x == 0.0 and y == 0.0 {
    sum == 0.0 and has_sign_bit(sum) == (has_sign_bit(x) and has_sign_bit(y))
  }

  claim if x == 0.0 and y != 0.0 { identical(sum, y) }
  claim x.is_finite() or sum.is_nan() or identical(sum, x)
  claim y.is_finite() or sum.is_nan() or identical(sum, y)
}

proof fn special_quotient(x: F64, y: F64) {
  require value_of(x).units() == 0 or value_of(y).units() == 0
  claim ieee.divide(value_of(x), value_of(y)) == ieee.unchanged(value_of(x / y))
  claim value_of(x / y) is not :number(_)

  kind_of(y)
}
