// The arithmetic that a step can do, and how to solve for the input that gives an exact result.

part proofs/operation

import ./bounds { Bounds }
import ./dyadic { Dyadic }
import ./format { exact }
import ./ieee { Rounding, Unrounded, Value, kind_of, value_of }
import ./scale { have_same_sign, signed_by, weight }

// Adding, multiplying and converting are all cases of mul_add.
pub type Operation =
  | mul_add(F64, F64)
  | divide(F64)
  | divide_into(F64)
  | sqrt
  | abs
  | to_whole(Rounding)
  | hold_to(Bounds)

// Only these have a slope, and can be solved for an exact result.
pub spec fn Operation.is_arithmetic(self) -> Bool { self is not :to_whole(_) | :hold_to(_) }

// What the operation means.
pub spec fn Operation.applied(self, x: Value) -> Unrounded {
  match self {
    :mul_add(factor, offset) => ieee.mul_add(x, value_of(factor), value_of(offset))
    :divide(divisor) => ieee.divide(x, value_of(divisor))
    :divide_into(dividend) => ieee.divide(value_of(dividend), x)
    :sqrt => ieee.sqrt(x)
    :abs => ieee.abs(x)
    :to_whole(rounding) => ieee.to_whole(rounding, x)
    :hold_to(bounds) => ieee.unchanged(bounds.applied(x))
  }
}

// Adding -0 changes nothing, where adding +0 would lose the sign of a product that's -0.
pub fn Operation.multiply(factor: F64) -> Operation { :mul_add(factor, -0.0) }

// Changes a value only by rounding it to the result's format.
pub const conversion = Operation.multiply(1.0)

pub table Sign | factor: F64 {
  negative     | -1.0
  positive     | 1.0
}

pub type Slope = rising | falling | flat

pub fn Operation.is_line(self) -> Bool { self is :mul_add(_, _) | :divide(_) }

pub fn Operation.slope(self, sign: Sign) -> Slope {
  proved require @is_arithmetic()
  claim result == @true_slope(sign)

  proof kinds_of_constants(self)
  match self {
    :mul_add(_, offset) if not offset.is_finite() => :flat
    :mul_add(factor, _) => slope_of(factor, is_negated: sign is :negative)
    :divide(divisor) => slope_of(divisor, is_negated: sign is :negative)
    :divide_into(dividend) => slope_of(dividend, is_negated: sign is :positive)
    :sqrt => if sign is :positive { :rising } else { :flat }
    :abs => :rising
    :to_whole(_) | :hold_to(_) => never
  }
}

fn slope_of(factor: F64, is_negated: Bool) -> Slope {
  if factor == 0.0 or not factor.is_finite() { return :flat }
  if (factor > 0.0) != is_negated { :rising } else { :falling }
}

// For an operation that isn't flat, the size of the input whose exact result is the target. It's
// zero or less if every input of this sign is past the target, and none if no input gets there.
pub inline fn Operation.solve(self, sign: Sign, target: Dyadic) -> Dyadic? {
  proved require @true_slope(sign) is not :flat, target.is_short()
  claim if result is some(root) {
    root.is_long() and @has_root(sign, target.value(), root.value())
  }

  claim (result is none) == @never_meets(sign, target.value())

  proof kinds_of_constants(self)
  match self {
    :mul_add(factor, offset) => {
      (rise, gradient) = (target.plus(exact(-offset)), sign.exact(factor))
      root = rise.over(gradient)
      proof solves_mul_add(factor, offset, sign, target.value(), rise, gradient, root)
      root
    }
    :divide(divisor) => target.times(sign.exact(divisor))
    :divide_into(dividend) => {
      // The quotient closes in on zero from one side, so it only meets targets on that side.
      top = sign.exact(dividend)
      if top.significand.sign() != target.significand.sign() { return none }
      root = top.over(target)
      proof solves_divide_into(dividend, sign, target.value(), root)
      root
    }
    :sqrt => if target.is_positive() { target.times(target) } else { dyadic.zero }
    :abs => target
    :to_whole(_) | :hold_to(_) => never
  }
}

inline fn Sign.exact(self, constant: F64) -> Dyadic {
  proved require constant.is_finite()
  claim result.is_short() and result.value() == @applied(value_of(constant).units())

  if self is :negative { exact(constant).negated() } else { exact(constant) }
}

// The result for a zero or an infinity, or for 1 or -1 if the operation is flat. That's a zero, an
// infinity, a NaN or the offset, so nothing is rounded and F64 gives every format's answer.
pub fn Operation.unrounded(self, input: F64) -> F64 {
  proved require @is_special(input)
  claim @applied(value_of(input)) == ieee.unchanged(value_of(result))
  claim value_of(result) is not :number(_) or identical(result, @offset())

  match self {
    :mul_add(factor, offset) => {
      proof special_mul_add(input, factor, offset)
      input * factor + offset
    }
    :divide(divisor) => {
      proof special_quotient(input, divisor)
      input / divisor
    }
    :divide_into(dividend) => {
      proof special_quotient(dividend, input)
      dividend / input
    }
    :sqrt => if input < 0.0 { F64.nan() } else { input }
    :abs => input.abs()
    :to_whole(_) | :hold_to(_) => never
  }
}
