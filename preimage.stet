// Works backward through a chain of rounded floating-point steps, to find exactly which raw
// readings will pass a comparison.
//
//     // Which u16 readings pass `F32(F64(raw) * 0.1 + -40.0) > 25.3`?
//     chain = Chain<u16, F64>.new().multiply(0.1).add(-40.0).to_f32()
//     too_hot = chain.passing(:greater(25.3))  // [654..=65535]

pub module

import half { BF16, F16 }
import ./numbers
import ./passing as answers
import ./solver/float_set { FloatSet, Relations }
import ./solver/operation { Operation, conversion }
import ./solver/ranges
import ./solver/step { Step }

// The types of raw reading: u8, i8, u16, i16, u32, i32, u64, Int, F64, F32, F16 and BF16.
pub trait Raw = numbers.Raw

// The types that a chain computes in: F64, F32, F16 and BF16.
pub trait IeeeFloat = numbers.IeeeFloat

pub type Passing<R: Raw> = answers.Passing<R>
pub type Range = ranges.Range
pub type Point = ranges.Point

// The comparison at the end of a chain. As with the operators, a NaN on either side fails every
// comparison but not_equal.
pub type Test<F: IeeeFloat> =
  | less(F)
  | at_most(F)
  | greater(F)
  | at_least(F)
  | equal(F)
  | not_equal(F)
  | is_nan

// The steps that turn a raw reading of type R into a float of type F. Each rounds its result to the
// nearest float, with ties to even. In the comments below, x is the chain's value so far.
pub type Chain<R: Raw, F: IeeeFloat> { steps: List<Step> }

// Starts a chain by converting the reading to F, which rounds it if F can't hold it.
pub fn Chain.new() -> Chain<R, F> {
  input = R.float_format else return Chain { steps: [] }
  if input == F.format { return Chain { steps: [] } }
  Chain { steps: [Step { input, operation: conversion }] }
}

// x * factor
pub fn Chain.multiply(take self, factor: F) -> Chain<R, F> {
  @then(Operation.multiply(factor.as_f64()))
}

// x + offset
pub fn Chain.add(take self, offset: F) -> Chain<R, F> { @then(:mul_add(1.0, offset.as_f64())) }

// x - offset
pub fn Chain.subtract(take self, offset: F) -> Chain<R, F> {
  @then(:mul_add(1.0, -offset.as_f64()))
}

// total - x
pub fn Chain.subtract_from(take self, total: F) -> Chain<R, F> {
  @then(:mul_add(-1.0, total.as_f64()))
}

// x * factor + offset, rounded only once, as a fused multiply-add is.
pub fn Chain.mul_add(take self, factor: F, offset: F) -> Chain<R, F> {
  @then(:mul_add(factor.as_f64(), offset.as_f64()))
}

// x / divisor
pub fn Chain.divide(take self, divisor: F) -> Chain<R, F> { @then(:divide(divisor.as_f64())) }

// dividend / x
pub fn Chain.divide_into(take self, dividend: F) -> Chain<R, F> {
  @then(:divide_into(dividend.as_f64()))
}

// The square root of x, which is a NaN if x is below zero.
pub fn Chain.sqrt(take self) -> Chain<R, F> { @then(:sqrt) }

// x without its sign.
pub fn Chain.abs(take self) -> Chain<R, F> { @then(:abs) }

// -x
pub fn Chain.negate(take self) -> Chain<R, F> { @then(Operation.multiply(-1.0)) }

// Widens x, which is exact. Later constants and the limit are F64s.
pub fn Chain.to_f64(take self) -> Chain<R, F64> { @then(conversion) }

// Converts x to the nearest F32.
pub fn Chain.to_f32(take self) -> Chain<R, F32> { @then(conversion) }

// Converts x to the nearest F16, in one rounding.
pub fn Chain.to_f16(take self) -> Chain<R, F16> { @then(conversion) }

// Converts x to the nearest BF16, in one rounding.
pub fn Chain.to_bf16(take self) -> Chain<R, BF16> { @then(conversion) }

// Finds every raw value for which running the chain would pass the test.
pub fn Chain.passing(self, test: Test<F>) -> Passing<R> {
  var floats = test.accepted()
  for step in reverse @steps { floats = step.preimage(floats) }
  Passing<R>.within(if R.float_format is none { floats.integers() } else { floats.bit_patterns() })
}

// Adds a step whose result is rounded to Next.
fn Chain.then<R, F, Next: IeeeFloat>(take self, operation: Operation) -> Chain<R, Next> {
  var steps = take @steps
  steps.push(Step { input: F.format, operation })
  Chain { steps }
}

fn Test.accepted(self) -> FloatSet {
  (limit, relations) = match self {
    :less(value) => (value.as_f64(), Relations { less: true })
    :at_most(value) => (value.as_f64(), Relations { less: true, equal: true })
    :greater(value) => (value.as_f64(), Relations { greater: true })
    :at_least(value) => (value.as_f64(), Relations { greater: true, equal: true })
    :equal(value) => (value.as_f64(), Relations { equal: true })
    :not_equal(value) => (value.as_f64(), Relations { less: true, greater: true, unordered: true })
    :is_nan => (0.0, Relations { unordered: true })
  }

  FloatSet.compared(F.format, limit, relations)
}
