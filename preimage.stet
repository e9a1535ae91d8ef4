// Works backward through a chain of rounded floating-point steps, to find exactly which raw
// readings will pass a comparison.
//
//     // Which u16 readings pass `F32(F64(raw) * 0.1 + -40.0) > 25.3`?
//     chain = Chain<u16, F64>.new().multiply(0.1).add(-40.0).to_f32()
//     too_hot = chain.passing(:greater(25.3))  // [654..=65535]

pub module

import half { BF16, F16 }
import ./numbers { Integer }
import ./passing as answers
import ./solver/float_set { FloatSet, Relations }
import ./solver/format { Format }
import ./solver/ieee { relation, value_of }
import ./solver/operation { Operation, conversion }
import ./solver/ranges
import ./solver/readings { Readings, usual_max_ranges }
import ./solver/step { Step, format_after }
import ./values

// The types of raw reading: u8, i8, u16, i16, u32, i32, u64, Int, F64, F32, F16 and BF16.
pub trait Raw = numbers.Raw

// The types that a chain computes in: F64, F32, F16 and BF16.
pub trait IeeeFloat = numbers.IeeeFloat

pub type Passing<R: Raw> = answers.Passing<R>
pub type Range = ranges.Range
pub type Point = ranges.Point
pub type Values<R: Raw> = values.Values<R>
pub type ValueRange<R: Raw> = values.ValueRange<R>

// The comparison at the end of a chain. As with the operators, a NaN on either side fails every
// comparison but not_equal.
pub type Test<F: IeeeFloat> =
  | less(F)
  | at_most(F)
  | greater(F)
  | at_least(F)
  | equal(F)
  | not_equal(F)
  | is_nan

// The steps that turn a raw reading of type R into a float of type F. Arithmetic rounds to the
// nearest float, with ties to even. In the comments below, x is the chain's value so far.
pub type Chain<R: Raw, F: IeeeFloat> { steps: List<Step> }
  claim if R.float_format is some(format) { format_after(@steps, 0, F.format) == format }
  claim every at, each_step in @steps { each_step.can_give(format_after(@steps, at + 1, F.format)) }

// The floats are what the chain computes from the reading with this code, one step after another.
internal spec fn Chain.is_run(self, code: Point, floats: [Int?]) -> Bool {
  first = format_after(@steps, 0, F.format)
  R.Code.values.first <= code <= R.Code.values.last
    and step.is_run(@steps, F.format, floats)
    and if R.float_format is none {
      ieee.rounds_to(first, ieee.integer(code), floats[0])
    } else {
      floats[0] == ieee.from_bits(first, code)
    }
}

// The offsets, the bounds and the limit are still floats of their own formats after they've been
// widened to F64. That's always so, but the prover doesn't know how a subnormal is widened.
spec fn Chain.is_widened_exactly(self, test: Test<F>) -> Bool {
  ieee.holds(F.format, test.limit()) and every at, each_step in @steps {
    each_step.has_constants_of(format_after(@steps, at + 1, F.format))
  }
}

spec fn Test.limit(self) -> F64 {
  match self {
    :less(limit)
      | :at_most(limit)
      | :greater(limit)
      | :at_least(limit)
      | :equal(limit)
      | :not_equal(limit) => limit.as_f64()
    :is_nan => 0.0
  }
}

spec fn Test.passes(self, x: ieee.Value) -> Bool {
  order = relation(x, value_of(@limit()))
  match self {
    :less(_) => order is :less
    :at_most(_) => order is :less | :equal
    :greater(_) => order is :greater
    :at_least(_) => order is :greater | :equal
    :equal(_) => order is :equal
    :not_equal(_) => order is not :equal
    :is_nan => x is :nan
  }
}

// Starts a chain by converting the reading to F, which rounds it if F can't hold it.
pub fn Chain.new() -> Chain<R, F> {
  claim never panics

  input = R.float_format else return Chain { steps: [] }
  if input == F.format { return Chain { steps: [] } }
  Chain { steps: [Step { input, operation: conversion }] }
}

// x * factor
pub fn Chain.multiply(take self, factor: F) -> Chain<R, F> {
  @then(Operation.multiply(factor.as_f64()))
}

// x + offset
pub fn Chain.add(take self, offset: F) -> Chain<R, F> { @then(:mul_add(1.0, offset.as_f64())) }

// x - offset
pub fn Chain.subtract(take self, offset: F) -> Chain<R, F> {
  @then(:mul_add(1.0, -offset.as_f64()))
}

// total - x
pub fn Chain.subtract_from(take self, total: F) -> Chain<R, F> {
  @then(:mul_add(-1.0, total.as_f64()))
}

// x * factor + offset, rounded only once, as a fused multiply-add is.
pub fn Chain.mul_add(take self, factor: F, offset: F) -> Chain<R, F> {
  @then(:mul_add(factor.as_f64(), offset.as_f64()))
}

// x / divisor
pub fn Chain.divide(take self, divisor: F) -> Chain<R, F> { @then(:divide(divisor.as_f64())) }

// dividend / x
pub fn Chain.divide_into(take self, dividend: F) -> Chain<R, F> {
  @then(:divide_into(dividend.as_f64()))
}

// The square root of x, which is a NaN if x is below zero.
pub fn Chain.sqrt(take self) -> Chain<R, F> { @then(:sqrt) }

// x without its sign.
pub fn Chain.abs(take self) -> Chain<R, F> { @then(:abs) }

// -x
pub fn Chain.negate(take self) -> Chain<R, F> { @then(Operation.multiply(-1.0)) }

// x rounded down to a whole number. In this and the next four, a result of zero has x's sign.
pub fn Chain.floor(take self) -> Chain<R, F> { @then(:to_whole(:down)) }

// x rounded up to a whole number.
pub fn Chain.ceil(take self) -> Chain<R, F> { @then(:to_whole(:up)) }

// x rounded toward zero, to a whole number.
pub fn Chain.trunc(take self) -> Chain<R, F> { @then(:to_whole(:toward_zero)) }

// The nearest whole number to x, with halves going away from zero.
pub fn Chain.round(take self) -> Chain<R, F> { @then(:to_whole(:half_away)) }

// The nearest whole number to x, with halves going to the even one.
pub fn Chain.round_half_even(take self) -> Chain<R, F> { @then(:to_whole(:half_even)) }

// The lesser of x and the bound, where -0 is less than +0. If either is a NaN, so is the result.
pub fn Chain.min(take self, bound: F) -> Chain<R, F> { @then(:hold_to(:min(bound.as_f64()))) }

// The greater of x and the bound, where -0 is less than +0. If either is a NaN, so is the result.
pub fn Chain.max(take self, bound: F) -> Chain<R, F> { @then(:hold_to(:max(bound.as_f64()))) }

// The lesser of x and the bound, or x if they compare equal. If one is a NaN, it's the other.
pub fn Chain.min_ignoring_nan(take self, bound: F) -> Chain<R, F> {
  @then(:hold_to(:min_ignoring_nan(bound.as_f64())))
}

// The greater of x and the bound, or x if they compare equal. If one is a NaN, it's the other.
pub fn Chain.max_ignoring_nan(take self, bound: F) -> Chain<R, F> {
  @then(:hold_to(:max_ignoring_nan(bound.as_f64())))
}

// First an x above `high` becomes `high`, and then a value below `low` becomes `low`. So a NaN
// stays a NaN, a NaN bound is ignored, and if `low` is above `high` every number gives `low`.
pub fn Chain.clamp(take self, low: F, high: F) -> Chain<R, F> {
  @then(:hold_to(:clamp(low.as_f64(), high.as_f64())))
}

// Widens x, which is exact. Later constants and the limit are F64s.
pub fn Chain.to_f64(take self) -> Chain<R, F64> { @then(conversion) }

// Converts x to the nearest F32.
pub fn Chain.to_f32(take self) -> Chain<R, F32> { @then(conversion) }

// Converts x to the nearest F16, in one rounding.
pub fn Chain.to_f16(take self) -> Chain<R, F16> { @then(conversion) }

// Converts x to the nearest BF16, in one rounding.
pub fn Chain.to_bf16(take self) -> Chain<R, BF16> { @then(conversion) }

// Finds every raw value for which running the chain would pass the test.
pub fn Chain.passing(self, test: Test<F>) -> Passing<R> {
  claim never panics
  claim terminates

  // A reading is inside the ranges exactly when running the chain on it passes the test.
  claim every code: Point, floats: List<Int?> {
    if @is_widened_exactly(test) and @is_run(code, floats) {
      ranges.covers(result.ranges, code) == test.passes(ieee.value(F.format, floats[@steps.size]))
    }
  }

  // Two readings that have the same float after some step pass or fail together.
  claim every code: Point, floats: List<Int?>, other: Point, others: List<Int?>, at: Size {
    if @is_widened_exactly(test)
        and @is_run(code, floats)
        and @is_run(other, others)
        and at <= @steps.size
        and floats[at] == others[at] {
      ranges.covers(result.ranges, code) == ranges.covers(result.ranges, other)
    }
  } by {
    step.runs_stay_together(@steps, F.format, floats, others, at)
  }

  all = Readings { codes: R.Code.values, are_floats: R.float_format is not none }
  found = all.at_once(@steps, test.accepted(), usual_max_ranges)
    else all.by_stretches(@steps, test.accepted(), usual_max_ranges)
  Passing<R>.within(found)
}

// Adds a step whose result is rounded to Next.
fn Chain.then<R, F, Next: IeeeFloat>(take self, operation: Operation) -> Chain<R, Next> {
  require operation is not :hold_to(_) or Next.format == F.format
  claim never panics

  var steps = take @steps
  steps.push(Step { input: F.format, operation })
  Chain { steps }
}

fn Test.accepted(self) -> FloatSet {
  claim result.format == F.format
  claim every float: Int? {
    if ieee.is_float(F.format, float) and ieee.holds(F.format, @limit()) {
      result.includes(float) == @passes(ieee.value(F.format, float))
    }
  }

  (limit, relations) = match self {
    :less(value) => (value.as_f64(), Relations { less: true })
    :at_most(value) => (value.as_f64(), Relations { less: true, equal: true })
    :greater(value) => (value.as_f64(), Relations { greater: true })
    :at_least(value) => (value.as_f64(), Relations { greater: true, equal: true })
    :equal(value) => (value.as_f64(), Relations { equal: true })
    :not_equal(value) => (value.as_f64(), Relations { less: true, greater: true, unordered: true })
    :is_nan => (0.0, Relations { unordered: true })
  }

  FloatSet.compared(F.format, limit, relations)
}
