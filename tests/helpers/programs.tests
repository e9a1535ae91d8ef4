// Makes up programs for the plain version, and describes the same ones to the package.

import half { BF16, F16 }
import preimage { Chain, IeeeFloat, Passing, Raw, Test }
import random { Rng }
import ./plain { Comparison, Operator, Precision, Program, Step, Value }

// Constants that are drawn blindly send nearly every reading to zero or infinity. So this follows
// one reading through the chain, and draws many of them, and the limit, from near its value.
pub fn any_program(edit rng: Rng, witness: Value) -> Program {
  operators = any_operators(edit rng)
  var steps = List<Step>(), value = witness
  for _ in 0..rng.below(6) {
    step = any_step(edit rng, operators, value)
    steps.push(step)
    value = value.after(step)
  }

  limit = if rng.chance(0.7) { value.number } else { any_constant(edit rng, value) }
  Program { start: witness.precision, steps, comparison: one_of(edit rng, Comparison.all), limit }
}

// Sooner or later some step gives all readings the same value, which hides every other step. So
// this only takes steps that keep two readings apart, and its limit is the value of one of them.
pub fn any_long_program(edit rng: Rng, size: Size, witnesses: (Value, Value)) -> Program {
  require are_apart(witnesses.0, witnesses.1)

  operators = any_operators(edit rng)
  var steps = List<Step>(), a = witnesses.0, b = witnesses.1
  while steps.size < size {
    step = any_step(edit rng, operators, a)
    if are_apart(a.after(step), b.after(step)) {
      steps.push(step)
      (a, b) = (a.after(step), b.after(step))
    }
  }

  comparison = one_of(edit rng, Comparison.all)
  Program { start: witnesses.0.precision, steps, comparison, limit: a.number }
}

pub fn are_apart(a: Value, b: Value) -> Bool {
  a.number.is_finite() and b.number.is_finite() and a.number != b.number
}

// Whole numbers and bounds hide the last bits of the steps before them, so half of the programs
// have neither.
fn any_operators(edit rng: Rng) -> List<Operator> {
  takes_all = rng.chance(0.5)
  Operator.all.filter(operator => takes_all or is_arithmetic(operator))
}

fn is_arithmetic(operator: Operator) -> Bool {
  match operator {
    :multiply | :add | :subtract | :subtract_from | :mul_add | :negate => true
    :divide | :divide_into | :sqrt | :abs => true
    :floor | :ceil | :trunc | :round | :round_half_even => false
    :min | :max | :min_ignoring_nan | :max_ignoring_nan | :clamp => false
  }
}

fn any_step(edit rng: Rng, operators: [Operator], value: Value) -> Step {
  if rng.chance(0.25) { return :convert(one_of(edit rng, Precision.all)) }
  first = any_constant(edit rng, value)
  second = any_constant(edit rng, Value { ..value, number: value.number * first })
  :compute(one_of(edit rng, operators), first, second)
}

pub fn one_of<T: Copy>(edit rng: Rng, choices: [T]) -> T { choices[rng.below(choices.size)] }

// Zero, infinity, NaN, and each format's smallest and largest floats.
pub const extremes = [
  0.0,
  F64.infinity(),
  F64.nan(),
  5e-324,
  F64.max_value(),
  1.4e-45,
  3.4028234e38,
  6e-8,
  65504.0,
  9.2e-41,
  3.39e38,
]

pub const roundings = [Operator.floor, :ceil, :trunc, :round, :round_half_even]

// Whole numbers, halves and their neighbors, around zero and where each format runs out of
// fractions.
pub fn near_whole_numbers(precision: Precision) -> List<F64> {
  var numbers = List<F64>()
  for power in [0, 6, 7, 8, 9, 10, 11, 22, 23, 24, 51, 52, 53, 54, 63, 64] {
    for quarters in -8..=8 {
      size = precision.round(F64(1.0).ldexp(power) + F64(quarters) / 4.0)
      numbers.extend([size, -size])
    }
  }

  numbers
}

fn any_constant(edit rng: Rng, near: Value) -> F64 {
  size = match rng.below(10) {
    0 => one_of(edit rng, extremes)
    1 => F64.from_bits(rng.next())
    2 => near.number
    3 => near.number.ldexp(rng.between(-70, 70)) * rng.float()
    4 => F64(1.0).ldexp(rng.between(-30, 30))
    5 | 6 => F64(rng.between(1, 24)) / 4.0  // Short constants make ties common.
    else => rng.float().ldexp(rng.between(-8, 8))
  }

  near.precision.round(if rng.chance(0.5) { size } else { -size })
}

pub fn solved<R: Raw>(program: Program) -> Passing<R> {
  match program.start {
    :f64 => finish(Chain<R, F64>.new(), program, 0)
    :f32 => finish(Chain<R, F32>.new(), program, 0)
    :f16 => finish(Chain<R, F16>.new(), program, 0)
    :bf16 => finish(Chain<R, BF16>.new(), program, 0)
  }
}

trait Constant { of_f64(number: F64) -> Self }

F64 is Constant {
  fn of_f64(number: F64) -> F64 { number }
}

F32 is Constant {
  fn of_f64(number: F64) -> F32 { F32(number) }
}

F16 is Constant {
  fn of_f64(number: F64) -> F16 { F16.from_f64(number) }
}

BF16 is Constant {
  fn of_f64(number: F64) -> BF16 { BF16.from_f64(number) }
}

// Adds the program's steps from the given one on, and solves its test.
fn finish<R: Raw, F: IeeeFloat + Constant>(
  chain: Chain<R, F>,
  program: Program,
  at: Size,
) -> Passing<R> {
  step = program.steps.get(at)
    else return chain.passing(test_of(program.comparison, F.of_f64(program.limit)))
  match step {
    :compute(operator, a, b) =>
      finish(extended(chain, operator, F.of_f64(a), F.of_f64(b)), program, at + 1)
    :convert(:f64) => finish(chain.to_f64(), program, at + 1)
    :convert(:f32) => finish(chain.to_f32(), program, at + 1)
    :convert(:f16) => finish(chain.to_f16(), program, at + 1)
    :convert(:bf16) => finish(chain.to_bf16(), program, at + 1)
  }
}

pub fn extended<R: Raw, F: IeeeFloat>(
  chain: Chain<R, F>,
  operator: Operator,
  a: F,
  b: F,
) -> Chain<R, F> {
  match operator {
    :multiply => chain.multiply(a)
    :add => chain.add(a)
    :subtract => chain.subtract(a)
    :subtract_from => chain.subtract_from(a)
    :mul_add => chain.mul_add(a, b)
    :negate => chain.negate()
    :divide => chain.divide(a)
    :divide_into => chain.divide_into(a)
    :sqrt => chain.sqrt()
    :abs => chain.abs()
    :floor => chain.floor()
    :ceil => chain.ceil()
    :trunc => chain.trunc()
    :round => chain.round()
    :round_half_even => chain.round_half_even()
    :min => chain.min(a)
    :max => chain.max(a)
    :min_ignoring_nan => chain.min_ignoring_nan(a)
    :max_ignoring_nan => chain.max_ignoring_nan(a)
    :clamp => chain.clamp(a, b)
  }
}

fn test_of<F: IeeeFloat>(comparison: Comparison, limit: F) -> Test<F> {
  match comparison {
    :less => :less(limit)
    :at_most => :at_most(limit)
    :greater => :greater(limit)
    :at_least => :at_least(limit)
    :equal => :equal(limit)
    :not_equal => :not_equal(limit)
    :is_nan => :is_nan
  }
}
