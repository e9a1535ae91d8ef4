// Uses every raw type, float type, step, comparison and part of an answer, as a user's program
// might. slow/release.sh releases it in a project of its own.

import half { BF16, F16 }
import preimage { Chain, IeeeFloat, Passing, Raw, Test }

fn with_each_step<R: Raw, F: IeeeFloat>(one: F) -> Chain<R, F> {
  start = Chain<R, F>.new()
  scaled = start.multiply(one).divide(one).add(one).subtract(one).mul_add(one, one)
  bent = scaled.subtract_from(one).negate().abs().sqrt().divide_into(one)
  rounded = bent.floor().ceil().trunc().round().round_half_even()
  rounded.min(one).max(one).min_ignoring_nan(one).max_ignoring_nan(one).clamp(one, one)
}

// The chain gives 1 for every reading, so four of the seven tests fail.
fn check_chain<R: Raw, F: IeeeFloat>(chain: Chain<R, F>, one: F, raw: R) {
  tests: List<Test<F>> = [
    :less(one),
    :at_most(one),
    :greater(one),
    :at_least(one),
    :equal(one),
    :not_equal(one),
    :is_nan,
  ]

  answers = tests.map(test => chain.passing(test))
  if answers.count(answer => answer.is_empty()) != 4 { panic("the answers are {answers}") }
  check_answer(answers[4], raw)
}

fn check_answer<R: Raw>(all: Passing<R>, raw: R) {
  nothing = all.complement()
  values = all.as_values()
  is_right = all.union(nothing) == all
    and Passing<R>.union_of([nothing, all]) == all
    and all.intersection(nothing).ranges.is_empty()
    and all.has(raw)
    and all.screen([raw]).has(0)
    and all.count([raw]) == 1
    and all.has(values.ranges[0].low)
    and all.has(values.ranges[0].high)
    and values.failing_zero is none
    and not nothing.as_values().has_nan
  if not is_right { panic("{all} is wrong, or its values, {values}") }
}

fn check_float<R: Raw, F: IeeeFloat>(raw: R, one: F) {
  if one.as_f64() != 1.0 or (raw.widened() else 1.0) != 1.0 { panic("1 is widened wrongly") }
  chain = with_each_step<R, F>(one)
  check_chain(chain.to_f64(), 1.0, raw)
  check_chain(chain.to_f32(), 1.0, raw)
  check_chain(chain.to_f16(), F16.from_f32(1.0), raw)
  check_chain(chain.to_bf16(), BF16.from_f32(1.0), raw)
}

fn check_raw<R: Raw>(raw: R) {
  check_float(raw, F64(1.0))
  check_float(raw, F32(1.0))
  check_float(raw, F16.from_f32(1.0))
  check_float(raw, BF16.from_f32(1.0))
}

fn main() {
  check_raw(u8(1))
  check_raw(i8(1))
  check_raw(u16(1))
  check_raw(i16(1))
  check_raw(u32(1))
  check_raw(i32(1))
  check_raw(u64(1))
  check_raw(Int(1))
  check_raw(F64(1.0))
  check_raw(F32(1.0))
  check_raw(F16.from_f32(1.0))
  check_raw(BF16.from_f32(1.0))
  Console.print("every part works")
}
