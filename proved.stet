// A generic function is proved for the types that it's used with, so this uses them all. The
// package's users can't import it.

import half { BF16, F16 }
import ./numbers { Integer, Raw }
import ./passing { Passing }
import ./preimage { Chain, IeeeFloat }
import ./solver/ranges { Range }
import ./values { Values }

// No reading both passes and fails a test, and none does neither.
fn is_split<R: Raw>(ranges: [Range], raw: R) -> Bool {
  claim result

  passes = Passing<R>.within(ranges)
  rest = passes.complement()
  passes.union(rest).has(raw)
    and Passing<R>.union_of([passes, rest]).has(raw)
    and not passes.intersection(rest).has(raw)
    and not (passes.is_empty() and rest.is_empty())
    and passes.screen([raw]).has(0) != rest.screen([raw]).has(0)
    and passes.count([raw]) + rest.count([raw]) == 1
}

pub fn splits_u8(ranges: [Range], raw: u8) -> Bool { is_split(ranges, raw) }
pub fn splits_i8(ranges: [Range], raw: i8) -> Bool { is_split(ranges, raw) }
pub fn splits_u16(ranges: [Range], raw: u16) -> Bool { is_split(ranges, raw) }
pub fn splits_i16(ranges: [Range], raw: i16) -> Bool { is_split(ranges, raw) }
pub fn splits_u32(ranges: [Range], raw: u32) -> Bool { is_split(ranges, raw) }
pub fn splits_i32(ranges: [Range], raw: i32) -> Bool { is_split(ranges, raw) }
pub fn splits_u64(ranges: [Range], raw: u64) -> Bool { is_split(ranges, raw) }
pub fn splits_int(ranges: [Range], raw: Int) -> Bool { is_split(ranges, raw) }
pub fn splits_f64(ranges: [Range], raw: F64) -> Bool { is_split(ranges, raw) }
pub fn splits_f32(ranges: [Range], raw: F32) -> Bool { is_split(ranges, raw) }
pub fn splits_f16(ranges: [Range], raw: F16) -> Bool { is_split(ranges, raw) }
pub fn splits_bf16(ranges: [Range], raw: BF16) -> Bool { is_split(ranges, raw) }

// A user's own filter, with real comparisons, accepts every number that passes, and no other but
// the failing zero. No NaN passes without a mention.
fn filter_agrees<R: Raw>(passes: Passing<R>, raw: R, at_most: fn(R, R) -> Bool) -> Bool {
  claim result

  found = passes.as_values()
  is_accepted = found.ranges.any(range => at_most(range.low, raw) and at_most(raw, range.high))
  if not at_most(raw, raw) {
    return not is_accepted and (found.has_nan or not passes.has(raw))
  }

  if found.failing_zero is some(zero) and zero.code() == raw.code() { return not passes.has(raw) }
  is_accepted == passes.has(raw)
}

fn filters<R: Raw + Number>(passes: Passing<R>, raw: R) -> Bool {
  filter_agrees(passes, raw, (a, b) => a <= b)
}

pub fn filters_u8(passes: Passing<u8>, raw: u8) -> Bool { filters(passes, raw) }
pub fn filters_i8(passes: Passing<i8>, raw: i8) -> Bool { filters(passes, raw) }
pub fn filters_u16(passes: Passing<u16>, raw: u16) -> Bool { filters(passes, raw) }
pub fn filters_i16(passes: Passing<i16>, raw: i16) -> Bool { filters(passes, raw) }
pub fn filters_u32(passes: Passing<u32>, raw: u32) -> Bool { filters(passes, raw) }
pub fn filters_i32(passes: Passing<i32>, raw: i32) -> Bool { filters(passes, raw) }
pub fn filters_u64(passes: Passing<u64>, raw: u64) -> Bool { filters(passes, raw) }
pub fn filters_int(passes: Passing<Int>, raw: Int) -> Bool { filters(passes, raw) }
pub fn filters_f64(passes: Passing<F64>, raw: F64) -> Bool { filters(passes, raw) }
pub fn filters_f32(passes: Passing<F32>, raw: F32) -> Bool { filters(passes, raw) }

pub fn filters_bf16(passes: Passing<BF16>, raw: BF16) -> Bool {
  filter_agrees(passes, raw, (a, b) => a.to_f32() <= b.to_f32())
}

// The prover can't follow an F16's widening, so this has just the claims on `as_values` proved.
pub fn values_of_f16(passes: Passing<F16>) -> Values<F16> { passes.as_values() }

fn solve_each_conversion<R: Raw, F: IeeeFloat>() -> List<Passing<R>> {
  chain = Chain<R, F>.new()
  [
    chain.to_f64().passing(:is_nan),
    chain.to_f32().passing(:is_nan),
    chain.to_f16().passing(:is_nan),
    chain.to_bf16().passing(:is_nan),
  ]
}

fn solve_in_each_format<R: Raw>() {
  _ = solve_each_conversion<R, F64>()
  _ = solve_each_conversion<R, F32>()
  _ = solve_each_conversion<R, F16>()
  _ = solve_each_conversion<R, BF16>()
}

// This has `Chain.passing`'s claim proved for every raw type with every float type.
pub fn solve_for_each_raw_type() {
  solve_in_each_format<u8>()
  solve_in_each_format<i8>()
  solve_in_each_format<u16>()
  solve_in_each_format<i16>()
  solve_in_each_format<u32>()
  solve_in_each_format<i32>()
  solve_in_each_format<u64>()
  solve_in_each_format<Int>()
  solve_in_each_format<F64>()
  solve_in_each_format<F32>()
  solve_in_each_format<F16>()
  solve_in_each_format<BF16>()
}

pub proof fn an_integer_is_its_own_code() {
  claim every raw: u8 { raw.code().as_point() == raw }
  claim every raw: i8 { raw.code().as_point() == raw }
  claim every raw: u16 { raw.code().as_point() == raw }
  claim every raw: i16 { raw.code().as_point() == raw }
  claim every raw: u32 { raw.code().as_point() == raw }
  claim every raw: i32 { raw.code().as_point() == raw }
  claim every raw: u64 { raw.code().as_point() == raw }
  claim every raw: Int { raw.code().as_point() == raw }
}

pub proof fn a_float_goes_by_its_bits() {
  claim every raw: F64 { raw.code().as_point() == raw.bits() }
  claim every raw: F32 { raw.code().as_point() == raw.bits() }
  claim every raw: F16 { raw.code().as_point() == raw.bits() }
  claim every raw: BF16 { raw.code().as_point() == raw.bits() }
}

// The main claim takes each type's format from numbers.stet, just as the solver does.
pub proof fn each_type_has_its_own_format() {
  claim F64.format == :f64, F32.format == :f32, F16.format == :f16, BF16.format == :bf16
  claim F64.float_format == F64.format, F32.float_format == F32.format
  claim F16.float_format == F16.format, BF16.float_format == BF16.format
  claim u8.float_format is none, i8.float_format is none
  claim u16.float_format is none, i16.float_format is none
  claim u32.float_format is none, i32.float_format is none
  claim u64.float_format is none, Int.float_format is none
}
