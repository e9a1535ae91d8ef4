// The number types that a chain can start from and compute in.

import half { BF16, F16 }
import ./solver/format { Format }
import ./solver/ieee
import ./solver/ranges as sets { Point, Range, highest_point, is_canonical, is_within }

// A type that a chain's steps can round to.
pub trait IeeeFloat: Plain {
  const format: Format

  // Widens the float, which keeps its value exactly.
  as_f64(self) -> F64 uses nothing
}

F64 is IeeeFloat {
  format = :f64
  fn as_f64(self) -> F64 { self }
}

F32 is IeeeFloat {
  format = :f32
  fn as_f64(self) -> F64 { self }
}

F16 is IeeeFloat {
  format = :f16
  fn as_f64(self) -> F64 { @to_f32() }
}

BF16 is IeeeFloat {
  format = :bf16
  fn as_f64(self) -> F64 { @to_f32() }
}

// A type of raw reading. Its *code* is the integer that screening compares: an integer's own value,
// or a float's bits.
pub trait Raw: Plain + Shown {
  type Code: Integer
  const float_format: Format? = none

  // No reading has a higher code. `bits` gives every NaN the same positive pattern, so an F32's or
  // an F64's codes stop at minus infinity.
  const highest_code: Point = highest_point

  code(self) -> Self.Code uses nothing
    claim result.as_point() <= Self.highest_code

  // Only a NaN can come back with another code.
  from_code(code: Self.Code) -> Self uses nothing
    claim every point: Point {
      if Self.Code.values.has(point) and Self.Code.from_point(point) == code {
        result.code().as_point() == point
          or (Self.float_format is some(format) and ieee.from_bits(format, point) is none)
      }
    }

  // A float's `as_f64()`, or none for an integer. It's for code that doesn't know which of those it
  // has. Users' generic code can call both, so neither can be renamed.
  widened(self) -> F64? uses nothing { none }
}

// The ranges are in order, and hold only codes of R, as an answer's do.
pub spec fn are_codes<R: Raw>(ranges: [Range]) -> Bool {
  is_canonical(ranges) and is_within(ranges, R.Code.values.first, R.Code.values.last)
}

u8 is Raw {
  fn code(self) -> u8 { self }
  fn from_code(code: u8) -> u8 { code }
}

i8 is Raw {
  fn code(self) -> i8 { self }
  fn from_code(code: i8) -> i8 { code }
}

u16 is Raw {
  fn code(self) -> u16 { self }
  fn from_code(code: u16) -> u16 { code }
}

i16 is Raw {
  fn code(self) -> i16 { self }
  fn from_code(code: i16) -> i16 { code }
}

u32 is Raw {
  fn code(self) -> u32 { self }
  fn from_code(code: u32) -> u32 { code }
}

i32 is Raw {
  fn code(self) -> i32 { self }
  fn from_code(code: i32) -> i32 { code }
}

u64 is Raw {
  fn code(self) -> u64 { self }
  fn from_code(code: u64) -> u64 { code }
}

Int is Raw {
  fn code(self) -> Int { self }
  fn from_code(code: Int) -> Int { code }
}

F64 is Raw {
  float_format = :f64
  highest_code = 0xfff0_0000_0000_0000
  fn code(self) -> u64 { @bits() }
  fn from_code(code: u64) -> F64 { F64.from_bits(code) }
  fn widened(self) -> F64? { @as_f64() }
}

F32 is Raw {
  float_format = :f32
  highest_code = 0xff80_0000
  fn code(self) -> u32 { @bits() }
  fn from_code(code: u32) -> F32 { F32.from_bits(code) }
  fn widened(self) -> F64? { @as_f64() }
}

F16 is Raw {
  float_format = :f16
  fn code(self) -> u16 { @bits() }
  fn from_code(code: u16) -> F16 { F16.from_bits(code) }
  fn widened(self) -> F64? { @as_f64() }
}

BF16 is Raw {
  float_format = :bf16
  fn code(self) -> u16 { @bits() }
  fn from_code(code: u16) -> BF16 { BF16.from_bits(code) }
  fn widened(self) -> F64? { @as_f64() }
}

// Lets a bound be narrowed to the codes' own width, so that a vector holds as many as it can.
pub trait Integer: Number {
  const values: Range
  const bytes: Size

  as_point(self) -> Point uses nothing
    claim Self.values.has(result) and Self.from_point(result) == self

  // With the claim above, this shows that `values` has the type's numbers and no others.
  from_point(point: Point) -> Self uses nothing
    require Self.values.has(point)
    claim never panics

  // Takes one comparison and not two, since a number below `first` wraps around to a huge distance.
  is_between(self, first: Self, last: Self) -> Bool uses nothing
    claim if first <= last { result == (first <= self <= last) }
}

u8 is Integer {
  values = Range { first: u8.min_value(), last: u8.max_value() }
  bytes = 1
  fn as_point(self) -> Point { self }
  fn from_point(point: Point) -> u8 { u8(point) }
  fn is_between(self, first: u8, last: u8) -> Bool { self -% first <= last -% first }
}

i8 is Integer {
  values = Range { first: i8.min_value(), last: i8.max_value() }
  bytes = 1
  fn as_point(self) -> Point { self }
  fn from_point(point: Point) -> i8 { i8(point) }
  fn is_between(self, first: i8, last: i8) -> Bool {
    u8.wrap(self -% first) <= u8.wrap(last -% first)
  }
}

u16 is Integer {
  values = Range { first: u16.min_value(), last: u16.max_value() }
  bytes = 2
  fn as_point(self) -> Point { self }
  fn from_point(point: Point) -> u16 { u16(point) }
  fn is_between(self, first: u16, last: u16) -> Bool { self -% first <= last -% first }
}

i16 is Integer {
  values = Range { first: i16.min_value(), last: i16.max_value() }
  bytes = 2
  fn as_point(self) -> Point { self }
  fn from_point(point: Point) -> i16 { i16(point) }
  fn is_between(self, first: i16, last: i16) -> Bool {
    u16.wrap(self -% first) <= u16.wrap(last -% first)
  }
}

u32 is Integer {
  values = Range { first: u32.min_value(), last: u32.max_value() }
  bytes = 4
  fn as_point(self) -> Point { self }
  fn from_point(point: Point) -> u32 { u32(point) }
  fn is_between(self, first: u32, last: u32) -> Bool { self -% first <= last -% first }
}

i32 is Integer {
  values = Range { first: i32.min_value(), last: i32.max_value() }
  bytes = 4
  fn as_point(self) -> Point { self }
  fn from_point(point: Point) -> i32 { i32(point) }
  fn is_between(self, first: i32, last: i32) -> Bool {
    u32.wrap(self -% first) <= u32.wrap(last -% first)
  }
}

u64 is Integer {
  values = Range { first: u64.min_value(), last: u64.max_value() }
  bytes = 8
  fn as_point(self) -> Point { self }
  fn from_point(point: Point) -> u64 { u64(point) }
  fn is_between(self, first: u64, last: u64) -> Bool { self -% first <= last -% first }
}

Int is Integer {
  values = Range { first: Int.min_value(), last: Int.max_value() }
  bytes = 8
  fn as_point(self) -> Point { self }
  fn from_point(point: Point) -> Int { Int(point) }
  fn is_between(self, first: Int, last: Int) -> Bool {
    u64.wrap(self -% first) <= u64.wrap(last -% first)
  }
}
