// Works backward through a chain of rounded floating-point steps, to find exactly which raw
// readings will pass a comparison.

pub module

import ./numbers
import ./passing as answers
import ./solver/ranges

// The types of raw reading: u8, i8, u16, i16, u32, i32, u64, Int, F64, F32, F16 and BF16.
pub trait Raw = numbers.Raw

// The types that a chain computes in: F64, F32, F16 and BF16.
pub trait IeeeFloat = numbers.IeeeFloat

pub type Passing<R: Raw> = answers.Passing<R>
pub type Range = ranges.Range
pub type Point = ranges.Point
