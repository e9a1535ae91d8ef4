// The plain version: runs a chain forward on real floats. It uses nothing of the package.

import half { BF16, BF16Pair, F16, F16Pair }

pub type Precision = f64 | f32 | f16 | bf16

pub type Operator =
  | multiply
  | add
  | subtract
  | subtract_from
  | mul_add
  | negate
  | divide
  | divide_into
  | sqrt
  | abs
  | floor
  | ceil
  | trunc
  | round
  | round_half_even
  | min
  | max
  | min_ignoring_nan
  | max_ignoring_nan
  | clamp

// Values of every precision are carried in F64s. Only mul_add and clamp use the second constant.
pub type Step = compute(Operator, F64, F64) | convert(Precision)

pub type Comparison = less | at_most | greater | at_least | equal | not_equal | is_nan

pub data Program { start: Precision, steps: List<Step>, comparison: Comparison, limit: F64 }

pub data Value { precision: Precision, number: F64 }

pub fn Precision.round(self, number: F64) -> F64 {
  match self {
    :f64 => number
    :f32 => F32(number)
    :f16 => F16.from_f64(number).to_f32()
    :bf16 => BF16.from_f64(number).to_f32()
  }
}

pub fn Precision.bits(self, number: F64) -> u64 {
  match self {
    :f64 => number.bits()
    :f32 => F32(number).bits()
    :f16 => F16.from_f64(number).bits()
    :bf16 => BF16.from_f64(number).bits()
  }
}

pub fn Precision.round_integer(self, integer: i128) -> F64 {
  if integer < 0 { return -@round_integer(-integer) }
  size = u64(integer)
  match self {
    :f64 => F64(size)
    :f32 => F32(size)
    // Nothing converts straight to 16 bits, and going by a rounded F64 would round twice. So a long
    // integer's lowest 12 bits are gathered into one, which an F64 can hold.
    :f16 | :bf16 =>
      @round(F64(if size >> 53 > 0 and size % 4096 > 0 { (size & ~0xfff) | 0x800 } else { size }))
  }
}

pub fn Value.after(self, step: Step) -> Value {
  match step {
    :convert(precision) => Value { precision, number: precision.round(@number) }
    :compute(operator, a, b) => Value {
      ..self,
      number: @precision.round(@computed(operator, a, b)),
    }
  }
}

// F64 has over twice the bits of the others, so rounding its result again gives theirs. The one
// exception is a fused multiply-add.
fn Value.computed(self, operator: Operator, a: F64, b: F64) -> F64 {
  match operator {
    :multiply => @number * a
    :add => @number + a
    :subtract => @number - a
    :subtract_from => a - @number
    :mul_add => @fused(a, b)
    :negate => -@number
    :divide => @number / a
    :divide_into => a / @number
    :sqrt => @number.sqrt()
    :abs => @number.abs()
    :floor => @number.floor()
    :ceil => @number.ceil()
    :trunc => @number.trunc()
    :round => @number.round()
    :round_half_even => @number.round_half_even()
    :min => min(@number, a)
    :max => max(@number, a)
    :min_ignoring_nan => @number.min_ignoring_nan(a)
    :max_ignoring_nan => @number.max_ignoring_nan(a)
    :clamp => @number.clamp(a, b)
  }
}

fn Value.fused(self, a: F64, b: F64) -> F64 {
  match @precision {
    :f64 => @number.mul_add(a, b)
    :f32 => F32(@number).mul_add(F32(a), F32(b))
    :f16 => f16_pair(@number).mul_add(f16_pair(a), f16_pair(b)).first().to_f32()
    :bf16 => bf16_pair(@number).mul_add(bf16_pair(a), bf16_pair(b)).first().to_f32()
  }
}

fn f16_pair(number: F64) -> F16Pair { F16Pair.both(F16.from_f64(number)) }

fn bf16_pair(number: F64) -> BF16Pair { BF16Pair.both(BF16.from_f64(number)) }

// Takes a reading that has already been converted to the starting precision.
pub fn Program.passes(self, reading: F64) -> Bool {
  var value = Value { precision: @start, number: reading }
  for step in @steps { value = value.after(step) }
  match @comparison {
    :less => value.number < @limit
    :at_most => value.number <= @limit
    :greater => value.number > @limit
    :at_least => value.number >= @limit
    :equal => value.number == @limit
    :not_equal => value.number != @limit
    :is_nan => value.number.is_nan()
  }
}
