// The twelve raw types as values, so that a test can draw one. A reading is given by its code.

import half { BF16, F16 }
import preimage { Range }
import random { Rng }
import ./plain { Precision, Program, Value }
import ./programs { any_program, one_of, solved }

pub table RawType | bits: Int | is_signed: Bool {
  uint8           | 8         | false
  int8            | 8         | true
  uint16          | 16        | false
  int16           | 16        | true
  uint32          | 32        | false
  int32           | 32        | true
  uint64          | 64        | false
  int64           | 64        | true
  f64             | 64        | false
  f32             | 32        | false
  f16             | 16        | false
  bf16            | 16        | false
}

pub fn RawType.lowest(self) -> i128 {
  if @is_signed { -(i128(1) << (@bits - 1)) } else { 0 }
}

pub fn RawType.highest(self) -> i128 { @lowest() + (i128(1) << @bits) - 1 }

pub fn RawType.is_float(self) -> Bool { Precision.from_name(@name) is not none }

pub fn RawType.solve(self, program: Program) -> List<Range> {
  match self {
    :uint8 => solved<u8>(program).ranges
    :int8 => solved<i8>(program).ranges
    :uint16 => solved<u16>(program).ranges
    :int16 => solved<i16>(program).ranges
    :uint32 => solved<u32>(program).ranges
    :int32 => solved<i32>(program).ranges
    :uint64 => solved<u64>(program).ranges
    :int64 => solved<Int>(program).ranges
    :f64 => solved<F64>(program).ranges
    :f32 => solved<F32>(program).ranges
    :f16 => solved<F16>(program).ranges
    :bf16 => solved<BF16>(program).ranges
  }
}

pub fn RawType.reading(self, code: i128, precision: Precision) -> F64 {
  match self {
    :f64 => precision.round(F64.from_bits(u64(code)))
    :f32 => precision.round(F32.from_bits(u32(code)))
    :f16 => precision.round(F16.from_bits(u16(code)).to_f32())
    :bf16 => precision.round(BF16.from_bits(u16(code)).to_f32())
    else => precision.round_integer(code)
  }
}

pub fn RawType.passes(self, program: Program, code: i128) -> Bool {
  program.passes(@reading(code, program.start))
}

// Compares two readings with the real `<=`.
pub fn RawType.is_at_most(self, a: i128, b: i128) -> Bool {
  if @is_float() { @reading(a, :f64) <= @reading(b, :f64) } else { a <= b }
}

// The code of the next higher or lower reading, if there is one.
pub fn RawType.neighbor(self, code: i128, direction: Int) -> i128? {
  if not @is_float() {
    return if @lowest() <= code + direction <= @highest() { some(code + direction) } else { none }
  }

  sign = i128(1) << (@bits - 1)
  outward = if code < sign { 1 } else { -1 }
  if code % sign == 0 and direction != outward { return sign - code }
  next = code + direction * outward
  if @reading(next, :f64).is_nan() { none } else { some(next) }
}

pub fn RawType.code_of(self, number: u8) -> i128 {
  precision = Precision.from_name(@name) else return number
  precision.bits(F64(number))
}

// Some codes are made short, which gives small integers and subnormal floats.
pub fn RawType.any_code(self, edit rng: Rng) -> i128 {
  code = @lowest() + (rng.next() >> (64 - @bits))
  if rng.chance(0.3) { code >> rng.below(@bits) } else { code }
}

pub fn RawType.any_program(self, edit rng: Rng, witness: i128) -> Program {
  precision = if rng.chance(0.3) { Precision.f64 } else { one_of(edit rng, Precision.all) }
  any_program(edit rng, Value { precision, number: @reading(witness, precision) })
}

// The codes of the type's ends, zeros and infinities.
fn RawType.landmarks(self) -> List<i128> {
  sign = i128(1) << (@bits - 1)
  infinity: i128 = match self {
    :f64 => 0x7ff0_0000_0000_0000
    :f32 => 0x7f80_0000
    :f16 => 0x7c00
    :bf16 => 0x7f80
    else => 0
  }

  [@lowest(), @highest(), 0, sign, infinity, sign + infinity]
}

// The codes that are worth trying: the landmarks, the given ones, and the codes next to each.
pub fn RawType.probes(self, codes: [i128]) -> List<i128> {
  var probes = List<i128>()
  for center in @landmarks() + codes {
    for code in max(center - 1, @lowest())..=min(center + 1, @highest()) { probes.push(code) }
  }

  probes
}
