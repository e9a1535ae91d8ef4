// Screens and counts arrays of every raw type, up to the longest of the rig's, and compares each
// reading with `has`. Only a built program uses real vectors and several cores.

import half { BF16, F16 }
import preimage { Chain, Passing, Raw }
import random

fn check<R: Raw>(passing: Passing<R>, raws: [R]) {
  found = passing.screen(raws)
  var expected = 0
  for at, raw in raws {
    passes = passing.has(raw)
    if found.has(at) != passes { panic("{passing} is wrong at {at} of {raws.size}") }
    expected += Int(passes)
  }

  if found.count() != expected or passing.count(raws) != expected {
    panic("{passing} miscounts {raws.size} readings")
  }
}

fn check_type<R: Raw>(longest: Size, decode: fn(u64) -> R) {
  // Short codes are mixed in, so that wide integers fall on both sides of the limits.
  var rng = random.new(1)
  raws = List.filled_by(longest, _ => decode(rng.next() >> (8 * rng.below(8))))

  chain = Chain<R, F64>.new().multiply(0.5).subtract(20.0)
  outside = chain.passing(:less(3.0)).union(chain.passing(:greater(30.0)))
  folded = chain.abs().subtract(10.0).abs().passing(:greater(2.0))
  for passing in [outside, outside.complement(), folded, chain.passing(:is_nan)] {
    for size in 0..700 { check(passing, raws[size..2 * size]) }
    for size in [8191, 8192, 16_385, 32_769, 65_537, 131_071, 131_072, 300_001] {
      check(passing, raws[..size])
    }
  }

  check(outside, raws)
}

fn main() {
  short = 1_500_001
  check_type(short, bits => u8.wrap(bits))
  check_type(short, bits => i8.wrap(bits))
  check_type(short, bits => i16.wrap(bits))
  check_type(short, bits => u32.wrap(bits))
  check_type(short, bits => i32.wrap(bits))
  check_type(short, bits => bits)
  check_type(short, bits => Int.wrap(bits))
  check_type(short, bits => F32.from_bits(u32.wrap(bits)))
  check_type(short, bits => F16.from_bits(u16.wrap(bits)))
  check_type(short, bits => BF16.from_bits(u16.wrap(bits)))
  check_type(50_000_001, bits => u16.wrap(bits))
  check_type(50_000_001, bits => F64.from_bits(bits))
  Console.print("every recording is right")
}
