// Screens all 2^32 readings of each 32-bit type, and compares every one with the original code.

import bitset { BitSet }
import masks
import preimage { Chain, Passing, Raw }

const batch_size = 1 << 16

simd fn check_all<R: Raw>(passing: Passing<R>, decode: fn(u32) -> R, original: fn(R) -> Bool) {
  var raws = List.filled(batch_size, decode(0))
  for start in 0..1 << 32 by batch_size {
    for at in 0..batch_size { raws[at] = decode(u32(start + at)) }
    var words = List.filled(batch_size / 64, u64(0))
    for at in 0..words.size {
      words[at] = masks.bitmask_x64(k => original(raws[64 * at + k]))
    }

    if passing.screen(raws) != BitSet.of_words(words) {
      panic("{passing} is wrong in the batch that starts at {start}")
    }
  }

  Console.print("{passing} is right")
}

fn main() {
  scaled = Chain<i32, F64>.new().multiply(-1e-7).add(273.15).to_f32()
  check_all(
    scaled.passing(:at_most(100.1)),
    bits => i32.wrap(bits),
    raw => F32(F64(raw) * -1e-7 + 273.15) <= 100.1,
  )

  fused = Chain<u32, F32>.new().mul_add(0.3, -1e9).abs().sqrt()
  check_all(
    fused.passing(:greater(777.7)),
    bits => bits,
    raw => F32(raw).mul_add(0.3, -1e9).abs().sqrt() > 777.7,
  )

  // This one overflows, underflows and divides by zero.
  inverted = Chain<F32, F32>.new().multiply(-3e20).subtract(3.0).divide_into(1e-30).divide(7.0)
  check_all(
    inverted.passing(:not_equal(0.0)),
    bits => F32.from_bits(bits),
    raw => 1e-30 / (raw * -3e20 - 3.0) / 7.0 != 0.0,
  )

  // This one replaces NaNs, rounds to a tenth and clamps.
  displayed = Chain<F32, F32>.new().sqrt().max_ignoring_nan(0.5).multiply(10.0).round().divide(10.0)
  check_all(
    displayed.clamp(1.0, 100.0).subtract(50.5).abs().passing(:greater(49.3)),
    bits => F32.from_bits(bits),
    raw => {
      tenths = (raw.sqrt().max_ignoring_nan(0.5) * 10.0).round()
      ((tenths / 10.0).clamp(1.0, 100.0) - 50.5).abs() > 49.3
    },
  )
}
