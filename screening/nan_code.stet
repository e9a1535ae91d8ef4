// Works around a slow path in some processors. It changes no answer.

import masks
import ../numbers { Raw }

// With AVX-512, `bits` gets a NaN's code by a masked load of a constant that follows the function's
// machine code. If no reading is a NaN, nothing marks that constant's page as accessed, and while
// it isn't, each load takes a slow path in the processor. That makes the loops five times as slow.
// So this has the function take the bits of a vector of NaNs first. The payload and the test are
// only there to keep the compiler from leaving that out. slow/cold_pages.sh checks that it works.
pub inline fn load_nan_code<R: Raw>(payload: u32) {
  zeros = match R.float_format {
    some(:f32) => masks.bitmask_x16(k => F32.from_bits(0x7fc0_0000 | payload | u32(k)).bits() == 0)
    some(:f64) => masks.bitmask_x16(
      k => F64.from_bits(0x7ff8_0000_0000_0000 | u64(payload) | u64(k)).bits() == 0
    )
    else => 0
  }

  if zeros != 0 { panic("a NaN has the bits of zero") }
}
