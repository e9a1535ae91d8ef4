// Tests a *group* of 64 readings at once on vectors, which gives a mask with a bit for each.

import masks
import ../numbers { Integer, Raw }
import ./bands { Band, any_covers, is_in_neither }

// Masks of 128 bytes of readings compile to the fastest code, and wider ones take up to twice as
// long.
inline fn mask<R: Raw>(group: [R], test: fn(R.Code) -> Bool) -> u64 {
  require group.size == 64
  claim every k in 0..64 { has_bit(result, k) == test(group[k].code()) }

  if R.Code.bytes <= 2 { return masks.bitmask_x64(k => test(group[k].code())) }
  if R.Code.bytes == 4 {
    low = masks.bitmask_x32(k => test(group[k].code()))
    high = masks.bitmask_x32(k => test(group[32 + k].code()))
    return (u64(high) << 32) | low
  }

  first = masks.bitmask_x16(k => test(group[k].code()))
  second = masks.bitmask_x16(k => test(group[16 + k].code()))
  third = masks.bitmask_x16(k => test(group[32 + k].code()))
  fourth = masks.bitmask_x16(k => test(group[48 + k].code()))
  (u64(fourth) << 48) | (u64(third) << 32) | (u64(second) << 16) | first
}

pub inline fn mask_of_one<R: Raw>(group: [R], band: Band<R.Code>) -> u64 {
  mask(group, code => band.has(code))
}

pub inline fn mask_of_neither<R: Raw>(group: [R], low: Band<R.Code>, high: Band<R.Code>) -> u64 {
  mask(group, code => is_in_neither(low, high, code))
}

pub inline fn mask_of_many<R: Raw>(group: [R], bands: [Band<R.Code>]) -> u64 {
  require group.size == 64
  claim every k in 0..64 {
    has_bit(result, k) == any_covers(bands, group[k].code().as_point())
  }

  var word: u64 = 0
  for band in bands { word |= mask_of_one(group, band) }
  word
}
