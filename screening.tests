import bitset { BitSet }
import half { BF16, F16 }
import random { Rng }
import ./passing as answers { Passing }
import ./screening/method { bands_repaid_by_reading, max_bands_to_scan, readings_to_repay_list }

// Screens readings that crowd around the ends of random ranges, and compares with a plain search.
fn expect_plain_screening<R: Raw>(edit rng: Rng, pairs: Size, size: Size, decode: fn(i128) -> R) {
  all = R.Code.values
  var ends =
    List.filled_by(2 * pairs, _ => all.first + rng.next() % (all.last - all.first + 1)).sorted()

  // Ranges that reach both ends of the codes are screened by their gaps, and near misses mustn't
  // be.
  highest = min(R.highest_code, all.last)
  if pairs > 0 and rng.chance(0.6) {
    ends[0] = all.first + rng.below(2)
    ends[2 * pairs - 1] = [highest - 1, highest, all.last][rng.below(3)]
    ends.sort()
  }

  ranges = List.filled_by(pairs, at => Range { first: ends[2 * at], last: ends[2 * at + 1] })

  centers = ends + [all.first, highest, all.last]
  codes = List.filled_by(size, _ => {
    (centers[rng.below(centers.size)] + rng.between(-1, 1)).clamp(all.first, all.last)
  })

  // A real answer has all of the NaNs or none. Random ranges may not, so each goes by its own code.
  raws = codes.map(code => decode(code))
  var expected = List<Size>()
  for at, raw in raws {
    if ranges.any(range => range.has(raw.code().as_point())) { expected.push(at) }
  }

  passing = Passing<R>.within(ranges)
  expect passing.screen(raws) == BitSet.of(expected)
  expect passing.count(raws) == expected.size
}

test "screening agrees with a plain search, for every raw type" (seed: u64) {
  var rng = random.new(seed)
  pairs = [0, 1, 2, 3, 5, 200][rng.below(6)]
  size = [0, 1, 63, 64, 65, 128, 200][rng.below(7)]
  expect_plain_screening(edit rng, pairs, size, code => u8(code))
  expect_plain_screening(edit rng, pairs, size, code => i8(code))
  expect_plain_screening(edit rng, pairs, size, code => u16(code))
  expect_plain_screening(edit rng, pairs, size, code => i16(code))
  expect_plain_screening(edit rng, pairs, size, code => u32(code))
  expect_plain_screening(edit rng, pairs, size, code => i32(code))
  expect_plain_screening(edit rng, pairs, size, code => u64(code))
  expect_plain_screening(edit rng, pairs, size, code => Int(code))
  expect_plain_screening(edit rng, pairs, size, code => F64.from_bits(u64(code)))
  expect_plain_screening(edit rng, pairs, size, code => F32.from_bits(u32(code)))
  expect_plain_screening(edit rng, pairs, size, code => F16.from_bits(u16(code)))
  expect_plain_screening(edit rng, pairs, size, code => BF16.from_bits(u16(code)))
}

test "screening carries on through a long array, by scanning and by searching" {
  var rng = random.new(1)
  size = each(2047, 2048, 2049, 4196)
  pairs = each(2, max_bands_to_scan, max_bands_to_scan + 1, max_bands_to_scan + 2)
  expect_plain_screening(edit rng, pairs, size, code => i32(code))
}

test "a packet has the same answer on each side of the size at which the bands are listed" {
  var rng = random.new(1)
  pairs = each(3, 40, 600)
  size = readings_to_repay_list + pairs / bands_repaid_by_reading + each(-2..=1)
  expect_plain_screening(edit rng, pairs, size, code => i32(code))
  expect_plain_screening(edit rng, pairs, size, code => F32.from_bits(u32(code)))
}

test "an array that's shared among the cores has the same answer" {
  var rng = random.new(1)
  size = min_shared_bytes / 8 + each(-1, 0, 1, 300)
  expect_plain_screening(edit rng, each(1, 2, 5), size, code => u64(code))
}

fn is_within_highest_code<R: Raw>(raw: R) -> Bool { raw.code().as_point() <= R.highest_code }

test "no NaN has a code above minus infinity's" (payload: u64) {
  expect is_within_highest_code(F64.from_bits(payload | 0xfff0_0000_0000_0000))
  expect is_within_highest_code(F32.from_bits(u32.wrap(payload) | 0xff80_0000))
}
