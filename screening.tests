import bitset { BitSet }
import half { BF16, F16 }
import random { Rng }
import ./passing as answers { Passing }

// Screens readings that crowd around the ends of random ranges, and compares with a plain search.
fn expect_plain_screening<R: Raw>(edit rng: Rng, pairs: Size, size: Size, decode: fn(i128) -> R) {
  all = R.Code.values
  ends =
    List.filled_by(2 * pairs, _ => all.first + rng.next() % (all.last - all.first + 1)).sorted()
  ranges = List.filled_by(pairs, at => Range { first: ends[2 * at], last: ends[2 * at + 1] })

  centers = ends + [all.first, all.last]
  codes = List.filled_by(size, _ => {
    (centers[rng.below(centers.size)] + rng.between(-1, 1)).clamp(all.first, all.last)
  })

  // A real answer has all of the NaNs or none. Random ranges may not, so each goes by its own code.
  raws = codes.map(code => decode(code))
  var expected = List<Size>()
  for at, raw in raws {
    if ranges.any(range => range.has(raw.code().as_point())) { expected.push(at) }
  }

  passing = Passing<R>.within(ranges)
  expect passing.screen(raws) == BitSet.of(expected)
  expect passing.count(raws) == expected.size
}

test "screening agrees with a plain search, for every raw type" (seed: u64) {
  var rng = random.new(seed)
  pairs = [0, 1, 2, 5, 200][rng.below(5)]
  size = [0, 1, 63, 64, 65, 128, 200][rng.below(7)]
  expect_plain_screening(edit rng, pairs, size, code => u8(code))
  expect_plain_screening(edit rng, pairs, size, code => i8(code))
  expect_plain_screening(edit rng, pairs, size, code => u16(code))
  expect_plain_screening(edit rng, pairs, size, code => i16(code))
  expect_plain_screening(edit rng, pairs, size, code => u32(code))
  expect_plain_screening(edit rng, pairs, size, code => i32(code))
  expect_plain_screening(edit rng, pairs, size, code => u64(code))
  expect_plain_screening(edit rng, pairs, size, code => Int(code))
  expect_plain_screening(edit rng, pairs, size, code => F64.from_bits(u64(code)))
  expect_plain_screening(edit rng, pairs, size, code => F32.from_bits(u32(code)))
  expect_plain_screening(edit rng, pairs, size, code => F16.from_bits(u16(code)))
  expect_plain_screening(edit rng, pairs, size, code => BF16.from_bits(u16(code)))
}

test "screening carries on across tiles, by scanning and by searching" {
  var rng = random.new(1)
  size = each(tile_size - 1, tile_size, tile_size + 1, 2 * tile_size + 100)
  pairs = each(2, max_ranges_to_scan, max_ranges_to_scan + 1)
  expect_plain_screening(edit rng, pairs, size, code => i32(code))
}
