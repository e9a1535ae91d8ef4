// Screens and counts readings that crowd around the ends of an answer's ranges, for every raw type
// and every way of screening. Only a built program uses real vectors and several cores.

import half { BF16, F16 }
import random { Rng }
import /numbers { Integer, Raw }
import /passing { Passing }
import /solver/ranges { Range }

// One or two bands stay in registers, up to 128 are scanned, and more are searched. An answer that
// reaches both ends of its type has one band fewer than it has ranges.
const range_counts = [1, 2, 3, 4, 128, 129, 130, 1000]

// The last is shared among the cores, whatever its type.
const sizes = [63, 64, 65, 1001, 140_001]

// Ranges that don't touch, from `first` to `last`. Half of their ends are close to a power of two,
// where a comparison of the wrong width or sign would show.
fn any_ranges(edit rng: Rng, count: Size, first: i128, last: i128) -> List<Range> {
  var cuts = Set.of([first, last + 1])
  while cuts.size < 2 * count {
    distance: i128 = if rng.chance(0.5) {
      rng.next()
    } else {
      (i128(1) << rng.below(64)) + rng.between(-1, 1)
    }

    cuts.add(first + distance % (last - first + 1))
  }

  cuts.keys().sorted().chunks(2).map(pair => Range { first: pair[0], last: pair[1] - 1 })
}

fn check<R: Raw>(edit rng: Rng, ranges: [Range], decode: fn(i128) -> R) {
  all = R.Code.values
  var probes = List<R>()
  for range in ranges + [all] {
    for code in [range.first - 1, range.first, range.last, range.last + 1] {
      if all.first <= code <= all.last { probes.push(decode(code)) }
    }
  }

  are_inside = probes.map(raw => ranges.any(range => range.has(raw.code().as_point())))
  passing = Passing<R>.within(ranges)
  for size in sizes {
    picks = List.filled_by(size, _ => rng.below(probes.size))
    raws = picks.map(pick => probes[pick])
    found = passing.screen(raws)
    for at, pick in picks {
      if found.has(at) != are_inside[pick] { panic("{passing} is wrong at {at} of {size}") }
    }

    expected = picks.count(pick => are_inside[pick])
    if found.count() != expected or passing.count(raws) != expected {
      panic("{passing} miscounts {size} readings")
    }
  }
}

fn check_type<R: Raw>(decode: fn(i128) -> R) {
  var rng = random.new(1)
  all = R.Code.values
  highest = min(R.highest_code, all.last)
  check(edit rng, [], decode)
  for first in [all.first, all.first + 1] {
    for last in Set.of([highest - 1, highest, all.last]) {
      for count in range_counts {
        room = (last - first + 2) / 2
        check(edit rng, any_ranges(edit rng, Size(min(count, room)), first, last), decode)
      }
    }
  }
}

fn main() {
  check_type(code => u8(code))
  check_type(code => i8(code))
  check_type(code => u16(code))
  check_type(code => i16(code))
  check_type(code => u32(code))
  check_type(code => i32(code))
  check_type(code => u64(code))
  check_type(code => Int(code))
  check_type(code => F64.from_bits(u64(code)))
  check_type(code => F32.from_bits(u32(code)))
  check_type(code => F16.from_bits(u16(code)))
  check_type(code => BF16.from_bits(u16(code)))
  Console.print("the ends of every range are right")
}
