// Reads answers as ranges of values, as a user of the package would.

import half { BF16, F16 }
import preimage { Chain, Passing, Raw, Test, ValueRange }
import random { Rng }
import ./helpers/programs { solved }
import ./helpers/raw_types { RawType }

const infinity = F32.infinity()

fn ends<R: Raw>(answer: Passing<R>) -> List<(R, R)> {
  answer.as_values().ranges.map(range => (range.low, range.high))
}

test "negative values come first, and a range runs through zero" {
  far = Chain<F32, F32>.new().add(20.0).abs().passing(:greater(5.0))
  expect ends(far) == [(-infinity, -25.000002), (-14.999999, infinity)]
  expect "{far.as_values()}" == "[-Infinity..=-25.000001907348633, -14.999999046325684..=Infinity]"
  expect "{far}" == "[0..=2139095040, 2147483648..=3245342719, 3251109889..=4286578688]"
}

test "combined answers have ranges of values" {
  chain = Chain<F32, F32>.new()
  below_one = chain.passing(:less(1.0))
  expect ends(below_one) == [(-infinity, 0.99999994)]
  expect ends(below_one.intersection(chain.passing(:greater(-1.0)))) == [(-0.99999994, 0.99999994)]
  expect ends(below_one.union(chain.passing(:equal(1.0)))) == [(-infinity, 1.0)]
  expect ends(below_one.complement()) == [(1.0, infinity)]
}

test "an end is the reading that passes, and not the one on paper" {
  fever = Chain<F32, F32>.new().multiply(1.8).add(32.0).passing(:greater(100.4))
  expect ends(fever) == [(38.000008, infinity)]
  near = Chain<F64, F64>.new().multiply(0.1).abs().passing(:at_most(0.3))
  expect ends(near) == [(-2.9999999999999996, 2.9999999999999996)]
}

test "a limit has the type of the chain's last value" {
  chain = Chain<F32, F32>.new()
  expect "{chain.passing(:greater(0.1)).as_values()}" == "[0.10000000894069672..=Infinity]"
  expect "{chain.to_f64().passing(:greater(0.1)).as_values()}" == "[0.10000000149011612..=Infinity]"
}

test "a list of answers is joined with its NaNs" {
  tests: List<Test<F32>> = [:greater(1.0), :is_nan, :less(-1.0)]
  outside = Passing<F32>.union_of(tests.map(test => Chain<F32, F32>.new().passing(test)))
  expect "{outside.as_values()}"
    == "[-Infinity..=-1.0000001192092896, 1.0000001192092896..=Infinity] and NaN"
  expect "{outside.complement().as_values()}" == "[-1..=1]"
}

test "the ends have the raw type, and not the chain's" {
  tenths = Chain<F16, F32>.new().multiply(10.0).round().passing(:equal(-25.0))
  expect ends(tenths) == [(F16.from_f64(-2.548828125), F16.from_f64(-2.451171875))]
  quarters = Chain<i8, F32>.new().divide(4.0).floor().abs().passing(:equal(2.0))
  expect ends(quarters) == [(-8, -5), (8, 11)]
  expect "{quarters.as_values()}" == "[-8..=-5, 8..=11]"
}

test "a reading that passes alone is both ends" {
  doubled = Chain<BF16, F32>.new().multiply(2.0).passing(:equal(5.0))
  expect ends(doubled) == [(BF16.from_f32(2.5), BF16.from_f32(2.5))]
  expect ends(Chain<F32, F32>.new().abs().passing(:equal(infinity)))
    == [(-infinity, -infinity), (infinity, infinity)]
}

test "if nothing passes, there are no ranges of values" {
  nothing = Chain<F32, F32>.new().abs().passing(:less(0.0))
  expect ends(nothing) == []
  expect "{nothing.as_values()}" == "[]"
}

test "the widest integers keep their ends" {
  expect ends(Chain<u64, F32>.new().passing(:at_least(0.0))) == [(0, u64.max_value())]
  expect ends(Chain<Int, F32>.new().passing(:not_equal(0.0)))
    == [(Int.min_value(), -1), (1, Int.max_value())]
}

test "NaNs that pass are named, and are never an end" {
  chain = Chain<F32, F32>.new()
  expect not chain.passing(:at_least(1.0)).as_values().has_nan
  expect chain.passing(:less(1.0)).complement().as_values().has_nan
  expect "{chain.passing(:less(1.0)).complement().as_values()}" == "[1..=Infinity] and NaN"
  expect "{chain.passing(:is_nan).as_values()}" == "[] and NaN"
  expect "{chain.passing(:not_equal(F32.nan())).as_values()}" == "[-Infinity..=Infinity] and NaN"

  // These results are NaNs, but the readings aren't.
  expect "{Chain<i8, F32>.new().sqrt().passing(:is_nan).as_values()}" == "[-128..=-1]"
}

test "a zero that fails is named if the other passes, and isn't joined over" {
  inverse = Chain<F32, F64>.new().divide_into(1.0)
  positive = inverse.passing(:greater(0.0)).as_values()
  expect positive.ranges[0].low.bits() == 0
  expect positive.failing_zero?.bits() == 0x8000_0000
  expect "{positive}" == "[0..=3.4028234663852886e+38], but not -0"

  minus_zero = inverse.passing(:equal(-F64.infinity()))
  expect "{minus_zero.as_values()}" == "[-0..=-0], but not 0"
  expect "{minus_zero.complement().as_values()}"
    == "[-Infinity..=-1.401298464324817e-45, 0..=Infinity] and NaN, but not -0"
}

test "zeros that pass or fail together need no mention" {
  zeros = Chain<F64, F64>.new().passing(:equal(0.0))
  expect "{zeros.as_values()}" == "[-0..=0]"
  expect "{zeros.complement().as_values()}" == "[-Infinity..=-5e-324, 5e-324..=Infinity] and NaN"
}

// For the other types, it's proved that real comparisons go by the order of the ranges.
test "each F16 is between the ends that its neighbors give" {
  chain = Chain<F16, F16>.new()
  for bits in 0..=0xffff {
    limit = F16.from_bits(u16(bits))
    if not limit.to_f32().is_finite() { continue }
    [(_, below), (above, _)] = ends(chain.passing(:not_equal(limit))) else panic("{limit}")
    expect below.to_f32() < limit.to_f32() < above.to_f32()
  }
}

test "a float end is printed with the digits that it has as an F64" {
  fever = Chain<F32, F32>.new().multiply(1.8).add(32.0).passing(:greater(100.4))
  expect "{fever.as_values().ranges[0]}" == "38.00000762939453..=Infinity"

  large = Chain<BF16, F32>.new().passing(:greater(1e9))
  expect "{large.as_values()}" == "[1002438656..=Infinity]"
  tenths = Chain<F16, F32>.new().multiply(10.0).round().passing(:equal(-25.0))
  expect "{tenths.as_values()}" == "[-2.548828125..=-2.451171875]"
  inverse = Chain<F32, F32>.new().divide_into(1.0).passing(:less(-2.0))
  expect "{inverse.as_values()}" == "[-0.4999999701976776..=-0], but not 0"
}

// The text of each end of a range from this reading to itself.
fn printed_ends<R: Raw>(end: R) -> List<Text> {
  "{ValueRange { low: end, high: end }}".split_text("..=").map(text => "{text}")
}

// Reads the end back as an F64, and as its own type. Comparing bits tells the zeros apart.
fn expect_exact<R: Raw + Equal>(end: R, exact: F64, read_own: fn(Str) -> R?) {
  if not exact.is_finite() { return }
  for text in printed_ends(end) {
    expect text.to_float()?.bits() == exact.bits()
    expect read_own(text) == some(end)
  }
}

test "a printed F16 or BF16 is read back as the same one, and as the same F64" {
  for bits in 0..=0xffff {
    (f16, bf16) = (F16.from_bits(u16(bits)), BF16.from_bits(u16(bits)))
    expect_exact(f16, f16.to_f32(), text => text.to_float().map(x => F16.from_f64(x)))
    expect_exact(bf16, bf16.to_f32(), text => text.to_float().map(x => BF16.from_f64(x)))
  }
}

test "a printed F32 or F64 is read back as the same one, and as the same F64" (seed: u64) {
  var rng = random.new(seed)
  for _ in 0..100 {
    bits = rng.next() >> (if rng.chance(0.2) { rng.below(64) } else { 0 })
    (f32, f64) = (F32.from_bits(u32.wrap(bits)), F64.from_bits(bits))
    expect_exact(f32, f32, text => text.to_f32())
    expect_exact(f64, f64, text => text.to_float())
  }
}

test "a printed integer has all of its digits" (unsigned: u64, signed: Int) {
  expect printed_ends(unsigned).all(text => text.to_u64() == unsigned)
  expect printed_ends(signed).all(text => text.to_int() == signed)
}

// An answer's values, with each reading given by its code.
data CodedValues { ends: List<(i128, i128)>, has_nan: Bool, failing_zero: i128? }

fn coded<R: Raw>(answer: Passing<R>, encode: fn(R) -> i128) -> CodedValues {
  values = answer.as_values()
  CodedValues {
    ends: values.ranges.map(range => (encode(range.low), encode(range.high))),
    has_nan: values.has_nan,
    failing_zero: values.failing_zero.map(zero => encode(zero)),
  }
}

// A user's own filter, with the two checks that comparisons can't make.
fn CodedValues.filter_passes(self, raw: RawType, code: i128) -> Bool {
  if raw.reading(code, :f64).is_nan() { return @has_nan }
  @failing_zero != code
    and @ends.any(((low, high)) => raw.is_at_most(low, code) and raw.is_at_most(code, high))
}

// The ranges ascend, every end passes, the next reading outward fails, and the filter is right
// around the ends and the given codes.
fn expect_values(raw: RawType, values: CodedValues, codes: [i128], passes: fn(i128) -> Bool) {
  var centers = copy codes
  for at, (low, high) in values.ends {
    expect raw.is_at_most(low, high)
    expect at == 0 or not raw.is_at_most(low, values.ends[at - 1].1)
    for (end, direction) in [(low, -1), (high, 1)] {
      expect passes(end)
      if raw.neighbor(end, direction) is some(outside) { expect not passes(outside) }
      centers.push(end)
    }
  }

  for code in raw.probes(centers) {
    if values.filter_passes(raw, code) != passes(code) {
      panic("{values} is wrong about the {raw} with code {code}")
    }
  }
}

// Tries one program, its complement, and its union and intersection with another.
fn expect_combined_values<R: Raw>(edit rng: Rng, raw: RawType, encode: fn(R) -> i128) {
  var codes = List.filled_by(9, _ => raw.any_code(edit rng))
  var first = raw.any_program(edit rng, witness: codes[0])
  second = raw.any_program(edit rng, witness: codes[1])

  // Only a division can tell the zeros apart.
  if rng.chance(0.3) { first.steps.insert(0, :compute(:divide_into, 1.0, 0.0)) }

  (a, b) = (solved<R>(first), solved<R>(second))
  for range in a.ranges + b.ranges { codes.extend([range.first, range.last]) }
  expect_values(raw, coded(a, encode), codes, code => raw.passes(first, code))
  expect_values(raw, coded(a.complement(), encode), codes, code => not raw.passes(first, code))
  expect_values(raw, coded(a.union(b), encode), codes, code => {
    raw.passes(first, code) or raw.passes(second, code)
  })

  expect_values(raw, coded(a.intersection(b), encode), codes, code => {
    raw.passes(first, code) and raw.passes(second, code)
  })
}

test "ranges of values agree with generated chains, alone and combined" (seed: u64) {
  var rng = random.new(seed)
  for _ in 0..4 {
    expect_combined_values<u8>(edit rng, :uint8, raw => raw)
    expect_combined_values<i8>(edit rng, :int8, raw => raw)
    expect_combined_values<u16>(edit rng, :uint16, raw => raw)
    expect_combined_values<i16>(edit rng, :int16, raw => raw)
    expect_combined_values<u32>(edit rng, :uint32, raw => raw)
    expect_combined_values<i32>(edit rng, :int32, raw => raw)
    expect_combined_values<u64>(edit rng, :uint64, raw => raw)
    expect_combined_values<Int>(edit rng, :int64, raw => raw)
    expect_combined_values<F64>(edit rng, :f64, raw => raw.bits())
    expect_combined_values<F32>(edit rng, :f32, raw => raw.bits())
    expect_combined_values<F16>(edit rng, :f16, raw => raw.bits())
    expect_combined_values<BF16>(edit rng, :bf16, raw => raw.bits())
  }
}
