import big { Integer }
import random { Rng }

// Big integers hold each number in full, as a multiple of 2^unit_exponent.
const unit_exponent = -600

fn in_full(number: Dyadic) -> Integer {
  Integer.from_i128(number.significand).shl(number.exponent - unit_exponent)
}

// Favors runs of ones and zeros, which make sums carry and cancel.
fn any_short(edit rng: Rng) -> Dyadic {
  limit = 1 << rng.between(1, short_bits)
  magnitude = [rng.below(limit), limit - 1, limit / 2][rng.below(3)]
  Dyadic {
    significand: if rng.chance(0.5) { magnitude } else { -magnitude },
    exponent: rng.between(-120, 120),
  }
}

// Whether `rounded` is `exact / divisor`, or is that quotient rounded to odd at `bits` or more.
fn is_faithful(rounded: Dyadic, bits: Int, exact: Integer, divisor: Integer) -> Bool {
  below = Dyadic { ..rounded, significand: rounded.significand - 1 }
  above = Dyadic { ..rounded, significand: rounded.significand + 1 }
  sides = [below, rounded, above].map(number => in_full(number).mul(divisor).compare(exact))
  is_odd_and_long = rounded.significand % 2 != 0 and rounded.significand.abs() >> (bits - 1) > 0
  sides[1] == 0 or (is_odd_and_long and sides[0] * sides[2] < 0)
}

test "a sum is exact or rounded to odd" (seed: u64) {
  var rng = random.new(seed)
  for _ in 0..100 {
    (a, b) = (any_short(edit rng), any_short(edit rng))
    expect is_faithful(a.plus(b), 114, in_full(a).add(in_full(b)), Integer.from_int(1))
  }
}

test "a quotient is exact or rounded to odd" (seed: u64) {
  var rng = random.new(seed)
  for _ in 0..100 {
    (a, b) = (any_short(edit rng), any_short(edit rng))
    if b.significand == 0 { continue }
    expect is_faithful(a.over(b), 62, in_full(a).shl(-unit_exponent), in_full(b))
  }
}

test "a term that's 2,000 bits smaller still tips a sum, even after a division" {
  three = Dyadic { significand: 3, exponent: 0 }
  speck = Dyadic { significand: 1, exponent: -2000 }
  expect three.plus(zero).over(three).floor(0) == Floor { count: 1, is_exact: true }
  expect three.plus(speck).over(three).floor(0) == Floor { count: 1, is_exact: false }
  expect three.plus(speck.negated()).over(three).floor(0) == Floor { count: 0, is_exact: false }
}
