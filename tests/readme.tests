// README.md's examples and advice, in its order.

import half { F16 }
import preimage { Chain, Passing, Test, Values }

const infinity = F32.infinity()

test "README's first example" {
  celsius = Chain<u16, F64>.new().multiply(0.1).subtract(40.0).to_f32()
  too_hot = celsius.passing(:greater(25.3))
  expect "{too_hot.ranges}" == "[654..=65535]"

  readings: List<u16> = [612, 653, 654, 700]
  expect "{too_hot.screen(readings).list()}" == "[2, 3]"

  mild = celsius.passing(:at_least(18.0)).intersection(too_hot.complement())
  expect "{mild.ranges}" == "[580..=653]"
}

test "README's example that joins a list" {
  shown = Chain<u32, F64>.new().divide(10.0).floor()
  allowed: List<F64> = [4.0, 0.0, 2.0, 5.0]
  answers = allowed.map(value => shown.passing(:equal(value)))
  expect "{Passing<u32>.union_of(answers)}" == "[0..=9, 20..=29, 40..=59]"
  expect Passing<u32>.union_of([]).is_empty()
}

test "README's example that rounds and clamps" {
  humidity = Chain<u16, F32>.new().multiply(125.0).divide(65536.0).subtract(6.0)
  shown = humidity.round().clamp(0.0, 100.0)
  expect "{shown.passing(:equal(100.0)).ranges}" == "[55313..=65535]"
  expect "{shown.passing(:equal(50.0)).ranges}" == "[29098..=29622]"
}

test "README's example of values" {
  fahrenheit = Chain<F32, F32>.new().multiply(1.8).add(32.0)
  fever = fahrenheit.passing(:greater(100.4))
  expect "{fever.as_values()}" == "[38.00000762939453..=Infinity]"
  expect "{fever.complement().as_values()}" == "[-Infinity..=38.000003814697266] and NaN"

  inverse = Chain<F32, F32>.new().divide_into(1.0)
  expect "{inverse.passing(:at_least(2.0)).as_values()}" == "[0..=0.5], but not -0"
}

fn exact_text(end: F64) -> Text {
  if end.bits() == 1 << 63 { "-0" } else { "{end}" }
}

test "README's function gives one end's exact digits and sign" {
  fever = Chain<F32, F32>.new().multiply(1.8).add(32.0).passing(:greater(100.4))
  low = fever.as_values().ranges[0].low
  expect "{low}" == "38.000008" and exact_text(low) == "38.00000762939453"

  high = Chain<F16, F32>.new().divide_into(1.0).passing(:less(-2.0)).as_values().ranges[0].high
  expect exact_text(high.to_f32()) == "-0"
}

fn passes(values: Values<F32>, reading: F32) -> Bool {
  if reading.is_nan() { return values.has_nan }
  if values.failing_zero is some(zero) and zero.bits() == reading.bits() { return false }
  values.ranges.any(range => range.low <= reading and reading <= range.high)
}

test "README's filter is right about NaN and both zeros" {
  large = Chain<F32, F32>.new().divide_into(1.0).passing(:at_least(2.0))
  reading = each(F32.nan(), -0.0, 0.0, -1e-45, 1e-45, 0.5, 0.50000006, infinity, -infinity)
  expect passes(large.as_values(), reading) == (1.0 / reading >= 2.0)
  expect passes(large.complement().as_values(), reading) != (1.0 / reading >= 2.0)
}

test "a tie of zeros decides whether the reading 0 passes" {
  (halved, test) = (Chain<i16, F32>.new().multiply(-0.5), Test.greater(F32(100.0)))
  expect "{halved.max_ignoring_nan(0.0).divide_into(1.0).passing(test)}" == "[1..=32767]"
  expect "{halved.max_ignoring_nan(0.0).add(0.0).divide_into(1.0).passing(test)}" == "[0..=32767]"
  expect "{halved.max(0.0).divide_into(1.0).passing(test)}" == "[0..=32767]"
}

test "README's steps match a minimum or a maximum that ignores a NaN and prefers +0" {
  raw = each(F32.nan(), -infinity, -1.0, -1e-45, -0.0, 0.0, 1e-45, 1.0, infinity)
  (bound, is_min) = (each(F32(0.0), -0.0), each(true, false))
  expected = if raw == bound {
    if raw.bits() == 0 { raw } else { bound }
  } else if raw.is_nan() or (raw > bound) == is_min {
    bound
  } else {
    raw
  }

  start = Chain<F32, F32>.new()
  held = if is_min { start.min_ignoring_nan(bound) } else { start.max_ignoring_nan(bound) }
  chain = if bound.bits() == 0 { held.add(0.0) } else { held }
  expect chain.passing(:equal(expected)).has(raw)
  expect chain.divide_into(1.0).passing(:equal(1.0 / expected)).has(raw)
}
