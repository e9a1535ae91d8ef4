// The proofs are about solver/ieee.stet's model of floats, so this compares it with real ones. Only
// a claim can call the model, which is why the checks are tested claims. Stet makes up calls of its
// own too, so each check first rounds its numbers to the precision.

import half { BF16, F16 }
import random
import ../preimage { Chain }
import ../numbers { IeeeFloat }
import ../solver/format { Format }
import ../solver/ieee { Relation, Unrounded, rounds_to, value_of }
import ../solver/ranges { Point }
import ./helpers/plain { Operator, Precision, Value }
import ./helpers/programs { any_program, extended, extremes, near_whole_numbers, one_of, roundings }

table format_of(precision: Precision) -> Format {
  :f64  => :f64
  :f32  => :f32
  :f16  => :f16
  :bf16 => :bf16
}

spec fn float_of(precision: Precision, number: F64) -> Int? {
  ieee.from_bits(format_of(precision), precision.bits(number))
}

spec fn meaning(precision: Precision, number: F64) -> ieee.Value {
  ieee.value(format_of(precision), float_of(precision, number))
}

spec fn gives(precision: Precision, exact: Unrounded, number: F64) -> Bool {
  rounds_to(format_of(precision), exact, float_of(precision, number))
}

spec fn modeled(operator: Operator, x: ieee.Value, a: ieee.Value, b: ieee.Value) -> Unrounded {
  match operator {
    :multiply => ieee.mul_add(x, a, value_of(-0.0))
    :add => ieee.mul_add(x, value_of(1.0), a)
    :subtract => ieee.mul_add(x, value_of(1.0), a.negated())
    :subtract_from => ieee.mul_add(x, value_of(-1.0), a)
    :mul_add => ieee.mul_add(x, a, b)
    :negate => ieee.mul_add(x, value_of(-1.0), value_of(-0.0))
    :divide => ieee.divide(x, a)
    :divide_into => ieee.divide(a, x)
    :sqrt => ieee.sqrt(x)
    :abs => ieee.abs(x)
    :floor => ieee.to_whole(:down, x)
    :ceil => ieee.to_whole(:up, x)
    :trunc => ieee.to_whole(:toward_zero, x)
    :round => ieee.to_whole(:half_away, x)
    :round_half_even => ieee.to_whole(:half_even, x)
    :min => ieee.unchanged(ieee.minimum(x, a))
    :max => ieee.unchanged(ieee.maximum(x, a))
    :min_ignoring_nan => ieee.unchanged(ieee.min_ignoring_nan(x, a))
    :max_ignoring_nan => ieee.unchanged(ieee.max_ignoring_nan(x, a))
    :clamp => ieee.unchanged(ieee.clamp(x, a, b))
  }
}

fn computed(precision: Precision, operator: Operator, x: F64, a: F64, b: F64) -> F64 {
  spec exact =
    modeled(operator, meaning(precision, x), meaning(precision, a), meaning(precision, b))

  tested claim gives(precision, exact, result)

  input = Value { precision, number: precision.round(x) }
  input.after(:compute(operator, precision.round(a), precision.round(b))).number
}

fn converted(precision: Precision, x: F64) -> F64 {
  tested claim gives(precision, ieee.mul_add(value_of(x), value_of(1.0), value_of(-0.0)), result)

  precision.round(x)
}

fn converted_integer(precision: Precision, integer: Point) -> F64 {
  tested claim gives(precision, ieee.integer(integer), result)

  precision.round_integer(integer)
}

// A chain keeps its constants and its limit as F64s, which mustn't change their values.
fn widened(precision: Precision, x: F64) -> F64 {
  tested claim value_of(result) == meaning(precision, x)

  match precision {
    :f64 => x.as_f64()
    :f32 => F32(x).as_f64()
    :f16 => F16.from_f64(x).as_f64()
    :bf16 => BF16.from_f64(x).as_f64()
  }
}

fn related(x: F64, y: F64) -> Relation {
  tested claim result == ieee.relation(value_of(x), value_of(y))

  if x < y { return :less }
  if x > y { return :greater }
  if x == y { :equal } else { :unordered }
}

// `Chain.passing`'s claim would say nothing if `is_run` refused what real code computes.
fn run_on_integer(raw: i32, operator: Operator, a: F32, b: F32) -> F64 {
  spec chain = extended(Chain<i32, F32>.new(), operator, a, b).to_f16()

  tested claim chain.is_run(raw, [
    float_of(:f32, F32(raw)),
    float_of(:f32, result),
    float_of(:f16, result),
  ])

  computed(:f32, operator, F32(raw), a, b)
}

fn run_on_float(raw: F32, operator: Operator, a: F64, b: F64) -> F64 {
  spec chain = extended(Chain<F32, F64>.new(), operator, a, b)

  tested claim chain.is_run(raw.bits(), [
    float_of(:f32, raw),
    float_of(:f64, raw),
    float_of(:f64, result),
  ])

  computed(:f64, operator, raw, a, b)
}

const landmarks = (extremes.list() + [1.0]).flat_map(size => [size, -size])

test "the model agrees with real floats on zeros, infinities and NaN" {
  operator = each(Operator.all)
  specials = [0.0, -0.0, 1.0, -1.0, F64.infinity(), -F64.infinity(), F64.nan()]
  x = each(specials)
  for a in specials {
    for b in specials { _ = computed(:f64, operator, x, a, b) }
  }
}

test "the model agrees with real floats at each format's extremes" {
  (precision, x) = (each(Precision.all), each(landmarks))
  expect widened(precision, x).bits() == converted(precision, x).bits()
  for other in landmarks {
    _ = computed(precision, :mul_add, x, other, -x)
    _ = computed(precision, :divide, x, other, 0.0)
    _ = related(x, other)
  }
}

test "the model rounds to whole numbers as real floats do" {
  (precision, operator) = (each(Precision.all), each(roundings))
  for x in landmarks + near_whole_numbers(precision) {
    _ = computed(precision, operator, x, 0.0, 0.0)
  }
}

test "every 16-bit float keeps its value when it's widened" {
  (precision, high) = (each(Precision.f16, :bf16), each(0..16))
  for bits in high * 4096..(high + 1) * 4096 {
    x: F64 = if precision is :f16 {
      F16.from_bits(u16(bits)).to_f32()
    } else {
      BF16.from_bits(u16(bits)).to_f32()
    }

    expect precision.bits(widened(precision, x)) == bits or x.is_nan()
  }
}

test "the model agrees with real floats along generated chains" (seed: u64) {
  var rng = random.new(seed)
  for _ in 0..20 {
    precision = one_of(edit rng, Precision.all)
    reading = Int.wrap(rng.next()) >> rng.below(64)
    var value = Value { precision, number: converted_integer(precision, reading) }
    for step in any_program(edit rng, value).steps {
      checked = match step {
        :compute(operator, a, b) => computed(value.precision, operator, value.number, a, b)
        :convert(next) => converted(next, value.number)
      }

      value = value.after(step)
      expect checked.bits() == widened(value.precision, value.number).bits()
    }
  }
}

test "what real code computes is a run of its chain" (raw: i32, a: F32, b: F32) {
  for operator in Operator.all {
    _ = run_on_integer(raw, operator, a, b)
    _ = run_on_float(F32.from_bits(u32.wrap(raw)), operator, a, b)
  }
}
