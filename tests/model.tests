// The proofs are about solver/ieee.stet's model of floats, so this compares it with real ones. Only
// a claim can call the model, which is why the checks are tested claims. Stet makes up calls of its
// own too, so each check first rounds its numbers to the precision.

import half { BF16, F16 }
import random
import /numbers { IeeeFloat }
import /solver/format { Format }
import /solver/ieee { Relation, Unrounded, rounds_to, value_of }
import /solver/ranges { Point }
import ./plain { Operator, Precision, Value }
import ./programs { any_program, extremes, one_of }

table format_of(precision: Precision) -> Format {
  :f64  => :f64
  :f32  => :f32
  :f16  => :f16
  :bf16 => :bf16
}

spec fn float_of(precision: Precision, number: F64) -> Int? {
  ieee.from_bits(format_of(precision), precision.bits(number))
}

spec fn meaning(precision: Precision, number: F64) -> ieee.Value {
  ieee.value(format_of(precision), float_of(precision, number))
}

spec fn gives(precision: Precision, exact: Unrounded, number: F64) -> Bool {
  rounds_to(format_of(precision), exact, float_of(precision, number))
}

spec fn modeled(operator: Operator, x: ieee.Value, a: ieee.Value, b: ieee.Value) -> Unrounded {
  match operator {
    :multiply => ieee.mul_add(x, a, value_of(-0.0))
    :add => ieee.mul_add(x, value_of(1.0), a)
    :subtract => ieee.mul_add(x, value_of(1.0), a.negated())
    :subtract_from => ieee.mul_add(x, value_of(-1.0), a)
    :mul_add => ieee.mul_add(x, a, b)
    :negate => ieee.mul_add(x, value_of(-1.0), value_of(-0.0))
    :divide => ieee.divide(x, a)
    :divide_into => ieee.divide(a, x)
    :sqrt => ieee.sqrt(x)
    :abs => ieee.abs(x)
  }
}

fn computed(precision: Precision, operator: Operator, x: F64, a: F64, b: F64) -> F64 {
  spec exact =
    modeled(operator, meaning(precision, x), meaning(precision, a), meaning(precision, b))

  tested claim gives(precision, exact, result)

  input = Value { precision, number: precision.round(x) }
  input.after(:compute(operator, precision.round(a), precision.round(b))).number
}

fn converted(precision: Precision, x: F64) -> F64 {
  tested claim gives(precision, ieee.mul_add(value_of(x), value_of(1.0), value_of(-0.0)), result)

  precision.round(x)
}

fn converted_integer(precision: Precision, integer: Point) -> F64 {
  tested claim gives(precision, ieee.integer(integer), result)

  precision.round_integer(integer)
}

// A chain keeps its constants and its limit as F64s, which mustn't change their values.
fn widened(precision: Precision, x: F64) -> F64 {
  tested claim value_of(result) == meaning(precision, x)

  match precision {
    :f64 => x.as_f64()
    :f32 => F32(x).as_f64()
    :f16 => F16.from_f64(x).as_f64()
    :bf16 => BF16.from_f64(x).as_f64()
  }
}

fn related(x: F64, y: F64) -> Relation {
  tested claim result == ieee.relation(value_of(x), value_of(y))

  if x < y { return :less }
  if x > y { return :greater }
  if x == y { :equal } else { :unordered }
}

const landmarks = (extremes.list() + [1.0]).flat_map(size => [size, -size])

test "the model agrees with real floats on zeros, infinities and NaN" {
  operator = each(Operator.all)
  specials = [0.0, -0.0, 1.0, -1.0, F64.infinity(), -F64.infinity(), F64.nan()]
  x = each(specials)
  for a in specials {
    for b in specials { _ = computed(:f64, operator, x, a, b) }
  }
}

test "the model agrees with real floats at each format's extremes" {
  (precision, x) = (each(Precision.all), each(landmarks))
  expect widened(precision, x).bits() == converted(precision, x).bits()
  for other in landmarks {
    _ = computed(precision, :mul_add, x, other, -x)
    _ = computed(precision, :divide, x, other, 0.0)
    _ = related(x, other)
  }
}

test "the model agrees with real floats along generated chains" (seed: u64) {
  var rng = random.new(seed)
  for _ in 0..20 {
    precision = one_of(edit rng, Precision.all)
    reading = Int.wrap(rng.next()) >> rng.below(64)
    var value = Value { precision, number: converted_integer(precision, reading) }
    for step in any_program(edit rng, value).steps {
      checked = match step {
        :compute(operator, a, b) => computed(value.precision, operator, value.number, a, b)
        :convert(next) => converted(next, value.number)
      }

      value = value.after(step)
      expect checked.bits() == widened(value.precision, value.number).bits()
    }
  }
}
