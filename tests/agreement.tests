// Compares the package's ranges with running generated chains forward.

import preimage { Range }
import random
import tasks
import ./folds { little_memory }
import ./helpers/plain { Comparison, Operator, Precision, Program, Step, Value }
import ./helpers/programs {
  any_long_program, any_program, are_apart, extremes, near_whole_numbers, one_of, roundings,
}
import ./helpers/raw_types { RawType }

fn expect_agreement(raw: RawType, program: Program, ranges: [Range], code: i128) {
  is_inside = ranges.any(range => range.first <= code <= range.last)
  if is_inside != raw.passes(program, code) {
    panic("{ranges} is wrong about the {raw} with code {code}, in {program}")
  }
}

// Tries the given codes, the landmarks and the ends of the ranges, and each one's neighbors.
fn expect_agreement_around(raw: RawType, program: Program, codes: [i128]) {
  ranges = raw.solve(program)
  expect ranges.all(range => raw.lowest() <= range.first and range.last <= raw.highest())

  var centers = copy codes
  for range in ranges { centers.extend([range.first, range.last]) }
  for code in raw.probes(centers) { expect_agreement(raw, program, ranges, code) }
}

test "generated chains agree at the ends of their ranges, and elsewhere" (seed: u64) {
  var rng = random.new(seed)
  for round in 0..480 {
    raw = RawType.all[round % RawType.all.size]
    codes = List.filled_by(9, _ => raw.any_code(edit rng))
    expect_agreement_around(raw, raw.any_program(edit rng, witness: codes[0]), codes)
  }
}

test "generated chains of up to 100 steps agree" (seed: u64) {
  var rng = random.new(seed)
  for raw in RawType.all {
    precision = one_of(edit rng, Precision.all)
    codes = List.filled_by(9, _ => raw.any_code(edit rng))
    values = codes.map(code => Value { precision, number: raw.reading(code, precision) })
    other = values.find_where(value => are_apart(values[0], value)) else continue
    program = any_long_program(edit rng, rng.between(6, 100), (values[0], values[other]))
    expect_agreement_around(raw, program, codes)
  }
}

// Generated chains seldom give a step more than a few ranges to keep in order, to join or to drop.
test "generated steps agree when they're followed by folds that make many ranges" (seed: u64) {
  var rng = random.new(seed)
  raw = one_of(edit rng, RawType.all)
  witness = raw.any_code(edit rng)
  head = raw.any_program(edit rng, witness)
  var value = Value { precision: head.start, number: raw.reading(witness, head.start) }
  for step in head.steps { value = value.after(step) }

  // This makes 64 stripes around the witness's value, which may be finer than the floats there.
  var width = value.number.abs().ldexp(-one_of(edit rng, [-2, 1, 4, 17, 46]))
  var steps = head.steps + [:convert(:f64), :compute(:subtract, value.number, 0.0)]
  for _ in 0..7 {
    steps.extend([:compute(:abs, 0.0, 0.0), :compute(:subtract, width, 0.0)])
    width /= 2.0
  }

  expect_agreement_around(raw, Program { ..head, steps, limit: 0.0 }, [witness])
}

// These folds make far more stripes than memory could hold, but the readings land in only a few
// hundred of them. That's because they're integers, or have been narrowed to a BF16 near 128.
test "any number of folds is solved in a little memory, if few readings differ" (seed: u64) {
  var rng = random.new(seed)
  raw = one_of(edit rng, RawType.all)
  start = one_of(edit rng, Precision.all)
  coarseness = if raw.is_float() { Precision.bf16 } else { start }
  var width = 20.0 + 30.0 * rng.float()
  var steps: List<Step> = [
    :convert(coarseness),
    :compute(:add, 128.0, 0.0),
    :convert(:f64),
    :compute(:subtract, 138.0 + rng.float(), 0.0),
  ]
  for _ in 0..rng.between(24, 48) {
    scale = one_of(edit rng, [1.0, -1.0, 2.0, 1.0 + rng.float()])
    steps.extend([
      :compute(one_of(edit rng, [Operator.subtract, :subtract_from]), width, 0.0),
      :compute(:multiply, scale, 0.0),
      :compute(:abs, 0.0, 0.0),
    ])

    width *= scale.abs() / 2.0
  }

  program = Program { start, steps, comparison: one_of(edit rng, Comparison.all), limit: width }
  codes = List.filled_by(127, number => raw.code_of(u8(number)))
  tasks.isolated(limits: little_memory, () => expect_agreement_around(raw, program, codes))
}

// Rounding to a grid that's finer than the stripes, and bounds near their edge, leave most stripes.
test "rounding and bounds among many folds are solved in a little memory" (seed: u64) {
  var rng = random.new(seed)
  raw = one_of(edit rng, RawType.all)
  var width = (20.0 + 30.0 * rng.float()) * 1e12
  var steps: List<Step> = [
    :compute(one_of(edit rng, [Operator.max, :max_ignoring_nan]), 3.0, 0.0),
    :compute(:clamp, 0.0, 60.0),
    :compute(one_of(edit rng, roundings), 0.0, 0.0),
    :convert(:f64),
    :compute(:multiply, 1e12, 0.0),
  ]
  for _ in 0..rng.between(24, 36) {
    edge = width * (0.95 + 0.05 * rng.float())
    between: Step = match rng.below(4) {
      0 => :compute(one_of(edit rng, [Operator.min, :min_ignoring_nan]), edge, 0.0)
      1 => :compute(one_of(edit rng, [Operator.max, :max_ignoring_nan, :clamp]), -edge, edge)
      else => :compute(one_of(edit rng, roundings), 0.0, 0.0)
    }

    steps.extend([:compute(:subtract, width, 0.0), between, :compute(:abs, 0.0, 0.0)])
    width /= 2.0
  }

  (start, comparison) = (one_of(edit rng, Precision.all), one_of(edit rng, Comparison.all))
  program = Program { start, steps, comparison, limit: width }
  codes = List.filled_by(64, number => raw.code_of(u8(number)))
  tasks.isolated(limits: little_memory, () => expect_agreement_around(raw, program, codes))
}

test "every step agrees with every extreme constant and limit" {
  (raw, start) = each((RawType.f64, Precision.f64), (:f32, :f32), (:f16, :f16), (:bf16, :bf16))
  operator = each(Operator.all)
  constants = (extremes.list() + [1.0]).flat_map(size => [start.round(size), start.round(-size)])
  offsets = if operator is :mul_add | :clamp { constants[..] } else { constants[..1] }
  for a in constants {
    for b in offsets {
      for limit in constants {
        program = Program {
          start,
          steps: [:compute(operator, a, b)],
          comparison: :not_equal,
          limit,
        }

        expect_agreement_around(raw, program, [])
        expect_agreement_around(raw, Program { ..program, comparison: :less }, [])
      }
    }
  }
}

test "rounding agrees around halves, and where the floats run out of fractions" {
  (raw, start) = each((RawType.f64, Precision.f64), (:f32, :f32), (:f16, :f16), (:bf16, :bf16))
  steps: List<Step> = [:compute(each(roundings), 0.0, 0.0)]
  for limit in near_whole_numbers(start) {
    for comparison in Comparison.all {
      expect_agreement_around(raw, Program { start, steps, comparison, limit }, [start.bits(limit)])
    }
  }
}

test "every step gives a zero of the right sign" {
  operator = each(Operator.all)
  constants = [0.0, -0.0, 1.0, -1.0, 1e-300, -1e-300, 1e300, -1e300]
  for a in constants {
    for b in constants {
      // Only a division can tell the zeros apart.
      steps: List<Step> = [:compute(operator, a, b), :compute(:divide_into, 1.0, 0.0)]
      program = Program { start: :f64, steps, comparison: :less, limit: 0.0 }
      expect_agreement_around(:f64, program, [])
    }
  }
}

test "generated chains agree on every reading of 8 or 16 bits" (seed: u64) {
  var rng = random.new(seed)
  raw = one_of(edit rng, RawType.all.filter(candidate => candidate.bits <= 16))
  witness = raw.any_code(edit rng)
  program = raw.any_program(edit rng, witness)
  ranges = raw.solve(program)
  for code in raw.lowest()..=raw.highest() { expect_agreement(raw, program, ranges, code) }
}
