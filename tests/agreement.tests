// Compares the package's ranges with running generated chains forward.

import random
import ./helpers/checks { expect_agreement, expect_agreement_around }
import ./helpers/plain { Comparison, Operator, Precision, Program, Step, Value }
import ./helpers/programs {
  any_long_program, any_program, are_apart, extremes, near_whole_numbers, one_of, roundings,
}
import ./helpers/raw_types { RawType }

test "generated chains agree at the ends of their ranges, and elsewhere" (seed: u64) {
  var rng = random.new(seed)
  for round in 0..480 {
    raw = RawType.all[round % RawType.all.size]
    codes = List.filled_by(9, _ => raw.any_code(edit rng))
    expect_agreement_around(raw, raw.any_program(edit rng, witness: codes[0]), codes)
  }
}

test "generated chains of up to 100 steps agree" (seed: u64) {
  var rng = random.new(seed)
  for raw in RawType.all {
    precision = one_of(edit rng, Precision.all)
    codes = List.filled_by(9, _ => raw.any_code(edit rng))
    values = codes.map(code => Value { precision, number: raw.reading(code, precision) })
    other = values.find_where(value => are_apart(values[0], value)) else continue
    program = any_long_program(edit rng, rng.between(6, 100), (values[0], values[other]))
    expect_agreement_around(raw, program, codes)
  }
}

// Generated chains seldom give a step more than a few ranges to keep in order, to join or to drop.
test "generated steps agree when they're followed by folds that make many ranges" (seed: u64) {
  var rng = random.new(seed)
  raw = one_of(edit rng, RawType.all)
  witness = raw.any_code(edit rng)
  head = raw.any_program(edit rng, witness)
  var value = Value { precision: head.start, number: raw.reading(witness, head.start) }
  for step in head.steps { value = value.after(step) }

  // This makes 64 stripes around the witness's value, which may be finer than the floats there.
  var width = value.number.abs().ldexp(-one_of(edit rng, [-2, 1, 4, 17, 46]))
  var steps = head.steps + [:convert(:f64), :compute(:subtract, value.number, 0.0)]
  for _ in 0..7 {
    steps.extend([:compute(:abs, 0.0, 0.0), :compute(:subtract, width, 0.0)])
    width /= 2.0
  }

  expect_agreement_around(raw, Program { ..head, steps, limit: 0.0 }, [witness])
}

test "every step agrees with every extreme constant and limit" {
  (raw, start) = each((RawType.f64, Precision.f64), (:f32, :f32), (:f16, :f16), (:bf16, :bf16))
  operator = each(Operator.all)
  constants = (extremes.list() + [1.0]).flat_map(size => [start.round(size), start.round(-size)])
  offsets = if operator is :mul_add | :clamp { constants[..] } else { constants[..1] }
  for a in constants {
    for b in offsets {
      for limit in constants {
        program = Program {
          start,
          steps: [:compute(operator, a, b)],
          comparison: :not_equal,
          limit,
        }

        expect_agreement_around(raw, program, [])
        expect_agreement_around(raw, Program { ..program, comparison: :less }, [])
      }
    }
  }
}

test "rounding agrees around halves, and where the floats run out of fractions" {
  (raw, start) = each((RawType.f64, Precision.f64), (:f32, :f32), (:f16, :f16), (:bf16, :bf16))
  steps: List<Step> = [:compute(each(roundings), 0.0, 0.0)]
  for limit in near_whole_numbers(start) {
    for comparison in Comparison.all {
      expect_agreement_around(raw, Program { start, steps, comparison, limit }, [start.bits(limit)])
    }
  }
}

test "every step gives a zero of the right sign" {
  operator = each(Operator.all)
  constants = [0.0, -0.0, 1.0, -1.0, 1e-300, -1e-300, 1e300, -1e300]
  for a in constants {
    for b in constants {
      // Only a division can tell the zeros apart.
      steps: List<Step> = [:compute(operator, a, b), :compute(:divide_into, 1.0, 0.0)]
      program = Program { start: :f64, steps, comparison: :less, limit: 0.0 }
      expect_agreement_around(:f64, program, [])
    }
  }
}

test "generated chains agree on every reading of 8 or 16 bits" (seed: u64) {
  var rng = random.new(seed)
  raw = one_of(edit rng, RawType.all.filter(candidate => candidate.bits <= 16))
  witness = raw.any_code(edit rng)
  program = raw.any_program(edit rng, witness)
  ranges = raw.solve(program)
  for code in raw.lowest()..=raw.highest() { expect_agreement(raw, program, ranges, code) }
}
