// Each `abs` can double the ranges of floats that pass, even if no reading gives those floats.

import preimage { Chain }
import random
import tasks
import ./helpers/checks { expect_agreement_around }
import ./helpers/plain { Comparison, Operator, Precision, Program, Step }
import ./helpers/programs { one_of, roundings }
import ./helpers/raw_types { RawType }

const little_memory = tasks.Limits { memory: 32 << 20 }

test "40 folds of a u8 are solved in a little memory" {
  widths = List.filled_by(40, fold => F64(100.3).ldexp(-fold))
  limit = widths[39] / 2.0
  var chain = Chain<u8, F64>.new()
  for width in widths { chain = chain.subtract(width).abs() }

  passing = tasks.isolated(limits: little_memory, () => chain.passing(:less(limit)))
  for raw in 0..=255 {
    var value = F64(raw)
    for width in widths { value = (value - width).abs() }
    expect passing.has(u8(raw)) == (value < limit)
  }
}

// These folds make far more stripes than memory could hold, but the readings land in only a few
// hundred of them. That's because they're integers, or have been narrowed to a BF16 near 128.
test "any number of folds is solved in a little memory, if few readings differ" (seed: u64) {
  var rng = random.new(seed)
  raw = one_of(edit rng, RawType.all)
  start = one_of(edit rng, Precision.all)
  coarseness = if raw.is_float() { Precision.bf16 } else { start }
  var width = 20.0 + 30.0 * rng.float()
  var steps: List<Step> = [
    :convert(coarseness),
    :compute(:add, 128.0, 0.0),
    :convert(:f64),
    :compute(:subtract, 138.0 + rng.float(), 0.0),
  ]
  for _ in 0..rng.between(24, 48) {
    scale = one_of(edit rng, [1.0, -1.0, 2.0, 1.0 + rng.float()])
    steps.extend([
      :compute(one_of(edit rng, [Operator.subtract, :subtract_from]), width, 0.0),
      :compute(:multiply, scale, 0.0),
      :compute(:abs, 0.0, 0.0),
    ])

    width *= scale.abs() / 2.0
  }

  program = Program { start, steps, comparison: one_of(edit rng, Comparison.all), limit: width }
  codes = List.filled_by(127, number => raw.code_of(u8(number)))
  tasks.isolated(limits: little_memory, () => expect_agreement_around(raw, program, codes))
}

// Rounding to a grid that's finer than the stripes, and bounds near their edge, leave most stripes.
test "rounding and bounds among many folds are solved in a little memory" (seed: u64) {
  var rng = random.new(seed)
  raw = one_of(edit rng, RawType.all)
  var width = (20.0 + 30.0 * rng.float()) * 1e12
  var steps: List<Step> = [
    :compute(one_of(edit rng, [Operator.max, :max_ignoring_nan]), 3.0, 0.0),
    :compute(:clamp, 0.0, 60.0),
    :compute(one_of(edit rng, roundings), 0.0, 0.0),
    :convert(:f64),
    :compute(:multiply, 1e12, 0.0),
  ]
  for _ in 0..rng.between(24, 36) {
    edge = width * (0.95 + 0.05 * rng.float())
    between: Step = match rng.below(4) {
      0 => :compute(one_of(edit rng, [Operator.min, :min_ignoring_nan]), edge, 0.0)
      1 => :compute(one_of(edit rng, [Operator.max, :max_ignoring_nan, :clamp]), -edge, edge)
      else => :compute(one_of(edit rng, roundings), 0.0, 0.0)
    }

    steps.extend([:compute(:subtract, width, 0.0), between, :compute(:abs, 0.0, 0.0)])
    width /= 2.0
  }

  (start, comparison) = (one_of(edit rng, Precision.all), one_of(edit rng, Comparison.all))
  program = Program { start, steps, comparison, limit: width }
  codes = List.filled_by(64, number => raw.code_of(u8(number)))
  tasks.isolated(limits: little_memory, () => expect_agreement_around(raw, program, codes))
}
