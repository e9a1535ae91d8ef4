import random
import ./bounds { Bounds }
import ./float_set { Relations }
import ./ieee { Rounding }

const constants = [0.0, -0.0, 1.0, -1.0, 0.5, -3.0, 7.0, -40.0, F64.infinity(), F64.nan()]

// A low limit has the stretches give way to working backward, and a high one has them finish.
test "stretches give the same answer as working backward at once" (seed: u64, accepted: Relations) {
  var rng = random.new(seed)
  format = Format.all[rng.below(Format.all.size)]
  steps = List.filled_by(rng.below(12), _ => {
    (a, b) = (constants[rng.below(constants.size)], constants[rng.below(constants.size)])
    operation: Operation = match rng.below(16) {
      0 => :mul_add(a, b)
      1 => :divide_into(a)
      2 => :sqrt
      3..=6 => :mul_add(1.0, -F64(rng.below(20)))
      7 | 8 => :to_whole(Rounding.all[rng.below(Rounding.all.size)])
      9 | 10 => :hold_to(
        [
          Bounds.min(a),
          :max(a),
          :min_ignoring_nan(a),
          :max_ignoring_nan(a),
          :clamp(a, b),
        ][rng.below(5)]
      )
      else => :abs
    }

    Step { input: format, operation }
  })

  results = FloatSet.compared(format, constants[rng.below(constants.size)], accepted)
  bits = Range { first: 0, last: 2 * i128(format.sign_bit()) - 1 }
  integers = Range { first: ranges.lowest_point, last: ranges.highest_point }
  for all in [
    Readings { codes: bits, are_floats: true },
    Readings { codes: integers, are_floats: false },
  ] {
    expected = all.at_once(steps, results, usual_max_ranges) else panic("these have few folds")
    for max_ranges in [0, 32, usual_max_ranges] {
      expect merged(all.by_stretches(steps, results, max_ranges)) == merged(expected)
    }
  }
}
