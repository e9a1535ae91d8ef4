part of whole

proof fn stairs_reach(rounding: Rounding, input: Format, output: Format, rank: Int) {
  spec target = ieee.midpoint_below(output, rank)

  require -highest_rank(output) <= rank <= highest_rank(output)

  claim every float: Int {
    if is_rank(input, float) {
      reaches(output, ieee.to_whole(rounding, ieee.value(input, float)), rank)
        == if rank == 0 or ieee.magnitude(float) == highest_rank(input) {
          float >= 0
        } else {
          rounds_past(rounding, signed_size(input, float), target, ieee.magnitude(rank) % 2 == 0)
        }
    }
  } by {
    ieee.midpoint_splits(output, rank, 0)
  }
}

// A float is whole already, or else both it and its whole number are smaller than the target.
proof fn large_targets_ignore_rounding(rounding: Rounding, format: Format, target: Int) {
  require max(target, -target) >= weight(whole_exponent)
  claim every rank in -highest_rank(format)..highest_rank(format) {
    scale.have_same_sign(
      signed_size(format, rank) - target,
      whole_number(rounding, signed_size(format, rank)) * weight(0) - target,
    )
  } by {
    spec magnitude = ieee.magnitude(rank)
    stays_on_its_side(
      rounding,
      scale.signed_by(rank, ieee.significand_of(format, magnitude)),
      ieee.exponent_of(format, magnitude),
      target,
    )
  }
}

proof fn stays_on_its_side(rounding: Rounding, significand: Int, exponent: Int, target: Int) {
  spec units = significand * weight(exponent)

  require -(1 << 53) < significand < 1 << 53, exponent >= scale.finest_exponent
  require max(target, -target) >= weight(whole_exponent)

  claim scale.have_same_sign(units - target, whole_number(rounding, units) * weight(0) - target)

  if exponent >= 0 {
    scale.weight_ratio(0, exponent)

    // Such a float has no fraction.
    ieee.whole_numbers_stay(rounding, significand * (1 << exponent))
  } else {
    scale.weight_grows(exponent, -1)

    // Such a float is less than half the target's size, and moves by less than 1.
    ieee.whole_number_is_near(rounding, units)
  }
}

proof fn start_splits(rounding: Rounding, whole: i128, units: Int) {
  require -(1 << 64) <= whole <= 1 << 64

  spec start = start_of(rounding, whole)

  claim (whole_number(rounding, units) >= whole)
    == is_past(units, start.halves * weight(-1), start.is_included)

  scale.weight_ratio(-1, 0)
}
