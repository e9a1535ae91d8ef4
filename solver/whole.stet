// Solves the steps that round to a whole number, whose results rise in stairs as the input does.

part proofs/whole

import ./dyadic { Dyadic }
import ./format { Format, plus_zero_rank }
import ./ieee { Rounding, highest_rank, is_rank, reaches, signed_size, whole_number }
import ./scale { is_past, weight }

// A target of 2 to this power, or more, lies among floats that are whole already, in every format.
const whole_exponent = 53

// The first of the input's ranks whose whole number, as a float of the output's format, has the
// given rank or a higher one.
pub inline fn first_rank_reaching(
  rounding: Rounding,
  input: Format,
  output: Format,
  rank: Int,
) -> Int {
  proved require -highest_rank(output) <= rank <= highest_rank(output)
  claim -highest_rank(input) <= result <= highest_rank(input)
  claim every float: Int {
    if is_rank(input, float) {
      (float >= result) == reaches(output, ieee.to_whole(rounding, ieee.value(input, float)), rank)
    }
  }

  proof stairs_reach(rounding, input, output, rank)
  if rank == plus_zero_rank { return plus_zero_rank }  // The result has the input's sign.
  boundary = output.boundary_below(rank)
  first_rank_past(rounding, input, boundary.value, boundary.tie_rounds_up)
}

spec fn rounds_past(rounding: Rounding, units: Int, target: Int, or_equal: Bool) -> Bool {
  is_past(whole_number(rounding, units) * weight(0), target, or_equal)
}

// The first rank whose whole number is above the target, or with `or_equal`, isn't below it.
fn first_rank_past(rounding: Rounding, format: Format, target: Dyadic, or_equal: Bool) -> Int {
  proved require target.is_short(), target.significand != 0
  claim -highest_rank(format) <= result <= highest_rank(format)
  claim every rank in -highest_rank(format)..highest_rank(format) {
    (rank >= result) == rounds_past(rounding, signed_size(format, rank), target.value(), or_equal)
  }

  top = target.top_exponent()
  if top >= whole_exponent {
    proof scale.weight_grows(whole_exponent, top)
    proof large_targets_ignore_rounding(rounding, format, target.value())
    return format.first_rank_past(target, or_equal)
  }

  proof scale.weight_grows(top + 1, whole_exponent)
  proof scale.weight_ratio(0, whole_exponent)
  floor = target.floor(0)
  whole = floor.first_past(or_equal)
  start = start_of(rounding, whole)
  prove every rank in -highest_rank(format)..highest_rank(format) {
    is_past(signed_size(format, rank), start.halves * weight(-1), start.is_included)
      == rounds_past(rounding, signed_size(format, rank), target.value(), or_equal)
  } by {
    spec units = signed_size(format, rank)
    start_splits(rounding, whole, units)
    scale.scaling_keeps_order(whole_number(rounding, units), floor.count, weight(0))
  }

  format.first_rank_past(Dyadic { significand: start.halves, exponent: -1 }, start.is_included)
}

// Where the numbers that round to some whole number begin, as a count of halves.
data Start { halves: i128, is_included: Bool }

fn start_of(rounding: Rounding, whole: i128) -> Start {
  proved require -(1 << 64) <= whole <= 1 << 64

  from_itself = Start { halves: 2 * whole, is_included: true }
  after_previous = Start { halves: 2 * whole - 2, is_included: false }
  match rounding {
    :down => from_itself
    :up => after_previous
    :toward_zero => if whole > 0 { from_itself } else { after_previous }
    :half_away => Start { halves: 2 * whole - 1, is_included: whole > 0 }
    :half_even => Start { halves: 2 * whole - 1, is_included: whole % 2 == 0 }
  }
}
