// Finds where rounding to a whole number takes a float past a target.

import ./dyadic { Dyadic }
import ./format { Format }
import ./ieee { Rounding, highest_rank, signed_size, whole_number }
import ./scale { is_past, weight }

// In every format, the floats from half of 2 to this power up are whole already.
const whole_exponent = 53

// The first rank whose whole number is above the target, or with `or_equal`, isn't below it.
pub fn first_rank_past(rounding: Rounding, format: Format, target: Dyadic, or_equal: Bool) -> Int {
  proved require target.is_short(), target.significand != 0
  claim -highest_rank(format) <= result <= highest_rank(format)
  claim every rank in -highest_rank(format)..highest_rank(format) {
    (rank >= result) == is_past(
      whole_number(rounding, signed_size(format, rank)) * weight(0),
      target.value(),
      or_equal,
    )
  }

  if target.top_exponent() >= whole_exponent { return format.first_rank_past(target, or_equal) }

  start = start_of(rounding, target.floor(0).first_past(or_equal))
  format.first_rank_past(Dyadic { significand: start.halves, exponent: -1 }, start.is_included)
}

// Where the numbers that round to some whole number begin, as a count of halves.
data Start { halves: i128, is_included: Bool }

fn start_of(rounding: Rounding, whole: i128) -> Start {
  proved require -(1 << 64) <= whole <= 1 << 64

  from_itself = Start { halves: 2 * whole, is_included: true }
  after_previous = Start { halves: 2 * whole - 2, is_included: false }
  match rounding {
    :down => from_itself
    :up => after_previous
    :toward_zero => if whole > 0 { from_itself } else { after_previous }
    :half_away => Start { halves: 2 * whole - 1, is_included: whole > 0 }
    :half_even => Start { halves: 2 * whole - 1, is_included: whole % 2 == 0 }
  }
}
