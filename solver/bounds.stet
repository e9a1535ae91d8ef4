// Inverts the steps that hold a value to bounds.
//
// A bound leaves one range of floats as they are, and takes the place of all the others. That isn't
// quite a rising line: a NaN can become a number, and a bound of -0 can replace 1 while +0 stays.

part proofs/bounds

import ./float_set { FloatSet }
import ./format { Format, minus_zero_rank, plus_zero_rank }
import ./ieee { Value, highest_rank, value_of }
import ./ranges { Range, clipped, merged, push_unless_empty }

// One of those steps, with the bound or bounds that it was given.
pub type Bounds =
  | min(F64)
  | max(F64)
  | min_ignoring_nan(F64)
  | max_ignoring_nan(F64)
  | clamp(F64, F64)

// What the step means.
pub spec fn Bounds.applied(self, x: Value) -> Value {
  match self {
    :min(high) => ieee.minimum(x, value_of(high))
    :max(low) => ieee.maximum(x, value_of(low))
    :min_ignoring_nan(high) => ieee.min_ignoring_nan(x, value_of(high))
    :max_ignoring_nan(low) => ieee.max_ignoring_nan(x, value_of(low))
    :clamp(low, high) => ieee.clamp(x, value_of(low), value_of(high))
  }
}

pub spec fn Bounds.fit(self, format: Format) -> Bool {
  match self {
    :min(bound) | :max(bound) | :min_ignoring_nan(bound) | :max_ignoring_nan(bound) =>
      ieee.holds(format, bound)
    :clamp(low, high) => ieee.holds(format, low) and ieee.holds(format, high)
  }
}

// The format's floats that the bounds turn into one of the results.
pub fn Bounds.preimage(self, format: Format, results: FloatSet) -> FloatSet {
  claim result.format == format
  claim every float: Int? {
    if results.format == format and @fit(format) and ieee.is_float(format, float) {
      result.includes(float) == results.catches(ieee.unchanged(@applied(ieee.value(format, float))))
    }
  } by {
    ranks_decide(self, format, float)
    float_set.includes_by_value(results, @held(format, float))
  }

  match self {
    :min(high) => KeptRanks.by_min(format, format.rank(high)).sources(results)
    :max(low) => KeptRanks.by_max(format, format.rank(low)).sources(results)
    :min_ignoring_nan(high) =>
      KeptRanks.up_to(format, format.rank(high), keeps_nan: false).sources(results)
    :max_ignoring_nan(low) =>
      KeptRanks.down_to(format, format.rank(low), keeps_nan: false).sources(results)
    :clamp(low, high) => {
      lowered = KeptRanks.down_to(format, format.rank(low), keeps_nan: true).sources(results)
      KeptRanks.up_to(format, format.rank(high), keeps_nan: true).sources(lowered)
    }
  }
}

// What one bound does to a format's floats. It keeps the ranks from `first` to `last`, and replaces
// the others with its own `rank`, which is none if it's a NaN.
data KeptRanks { format: Format, rank: Int?, first: Int, last: Int, keeps_nan: Bool }

// In these two, -0 is below +0, and a NaN replaces every number.
fn KeptRanks.by_min(format: Format, rank: Int?) -> KeptRanks {
  first = format.lowest_rank()
  KeptRanks { format, rank, first, last: rank else (first - 1), keeps_nan: true }
}

fn KeptRanks.by_max(format: Format, rank: Int?) -> KeptRanks {
  last = format.infinity()
  KeptRanks { format, rank, first: rank else (last + 1), last, keeps_nan: true }
}

// These two go by the ordinary comparisons, so a zero keeps both zeros, and a NaN every number.
fn KeptRanks.up_to(format: Format, rank: Int?, keeps_nan: Bool) -> KeptRanks {
  last = if rank == minus_zero_rank { plus_zero_rank } else { rank else format.infinity() }
  KeptRanks { format, rank, first: format.lowest_rank(), last, keeps_nan }
}

fn KeptRanks.down_to(format: Format, rank: Int?, keeps_nan: Bool) -> KeptRanks {
  first = if rank == plus_zero_rank { minus_zero_rank } else { rank else format.lowest_rank() }
  KeptRanks { format, rank, first, last: format.infinity(), keeps_nan }
}

// The floats that are kept and are in the set, and all the others if the bound is in it.
fn KeptRanks.sources(self, results: FloatSet) -> FloatSet {
  proved require @is_valid()
  claim result.format == @format
  claim every float: Int? {
    if ieee.is_float(@format, float) { result.includes(float) == results.includes(@held(float)) }
  }

  passes = if @rank is some(rank) { ranges.contains(results.ranks, rank) } else { results.has_nan }
  var ranks = List<Range>()
  if @first <= @last {
    ranks = clipped(results.ranks, Range { first: @first, last: @last })
  }

  if passes {
    push_unless_empty(edit ranks, @format.lowest_rank(), @first - 1)
    push_unless_empty(edit ranks, @last + 1, @format.infinity())
  }

  joined = merged(ranks)
  proof ranges.within_by_points(joined, -1 - highest_rank(@format), highest_rank(@format))
  FloatSet.new(@format, joined, has_nan: if @keeps_nan { results.has_nan } else { passes })
}
