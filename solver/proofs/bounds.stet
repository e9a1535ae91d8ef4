part of bounds

spec fn KeptRanks.is_valid(self) -> Bool {
  ieee.is_float(@format, @rank)
    and -1 - highest_rank(@format) <= @first <= @last + 1 <= highest_rank(@format) + 1
}

spec fn KeptRanks.held(self, float: Int?) -> Int? {
  is_kept = if float is some(rank) { @first <= rank <= @last } else { @keeps_nan }
  if is_kept { float } else { @rank }
}

// The step's result, as the solver sees it.
spec fn Bounds.held(self, format: Format, float: Int?) -> Int? {
  match self {
    :min(high) => KeptRanks.by_min(format, format.rank(high)).held(float)
    :max(low) => KeptRanks.by_max(format, format.rank(low)).held(float)
    :min_ignoring_nan(high) => KeptRanks.up_to(format, format.rank(high), false).held(float)
    :max_ignoring_nan(low) => KeptRanks.down_to(format, format.rank(low), false).held(float)
    :clamp(low, high) => {
      lowered = KeptRanks.up_to(format, format.rank(high), true).held(float)
      KeptRanks.down_to(format, format.rank(low), true).held(lowered)
    }
  }
}

// Comparing ranks gives what the model gets by comparing values.
proof fn ranks_decide(bounds: Bounds, format: Format, float: Int?) {
  require bounds.fit(format), ieee.is_float(format, float)
  claim ieee.is_float(format, bounds.held(format, float))
  claim ieee.value(format, bounds.held(format, float)) == bounds.applied(ieee.value(format, float))

  match bounds {
    :min(bound) | :max(bound) | :min_ignoring_nan(bound) | :max_ignoring_nan(bound) =>
      floats_are_in_order(format, float, format.rank(bound))
    :clamp(low, high) => {
      floats_are_in_order(format, float, format.rank(high))
      floats_are_in_order(format, float, format.rank(low))
      floats_are_in_order(format, format.rank(high), format.rank(low))
    }
  }
}

proof fn floats_are_in_order(format: Format, a: Int?, b: Int?) {
  require ieee.is_float(format, a), ieee.is_float(format, b)
  claim ieee.value(format, a).is_negative() == ((a else 0) < 0)
  claim ieee.relation(ieee.value(format, a), ieee.value(format, b))
    == if a is some(x) and b is some(y) {
      if x == y or (-1 <= x <= 0 and -1 <= y <= 0) {
        :equal
      } else if x < y {
        :less
      } else {
        :greater
      }
    } else {
      :unordered
    }

  ieee.ranks_are_in_order(format, a else 0, b else 0)
}
