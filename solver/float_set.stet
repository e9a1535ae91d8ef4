// The set of floats that pass a comparison, which is where working backward starts, and the raw
// values behind a set, which is where it ends.

import ./format { Format, mirrored }
import ./ranges { Point, Range, highest_point, lowest_point, merged, push_unless_empty }

// Nothing in a chain can tell one NaN from another, so they're all in a set or all out of it.
pub data FloatSet { format: Format, ranks: List<Range>, has_nan: Bool }

// A comparison is true for some of the four ways in which a value can relate to the limit.
pub data Relations {
  less: Bool = false,
  equal: Bool = false,
  greater: Bool = false,
  unordered: Bool = false,
}

// The floats that relate to the limit in one of the accepted ways.
pub fn FloatSet.compared(format: Format, limit: F64, accepted: Relations) -> FloatSet {
  var ranks = List<Range>()
  if format.rank(limit) is some(rank) {
    (first, last) = if limit == 0.0 { (-1, 0) } else { (rank, rank) }  // The two zeros are equal.
    if accepted.less {
      push_unless_empty(edit ranks, format.lowest_rank(), first - 1)
    }

    if accepted.equal { push_unless_empty(edit ranks, first, last) }
    if accepted.greater { push_unless_empty(edit ranks, last + 1, format.infinity()) }
  } else if accepted.unordered {
    ranks.push(Range { first: format.lowest_rank(), last: format.infinity() })
  }

  FloatSet { format, ranks: merged(ranks), has_nan: accepted.unordered }
}

// Whether the set has a number that its format can hold.
pub fn FloatSet.has(self, value: F64) -> Bool {
  rank = @format.rank(value) else return @has_nan
  ranges.contains(@ranks, rank)
}

// The bit patterns of the set's floats, in no particular order.
pub fn FloatSet.bit_patterns(self) -> List<Range> {
  sign: i128 = @format.sign_bit()
  var patterns = List<Range>()
  for range in @ranks {
    (first, last) = (Int(range.first), Int(range.last))
    push_unless_empty(edit patterns, max(first, 0), last)
    push_unless_empty(edit patterns, sign + max(mirrored(last), 0), sign + mirrored(first))
  }

  if @has_nan {
    first_nan = @format.infinity() + 1
    patterns.push(Range { first: first_nan, last: sign - 1 })
    patterns.push(Range { first: sign + first_nan, last: 2 * sign - 1 })
  }

  patterns
}

// The integers that round to the set's floats.
pub fn FloatSet.integers(self) -> List<Range> {
  var integers = List<Range>()
  for range in @ranks {
    first = first_integer_reaching(@format, Int(range.first))
    end = first_integer_reaching(@format, Int(range.last) + 1)
    push_unless_empty(edit integers, first, end - 1)
  }

  integers
}

// The lowest Point that rounds to this rank or above it, or one past the highest if none does.
fn first_integer_reaching(format: Format, rank: Int) -> i128 {
  if rank == format.lowest_rank() { return lowest_point }
  if rank > format.infinity() { return highest_point + 1 }

  boundary = format.boundary_below(rank)
  if boundary.value.top_exponent() >= 64 {
    return if boundary.value.is_positive() { highest_point + 1 } else { lowest_point }
  }

  max(boundary.value.floor(0).first_past(or_equal: boundary.tie_rounds_up), lowest_point)
}
