// The set of floats that pass a comparison, which is where working backward starts, and the raw
// values behind a set, which is where it ends.

import ./dyadic { Dyadic }
import ./format { Format, minus_zero_rank, plus_zero_rank }
import ./ieee { Relation, Unrounded, highest_rank, reaches, value_of }
import ./ranges {
  Point, Range, covers, highest_point, is_canonical, is_within, lowest_point, merged,
  push_unless_empty,
}
import ./scale { weight }

// Nothing in a chain can tell one NaN from another, so they're all in a set or all out of it.
pub type FloatSet {
  pub readonly format: Format,
  pub readonly ranks: List<Range>,
  pub readonly has_nan: Bool,
}
  claim is_canonical(@ranks)
  claim are_ranks(@format, @ranks)

pub spec fn are_ranks(format: Format, ranks: [Range]) -> Bool {
  is_within(ranks, -1 - highest_rank(format), highest_rank(format))
}

pub spec fn FloatSet.includes(self, float: Int?) -> Bool {
  rank = float else return @has_nan
  covers(@ranks, rank)
}

// The result rounds to one of the set's floats.
pub spec fn FloatSet.catches(self, exact: Unrounded) -> Bool {
  if exact is :nan { @has_nan } else { lands_in_any(@format, @ranks, exact) }
}

pub spec fn lands_in_any(format: Format, ranks: [Range], exact: Unrounded) -> Bool {
  any range in ranks { lands_in(format, range, exact) }
}

pub spec fn lands_in(format: Format, range: Range, exact: Unrounded) -> Bool {
  reaches(format, exact, range.first) and not reaches(format, exact, range.last + 1)
}

pub proof fn catches_what_it_includes(set: FloatSet, exact: Unrounded, float: Int?) {
  require exact.is_valid(), ieee.rounds_to(set.format, exact, float)
  claim set.catches(exact) == set.includes(float), ieee.is_float(set.format, float)

  if float is some(rank) {
    prove every range in set.ranks {
      lands_in(set.format, range, exact) == (range.first <= rank <= range.last)
    } by {
      ieee.reaches_up_to(set.format, exact, rank, range.first)
    }
  }
}

pub proof fn includes_by_value(set: FloatSet, float: Int?) {
  require ieee.is_float(set.format, float)
  claim set.includes(float) == set.catches(ieee.unchanged(ieee.value(set.format, float)))

  if float is some(rank) {
    ieee.a_float_rounds_to_itself(set.format, rank)
    catches_what_it_includes(set, ieee.unchanged(ieee.value(set.format, rank)), rank)
  }
}

pub inline fn FloatSet.new(format: Format, take ranks: List<Range>, has_nan: Bool) -> FloatSet {
  proved require is_canonical(ranks), are_ranks(format, ranks)

  FloatSet { format, ranks, has_nan }
}

// The floats that have a minus sign, from minus infinity to -0.
pub fn FloatSet.negatives(format: Format) -> FloatSet {
  claim result.format == format
  claim every float: Int? {
    if ieee.is_float(format, float) { result.includes(float) == ((float else 0) < 0) }
  }

  negatives = Range { first: format.lowest_rank(), last: minus_zero_rank }
  FloatSet { format, ranks: [negatives], has_nan: false }
}

pub inline fn FloatSet.into_ranks(take self) -> List<Range> { take @ranks }

// A comparison is true for some of the four ways in which a value can relate to the limit.
pub data Relations {
  less: Bool = false,
  equal: Bool = false,
  greater: Bool = false,
  unordered: Bool = false,
}

pub spec fn Relations.has(self, relation: Relation) -> Bool {
  match relation {
    :less => @less
    :equal => @equal
    :greater => @greater
    :unordered => @unordered
  }
}

// The floats that relate to the limit in one of the accepted ways.
pub fn FloatSet.compared(format: Format, limit: F64, accepted: Relations) -> FloatSet {
  claim result.format == format
  claim every float: Int? {
    if ieee.is_float(format, float) and ieee.holds(format, limit) {
      result.includes(float)
        == accepted.has(ieee.relation(ieee.value(format, float), value_of(limit)))
    }
  }

  proof ieee.kind_of(limit)
  var ranks = List<Range>()
  if format.rank(limit) is some(rank) {
    // The two zeros are equal.
    (first, last) = if limit == 0.0 { (minus_zero_rank, plus_zero_rank) } else { (rank, rank) }
    if accepted.less {
      push_unless_empty(edit ranks, format.lowest_rank(), first - 1)
    }

    if accepted.equal { push_unless_empty(edit ranks, first, last) }
    if accepted.greater { push_unless_empty(edit ranks, last + 1, format.infinity()) }
    prove every other: Int {
      if ieee.is_rank(format, other) and ieee.value(format, rank) == value_of(limit) {
        ieee.relation(ieee.value(format, other), value_of(limit))
          == if other < first { :less } else if other > last { :greater } else { :equal }
      }
    } by {
      ieee.ranks_are_in_order(format, other, rank)
    }
  } else if accepted.unordered {
    ranks.push(Range { first: format.lowest_rank(), last: format.infinity() })
  }

  FloatSet { format, ranks: merged(ranks), has_nan: accepted.unordered }
}

// Whether the set has a number that its format can hold.
pub fn FloatSet.has(self, value: F64) -> Bool {
  claim if ieee.holds(@format, value) { result == @catches(ieee.unchanged(value_of(value))) }

  rank = @format.rank(value) else return @has_nan
  proof includes_by_value(self, rank)
  ranges.contains(@ranks, rank)
}

// The bit patterns of the set's floats, in no particular order.
pub fn FloatSet.bit_patterns(self) -> List<Range> {
  claim every bits: Point {
    if 0 <= bits < 2 << (@format.exponent_bits + @format.fraction_bits) {
      covers(result, bits) == @includes(ieee.from_bits(@format, bits))
    }
  }

  sign: i128 = @format.sign_bit()
  var patterns = List<Range>()

  // There's room for NaNs between infinity and the sign bit.
  prove highest_rank(@format) + 1 < sign
  for at, range in @ranks {
    invariant every bits: Point {
      if 0 <= bits < 2 * sign {
        covers(patterns, bits)
          == covers(@ranks[..at], if bits < sign { bits } else { sign - 1 - bits })
      }
    }

    (first, last) = (Int(range.first), Int(range.last))
    if last >= plus_zero_rank {
      patterns.push(Range {
        first: @format.bits_of_rank(max(first, plus_zero_rank)),
        last: @format.bits_of_rank(last),
      })
    }

    if first <= minus_zero_rank {
      patterns.push(Range {
        first: @format.bits_of_rank(min(last, minus_zero_rank)),
        last: @format.bits_of_rank(first),
      })
    }
  }

  if @has_nan {
    (plus_infinity, minus_infinity) = infinity_patterns(@format)
    patterns.push(Range { first: plus_infinity + 1, last: sign - 1 })
    patterns.push(Range { first: minus_infinity + 1, last: 2 * sign - 1 })
  }

  patterns
}

// The floats that have one of these bit patterns.
pub fn FloatSet.of_bit_patterns(format: Format, patterns: [Range]) -> FloatSet {
  spec end = 2 << (format.exponent_bits + format.fraction_bits)

  proved require is_within(patterns, 0, end - 1)
  claim result.format == format
  claim every bits: Point {
    if 0 <= bits < end and ieee.from_bits(format, bits) is some(rank) {
      covers(result.ranks, rank) == covers(patterns, bits)
    }
  }

  claim result.has_nan == any bits: Point {
    covers(patterns, bits) and ieee.from_bits(format, bits) is none
  }

  spec infinity = highest_rank(format)
  sign: i128 = format.sign_bit()
  (plus_infinity, minus_infinity) = infinity_patterns(format)
  var ranks = List<Range>()
  for at, range in patterns {
    invariant every rank: Point {
      covers(ranks, rank)
        == (-1 - infinity <= rank <= infinity
          and covers(patterns[..at], if rank < 0 { sign - 1 - rank } else { rank }))
    }

    if range.first <= plus_infinity {
      ranks.push(Range {
        first: format.rank_of_bits(range.first),
        last: format.rank_of_bits(min(range.last, plus_infinity)),
      })
    }

    if range.last >= sign and range.first <= minus_infinity {
      ranks.push(Range {
        first: format.rank_of_bits(min(range.last, minus_infinity)),
        last: format.rank_of_bits(max(range.first, sign)),
      })
    }
  }

  has_nan = patterns.any(
    range => range.last > minus_infinity or (range.first < sign and range.last > plus_infinity)
  )
  prove every range in patterns {
    covers(patterns, range.last)
      and (range.first >= sign or covers(patterns, min(range.last, sign - 1)))
  }

  joined = merged(ranks)
  proof ranges.within_by_points(joined, -1 - infinity, infinity)
  FloatSet { format, ranks: joined, has_nan }
}

// The patterns of plus and minus infinity. The NaNs of each sign come after its infinity.
inline fn infinity_patterns(format: Format) -> (Point, Point) {
  (format.bits_of_rank(format.infinity()), format.bits_of_rank(format.lowest_rank()))
}

// The integers that round to the set's floats.
pub fn FloatSet.integers(self) -> List<Range> {
  claim every point: Point { covers(result, point) == @catches(ieee.integer(point)) }

  var integers = List<Range>()
  for at, range in @ranks {
    invariant every point: Point {
      covers(integers, point) == lands_in_any(@format, @ranks[..at], ieee.integer(point))
    }

    first = first_integer_reaching(@format, Int(range.first))
    end = first_integer_reaching(@format, Int(range.last) + 1)
    push_unless_empty(edit integers, first, end - 1)
  }

  integers
}

// The lowest Point that rounds to this rank or above it, or one past the highest if none does.
fn first_integer_reaching(format: Format, rank: Int) -> i128 {
  proved require rank >= -1 - highest_rank(format)
  claim lowest_point <= result <= highest_point + 1
  claim every point: Point {
    (point >= result) == reaches(format, ieee.integer(point), rank)
  }

  if rank == format.lowest_rank() { return lowest_point }
  if rank > format.infinity() { return highest_point + 1 }

  boundary = format.boundary_below(rank)
  first_integer_past(boundary.value, or_equal: boundary.tie_rounds_up)
}

inline fn first_integer_past(number: Dyadic, or_equal: Bool) -> i128 {
  proved require number.is_short(), number.significand != 0 or number == dyadic.zero
  claim lowest_point <= result <= highest_point + 1
  claim every point: Point {
    (point >= result) == scale.is_past(point * weight(0), number.value(), or_equal)
  }

  top = number.top_exponent()
  proof scale.weight_ratio(0, 64)
  if top >= 64 {
    proof scale.weight_grows(64, top)
    return if number.is_positive() { highest_point + 1 } else { lowest_point }
  }

  proof scale.weight_grows(top + 1, 64)
  max(number.floor(0).first_past(or_equal), lowest_point)
}
