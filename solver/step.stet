// Inverts one rounded step: given the results that pass, it finds the inputs that give them.
//
// Between zero and infinity, an operation's exact result only rises, only falls or stays flat as
// the input's magnitude grows. So for each sign of the input, a range of results comes from one
// range of magnitudes, whose ends are where the exact result crosses two rounding boundaries.
//
// Most steps are straight lines, which rise or fall all the way from one infinity to the other.
// Those are solved for both signs at once.

import ./float_set { FloatSet }
import ./format { Format, mirrored }
import ./operation { Operation, Sign, Slope }
import ./ranges { Range, merged, push_unless_empty }

// The constants are floats of the input's format. The result's format is that of the next step's
// input, or of the limit.
pub data Step { input: Format, operation: Operation }

// The inputs whose rounded results are in the set.
pub fn Step.preimage(self, take results: FloatSet) -> FloatSet {
  slope = @operation.slope(:positive)
  if slope is not :flat and @operation is :mul_add(_, _) | :divide(_) {
    @invert_line(is_rising: slope is :rising, results)
  } else {
    @preimage_by_signs(results)
  }
}

// Each range comes from at most one, so this works in place. Only a NaN gives a NaN.
fn Step.invert_line(self, is_rising: Bool, take results: FloatSet) -> FloatSet {
  (output, has_nan) = (results.format, results.has_nan)
  var ranks = results.into_ranks()
  if not is_rising { ranks.reverse() }

  var kept = 0
  for at in 0..ranks.size {
    low = @line_crossing(is_rising, output, Int(ranks[at].first))
    high = @line_crossing(is_rising, output, Int(ranks[at].last) + 1)
    (first, end) = if is_rising { (low, high) } else { (high, low) }
    if first == end { continue }

    // If no input lands in the gap before this range, it joins the one before.
    if kept > 0 and ranks[kept - 1].last + 1 == first {
      ranks[kept - 1].last = end - 1
    } else {
      ranks[kept] = Range { first, last: end - 1 }
      kept += 1
    }
  }

  ranks.truncate(kept)
  FloatSet.new(@input, ranks, has_nan)
}

// The first rank whose rounded result has risen to the given rank, or has fallen below it. That's
// one past infinity if no input gets there.
inline fn Step.line_crossing(self, is_rising: Bool, output: Format, rank: Int) -> Int {
  if rank == output.lowest_rank() or rank > output.infinity() {
    return if is_rising == (rank < 0) { @input.lowest_rank() } else { @input.infinity() + 1 }
  }

  boundary = output.boundary_below(rank)
  root = @operation.solve(:positive, boundary.value) else panic("a line meets every target")
  or_equal = boundary.tie_rounds_up == is_rising
  if root.is_positive() { return Int(@input.floor(root).first_past(or_equal)) }
  if root.significand < 0 {
    return -Int(@input.floor(root.negated()).first_past(not or_equal))
  }

  // An offset is never a midpoint, so this is the boundary between the results -0 and +0. The two
  // zero inputs may land on either side of it.
  for zero_rank, zero in [-0.0, 0.0] {
    if (@operation.unrounded(zero).bits() == 0) == is_rising { return zero_rank - 1 }
  }

  1
}

fn Step.preimage_by_signs(self, results: FloatSet) -> FloatSet {
  var ranks = @magnitudes(:positive, results)
  for range in @magnitudes(:negative, results) {
    ranks.push(Range { first: mirrored(Int(range.last)), last: mirrored(Int(range.first)) })
  }

  // Every operation turns a NaN into a NaN.
  FloatSet.new(@input, merged(ranks), results.has_nan)
}

// The magnitudes of the inputs of one sign whose rounded results are in the set.
fn Step.magnitudes(self, sign: Sign, results: FloatSet) -> List<Range> {
  infinity = @input.infinity()
  var found = List<Range>()
  if results.has(@operation.unrounded(sign.factor * 0.0)) {
    found.push(Range { first: 0, last: 0 })
  }

  slope = @operation.slope(sign)
  if slope is not :flat {
    for range in results.ranks {
      low = @crossing(sign, slope, results.format, Int(range.first))
      high = @crossing(sign, slope, results.format, Int(range.last) + 1)
      (first, end) = if slope is :rising { (low, high) } else { (high, low) }
      push_unless_empty(edit found, first, end - 1)
    }
  } else if results.has(@operation.unrounded(sign.factor)) {
    found.push(Range { first: 1, last: infinity - 1 })
  }

  if results.has(@operation.unrounded(sign.factor * F64.infinity())) {
    found.push(Range { first: infinity, last: infinity })
  }

  found
}

// The first magnitude above zero whose rounded result has risen to the rank, or has fallen below
// it. That's infinity's magnitude if no finite input gets there.
fn Step.crossing(self, sign: Sign, slope: Slope, output: Format, rank: Int) -> Int {
  is_rising = slope is :rising
  (at_once, not_at_all) = (1, @input.infinity())
  if rank == output.lowest_rank() {
    return if is_rising { at_once } else { not_at_all }
  }

  if rank > output.infinity() {
    return if is_rising { not_at_all } else { at_once }
  }

  boundary = output.boundary_below(rank)
  size = @operation.solve(sign, boundary.value) else return not_at_all
  if not size.is_positive() { return at_once }

  // An input that lands on the boundary has crossed it if the tie rounds the way that it's going.
  Int(@input.floor(size).first_past(or_equal: boundary.tie_rounds_up == is_rising))
}
