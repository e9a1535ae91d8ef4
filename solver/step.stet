// Inverts one rounded step: given the results that pass, it finds the inputs that give them.
//
// Between zero and infinity, an operation's exact result only rises, only falls or stays flat as
// the input's magnitude grows. So for each sign of the input, a range of results comes from one
// range of magnitudes, whose ends are where the exact result crosses two rounding boundaries.
//
// Most steps are *monotone*: they never fall, or never rise, all the way from one infinity to the
// other. Those are solved for both signs at once. There are two kinds, which are straight lines and
// the stairs that whole.stet solves. Steps that hold a value to bounds are left to bounds.stet.

part proofs/step

import ./dyadic { Dyadic }
import ./float_set { FloatSet, are_ranks, lands_in, lands_in_any }
import ./format { Format, minus_zero_rank, mirrored, plus_zero_rank }
import ./ieee { Unrounded, highest_rank, is_rank, reaches, value_of }
import ./operation { Operation, Sign, Slope, flat_gives_one_result, overshoot_decides }
import ./ranges { Point, Range, covers, is_canonical, merged, push_unless_empty }
import ./scale { is_past }
import ./whole

// The constants are floats of the input's format. The result's format is that of the next step's
// input, or of the limit.
pub data Step { input: Format, operation: Operation }

// The exact result for one of the input's floats.
pub spec fn Step.applied(self, float: Int?) -> Unrounded {
  opaque

  @operation.applied(ieee.value(@input, float))
}

// The inputs are just those whose results round to one of the results.
spec fn Step.inverts(self, inputs: FloatSet, results: FloatSet) -> Bool {
  every float: Int? {
    if ieee.is_float(@input, float) { inputs.includes(float) == results.catches(@applied(float)) }
  }
}

// An offset has the type of the sum, and a conversion's is -0, which every format has.
pub spec fn Step.has_constants_of(self, output: Format) -> Bool {
  if @operation is :hold_to(bounds) {
    bounds.fit(output)
  } else {
    ieee.holds(output, @operation.offset())
  }
}

// Holding a value to bounds keeps its format.
pub spec fn Step.can_give(self, output: Format) -> Bool {
  @operation is not :hold_to(_) or output == @input
}

pub spec fn Step.can_round_to(self, output: Format) -> Bool {
  @has_constants_of(output) and @can_give(output)
}

// The format of the value after this many steps.
pub spec fn format_after(steps: [Step], count: Int, last: Format) -> Format {
  if 0 <= count < steps.size { steps[count].input } else { last }
}

// The floats are the first step's input, and then each step's result, rounded as IEEE 754 says.
pub spec fn is_run(steps: [Step], last: Format, floats: [Int?]) -> Bool {
  floats.size == steps.size + 1
    and ieee.is_float(format_after(steps, 0, last), floats[0])
    and every at, step in steps {
      ieee.rounds_to(format_after(steps, at + 1, last), step.applied(floats[at]), floats[at + 1])
    }
}

pub spec fn formats_fit(steps: [Step], last: Format) -> Bool {
  every at, step in steps { step.can_round_to(format_after(steps, at + 1, last)) }
}

// The inputs for which running all the steps gives one of the results. It's none if a step would be
// given more than `max_ranges` to invert.
pub fn work_backward(steps: [Step], take results: FloatSet, max_ranges: i128) -> FloatSet? {
  spec wanted = old results

  claim if max_ranges >= Size.max_items() { result is not none }
  claim if result is some(inputs) { inputs.format == format_after(steps, 0, wanted.format) }
  claim every floats: List<Int?> {
    if result is some(inputs)
        and formats_fit(steps, wanted.format)
        and is_run(steps, wanted.format, floats) {
      inputs.includes(floats[0]) == wanted.includes(floats[steps.size])
    }
  }

  var set = results
  for at, step in reverse steps {
    invariant every floats: List<Int?> {
      if formats_fit(steps, wanted.format) and is_run(steps, wanted.format, floats) {
        set.includes(floats[at]) == wanted.includes(floats[steps.size])
      }
    }

    if set.ranks.size > max_ranges { return none }
    spec later = set
    set = step.preimage(set)
    proof steps_back(steps, wanted.format, at, set, later)
  }

  set
}

fn Step.preimage(self, take results: FloatSet) -> FloatSet {
  claim result.format == @input
  claim if @can_round_to(old results.format) { @inverts(result, old results) }

  if @operation is :hold_to(bounds) { return bounds.preimage(@input, results) }
  if @operation is :to_whole(_) { return @invert_monotone(is_rising: true, results) }

  slope = @operation.slope(:positive)
  if slope is not :flat and @operation.is_line() {
    @invert_monotone(is_rising: slope is :rising, results)
  } else {
    @preimage_by_signs(results)
  }
}

// Only a NaN gives a NaN. This uses no vectors, but `simd` gets it a newer processor's shifts and
// bit counts, without which solving takes a tenth longer.
simd fn Step.invert_monotone(self, is_rising: Bool, take results: FloatSet) -> FloatSet {
  proved require @is_monotone(is_rising)
  claim result.format == @input and @inverts(result, old results)

  (output, has_nan) = (results.format, results.has_nan)
  var ranks = results.into_ranks()
  if not is_rising { ranks.reverse() }
  @invert_ranges(is_rising, output, edit ranks)
  FloatSet.new(@input, ranks, has_nan)
}

// Each range comes from at most one, so this works in place.
inline fn Step.invert_ranges(self, is_rising: Bool, output: Format, edit ranks: List<Range>) {
  spec targets = old ranks

  proved require @is_monotone(is_rising),
    are_ranks(output, ranks),
    are_met_in_order(ranks, is_rising)
  claim is_canonical(ranks), are_ranks(@input, ranks)
  claim @are_sources(ranks, output, targets)

  var kept = 0
  for at in 0..ranks.size {
    invariant 0 <= kept <= at and ranks.size == targets.size
    invariant every later in at..ranks.size { ranks[later] == targets[later] }

    // The ranges written so far are in order, and have the inputs for the targets read so far.
    invariant is_canonical(ranks[..kept]) and @are_sources(ranks[..kept], output, targets[..at])

    spec before = ranks[..kept]
    (first, end) = @monotone_source(is_rising, output, ranks[at])
    proof source_comes_next(self, is_rising, before, output, targets, at, first, end)
    if first < end {
      kept = ranges.append_in_place(edit ranks, kept, Range { first, last: end - 1 })
    }

    proof one_more_source(self, is_rising, before, ranks[..kept], output, targets, at, first, end)
  }

  ranks.truncate(kept)
}

// The first rank whose result lands in the range, and the first after that whose result doesn't.
inline fn Step.monotone_source(self, is_rising: Bool, output: Format, target: Range) -> (Int, Int) {
  proved require @is_monotone(is_rising),
    is_rank(output, target.first),
    is_rank(output, target.last)
  claim @is_source(is_rising, output, target, result.0, result.1)

  low = @monotone_crossing(is_rising, output, Int(target.first))
  high = @monotone_crossing(is_rising, output, Int(target.last) + 1)
  if is_rising { (low, high) } else { (high, low) }
}

// The first rank whose rounded result has risen to the given rank, or has fallen below it. That's
// one past infinity if no input gets there.
inline fn Step.monotone_crossing(self, is_rising: Bool, output: Format, rank: Int) -> Int {
  proved require @is_monotone(is_rising), rank >= -1 - highest_rank(output)
  claim @crosses_at(is_rising, output, rank, result)

  if rank == output.lowest_rank() or rank > output.infinity() {
    return if is_rising == (rank < 0) { @input.lowest_rank() } else { @input.infinity() + 1 }
  }

  if @operation is :to_whole(rounding) {
    whole.first_rank_reaching(rounding, @input, output, rank)
  } else {
    @line_crossing(is_rising, output, rank)
  }
}

inline fn Step.line_crossing(self, is_rising: Bool, output: Format, rank: Int) -> Int {
  proved require @is_sloping_line(is_rising), -highest_rank(output) <= rank <= highest_rank(output)
  claim @crosses_at(is_rising, output, rank, result)

  boundary = output.boundary_below(rank)
  root = @operation.solve(:positive, boundary.value) else never  // A line meets every target.
  proof root_splits_line(self, is_rising, output, rank, root.value())
  if rank != plus_zero_rank or root.significand != 0 {
    return @input.first_rank_past(root, or_equal: boundary.tie_rounds_up == is_rising)
  }

  // This is the boundary between the results -0 and +0, and the two zero inputs may land on either
  // side of it.
  proof zeros_give_zeros(self, is_rising, output)
  if @gives_plus_zero(-0.0) == is_rising {
    minus_zero_rank
  } else if @gives_plus_zero(0.0) == is_rising {
    plus_zero_rank
  } else {
    plus_zero_rank + 1
  }
}

inline fn Step.gives_plus_zero(self, zero: F64) -> Bool {
  proved require @operation.is_arithmetic(), value_of(zero) is :zero(_)
  claim result == (@operation.applied(value_of(zero)) == :zero(false))

  @operation.unrounded(zero).bits() == 0
}

fn Step.preimage_by_signs(self, results: FloatSet) -> FloatSet {
  proved require @operation.is_arithmetic()
  claim result.format == @input
  claim if @can_round_to(results.format) { @inverts(result, results) }

  var ranks = @magnitudes(:positive, results)
  push_mirrored(edit ranks, @magnitudes(:negative, results))
  joined = merged(ranks)
  proof ranges.within_by_points(joined, -1 - highest_rank(@input), highest_rank(@input))

  // Arithmetic turns a NaN into a NaN.
  proof unfold @applied(none)
  FloatSet.new(@input, joined, results.has_nan)
}

inline fn push_mirrored(edit ranks: List<Range>, magnitudes: [Range]) {
  proved require ranges.is_within(magnitudes, 0, highest_rank(:f64))
  claim every rank: Point {
    covers(ranks, rank) == (covers(old ranks, rank) or (rank < 0 and covers(magnitudes, -1 - rank)))
  }

  for range in magnitudes {
    ranks.push(Range { first: mirrored(Int(range.last)), last: mirrored(Int(range.first)) })
  }
}

// The magnitudes of the inputs of one sign whose rounded results are in the set.
fn Step.magnitudes(self, sign: Sign, results: FloatSet) -> List<Range> {
  proved require @operation.is_arithmetic()
  claim ranges.is_within(result, 0, highest_rank(@input))
  claim if @can_round_to(results.format) {
    every magnitude in 0..highest_rank(@input) + 1 {
      covers(result, magnitude) == results.catches(@applied(signed_rank(sign, magnitude)))
    }
  }

  infinity = @input.infinity()
  proof results_at_the_ends(self, sign)
  var found = List<Range>()
  if @sends_into(sign.factor * 0.0, results) { found.push(Range { first: 0, last: 0 }) }

  slope = @operation.slope(sign)
  if slope is not :flat {
    @push_sources(sign, slope, results, edit found)
  } else {
    proof results_are_flat(self, sign)
    if @sends_into(sign.factor, results) { found.push(Range { first: 1, last: infinity - 1 }) }
  }

  if @sends_into(sign.factor * F64.infinity(), results) {
    found.push(Range { first: infinity, last: infinity })
  }

  found
}

inline fn Step.sends_into(self, input: F64, results: FloatSet) -> Bool {
  proved require @operation.is_special(input)
  claim if @can_round_to(results.format) {
    result == results.catches(@operation.applied(value_of(input)))
  }

  results.has(@operation.unrounded(input))
}

// Adds the magnitudes between zero and infinity whose results are in the set.
inline fn Step.push_sources(
  self,
  sign: Sign,
  slope: Slope,
  results: FloatSet,
  edit found: List<Range>,
) {
  proved require slope == @operation.true_slope(sign), slope is not :flat
  proved require ranges.is_within(found, 0, highest_rank(@input))
  claim ranges.is_within(found, 0, highest_rank(@input))
  claim every magnitude: Point {
    covers(found, magnitude)
      == (covers(old found, magnitude)
        or (0 < magnitude < highest_rank(@input)
          and results.catches(@applied(signed_rank(sign, magnitude)))))
  }

  proof slope_gives_numbers(self, sign)
  for at, range in results.ranks {
    invariant ranges.is_within(found, 0, highest_rank(@input))
    invariant every magnitude: Point {
      covers(found, magnitude)
        == (covers(old found, magnitude)
          or (0 < magnitude < highest_rank(@input)
            and lands_in_any(
              results.format,
              results.ranks[..at],
              @applied(signed_rank(sign, magnitude)),
            )))
    }

    low = @crossing(sign, slope, results.format, Int(range.first))
    high = @crossing(sign, slope, results.format, Int(range.last) + 1)
    (first, end) = if slope is :rising { (low, high) } else { (high, low) }
    push_unless_empty(edit found, first, end - 1)
  }
}

// The first magnitude above zero whose rounded result has risen to the rank, or has fallen below
// it. That's infinity's magnitude if no finite input gets there.
fn Step.crossing(self, sign: Sign, slope: Slope, output: Format, rank: Int) -> Int {
  proved require slope == @operation.true_slope(sign), slope is not :flat
  proved require rank >= -1 - highest_rank(output)
  claim 1 <= result <= highest_rank(@input)
  claim every magnitude in 1..highest_rank(@input) {
    (magnitude >= result)
      == (reaches(output, @applied(signed_rank(sign, magnitude)), rank) == (slope is :rising))
  }

  is_rising = slope is :rising
  (at_once, not_at_all) = (1, @input.infinity())
  if rank == output.lowest_rank() {
    return if is_rising { at_once } else { not_at_all }
  }

  if rank > output.infinity() {
    return if is_rising { not_at_all } else { at_once }
  }

  boundary = output.boundary_below(rank)
  size = @operation.solve(sign, boundary.value) else {
    proof never_crosses(self, sign, output, rank)
    return not_at_all
  }

  proof root_splits_magnitudes(self, sign, output, rank, size.value())
  if not size.is_positive() { return at_once }

  // An input that lands on the boundary has crossed it if the tie rounds the way that it's going.
  Int(@input.floor(size).first_past(or_equal: boundary.tie_rounds_up == is_rising))
}
