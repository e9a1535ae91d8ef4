// Finds the readings for which a chain gives one of a set of floats.
//
// Working backward once is nearly always enough. But each `abs` is a *fold*, which can double the
// ranges, even if no reading gives any float in them. So if they grow too many, the readings are
// taken a *stretch* at a time. Within a stretch the value has one sign at each fold, which then
// only multiplies by 1 or -1, and doubles nothing. There are never more stretches than readings.

part proofs/readings

import ./float_set { FloatSet }
import ./format { Format }
import ./ieee { value_of }
import ./operation { Operation, Sign }
import ./ranges { Point, Range, covers, merged }
import ./scale
import ./step { Step, format_after, formats_fit, work_backward }

// This many ranges take about 20 MB and 40 ms, and it takes about 16 folds to make them.
pub const usual_max_ranges = 1 << 16

// Solving a stretch takes at least as long as working backward to this many ranges.
const ranges_per_stretch = 32

// All the values of a raw type. A reading's code is an integer's own value, or a float's bits.
pub data Readings { codes: Range, are_floats: Bool }

// The floats are what the steps compute from the reading with this code, one after another.
pub spec fn Readings.is_run(
  self,
  steps: [Step],
  last: Format,
  code: Point,
  floats: [Int?],
) -> Bool {
  @codes.first <= code <= @codes.last
    and step.is_run(steps, last, floats)
    and @converts(format_after(steps, 0, last), code, floats[0])
}

pub spec fn Readings.converts(self, format: Format, code: Point, float: Int?) -> Bool {
  if @are_floats {
    0 <= code < 2 << (format.exponent_bits + format.fraction_bits)
      and float == ieee.from_bits(format, code)
  } else {
    ieee.rounds_to(format, ieee.integer(code), float)
  }
}

// Among the codes from `first` to `last`, the ranges have just those whose results are in the set.
pub spec fn Readings.are_solved(
  self,
  steps: [Step],
  results: FloatSet,
  first: Int,
  last: Int,
  found: [Range],
) -> Bool {
  every code: Point, floats: List<Int?> {
    if first <= code <= last
        and formats_fit(steps, results.format)
        and @is_run(steps, results.format, code, floats) {
      covers(found, code) == results.includes(floats[steps.size])
    }
  }
}

// The ranges are in no particular order, and may reach past the codes. The result is none if
// working backward would take more than `max_ranges`.
pub fn Readings.at_once(
  self,
  steps: [Step],
  take results: FloatSet,
  max_ranges: i128,
) -> List<Range>? {
  spec wanted = old results

  claim if result is some(found) { @are_solved(steps, wanted, @codes.first, @codes.last, found) }
  claim if max_ranges >= Size.max_items() { result is not none }

  inputs = try work_backward(steps, results, max_ranges)
  prove every code: Point, floats: List<Int?> {
    if not @are_floats and @is_run(steps, wanted.format, code, floats) {
      inputs.catches(ieee.integer(code)) == inputs.includes(floats[0])
    }
  } by {
    float_set.catches_what_it_includes(inputs, ieee.integer(code), floats[0])
  }

  if @are_floats { inputs.bit_patterns() } else { inputs.integers() }
}

// This takes over when `max_ranges` weren't enough. Stretches are much the slower way if there are
// about as many of them as of ranges. So as they mount up, it tries working backward again, with a
// limit that's in proportion to them.
pub fn Readings.by_stretches(
  self,
  steps: [Step],
  results: FloatSet,
  max_ranges: Size,
) -> List<Range> {
  claim @are_solved(steps, results, @codes.first, @codes.last, result)

  var found = List<Range>(), next: i128 = @codes.first
  var allowed: i128 = 0, tried: i128 = max_ranges
  while next <= @codes.last {
    // The codes before `next` are solved, and no later one has been added.
    invariant @are_solved(steps, results, @codes.first, next - 1, found)
    invariant every code: Point {
      if covers(found, code) { code < next }
    }

    decreases @codes.last + 1 - next

    if allowed / 2 >= tried {
      if @at_once(steps, copy results, allowed) is some(all) { return all }
      tried = allowed
    }

    (stretch, passing) = @solve_stretch(steps, results, next)
    found.extend(passing)
    next = stretch.last + 1
    allowed += ranges_per_stretch
  }

  found
}

// The stretch that begins at this code, and the parts of it whose results are in the set.
fn Readings.solve_stretch(
  self,
  steps: [Step],
  results: FloatSet,
  first: Point,
) -> (Range, List<Range>) {
  proved require @codes.first <= first <= @codes.last
  claim result.0.first == first and result.0.last <= @codes.last
  claim @are_solved(steps, results, first, result.0.last, result.1)
  claim every code: Point {
    if covers(result.1, code) { first <= code <= result.0.last }
  }

  var unfolded = copy steps, last = @codes.last
  for at, step in steps {
    invariant every later in at..steps.size { identical(unfolded[later], steps[later]) }
    invariant @run_alike(steps, unfolded, results.format, first, last)

    if step.operation is not :abs { continue }
    negatives = merged(@without_folds(unfolded[..at], FloatSet.negatives(step.input)))
    sign: Sign = if ranges.contains(negatives, first) { :negative } else { :positive }
    last = min(last, ranges.last_alike(negatives, first))
    spec before = unfolded
    unfolded[at].operation = Operation.multiply(sign.factor)
    proof unfolds(self, before, unfolded, results.format, at, sign, negatives, first, last)
  }

  stretch = Range { first, last }
  (stretch, ranges.clipped(@without_folds(unfolded, results), stretch))
}

inline fn Readings.without_folds(self, steps: [Step], results: FloatSet) -> List<Range> {
  claim @are_solved(steps, results, @codes.first, @codes.last, result)

  @at_once(steps, results, Size.max_items()) else never
}
