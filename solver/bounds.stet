// Inverts the steps that hold a value to bounds.
//
// A bound leaves one range of floats as they are, and takes the place of all the others. That isn't
// quite a rising line: a NaN can become a number, and a bound of -0 can replace 1 while +0 stays.

import ./float_set { FloatSet }
import ./format { Format }
import ./ieee { Value, highest_rank, value_of }
import ./ranges { Range, clipped, merged, push_unless_empty }

pub type Bounds =
  | min(F64)
  | max(F64)
  | min_ignoring_nan(F64)
  | max_ignoring_nan(F64)
  | clamp(F64, F64)

// What the step means.
pub spec fn Bounds.applied(self, x: Value) -> Value {
  match self {
    :min(high) => ieee.minimum(x, value_of(high))
    :max(low) => ieee.maximum(x, value_of(low))
    :min_ignoring_nan(high) => ieee.min_ignoring_nan(x, value_of(high))
    :max_ignoring_nan(low) => ieee.max_ignoring_nan(x, value_of(low))
    :clamp(low, high) => ieee.clamp(x, value_of(low), value_of(high))
  }
}

pub spec fn Bounds.fit(self, format: Format) -> Bool {
  match self {
    :min(bound) | :max(bound) | :min_ignoring_nan(bound) | :max_ignoring_nan(bound) =>
      ieee.holds(format, bound)
    :clamp(low, high) => ieee.holds(format, low) and ieee.holds(format, high)
  }
}

// The format's floats that the bounds turn into one of the results.
pub fn Bounds.preimage(self, format: Format, results: FloatSet) -> FloatSet {
  claim result.format == format
  claim every float: Int? {
    if results.format == format and @fit(format) and ieee.is_float(format, float) {
      result.includes(float) == results.catches(ieee.unchanged(@applied(ieee.value(format, float))))
    }
  }

  match self {
    :min(high) => sources(format, results, high, kept: up_to(format, high), keeps_nan: true)
    :max(low) => sources(format, results, low, kept: down_to(format, low), keeps_nan: true)
    :min_ignoring_nan(high) =>
      sources(format, results, high, kept: not_above(format, high), keeps_nan: false)
    :max_ignoring_nan(low) =>
      sources(format, results, low, kept: not_below(format, low), keeps_nan: false)
    :clamp(low, high) => {
      lowered = sources(format, results, low, kept: not_below(format, low), keeps_nan: true)
      sources(format, lowered, high, kept: not_above(format, high), keeps_nan: true)
    }
  }
}

// The floats that end up in the set, if the bound replaces all those that aren't kept.
fn sources(
  format: Format,
  results: FloatSet,
  bound: F64,
  kept: Range?,
  keeps_nan: Bool,
) -> FloatSet {
  proved require if kept is some(range) {
    ieee.is_rank(format, range.first) and ieee.is_rank(format, range.last)
  }

  claim result.format == format

  bound_passes = results.has(bound)
  var ranks = List<Range>()
  if kept is some(range) {
    ranks = clipped(results.ranks, range)
    if bound_passes {
      push_unless_empty(edit ranks, format.lowest_rank(), range.first - 1)
      push_unless_empty(edit ranks, range.last + 1, format.infinity())
    }
  } else if bound_passes {
    push_unless_empty(edit ranks, format.lowest_rank(), format.infinity())
  }

  FloatSet.new(
    format,
    merged(ranks),
    has_nan: if keeps_nan { results.has_nan } else { bound_passes },
  )
}

// In these two, -0 is below +0, and nothing is on either side of a NaN.
fn up_to(format: Format, high: F64) -> Range? {
  Range { first: format.lowest_rank(), last: try format.rank(high) }
}

fn down_to(format: Format, low: F64) -> Range? {
  Range { first: try format.rank(low), last: format.infinity() }
}

// These two go by the ordinary comparisons, in which the zeros are equal.
fn not_above(format: Format, high: F64) -> Range {
  last = if high == 0.0 { 0 } else { format.rank(high) else format.infinity() }
  Range { first: format.lowest_rank(), last }
}

fn not_below(format: Format, low: F64) -> Range {
  first = if low == 0.0 { -1 } else { format.rank(low) else format.lowest_rank() }
  Range { first, last: format.infinity() }
}
