// The answer to a test: the raw values that pass it.

import bitset { BitSet }
import ./numbers { Integer, Raw }
import ./screening
import ./solver/ieee
import ./solver/ranges as sets { Point, Range, covers, is_canonical, is_within }
import ./values { Values, rank_of }

// A set of raw values of type R. If R is a float, the ranges are of its bit patterns.
pub type Passing<R: Raw> { pub readonly ranges: List<Range> }
  claim is_canonical(@ranges)
  claim is_within(@ranges, R.Code.values.first, R.Code.values.last)
  claim every point: Point {
    if covers(@ranges, point) { R.Code.values.has(point) }
  }

Passing is Equal

Passing<R: Raw> is Shown {
  fn text(self) -> Text { "{@ranges}" }
}

// Keeps the parts of the ranges that are codes of R.
internal fn Passing.within(ranges: [Range]) -> Passing<R> {
  claim every point: Point {
    covers(result.ranges, point) == (covers(ranges, point) and R.Code.values.has(point))
  }

  Passing { ranges: sets.merged(sets.clipped(ranges, R.Code.values)) }
}

// The ranges with ends of type R, from the lowest value to the highest.
pub fn Passing.as_values(self) -> Values<R> {
  claim never panics
  claim terminates
  claim result.is_in_order()
  claim every range in result.ranges { @has(range.low) and @has(range.high) }
  claim every raw: R {
    if rank_of(raw) is not none { result.spans(raw) == @has(raw) }
  }

  claim result.has_nan
    == (R.float_format is some(format) and any bits: Point {
      covers(@ranges, bits) and ieee.from_bits(format, bits) is none
    })

  claim if R.float_format is some(format)
      and covers(@ranges, 0) != covers(@ranges, format.sign_bit()) {
    result.failing_zero is some(zero)
      and zero.code().as_point() == if covers(@ranges, 0) { format.sign_bit() } else { 0 }
  } else {
    result.failing_zero is none
  }

  Values<R>.of_codes(@ranges)
}

// Whether this reading passes.
pub fn Passing.has(self, raw: R) -> Bool {
  claim result == covers(@ranges, raw.code().as_point())
  claim never panics
  claim terminates

  sets.contains(@ranges, raw.code().as_point())
}

// The positions of the readings that pass.
pub fn Passing.screen(self, raws: [R]) -> BitSet {
  claim never panics
  claim terminates
  claim every at: Int { result.has(at) == (0 <= at < raws.size and @has(raws[at])) }

  screening.positions(@ranges, raws)
}

// How many of the readings pass.
pub fn Passing.count(self, raws: [R]) -> Size {
  claim never panics
  claim terminates
  claim result == raws.count(raw => @has(raw))

  screening.count(@ranges, raws)
}

// Whether nothing can pass.
pub fn Passing.is_empty(self) -> Bool {
  claim never panics
  claim terminates
  claim result == every point: Point { not covers(@ranges, point) }

  prove if @ranges.size > 0 { covers(@ranges, @ranges[0].first) }
  @ranges.is_empty()
}

// The readings that pass either test.
pub fn Passing.union(self, other: Passing<R>) -> Passing<R> {
  claim never panics
  claim terminates
  claim every raw: R { result.has(raw) == (@has(raw) or other.has(raw)) }
  claim every point: Point {
    covers(result.ranges, point) == (covers(@ranges, point) or covers(other.ranges, point))
  }

  Passing<R>.within(@ranges + other.ranges)
}

// The readings that pass any of the tests. For a long list, this is far quicker than one `union`
// after another, each of which goes through all the ranges so far.
pub fn Passing.union_of(answers: [Passing<R>]) -> Passing<R> {
  claim never panics
  claim terminates
  claim every raw: R {
    result.has(raw) == any answer in answers { answer.has(raw) }
  }

  claim every point: Point {
    covers(result.ranges, point) == any answer in answers { covers(answer.ranges, point) }
  }

  var ranges = List<Range>()
  for at, answer in answers {
    invariant every point: Point {
      covers(ranges, point) == any earlier in answers[..at] { covers(earlier.ranges, point) }
    }

    ranges.extend(answer.ranges)
  }

  Passing<R>.within(ranges)
}

// The readings that pass both tests, such as a lower limit and an upper one.
pub fn Passing.intersection(self, other: Passing<R>) -> Passing<R> {
  claim never panics
  claim terminates
  claim every raw: R { result.has(raw) == (@has(raw) and other.has(raw)) }
  claim every point: Point {
    covers(result.ranges, point) == (covers(@ranges, point) and covers(other.ranges, point))
  }

  @complement().union(other.complement()).complement()
}

// The readings that fail the test. That's not the opposite comparison, which a NaN fails too.
pub fn Passing.complement(self) -> Passing<R> {
  claim never panics
  claim terminates
  claim every raw: R { result.has(raw) != @has(raw) }
  claim every point: Point {
    covers(result.ranges, point) == (R.Code.values.has(point) and not covers(@ranges, point))
  }

  Passing<R>.within(sets.gaps(@ranges))
}
