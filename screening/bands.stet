// Narrows an answer's ranges to the width of its codes, so that a vector can compare many at once.

import ../numbers { Integer, Raw, are_codes }
import ../solver/ranges { Point, Range, covers, is_canonical, search }

// A range at the width of the codes that it's compared with.
pub type Band<Code: Integer> { first: Code, last: Code }
  claim @first <= @last

pub spec fn any_covers<Code: Integer>(bands: [Band<Code>], point: Point) -> Bool {
  any band in bands { band.covers(point) }
}

pub spec fn ascend<Code: Integer>(bands: [Band<Code>]) -> Bool {
  every j in 0..bands.size {
    every i in 0..j { bands[i].last < bands[j].first }
  }
}

spec fn Band.covers(self, point: Point) -> Bool { @first.as_point() <= point <= @last.as_point() }

pub inline fn Band.has(self, code: Code) -> Bool {
  claim result == @covers(code.as_point())

  code.is_between(@first, @last)
}

// AVX-512 gets the `and` of two comparisons for nothing, and compiles their `or` as this and then a
// negation, which takes up to a seventh longer. So two bands are tested this way round, and the
// caller undoes it in the flip that it makes anyway.
pub inline fn is_in_neither<Code: Integer>(low: Band<Code>, high: Band<Code>, code: Code) -> Bool {
  (not low.has(code)) & (not high.has(code))
}

// The bands that readings are compared with. They're the ranges, or else the gaps between them if
// the ranges reach both ends of the codes. So the integers outside two limits take one band, and
// the floats take two.
pub type Bands<R: Raw> { ranges: [Range], pub readonly are_gaps: Bool }
  claim are_codes<R>(@ranges) and @ranges.size >= Int(@are_gaps)

pub spec fn Bands.covers(self, point: Point) -> Bool {
  opaque

  if @are_gaps { is_in_gap(@ranges, point) } else { covers(@ranges, point) }
}

pub inline fn Bands.of(ranges: [Range]) -> Bands<R> {
  proved require are_codes<R>(ranges)
  claim every point in R.Code.values.first..min(R.highest_code, R.Code.values.last) + 1 {
    result.covers(point) == (covers(ranges, point) != result.are_gaps)
  }

  highest = min(R.highest_code, R.Code.values.last)
  var end = ranges.size
  while end > 0 and ranges[end - 1].first > highest { end -= 1 }
  Bands {
    ranges: ranges[..end],
    are_gaps: end > 1
      and ranges[0].first == R.Code.values.first
      and ranges[end - 1].last >= highest,
  }
}

pub inline fn Bands.size(self) -> Size { @ranges.size - Int(@are_gaps) }

pub inline fn Bands.at(self, at: Size) -> Band<R.Code> {
  proved require at < @size()
  claim result.first.as_point() == if @are_gaps { @ranges[at].last + 1 } else { @ranges[at].first }
  claim result.last.as_point()
    == if @are_gaps { @ranges[at + 1].first - 1 } else { @ranges[at].last }

  range = @ranges[at]
  (first, last) = if @are_gaps {
    (range.last + 1, @ranges[at + 1].first - 1)
  } else {
    (range.first, range.last)
  }

  Band { first: R.Code.from_point(first), last: R.Code.from_point(last) }
}

pub inline fn Bands.list(self) -> List<Band<R.Code>> {
  claim ascend(result)
  claim every point: Point { any_covers(result, point) == @covers(point) }

  List.filled_by(@size(), at => @at(at))
}

pub fn any_has<Code: Integer>(bands: [Band<Code>], code: Code) -> Bool {
  claim if ascend(bands) { result == any_covers(bands, code.as_point()) }

  search(bands, code, band => (band.first, band.last))
}

spec fn is_in_gap(ranges: [Range], point: Point) -> Bool {
  any at in 0..ranges.size - 1 { ranges[at].last < point < ranges[at + 1].first }
}

proof fn is_in_range_or_gap(ranges: [Range], point: Point) {
  about is_in_gap(ranges, point)

  require is_canonical(ranges), ranges.size > 0
  require ranges[0].first <= point <= ranges[ranges.size - 1].last

  claim is_in_gap(ranges, point) != covers(ranges, point)
}
