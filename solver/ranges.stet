// Sets of integers, kept as ranges.

pub const lowest_point: i128 = Int.min_value()
pub const highest_point: i128 = u64.max_value()

// A value of any integer type of up to 64 bits, signed or not.
pub type Point = i128 where lowest_point <= it <= highest_point

// The integers from first to last, including both.
pub data Range { first: Point, last: Point } where first <= last

Range is Shown {
  fn text(self) -> Text { "{@first}..={@last}" }
}

pub fn Range.has(self, point: Point) -> Bool { @first <= point <= @last }

pub spec fn covers(ranges: [Range], point: Point) -> Bool {
  any range in ranges { range.first <= point <= range.last }
}

// The ranges ascend, and no two overlap or touch. A set has only one such form.
pub spec fn is_canonical(ranges: [Range]) -> Bool {
  every j in 0..ranges.size {
    every i in 0..j { ranges[i].last + 1 < ranges[j].first }
  }
}

pub spec fn is_within(ranges: [Range], first: Int, last: Int) -> Bool {
  every range in ranges { first <= range.first and range.last <= last }
}

pub proof fn within_by_points(ranges: [Range], first: Int, last: Int) {
  require every point: Point {
    if covers(ranges, point) { first <= point <= last }
  }

  claim is_within(ranges, first, last)
}

pub fn contains(ranges: [Range], point: Point) -> Bool {
  claim if is_canonical(ranges) { result == covers(ranges, point) }

  search(ranges, point, range => (range.first, range.last))
}

// A binary search for the point, in ascending ranges of any type, whose ends may be narrower.
pub inline fn search<Span, End: Number>(
  spans: [Span],
  point: End,
  ends_of: fn(Span) -> (End, End),
) -> Bool {
  at = spans.partition_point(span => ends_of(span).1 < point)
  at < spans.size and ends_of(spans[at]).0 <= point
}

// The end of the range that the point is in, or else of the gap that it's in.
pub fn last_alike(ranges: [Range], point: Point) -> Point {
  proved require is_canonical(ranges)
  claim result >= point
  claim every other: Point {
    if point <= other <= result { covers(ranges, other) == covers(ranges, point) }
  }

  range = ranges.get(ranges.partition_point(range => range.last < point)) else return highest_point
  if range.first <= point { range.last } else { range.first - 1 }
}

pub fn push_unless_empty(edit ranges: List<Range>, first: i128, last: i128) {
  proved require first > last or (lowest_point <= first and last <= highest_point)
  claim every point: Point {
    covers(ranges, point) == (covers(old ranges, point) or first <= point <= last)
  }

  if first <= last { ranges.push(Range { first, last }) }
}

// Sorts the ranges, and joins those that overlap or touch.
pub fn merged(ranges: [Range]) -> List<Range> {
  claim is_canonical(result)
  claim every point: Point { covers(result, point) == covers(ranges, point) }

  sorted = ranges.sorted_by(range => range.first)
  var joined = List<Range>()
  for at, range in sorted {
    invariant every point: Point { covers(joined, point) == covers(sorted[..at], point) }

    append(edit joined, range)
  }

  joined
}

fn append(edit ranges: List<Range>, range: Range) {
  proved require is_canonical(ranges), every kept in ranges { kept.first <= range.first }
  claim is_canonical(ranges), every kept in ranges { kept.first <= range.first }
  claim every point: Point {
    covers(ranges, point) == (covers(old ranges, point) or range.first <= point <= range.last)
  }

  if ranges.last() is some(top) and range.first <= top.last + 1 {
    ranges[ranges.size - 1] = Range { first: top.first, last: max(top.last, range.last) }
  } else {
    ranges.push(range)
  }
}

// Adds a higher range to the first `kept`, writing over the next one unless it joins the last.
// Returns how many there are then.
pub inline fn append_in_place(edit ranges: [Range], kept: Size, range: Range) -> Size {
  proved require kept < ranges.size, is_canonical(ranges[..kept])
  proved require kept == 0 or ranges[kept - 1].last < range.first
  claim kept <= result <= kept + 1, is_canonical(ranges[..result])
  claim every later in kept + 1..ranges.size { ranges[later] == (old ranges)[later] }
  claim every point: Point {
    covers(ranges[..result], point)
      == (covers((old ranges)[..kept], point) or range.first <= point <= range.last)
  }

  if kept > 0 and ranges[kept - 1].last + 1 == range.first {
    ranges[kept - 1].last = range.last
    kept
  } else {
    ranges[kept] = range
    kept + 1
  }
}

// The parts of the ranges that are inside the bounds.
pub fn clipped(ranges: [Range], bounds: Range) -> List<Range> {
  claim every point: Point {
    covers(result, point) == (covers(ranges, point) and bounds.first <= point <= bounds.last)
  }

  var inside = List<Range>()
  for range in ranges {
    push_unless_empty(edit inside, max(range.first, bounds.first), min(range.last, bounds.last))
  }

  inside
}

// Every Point that the ranges leave out.
pub fn gaps(ranges: [Range]) -> List<Range> {
  proved require is_canonical(ranges)
  claim every point: Point { covers(result, point) != covers(ranges, point) }

  var between = List<Range>(), next = lowest_point
  for at, range in ranges {
    invariant next == if at == 0 { lowest_point } else { ranges[at - 1].last + 1 }
    invariant every point: Point {
      covers(between, point) == (point < next and not covers(ranges, point))
    }

    push_unless_empty(edit between, next, range.first - 1)
    next = range.last + 1
  }

  push_unless_empty(edit between, next, highest_point)
  between
}
