// The answer to a test: the raw values that pass it.

import ./numbers { Integer, Raw }
import ./solver/ranges as sets { Range, covers, is_canonical }

// A set of raw values of type R. If R is a float, the ranges are of its bit patterns.
pub type Passing<R: Raw> { pub readonly ranges: List<Range> }
  claim is_canonical(@ranges)

Passing is Equal

Passing<R: Raw> is Shown {
  fn text(self) -> Text { "{@ranges}" }
}

// Keeps the parts of the ranges that are codes of R.
internal fn Passing.within<R: Raw>(ranges: [Range]) -> Passing<R> {
  Passing { ranges: sets.merged(sets.clipped(ranges, R.Code.values)) }
}

// Whether this reading passes.
pub fn Passing.has(self, raw: R) -> Bool {
  claim result == covers(@ranges, raw.code().as_point())

  sets.contains(@ranges, raw.code().as_point())
}

// Whether nothing can pass.
pub fn Passing.is_empty(self) -> Bool { @ranges.is_empty() }
