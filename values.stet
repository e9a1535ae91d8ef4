// An answer's ranges, with ends of the raw type in place of codes.

import ./numbers { Integer, Raw }
import ./solver/float_set { FloatSet }
import ./solver/format { Format, mirrored }
import ./solver/ranges as sets { Point, Range }

// The readings from low to high, including both. Here -0 is just below +0, and no end is a NaN.
pub data ValueRange<R: Raw> { low: R, high: R }

ValueRange<R: Raw> is Shown {
  fn text(self) -> Text { "{signed_text(@low)}..={signed_text(@high)}" }
}

// The readings that pass a test. `low <= reading and reading <= high` is true of some range for
// just those readings, but for the two cases that the other fields give.
pub data Values<R: Raw> {
  // From the lowest to the highest. Between any two, there's a reading that fails.
  ranges: List<ValueRange<R>>,
  // Whether NaNs pass. No range has them.
  has_nan: Bool,
  // If just one of the two zeros passes, this is the other, which `<=` takes to be the same.
  failing_zero: R?,
}

Values<R: Raw> is Shown {
  fn text(self) -> Text {
    var text = "{@ranges}"
    if @has_nan { text.add(" and NaN") }
    if @failing_zero is some(zero) { text.add(", but not {signed_text(zero)}") }
    text
  }
}

internal fn Values.of_codes(codes: [Range]) -> Values<R> {
  format = R.float_format else return Values {
    ranges: codes.map(range => decoded<R>(range)),
    has_nan: false,
    failing_zero: none,
  }

  floats = FloatSet.of_bit_patterns(format, codes)
  failing_zero = match (sets.contains(floats.ranks, -1), sets.contains(floats.ranks, 0)) {
    (false, true) => some(at_rank<R>(-1))
    (true, false) => some(at_rank<R>(0))
    else => none
  }

  Values {
    ranges: floats.ranks.map(range => decoded<R>(range)),
    has_nan: floats.has_nan,
    failing_zero,
  }
}

fn decoded<R: Raw>(ranks: Range) -> ValueRange<R> {
  ValueRange { low: at_rank<R>(ranks.first), high: at_rank<R>(ranks.last) }
}

// A float's rank is its place in order (see solver/format.stet), and an integer is its own.
fn at_rank<R: Raw>(rank: Point) -> R {
  code = if R.float_format is some(format) and rank < 0 {
    format.sign_bit() - 1 - rank
  } else {
    rank
  }

  R.from_code(R.Code.from_point(code))
}

// Stet prints -0 as 0, which may be a reading that fails.
fn signed_text<R: Raw>(raw: R) -> Text {
  is_minus_zero = R.float_format is some(format) and raw.code().as_point() == format.sign_bit()
  if is_minus_zero { "-0" } else { "{raw}" }
}
