// An answer's ranges, with ends of the raw type in place of codes.

import ./numbers { Integer, Raw, are_codes }
import ./solver/float_set { FloatSet }
import ./solver/format { minus_zero_rank, plus_zero_rank }
import ./solver/ieee
import ./solver/ranges as sets { Point, Range, covers }

// The readings from low to high, including both. Here -0 is just below +0, and no end is a NaN.
pub data ValueRange<R: Raw> { low: R, high: R }

ValueRange<R: Raw> is Shown {
  fn text(self) -> Text { "{exact_text(@low)}..={exact_text(@high)}" }
}

// The readings that pass a test. `low <= reading and reading <= high` is true of some range for
// just those readings, but for the two cases that the other fields give.
pub data Values<R: Raw> {
  // From the lowest to the highest. Between any two, there's a reading that fails.
  ranges: List<ValueRange<R>>,
  // Whether NaNs pass. No range has them.
  has_nan: Bool,
  // If just one of the two zeros passes, this is the other, which `<=` takes to be the same.
  failing_zero: R?,
}

Values<R: Raw> is Shown {
  fn text(self) -> Text {
    var text = "{@ranges}"
    if @has_nan { text.add(" and NaN") }
    if @failing_zero is some(zero) { text.add(", but not {exact_text(zero)}") }
    text
  }
}

// A reading's place in the order of its type's values, or none for a NaN. An integer is its own
// rank, and solver/format.stet explains a float's.
pub spec fn rank_of<R: Raw>(raw: R) -> Int? {
  code = raw.code().as_point()
  if R.float_format is some(format) { ieee.from_bits(format, code) } else { some(code) }
}

// Neither is a NaN, and the second is at least this many places above the first.
pub spec fn is_above_by<R: Raw>(lower: R, higher: R, places: Int) -> Bool {
  rank_of(lower) is some(a) and rank_of(higher) is some(b) and a + places <= b
}

internal spec fn Values.spans(self, raw: R) -> Bool {
  any range in @ranges {
    is_above_by(range.low, raw, 0) and is_above_by(raw, range.high, 0)
  }
}

// No range is empty or ends at a NaN, they ascend, and no two overlap or touch.
internal spec fn Values.is_in_order(self) -> Bool {
  every j, range in @ranges {
    is_above_by(range.low, range.high, 0)
      and every i in 0..j { is_above_by(@ranges[i].high, range.low, 2) }
  }
}

internal fn Values.of_codes(codes: [Range]) -> Values<R> {
  // A float's codes are all bit patterns of its format. That's so of the four float types, but
  // `Raw` doesn't promise it, so without this line a user's generic code couldn't be proved. It
  // only names constants, and so costs nothing at run time.
  require R.float_format is not some(format)
    or (R.Code.values.first == 0 and R.Code.values.last / 2 < format.sign_bit())
  proved require are_codes<R>(codes)

  format = R.float_format else return Values {
    ranges: codes.map(range => decoded<R>(range)),
    has_nan: false,
    failing_zero: none,
  }

  floats = FloatSet.of_bit_patterns(format, codes)
  has_minus_zero = sets.contains(floats.ranks, minus_zero_rank)
  has_plus_zero = sets.contains(floats.ranks, plus_zero_rank)
  failing_zero = match (has_minus_zero, has_plus_zero) {
    (false, true) => some(at_rank<R>(minus_zero_rank))
    (true, false) => some(at_rank<R>(plus_zero_rank))
    else => none
  }

  Values {
    ranges: floats.ranks.map(range => decoded<R>(range)),
    has_nan: floats.has_nan,
    failing_zero,
  }
}

spec fn has_rank<R: Raw>(rank: Int) -> Bool {
  if R.float_format is some(format) {
    ieee.is_rank(format, rank)
  } else {
    R.Code.values.first <= rank <= R.Code.values.last
  }
}

fn decoded<R: Raw>(ranks: Range) -> ValueRange<R> {
  proved require has_rank<R>(ranks.first), has_rank<R>(ranks.last)
  claim rank_of(result.low) == ranks.first, rank_of(result.high) == ranks.last

  ValueRange { low: at_rank<R>(ranks.first), high: at_rank<R>(ranks.last) }
}

fn at_rank<R: Raw>(rank: Point) -> R {
  proved require has_rank<R>(rank)
  claim rank_of(result) == rank

  code = if R.float_format is some(format) { format.bits_of_rank(Int(rank)) } else { rank }
  R.from_code(R.Code.from_point(code))
}

// Stet prints a narrow float with just the digits that tell it from others of its type, and -0 as
// 0. Either may be a reading that fails.
fn exact_text<R: Raw>(raw: R) -> Text {
  float = raw.widened() else return "{raw}"
  if float.bits() == 1 << 63 { "-0" } else { "{float}" }
}
