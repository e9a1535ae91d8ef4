// Tests arrays of readings against ranges, with integer comparisons alone. The ranges have to be
// canonical, and to hold only codes of the readings' type.

import masks
import parallel
import ./numbers { Integer, Raw }
import ./solver/ranges { Range }

// Past about this many bands, a binary search for each reading beats a comparison with each band.
const max_bands_to_scan = 128

// One core can't read memory as fast as it can screen it, so an array of this size is shared among
// the cores. A smaller one is done before they could start.
const min_shared_bytes = 128 * 1024

// Handing out a part takes time too, so a shared array has few of them until it's large.
const part_bytes = 256 * 1024
const min_parts = 4
const max_parts = 256

// Memory supplies a core faster if it reads from several places at once, and asks ahead in each.
const streams = 4
const prefetch_bytes = 1024

// A range at the width of the codes that it's compared with.
type Band<Code: Integer> { first: Code, last: Code }

inline fn Band.has(self, code: Code) -> Bool { code.is_between(@first, @last) }

// The bands that readings are compared with. They're the ranges, or else the gaps between them if
// the ranges reach both ends of the codes. So the integers outside two limits take one band, and
// the floats take two.
type Bands<R: Raw> { ranges: [Range], are_gaps: Bool }

inline fn Bands.of(ranges: [Range]) -> Bands<R> {
  highest = min(R.highest_code, R.Code.values.last)
  var end = ranges.size
  while end > 0 and ranges[end - 1].first > highest { end -= 1 }
  Bands {
    ranges: ranges[..end],
    are_gaps: end > 1
      and ranges[0].first == R.Code.values.first
      and ranges[end - 1].last >= highest,
  }
}

inline fn Bands.size(self) -> Size { @ranges.size - Int(@are_gaps) }

inline fn Bands.at(self, at: Size) -> Band<R.Code> {
  range = @ranges[at]
  (first, last) = if @are_gaps {
    (range.last + 1, @ranges[at + 1].first - 1)
  } else {
    (range.first, range.last)
  }

  Band { first: R.Code.from_point(first), last: R.Code.from_point(last) }
}

// Bit k of word w is set if reading 64 * w + k is inside the ranges.
pub fn mask_words<R: Raw>(ranges: [Range], raws: [R]) -> List<u64> {
  var words = List.filled(raws.size.ceil_div(64), u64(0))
  if part_size<R>(raws.size) is some(size) {
    words.parallel_chunks(size / 64, (start, edit part) => {
      mark_part(ranges, raws[64 * start..].first_items(size), edit part)
    })
  } else {
    mark_part(ranges, raws, edit words)
  }

  words
}

// How many readings are inside the ranges.
pub fn count<R: Raw>(ranges: [Range], raws: [R]) -> Size {
  size = part_size<R>(raws.size) else return count_part(ranges, raws)
  parallel.fold(
    raws.size.ceil_div(size),
    max_parts,
    0,
    (edit total, part) => { total += count_part(ranges, raws.chunk_up_to(part, size)) },
    (edit total, take more) => { total += more },
  )
}

// How many readings a core takes at a time, which is a multiple of 64, or none if there are too few
// to share. Screening and counting split an array alike, so that a core finds its part in its
// cache.
inline fn part_size<R: Raw>(readings: Size) -> Size? {
  if readings < min_shared_bytes / R.Code.bytes { return none }
  parts = (readings / (part_bytes / R.Code.bytes)).clamp(min_parts, max_parts)
  64 * readings.ceil_div(64 * parts)
}

simd fn mark_part<R: Raw>(ranges: [Range], raws: [R], edit words: [u64]) {
  require words.size == raws.size.ceil_div(64)

  each_word(ranges, raws, (at, word) => { words[at] = word })
}

simd fn count_part<R: Raw>(ranges: [Range], raws: [R]) -> Size {
  var total = 0
  each_word(ranges, raws, (_, word) => { total += word.count_ones() })
  total
}

// Passes on each word of the mask, and its position. One or two bands stay in registers.
inline fn each_word<R: Raw>(ranges: [Range], raws: [R], visit: fn(Size, u64)) {
  bands = Bands<R>.of(ranges)
  flip = if bands.are_gaps { u64.max_value() } else { 0 }
  if bands.size() == 1 {
    band = bands.at(0)
    scan(raws, flip, code => band.has(code), visit)
  } else if bands.size() == 2 {
    (low, high) = (bands.at(0), bands.at(1))
    scan(raws, ~flip, code => (not low.has(code)) & (not high.has(code)), visit)
  } else {
    all = List.filled_by(bands.size(), at => bands.at(at))
    if raws.size < 64 or all.size > max_bands_to_scan {
      one_by_one(raws, flip, code => search(all, code), visit)
    } else {
      in_groups(raws, group => mask_of_many(group, all) ^ flip, visit)
    }
  }
}

inline fn scan<R: Raw>(raws: [R], flip: u64, test: fn(R.Code) -> Bool, visit: fn(Size, u64)) {
  if raws.size < 64 {
    one_by_one(raws, flip, test, visit)
  } else {
    in_groups(raws, group => mask(group, test) ^ flip, visit)
  }
}

inline fn one_by_one<R: Raw>(raws: [R], flip: u64, test: fn(R.Code) -> Bool, visit: fn(Size, u64)) {
  for at in 0..raws.size.ceil_div(64) {
    var word: u64 = 0
    for bit, raw in raws.chunk_up_to(at, 64) { word |= (u64(test(raw.code())) ^ (flip & 1)) << bit }
    visit(at, word)
  }
}

inline fn in_groups<R: Raw>(raws: [R], word_of: fn([R]) -> u64, visit: fn(Size, u64)) {
  require raws.size >= 64

  whole = raws.size / 64
  stride = whole / streams
  for step in 0..stride {
    for stream in 0..streams {
      at = stream * stride + step
      for line in 0..R.Code.bytes {
        raws.prefetch(64 * at + (prefetch_bytes + 64 * line) / R.Code.bytes)
      }

      visit(at, word_of(raws.chunk(at, 64)))
    }
  }

  for at in streams * stride..whole { visit(at, word_of(raws.chunk(at, 64))) }

  // The last few readings make a group with some that have been seen, whose bits are dropped.
  rest = raws.size % 64
  if rest > 0 { visit(whole, word_of(raws[raws.size - 64..]) >> (64 - rest)) }
}

// Masks of 128 bytes of readings compile to the fastest code, and wider ones take up to twice as
// long.
inline fn mask<R: Raw>(group: [R], test: fn(R.Code) -> Bool) -> u64 {
  require group.size == 64

  if R.Code.bytes <= 2 { return masks.bitmask_x64(k => test(group[k].code())) }
  if R.Code.bytes == 4 {
    low = masks.bitmask_x32(k => test(group[k].code()))
    high = masks.bitmask_x32(k => test(group[32 + k].code()))
    return (u64(high) << 32) | low
  }

  first = masks.bitmask_x16(k => test(group[k].code()))
  second = masks.bitmask_x16(k => test(group[16 + k].code()))
  third = masks.bitmask_x16(k => test(group[32 + k].code()))
  fourth = masks.bitmask_x16(k => test(group[48 + k].code()))
  (u64(fourth) << 48) | (u64(third) << 32) | (u64(second) << 16) | first
}

inline fn mask_of_many<R: Raw>(group: [R], bands: [Band<R.Code>]) -> u64 {
  require group.size == 64

  var word: u64 = 0
  for band in bands { word |= mask(group, code => band.has(code)) }
  word
}

fn search<Code: Integer>(bands: [Band<Code>], code: Code) -> Bool {
  at = bands.partition_point(band => band.last < code)
  at < bands.size and bands[at].first <= code
}
