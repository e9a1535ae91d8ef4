// Tests arrays of readings against ranges, with integer comparisons alone.

part proofs/screening

import bitset { BitSet }
import masks
import ./numbers { Integer, Raw, are_codes }
import ./solver/ranges { Point, Range, contains, covers, is_canonical }

// Past about this many bands, a binary search for each reading beats a comparison with each band.
const max_bands_to_scan = 128

// Bands are quicker to search than ranges, but listing them takes time too. It takes about this
// many readings to make up for the list itself, and one more for every few bands.
const readings_to_repay_list = 8
const bands_repaid_by_reading = 4

// One core can't read memory as fast as it can screen it, so an array of this size is shared among
// the cores. A smaller one is done before they could start.
const min_shared_bytes = 128 * 1024

// Handing out a part takes time too, so a shared array has few of them until it's large.
const part_bytes = 256 * 1024
const min_parts = 4
const max_parts = 256

// Memory supplies a core faster if it reads from several places at once, and asks ahead in each.
const streams = 4
const prefetch_bytes = 1024

// Whether each reading is inside the ranges, which is what all the code below is proved to find.
pub spec fn verdicts_of<R: Raw>(ranges: [Range], raws: [R]) -> [Bool] {
  raws.map(raw => covers(ranges, raw.code().as_point()))
}

// The word has the 64 verdicts from `start` on, and zeros past their end.
spec fn is_word(word: u64, verdicts: [Bool], start: Int) -> Bool {
  every k in 0..64 {
    has_bit(word, k) == (0 <= start + k < verdicts.size and verdicts[start + k])
  }
}

// A range at the width of the codes that it's compared with.
type Band<Code: Integer> { first: Code, last: Code }
  claim @first <= @last

spec fn any_covers<Code: Integer>(bands: [Band<Code>], point: Point) -> Bool {
  any band in bands { band.covers(point) }
}

spec fn ascend<Code: Integer>(bands: [Band<Code>]) -> Bool {
  every j in 0..bands.size {
    every i in 0..j { bands[i].last < bands[j].first }
  }
}

spec fn Band.covers(self, point: Point) -> Bool { @first.as_point() <= point <= @last.as_point() }

inline fn Band.has(self, code: Code) -> Bool {
  claim result == @covers(code.as_point())

  code.is_between(@first, @last)
}

// The bands that readings are compared with. They're the ranges, or else the gaps between them if
// the ranges reach both ends of the codes. So the integers outside two limits take one band, and
// the floats take two.
type Bands<R: Raw> { ranges: [Range], are_gaps: Bool }
  claim are_codes<R>(@ranges) and @ranges.size >= Int(@are_gaps)

spec fn Bands.covers(self, point: Point) -> Bool {
  opaque

  if @are_gaps { is_in_gap(@ranges, point) } else { covers(@ranges, point) }
}

inline fn Bands.of(ranges: [Range]) -> Bands<R> {
  proved require are_codes<R>(ranges)
  claim every point in R.Code.values.first..min(R.highest_code, R.Code.values.last) + 1 {
    result.covers(point) == (covers(ranges, point) != result.are_gaps)
  }

  highest = min(R.highest_code, R.Code.values.last)
  var end = ranges.size
  while end > 0 and ranges[end - 1].first > highest { end -= 1 }
  Bands {
    ranges: ranges[..end],
    are_gaps: end > 1
      and ranges[0].first == R.Code.values.first
      and ranges[end - 1].last >= highest,
  }
}

inline fn Bands.size(self) -> Size { @ranges.size - Int(@are_gaps) }

inline fn Bands.at(self, at: Size) -> Band<R.Code> {
  proved require at < @size()
  claim result.first.as_point() == if @are_gaps { @ranges[at].last + 1 } else { @ranges[at].first }
  claim result.last.as_point()
    == if @are_gaps { @ranges[at + 1].first - 1 } else { @ranges[at].last }

  range = @ranges[at]
  (first, last) = if @are_gaps {
    (range.last + 1, @ranges[at + 1].first - 1)
  } else {
    (range.first, range.last)
  }

  Band { first: R.Code.from_point(first), last: R.Code.from_point(last) }
}

inline fn Bands.list(self) -> List<Band<R.Code>> {
  claim ascend(result)
  claim every point: Point { any_covers(result, point) == @covers(point) }

  List.filled_by(@size(), at => @at(at))
}

// The positions of the readings that are inside the ranges.
pub fn positions<R: Raw>(ranges: [Range], raws: [R]) -> BitSet {
  proved require are_codes<R>(ranges)
  claim every at: Int {
    result.has(at) == (0 <= at < raws.size and verdicts_of(ranges, raws)[at])
  }

  set_of(proof_only(verdicts_of(ranges, raws)), mask_words(ranges, raws))
}

inline fn set_of(verdicts: Verdicts, take words: List<u64>) -> BitSet {
  proved require words.size == (verdicts.size + 63) / 64
  proved require every at, word in words { is_word(word, verdicts, 64 * at) }
  claim every at: Int { result.has(at) == (0 <= at < verdicts.size and verdicts[at]) }

  BitSet.of_words(words)
}

// Bit k of word w is set if reading 64 * w + k is inside the ranges.
fn mask_words<R: Raw>(ranges: [Range], raws: [R]) -> List<u64> {
  spec verdicts = verdicts_of(ranges, raws)

  proved require are_codes<R>(ranges)
  claim result.size == raws.size.ceil_div(64)
  claim every at, word in result { is_word(word, verdicts, 64 * at) }

  var words = List.filled(raws.size.ceil_div(64), u64(0))
  if part_size<R>(raws.size) is some(size) {
    words.parallel_chunks(size / 64, (start, edit part) => {
      mark_part(ranges, raws[64 * start..].first_items(size), edit part)
    })
  } else {
    mark_part(ranges, raws, edit words)
  }

  words
}

// How many readings are inside the ranges.
pub fn count<R: Raw>(ranges: [Range], raws: [R]) -> Size {
  spec verdicts = verdicts_of(ranges, raws)

  proved require are_codes<R>(ranges)
  claim result == verdicts.count(is_inside => is_inside)

  size = part_size<R>(raws.size) else return count_part(ranges, raws)
  var counts = List.filled(raws.size.ceil_div(size), Size(0))
  counts.parallel_each((part, edit found) => { found = count_chunk(ranges, raws, part, size) })
  total_of(proof_only(verdicts), size, counts)
}

inline fn count_chunk<R: Raw>(ranges: [Range], raws: [R], part: Int, size: Size) -> Size {
  spec verdicts = verdicts_of(ranges, raws)

  proved require are_codes<R>(ranges)
  claim result == count_in_chunk(verdicts, part, size)

  readings = raws.chunk_up_to(part, size)
  prove verdicts_of(ranges, readings) == verdicts[part * size..min(part * size + size, raws.size)]
  proof count_of_part(verdicts, part * size, size)
  count_part(ranges, readings)
}

fn total_of(verdicts: Verdicts, size: Size, counts: [Size]) -> Size {
  proved require verdicts.size <= min(counts.size * size, 1 << 56)
  proved require every part, found in counts { found == count_in_chunk(verdicts, part, size) }
  claim result == verdicts.count(is_inside => is_inside)

  var total = 0
  for part, found in counts {
    invariant total == count_before(verdicts, part * size)

    total += found
  }

  total
}

// How many readings a core takes at a time, which is a multiple of 64, or none if there are too few
// to share. Screening and counting split an array alike, so that a core finds its part in its
// cache.
inline fn part_size<R: Raw>(readings: Size) -> Size? {
  claim if result is some(size) { size > 0 and size % 64 == 0 }

  if readings < min_shared_bytes / R.Code.bytes { return none }
  parts = (readings / (part_bytes / R.Code.bytes)).clamp(min_parts, max_parts)
  64 * readings.ceil_div(64 * parts)
}

simd fn mark_part<R: Raw>(ranges: [Range], raws: [R], edit words: [u64]) {
  require words.size == raws.size.ceil_div(64)
  proved require are_codes<R>(ranges)
  claim every at in 0..words.size { is_word(words[at], verdicts_of(ranges, raws), 64 * at) }

  _ = Job.mark.run(ranges, raws, edit words)
}

simd fn count_part<R: Raw>(ranges: [Range], raws: [R]) -> Size {
  proved require are_codes<R>(ranges)
  claim result == verdicts_of(ranges, raws).count(is_inside => is_inside)

  var no_words = [u64(0); 0]
  Job.count.run(ranges, raws, edit no_words)
}

// What's done with each word of the mask: it's stored, or else its bits are added to a total. In
// the methods below, `flips` says that a reading passes if it fails the test that's given.
type Job = mark | count

// The right answers, which the loops carry only for their proofs.
type Verdicts = ProofOnly<List<Bool>>

spec fn Job.is_done(self, verdicts: [Bool], words: [u64], total: Int) -> Bool {
  match self {
    :mark => every at in 0..words.size { is_word(words[at], verdicts, 64 * at) }
    :count => total == count_before(verdicts, verdicts.size)
  }
}

spec fn Job.has_room(self, verdicts: [Bool], words: [u64]) -> Bool {
  self is :count or words.size == (verdicts.size + 63) / 64
}

// Returns what the word adds to the total.
inline fn Job.visit(self, verdicts: Verdicts, at: Size, word: u64, edit words: [u64]) -> Size {
  proved require is_word(word, verdicts, 64 * at), self is :count or at < words.size
  claim if self is :mark { words == (old words).with_item_at(at, word) and result == 0 }
  claim if self is :count {
    result == count_before(verdicts, 64 * (at + 1)) - count_before(verdicts, 64 * at)
  }

  proof count_of_word(word, verdicts, 64 * at)
  if self is :count { return word.count_ones() }
  words[at] = word
  0
}

// One or two bands stay in registers.
inline fn Job.run<R: Raw>(self, ranges: [Range], raws: [R], edit words: [u64]) -> Int {
  proved require are_codes<R>(ranges), @has_room(verdicts_of(ranges, raws), words)
  claim @is_done(verdicts_of(ranges, raws), words, result)

  load_nan_code<R>(payload: u32.wrap(raws.size))
  verdicts: Verdicts = proof_only(verdicts_of(ranges, raws))
  bands = Bands<R>.of(ranges)
  flips = bands.are_gaps
  prove every at, raw in raws {
    verdicts[at] == (bands.covers(raw.code().as_point()) != flips)
  }

  if bands.size() == 1 {
    band = bands.at(0)
    @scan(verdicts, raws, flips, code => band.has(code), edit words)
  } else if bands.size() == 2 {
    (low, high) = (bands.at(0), bands.at(1))
    @scan(verdicts, raws, not flips, code => (not low.has(code)) & (not high.has(code)), edit words)
  } else if raws.size < readings_to_repay_list + bands.size() / bands_repaid_by_reading {
    @search_ranges(verdicts, raws, ranges, edit words)
  } else {
    @scan_or_search(verdicts, raws, flips, bands.list(), edit words)
  }
}

// With AVX-512, `bits` gets a NaN's code by a masked load of a constant that follows the function's
// machine code. If no reading is a NaN, nothing marks that constant's page as accessed, and while
// it isn't, each load takes a slow path in the processor. That makes the loops five times as slow.
// So this has the function take the bits of a vector of NaNs first. The payload and the test are
// only there to keep the compiler from leaving that out. slow/cold_pages.sh checks that it works.
inline fn load_nan_code<R: Raw>(payload: u32) {
  zeros = match R.float_format {
    some(:f32) => masks.bitmask_x16(k => F32.from_bits(0x7fc0_0000 | payload | u32(k)).bits() == 0)
    some(:f64) => masks.bitmask_x16(
      k => F64.from_bits(0x7ff8_0000_0000_0000 | u64(payload) | u64(k)).bits() == 0
    )
    else => 0
  }

  if zeros != 0 { panic("a NaN has the bits of zero") }
}

// Asks about each reading as `has` does. This isn't inline, since inside a `simd` function these
// searches don't overlap, and take up to four times as long.
fn Job.search_ranges<R: Raw>(
  self,
  verdicts: Verdicts,
  raws: [R],
  ranges: [Range],
  edit words: [u64],
) -> Int {
  proved require verdicts.size == raws.size, @has_room(verdicts, words), is_canonical(ranges)
  proved require every at, raw in raws { verdicts[at] == covers(ranges, raw.code().as_point()) }
  claim @is_done(verdicts, words, result)

  @one_by_one(verdicts, raws, false, code => contains(ranges, code.as_point()), edit words)
}

inline fn Job.scan_or_search<R: Raw>(
  self,
  verdicts: Verdicts,
  raws: [R],
  flips: Bool,
  bands: [Band<R.Code>],
  edit words: [u64],
) -> Int {
  proved require verdicts.size == raws.size, @has_room(verdicts, words), ascend(bands)
  proved require every at, raw in raws {
    verdicts[at] == (any_covers(bands, raw.code().as_point()) != flips)
  }

  claim @is_done(verdicts, words, result)

  if raws.size < 64 or bands.size > max_bands_to_scan {
    @one_by_one(verdicts, raws, flips, code => search(bands, code), edit words)
  } else {
    @in_groups(verdicts, raws, flips, group => mask_of_many(group, bands), edit words)
  }
}

inline fn Job.scan<R: Raw>(
  self,
  verdicts: Verdicts,
  raws: [R],
  flips: Bool,
  test: fn(R.Code) -> Bool,
  edit words: [u64],
) -> Int {
  proved require verdicts.size == raws.size, @has_room(verdicts, words)
  proved require every at, raw in raws { verdicts[at] == (test(raw.code()) != flips) }
  claim @is_done(verdicts, words, result)

  if raws.size < 64 {
    @one_by_one(verdicts, raws, flips, test, edit words)
  } else {
    @in_groups(verdicts, raws, flips, group => mask(group, test), edit words)
  }
}

inline fn Job.one_by_one<R: Raw>(
  self,
  verdicts: Verdicts,
  raws: [R],
  flips: Bool,
  test: fn(R.Code) -> Bool,
  edit words: [u64],
) -> Int {
  proved require verdicts.size == raws.size, @has_room(verdicts, words)
  proved require every at, raw in raws { verdicts[at] == (test(raw.code()) != flips) }
  claim @is_done(verdicts, words, result)

  var total = 0
  for at in 0..raws.size.ceil_div(64) {
    invariant if self is :count { total == count_before(verdicts, 64 * at) }
    invariant if self is :mark {
      every done in 0..at { is_word(words[done], verdicts, 64 * done) }
    }

    var word: u64 = 0
    for bit, raw in raws.chunk_up_to(at, 64) { word |= (u64(test(raw.code())) ^ u64(flips)) << bit }
    total += @visit(verdicts, at, word, edit words)
  }

  total
}

inline fn Job.in_groups<R: Raw>(
  self,
  verdicts: Verdicts,
  raws: [R],
  flips: Bool,
  mask_of: fn([R]) -> u64,
  edit words: [u64],
) -> Int {
  require raws.size >= 64
  proved require verdicts.size == raws.size, @has_room(verdicts, words)
  proved require every start in 0..raws.size - 63 {
    every k in 0..64 {
      verdicts[start + k] == (has_bit(mask_of(raws[start..start + 64]), k) != flips)
    }
  }

  claim @is_done(verdicts, words, result)

  flip = if flips { u64.max_value() } else { 0 }
  whole = raws.size / 64
  stride = whole / streams
  var total = 0
  for step in 0..stride {
    for stream in 0..streams {
      invariant @has_streamed(verdicts, words, total, stride, step, stream)

      at = stream * stride + step
      for line in 0..R.Code.bytes {
        raws.prefetch(64 * at + (prefetch_bytes + 64 * line) / R.Code.bytes)
      }

      total += @visit(verdicts, at, mask_of(raws.chunk(at, 64)) ^ flip, edit words)
    }
  }

  for at in streams * stride..whole {
    invariant if self is :count { total == count_before(verdicts, 64 * at) }
    invariant if self is :mark {
      every done in 0..at { is_word(words[done], verdicts, 64 * done) }
    }

    total += @visit(verdicts, at, mask_of(raws.chunk(at, 64)) ^ flip, edit words)
  }

  // The last few readings make a group with some that have been seen, whose bits are dropped.
  rest = raws.size % 64
  if rest > 0 {
    overlapping = mask_of(raws[raws.size - 64..]) ^ flip
    total += @visit(verdicts, whole, overlapping >> (64 - rest), edit words)
  }

  total
}

// Masks of 128 bytes of readings compile to the fastest code, and wider ones take up to twice as
// long.
inline fn mask<R: Raw>(group: [R], test: fn(R.Code) -> Bool) -> u64 {
  require group.size == 64
  claim every k in 0..64 { has_bit(result, k) == test(group[k].code()) }

  if R.Code.bytes <= 2 { return masks.bitmask_x64(k => test(group[k].code())) }
  if R.Code.bytes == 4 {
    low = masks.bitmask_x32(k => test(group[k].code()))
    high = masks.bitmask_x32(k => test(group[32 + k].code()))
    return (u64(high) << 32) | low
  }

  first = masks.bitmask_x16(k => test(group[k].code()))
  second = masks.bitmask_x16(k => test(group[16 + k].code()))
  third = masks.bitmask_x16(k => test(group[32 + k].code()))
  fourth = masks.bitmask_x16(k => test(group[48 + k].code()))
  (u64(fourth) << 48) | (u64(third) << 32) | (u64(second) << 16) | first
}

inline fn mask_of_many<R: Raw>(group: [R], bands: [Band<R.Code>]) -> u64 {
  require group.size == 64
  claim every k in 0..64 {
    has_bit(result, k) == any_covers(bands, group[k].code().as_point())
  }

  var word: u64 = 0
  for band in bands { word |= mask(group, code => band.has(code)) }
  word
}

fn search<Code: Integer>(bands: [Band<Code>], code: Code) -> Bool {
  claim if ascend(bands) { result == any_covers(bands, code.as_point()) }

  at = bands.partition_point(band => band.last < code)
  at < bands.size and bands[at].first <= code
}
