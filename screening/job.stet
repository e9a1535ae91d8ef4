// Goes through an array on one core, and marks or counts the readings that are inside the ranges.

part proofs/job

import ../numbers { Integer, Raw, are_codes }
import ../solver/ranges { Range, contains, covers, is_canonical }
import ./bands { Bands, any_has, is_in_neither }
import ./method { Method }
import ./nan_code { load_nan_code }
import ./vectors { mask_of_many, mask_of_neither, mask_of_one }
import ./verdicts { Verdicts, count_before, count_of_word, is_word, verdicts_of }

// Memory supplies a core faster if it reads from several places at once, and asks ahead in each.
const streams = 4
const prefetch_bytes = 1024

// What's done with each word of the mask: it's stored, or else its bits are added to a total. In
// the methods below, `flips` says that a reading passes if it fails the test that's given.
pub type Job = mark | count

pub spec fn Job.is_done(self, verdicts: [Bool], words: [u64], total: Int) -> Bool {
  match self {
    :mark => every at in 0..words.size { is_word(words[at], verdicts, 64 * at) }
    :count => total == count_before(verdicts, verdicts.size)
  }
}

pub spec fn Job.has_room(self, verdicts: [Bool], words: [u64]) -> Bool {
  self is :count or words.size == (verdicts.size + 63) / 64
}

// Returns what the word adds to the total.
inline fn Job.visit(self, verdicts: Verdicts, at: Size, word: u64, edit words: [u64]) -> Size {
  proved require is_word(word, verdicts, 64 * at), self is :count or at < words.size
  claim if self is :mark { words == (old words).with_item_at(at, word) and result == 0 }
  claim if self is :count {
    result == count_before(verdicts, 64 * (at + 1)) - count_before(verdicts, 64 * at)
  }

  proof count_of_word(word, verdicts, 64 * at)
  if self is :count { return word.count_ones() }
  words[at] = word
  0
}

// Returns the count, or 0 if the job is to mark the words.
pub inline fn Job.run<R: Raw>(self, ranges: [Range], raws: [R], edit words: [u64]) -> Int {
  proved require are_codes<R>(ranges), @has_room(verdicts_of(ranges, raws), words)
  claim @is_done(verdicts_of(ranges, raws), words, result)

  load_nan_code<R>(payload: u32.wrap(raws.size))
  verdicts: Verdicts = proof_only(verdicts_of(ranges, raws))
  bands = Bands<R>.of(ranges)
  flips = bands.are_gaps
  prove every at, raw in raws {
    verdicts[at] == (bands.covers(raw.code().as_point()) != flips)
  }

  match Method.choose(bands.size(), raws.size) {
    :one_band_by_reading => {
      band = bands.at(0)
      @by_reading(verdicts, raws, flips, code => band.has(code), edit words)
    }
    :one_band_by_group => {
      band = bands.at(0)
      @by_group(verdicts, raws, flips, group => mask_of_one(group, band), edit words)
    }
    :two_bands_by_reading => {
      (low, high) = (bands.at(0), bands.at(1))
      @by_reading(verdicts, raws, not flips, code => is_in_neither(low, high, code), edit words)
    }
    :two_bands_by_group => {
      (low, high) = (bands.at(0), bands.at(1))
      @by_group(verdicts, raws, not flips, group => mask_of_neither(group, low, high), edit words)
    }
    :listed_bands_by_group => {
      listed = bands.list()
      @by_group(verdicts, raws, flips, group => mask_of_many(group, listed), edit words)
    }
    :search_listed_bands => {
      listed = bands.list()
      @by_reading(verdicts, raws, flips, code => any_has(listed, code), edit words)
    }
    :search_ranges => @search_ranges(verdicts, raws, ranges, edit words)
  }
}

// Asks about each reading as `has` does. This isn't inline, since inside a `simd` function these
// searches don't overlap, and take up to four times as long.
fn Job.search_ranges<R: Raw>(
  self,
  verdicts: Verdicts,
  raws: [R],
  ranges: [Range],
  edit words: [u64],
) -> Int {
  proved require verdicts.size == raws.size, @has_room(verdicts, words), is_canonical(ranges)
  proved require every at, raw in raws { verdicts[at] == covers(ranges, raw.code().as_point()) }
  claim @is_done(verdicts, words, result)

  @by_reading(verdicts, raws, false, code => contains(ranges, code.as_point()), edit words)
}

inline fn Job.by_reading<R: Raw>(
  self,
  verdicts: Verdicts,
  raws: [R],
  flips: Bool,
  test: fn(R.Code) -> Bool,
  edit words: [u64],
) -> Int {
  proved require verdicts.size == raws.size, @has_room(verdicts, words)
  proved require every at, raw in raws { verdicts[at] == (test(raw.code()) != flips) }
  claim @is_done(verdicts, words, result)

  var total = 0
  for at in 0..raws.size.ceil_div(64) {
    invariant if self is :count { total == count_before(verdicts, 64 * at) }
    invariant if self is :mark {
      every done in 0..at { is_word(words[done], verdicts, 64 * done) }
    }

    var word: u64 = 0
    for bit, raw in raws.chunk_up_to(at, 64) { word |= (u64(test(raw.code())) ^ u64(flips)) << bit }
    total += @visit(verdicts, at, word, edit words)
  }

  total
}

inline fn Job.by_group<R: Raw>(
  self,
  verdicts: Verdicts,
  raws: [R],
  flips: Bool,
  mask_of: fn([R]) -> u64,
  edit words: [u64],
) -> Int {
  require raws.size >= 64
  proved require verdicts.size == raws.size, @has_room(verdicts, words)
  proved require every start in 0..raws.size - 63 {
    every k in 0..64 {
      verdicts[start + k] == (has_bit(mask_of(raws[start..start + 64]), k) != flips)
    }
  }

  claim @is_done(verdicts, words, result)

  flip = if flips { u64.max_value() } else { 0 }
  whole = raws.size / 64
  stride = whole / streams
  var total = 0
  proof streams_start_and_end(self, verdicts, words, total, stride)
  for step in 0..stride {
    // Each stream has done as many words as the others.
    invariant @has_streamed(verdicts, words, total, stride, step, 0)

    for stream in 0..streams {
      invariant @has_streamed(verdicts, words, total, stride, step, stream)
      invariant stream < streams or @has_streamed(verdicts, words, total, stride, step + 1, 0)

      at = stream * stride + step
      for line in 0..R.Code.bytes {
        raws.prefetch(64 * at + (prefetch_bytes + 64 * line) / R.Code.bytes)
      }

      spec (before, so_far) = (words, total)
      total += @visit(verdicts, at, mask_of(raws.chunk(at, 64)) ^ flip, edit words)
      proof one_more_word(
        self,
        verdicts,
        before,
        words,
        so_far,
        total - so_far,
        stride,
        step,
        stream,
      )
    }
  }

  proof streams_start_and_end(self, verdicts, words, total, stride)
  for at in streams * stride..whole {
    invariant if self is :count { total == count_before(verdicts, 64 * at) }
    invariant if self is :mark {
      every done in 0..at { is_word(words[done], verdicts, 64 * done) }
    }

    total += @visit(verdicts, at, mask_of(raws.chunk(at, 64)) ^ flip, edit words)
  }

  // The last few readings make a group with some that have been seen, whose bits are dropped.
  rest = raws.size % 64
  if rest > 0 {
    overlapping = mask_of(raws[raws.size - 64..]) ^ flip
    total += @visit(verdicts, whole, overlapping >> (64 - rest), edit words)
  }

  total
}
