part of screening

spec fn is_in_gap(ranges: [Range], point: Point) -> Bool {
  any at in 0..ranges.size - 1 { ranges[at].last < point < ranges[at + 1].first }
}

proof fn is_in_range_or_gap(ranges: [Range], point: Point) {
  about is_in_gap(ranges, point)

  require is_canonical(ranges), ranges.size > 0
  require ranges[0].first <= point <= ranges[ranges.size - 1].last

  claim is_in_gap(ranges, point) != covers(ranges, point)
}

// How many of the verdicts before `end` are true.
spec fn count_before(verdicts: [Bool], end: Int) -> Int {
  opaque

  claim 0 <= result <= verdicts.size
  claim if end <= 0 { result == 0 }
  claim if end >= verdicts.size { result == verdicts.count(is_inside => is_inside) }

  verdicts[..max(0, min(end, verdicts.size))].count(is_inside => is_inside)
}

spec fn count_in_chunk(verdicts: [Bool], part: Int, size: Int) -> Int {
  count_before(verdicts, part * size + size) - count_before(verdicts, part * size)
}

// Each of the four streams has done `step` words, and those before `stream` have done one more.
spec fn Job.has_streamed(
  self,
  verdicts: [Bool],
  words: [u64],
  total: Int,
  stride: Int,
  step: Int,
  stream: Int,
) -> Bool {
  (end0, end1, end2, end3) = (
    step + Int(stream > 0),
    stride + step + Int(stream > 1),
    2 * stride + step + Int(stream > 2),
    3 * stride + step + Int(stream > 3),
  )
  match self {
    :mark => every at in 0..words.size {
      if at < end0 or stride <= at < end1 or 2 * stride <= at < end2 or 3 * stride <= at < end3 {
        is_word(words[at], verdicts, 64 * at)
      }
    }
    :count => total
      == count_before(verdicts, 64 * end0)
        + count_before(verdicts, 64 * end1)
        - count_before(verdicts, 64 * stride)
        + count_before(verdicts, 64 * end2)
        - count_before(verdicts, 128 * stride)
        + count_before(verdicts, 64 * end3)
        - count_before(verdicts, 192 * stride)
  }
}

proof fn count_of_part(verdicts: [Bool], start: Int, size: Int) {
  require 0 <= start <= verdicts.size, size >= 0
  claim verdicts[start..min(start + size, verdicts.size)].count(is_inside => is_inside)
    == count_before(verdicts, start + size) - count_before(verdicts, start)
}

proof fn count_of_word(word: u64, verdicts: [Bool], start: Int) {
  require start >= 0, is_word(word, verdicts, start)
  claim word.count_ones() == count_before(verdicts, start + 64) - count_before(verdicts, start)

  ones_are_bits(word)
  count_of_bits(word, verdicts, start, 64)
}

proof fn ones_are_bits(word: u64) {
  claim word.count_ones() == range_list(0, 64).count(k => has_bit(word, k))
}

proof fn count_of_bits(word: u64, verdicts: [Bool], start: Int, bits: Int) {
  require start >= 0, is_word(word, verdicts, start), 0 <= bits <= 64
  claim range_list(0, bits).count(k => has_bit(word, k))
    == count_before(verdicts, start + bits) - count_before(verdicts, start)

  if bits > 0 { count_of_bits(word, verdicts, start, bits - 1) }
}
