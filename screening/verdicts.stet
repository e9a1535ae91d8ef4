// What screening is proved to find, and how the words of a mask stand for it. None of this runs.

import ../numbers { Integer, Raw }
import ../solver/ranges { Range, covers }

// Whether each reading is inside the ranges.
pub spec fn verdicts_of<R: Raw>(ranges: [Range], raws: [R]) -> [Bool] {
  raws.map(raw => covers(ranges, raw.code().as_point()))
}

// The word has the 64 verdicts from `start` on, and zeros past their end.
pub spec fn is_word(word: u64, verdicts: [Bool], start: Int) -> Bool {
  every k in 0..64 {
    has_bit(word, k) == (0 <= start + k < verdicts.size and verdicts[start + k])
  }
}

// The right answers, which the loops carry only for their proofs.
pub type Verdicts = ProofOnly<List<Bool>>

// How many of the verdicts before `end` are true.
pub spec fn count_before(verdicts: [Bool], end: Int) -> Int {
  opaque

  claim 0 <= result <= verdicts.size
  claim if end <= 0 { result == 0 }
  claim if end >= verdicts.size { result == verdicts.count(is_inside => is_inside) }

  verdicts[..max(0, min(end, verdicts.size))].count(is_inside => is_inside)
}

pub spec fn count_in_part(verdicts: [Bool], part: Int, size: Int) -> Int {
  count_before(verdicts, part * size + size) - count_before(verdicts, part * size)
}

pub proof fn count_of_part(verdicts: [Bool], start: Int, size: Int) {
  require 0 <= start <= verdicts.size, size >= 0
  claim verdicts[start..min(start + size, verdicts.size)].count(is_inside => is_inside)
    == count_before(verdicts, start + size) - count_before(verdicts, start)
}

pub proof fn count_of_word(word: u64, verdicts: [Bool], start: Int) {
  require start >= 0, is_word(word, verdicts, start)
  claim word.count_ones() == count_before(verdicts, start + 64) - count_before(verdicts, start)

  ones_are_bits(word)
  count_of_bits(word, verdicts, start, 64)
}

proof fn ones_are_bits(word: u64) {
  claim word.count_ones() == range_list(0, 64).count(k => has_bit(word, k))
}

proof fn count_of_bits(word: u64, verdicts: [Bool], start: Int, bits: Int) {
  require start >= 0, is_word(word, verdicts, start), 0 <= bits <= 64
  claim range_list(0, bits).count(k => has_bit(word, k))
    == count_before(verdicts, start + bits) - count_before(verdicts, start)

  if bits > 0 { count_of_bits(word, verdicts, start, bits - 1) }
}
