// Tests arrays of readings against ranges, with integer comparisons alone. This file shares an
// array among the cores and gathers what they find, and screening/job.stet is what each of them
// does.

import bitset { BitSet }
import ./numbers { Integer, Raw, are_codes }
import ./screening/job { Job }
import ./screening/verdicts {
  Verdicts, count_before, count_in_part, count_of_part, is_word, verdicts_of,
}
import ./solver/ranges { Range }

// One core can't read memory as fast as it can screen it, so an array of this size is shared among
// the cores. A smaller one is done before they could start.
const min_shared_bytes = 128 * 1024

// Handing out a part takes time too, so a shared array has few of them until it's large.
const part_bytes = 256 * 1024
const min_parts = 4
const max_parts = 256

// The positions of the readings that are inside the ranges.
pub fn positions<R: Raw>(ranges: [Range], raws: [R]) -> BitSet {
  proved require are_codes<R>(ranges)
  claim every at: Int {
    result.has(at) == (0 <= at < raws.size and verdicts_of(ranges, raws)[at])
  }

  set_of(proof_only(verdicts_of(ranges, raws)), mask_words(ranges, raws))
}

inline fn set_of(verdicts: Verdicts, take words: List<u64>) -> BitSet {
  proved require words.size == (verdicts.size + 63) / 64
  proved require every at, word in words { is_word(word, verdicts, 64 * at) }
  claim every at: Int { result.has(at) == (0 <= at < verdicts.size and verdicts[at]) }

  BitSet.of_words(words)
}

// Bit k of word w is set if reading 64 * w + k is inside the ranges.
fn mask_words<R: Raw>(ranges: [Range], raws: [R]) -> List<u64> {
  spec verdicts = verdicts_of(ranges, raws)

  proved require are_codes<R>(ranges)
  claim result.size == raws.size.ceil_div(64)
  claim every at, word in result { is_word(word, verdicts, 64 * at) }

  var words = List.filled(raws.size.ceil_div(64), u64(0))
  if part_size<R>(raws.size) is some(size) {
    words.parallel_chunks(size / 64, (start, edit part) => {
      mark_on_one_core(ranges, raws[64 * start..].first_items(size), edit part)
    })
  } else {
    mark_on_one_core(ranges, raws, edit words)
  }

  words
}

// How many readings are inside the ranges.
pub fn count<R: Raw>(ranges: [Range], raws: [R]) -> Size {
  spec verdicts = verdicts_of(ranges, raws)

  proved require are_codes<R>(ranges)
  claim result == verdicts.count(is_inside => is_inside)

  size = part_size<R>(raws.size) else return count_on_one_core(ranges, raws)
  var counts = List.filled(raws.size.ceil_div(size), Size(0))
  counts.parallel_each((part, edit found) => { found = count_nth_part(ranges, raws, part, size) })
  total_of(proof_only(verdicts), size, counts)
}

// Cuts the array into parts of this size, and counts in one of them.
inline fn count_nth_part<R: Raw>(ranges: [Range], raws: [R], part: Int, size: Size) -> Size {
  spec verdicts = verdicts_of(ranges, raws)

  proved require are_codes<R>(ranges)
  claim result == count_in_part(verdicts, part, size)

  readings = raws.chunk_up_to(part, size)
  prove verdicts_of(ranges, readings) == verdicts[part * size..min(part * size + size, raws.size)]
  proof count_of_part(verdicts, part * size, size)
  count_on_one_core(ranges, readings)
}

fn total_of(verdicts: Verdicts, size: Size, counts: [Size]) -> Size {
  proved require verdicts.size <= min(counts.size * size, 1 << 56)
  proved require every part, found in counts { found == count_in_part(verdicts, part, size) }
  claim result == verdicts.count(is_inside => is_inside)

  var total = 0
  for part, found in counts {
    invariant total == count_before(verdicts, part * size)

    total += found
  }

  total
}

// How many readings a core takes at a time, which is a multiple of 64, or none if there are too few
// to share. Screening and counting split an array alike, so that a core finds its part in its
// cache.
inline fn part_size<R: Raw>(readings: Size) -> Size? {
  claim if result is some(size) { size > 0 and size % 64 == 0 }

  if readings < min_shared_bytes / R.Code.bytes { return none }
  parts = (readings / (part_bytes / R.Code.bytes)).clamp(min_parts, max_parts)
  64 * readings.ceil_div(64 * parts)
}

// These two take a whole array, or a part that has been cut from one.
simd fn mark_on_one_core<R: Raw>(ranges: [Range], raws: [R], edit words: [u64]) {
  require words.size == raws.size.ceil_div(64)
  proved require are_codes<R>(ranges)
  claim every at in 0..words.size { is_word(words[at], verdicts_of(ranges, raws), 64 * at) }

  _ = Job.mark.run(ranges, raws, edit words)
}

simd fn count_on_one_core<R: Raw>(ranges: [Range], raws: [R]) -> Size {
  proved require are_codes<R>(ranges)
  claim result == verdicts_of(ranges, raws).count(is_inside => is_inside)

  var no_words = [u64(0); 0]
  Job.count.run(ranges, raws, edit no_words)
}
