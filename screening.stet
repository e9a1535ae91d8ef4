// Tests arrays of readings against ranges, with integer comparisons alone. The ranges have to be
// canonical, and to hold only codes of the readings' type.

import masks
import ./numbers { Integer, Raw }
import ./solver/ranges { Range }

// Each range takes its own pass over the readings, so they're handled in tiles that stay in the
// fastest cache.
const tile_words = 32
const tile_size = 64 * tile_words

// Past about this many ranges, a binary search for each reading beats a pass for each range.
const max_ranges_to_scan = 128

// A range at the width of the codes that it's compared with.
type Bounds<Code: Integer> { first: Code, last: Code }

// Bit k of word w is set if reading 64 * w + k is inside the ranges.
pub simd fn mask_words<R: Raw>(ranges: [Range], raws: [R]) -> List<u64> {
  var words = List<u64>()
  words.reserve(raws.size.ceil_div(64))
  each_tile(ranges, raws, marks => words.extend(marks))
  words
}

// How many readings are inside the ranges.
pub simd fn count<R: Raw>(ranges: [Range], raws: [R]) -> Size {
  var total = 0
  each_tile(ranges, raws, marks => { total += marks.sum(word => word.count_ones()) })
  total
}

// Passes on the mask's words in order, a tile at a time.
inline fn each_tile<R: Raw>(ranges: [Range], raws: [R], visit: fn([u64])) {
  bounds = ranges.map(range => Bounds {
    first: R.Code.from_point(range.first),
    last: R.Code.from_point(range.last),
  })

  for tile in raws.chunks(tile_size) {
    var marks = [u64(0); tile_words], scanned = 0
    if bounds.size <= max_ranges_to_scan {
      for range in bounds { mark_whole_words(range.first, range.last, tile, edit marks) }
      scanned = tile.size.round_down(64)
    }

    for at in scanned..tile.size {
      marks[at / 64] |= u64(search(bounds, tile[at].code())) << (at % 64)
    }

    visit(marks[..tile.size.ceil_div(64)])
  }
}

inline fn mark_whole_words<R: Raw>(
  first: R.Code,
  last: R.Code,
  tile: [R],
  edit marks: [u64; tile_words],
) {
  require tile.size <= tile_size

  // Two masks of 32 bits compile to faster code than one of 64.
  for word in 0..tile.size / 64 {
    low = masks.bitmask_x32(k => tile[64 * word + k].code().is_between(first, last))
    high = masks.bitmask_x32(k => tile[64 * word + 32 + k].code().is_between(first, last))
    marks[word] |= (u64(high) << 32) | low
  }
}

fn search<Code: Integer>(bounds: [Bounds<Code>], code: Code) -> Bool {
  at = bounds.partition_point(range => range.last < code)
  at < bounds.size and bounds[at].first <= code
}
