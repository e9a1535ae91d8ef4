// Each `abs` can double the ranges of floats that pass, even if no reading gives those floats.

import preimage { Chain }
import tasks

pub const little_memory = tasks.Limits { memory: 32 << 20 }

test "40 folds of a u8 are solved in a little memory" {
  widths = List.filled_by(40, fold => F64(100.3).ldexp(-fold))
  limit = widths[39] / 2.0
  var chain = Chain<u8, F64>.new()
  for width in widths { chain = chain.subtract(width).abs() }

  passing = tasks.isolated(limits: little_memory, () => chain.passing(:less(limit)))
  for raw in 0..=255 {
    var value = F64(raw)
    for width in widths { value = (value - width).abs() }
    expect passing.has(u8(raw)) == (value < limit)
  }
}
