// Solves chains whose folds part the readings into many thousands of stretches, under a limit on
// memory, and compares the answers with the original code.

import preimage { Chain, Raw }
import tasks

fn check<R: Raw + Number>(folds: Size, scale: F64, raws: [R]) {
  widths = List.filled_by(folds, fold => F64(100.3).ldexp(-fold))
  limit = F64(100.3).ldexp(-folds)
  var chain = Chain<R, F64>.new().multiply(scale)
  for width in widths { chain = chain.subtract(width).abs() }

  limits = tasks.Limits { memory: 400 << 20 }
  passing = tasks.isolated(limits: limits, () => chain.passing(:less(limit)))
  values = tasks.isolated(limits: limits, () => passing.as_values()).ranges
  for raw in raws + values.flat_map(range => [range.low, range.high]) {
    var value = F64(raw) * scale
    for width in widths { value = (value - width).abs() }
    if passing.has(raw) != (value < limit) { panic("{folds} folds are wrong at {F64(raw)}") }

    nearest = values.get(values.partition_point(range => range.high < raw))
    if (nearest is some(range) and range.low <= raw) != (value < limit) {
      panic("the values of {folds} folds are wrong at {F64(raw)}")
    }
  }

  Console.print("{folds} folds give {passing.ranges.size} ranges")
}

fn main() {
  // Every reading is a stretch of its own.
  check(30, 0.003, List.filled_by(1 << 16, raw => u16(raw)))

  // About 20,000 readings are, and the rest lie outside the folds.
  check(40, 0.01, List.filled_by(1 << 16, raw => i32(raw - 1000)))

  // Every range has readings in it, so the stretches give way to working backward.
  check(19, 1.0, List.filled_by(1 << 20, raw => F64(raw) / 5000.0))
}
