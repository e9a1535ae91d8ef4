// Times solving a chain, and screening arrays with its answer. The baseline runs the original float
// code on vectors too, and builds the same bit set.

import bitset { BitSet }
import masks
import preimage { Chain, Raw }
import random
import extra/timing

fn calibration<R: Raw>() -> Chain<R, F32> { Chain<R, F64>.new().multiply(0.1).add(-40.0).to_f32() }

simd fn run_forward<R: Number>(raws: [R]) -> BitSet {
  require raws.size % 64 == 0

  var words = List.filled(raws.size / 64, u64(0))
  for at in 0..words.size {
    block = raws[at * 64..at * 64 + 64]
    words[at] = masks.bitmask_x64(k => F32(F64(block[k]) * 0.1 + -40.0) > 25.3)
  }

  BitSet.of_words(words)
}

fn time_screening<R: Raw + Number>(name: Str, take raws: List<R>) {
  passing = calibration<R>().passing(:greater(25.3))
  if passing.screen(raws) != run_forward(raws) { panic("screening {name} gave the wrong answer") }

  Console.print("{raws.size.with_commas()} readings of {name}")
  inputs = timing.inputs([raws])
  report = timing.run(timing.Options { rounds: 20 }, (edit bench) => {
    bench.time("floats", inputs, readings => run_forward(readings))
    bench.time("screen", inputs, readings => passing.screen(readings))
    bench.time("count", inputs, readings => passing.count(readings))
  })

  Console.print(report.comparison_text("floats"))
}

fn time_solving() {
  limits = timing.inputs(List.filled_by(100, n => F32(n) * 0.7))
  report = timing.run((edit bench) => {
    bench.time("solve for u16", limits, limit => calibration<u16>().passing(:greater(limit)))
    bench.time("solve for F32", limits, limit => calibration<F32>().passing(:greater(limit)))
  })

  Console.print(report.text())
}

fn main() {
  time_solving()
  var rng = random.new(1)
  for size in [1 << 16, 1 << 26] {
    time_screening("u16", List.filled_by(size, _ => u16(rng.below(1300))))
    time_screening("i32", List.filled_by(size, _ => i32(rng.below(1300))))
    time_screening("F32", List.filled_by(size, _ => F32(rng.float() * 1300.0)))
    time_screening("F64", List.filled_by(size, _ => rng.float() * 1300.0))
  }
}
