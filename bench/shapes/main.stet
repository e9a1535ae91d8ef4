// Times screening and counting arrays that are in the cache, from tiny ones up, against answers
// with few ranges and with many. Each figure is the nanoseconds for a call.

import preimage { Chain, Passing, Raw }
import random
import extra/timing

// The readings from 0 to 30,000 that are in every other one of some equal bands.
fn stripes<R: Raw>(count: Size) -> Passing<R> {
  chain = Chain<R, F64>.new()
  width = 15_000.0 / F64(count)
  bands = List.filled_by(count, at => {
    start = F64(2 * at + 1) * width
    chain.passing(:greater(start)).intersection(chain.passing(:less(start + width)))
  })

  Passing<R>.union_of(bands)
}

fn time_type<R: Raw>(name: Str, convert: fn(Int) -> R) {
  var rng = random.new(1)
  for ranges in [1, 2, 3, 16, 100, 1000] {
    passing = stripes<R>(ranges)
    var line = "{name}, {ranges.with_noun("range", "ranges")}".pad_end(18)
    for size in [4, 40, 1000, 16_384, 65_536] {
      inputs = timing.inputs([List.filled_by(size, _ => convert(rng.below(30_000)))])
      report = timing.run(timing.Options { time_per_case: 20ms, rounds: 10 }, (edit bench) => {
        bench.time("screen", inputs, readings => passing.screen(readings))
        bench.time("count", inputs, readings => passing.count(readings))
      })

      times = report.cases.map(case => case.median().to_fixed(0)).join("/")
      line.add("{size}: {times}".pad_end(24))
    }

    Console.print(line.trim_end())
  }
}

fn main() {
  Console.print("Each column is readings: screen/count")
  time_type("u16", n => u16(n))
  time_type("i32", n => i32(n))
  time_type("F32", n => F32(n))
  time_type("F64", n => F64(n))
}
