// Checks that counting is about as fast as screening for every raw type, and that neither is much
// slower than for an unsigned integer of the same width. slow/cold_pages.sh runs it.

import half { BF16, F16 }
import extra/timing
import /numbers { Raw }
import /passing { Passing }
import /solver/ranges { Range }

// The first stays on one core, and the second is shared among them.
const sizes = [8192, 262_144]

// Returns the nanoseconds that the slower of the two takes.
fn slower_time<R: Raw>(name: Str, ranges: Size, take raws: List<R>) -> F64 {
  passing =
    Passing<R>.within(List.filled_by(ranges, at => Range { first: 10 * at, last: 10 * at + 5 }))
  size = raws.size
  inputs = timing.inputs([raws])
  report = timing.run(timing.Options { time_per_case: 100ms, rounds: 20 }, (edit bench) => {
    bench.time("screen", inputs, readings => passing.screen(readings))
    bench.time("count", inputs, readings => passing.count(readings))
  })

  (screen, count) = (report.cases[0].median(), report.cases[1].median())
  shape = "{size} of {name}, {ranges.with_noun("range", "ranges")}"
  Console.print("{shape}: screen {screen.to_fixed(0)} ns, count {count.to_fixed(0)} ns")
  if count > 1.5 * screen { panic("counting is slow for {shape}") }
  max(screen, count)
}

fn check_shape(size: Size, ranges: Size) {
  numbers = List.filled_by(size, at => at % 100)
  expect_alike([
    slower_time("u8", ranges, numbers.map(n => u8(n))),
    slower_time("i8", ranges, numbers.map(n => i8(n))),
  ])
  expect_alike([
    slower_time("u16", ranges, numbers.map(n => u16(n))),
    slower_time("i16", ranges, numbers.map(n => i16(n))),
    slower_time("F16", ranges, numbers.map(n => F16.from_f32(F32(n)))),
    slower_time("BF16", ranges, numbers.map(n => BF16.from_f32(F32(n)))),
  ])
  expect_alike([
    slower_time("u32", ranges, numbers.map(n => u32(n))),
    slower_time("i32", ranges, numbers.map(n => i32(n))),
    slower_time("F32", ranges, numbers.map(n => F32(n))),
  ])
  expect_alike([
    slower_time("u64", ranges, numbers.map(n => u64(n))),
    slower_time("Int", ranges, numbers),
    slower_time("F64", ranges, numbers.map(n => F64(n))),
  ])
}

// Taking a float's bits can double the time.
fn expect_alike(times: [F64]) {
  if times.any(time => time > 3.5 * times[0]) { panic("types of one width differ: {times}") }
}

fn main() {
  for size in sizes {
    for ranges in 1..=3 { check_shape(size, ranges) }
  }

  Console.print("counting keeps up with screening")
}
