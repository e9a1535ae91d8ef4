// Checks that a packet of any size costs no more than about what its readings cost one by one,
// against any number of ranges. slow/packet_speed.sh runs it.

import random
import extra/timing
import /numbers { Integer, Raw }
import /passing { Passing }
import /solver/ranges { Range }
import ../packet_times { PacketTimes }

const range_counts = [0, 1, 2, 3, 16, 128, 129, 4096, 131_072]
const sizes = [0, 1, 4, 16, 40, 63, 64, 65, 256, 600, 1100, 4096, 17_000, 33_000, 262_144]
const options = timing.Options { time_per_case: 10ms, rounds: 5 }

// What a call may cost however few readings it has, as `screen` has to allocate its set.
const call_ns = 50.0

fn is_over_budget(times: PacketTimes) -> Bool { times.slower_call() > 1.5 * times.has + call_ns }

// Returns how many shapes are too slow.
fn check_type<R: Raw>(name: Str, decode: fn(i128) -> R) -> Int {
  var rng = random.new(1), slow = 0
  (first, last) = (R.Code.values.first, min(R.highest_code, R.Code.values.last))
  for ranges in range_counts {
    width = (last - first + 1) / max(2 * ranges, 1)
    if width == 0 { continue }
    passing = Passing<R>.within(List.filled_by(ranges, at => Range {
      first: first + 2 * at * width,
      last: first + (2 * at + 1) * width - 1,
    }))

    for size in sizes {
      packets = List.filled_by(1 + 4096 / max(size, 16), _ => {
        List.filled_by(size, _ => decode(first + rng.next() % (last - first + 1)))
      })

      // A busy moment can spoil a whole timing, so one that looks slow is taken again.
      var times = PacketTimes.measure(passing, packets, options)
      for _ in 0..3 {
        if is_over_budget(times) { times = PacketTimes.measure(passing, packets, options) }
      }

      is_slow = is_over_budget(times)
      Console.print(
        "{size} of {name}, {ranges} ranges: {times}{if is_slow { " SLOW" } else { "" }}"
      )
      slow += Int(is_slow)
    }
  }

  slow
}

fn main() {
  Console.print("The times are nanoseconds for has/count/screen")
  slow = check_type("u8", code => u8(code))
    + check_type("i16", code => i16(code))
    + check_type("u32", code => u32(code))
    + check_type("Int", code => Int(code))
    + check_type("F32", code => F32.from_bits(u32(code)))
    + check_type("F64", code => F64.from_bits(u64(code)))
  if slow > 0 {
    panic("{slow} shapes cost more than their readings do one by one")
  }

  Console.print("no packet costs much more than its readings")
}
